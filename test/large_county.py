#!/usr/bin/env python3
# Runs the built worker over real sockets and a real disk, on a county as large as any in the United States. It's
# killed partway, and a second run finishes the count and takes corrections. Every snapshot is added up again here.
import json
import os
import random
import subprocess
import sys
import time

sys.dont_write_bytecode = True
from services import Services

precincts = [f"p{n}" for n in range(5000)]
contests = [{"name": f"Contest {n}", "choices": [f"Choice {k}" for k in range(5)]} for n in range(30)]
with open("election.json", "w") as file:
    json.dump({"id": "large", "precincts": precincts, "contests": contests}, file)

services = Services(int(os.environ["PORT"]))
rng = random.Random(1)
sent = {}  # (precinct, revision): the votes, blanks and spoiled ballots of each contest, or None if it's unsound
latest = {}


def send(precinct, revision, is_sound):
    cast = rng.randrange(3000)
    rows = []
    for _ in contests:
        cuts = [0, *sorted(rng.randint(0, cast) for _ in range(6)), cast]
        rows.append([high - low for low, high in zip(cuts, cuts[1:])])
    if not is_sound:
        rng.choice(rows)[rng.randrange(7)] += 1
    sent[precinct, revision] = [cast, *(n for row in rows for n in row)] if is_sound else None
    latest[precinct] = revision
    figures = {
        contest["name"]: {"votes": dict(zip(contest["choices"], row)), "blank": row[5], "spoiled": row[6]}
        for contest, row in zip(contests, rows)
    }
    services.add({"precinct": precinct, "revision": revision, "ballots_cast": cast, "contests": figures})


def revisions(snapshot):
    return snapshot["counted"] | {name: entry.get("revision", 0) for name, entry in snapshot["missing"].items()}


def start():
    url = os.environ["URL"]
    settings = {"COLLECTION_URL": url, "COLLECTION_TOKEN": "a", "PUBLISHING_URL": url, "PUBLISHING_TOKEN": "b"}
    command = [os.environ["PROGRAM"], "election.json", "state", "--interval", "1s"]
    return subprocess.Popen(command, env=os.environ | settings, stderr=open("log", "a"))


def wait_until(is_done):
    deadline = time.monotonic() + 180
    while not is_done():
        assert worker.poll() is None and time.monotonic() < deadline, open("log").read()[-2000:]
        time.sleep(0.1)


for precinct in precincts:
    send(precinct, 1, is_sound=rng.random() > 0.05)

worker = start()
try:
    wait_until(lambda: services.downloads > 1000)
    worker.kill()
    worker.wait()

    worker = start()
    wait_until(lambda: services.snapshots and revisions(services.snapshots[-1]) == latest)
    assert services.downloads < len(precincts) + 500, "the second run fetched what the first had saved"

    for precinct in rng.sample(precincts, 500):
        send(precinct, 2, is_sound=rng.random() > 0.2)
    wait_until(lambda: revisions(services.snapshots[-1]) == latest)

    worker.terminate()
    assert worker.wait(15) == 0
finally:
    worker.kill()

before = dict.fromkeys(precincts, 0)
for snapshot in services.snapshots:
    now = revisions(snapshot)
    assert len(snapshot["counted"]) + len(snapshot["missing"]) == len(precincts)
    assert all(now[name] >= before[name] for name in precincts)
    assert all(sent.get((name, now[name])) is None and entry["reason"] for name, entry in snapshot["missing"].items())

    totals = [snapshot["ballots_cast"]]
    for contest in snapshot["contests"]:
        totals += [*contest["votes"].values(), contest["blank"], contest["spoiled"]]
    rows = [[0] * (1 + 7 * len(contests)), *(sent[key] for key in snapshot["counted"].items())]
    assert totals == [sum(column) for column in zip(*rows)]
    before = now
