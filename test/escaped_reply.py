#!/usr/bin/env python3
# The publishing service gives each snapshot back with \u escapes, which make its text up to six times as long. The
# built worker has to send none that it can't then read back, or it could never publish again.
import contextlib
import json
import os
import subprocess
import sys
import time

sys.dont_write_bytecode = True
from services import Services


@contextlib.contextmanager
def running_worker(services, election):
    """Gives a function that waits for a condition."""
    with open("election.json", "w", encoding="utf-8") as file:
        json.dump(election, file, ensure_ascii=False)

    url = f"http://127.0.0.1:{services.server_port}"
    settings = {"COLLECTION_URL": url, "COLLECTION_TOKEN": "a", "PUBLISHING_URL": url, "PUBLISHING_TOKEN": "b"}
    command = [os.environ["PROGRAM"], "election.json", "state", "--interval", "3s", "--timeout", "1m"]
    worker = subprocess.Popen(command, env=os.environ | settings, stderr=open("log", "w"))

    def wait_until(is_done):
        deadline = time.monotonic() + 120
        while not is_done():
            assert worker.poll() is None and time.monotonic() < deadline, log()[-500:]
            assert "the response was too large" not in log(), "it sent a snapshot that it can't read back"
            time.sleep(0.2)

    try:
        yield wait_until
    finally:
        worker.kill()
        worker.wait()


def log():
    with open("log", errors="replace") as file:
        return file.read()


def is_held_back():
    return "too large to read back" in log()


def has_published(services, field, precincts):
    return any(len(snapshot[field]) == len(precincts) for snapshot in services.snapshots)


def forget_the_districts():
    precincts = [f"p{n}" for n in range(5000)]
    contests = [{"name": f"Δημοτικό συμβούλιο {n}", "choices": ["A"]} for n in range(500)]
    districts = [precincts if n < 10 else precincts[n % 25 * 200 :][:200] for n in range(500)]
    ballots = {precinct: {} for precinct in precincts}
    for contest, district in zip(contests, districts):
        for precinct in district:
            ballots[precinct][contest["name"]] = {"votes": {"A": 1}, "blank": 0, "spoiled": 0}

    services = Services(0)
    for precinct, ballot in ballots.items():
        services.add({"precinct": precinct, "revision": 1, "ballots_cast": 1, "contests": ballot})

    election = {"id": "greek", "precincts": precincts, "contests": contests}
    with running_worker(services, election) as wait_until:
        wait_until(lambda: log().count("is quarantined") == len(precincts) and is_held_back())

    mended = [contest | {"precincts": district} for contest, district in zip(contests, districts)]
    with running_worker(services, election | {"contests": mended}) as wait_until:
        wait_until(lambda: has_published(services, "counted", precincts))


def quarantine_with_reasons_of(mebibytes, is_sent):
    # Each precinct's first file leaves this contest out, so its reason takes just under 1 MiB. The worker sends a DEL
    # as one byte, and gets it back as six.
    name = "M" + "\x7f" * (2**20 - 1000)
    precincts = [f"p{n}" for n in range(mebibytes - 1)]  # The contest's totals have its name too.
    services = Services(0)

    def send(revision, contests):
        for precinct in precincts:
            services.add({"precinct": precinct, "revision": revision, "ballots_cast": 1, "contests": contests})

    send(1, {})
    election = {"id": f"e{mebibytes}", "precincts": precincts, "contests": [{"name": name, "choices": ["A"]}]}
    with running_worker(services, election) as wait_until:
        wait_until(lambda: has_published(services, "sha256", precincts) or is_held_back())
        assert has_published(services, "sha256", precincts) == is_sent, f"a snapshot of nearly {mebibytes} MiB"

        send(2, {name: {"votes": {"A": 1}, "blank": 0, "spoiled": 0}})
        wait_until(lambda: has_published(services, "counted", precincts))


forget_the_districts()
quarantine_with_reasons_of(40, is_sent=True)
quarantine_with_reasons_of(41, is_sent=False)
