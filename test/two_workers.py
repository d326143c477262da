#!/usr/bin/env python3
# Two built workers share a real folder, and each is served its own files under the same 5,000 revisions, all at once.
# The folder has to end up with one file for each precinct, which both workers, --progress and the public count.
import json
import os
import subprocess
import sys
import time

sys.dont_write_bytecode = True
from services import Services

precincts = [f"p{n}" for n in range(5000)]
with open("election.json", "w") as file:
    json.dump({"id": "e1", "precincts": precincts, "contests": [{"name": "Levy", "choices": ["Yes"]}]}, file)

command = [os.environ["PROGRAM"], "election.json", "state", "--interval", "1s"]
publishing = Services(0)


def serve(ballots):
    collection = Services(0)
    levy = {"votes": {"Yes": ballots}, "blank": 0, "spoiled": 0}
    for precinct in precincts:
        collection.add({"precinct": precinct, "revision": 1, "ballots_cast": ballots, "contests": {"Levy": levy}})
    return collection


def start(collection, log):
    settings = {
        "COLLECTION_URL": f"http://127.0.0.1:{collection.server_port}",
        "COLLECTION_TOKEN": "a",
        "PUBLISHING_URL": f"http://127.0.0.1:{publishing.server_port}",
        "PUBLISHING_TOKEN": "b",
    }
    return subprocess.Popen(command, env=os.environ | settings, stderr=open(log, "w"))


logs = ["one.log", "other.log"]
workers = [start(collection, log) for collection, log in zip([serve(100), serve(30)], logs)]
try:
    deadline = time.monotonic() + 180
    while not all(open(log).read().count("is counted") == len(precincts) for log in logs):
        assert all(worker.poll() is None for worker in workers) and time.monotonic() < deadline
        time.sleep(0.2)

    names = os.listdir("state/e1")
    assert len(names) == len(precincts), f"{len(names)} files were saved"
    while not (publishing.snapshots and len(publishing.snapshots[-1]["counted"]) == len(precincts)):
        assert time.monotonic() < deadline
        time.sleep(0.2)

    for worker in workers:
        worker.terminate()
        assert worker.wait(15) == 0
finally:
    for worker in workers:
        worker.kill()

saved = {name.split(".")[0]: name.split(".")[2] for name in names}
assert all(snapshot["sha256"].items() <= saved.items() for snapshot in publishing.snapshots)
assert sum(open(log).read().count("has to be sent as a new revision") for log in logs) == len(precincts)

progress = subprocess.run([*command, "--progress"], capture_output=True, text=True, timeout=60)
assert (progress.stdout, progress.stderr) == (f"Levy: 100% counted, {publishing.snapshots[-1]['ballots_cast']} ballots\n", "")
