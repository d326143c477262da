#!/usr/bin/env python3
# example/demo.py PROGRAM
# Plays a short election night against the built worker, and prints the last snapshot. The night's files are left in
# tmp/demo, to try --progress on. They're kept out of data, where a real run would publish them.
import json
import pathlib
import shutil
import sys
import time

here = pathlib.Path(__file__).parent
sys.path.append(str(here.parent / "test"))
from services import Services
from worker import Worker, wait_until

services = Services()


def send(precinct, revision, cast, ada, ben, ward=None, splits=None, delay=0):
    contests = {
        "Mayor": {"votes": {"Ada Okafor": ada, "Ben Lund": ben}, "blank": 3, "spoiled": 1},
        "School levy": {"votes": {"Yes": cast - 60, "No": 50}, "blank": 10, "spoiled": 0},
    }
    if ward:
        contests["Ward 1"] = {"votes": {"Cy Park": ward[0], "Di Reyes": ward[1]}, "blank": 4, "spoiled": 0}
    figures = {"precinct": precinct, "revision": revision, "ballots_cast": cast, "contests": contests}
    if splits:
        figures["splits"] = splits
    services.add(figures, delay)
    time.sleep(1)


def has_ended():
    last = services.snapshots[-1] if services.snapshots else None
    return last and last["counted"] == {"north": 2, "south": 2} and last["missing"]["harbor"].get("revision") == 2


folder = pathlib.Path("tmp/demo")
shutil.rmtree(folder / "2027-spring", ignore_errors=True)  # An earlier demo's files would give away the ending.

command = [sys.argv[1], here / "election.json", folder, "--interval", "300ms"]
with Worker(services, command, log=None) as worker:
    send("north", 1, 204, 120, 80, ward=(105, 95), delay=3)  # Its correction overtakes it.
    send("north", 2, 204, 110, 90, ward=(105, 95))
    send("south", 1, 154, 70, 88, ward=(40, 46), splits={"a": 64, "b": 90})  # Two contests don't add up.
    send("harbor", 1, 104, 45, 55)  # It's outside the ward.
    send("south", 2, 154, 70, 80, ward=(40, 46), splits={"a": 90, "b": 64})  # This mends both.
    send("harbor", 2, 104, 54, 55)  # This correction doesn't add up.
    wait_until(has_ended, worker, patience=60)
    worker.stop()

print(json.dumps(services.snapshots[-1], indent=2))
