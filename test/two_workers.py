#!/usr/bin/env python3
# Two built workers share a real folder, and each is served its own files under the same 5,000 revisions, all at once.
# The folder has to end up with one file for each precinct, which both workers, --progress and the public count.
import os
import sys

sys.dont_write_bytecode = True
import levy
from services import Services
from worker import Worker, command, run_progress, wait_until, write_election

precincts = [f"p{n}" for n in range(5000)]
write_election(levy.election(precincts))
publishing = Services()


def serve(ballots):
    collection = Services()
    for precinct in precincts:
        collection.add(levy.results(precinct, ballots))
    return collection


def start(collection, log):
    return Worker(collection, command("--interval", "1s"), publishing, log)


def is_all_counted(workers):
    is_public = publishing.snapshots and len(publishing.snapshots[-1]["counted"]) == len(precincts)
    return is_public and all(worker.log().count("is counted") == len(precincts) for worker in workers)


collections = serve(100), serve(30)
with start(collections[0], "one.log") as one, start(collections[1], "other.log") as other:
    workers = one, other
    wait_until(lambda: is_all_counted(workers), *workers, patience=180)

    names = os.listdir("state/e1")
    assert len(names) == len(precincts), f"{len(names)} files were saved"
    for worker in workers:
        assert worker.stop() == 0

saved = {name.split(".")[0]: name.split(".")[2] for name in names}
assert all(snapshot["sha256"].items() <= saved.items() for snapshot in publishing.snapshots)
assert sum(worker.log().count("has to be sent as a new revision") for worker in workers) == len(precincts)
assert run_progress() == f"Levy: 100% counted, {publishing.snapshots[-1]['ballots_cast']} ballots\n"
