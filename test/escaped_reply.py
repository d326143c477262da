#!/usr/bin/env python3
# The publishing service gives each snapshot back with \u escapes, which make its text up to six times as long. The
# built worker has to send none that it can't then read back, or it could never publish again.
import sys

sys.dont_write_bytecode = True
from services import Services
from worker import Worker, command, wait_until, write_election


def start(services, election):
    write_election(election)
    return Worker(services, command("--interval", "3s", "--timeout", "1m"))


def watch_until(is_done, worker):
    def check():
        assert "the response was too large" not in worker.log(), "it sent a snapshot that it can't read back"
        return is_done()

    wait_until(check, worker, patience=120)


def is_held_back(worker):
    return "too large to read back" in worker.log()


def has_published(services, field, precincts):
    return any(len(snapshot[field]) == len(precincts) for snapshot in services.snapshots)


def forget_the_districts():
    precincts = [f"p{n}" for n in range(5000)]
    contests = [{"name": f"Δημοτικό συμβούλιο {n}", "choices": ["A"]} for n in range(500)]
    districts = [precincts if n < 10 else precincts[n % 25 * 200 :][:200] for n in range(500)]
    ballots = {precinct: {} for precinct in precincts}
    for contest, district in zip(contests, districts):
        for precinct in district:
            ballots[precinct][contest["name"]] = {"votes": {"A": 1}, "blank": 0, "spoiled": 0}

    services = Services()
    for precinct, ballot in ballots.items():
        services.add({"precinct": precinct, "revision": 1, "ballots_cast": 1, "contests": ballot})

    election = {"id": "greek", "precincts": precincts, "contests": contests}
    with start(services, election) as worker:
        watch_until(lambda: worker.log().count("is quarantined") == len(precincts) and is_held_back(worker), worker)

    mended = [contest | {"precincts": district} for contest, district in zip(contests, districts)]
    with start(services, election | {"contests": mended}) as worker:
        watch_until(lambda: has_published(services, "counted", precincts), worker)


def quarantine_with_reasons_of(mebibytes, is_sent):
    # Each precinct's first file leaves this contest out, so its reason takes just under 1 MiB. The worker sends a DEL
    # as one byte, and gets it back as six.
    name = "M" + "\x7f" * (2**20 - 1000)
    precincts = [f"p{n}" for n in range(mebibytes - 1)]  # The contest's totals have its name too.
    services = Services()

    def send(revision, contests):
        for precinct in precincts:
            services.add({"precinct": precinct, "revision": revision, "ballots_cast": 1, "contests": contests})

    send(1, {})
    election = {"id": f"e{mebibytes}", "precincts": precincts, "contests": [{"name": name, "choices": ["A"]}]}
    with start(services, election) as worker:
        watch_until(lambda: has_published(services, "sha256", precincts) or is_held_back(worker), worker)
        assert has_published(services, "sha256", precincts) == is_sent, f"a snapshot of nearly {mebibytes} MiB"

        send(2, {name: {"votes": {"A": 1}, "blank": 0, "spoiled": 0}})
        watch_until(lambda: has_published(services, "counted", precincts), worker)


forget_the_districts()
quarantine_with_reasons_of(40, is_sent=True)
quarantine_with_reasons_of(41, is_sent=False)
