#!/usr/bin/env python3
# Runs the built worker over real sockets and a real disk, on a county as large as any in the United States. It's
# killed partway, and a second run finishes the count and takes corrections. Every snapshot is added up again here.
# The county votes twice: on one ballot of 30 contests, and then on 500 contests, with about 30 to a ballot.
# --progress is run beside the worker and after it, and has to agree with what's published.
import math
import os
import random
import sys
from fractions import Fraction

sys.dont_write_bytecode = True
from services import Services
from worker import Worker, command, run_progress, wait_until, write_election

precincts = [f"p{n}" for n in range(5000)]
choices = [f"Choice {k}" for k in range(5)]
rng = random.Random(1)


def one_ballot():
    contests = [{"name": f"Contest {n}", "choices": choices} for n in range(30)]
    return {"id": "large", "precincts": precincts, "contests": contests}


def many_ballots():
    """Has 5 countywide contests, and 25 ways to divide the county into districts, which cut through split precincts."""
    splits = {precinct: ["a", "b", "c"][: rng.randint(2, 3)] for precinct in rng.sample(precincts, 1000)}
    contests = [{"name": f"Contest {n}", "choices": choices} for n in range(5)]
    for office in range(25):
        districts = [[] for _ in range(20 if office < 20 else 19)]
        for precinct in precincts:
            is_cut = precinct in splits and rng.random() < 0.3
            for entry in [f"{precinct}/{part}" for part in splits[precinct]] if is_cut else [precinct]:
                rng.choice(districts).append(entry)
        for n, entries in enumerate(districts):
            contests.append({"name": f"Office {office}, district {n}", "choices": choices, "precincts": entries})
    assert len(contests) == 500
    return {"id": "districts", "precincts": precincts, "splits": splits, "contests": contests}


def revisions(snapshot):
    return snapshot["counted"] | {name: entry.get("revision", 0) for name, entry in snapshot["missing"].items()}


def progress_in(snapshot):
    lines = []
    for contest in snapshot["contests"]:
        share = Fraction(contest["precincts_counted"], contest["precincts_expected"])
        percent = min(math.floor(100 * share + Fraction(1, 2)), 100 if share == 1 else 99)
        ballots = "1 ballot" if contest["ballots_cast"] == 1 else f"{contest['ballots_cast']} ballots"
        lines.append(f"{contest['name']}: {percent}% counted, {ballots}\n")
    return "".join(lines)


def folder_state():
    paths = [os.path.join(folder, name) for folder, _, names in os.walk("state") for name in [".", *names]]
    return {path: os.stat(path).st_ctime_ns for path in paths}


def play_night(election):
    write_election(election)

    ballots = {precinct: {} for precinct in precincts}  # for each contest, the parts that vote in it, or [""] for all
    for contest in election["contests"]:
        for entry in contest.get("precincts", precincts):
            precinct, _, part = entry.partition("/")
            ballots[precinct].setdefault(contest["name"], []).append(part)

    services = Services()
    sent = {}  # (precinct, revision): its ballots and each contest's votes, blanks and spoiled, or None if it's unsound
    latest = {}

    def send(precinct, revision, is_sound):
        parts = {part: rng.randrange(1000) for part in election.get("splits", {}).get(precinct, [])}
        cast = sum(parts.values()) if parts else rng.randrange(3000)
        rows = {}
        for name, voting in ballots[precinct].items():
            its_ballots = sum(parts[part] if part else cast for part in voting)
            cuts = [0, *sorted(rng.randint(0, its_ballots) for _ in range(6)), its_ballots]
            rows[name] = [high - low for low, high in zip(cuts, cuts[1:])]
        if not is_sound:
            rng.choice(list(rows.values()))[rng.randrange(7)] += 1
        sent[precinct, revision] = (cast, rows) if is_sound else None
        latest[precinct] = revision
        contests = {
            name: {"votes": dict(zip(choices, row)), "blank": row[5], "spoiled": row[6]} for name, row in rows.items()
        }
        figures = {"precinct": precinct, "revision": revision, "ballots_cast": cast, "contests": contests}
        services.add(figures | ({"splits": parts} if parts else {}))

    for precinct in precincts:
        send(precinct, 1, is_sound=rng.random() > 0.05)

    def is_all_public():
        return services.snapshots and revisions(services.snapshots[-1]) == latest

    with Worker(services, command("--interval", "1s")) as killed:
        wait_until(lambda: services.downloads > 1000, killed, patience=180)

    with Worker(services, command("--interval", "1s")) as worker:
        assert len(run_progress().splitlines()) == len(election["contests"])
        wait_until(is_all_public, worker, patience=180)
        assert services.downloads < len(precincts) + 500, "the second run fetched what the first had saved"
        assert run_progress() == progress_in(services.snapshots[-1])

        for precinct in rng.sample(precincts, 500):
            send(precinct, 2, is_sound=rng.random() > 0.2)
        wait_until(is_all_public, worker, patience=180)
        assert worker.stop() == 0

    check_snapshots(services.snapshots, election, ballots, sent)

    before = folder_state()
    assert run_progress() == progress_in(services.snapshots[-1])
    assert folder_state() == before


def check_snapshots(snapshots, election, ballots, sent):
    names = [contest["name"] for contest in election["contests"]]
    expected = {name: sum(name in ballot for ballot in ballots.values()) for name in names}
    before = dict.fromkeys(precincts, 0)
    for snapshot in snapshots:
        now = revisions(snapshot)
        assert len(snapshot["counted"]) + len(snapshot["missing"]) == len(precincts)
        assert all(now[name] >= before[name] for name in precincts)
        assert all(sent.get((name, now[name])) is None and why["reason"] for name, why in snapshot["missing"].items())
        before = now

        counted = [sent[key] for key in snapshot["counted"].items()]
        assert snapshot["ballots_cast"] == sum(cast for cast, _ in counted)
        assert [contest["name"] for contest in snapshot["contests"]] == names
        for contest in snapshot["contests"]:
            rows = [its_rows[contest["name"]] for _, its_rows in counted if contest["name"] in its_rows]
            totals = [*contest["votes"].values(), contest["blank"], contest["spoiled"]]
            assert totals == [sum(column) for column in zip([0] * 7, *rows)]
            assert contest["ballots_cast"] == sum(totals)
            assert contest["precincts_counted"] == len(rows)
            assert contest["precincts_expected"] == expected[contest["name"]]


play_night(one_ballot())
play_night(many_ballots())
