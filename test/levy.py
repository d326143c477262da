# The smallest election, with one contest and one choice.


def election(precincts):
    return {"id": "e1", "precincts": precincts, "contests": [{"name": "Levy", "choices": ["Yes"]}]}


def results(precinct, ballots):
    levy = {"votes": {"Yes": ballots}, "blank": 0, "spoiled": 0}
    return {"precinct": precinct, "revision": 1, "ballots_cast": ballots, "contests": {"Levy": levy}}
