#!/usr/bin/env python3
"""Checks the built program, with its real vector instructions, on a meet of 300 schools."""
import itertools
import os
import random
import subprocess

SCHOOLS, DIVISIONS, RUNNERS = 300, 4, 3000
rng = random.Random(1)

# Teams average ten runners, so some are short and many have more than seven.
school_of = [bib if bib < SCHOOLS else rng.randrange(SCHOOLS) for bib in range(RUNNERS)]
order = rng.sample(range(RUNNERS), RUNNERS - 100)

with open("entries", "w") as entries:
    entries.write("bib,name,school,division\n")
    for bib, school in enumerate(school_of):
        entries.write(f"{bib},Runner,S{school},D{school % DIVISIONS}\n")
with open("finish", "w") as finish:
    finish.writelines(f"{bib}\n" for bib in order)

finishers = [[] for _ in range(SCHOOLS)]
for position, bib in enumerate(order):
    finishers[school_of[bib]].append(position)


def expected_rows(schools):
    """Returns the rank, name, score and places of each team that scores."""
    places = {school: [] for school in schools if len(finishers[school]) >= 5}
    counted = sorted((position, school) for school in places for position in finishers[school][:7])
    for place, (_, school) in enumerate(counted, 1):
        places[school].append(place)

    scores = {school: sum(places[school][:5]) for school in places}
    rows = []
    for school in sorted(scores, key=scores.get):
        rank = 1 + sum(other < scores[school] for other in scores.values())
        rows.append([str(cell) for cell in [rank, f"S{school}", scores[school], *places[school]]])
    return rows


def printed_rows(table):
    lines = table.replace("(", "").replace(")", "").replace("tied", "").splitlines()[1:]
    return [line.split() for line in lines if "no score" not in line]


def run(*options):
    command = [os.environ["PROGRAM"], "entries", "finish", *options]
    return subprocess.run(command, check=True, capture_output=True, text=True).stdout


contests = [range(division, SCHOOLS, DIVISIONS) for division in range(DIVISIONS)]
contests += itertools.combinations(range(SCHOOLS), 2)
results = run()
tables = results.split("\n\n")[1:]
assert len(tables) == len(contests)
for schools, table in zip(contests, tables):
    assert printed_rows(table) == expected_rows(schools), table

scan = run("--dq-each")
assert scan.startswith(results)
assert scan.endswith(f"would change a ranking: {scan.count('is disqualified:')} of {len(order)}\n")
