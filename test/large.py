#!/usr/bin/env python3
"""Checks the built program, with its real vectors and threads, on a meet of 300 schools."""
import itertools
import os
import random
import subprocess

SCHOOLS, DIVISIONS, RUNNERS = 300, 4, 3000
rng = random.Random(1)

# Teams average ten runners, so some are short and many have more than seven.
school_of = [bib if bib < SCHOOLS else rng.randrange(SCHOOLS) for bib in range(RUNNERS)]
order = rng.sample(range(RUNNERS), RUNNERS - 100)

with open("entries", "w") as entries:
    entries.write("bib,name,school,division\n")
    for bib, school in enumerate(school_of):
        entries.write(f"{bib},Runner,S{school},D{school % DIVISIONS}\n")
with open("finish", "w") as finish:
    finish.writelines(f"{bib}\n" for bib in order)

finishers = [[] for _ in range(SCHOOLS)]
for position, bib in enumerate(order):
    finishers[school_of[bib]].append(position)


def expected_rows(schools, finishers=finishers):
    """Returns the rank, name, score and places of each team that scores."""
    places = {school: [] for school in schools if len(finishers[school]) >= 5}
    counted = sorted((position, school) for school in places for position in finishers[school][:7])
    for place, (_, school) in enumerate(counted, 1):
        places[school].append(place)

    scores = {school: sum(places[school][:5]) for school in places}
    rows = []
    for school in sorted(scores, key=scores.get):
        rank = 1 + sum(other < scores[school] for other in scores.values())
        rows.append([str(cell) for cell in [rank, f"S{school}", scores[school], *places[school]]])
    return rows


def printed_rows(table):
    lines = table.replace("(", "").replace(")", "").replace("tied", "").splitlines()[1:]
    return [line.split() for line in lines if "no score" not in line]


def run(*options, cores=4):
    command = [os.environ["PROGRAM"], "entries", "finish", *options]
    env = {**os.environ, "STET_CORES": str(cores)}
    return subprocess.run(command, check=True, capture_output=True, text=True, env=env).stdout


contests = [range(division, SCHOOLS, DIVISIONS) for division in range(DIVISIONS)]
contests += itertools.combinations(range(SCHOOLS), 2)
results = run()
tables = results.split("\n\n")[1:]
assert len(tables) == len(contests)
for schools, table in zip(contests, tables):
    assert printed_rows(table) == expected_rows(schools), table

scan = run("--dq-each")
assert scan.startswith(results)
assert scan.endswith(f"would change a ranking: {scan.count('is disqualified:')} of {len(order)}\n")
assert scan == run("--dq-each", cores=1)


def marks(schools, finishers):
    """Returns each scoring team's standing and score, best first."""
    rows = expected_rows(schools, finishers)
    ranks = [row[0] for row in rows]
    found = {}
    for rank, name, score, *_ in rows:
        ending = "th" if rank[-2:-1] == "1" else {"1": "st", "2": "nd", "3": "rd"}.get(rank[-1], "th")
        found[name] = ("tied " * (ranks.count(rank) > 1) + rank + ending, score)
    return found


def expected_moves(position):
    """Scores the runner's contests with and without the runner."""
    school = school_of[order[position]]
    left = [[other for other in team if other != position] for team in finishers]
    lines = []
    for schools in contests:
        if school not in schools:
            continue
        after = marks(schools, left)
        moves = [
            f"{name} {standing} with {score} -> {' with '.join(after.get(name, ['no score']))}"
            for name, (standing, score) in marks(schools, finishers).items()
            if after.get(name, [None])[0] != standing
        ]
        title = f"S{schools[0]} vs. S{schools[1]}" if len(schools) == 2 else f"Division: D{schools[0]}"
        lines += [f"{title} (new ranking)", *moves] if moves else []
    return lines


sections = {}
for section in scan[len(results):].split("\n\n")[:-1]:
    heading, *lines = section.strip().splitlines()
    sections[int(heading.split()[1])] = [" ".join(line.split()) for line in lines]
assert list(sections) == [bib for bib in order if bib in sections]

left_short = [team[0] for team in finishers if len(team) == 5]
assert left_short
for position in [*range(0, len(order), 29), *left_short]:
    assert sections.get(order[position], []) == expected_moves(position), order[position]

# Output that can't be written is reported, while other threads are still at work.
if os.path.exists("/dev/full"):
    with open("/dev/full", "w") as full:
        command = [os.environ["PROGRAM"], "entries", "finish"]
        failed = subprocess.run(command, stdout=full, stderr=subprocess.PIPE, text=True)
    assert failed.returncode == 2 and "the disk is full" in failed.stderr, failed
