#!/usr/bin/env python3
"""Checks the built program, with its real vectors and threads, on a meet of 300 schools."""
import itertools
import os
import random
import subprocess

import plain_scorer
from plain_scorer import Quota, Rules

SCHOOLS, DIVISIONS, RUNNERS = 300, 4, 3000
rng = random.Random(1)

# Teams average ten runners, so some are short and many have more than seven.
school_of = [bib if bib < SCHOOLS else rng.randrange(SCHOOLS) for bib in range(RUNNERS)]
order = rng.sample(range(RUNNERS), RUNNERS - 100)

with open("entries", "w") as entries:
    entries.write("bib,name,school,division\n")
    for bib, school in enumerate(school_of):
        entries.write(f"{bib},Runner,S{school},D{school % DIVISIONS}\n")
with open("finish", "w") as finish:
    finish.writelines(f"{bib}\n" for bib in order)

times = [f"{15 + position // 120}:{position // 2 % 60:02}.5" for position in range(len(order))]
with open("timed", "w") as finish:
    finish.writelines(f"{bib},{time}\n" for bib, time in zip(order, times))

finishers = [[] for _ in range(SCHOOLS)]
for position, bib in enumerate(order):
    finishers[school_of[bib]].append(position)

contests = [(f"Division: D{number}", range(number, SCHOOLS, DIVISIONS)) for number in range(DIVISIONS)]
contests += [(f"S{a} vs. S{b}", (a, b)) for a, b in itertools.combinations(range(SCHOOLS), 2)]
contests_of = [[] for _ in range(SCHOOLS)]
for index, (_, schools) in enumerate(contests):
    for school in schools:
        contests_of[school].append(index)


def run(rules, *options, cores=4, finish="finish"):
    command = [os.environ["PROGRAM"], "entries", finish, *options]
    if rules != USUAL:
        command += ["--scorers", str(rules.scorers), "--displacers", str(rules.displacers)]
        command += [word for rule in rules.tie_breaks for word in ["--tie-break", rule]]
    env = {**os.environ, "STET_CORES": str(cores)}
    return subprocess.run(command, check=True, capture_output=True, text=True, env=env).stdout


def lines_of(text):
    return [" ".join(line.split()) for line in text.strip().splitlines()]


def label(position):
    return f"{order[position]} Runner (S{school_of[order[position]]})"


def expected_changes(rules, results, gone, only_moves):
    """Scores these runners' contests again without them."""
    left = list(finishers)
    weakened = {school_of[order[position]] for position in gone}
    for school in weakened:
        left[school] = [position for position in left[school] if position not in gone]

    lines = []
    for index in sorted({index for school in weakened for index in contests_of[school]}):
        title, schools = contests[index]
        after = plain_scorer.score(schools, left, rules)
        lines += plain_scorer.changes(title, results[index], after, only_moves)
    return lines


def check_tables(rules, results, printed):
    tables = printed.split("\n\n")[1:]
    assert len(tables) == len(contests)
    for contest, result, table in zip(contests, results, tables):
        assert lines_of(table) == plain_scorer.table(contest, result, finishers, rules), (rules, table)
    assert ("by tie-break" if rules.tie_breaks else "tied") in printed, rules


def check_records(rules, results, printed):
    shown = run(rules, "--records")
    assert shown.startswith(printed)
    duals = [(schools, result) for (_, schools), result in zip(contests, results)][DIVISIONS:]
    expected = ["Dual meet records", *plain_scorer.records(SCHOOLS, duals)]
    assert lines_of(shown[len(printed) :]) == expected, rules
    assert run(rules, "--records", "--dq-each") == shown + run(rules, "--dq-each")[len(printed) :]


def check_dq(rules, results, printed):
    """Removes a winner, two teammates, a next runner, a team's last runner and a barely whole team's."""
    deep = [team for team in finishers if len(team) > rules.scorers + 1]
    barely = next(team for team in finishers if len(team) == rules.scorers)
    gone = [deep[-1][0], deep[-1][rules.scorers], deep[1][rules.scorers], deep[2][-1], barely[-1], 0]
    gone = list(dict.fromkeys(gone))

    shown = run(rules, *[word for position in gone for word in ["--dq", str(order[position])]])
    assert shown.startswith(printed)
    heading, *lines = lines_of(shown[len(printed) :])
    assert heading == f"If {' and '.join(map(label, gone))} are disqualified:"
    assert lines == expected_changes(rules, results, gone, only_moves=False), rules


def sections_of(scan):
    """Returns the lines under each heading of --dq-each, by the runner's bib."""
    blocks = [block.split("\n", 1) for block in scan.split("\n\n") if block.startswith("If ")]
    return {int(heading.split()[1]): lines for heading, lines in blocks}


def check_dq_each(rules, results, printed):
    scan = run(rules, "--dq-each")
    assert scan.startswith(printed)
    assert scan.endswith(f"would change a ranking: {scan.count('is disqualified:')} of {len(order)}\n")
    assert scan == run(rules, "--dq-each", cores=1)

    sections = sections_of(scan)
    assert len(sections) == scan[len(printed) :].count("\n\n")
    assert list(sections) == [bib for bib in order if bib in sections]

    left_short = [team[0] for team in finishers if len(team) == rules.scorers]
    assert left_short
    for position in [*range(0, len(order), 29), *left_short]:
        expected = expected_changes(rules, results, [position], only_moves=True)
        assert lines_of(sections.get(order[position], "")) == expected, (rules, order[position])


def qualifiers(rules, quota, number, left):
    """Returns the names of a division's teams and individuals who advance."""
    schools = contests[number][1]
    results = plain_scorer.score(schools, left, rules)
    teams, individuals = plain_scorer.advancing(schools, results, left, quota)
    return {"Team": [f"S{school}" for school in teams], "Individual": list(map(label, individuals))}


def check_lists(rules, quota, options):
    blocks = run(rules, "--runners", *options, finish="timed").split("\n\n")
    rows = [f"{position + 1} {time} {label(position)}" for position, time in enumerate(times)]
    rows += [f"- - {bib} Runner (S{school_of[bib]})" for bib in sorted({*range(RUNNERS)} - {*order})]
    assert lines_of(blocks[1]) == ["All runners", "Place Time Runner", *rows]

    for number, (_, schools) in enumerate(contests[:DIVISIONS]):
        _, runners, advancing = map(lines_of, blocks[2 + 3 * number :][:3])
        results = plain_scorer.score(schools, finishers, rules)
        points = plain_scorer.points(schools, results, finishers, rules)
        rows = [f"{place} {cell} {times[at]} {label(at)}" for place, (at, cell) in enumerate(points, 1)]
        assert runners == [f"Runners: D{number}", "Place Points Time Runner", *rows]

        listed = qualifiers(rules, quota, number, finishers)
        lines = [f"{kind}: {name}" for kind in listed for name in listed[kind]]
        assert advancing == [f"Advancing: D{number}", *lines]


def check_turnovers(rules, quota, options):
    """Decides a division again without each finisher. The rest of a block is as it was."""
    before = [qualifiers(rules, quota, number, finishers) for number in range(DIVISIONS)]
    rankings = sections_of(run(rules, "--dq-each"))
    scan = run(rules, "--dq-each", *options, finish="timed")
    sections = sections_of(scan)
    assert scan.endswith(f"a ranking or who advances: {len(sections)} of {len(order)}\n")
    assert "Team in:" in scan and len(sections) > len(rankings)

    for position, bib in enumerate(order):
        school, number = school_of[bib], school_of[bib] % DIVISIONS
        left = list(finishers)
        left[school] = [other for other in left[school] if other != position]
        was, now = before[number], qualifiers(rules, quota, number, left)
        lines = []
        for kind in was:
            lines += [f"    {kind} out: {name}" for name in was[kind] if name not in now[kind]]
            lines += [f"    {kind} in: {name}" for name in now[kind] if name not in was[kind]]
        expected = [f"  Advancing: D{number}"] * bool(lines) + lines + rankings.get(bib, "").splitlines()
        assert sections.get(bib, "").splitlines() == expected, (rules, bib)


USUAL = Rules(5, 2, [])
for rules in [
    USUAL,
    Rules(5, 2, ["next-runner"]),
    Rules(4, 0, ["head-to-head", "next-runner", "last-scorer"]),  # Ties are common.
    Rules(7, 5, ["drop-last"]),  # The largest teams that --dq-each tries in vectors.
    Rules(4, 12, ["last-scorer", "drop-last"]),  # The largest that fit in a heat.
    Rules(8, 9, ["head-to-head"]),  # Too large for either.
]:
    results = [plain_scorer.score(schools, finishers, rules) for _, schools in contests]
    printed = run(rules)
    check_tables(rules, results, printed)
    check_records(rules, results, printed)
    check_dq(rules, results, printed)
    check_dq_each(rules, results, printed)

for rules, quota in [(USUAL, Quota(6, 400)), (Rules(2, 0, ["last-scorer"]), Quota(20, 150))]:
    options = ["--advance-teams", str(quota.teams), "--advance-runners", str(quota.runners)]
    check_lists(rules, quota, options)
    check_turnovers(rules, quota, options)

# Output that can't be written is reported, while other threads are still at work.
if os.path.exists("/dev/full"):
    with open("/dev/full", "w") as full:
        command = [os.environ["PROGRAM"], "entries", "finish"]
        failed = subprocess.run(command, stdout=full, stderr=subprocess.PIPE, text=True)
    assert failed.returncode == 2 and "the disk is full" in failed.stderr, failed
