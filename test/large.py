#!/usr/bin/env python3
"""Checks the built program, with its real vectors and threads, on a meet of 300 schools."""
import itertools
import os
import random
import subprocess

import plain_scorer
from plain_scorer import Rules

SCHOOLS, DIVISIONS, RUNNERS = 300, 4, 3000
rng = random.Random(1)

# Teams average ten runners, so some are short and many have more than seven.
school_of = [bib if bib < SCHOOLS else rng.randrange(SCHOOLS) for bib in range(RUNNERS)]
order = rng.sample(range(RUNNERS), RUNNERS - 100)

with open("entries", "w") as entries:
    entries.write("bib,name,school,division\n")
    for bib, school in enumerate(school_of):
        entries.write(f"{bib},Runner,S{school},D{school % DIVISIONS}\n")
with open("finish", "w") as finish:
    finish.writelines(f"{bib}\n" for bib in order)

finishers = [[] for _ in range(SCHOOLS)]
for position, bib in enumerate(order):
    finishers[school_of[bib]].append(position)

contests = [(f"Division: D{number}", range(number, SCHOOLS, DIVISIONS)) for number in range(DIVISIONS)]
contests += [(f"S{a} vs. S{b}", (a, b)) for a, b in itertools.combinations(range(SCHOOLS), 2)]
contests_of = [[] for _ in range(SCHOOLS)]
for index, (_, schools) in enumerate(contests):
    for school in schools:
        contests_of[school].append(index)


def run(rules, *options, cores=4):
    command = [os.environ["PROGRAM"], "entries", "finish", *options]
    if rules != USUAL:
        command += ["--scorers", str(rules.scorers), "--displacers", str(rules.displacers)]
        command += [word for rule in rules.tie_breaks for word in ["--tie-break", rule]]
    env = {**os.environ, "STET_CORES": str(cores)}
    return subprocess.run(command, check=True, capture_output=True, text=True, env=env).stdout


def lines_of(text):
    return [" ".join(line.split()) for line in text.strip().splitlines()]


def label(position):
    return f"{order[position]} Runner (S{school_of[order[position]]})"


def expected_changes(rules, results, gone, only_moves):
    """Scores these runners' contests again without them."""
    left = list(finishers)
    weakened = {school_of[order[position]] for position in gone}
    for school in weakened:
        left[school] = [position for position in left[school] if position not in gone]

    lines = []
    for index in sorted({index for school in weakened for index in contests_of[school]}):
        title, schools = contests[index]
        after = plain_scorer.score(schools, left, rules)
        lines += plain_scorer.changes(title, results[index], after, only_moves)
    return lines


def check_tables(rules, results, printed):
    tables = printed.split("\n\n")[1:]
    assert len(tables) == len(contests)
    for contest, result, table in zip(contests, results, tables):
        assert lines_of(table) == plain_scorer.table(contest, result, finishers, rules), (rules, table)
    assert ("by tie-break" if rules.tie_breaks else "tied") in printed, rules


def check_dq(rules, results, printed):
    """Removes a winner, two teammates, a next runner, a team's last runner and a barely whole team's."""
    deep = [team for team in finishers if len(team) > rules.scorers + 1]
    barely = next(team for team in finishers if len(team) == rules.scorers)
    gone = [deep[-1][0], deep[-1][rules.scorers], deep[1][rules.scorers], deep[2][-1], barely[-1], 0]
    gone = list(dict.fromkeys(gone))

    shown = run(rules, *[word for position in gone for word in ["--dq", str(order[position])]])
    assert shown.startswith(printed)
    heading, *lines = lines_of(shown[len(printed) :])
    assert heading == f"If {' and '.join(map(label, gone))} are disqualified:"
    assert lines == expected_changes(rules, results, gone, only_moves=False), rules


def check_dq_each(rules, results, printed):
    scan = run(rules, "--dq-each")
    assert scan.startswith(printed)
    assert scan.endswith(f"would change a ranking: {scan.count('is disqualified:')} of {len(order)}\n")
    assert scan == run(rules, "--dq-each", cores=1)

    sections = {}
    for section in scan[len(printed) :].split("\n\n")[:-1]:
        heading, lines = section.strip().split("\n", 1)
        sections[int(heading.split()[1])] = lines
    assert list(sections) == [bib for bib in order if bib in sections]

    left_short = [team[0] for team in finishers if len(team) == rules.scorers]
    assert left_short
    for position in [*range(0, len(order), 29), *left_short]:
        expected = expected_changes(rules, results, [position], only_moves=True)
        assert lines_of(sections.get(order[position], "")) == expected, (rules, order[position])


USUAL = Rules(5, 2, [])
for rules in [
    USUAL,
    Rules(5, 2, ["next-runner"]),
    Rules(4, 0, ["head-to-head", "next-runner", "last-scorer"]),  # Ties are common.
    Rules(7, 5, ["drop-last"]),  # The largest teams that --dq-each tries in vectors.
    Rules(4, 12, ["last-scorer", "drop-last"]),  # The largest that fit in a heat.
    Rules(8, 9, ["head-to-head"]),  # Too large for either.
]:
    results = [plain_scorer.score(schools, finishers, rules) for _, schools in contests]
    printed = run(rules)
    check_tables(rules, results, printed)
    check_dq(rules, results, printed)
    check_dq_each(rules, results, printed)

# Output that can't be written is reported, while other threads are still at work.
if os.path.exists("/dev/full"):
    with open("/dev/full", "w") as full:
        command = [os.environ["PROGRAM"], "entries", "finish"]
        failed = subprocess.run(command, stdout=full, stderr=subprocess.PIPE, text=True)
    assert failed.returncode == 2 and "the disk is full" in failed.stderr, failed
