#!/usr/bin/env python3
"""Checks races on either side of the most finishers whose positions fit in a vector's lane."""
import os
import random
import subprocess

SCHOOLS, RUNNERS = 40, 280
order = random.Random(1).sample(range(RUNNERS), RUNNERS)


def contests(finishers):
    """Pads the race with unattached runners after its winner, and drops the lines that count them."""
    unattached = range(RUNNERS, finishers)
    with open("entries", "w") as entries:
        entries.write("bib,name,school,division\n")
        entries.writelines(f"{bib},,S{bib * bib % 97 % SCHOOLS},D\n" for bib in range(RUNNERS))
        entries.writelines(f"{bib},,,\n" for bib in unattached)
    with open("finish", "w") as finish:
        finish.writelines(f"{bib}\n" for bib in [order[0], *unattached, *order[1:]])

    command = [os.environ["PROGRAM"], "entries", "finish", "--tie-break", "next-runner", "--dq-each"]
    printed = subprocess.run(command, check=True, capture_output=True, text=True).stdout
    return printed.splitlines()[1:-1]


expected = contests(RUNNERS)
assert any("vs." in line and "new ranking" in line for line in expected)
for finishers in [65_535, 65_536]:
    assert contests(finishers) == expected, finishers
