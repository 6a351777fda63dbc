"""Writes a large invitational: python3 bench/invitational.py FOLDER [SCHOOLS] [SEED]

It prints the bibs of two scorers, to pass to --dq.
"""
import random
import sys

TOWNS = """Ash Bay Birch Bridge Cedar Clear Deer East Elm Fair Fox Glen Green Hazel High Iron Lake
    Maple Mill North Oak Pine Red River Rock Silver South Spring Stone West Willow Wood""".split()
ENDS = "brook dale field ford haven hurst land mont port side ton view ville wood".split()
KINDS = ["", "", " Academy", " Catholic", " Central", " Christian", " High", " Prep", " Valley"]
FIRST = "Ana Bea Chloe Dana Elena Faye Grace Hannah Imani José Kaitlyn Lucy Maya Nora Zoe".split()
LAST = "Adams Brown Chen Diaz Evans Garcia Johnson Kim Lee Martinez Nguyen Novak Patel Smith".split()


def write_meet(folder, school_count=1000, seed=1):
    """Writes entries.csv and finish.txt, and returns the bibs of two scorers."""
    rng = random.Random(seed)
    names = sorted({town + end + kind for town in TOWNS for end in ENDS for kind in KINDS})
    rows, times = [], []
    for index, school in enumerate(rng.sample(names, school_count)):
        divisions = f"Class {rng.randint(1, 4)}A;League {index // 10 + 1}"
        strength = rng.gauss(1200, 70)
        size = 7 if rng.random() < 0.5 else rng.randint(3, 25)
        for _ in range(size):
            bib = 1001 + len(rows)
            rows.append(f"{bib},{rng.choice(FIRST)} {rng.choice(LAST)},{school},{divisions}\n")
            if rng.random() >= 0.05:
                times.append((strength + rng.gauss(0, 60), bib, school))

    times.sort()
    with open(f"{folder}/entries.csv", "w", encoding="utf-8") as entries:
        entries.writelines(["bib,name,school,division\n", *rows])
    with open(f"{folder}/finish.txt", "w") as finish:
        finish.writelines(f"{bib}\n" for _, bib, _ in times)

    teams = {}
    for _, bib, school in times:
        teams.setdefault(school, []).append(bib)
    complete = [team for team in teams.values() if len(team) >= 5]
    return complete[len(complete) // 4][0], complete[len(complete) // 2][3]


if __name__ == "__main__":
    print(*write_meet(sys.argv[1], *map(int, sys.argv[2:])))
