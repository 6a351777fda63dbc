"""A plain scorer for test/large.py, written from README.md. Its lines have single spaces.

A contest is a title and some schools' numbers. `finishers[school]` are that school's positions.
"""
from collections import namedtuple

Rules = namedtuple("Rules", "scorers displacers tie_breaks")
Quota = namedtuple("Quota", "teams runners")
Result = namedtuple("Result", "rank is_tied score places")


def score(schools, finishers, rules):
    """Returns the Result of each school that scores, best first."""
    scorers = rules.scorers
    places = {school: [] for school in schools if len(finishers[school]) >= scorers}
    counted = sorted(
        (position, school)
        for school in places
        for position in finishers[school][: scorers + rules.displacers]
    )
    for place, (_, school) in enumerate(counted, 1):
        places[school].append(place)

    def demerit(rule, school, tied):
        own = places[school][:scorers]
        if rule == "score":
            return sum(own)
        if rule == "next-runner":
            return (finishers[school] + [float("inf")])[scorers]
        if rule == "last-scorer":
            return own[-1]
        if rule == "drop-last":
            return sum(own[:-1])
        assert rule == "head-to-head"
        return -sum(ours < theirs for other in tied for ours, theirs in zip(own, places[other]))

    def split(tied, rule):
        groups = {}
        for school in tied:
            groups.setdefault(demerit(rule, school, tied), []).append(school)
        return [groups[key] for key in sorted(groups)]

    groups = [list(places)]
    for rule in ["score", *rules.tie_breaks]:
        groups = [part for tied in groups for part in (split(tied, rule) if tied[1:] else [tied])]

    results = {}
    for tied in groups:
        rank = len(results) + 1
        for school in tied:
            results[school] = Result(rank, len(tied) > 1, sum(places[school][:scorers]), places[school])
    return results


def table(contest, results, finishers, rules):
    title, schools = contest
    scores = [result.score for result in results.values()]
    lines = [title]
    for school, (rank, is_tied, total, places) in results.items():
        line = f"{rank} S{school} {total} " + " ".join(map(str, places[: rules.scorers]))
        if places[rules.scorers :]:
            line += f" ({' '.join(map(str, places[rules.scorers :]))})"
        lines.append(line + (" tied" if is_tied else " by tie-break" * (scores.count(total) > 1)))
    for school in schools:
        if school not in results:
            lines.append(f"- S{school} no score: {len(finishers[school])} of {rules.scorers} finishers")
    return lines


def records(school_count, duals):
    """Returns each school's line, given each dual meet's schools and results."""
    wins, losses = [0] * school_count, [0] * school_count
    for schools, results in duals:
        on_top = [school for school, result in results.items() if result.rank == 1]
        if len(on_top) == 1:
            for school in schools:
                (wins if school in on_top else losses)[school] += 1
    ranked = sorted(range(school_count), key=lambda school: (-wins[school], losses[school]))
    return [f"S{school} {wins[school]}-{losses[school]}" for school in ranked]


def mark(result):
    if result is None:
        return "no score"
    rank = result.rank
    ending = "th" if rank // 10 % 10 == 1 else {1: "st", 2: "nd", 3: "rd"}.get(rank % 10, "th")
    return f"{'tied ' * result.is_tied}{rank}{ending} with {result.score}"


def changes(title, before, after, only_moves):
    moved = [school for school in before if after.get(school, ())[:2] != before[school][:2]]
    changed = [school for school in before if after.get(school, ())[:3] != before[school][:3]]
    lines = [
        f"S{school} {mark(before[school])} -> {mark(after.get(school))}"
        for school in (moved if only_moves else changed)
    ]
    return [f"{title} ({'new ranking' if moved else 'scores only'})", *lines] if lines else []


def points(schools, results, finishers, rules):
    """Returns the position and the points of each of a division's finishers, in order."""
    cells = {position: "-" for school in schools for position in finishers[school]}
    for school, result in results.items():
        for nth, place in enumerate(result.places):
            cells[finishers[school][nth]] = str(place) if nth < rules.scorers else f"({place})"
    return sorted(cells.items())


def advancing(schools, results, finishers, quota):
    """Returns the schools that advance from a division, and the individuals' positions."""
    teams = [school for school, result in results.items() if result.rank <= quota.teams]
    home = sorted(position for school in set(schools) - set(teams) for position in finishers[school])
    return teams, home[: quota.runners]
