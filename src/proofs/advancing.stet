part of advancing

proof fn same_runners(a: [Position], b: [Position]) {
  require is_in_order(a),
    is_in_order(b),
    every position: Position { a.has(position) == b.has(position) }
  claim a == b
}

spec fn left_at_home(everyone: [Finisher], advancing: Set<TeamId>, gone: [Position]) -> [Position] {
  everyone
    .filter(own => not advancing.has(own.team) and not gone.has(own.position))
    .map(own => own.position)
}

proof fn finds_contenders(
  everyone: [Finisher],
  advancing: Set<TeamId>,
  gone: [Position],
  entrants: [TeamId],
  teams: Teams,
  field: [[Position]],
  results: [Result?],
  quota: Quota,
) {
  require are_finishers(everyone, entrants, teams),
    results.size == entrants.size,
    field.size == entrants.size
  require every i, team in entrants { advancing.has(team) == team_advances(results[i], quota) }
  require every i, team in entrants { field[i] == without_runners(teams.runners(team), gone) }
  claim left_at_home(everyone, advancing, gone) == contenders_in(field, results, quota, 1 << 32)

  spec found = left_at_home(everyone, advancing, gone)
  prove every position in found { is_contender(field, results, quota, position) }
  prove every i, team in entrants, position in field[i] {
    advancing.has(team) or found.has(position)
  } by {
    prove teams.runners(team).has(position)
  }

  same_runners(found, contenders_in(field, results, quota, 1 << 32))
}

proof fn same_teams_stay_home(
  field: [[Position]],
  was: [Result?],
  left: [[Position]],
  now: [Result?],
  gone: [Position],
  quota: Quota,
) {
  spec before = contenders_in(field, was, quota, 1 << 32)

  require was.size == field.size, left.size == field.size, now.size == field.size
  require every i, team in field {
    left[i] == without_runners(team, gone)
      and team_advances(was[i], quota) == team_advances(now[i], quota)
  }

  claim contenders_in(left, now, quota, 1 << 32) == without_runners(before, gone)

  prove every position: Position {
    is_contender(left, now, quota, position)
      == (is_contender(field, was, quota, position) and not gone.has(position))
  }

  same_runners(contenders_in(left, now, quota, 1 << 32), without_runners(before, gone))
}

proof fn next_in_line(before: [Position], reserves: [Position], gone: [Position], count: Int) {
  spec left = without_runners(before + reserves, gone)
  spec after = left[..min(left.size, max(count, 0))]
  spec outs = before.filter(position => gone.has(position))
  spec waiting = without_runners(reserves, gone)
  spec ins = waiting[..min(waiting.size, outs.size)]

  require is_in_order(before + reserves), before.size == min(before.size + reserves.size, count)

  claim outs == before.filter(position => not after.has(position))
  claim ins == after.filter(position => not before.has(position))

  prove without_runners(before, gone).size + outs.size == before.size
  prove after == without_runners(before, gone) + ins
  filter_same(before, position => gone.has(position), position => not after.has(position))
  filter_none(without_runners(before, gone), position => not before.has(position))
  filter_all(ins, position => not before.has(position))
}

spec fn are_top_teams(teams: [TeamId], outcome: Outcome, quota: Quota) -> Bool {
  (every team in teams {
    any i, tally in outcome.complete { tally.team == team and outcome.ranks[i] <= quota.teams }
  })
    and every i, tally in outcome.complete {
      outcome.ranks[i] > quota.teams or teams.has(tally.team)
    }
}

proof fn top_teams_advance(
  teams: [TeamId],
  outcome: Outcome,
  division: DivisionInputs,
  quota: Quota,
) {
  require are_top_teams(teams, outcome, quota)
  require outcome.is_of(division.finishers, division.entrants, division.rules, division.tie_breaks)
  claim are_advancing(teams, division.entrants, division.results(), quota)

  prove every i, team in division.entrants {
    teams.has(team) == team_advances(division.results()[i], quota)
  }
}
