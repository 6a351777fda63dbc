part of disqualification

// Those who take places, and the first after the scorers.
pub spec fn deciders_of(team: [Position], rules: Rules) -> [Position] {
  if team.size < rules.scorers {
    []
  } else {
    team[..min(team.size, rules.scorers + max(rules.displacers, 1))]
  }
}

pub spec fn decide_alike(a: [Position], b: [Position], rules: Rules) -> Bool {
  deciders_of(a, rules) == deciders_of(b, rules)
}

pub proof fn alike_teams(a: [Position], b: [Position], rules: Rules) {
  require decide_alike(a, b, rules)
  claim (a.size >= rules.scorers) == (b.size >= rules.scorers)
    and a.get(rules.scorers) == b.get(rules.scorers)
  claim placed_of(a, rules) == placed_of(b, rules)
    and rulebook.scorers_of(a, rules) == rulebook.scorers_of(b, rules)
}

pub spec fn fields_alike(a: [[Position]], b: [[Position]], rules: Rules) -> Bool {
  a.size == b.size and every i in 0..a.size { decide_alike(a[i], b[i], rules) }
}

proof fn same_placed(a: [[Position]], b: [[Position]], rules: Rules) {
  require fields_alike(a, b, rules)
  decreases a.size
  claim rulebook.all_placed(a, rules) == rulebook.all_placed(b, rules)

  if a.size > 0 { same_placed(a[..a.size - 1], b[..a.size - 1], rules) }
}

pub proof fn only_deciders_matter(
  a: [[Position]],
  b: [[Position]],
  rules: Rules,
  tie_breaks: [TieBreak],
) {
  require fields_alike(a, b, rules)
  claim results_in(a, rules, tie_breaks) == results_in(b, rules, tie_breaks)

  same_placed(a, b, rules)
  prove every i in 0..a.size {
    (a[i].size >= rules.scorers) == (b[i].size >= rules.scorers)
      and rulebook.card_in(a, rules, a[i]) == rulebook.card_in(b, rules, b[i])
  } by {
    alike_teams(a[i], b[i], rules)
    prove rulebook.card_in(a, rules, a[i]).scorers == rulebook.card_in(b, rules, b[i]).scorers
  }

  prove every end in 0..a.size + 1 {
    a[..end]
        .filter(team => team.size >= rules.scorers)
        .map(team => rulebook.card_in(a, rules, team))
      == b[..end]
        .filter(team => team.size >= rules.scorers)
        .map(team => rulebook.card_in(b, rules, team))
  }

  prove rulebook.cards_in(a, rules) == rulebook.cards_in(b, rules)
}

pub proof fn keeps_deciders(team: [Position], gone: [Position], rules: Rules) {
  claim if every position in gone { not deciders_of(team, rules).has(position) } {
    decide_alike(team, without_runners(team, gone), rules)
  }
}

// A team that has only lost runners.
pub spec fn is_cut_from(left: [Position], team: [Position]) -> Bool {
  left.size <= team.size
    and (not is_in_order(team) or is_in_order(left))
    and every position in left { team.has(position) }
}

proof fn cuts_to_deciders(left: [Position], team: [Position], rules: Rules) {
  require is_cut_from(left, team)
  claim is_cut_from(deciders_of(left, rules), team)
    and decide_alike(deciders_of(left, rules), left, rules)
}

pub proof fn cuts_field(left: [[Position]], field: [[Position]]) {
  require is_field(field),
    left.size == field.size,
    every i in 0..field.size { is_cut_from(left[i], field[i]) }
  claim is_field(left)
}

spec fn is_weakened(
  weakened: Map<TeamId, List<Position>>,
  teams: Teams,
  team: TeamId,
  gone: [Position],
) -> Bool {
  weakened.get(team) is some(left) and left == without_runners(teams.runners(team), gone)
}

proof fn unweakened_contest_stands(what_if: WhatIf, teams: [TeamId], tie_breaks: [TieBreak]) {
  require every team in teams {
    team < what_if.entries.teams.size and not what_if.weakened.has(team)
  }

  claim what_if.before(teams, tie_breaks) == what_if.after(teams, tie_breaks)

  only_deciders_matter(
    what_if.race.teams.field(teams),
    teams.map(team => without_runners(what_if.race.teams.runners(team), what_if.gone)),
    what_if.rules,
    tie_breaks,
  )
}

spec fn results_of(outcome: Outcome, teams: [TeamId]) -> [Result?] {
  teams.map(team => outcome.result_of(team))
}

spec fn is_part_of(some_teams: [TeamId], teams: [TeamId]) -> Bool {
  some_teams == teams.filter(team => some_teams.has(team))
}

spec fn kept_count(some_teams: [TeamId], teams: [TeamId], end: Int) -> Int {
  require 0 <= end <= teams.size

  teams[..end].count(team => some_teams.has(team))
}

proof fn finds_next(some_teams: [TeamId], teams: [TeamId], index: Int) {
  require has_no_repeats(teams), is_part_of(some_teams, teams), 0 <= index < teams.size

  spec next = kept_count(some_teams, teams, index)
  claim kept_count(some_teams, teams, index + 1) == next + Int(some_teams.has(teams[index]))
  claim if some_teams.has(teams[index]) { some_teams.find(teams[index]) == next }

  spec earlier = teams[..index].filter(team => some_teams.has(team))
  prove teams == teams[..index] + [teams[index]] + teams[index + 1..]
  prove not earlier.has(teams[index])
}

spec fn is_renamed(numbered: Outcome, renamed: Outcome, entrants: [TeamId]) -> Bool {
  renamed.ranks == numbered.ranks and every i, tally in renamed.complete {
    tally.score == numbered.complete[i].score
      and entrants.get(numbered.complete[i].team) == tally.team
  }
}

proof fn ids_are_restored(numbered: Outcome, renamed: Outcome, entrants: [TeamId]) {
  require is_renamed(numbered, renamed, entrants),
    has_no_repeats(entrants),
    entrants.size <= 1 << 48
  claim every id, team in entrants { renamed.result_of(team) == numbered.result_of(TeamId(id)) }
}

proof fn keeps_order(
  before: [TeamId],
  after: [TeamId],
  numbered: [TeamId],
  entrants: [TeamId],
  ids: [TeamId],
  teams: Teams,
  remaining: Teams,
  rules: Rules,
) {
  require has_no_repeats(entrants), ids.size == entrants.size, every i, id in ids { id == i }
  require before == entrants.filter(team => teams.runners(team).size >= rules.scorers)
  require numbered == ids.filter(id => remaining.runners(id).size >= rules.scorers)
  require after.size == numbered.size, every i, id in numbered { entrants.get(id) == after[i] }
  require every id, team in entrants { remaining.runners(id).size <= teams.runners(team).size }
  claim has_no_repeats(before) and is_part_of(after, before)

  prove after == numbered.map(id => entrants.get(id) else 0)
  prove every id, team in entrants {
    after.has(team) == (remaining.runners(id).size >= rules.scorers)
  }

  prove entrants == ids.map(id => entrants.get(id) else 0)

  prove after == entrants.filter(team => after.has(team))
  prove every end in 0..entrants.size + 1 {
    entrants[..end]
        .filter(team => teams.runners(team).size >= rules.scorers)
        .filter(team => after.has(team))
      == entrants[..end].filter(team => after.has(team))
  }
}

proof fn short_teams_stay_short(
  changes: [Change],
  before: Outcome,
  after: Outcome,
  entrants: [TeamId],
  was: [Result?],
  now: [Result?],
) {
  spec teams = before.teams()

  require are_changes(changes, teams, results_of(before, teams), results_of(after, teams))
  require is_part_of(after.teams(), teams), every team in teams { entrants.has(team) }
  require was.size == entrants.size, now.size == entrants.size
  require every i, team in entrants {
    was[i] == before.result_of(team) and now[i] == after.result_of(team)
  }

  claim are_changes(changes, entrants, was, now)

  prove every i, team in entrants {
    was[i] == now[i] or any change in changes { change.team == team }
  }
}

// A removal's short lists stand for the whole team, with and without the runner.
pub proof fn removal_is_alike(removal: Removal, team: [Position], rules: Rules) {
  require removal.is_of(team, rules)

  spec left = team.without(removal.nth)
  claim decide_alike(removal.before, team, rules) and decide_alike(removal.after, left, rules)
  claim is_cut_from(left, team) and team.size >= rules.scorers
  claim removal.leaves_short == (team.size == rules.scorers)
}

pub proof fn same_positions(a: [Position], b: [Position], rules: Rules, score: Int) {
  require decide_alike(a, b, rules), a.size >= rules.scorers
  claim rulebook.by_positions(a, rules.scorers, score)
    == rulebook.by_positions(b, rules.scorers, score)
}
