// Finds the results that would change if some runners were disqualified.
part proofs/disqualification

import ./contests { Judge, Outcome }
import ./dual_meet
import ./entries { DivisionId, Entries, SchoolId, has_no_repeats }
import ./race { Race }
import ./ranking { Standing, TieBreak }
import ./rulebook { Result, dual_total, is_field, is_in_order, placed_of, results_in }
import ./scoring { Position, Rules, TeamId, Teams }

// A team's result in one contest.
pub data Mark { score: Int, rank: u32, is_tied: Bool }

pub spec fn shown(mark: Mark?) -> Result? {
  some(own) = mark else return none
  Result { score: own.score, rank: own.rank, is_tied: own.is_tied }
}

// `after` is none if the team would have too few finishers.
pub data Change { team: TeamId, before: Mark, after: Mark? }

// Every team whose result differs is listed with both of its results, and no other team is.
pub spec fn are_changes(
  changes: [Change],
  teams: [TeamId],
  before: [Result?],
  after: [Result?],
) -> Bool {
  before.size == teams.size
    and after.size == teams.size
    and (every change in changes {
      any i in 0..teams.size {
        change.team == teams[i]
          and before[i] != after[i]
          and shown(change.before) == before[i]
          and shown(change.after) == after[i]
      }
    })
    and every i in 0..teams.size {
      before[i] == after[i] or any change in changes { change.team == teams[i] }
    }
}

// A team moves if its rank changes, if it makes or breaks a tie, or if it loses its score.
pub spec fn moves(before: Result?, after: Result?) -> Bool {
  if before is some(was) and after is some(now) {
    was.rank != now.rank or was.is_tied != now.is_tied
  } else {
    before != after
  }
}

// The same as `are_changes`, for just the teams that move among the first `end`.
pub spec fn are_moves(
  changes: [Change],
  teams: [TeamId],
  before: [Result?],
  after: [Result?],
  end: Int,
) -> Bool {
  before.size == teams.size
    and after.size == teams.size
    and end <= teams.size
    and (every change in changes {
      any i in 0..end {
        change.team == teams[i]
          and moves(before[i], after[i])
          and shown(change.before) == before[i]
          and shown(change.after) == after[i]
      }
    })
    and every i in 0..end {
      not moves(before[i], after[i]) or any change in changes { change.team == teams[i] }
    }
}

// A team's finishers once some runners are disqualified.
pub spec fn without_runners(team: [Position], gone: [Position]) -> [Position] {
  team.filter(position => not gone.has(position))
}

// Whether more than the team's score changes.
pub fn Change.moves_team(self) -> Bool {
  claim result == moves(shown(@before), shown(@after))

  after = @after else return true
  after.rank != @before.rank or after.is_tied != @before.is_tied
}

// A complete team, with and without its `nth` finisher. Both lists stop once they have all the
// deciders. The other runners keep their positions, since only their order matters.
pub data Removal {
  team: TeamId,
  nth: Size,
  before: [Position],
  after: List<Position>,
  leaves_short: Bool,
}

pub spec fn Removal.is_of(self, team: [Position], rules: Rules) -> Bool {
  deciders = deciders_of(team, rules).size
  is_in_order(team)
    and @nth < deciders
    and @before == team[..min(team.size, deciders + 1)]
    and @after == @before.without(@nth)
    and @leaves_short == (@after.size < rules.scorers)
}

// Returns none if the team keeps all of its deciders, since no result can change then.
pub fn Removal.of(team: TeamId, position: Position, teams: Teams, rules: Rules) -> Removal? {
  from teams
  claim if is_in_order(teams.runners(team)) and result is some(removal) {
    removal.team == team
      and removal.is_of(teams.runners(team), rules)
      and teams.runners(team).without(removal.nth)
        == without_runners(teams.runners(team), [position])
  }

  claim if is_in_order(teams.runners(team)) and result is none {
    decide_alike(teams.runners(team), without_runners(teams.runners(team), [position]), rules)
  }

  proof if is_in_order(teams.runners(team)) {
    keeps_deciders(teams.runners(team), [position], rules)
  }

  deciders = rules.deciders(teams.finishers(team))
  nth = try deciders.find(position)
  before = teams.finishers(team).first_items(deciders.size + 1)
  var after = before.list()
  after.remove(nth)
  leaves_short = after.size < rules.scorers
  Removal { team, nth, before, after, leaves_short }
}

pub fn Removal.finishers_after(self, team: TeamId, teams: Teams) -> [Position] {
  if team == @team { @after[..] } else { teams.finishers(team) }
}

// The race without several runners.
pub type WhatIf {
  entries: read Entries,
  race: read Race,
  weakened: Map<TeamId, List<Position>>,     // The teams that lose a decider, as they're left.
  pub readonly divisions: List<DivisionId>,  // Those of these teams, in order.
  schools: List<SchoolId>,                   // Likewise for the teams that are whole schools.
  pub readonly rules: ProofOnly<Rules>,
  pub readonly gone: ProofOnly<List<Position>>,
}
  claim @race.is_of(@entries)
  claim every team, _ in @weakened { is_weakened(@weakened, @race.teams, team, @gone) }
  claim every team in 0..@entries.teams.size {
    @weakened.has(team)
      or decide_alike(
        @race.teams.runners(team),
        without_runners(@race.teams.runners(team), @gone),
        @rules,
      )
  }

  claim every id, division in @entries.divisions {
    (any other in @divisions { other == id })
      or every team in division.teams { not @weakened.has(team) }
  }
  claim every id, school in @entries.schools {
    (any other in @schools { other == id }) or not @weakened.has(school.team)
  }
  claim every j in 0..@schools.size, i in 0..j { @schools[i] <= @schools[j] }

pub spec fn WhatIf.before(self, teams: [TeamId], tie_breaks: [TieBreak]) -> [Result?] {
  results_in(@race.teams.field(teams), @rules, tie_breaks)
}

// The results of scoring a contest from scratch, without the runners.
pub spec fn WhatIf.after(self, teams: [TeamId], tie_breaks: [TieBreak]) -> [Result?] {
  results_in(
    teams.map(team => without_runners(@race.teams.runners(team), @gone)),
    @rules,
    tie_breaks,
  )
}

pub spec fn WhatIf.is_for(self, entries: Entries, race: Race) -> Bool {
  identical(@entries, entries) and identical(@race, race)
}

pub spec fn WhatIf.dual(self, first: Int, second: Int) -> [TeamId] {
  if @entries.schools.get(first) is some(home) and @entries.schools.get(second) is some(away) {
    [home.team, away.team]
  } else {
    []
  }
}

pub spec fn WhatIf.division(self, division: Int) -> [TeamId] {
  if @entries.divisions.get(division) is some(found) { found.teams } else { [] }
}

// Nothing changes in a division that isn't listed.
pub proof fn other_divisions_stand(what_if: WhatIf, division: DivisionId, tie_breaks: [TieBreak]) {
  spec teams = what_if.division(division)

  require not what_if.divisions.has(division)

  claim what_if.before(teams, tie_breaks) == what_if.after(teams, tie_breaks)

  unweakened_contest_stands(what_if, teams, tie_breaks)
}

pub fn WhatIf.new(entries: Entries, race: Race, rules: Rules, disqualified: [Position]) -> WhatIf {
  from entries, race
  proved require race.is_of(entries)
  claim result.is_for(entries, race) and result.rules == rules and result.gone == disqualified

  weakened = weaken(entries, race, rules, disqualified)
  prove every team in 0..entries.teams.size {
    weakened.has(team)
      or decide_alike(
        race.teams.runners(team),
        without_runners(race.teams.runners(team), disqualified),
        rules,
      )
  } by {
    keeps_deciders(race.teams.runners(team), disqualified, rules)
  }

  teams = weakened.keys().map(team => entries.teams[team])
  var divisions = teams.filter_map(team => team.division.map(id => DivisionId(id))).sorted()
  divisions.dedup()
  prove every team in teams {
    if team.division is some(id) { divisions.has(id) }
  }

  schools = teams.filter(team => team.division is none).map(team => SchoolId(team.school)).sorted()
  prove every team in teams {
    if team.division is none { schools.has(team.school) }
  }

  WhatIf {
    entries,
    race,
    weakened,
    divisions,
    schools,
    rules: proof_only(rules),
    gone: proof_only(disqualified),
  }
}

fn weaken(
  entries: Entries,
  race: Race,
  rules: Rules,
  disqualified: [Position],
) -> Map<TeamId, List<Position>> {
  proved require race.is_of(entries)
  claim every team, _ in result { is_weakened(result, race.teams, team, disqualified) }
  claim every team in 0..entries.teams.size, position in disqualified {
    result.has(team) or not deciders_of(race.teams.runners(team), rules).has(position)
  }

  var weakened = Map<TeamId, List<Position>>()
  for position in disqualified {
    spec earlier = weakened
    teams = entries.squad_of(race.order[position]).teams[..]
    for index, team in teams {
      invariant every other, _ in earlier { weakened.has(other) }
      invariant every i in 0..index {
        weakened.has(teams[i]) or not deciders_of(race.teams.runners(teams[i]), rules).has(position)
      }

      if weakened.has(team) or not rules.deciders(race.teams.finishers(team)).has(position) {
        continue
      }

      weakened[team] = race.teams.finishers(team).filter(other => not disqualified.has(other))
    }

    prove every team in 0..entries.teams.size {
      weakened.has(team) or not deciders_of(race.teams.runners(team), rules).has(position)
    } by {
      prove race.teams.runners(team).has(position) == any own in teams { own == team }
    }
  }

  weakened
}

// Returns the first guest from `from` on whose meet with the host has a weakened school in it.
pub fn WhatIf.next_guest(self, host: SchoolId, from: SchoolId) -> SchoolId? {
  // Nothing changes in the meets that it skips.
  claim every guest in from..(result else @entries.schools.size), tie_breaks: List<TieBreak> {
    @before(@dual(host, guest), tie_breaks) == @after(@dual(host, guest), tie_breaks)
  }

  if @next_weakened(host) == host and from < @entries.schools.size { return from }
  next = @next_weakened(from)
  prove every guest in from..(next else @entries.schools.size), tie_breaks: List<TieBreak> {
    @before(@dual(host, guest), tie_breaks) == @after(@dual(host, guest), tie_breaks)
  } by {
    unweakened_contest_stands(self, @dual(host, guest), tie_breaks)
  }

  next
}

fn WhatIf.next_weakened(self, from: SchoolId) -> SchoolId? {
  claim every school in @schools {
    school < from or (result is some(next) and from <= next <= school)
  }

  @schools.get(@schools.partition_point(school => school < from))
}

fn WhatIf.finishers(self, team: TeamId) -> [Position] {
  proved require team < @entries.teams.size
  claim is_cut_from(result, @race.teams.runners(team))
  claim decide_alike(result, without_runners(@race.teams.runners(team), @gone), @rules)

  if @weakened.get(team) is some(finishers) { finishers[..] } else { @race.teams.finishers(team) }
}

pub fn WhatIf.division_changes(self, division: DivisionId, edit judge: Judge) -> List<Change> {
  spec teams = @division(division)
  proved require judge.scorer.rules == @rules
  claim are_changes(
    result,
    teams,
    @before(teams, judge.tie_breaks),
    @after(teams, judge.tie_breaks),
  )
  claim judge.scorer.rules == old judge.scorer.rules and judge.tie_breaks == old judge.tie_breaks

  entrants = @entries.divisions[division].teams[..]
  proof race.division_is_field(@race, @entries, division)
  before = judge.decide(@race.teams, entrants)

  // The teams that are left are numbered from 0, and get their ids back afterward.
  rules = judge.scorer.rules
  left = entrants.map(team => rules.deciders(@finishers(team)))
  spec field = @race.teams.field(entrants)
  spec rerun = entrants.map(team => without_runners(@race.teams.runners(team), @gone))
  prove every i, team in entrants {
    is_cut_from(left[i], field[i]) and decide_alike(left[i], rerun[i], rules)
  } by {
    cuts_to_deciders(@finishers(team), field[i], rules)
  }

  proof {
    cuts_field(left, field)
    only_deciders_matter(left, rerun, rules, judge.tie_breaks)
  }

  (remaining, ids) = (Teams.of(left), List.filled_by(left.size, index => TeamId(index)))
  prove remaining.field(ids) == left
  var after = judge.decide(remaining, ids)
  spec numbered = after
  restore_ids(edit after, entrants)
  proof {
    contests.has_every_result(before, @race.teams, entrants, rules, judge.tie_breaks)
    contests.has_every_result(numbered, remaining, ids, rules, judge.tie_breaks)
    ids_are_restored(numbered, after, entrants)
    prove every i, team in entrants { before.teams().has(team) == (field[i].size >= rules.scorers) }
    keeps_order(
      before.teams(),
      after.teams(),
      numbered.teams(),
      entrants,
      ids,
      @race.teams,
      remaining,
      rules,
    )
  }

  changes = compare(before, after)
  proof short_teams_stay_short(
    changes,
    before,
    after,
    entrants,
    @before(teams, judge.tie_breaks),
    @after(teams, judge.tie_breaks),
  )
  changes
}

fn restore_ids(edit outcome: Outcome, entrants: [TeamId]) {
  claim is_renamed(old outcome, outcome, entrants)

  for edit tally in outcome.complete { tally.team = entrants[tally.team] }
}

pub fn WhatIf.dual_changes(
  self,
  first: SchoolId,
  second: SchoolId,
  rules: Rules,
  tie_breaks: [TieBreak],
) -> List<Change> {
  spec dual = @dual(first, second)
  proved require rules == @rules
  claim are_changes(result, dual, @before(dual, tie_breaks), @after(dual, tie_breaks))

  teams = [@entries.schools[first].team, @entries.schools[second].team]
  left = [@finishers(teams[0]), @finishers(teams[1])]
  proof {
    only_deciders_matter(
      left,
      dual.map(team => without_runners(@race.teams.runners(team), @gone)),
      rules,
      tie_breaks,
    )
  }

  dual_changes(teams, @race, left, rules, tie_breaks)
}

// Lists the teams of a dual meet whose results differ if they're left with the finishers in `left`.
pub fn dual_changes(
  teams: [TeamId; 2],
  race: Race,
  left: [[Position]; 2],
  rules: Rules,
  tie_breaks: [TieBreak],
) -> List<Change> {
  spec field = race.teams.field(teams)
  proved require every side in 0..2 {
    is_in_order(field[side]) and is_in_order(left[side]) and left[side].size <= field[side].size
  }

  claim are_changes(
    result,
    teams,
    results_in(field, rules, tie_breaks),
    results_in(left, rules, tie_breaks),
  )

  before =
    dual_marks(race.teams.finishers(teams[0]), race.teams.finishers(teams[1]), rules, tie_breaks)
  after = dual_marks(left[0], left[1], rules, tie_breaks)

  var changes = List<Change>()
  winner = Int(before[0]?.rank == 2)
  for side in [winner, 1 - winner] {
    if before[side] is some(mark) and after[side] != mark {
      changes.push(Change { team: teams[side], before: mark, after: after[side] })
    }
  }

  changes
}

// This agrees with `dual_meet.host_standing`, but returning early for a short team is faster.
fn dual_marks(
  first: [Position],
  second: [Position],
  rules: Rules,
  tie_breaks: [TieBreak],
) -> [Mark?; 2] {
  proved require is_in_order(first), is_in_order(second)
  claim results_in([first, second], rules, tie_breaks) == [shown(result[0]), shown(result[1])]

  proof { rulebook.settles_dual(first, second, rules, tie_breaks) }

  (home, away) = (rules.placed(first), rules.placed(second))
  scores = (score_against(home, away, rules), score_against(away, home, rules))
  if home.is_empty() or away.is_empty() { return [alone(scores.0), alone(scores.1)] }

  standing = ranking.compare(scores, first, second, rules.scorers, tie_breaks)
  [mark_for(standing, scores.0), mark_for(standing.opposite(), scores.1)]
}

fn alone(score: Int) -> Mark? {
  if dual_meet.is_short(score) { none } else { mark_for(:ahead, score) }
}

pub fn mark_for(standing: Standing, score: Int) -> Mark {
  Mark { rank: 1 + u32(Int(standing is :behind)), is_tied: standing is :level, score }
}

// A scorer's place is one more than the number of runners ahead. A short team gets 0.
fn score_against(placed: [Position], opponents: [Position], rules: Rules) -> Int {
  proved require is_in_order(opponents)
  claim result == dual_total(placed, opponents, min(rules.scorers, placed.size))

  var score = 0
  for nth, position in placed.first_items(rules.scorers) {
    proof rulebook.ahead_come_first(opponents, position)
    score += 1 + nth + opponents.partition_point(opponent => opponent < position)
  }

  score
}

// Lists the teams whose results differ, in their order before the disqualification.
pub fn compare(before: Outcome, after: Outcome) -> List<Change> {
  spec teams = before.teams()
  proved require has_no_repeats(teams), is_part_of(after.teams(), teams)
  claim are_changes(result, teams, results_of(before, teams), results_of(after, teams))

  (old_marks, new_marks) = (marks(before), marks(after))

  // Losing a runner can't complete a team, so `after` has some of `before`'s teams, in the same
  // order.
  var changes = List<Change>(), next = 0
  for index, tally in before.complete {
    invariant next == kept_count(after.teams(), teams, index)
    invariant are_changes(
      changes,
      teams[..index],
      results_of(before, teams)[..index],
      results_of(after, teams)[..index],
    )

    proof finds_next(after.teams(), teams, index)
    var change = Change { team: tally.team, before: old_marks[index], after: none }
    if next < after.complete.size and after.complete[next].team == tally.team {
      change.after = new_marks[next]
      next += 1
    }

    if change.after != change.before { changes.push(change) }
    prove teams.find(tally.team) == index
  }

  changes.sort_by(change => change.before.rank)
  changes
}

pub fn marks(outcome: Outcome) -> List<Mark> {
  claim result.size == outcome.ranks.size
  claim every index, mark in result { shown(mark) == outcome.result_at(index) }

  var holders = List.filled(outcome.ranks.size + 1, 0)
  for done, rank in outcome.ranks {
    invariant every held, count in holders {
      count == outcome.ranks[..done].count(other => other == held)
    }

    holders[rank] += 1
  }

  List.filled_by(outcome.ranks.size, index => {
    rank = outcome.ranks[index]
    Mark { rank: u32(rank), is_tied: holders[rank] > 1, score: outcome.complete[index].score }
  })
}
