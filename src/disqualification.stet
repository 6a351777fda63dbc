// Finds the results that would change if some runners were disqualified.
import ./contests { Judge, Outcome }
import ./entries { DivisionId, Entries, SchoolId }
import ./race { Race }
import ./ranking { Standing, TieBreak }
import ./rulebook {
  Result, dual_result, dual_score, dual_total, is_in_order, placed_of, results_in,
}
import ./scoring { Position, Rules, TeamId, Teams }

// A team's result in one contest.
pub data Mark { score: Int, rank: u32, is_tied: Bool }

pub spec fn shown(mark: Mark?) -> Result? {
  some(own) = mark else return none
  Result { score: own.score, rank: own.rank, is_tied: own.is_tied }
}

// `after` is none if the team would have too few finishers.
pub data Change { team: TeamId, before: Mark, after: Mark? }

// Every team whose result differs is listed with both of its results, and no other team is.
pub spec fn are_changes(
  changes: [Change],
  teams: [TeamId],
  before: [Result?],
  after: [Result?],
) -> Bool {
  before.size == teams.size
    and after.size == teams.size
    and (every change in changes {
      any i in 0..teams.size {
        change.team == teams[i]
          and before[i] != after[i]
          and shown(change.before) == before[i]
          and shown(change.after) == after[i]
      }
    })
    and every i in 0..teams.size {
      before[i] == after[i] or any change in changes { change.team == teams[i] }
    }
}

// Whether more than the team's score changes.
pub fn Change.moves_team(self) -> Bool {
  after = @after else return true
  after.rank != @before.rank or after.is_tied != @before.is_tied
}

// A complete team, with and without its `nth` finisher. Both lists stop once they have all the
// deciders. The other runners keep their positions, since only their order matters.
pub data Removal {
  team: TeamId,
  nth: Size,
  before: [Position],
  after: List<Position>,
  leaves_short: Bool,
}

// Returns none if the team keeps all of its deciders, since no result can change then.
pub fn Removal.of(team: TeamId, position: Position, teams: Teams, rules: Rules) -> Removal? {
  from teams

  deciders = rules.deciders(teams.finishers(team))
  nth = try deciders.find(position)
  before = teams.finishers(team).first_items(deciders.size + 1)
  var after = before.list()
  after.remove(nth)
  leaves_short = after.size < rules.scorers
  Removal { team, nth, before, after, leaves_short }
}

pub fn Removal.finishers_after(self, team: TeamId, teams: Teams) -> [Position] {
  if team == @team { @after[..] } else { teams.finishers(team) }
}

// The race without several runners.
pub type WhatIf {
  entries: read Entries,
  race: read Race,
  weakened: Map<TeamId, List<Position>>,     // The teams that lose a decider, as they're left.
  pub readonly divisions: List<DivisionId>,  // Those of these teams, in order.
  schools: List<SchoolId>,                   // Likewise for the teams that are whole schools.
}

pub fn WhatIf.new(entries: Entries, race: Race, rules: Rules, disqualified: [Position]) -> WhatIf {
  from entries, race

  var weakened = Map<TeamId, List<Position>>()
  for position in disqualified {
    for team in entries.squad_of(race.order[position]).teams {
      if weakened.has(team) or not rules.deciders(race.teams.finishers(team)).has(position) {
        continue
      }

      weakened[team] = race.teams.finishers(team).filter(other => not disqualified.has(other))
    }
  }

  teams = weakened.keys().map(team => entries.teams[team])
  var divisions = teams.filter_map(team => team.division.map(id => DivisionId(id))).sorted()
  divisions.dedup()
  schools = teams.filter(team => team.division is none).map(team => SchoolId(team.school)).sorted()
  WhatIf { entries, race, weakened, divisions, schools }
}

// Returns the first guest from `from` on whose meet with the host has a weakened school in it.
pub fn WhatIf.next_guest(self, host: SchoolId, from: SchoolId) -> SchoolId? {
  if @next_weakened(host) == host and from < @entries.schools.size { return from }
  @next_weakened(from)
}

fn WhatIf.next_weakened(self, from: SchoolId) -> SchoolId? {
  @schools.get(@schools.partition_point(school => school < from))
}

fn WhatIf.finishers(self, team: TeamId) -> [Position] {
  if @weakened.get(team) is some(finishers) { finishers[..] } else { @race.teams.finishers(team) }
}

pub fn WhatIf.division_changes(self, division: DivisionId, edit judge: Judge) -> List<Change> {
  entrants = @entries.divisions[division].teams[..]
  before = judge.decide(@race.teams, entrants)

  // The teams that are left are numbered from 0, and get their ids back afterward.
  rules = judge.scorer.rules
  left = entrants.map(team => rules.deciders(@finishers(team)))
  var after = judge.decide(Teams.of(left), List.filled_by(left.size, index => TeamId(index)))
  for edit tally in after.complete { tally.team = entrants[tally.team] }
  compare(before, after)
}

pub fn WhatIf.dual_changes(
  self,
  first: SchoolId,
  second: SchoolId,
  rules: Rules,
  tie_breaks: [TieBreak],
) -> List<Change> {
  teams = [@entries.schools[first].team, @entries.schools[second].team]
  dual_changes(teams, @race, [@finishers(teams[0]), @finishers(teams[1])], rules, tie_breaks)
}

// Lists the teams of a dual meet whose results differ if they're left with the finishers in `left`.
pub fn dual_changes(
  teams: [TeamId; 2],
  race: Race,
  left: [[Position]; 2],
  rules: Rules,
  tie_breaks: [TieBreak],
) -> List<Change> {
  spec field = race.teams.field(teams)
  claim if every side in 0..2 {
    is_in_order(field[side]) and is_in_order(left[side]) and left[side].size <= field[side].size
  } {
    are_changes(
      result,
      teams,
      results_in(field, rules, tie_breaks),
      results_in(left, rules, tie_breaks),
    )
  }

  prove field == [field[0], field[1]] and left == [left[0], left[1]]
  before =
    dual_marks(race.teams.finishers(teams[0]), race.teams.finishers(teams[1]), rules, tie_breaks)
  after = dual_marks(left[0], left[1], rules, tie_breaks)

  var changes = List<Change>()
  winner = Int(before[0]?.rank == 2)
  for side in [winner, 1 - winner] {
    if before[side] is some(mark) and after[side] != mark {
      changes.push(Change { team: teams[side], before: mark, after: after[side] })
    }
  }

  changes
}

fn dual_marks(
  first: [Position],
  second: [Position],
  rules: Rules,
  tie_breaks: [TieBreak],
) -> [Mark?; 2] {
  claim if is_in_order(first) and is_in_order(second) {
    results_in([first, second], rules, tie_breaks) == [shown(result[0]), shown(result[1])]
  }

  proof if is_in_order(first) and is_in_order(second) {
    rulebook.settles_dual(first, second, rules, tie_breaks)
    rulebook.scores_dual([first, second], first, second, rules)
    rulebook.scores_dual([first, second], second, first, rules)
  }

  (home, away) = (rules.placed(first), rules.placed(second))
  scores = (score_against(home, away, rules), score_against(away, home, rules))
  if home.is_empty() or away.is_empty() { return [alone(scores.0), alone(scores.1)] }

  standing = ranking.compare(scores, first, second, rules.scorers, tie_breaks)
  [mark_for(standing, scores.0), mark_for(standing.opposite(), scores.1)]
}

fn alone(score: Int) -> Mark? {
  if score == 0 { none } else { mark_for(:ahead, score) }
}

pub fn mark_for(standing: Standing, score: Int) -> Mark {
  Mark { rank: 1 + u32(Int(standing is :behind)), is_tied: standing is :level, score }
}

// A scorer's place is one more than the number of runners ahead. A short team gets 0.
fn score_against(placed: [Position], opponents: [Position], rules: Rules) -> Int {
  claim if is_in_order(opponents) {
    result == dual_total(placed, opponents, min(rules.scorers, placed.size))
  }

  var score = 0
  for nth, position in placed.first_items(rules.scorers) {
    invariant if is_in_order(opponents) { score == dual_total(placed, opponents, nth) }

    proof if is_in_order(opponents) { rulebook.ahead_come_first(opponents, position) }
    score += 1 + nth + opponents.partition_point(opponent => opponent < position)
  }

  score
}

// Lists the teams whose results differ, in their order before the disqualification.
pub fn compare(before: Outcome, after: Outcome) -> List<Change> {
  (old_marks, new_marks) = (marks(before), marks(after))

  // Losing a runner can't complete a team, so `after` has some of `before`'s teams, in the same
  // order.
  var changes = List<Change>(), next = 0
  for index, tally in before.complete {
    var change = Change { team: tally.team, before: old_marks[index], after: none }
    if next < after.complete.size and after.complete[next].team == tally.team {
      change.after = new_marks[next]
      next += 1
    }

    if change.after != change.before { changes.push(change) }
  }

  changes.sort_by(change => change.before.rank)
  changes
}

pub fn marks(outcome: Outcome) -> List<Mark> {
  var holders = List.filled(outcome.ranks.size + 1, 0)
  for rank in outcome.ranks { holders[rank] += 1 }

  List.filled_by(outcome.ranks.size, index => {
    rank = outcome.ranks[index]
    Mark { rank: u32(rank), is_tied: holders[rank] > 1, score: outcome.complete[index].score }
  })
}
