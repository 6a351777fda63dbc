// Finds the results that would change if some runners were disqualified.
import ./contests { Contest, Judge, Outcome }
import ./entries { Entries }
import ./race { Race }
import ./scoring { Finishers, Position, Rules, TeamId }

// A team's result in one contest.
pub data Mark { rank: Int, is_tied: Bool, score: Int }

// `after` is none if the team would have too few finishers.
pub data Change { team: TeamId, before: Mark, after: Mark? }

// Whether more than the team's score changes.
pub fn Change.moves_team(self) -> Bool {
  after = @after else return true
  after.rank != @before.rank or after.is_tied != @before.is_tied
}

pub type WhatIf {
  entries: read Entries,
  race: read Race,
  teams: List<Finishers>,       // A working copy of the race's teams.
  weakened: List<TeamId> = [],  // Those that differ from the race's.
}

pub fn WhatIf.new(entries: Entries, race: Race) -> WhatIf {
  WhatIf { entries, race, teams: race.teams }
}

// Visits each contest in which a rank or a score would change without these runners.
pub fn WhatIf.each_change<E>(
  edit self,
  disqualified: [Position],
  edit judge: Judge,
  visit: fn(Contest, [Change]) fails E,
) {
  @remove_runners(disqualified, judge.scorer.rules)
  contests.each_contest_of(@entries, @weakened, contest => {
    before = judge.decide(contest, @entries, @race.teams)
    changes = compare(before, judge.decide(contest, @entries, @teams))
    if not changes.is_empty() { visit(contest, changes) }
  })
}

// Undoes the last disqualification, and applies this one. The other runners keep their positions,
// since the gaps are squeezed out with everyone else who doesn't count.
fn WhatIf.remove_runners(edit self, disqualified: [Position], rules: Rules) {
  for team in @weakened { @teams[team] = @race.teams[team] }
  @weakened.clear()

  // A team that keeps all of its deciders can't change a result, so it's left alone.
  for position in disqualified {
    for team in @entries.squad_of(@race.order[position]).teams {
      if rules.deciders(@race.teams[team]).has(position) { @weakened.push_unique(team) }
    }
  }

  for team in @weakened {
    @teams[team].retain(position => not disqualified.has(position))
  }
}

// Lists the teams whose results differ, in their order before the disqualification.
fn compare(before: Outcome, after: Outcome) -> List<Change> {
  (old_marks, new_marks) = (marks(before), marks(after))

  // Losing a runner can't complete a team, so `after` has some of `before`'s teams, in the same
  // order.
  var changes = List<Change>(), next = 0
  for index, tally in before.complete {
    var change = Change { team: tally.team, before: old_marks[index], after: none }
    if next < after.complete.size and after.complete[next].team == tally.team {
      change.after = new_marks[next]
      next += 1
    }

    if change.after != change.before { changes.push(change) }
  }

  changes.sort_by(change => change.before.rank)
  changes
}

fn marks(outcome: Outcome) -> List<Mark> {
  var holders = List.filled(outcome.ranks.size + 1, 0)
  for rank in outcome.ranks { holders[rank] += 1 }

  List.filled_by(outcome.ranks.size, index => {
    rank = outcome.ranks[index]
    Mark { rank, is_tied: holders[rank] > 1, score: outcome.complete[index].score }
  })
}
