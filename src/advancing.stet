// Decides who advances from a division, and how a disqualification would change that.
import ./contests { Outcome }
import ./disqualification { Change, Mark }
import ./finishers { Finisher }
import ./scoring { Position, TeamId, Teams }

// How many advance from each division. Teams that stay tied across the cut all go.
pub data Quota { teams: Count, runners: Count }
pub type Count = Int where it >= 0

fn Quota.admits(self, mark: Mark?) -> Bool { mark is some(own) and own.rank <= @teams }

// The teams are in their table's order, and the individuals in the order that they finished.
pub data Qualifiers { teams: List<TeamId>, individuals: List<Position> }

pub fn Qualifiers.size(self) -> Int { @teams.size + @individuals.size }

// Who would go out of a division's list, and who would come in.
pub data Turnover { outs: Qualifiers, ins: Qualifiers }

pub fn Turnover.size(self) -> Int { @outs.size() + @ins.size() }

// Who advances from one division, and who's next in line.
pub type Selection {
  quota: Quota,
  finishers: List<Finisher>,
  teams: List<TeamId>,
  contenders: List<Position>,  // All the finishers whose teams stay home, in order.
}

pub fn Selection.new(
  outcome: Outcome,
  teams: Teams,
  entrants: [TeamId],
  quota: Quota,
) -> Selection {
  chosen = outcome.best_first()
    .filter(index => outcome.ranks[index] <= quota.teams)
    .map(index => outcome.complete[index].team)
  everyone = finishers.of_teams(entrants, teams)
  contenders = first_contenders(everyone, Set.of(chosen), [], everyone.size)
  Selection { quota, finishers: everyone, teams: chosen, contenders }
}

// Returns up to `count` finishers who aren't `gone` and whose teams stay home.
fn first_contenders(
  everyone: [Finisher],
  advancing: Set<TeamId>,
  gone: [Position],
  count: Count,
) -> List<Position> {
  first_matches(everyone, count, own => not advancing.has(own.team) and not gone.has(own.position))
    .map(own => own.position)
}

// Filters a list, but only until it has `count` items.
inline fn first_matches<T: Copy>(items: [T], count: Count, keeps: fn(T) -> Bool) -> List<T> {
  var matches = List<T>()
  for item in items {
    if matches.size == count { break }
    if keeps(item) { matches.push(item) }
  }

  matches
}

fn Selection.individuals(self) -> [Position] {
  @contenders[..min(@contenders.size, @quota.runners)]
}

pub fn Selection.qualifiers(self) -> Qualifiers {
  Qualifiers { teams: @teams, individuals: @individuals() }
}

// `changes` has at least the teams that would move without the runners who are `gone`, in their
// table's order.
pub fn Selection.turnover(self, changes: [Change], gone: [Position]) -> Turnover {
  teams_out = changes
    .filter(change => @quota.admits(change.before) and not @quota.admits(change.after))
    .map(change => change.team)

  // Tied teams are in the order of the entries, which is that of their ids.
  teams_in = changes
    .filter(change => @quota.admits(change.after) and not @quota.admits(change.before))
    .sorted_by(change => (change.after?.rank else panic("it's admitted"), change.team))
    .map(change => change.team)

  (outs, ins) = if teams_out.is_empty() and teams_in.is_empty() {
    @replace_individuals(gone)
  } else {
    @choose_again(Set.of(@teams + teams_in).difference(Set.of(teams_out)), gone)
  }

  Turnover {
    outs: Qualifiers { teams: teams_out, individuals: outs },
    ins: Qualifiers { teams: teams_in, individuals: ins },
  }
}

// This and the next return the individuals who go out and those who come in. While the same teams
// advance, each one who's gone just leaves a place for the next in line.
fn Selection.replace_individuals(self, gone: [Position]) -> (List<Position>, List<Position>) {
  outs = @individuals().filter(position => gone.has(position))
  reserves = @contenders[@individuals().size..]
  ins = first_matches(reserves, outs.size, position => not gone.has(position))
  (outs, ins)
}

fn Selection.choose_again(
  self,
  advancing: Set<TeamId>,
  gone: [Position],
) -> (List<Position>, List<Position>) {
  after = first_contenders(@finishers, advancing, gone, @quota.runners)
  (only_in(@individuals(), after), only_in(after, @individuals()))
}

fn only_in(first: [Position], second: [Position]) -> List<Position> {
  others = Set.of(second)
  first.filter(position => not others.has(position))
}
