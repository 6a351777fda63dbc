// Decides who advances from a division.
import ./contests { Outcome }
import ./finishers
import ./scoring { Position, TeamId, Teams }

// How many advance from each division. Teams that stay tied across the cut all go.
pub data Quota { teams: Count, runners: Count }
pub type Count = Int where it >= 0

// The teams are in their table's order, and the individuals in the order that they finished.
pub data Qualifiers { teams: List<TeamId>, individuals: List<Position> }

pub fn Qualifiers.size(self) -> Int { @teams.size + @individuals.size }

// Who advances from one division, and who's next in line.
pub type Selection {
  quota: Quota,
  teams: List<TeamId>,
  contenders: List<Position>,  // All the finishers whose teams stay home, in order.
}

pub fn Selection.new(
  outcome: Outcome,
  teams: Teams,
  entrants: [TeamId],
  quota: Quota,
) -> Selection {
  chosen = outcome.best_first()
    .filter(index => outcome.ranks[index] <= quota.teams)
    .map(index => outcome.complete[index].team)
  advancing = Set.of(chosen)
  contenders = finishers.of_teams(entrants, teams)
    .filter(finisher => not advancing.has(finisher.team))
    .map(finisher => finisher.position)
  Selection { quota, teams: chosen, contenders }
}

fn Selection.individuals(self) -> [Position] {
  @contenders[..min(@contenders.size, @quota.runners)]
}

pub fn Selection.qualifiers(self) -> Qualifiers {
  Qualifiers { teams: @teams, individuals: @individuals() }
}
