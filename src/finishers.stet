// A division's finishers, and the points that each one takes.
import ./contests { Outcome }
import ./scoring { Position, Scorers, TeamId, Teams }

pub data Finisher { position: Position, team: TeamId }

// Lists all of these teams' finishers in the order that they finished.
pub fn of_teams(entrants: [TeamId], teams: Teams) -> List<Finisher> {
  var finishers =
    entrants.flat_map(team => teams.finishers(team).map(position => Finisher { position, team }))
  finishers.sort_by(finisher => finisher.position)
  finishers
}

// A runner's place in the team's row.
pub type Points = scorer(Int) | displacer(Int) | nothing

pub data RunnerRow { position: Position, points: Points }

// The rows of a division's table of runners.
pub fn rows(
  outcome: Outcome,
  entrants: [TeamId],
  teams: Teams,
  scorers: Scorers,
) -> List<RunnerRow> {
  var points = Map<Position, Points>()
  for tally in outcome.complete {
    for nth, place in tally.places {
      position = teams.finishers(tally.team)[nth]
      points[position] = if nth < scorers { :scorer(place) } else { :displacer(place) }
    }
  }

  of_teams(entrants, teams).map(finisher => RunnerRow {
    position: finisher.position,
    points: points.get(finisher.position) else :nothing,
  })
}
