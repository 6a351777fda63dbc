// A division's finishers, and the points that each one takes.
part proofs/finishers

import ./contests { Outcome }
import ./rulebook { is_field }
import ./scoring { Position, Scorers, TeamId, Teams }

pub data Finisher { position: Position, team: TeamId }

pub spec fn are_finishers(finishers: [Finisher], entrants: [TeamId], teams: Teams) -> Bool {
  (every j in 0..finishers.size, i in 0..j { finishers[i].position < finishers[j].position })
    and (every own in finishers {
      entrants.has(own.team) and teams.runners(own.team).has(own.position)
    })
    and every team in entrants, position in teams.runners(team) {
      finishers.has(Finisher { position, team })
    }
}

// Lists all of these teams' finishers in the order that they finished.
pub fn of_teams(entrants: [TeamId], teams: Teams) -> List<Finisher> {
  claim if is_field(teams.field(entrants)) { are_finishers(result, entrants, teams) }

  var finishers =
    entrants.flat_map(team => teams.finishers(team).map(position => Finisher { position, team }))
  prove finishers == by_team(entrants, teams)
  proof if is_field(teams.field(entrants)) { each_is_listed_once(entrants, teams) }
  finishers.sort_by(finisher => finisher.position)
  finishers
}

// A runner's place in the team's row.
pub type Points = scorer(Int) | displacer(Int) | nothing

pub data RunnerRow { position: Position, points: Points }

// The rows of a division's table of runners.
pub fn rows(
  outcome: Outcome,
  entrants: [TeamId],
  teams: Teams,
  scorers: Scorers,
) -> List<RunnerRow> {
  var points = Map<Position, Points>()
  for tally in outcome.complete {
    for nth, place in tally.places {
      position = teams.finishers(tally.team)[nth]
      points[position] = if nth < scorers { :scorer(place) } else { :displacer(place) }
    }
  }

  of_teams(entrants, teams).map(finisher => RunnerRow {
    position: finisher.position,
    points: points.get(finisher.position) else :nothing,
  })
}
