part of finishers

spec fn by_team(entrants: [TeamId], teams: Teams) -> [Finisher] {
  entrants.flat_map(team => teams.runners(team).map(position => Finisher { position, team }))
}

spec fn has_no_dead_heat(finishers: [Finisher]) -> Bool {
  every j in 0..finishers.size, i in 0..j { finishers[i].position != finishers[j].position }
}

proof fn each_is_listed_once(entrants: [TeamId], teams: Teams) {
  require is_field(teams.field(entrants))
  decreases entrants.size
  claim has_no_dead_heat(by_team(entrants, teams))

  if entrants.size > 0 {
    spec last = entrants.size - 1
    each_is_listed_once(entrants[..last], teams)
    prove every own in by_team(entrants[..last], teams) {
      not teams.runners(entrants[last]).has(own.position)
    }
  }
}
