part of contests

proof fn tallies_are_cards(tallies: [Tally], teams: Teams, entrants: [TeamId], rules: Rules) {
  spec field = teams.field(entrants)

  require tallies.map(tally => tally.team)
    == entrants.filter(team => teams.runners(team).size >= rules.scorers)
  require every tally in tallies {
    tally.places == places_in(field, rules, teams.runners(tally.team))
      and rules.scorers <= tally.places.size
      and tally.score == tally.places[..rules.scorers].sum()
      and tally.next_runner == teams.runners(tally.team).get(rules.scorers)
  }

  claim cards_of(tallies, rules.scorers) == cards_in(field, rules)
  claim every i, tally in tallies {
    cards_in(field, rules)[i] == card_in(field, rules, teams.runners(tally.team))
  }

  rulebook.filter_of_map(
    entrants,
    team => teams.runners(team),
    team => team.size >= rules.scorers,
    team => teams.runners(team).size >= rules.scorers,
  )
  prove every i, tally in tallies {
    cards_of(tallies, rules.scorers)[i] == card_in(field, rules, teams.runners(tally.team))
  }
}

// Each entrant can be looked up, whether or not it's complete.
pub proof fn has_every_result(
  outcome: Outcome,
  teams: Teams,
  entrants: [TeamId],
  rules: Rules,
  tie_breaks: [TieBreak],
) {
  require outcome.is_of(teams, entrants, rules, tie_breaks)
  claim every i, team in entrants {
    outcome.result_of(team) == results_in(teams.field(entrants), rules, tie_breaks)[i]
  }
}
