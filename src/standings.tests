import sim
import ./contests { Judge }
import ./plain_input { Finishers, flatten }

// Removes some of the runners of one division in turn, and ranks the whole of it again each time.
fn check_division(team_count: Size, rules: Rules, tie_breaks: [TieBreak]) {
  var order = List<Int>()
  for team in 0..team_count {
    for _ in 0..rules.scorers + Sim.below(4) { order.insert(Sim.below(order.size + 1), team) }
  }

  trace((order, rules, tie_breaks))
  var lists = List.filled(team_count, Finishers())
  for position, team in order { lists[team].push(u32(position)) }

  teams = flatten(lists)
  entrants = List.filled_by(team_count, team => TeamId(team))
  var judge = Judge(rules, tie_breaks, order.size), reranker = Reranker(teams, rules, tie_breaks)
  before = judge.decide(teams, entrants)
  standings = Standings(before, teams, entrants, rules, tie_breaks)
  for _ in 0..12 {
    position = u32(Sim.below(order.size))
    team = order[position]
    var left = copy lists
    left[team].retain(other => other != position)

    changes = disqualification.compare(before, judge.decide(flatten(left), entrants))
    removal = Removal.of(team, position, teams, rules)
    expect (removal.map(found => reranker.moves(standings, found).list()) else [])
      == changes.filter(change => change.moves_team())
  }
}

test "a large team is left short" (_seed: u8) {
  check_division(5, Rules { scorers: few_scorers + Sim.below(2), displacers: Sim.below(3) }, [])
}

test "the same teams move as when the division is ranked from scratch" (_seed: u8) {
  rules = Rules { scorers: 1 + Sim.below(5), displacers: Sim.below(3) }
  tie_breaks = List.filled_by(Sim.below(3), _ => sim.one_of(TieBreak.all))
  check_division(sim.one_of([1, 2, 10, 30, 63, 64, 65, 66, 128, 129, 140]), rules, tie_breaks)
}
