// The rules of scoring, as plainly as they can be put. None of this is compiled. The claims in the
// other modules say that their code gives these answers, so don't have it call any of that code.
part proofs/places

import ./scoring { Position, Rules }

pub spec fn is_in_order(runners: [Position]) -> Bool {
  every j in 0..runners.size, i in 0..j { runners[i] < runners[j] }
}

pub spec fn are_apart(first: [Position], second: [Position]) -> Bool {
  every i in 0..first.size, j in 0..second.size { first[i] != second[j] }
}

// A contest's *field* has a list of finishers for each team. Nobody runs for two of them.
pub spec fn is_field(field: [[Position]]) -> Bool {
  (every team in field { is_in_order(team) })
    and every j in 0..field.size, i in 0..j { are_apart(field[i], field[j]) }
}

// A team's scorers and displacers. One with too few finishers has neither.
pub spec fn placed_of(team: [Position], rules: Rules) -> [Position] {
  if team.size < rules.scorers {
    []
  } else {
    team[..min(team.size, rules.scorers + rules.displacers)]
  }
}

pub spec fn all_placed(field: [[Position]], rules: Rules) -> [Position] {
  field.flat_map(team => placed_of(team, rules))
}

pub spec fn ahead_of(runners: [Position], position: Int) -> Int {
  runners.count(other => other < position)
}

pub spec fn place_in(field: [[Position]], rules: Rules, position: Int) -> Int {
  1 + ahead_of(all_placed(field, rules), position)
}

pub spec fn places_in(field: [[Position]], rules: Rules, team: [Position]) -> [Int] {
  placed_of(team, rules).map(position => place_in(field, rules, position))
}

// Places run 1, 2, 3 with no gaps and no repeats, in the order that the runners finished.
pub proof fn places_are_consecutive(field: [[Position]], rules: Rules) {
  spec runners = all_placed(field, rules)

  require is_field(field)

  claim every runner in runners { 1 <= place_in(field, rules, runner) <= runners.size }
  claim every place in 1..runners.size + 1 {
    runners.count(runner => place_in(field, rules, runner) == place) == 1
  }

  claim every a in runners, b in runners {
    (a < b) == (place_in(field, rules, a) < place_in(field, rules, b))
  }

  nobody_is_placed_twice(field, rules)
  prove every runner in runners { ahead_of(runners, runner) < runners.size } by {
    is_ahead(runners, runner, 1 << 32)
  }

  prove every a in runners, b in runners {
    (a < b) == (ahead_of(runners, a) < ahead_of(runners, b))
  } by {
    is_ahead(runners, a, b)
    is_ahead(runners, b, a)
  }

  prove every place in 1..runners.size + 1 {
    runners.count(runner => place_in(field, rules, runner) == place) == 1
  } by {
    spec holder = nth_runner(runners, place - 1, 1 << 32)
    finds_nth_runner(runners, place - 1, 1 << 32)
    count_same(
      runners,
      runner => place_in(field, rules, runner) == place,
      runner => runner == holder,
    )
    prove runners.count(runner => runner == holder) == copies(runners, holder)
  }
}

// A team with too few finishers takes no place, and everyone's is as if it had stayed at home.
pub proof fn short_team_displaces_nobody(
  before: [[Position]],
  short: [Position],
  after: [[Position]],
  rules: Rules,
  position: Position,
) {
  spec field = before + [short] + after

  require short.size < rules.scorers

  claim places_in(field, rules, short) == []
  claim place_in(field, rules, position) == place_in(before + after, rules, position)
}
