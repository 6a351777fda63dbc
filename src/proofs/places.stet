// Facts about counting the runners ahead of a position.
part of rulebook

pub spec fn copies(runners: [Position], position: Int) -> Int {
  runners.count(other => other == position)
}

pub spec fn are_distinct(runners: [Position]) -> Bool {
  every position in 0..1 << 32 { copies(runners, position) <= 1 }
}

pub proof fn one_step_back(runners: [Position], position: Int) {
  claim ahead_of(runners, position + 1) == ahead_of(runners, position) + copies(runners, position)
}

pub proof fn is_ahead(runners: [Position], early: Int, late: Int) {
  claim if early <= late { ahead_of(runners, early) <= ahead_of(runners, late) }
  claim if early < late and (any runner in runners { runner == early }) {
    ahead_of(runners, early) < ahead_of(runners, late)
  }
}

// In a list that's in order, those ahead of a position come first.
pub proof fn ahead_come_first(runners: [Position], position: Int) {
  require is_in_order(runners)
  decreases runners.size
  claim every nth in 0..runners.size {
    (runners[nth] < position) == (nth < ahead_of(runners, position))
  }

  if runners.size > 0 {
    spec rest = runners[..runners.size - 1]
    ahead_come_first(rest, position)
  }
}

pub proof fn nth_has_n_ahead(runners: [Position], nth: Int) {
  require is_in_order(runners), 0 <= nth < runners.size
  claim ahead_of(runners, runners[nth]) == nth
}

pub proof fn listed_once(runners: [Position], position: Position) {
  require is_in_order(runners)
  decreases runners.size
  claim copies(runners, position) == Int(runners.has(position))

  if runners.size > 0 {
    spec rest = runners[..runners.size - 1]
    listed_once(rest, position)
  }
}

proof fn placed_once(field: [[Position]], rules: Rules, position: Position) {
  require is_field(field)
  decreases field.size
  claim copies(all_placed(field, rules), position)
    == Int(any team in field { placed_of(team, rules).has(position) })

  if field.size > 0 {
    spec rest = field[..field.size - 1]
    spec last = field[field.size - 1]
    placed_once(rest, rules, position)
    listed_once(placed_of(last, rules), position)
  }
}

pub proof fn nobody_is_placed_twice(field: [[Position]], rules: Rules) {
  require is_field(field)
  claim are_distinct(all_placed(field, rules))

  prove every position in 0..1 << 32 { copies(all_placed(field, rules), position) <= 1 } by {
    placed_once(field, rules, Position(position))
  }
}

// The position of the runner who has `nth` others ahead, if that's before `end`.
pub spec fn nth_runner(runners: [Position], nth: Int, end: Int) -> Int {
  opaque
  if end <= 0 or ahead_of(runners, end - 1) <= nth {
    end - 1
  } else {
    nth_runner(runners, nth, end - 1)
  }
}

pub proof fn finds_nth_runner(runners: [Position], nth: Int, end: Int) {
  spec found = nth_runner(runners, nth, end)

  require are_distinct(runners), 0 <= nth < ahead_of(runners, end), end <= 1 << 32
  decreases end

  claim 0 <= found < end and copies(runners, found) == 1 and ahead_of(runners, found) == nth
  claim any runner in runners { runner == found }

  one_step_back(runners, end - 1)
  if ahead_of(runners, end - 1) > nth { finds_nth_runner(runners, nth, end - 1) }
}

proof fn same_runners_ahead(first: [Position], second: [Position], end: Int) {
  require 0 <= end <= 1 << 32,
    every position in 0..end { copies(first, position) == copies(second, position) }
  decreases end
  claim ahead_of(first, end) == ahead_of(second, end)

  if end > 0 {
    same_runners_ahead(first, second, end - 1)
    one_step_back(first, end - 1)
  }
}

// `order` is the finishing order with everyone who takes no place squeezed out.
pub spec fn is_squeezed(order: [Position], field: [[Position]], rules: Rules) -> Bool {
  is_in_order(order) and every position: Position {
    order.has(position) == any team in field { placed_of(team, rules).has(position) }
  }
}

pub proof fn squeezing_gives_places(order: [Position], field: [[Position]], rules: Rules) {
  require is_field(field), is_squeezed(order, field, rules)
  claim every index in 0..order.size { place_in(field, rules, order[index]) == index + 1 }

  prove every position in 0..1 << 32 {
    copies(order, position) == copies(all_placed(field, rules), position)
  } by {
    placed_once(field, rules, Position(position))
  }

  prove every index in 0..order.size { place_in(field, rules, order[index]) == index + 1 } by {
    same_runners_ahead(order, all_placed(field, rules), order[index])
    nth_has_n_ahead(order, index)
  }
}
