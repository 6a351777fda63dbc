// The rules of scoring, as plainly as they can be put. None of this is compiled. The claims in the
// other modules say that their code gives these answers, so don't have it call any of that code.
import ./scoring { Position }

pub spec fn is_in_order(runners: [Position]) -> Bool {
  every j in 0..runners.size, i in 0..j { runners[i] < runners[j] }
}

pub spec fn are_apart(first: [Position], second: [Position]) -> Bool {
  every i in 0..first.size, j in 0..second.size { first[i] != second[j] }
}

// A contest's *field* has a list of finishers for each team. Nobody runs for two of them.
pub spec fn is_field(field: [[Position]]) -> Bool {
  (every team in field { is_in_order(team) })
    and every j in 0..field.size, i in 0..j { are_apart(field[i], field[j]) }
}
