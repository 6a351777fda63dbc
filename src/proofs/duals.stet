// What the rules come to when there are just two teams.
part of rulebook

pub spec fn is_dual(first: [Position], second: [Position]) -> Bool {
  is_in_order(first) and is_in_order(second) and are_apart(first, second)
}

// The places of a team's first `count` runners added up, given those of both teams who take places.
pub spec fn dual_total(own: [Position], other: [Position], count: Int) -> Int {
  claim result >= min(count, own.size)

  if count <= 0 { return 0 }
  position = own.get(count - 1) else return dual_total(own, other, count - 1)
  dual_total(own, other, count - 1) + count + ahead_of(other, position)
}

pub spec fn dual_score(team: [Position], opponent: [Position], rules: Rules) -> Int {
  dual_total(placed_of(team, rules), placed_of(opponent, rules), rules.scorers)
}

// How the first of two complete teams stands.
pub spec fn standing_by(
  own: Int,
  theirs: Int,
  first: [Position],
  second: [Position],
  scorers: Int,
  tie_breaks: [TieBreak],
) -> Standing {
  if own < theirs { return :ahead }
  if own > theirs { return :behind }
  tie_standing(tie_breaks, by_positions(first, scorers, 0), by_positions(second, scorers, 0))
}

// A short team is behind a complete one, and level with another short one.
pub spec fn dual_standing(
  first: [Position],
  second: [Position],
  rules: Rules,
  tie_breaks: [TieBreak],
) -> Standing {
  if first.size < rules.scorers and second.size < rules.scorers { return :level }
  if second.size < rules.scorers { return :ahead }
  if first.size < rules.scorers { return :behind }
  standing_by(
    dual_score(first, second, rules),
    dual_score(second, first, rules),
    first,
    second,
    rules.scorers,
    tie_breaks,
  )
}

pub spec fn reversed(standing: Standing) -> Standing {
  match standing {
    :ahead => :behind
    :level => :level
    :behind => :ahead
  }
}

// A score of 0 means that the team is short.
pub spec fn dual_result(standing: Standing, score: Int) -> Result? {
  if score == 0 { return none }
  Result { score, rank: if standing is :behind { 2 } else { 1 }, is_tied: standing is :level }
}

pub proof fn scores_dual(
  field: [[Position]],
  team: [Position],
  opponent: [Position],
  rules: Rules,
) {
  require is_in_order(team), field == [team, opponent] or field == [opponent, team]

  spec own = placed_of(team, rules)
  spec other = placed_of(opponent, rules)
  claim every nth in 0..own.size {
    place_in(field, rules, own[nth]) == nth + 1 + ahead_of(other, own[nth])
  }

  claim card_in(field, rules, team).score == dual_score(team, opponent, rules)
  claim (dual_score(team, opponent, rules) == 0) == (team.size < rules.scorers)

  prove every nth in 0..own.size {
    place_in(field, rules, own[nth]) == nth + 1 + ahead_of(other, own[nth])
  } by {
    nth_has_n_ahead(own, nth)
  }
}

proof fn ranks_two(one: Card, other: Card, standing: Standing, tie_breaks: [TieBreak]) {
  spec both = [one, other]

  require if one.score < other.score {
    standing is :ahead
  } else if one.score > other.score {
    standing is :behind
  } else {
    beaten_by(tie_breaks, both, one) == Int(standing is :behind)
      and beaten_by(tie_breaks, both, other) == Int(standing is :ahead)
  }

  require one.score != 0, other.score != 0

  claim dual_result(standing, one.score) == result_among(both, tie_breaks, one)
  claim dual_result(reversed(standing), other.score) == result_among(both, tie_breaks, other)

  never_beats_itself(tie_breaks, [other], other)
}

proof fn ranks_one(card: Card, tie_breaks: [TieBreak]) {
  claim result_among([card], tie_breaks, card)
    == Result { score: card.score, rank: 1, is_tied: false }

  never_beats_itself(tie_breaks, [card], card)
}

pub proof fn settles_dual(
  first: [Position],
  second: [Position],
  rules: Rules,
  tie_breaks: [TieBreak],
) {
  require is_in_order(first), is_in_order(second)

  spec standing = dual_standing(first, second, rules, tie_breaks)
  spec results = results_in([first, second], rules, tie_breaks)
  claim results[0] == dual_result(standing, dual_score(first, second, rules))
  claim results[1] == dual_result(reversed(standing), dual_score(second, first, rules))

  spec field: [[Position]] = [first, second]
  spec (one, other) = (card_in(field, rules, first), card_in(field, rules, second))
  scores_dual(field, first, second, rules)
  scores_dual(field, second, first, rules)
  if first.size >= rules.scorers and second.size >= rules.scorers {
    prove cards_in(field, rules) == [one, other] and as_cards(field, field, rules) == [one, other]
    if one.score == other.score {
      spec (a, b) = (by_positions(first, rules.scorers, 0), by_positions(second, rules.scorers, 0))

      positions_break_ties(tie_breaks, first, field, field, rules, one.score, 0)
      positions_break_ties(tie_breaks, second, field, field, rules, one.score, 0)
      two_way_tie(tie_breaks, a, b)
    }

    ranks_two(one, other, standing, tie_breaks)
  } else if first.size >= rules.scorers {
    ranks_one(one, tie_breaks)
  } else if second.size >= rules.scorers {
    ranks_one(other, tie_breaks)
  }
}

// How many pairs of an opponent and a runner have the opponent ahead.
pub spec fn pairs_of(opponents: [Position], runners: [Position]) -> Int {
  runners.sum(position => ahead_of(opponents, position))
}

pub proof fn total_by_pairs(own: [Position], other: [Position], count: Int) {
  require 0 <= count <= own.size
  decreases count
  claim dual_total(own, other, count) == count * (count + 1) / 2 + pairs_of(other, own[..count])
  claim count * (count + 1) % 2 == 0

  if count > 0 { total_by_pairs(own, other, count - 1) }
}

pub proof fn pairs_of_both(first: [Position], second: [Position], runners: [Position]) {
  claim pairs_of(first + second, runners) == pairs_of(first, runners) + pairs_of(second, runners)
}

pub proof fn every_pair_has_a_winner(first: [Position], second: [Position]) {
  require are_apart(first, second)
  decreases second.size
  claim pairs_of(first, second) + pairs_of(second, first) == first.size * second.size

  if second.size > 0 {
    spec (rest, last) = (second[..second.size - 1], second[second.size - 1])
    every_pair_has_a_winner(first, rest)
  }
}
