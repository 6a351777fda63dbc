// A contest's results don't depend on the order of its teams, and each tie can be settled alone.
part of rulebook

pub spec fn complete_of(field: [[Position]], rules: Rules) -> [[Position]] {
  field.filter(team => team.size >= rules.scorers)
}

proof fn ahead_by_teams(field: [[Position]], rules: Rules, position: Int) {
  decreases field.size
  claim ahead_of(all_placed(field, rules), position)
    == complete_of(field, rules).sum(team => ahead_of(placed_of(team, rules), position))

  if field.size > 0 { ahead_by_teams(field[..field.size - 1], rules, position) }
}

pub proof fn same_places(a: [[Position]], b: [[Position]], rules: Rules, position: Int) {
  require is_permutation(complete_of(a, rules), complete_of(b, rules))
  claim ahead_of(all_placed(a, rules), position) == ahead_of(all_placed(b, rules), position)

  ahead_by_teams(a, rules, position)
}

pub proof fn same_card(a: [[Position]], b: [[Position]], rules: Rules, team: [Position]) {
  require is_permutation(complete_of(a, rules), complete_of(b, rules))
  claim card_in(a, rules, team) == card_in(b, rules, team)
    and places_in(a, rules, team) == places_in(b, rules, team)

  prove every position in team { place_in(a, rules, position) == place_in(b, rules, position) } by {
    same_places(a, b, rules, position)
  }
}

proof fn same_demerit(tie_break: TieBreak, a: [Card], b: [Card], card: Card) {
  require is_permutation(a, b)
  claim demerit(tie_break, card, a) == demerit(tie_break, card, b)
}

proof fn same_beaten_by(tie_breaks: [TieBreak], a: [Card], b: [Card], card: Card) {
  require is_permutation(a, b)
  decreases tie_breaks.size
  claim beaten_by(tie_breaks, a, card) == beaten_by(tie_breaks, b, card)

  if tie_breaks.first() is some(tie_break) {
    spec own = demerit(tie_break, card, a)
    same_demerit(tie_break, a, b, card)

    count_same(
      b,
      other => demerit(tie_break, other, a) < own,
      other => demerit(tie_break, other, b) < own,
    )
    filter_same(
      b,
      other => demerit(tie_break, other, a) == own,
      other => demerit(tie_break, other, b) == own,
    )
    prove a.count(other => demerit(tie_break, other, a) < own)
      == b.count(other => demerit(tie_break, other, a) < own)
    same_beaten_by(
      tie_breaks[1..],
      a.filter(other => demerit(tie_break, other, a) == own),
      b.filter(other => demerit(tie_break, other, b) == own),
      card,
    )
  }
}

proof fn same_rank(tie_breaks: [TieBreak], a: [Card], b: [Card], card: Card) {
  require is_permutation(a, b)
  claim rank_among(a, tie_breaks, card) == rank_among(b, tie_breaks, card)

  same_beaten_by(
    tie_breaks,
    a.filter(other => other.score == card.score),
    b.filter(other => other.score == card.score),
    card,
  )
}

pub proof fn same_result(
  a: [[Position]],
  b: [[Position]],
  rules: Rules,
  tie_breaks: [TieBreak],
  team: [Position],
) {
  require is_permutation(complete_of(a, rules), complete_of(b, rules))
  claim result_in(a, rules, tie_breaks, team) == result_in(b, rules, tie_breaks, team)

  spec (first, second, card) = (cards_in(a, rules), cards_in(b, rules), card_in(a, rules, team))
  same_card(a, b, rules, team)

  prove second == complete_of(b, rules).map(other => card_in(a, rules, other))
  same_rank(tie_breaks, first, second, card)
  spec rank = rank_among(first, tie_breaks, card)

  count_same(
    second,
    other => rank_among(first, tie_breaks, other) == rank,
    other => rank_among(second, tie_breaks, other) == rank,
  )
}

// The result of one of the `tied` teams, if `ahead` others have lower scores.
pub spec fn result_in_tie(
  tied: [[Position]],
  ahead: Int,
  score: Int,
  scorers: Int,
  tie_breaks: [TieBreak],
  team: [Position],
) -> Result {
  own = result_among(
    as_positions(tied, scorers, score),
    tie_breaks,
    by_positions(team, scorers, score),
  )
  Result { ..own, rank: ahead + own.rank }
}

pub proof fn all_tied(cards: [Card], tie_breaks: [TieBreak], card: Card) {
  require every other in cards { other.score == card.score }
  claim rank_among(cards, tie_breaks, card) == 1 + beaten_by(tie_breaks, cards, card)

  filter_all(cards, other => other.score == card.score)
}

proof fn ranks_in_middle(
  lower: [Card],
  tied: [Card],
  higher: [Card],
  tie_breaks: [TieBreak],
  card: Card,
) {
  require every other in lower { other.score < card.score }
  require every other in tied { other.score == card.score }
  require every other in higher { other.score > card.score }
  claim rank_among(lower + tied + higher, tie_breaks, card)
    == lower.size + 1 + beaten_by(tie_breaks, tied, card)

  prove (lower + tied + higher).filter(other => other.score == card.score) == tied
  prove tied.count(other => other.score < card.score) == 0
    and higher.count(other => other.score < card.score) == 0
}

proof fn ties_in_middle(
  lower: [Card],
  tied: [Card],
  higher: [Card],
  plain: [Card],
  tie_breaks: [TieBreak],
  index: Int,
) {
  require 0 <= index < tied.size, plain.size == tied.size

  spec score = tied[index].score

  require (every other in lower { other.score < score })
    and every other in higher { other.score > score }
  require every i in 0..tied.size {
    tied[i].score == score
      and plain[i].score == score
      and beaten_by(tie_breaks, tied, tied[i]) == beaten_by(tie_breaks, plain, plain[i])
  }

  spec cards = lower + tied + higher
  spec own = result_among(plain, tie_breaks, plain[index])
  claim result_among(cards, tie_breaks, tied[index])
    == Result { ..own, rank: lower.size + own.rank }

  prove every i in 0..tied.size {
    rank_among(cards, tie_breaks, tied[i]) == lower.size + rank_among(plain, tie_breaks, plain[i])
  } by {
    ranks_in_middle(lower, tied, higher, tie_breaks, tied[i])
  }

  spec (rank, local) = (rank_among(cards, tie_breaks, tied[index]), own.rank)
  prove every other in lower { rank_among(cards, tie_breaks, other) != rank } by {
    lower_score_wins(cards, tie_breaks, other, tied[index])
  }

  prove every other in higher { rank_among(cards, tie_breaks, other) != rank }

  count_range(lower, other => rank_among(cards, tie_breaks, other) == rank)
  count_range(higher, other => rank_among(cards, tie_breaks, other) == rank)
}

// The teams in `first..after` have this score. Those before them have lower ones, and the rest
// don't.
pub spec fn is_tie(field: [[Position]], rules: Rules, first: Int, after: Int, score: Int) -> Bool {
  0 <= first < after <= field.size and every i, team in field {
    own = card_in(field, rules, team).score
    if i >= after {
      team.size < rules.scorers or own > score
    } else {
      team.size >= rules.scorers and if i < first { own < score } else { own == score }
    }
  }
}

pub proof fn settles_tie(
  field: [[Position]],
  rules: Rules,
  tie_breaks: [TieBreak],
  first: Int,
  after: Int,
  score: Int,
  index: Int,
) {
  require is_tie(field, rules, first, after, score), first <= index < after
  claim result_in(field, rules, tie_breaks, field[index])
    == result_in_tie(field[first..after], first, score, rules.scorers, tie_breaks, field[index])

  spec (front, teams, back) = (field[..first], field[first..after], field[after..])
  spec (lower, tied, higher) = (
    as_cards(front, field, rules),
    as_cards(teams, field, rules),
    as_cards(complete_of(back, rules), field, rules),
  )
  spec plain = as_positions(teams, rules.scorers, score)
  prove field == front + teams + back
  filter_all(teams, team => team.size >= rules.scorers)
  prove complete_of(field, rules) == front + teams + complete_of(back, rules)
  prove cards_in(field, rules) == lower + tied + higher
  prove every team in teams { scores(team, field, rules, score) } by {
    placed_in_field(field, rules, team)
  }

  prove every i in 0..teams.size {
    beaten_by(tie_breaks, tied, tied[i]) == beaten_by(tie_breaks, plain, plain[i])
  } by {
    positions_break_ties(tie_breaks, teams[i], teams, field, rules, score, score)
  }

  ties_in_middle(lower, tied, higher, plain, tie_breaks, index - first)
}

pub proof fn tie_of_one(
  team: [Position],
  ahead: Int,
  score: Int,
  scorers: Int,
  tie_breaks: [TieBreak],
) {
  claim result_in_tie([team], ahead, score, scorers, tie_breaks, team)
    == Result { score, rank: ahead + 1, is_tied: false }

  ranks_one(by_positions(team, scorers, score), tie_breaks)
}

proof fn any_score_will_do(
  tie_breaks: [TieBreak],
  a: [Position],
  b: [Position],
  scorers: Int,
  score: Int,
) {
  spec one = by_positions(a, scorers, score)
  spec other = by_positions(b, scorers, score)
  spec first = by_positions(a, scorers, 0)
  spec second = by_positions(b, scorers, 0)

  decreases tie_breaks.size

  claim tie_standing(tie_breaks, one, other) == tie_standing(tie_breaks, first, second)

  if tie_breaks.size > 0 { any_score_will_do(tie_breaks[1..], a, b, scorers, score) }
}

pub proof fn tie_of_two(
  a: [Position],
  b: [Position],
  ahead: Int,
  score: Int,
  scorers: Int,
  tie_breaks: [TieBreak],
) {
  spec standing = tie_standing(tie_breaks, by_positions(a, scorers, 0), by_positions(b, scorers, 0))
  spec is_tied = standing is :level
  claim result_in_tie([a, b], ahead, score, scorers, tie_breaks, a)
    == Result { score, rank: ahead + 1 + Int(standing is :behind), is_tied }
  claim result_in_tie([a, b], ahead, score, scorers, tie_breaks, b)
    == Result { score, rank: ahead + 1 + Int(standing is :ahead), is_tied }

  spec (one, other) = (by_positions(a, scorers, score), by_positions(b, scorers, score))
  any_score_will_do(tie_breaks, a, b, scorers, score)
  two_way_tie(tie_breaks, one, other)
  all_tied([one, other], tie_breaks, other)
}

// The runners who take places are one team's and the others'.
pub proof fn splits_off_team(field: [[Position]], rules: Rules, index: Int, position: Int) {
  require 0 <= index < field.size
  claim ahead_of(all_placed(field, rules), position)
    == ahead_of(placed_of(field[index], rules), position)
      + ahead_of(all_placed(field.without(index), rules), position)

  spec (front, back) = (field[..index], field[index + 1..])
  prove field == front + [field[index]] + back and field.without(index) == front + back
}

pub proof fn score_by_pairs(field: [[Position]], rules: Rules, index: Int) {
  require 0 <= index < field.size, is_in_order(field[index]), field[index].size >= rules.scorers

  spec team = field[index]
  spec others = all_placed(field.without(index), rules)
  claim card_in(field, rules, team).score
    == rules.scorers * (rules.scorers + 1) / 2 + pairs_of(others, team[..rules.scorers])

  spec (own, places) = (placed_of(team, rules), card_in(field, rules, team).scorers)
  prove every nth in 0..places.size { places[nth] == nth + 1 + ahead_of(others, own[nth]) } by {
    splits_off_team(field, rules, index, own[nth])
    nth_has_n_ahead(own, nth)
  }

  total_by_pairs(own, others, rules.scorers)
}
