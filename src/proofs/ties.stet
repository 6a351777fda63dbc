// Facts about tie-breaks.
part of rulebook

pub proof fn never_beats_itself(tie_breaks: [TieBreak], tied: [Card], card: Card) {
  require tied.has(card)
  decreases tie_breaks.size
  claim beaten_by(tie_breaks, tied, card) < tied.size

  if tie_breaks.first() is some(tie_break) {
    spec own = demerit(tie_break, card, tied)
    spec level = tied.filter(other => demerit(tie_break, other, tied) == own)
    never_beats_itself(tie_breaks[1..], level, card)
  }
}

// Who wins a tie between just two teams: the one that the first tie-break to separate them prefers.
pub spec fn tie_standing(tie_breaks: [TieBreak], first: Card, second: Card) -> Standing {
  decreases tie_breaks.size

  tie_break = tie_breaks.first() else return :level
  lead = demerit(tie_break, second, [first, second]) - demerit(tie_break, first, [first, second])
  if lead > 0 {
    :ahead
  } else if lead < 0 {
    :behind
  } else {
    tie_standing(tie_breaks[1..], first, second)
  }
}

pub proof fn two_way_tie(tie_breaks: [TieBreak], first: Card, second: Card) {
  spec both = [first, second]
  spec standing = tie_standing(tie_breaks, first, second)

  decreases tie_breaks.size

  claim beaten_by(tie_breaks, both, first) == Int(standing is :behind)
  claim beaten_by(tie_breaks, both, second) == Int(standing is :ahead)
  claim (standing is :level) == every tie_break in tie_breaks {
    demerit(tie_break, first, both) == demerit(tie_break, second, both)
  }

  if tie_breaks.first() is some(tie_break) {
    two_way_tie(tie_breaks[1..], first, second)
    never_beats_itself(tie_breaks[1..], [first], first)
  }
}

pub proof fn no_losses_to_itself(card: Card, count: Int) { claim card.losses(card, count) == 0 }

// A card with positions in place of places. Tie-breaks only go by their order.
pub spec fn by_positions(team: [Position], scorers: Int, score: Int) -> Card {
  Card {
    score,
    scorers: team[..min(max(scorers, 0), team.size)].map(position => Int(position)),
    next_runner: team.get(scorers),
  }
}

pub spec fn as_cards(teams: [[Position]], field: [[Position]], rules: Rules) -> [Card] {
  teams.map(team => card_in(field, rules, team))
}

pub spec fn as_positions(teams: [[Position]], scorers: Int, score: Int) -> [Card] {
  teams.map(team => by_positions(team, scorers, score))
}

// The team is complete and has this score, and its scorers take places in the field.
pub spec fn scores(team: [Position], field: [[Position]], rules: Rules, score: Int) -> Bool {
  team.size >= rules.scorers
    and card_in(field, rules, team).score == score
    and every nth in 0..rules.scorers { all_placed(field, rules).has(team[nth]) }
}

pub proof fn placed_in_field(field: [[Position]], rules: Rules, team: [Position]) {
  require field.has(team)
  decreases field.size
  claim every position in placed_of(team, rules) { all_placed(field, rules).has(position) }

  if field[field.size - 1] != team { placed_in_field(field[..field.size - 1], rules, team) }
}

proof fn same_matchups(
  a: [Position],
  b: [Position],
  field: [[Position]],
  rules: Rules,
  score: Int,
  any_score: Int,
) {
  require scores(a, field, rules, score), scores(b, field, rules, score)

  spec one = card_in(field, rules, a)
  spec other = card_in(field, rules, b)
  claim every nth in 0..rules.scorers { (one.scorer(nth) < other.scorer(nth)) == (a[nth] < b[nth]) }
  claim one.losses(other, rules.scorers) == by_positions(a, rules.scorers, any_score)
    .losses(by_positions(b, rules.scorers, any_score), rules.scorers)

  prove every nth in 0..rules.scorers {
    (one.scorer(nth) < other.scorer(nth)) == (a[nth] < b[nth])
      and (other.scorer(nth) < one.scorer(nth)) == (b[nth] < a[nth])
  }

  prove every count in 0..rules.scorers + 1 {
    one.losses(other, count) == by_positions(a, rules.scorers, any_score)
      .losses(by_positions(b, rules.scorers, any_score), count)
  }
}

spec fn demerit_by_places(
  tie_break: TieBreak,
  team: [Position],
  tied: [[Position]],
  field: [[Position]],
  rules: Rules,
) -> Int {
  demerit(tie_break, card_in(field, rules, team), as_cards(tied, field, rules))
}

spec fn demerit_by_positions(
  tie_break: TieBreak,
  team: [Position],
  tied: [[Position]],
  scorers: Int,
  score: Int,
) -> Int {
  demerit(tie_break, by_positions(team, scorers, score), as_positions(tied, scorers, score))
}

proof fn same_losses(
  team: [Position],
  tied: [[Position]],
  field: [[Position]],
  rules: Rules,
  score: Int,
  any_score: Int,
) {
  require scores(team, field, rules, score),
    every other in tied { scores(other, field, rules, score) }
  decreases tied.size
  claim demerit_by_places(:head_to_head, team, tied, field, rules)
    == demerit_by_positions(:head_to_head, team, tied, rules.scorers, any_score)

  if tied.size > 0 {
    spec (rest, last) = (tied[..tied.size - 1], tied[tied.size - 1])
    same_losses(team, rest, field, rules, score, any_score)
    same_matchups(team, last, field, rules, score, any_score)
  }
}

proof fn same_preference(
  tie_break: TieBreak,
  a: [Position],
  b: [Position],
  tied: [[Position]],
  field: [[Position]],
  rules: Rules,
  score: Int,
  any_score: Int,
) {
  require scores(a, field, rules, score),
    scores(b, field, rules, score),
    every other in tied { scores(other, field, rules, score) }
  claim (demerit_by_places(tie_break, a, tied, field, rules)
      < demerit_by_places(tie_break, b, tied, field, rules))
    == (demerit_by_positions(tie_break, a, tied, rules.scorers, any_score)
      < demerit_by_positions(tie_break, b, tied, rules.scorers, any_score))

  same_matchups(a, b, field, rules, score, any_score)
  same_matchups(b, a, field, rules, score, any_score)
  same_losses(a, tied, field, rules, score, any_score)
  same_losses(b, tied, field, rules, score, any_score)
}

// Among teams with one score, the tie-breaks give the same order by positions as by places.
pub proof fn positions_break_ties(
  tie_breaks: [TieBreak],
  team: [Position],
  tied: [[Position]],
  field: [[Position]],
  rules: Rules,
  score: Int,
  any_score: Int,
) {
  require scores(team, field, rules, score),
    every other in tied { scores(other, field, rules, score) }
  decreases tie_breaks.size
  claim beaten_by(tie_breaks, as_cards(tied, field, rules), card_in(field, rules, team))
    == beaten_by(
      tie_breaks,
      as_positions(tied, rules.scorers, any_score),
      by_positions(team, rules.scorers, any_score),
    )

  if tie_breaks.first() is some(tie_break) {
    spec cards = as_cards(tied, field, rules)
    spec plain = as_positions(tied, rules.scorers, any_score)
    spec own = demerit_by_places(tie_break, team, tied, field, rules)
    spec plain_own = demerit_by_positions(tie_break, team, tied, rules.scorers, any_score)
    prove every i in 0..tied.size {
      (demerit(tie_break, cards[i], cards) < own)
          == (demerit(tie_break, plain[i], plain) < plain_own)
        and (demerit(tie_break, cards[i], cards) == own)
          == (demerit(tie_break, plain[i], plain) == plain_own)
    } by {
      same_preference(tie_break, tied[i], team, tied, field, rules, score, any_score)
      same_preference(tie_break, team, tied[i], tied, field, rules, score, any_score)
    }

    spec level =
      tied.filter(other => demerit(tie_break, card_in(field, rules, other), cards) == own)
    filter_of_map(
      tied,
      other => card_in(field, rules, other),
      other => demerit(tie_break, other, cards) == own,
      other => demerit(tie_break, card_in(field, rules, other), cards) == own,
    )
    filter_of_map(
      tied,
      other => by_positions(other, rules.scorers, any_score),
      other => demerit(tie_break, other, plain) == plain_own,
      other => demerit(tie_break, card_in(field, rules, other), cards) == own,
    )
    positions_break_ties(tie_breaks[1..], team, level, field, rules, score, any_score)
  }
}
