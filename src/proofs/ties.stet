// Facts about tie-breaks.
part of rulebook

pub proof fn never_beats_itself(tie_breaks: [TieBreak], tied: [Card], card: Card) {
  require tied.has(card)
  decreases tie_breaks.size
  claim beaten_by(tie_breaks, tied, card) < tied.size

  if tie_breaks.first() is some(tie_break) {
    spec own = demerit(tie_break, card, tied)
    spec level = tied.filter(other => demerit(tie_break, other, tied) == own)
    never_beats_itself(tie_breaks[1..], level, card)
    prove tied.count(other => demerit(tie_break, other, tied) < own)
        + tied.count(other => demerit(tie_break, other, tied) == own)
      <= tied.size
  }
}

// Who wins a tie between just two teams: the one that the first tie-break to separate them prefers.
pub spec fn tie_standing(tie_breaks: [TieBreak], first: Card, second: Card) -> Standing {
  decreases tie_breaks.size

  tie_break = tie_breaks.first() else return :level
  lead = demerit(tie_break, second, [first, second]) - demerit(tie_break, first, [first, second])
  if lead > 0 {
    :ahead
  } else if lead < 0 {
    :behind
  } else {
    tie_standing(tie_breaks[1..], first, second)
  }
}

pub proof fn two_way_tie(tie_breaks: [TieBreak], first: Card, second: Card) {
  spec both = [first, second]
  spec standing = tie_standing(tie_breaks, first, second)

  decreases tie_breaks.size

  claim beaten_by(tie_breaks, both, first) == Int(standing is :behind)
  claim beaten_by(tie_breaks, both, second) == Int(standing is :ahead)
  claim (standing is :level) == every tie_break in tie_breaks {
    demerit(tie_break, first, both) == demerit(tie_break, second, both)
  }

  if tie_breaks.first() is some(tie_break) {
    spec (one, other) = (demerit(tie_break, first, both), demerit(tie_break, second, both))
    two_way_tie(tie_breaks[1..], first, second)
    never_beats_itself(tie_breaks[1..], [first], first)
    never_beats_itself(tie_breaks[1..], [second], second)
    prove both.filter(card => demerit(tie_break, card, both) == one)
      == if one == other { both } else { [first] }
    prove both.filter(card => demerit(tie_break, card, both) == other)
      == if one == other { both } else { [second] }
  }
}

pub proof fn no_losses_to_itself(card: Card, count: Int) { claim card.losses(card, count) == 0 }

// A card with positions in place of places. Tie-breaks only go by their order.
pub spec fn by_positions(team: [Position], scorers: Int, score: Int) -> Card {
  Card {
    score,
    scorers: team[..min(max(scorers, 0), team.size)].map(position => Int(position)),
    next_runner: team.get(scorers),
  }
}
