part of ranking

// Each rank is one more than the number of better ones.
spec fn are_ranks(ranks: [Int]) -> Bool {
  every rank in ranks { rank == 1 + ranks.count(other => other < rank) }
}

// The cards, among the first `end`, of the teams that have this rank.
spec fn with_rank(cards: [Card], ranks: [Int], rank: Int, end: Int) -> [Card] {
  require end <= cards.size, end <= ranks.size

  if end <= 0 { return [] }
  if ranks[end - 1] == rank {
    with_rank(cards, ranks, rank, end - 1) + [cards[end - 1]]
  } else {
    with_rank(cards, ranks, rank, end - 1)
  }
}

spec fn tied_with(cards: [Card], ranks: [Int], team: Int) -> [Card] {
  require 0 <= team < ranks.size, cards.size == ranks.size

  with_rank(cards, ranks, ranks[team], ranks.size)
}

// The ranks so far, and the tie-breaks that are left, lead to the rulebook's ranks.
spec fn lead_to_ranks(cards: [Card], ranks: [Int], left: [TieBreak], all: [TieBreak]) -> Bool {
  opaque
  ranks.size == cards.size and every team in 0..cards.size {
    ranks[team] + beaten_by(left, tied_with(cards, ranks, team), cards[team])
      == rank_among(cards, all, cards[team])
  }
}

// How many of the first `end` teams share this one's rank and have a lower key.
spec fn passed_by(ranks: [Int], keys: [Int], team: Int, end: Int) -> Int {
  require 0 <= team < ranks.size, keys.size == ranks.size, end <= ranks.size

  if end <= 0 { return 0 }
  passed_by(ranks, keys, team, end - 1)
    + Int(ranks[end - 1] == ranks[team] and keys[end - 1] < keys[team])
}

spec fn is_split(ranks: [Int], keys: [Int], split: [Int]) -> Bool {
  keys.size == ranks.size
    and split.size == ranks.size
    and (every team in 0..ranks.size {
      split[team] == ranks[team] + passed_by(ranks, keys, team, ranks.size)
    })
}

spec fn follow_tie_break(tie_break: TieBreak, cards: [Card], ranks: [Int], keys: [Int]) -> Bool {
  cards.size == ranks.size
    and keys.size == ranks.size
    and every a in 0..ranks.size, b in 0..ranks.size {
      if ranks[a] == ranks[b] {
        (keys[a] < keys[b])
          == (demerit(tie_break, cards[a], tied_with(cards, ranks, a))
            < demerit(tie_break, cards[b], tied_with(cards, ranks, a)))
      }
    }
}

proof fn start_from_scores(
  cards: [Card],
  keys: [(Int, Int)],
  ranks: [Int],
  tie_breaks: [TieBreak],
) {
  require keys.size == cards.size, ranks.size == cards.size
  require every team in 0..cards.size {
    keys[team] == (cards[team].score, 0)
      and ranks[team] == 1 + keys.count(other => other < keys[team])
  }

  require every a in 0..cards.size, b in 0..cards.size {
    (ranks[a] < ranks[b]) == (keys[a] < keys[b])
  }

  claim lead_to_ranks(cards, ranks, tie_breaks, tie_breaks)

  prove every team in 0..cards.size {
    ranks[team] + beaten_by(tie_breaks, tied_with(cards, ranks, team), cards[team])
      == rank_among(cards, tie_breaks, cards[team])
  } by {
    prove every end in 0..cards.size + 1 {
      with_rank(cards, ranks, ranks[team], end)
        == cards[..end].filter(other => other.score == cards[team].score)
    }
  }
}

proof fn split_group(
  tie_break: TieBreak,
  cards: [Card],
  ranks: [Int],
  keys: [Int],
  split: [Int],
  team: Int,
  end: Int,
) {
  require follow_tie_break(tie_break, cards, ranks, keys), split.size == ranks.size
  require 0 <= team < ranks.size, 0 <= end <= ranks.size
  require every b in 0..ranks.size {
    (split[b] == split[team]) == (ranks[b] == ranks[team] and keys[b] == keys[team])
  }

  spec tied = tied_with(cards, ranks, team)
  spec own = demerit(tie_break, cards[team], tied)
  spec part = with_rank(cards, ranks, ranks[team], end)

  decreases end

  claim passed_by(ranks, keys, team, end)
    == part.count(other => demerit(tie_break, other, tied) < own)
  claim with_rank(cards, split, split[team], end)
    == part.filter(other => demerit(tie_break, other, tied) == own)

  if end > 0 {
    split_group(tie_break, cards, ranks, keys, split, team, end - 1)
    if ranks[end - 1] == ranks[team] { prove tied_with(cards, ranks, end - 1) == tied }
  }
}

proof fn apply_tie_break(
  cards: [Card],
  ranks: [Int],
  keys: [Int],
  split: [Int],
  left: [TieBreak],
  all: [TieBreak],
) {
  require left.size > 0, lead_to_ranks(cards, ranks, left, all)
  require follow_tie_break(left[0], cards, ranks, keys), is_split(ranks, keys, split)
  require every a in 0..ranks.size, b in 0..ranks.size {
    (split[a] < split[b]) == (ranks[a] < ranks[b] or (ranks[a] == ranks[b] and keys[a] < keys[b]))
  }

  claim lead_to_ranks(cards, split, left[1..], all)

  prove every team in 0..cards.size {
    split[team] + beaten_by(left[1..], tied_with(cards, split, team), cards[team])
      == ranks[team] + beaten_by(left, tied_with(cards, ranks, team), cards[team])
  } by {
    split_group(left[0], cards, ranks, keys, split, team, ranks.size)
  }
}

proof fn nothing_left_to_break(cards: [Card], ranks: [Int], left: [TieBreak], all: [TieBreak]) {
  require lead_to_ranks(cards, ranks, left, all)
  require left.size == 0 or every j in 0..ranks.size, i in 0..j { ranks[i] != ranks[j] }
  claim ranks.size == cards.size
    and every team in 0..cards.size { ranks[team] == rank_among(cards, all, cards[team]) }

  prove every team in 0..cards.size {
    beaten_by(left, tied_with(cards, ranks, team), cards[team]) == 0
  } by {
    if left.size > 0 {
      prove every end in 0..cards.size + 1 {
        with_rank(cards, ranks, ranks[team], end) == if end > team { [cards[team]] } else { [] }
      }

      rulebook.never_beats_itself(left, [cards[team]], cards[team])
    }
  }
}

// The pairs of teams in which one is ahead of the other.
spec fn unequal_pairs(ranks: [Int]) -> Int { ranks.sum(rank => ranks.count(other => other < rank)) }

proof fn ties_lose_pairs(ranks: [Int]) {
  decreases ranks.size
  claim 2 * unequal_pairs(ranks) <= ranks.size * (ranks.size - 1)
  claim if 2 * unequal_pairs(ranks) == ranks.size * (ranks.size - 1) {
    every j in 0..ranks.size, i in 0..j { ranks[i] != ranks[j] }
  }

  if ranks.size > 0 {
    spec (rest, last) = (ranks[..ranks.size - 1], ranks[ranks.size - 1])
    ties_lose_pairs(rest)
    prove ranks == rest + [last]
    sum_same(
      rest,
      rank => ranks.count(other => other < rank),
      rank => rest.count(other => other < rank) + Int(last < rank),
    )
    prove unequal_pairs(ranks)
      == unequal_pairs(rest) + rest.count(rank => last < rank) + rest.count(other => other < last)
    prove rest.count(rank => last < rank)
        + rest.count(other => other < last)
        + rest.count(other => other == last)
      == rest.size
    count_range(rest, other => other == last)
  }
}

proof fn add_matchup(cards: [Card], ranks: [Int], keys: [Int], nth: Int, team: Int, end: Int) {
  require 0 <= team < ranks.size,
    keys.size == ranks.size,
    cards.size == ranks.size,
    0 <= end <= ranks.size,
    nth >= 0
  require every i in 0..ranks.size { keys[i] == cards[i].scorer(nth) }

  spec part = with_rank(cards, ranks, ranks[team], end)

  decreases end

  claim part.sum(other => cards[team].losses(other, nth + 1))
    == part.sum(other => cards[team].losses(other, nth)) + passed_by(ranks, keys, team, end)

  if end > 0 { add_matchup(cards, ranks, keys, nth, team, end - 1) }
}
