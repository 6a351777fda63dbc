// Ranks the teams of a contest by score, and breaks ties.
part proofs/ranking

import ./rulebook { Card, beaten_by, by_positions, demerit, rank_among, standing_by, tie_standing }
import ./scoring { Position, Scorers, Tally }

pub table TieBreak | label: Str {
  next_runner      | "next-runner"   // the better first runner after the scorers
  last_scorer      | "last-scorer"   // the better last scorer
  drop_last        | "drop-last"     // the lower score without the last scorer
  head_to_head     | "head-to-head"  // the most wins of first against first, and so on
}

pub spec fn cards_of(tallies: [Tally], scorers: Scorers) -> [Card] {
  tallies.map(tally => Card {
    score: tally.score,
    scorers: tally.places[..min(scorers, tally.places.size)],
    next_runner: tally.next_runner,
  })
}

pub spec fn have_scorers(tallies: [Tally], scorers: Scorers) -> Bool {
  every tally in tallies { tally.places.size >= scorers }
}

// Returns each team's rank, from 1. Tied teams share a rank, and the next is skipped: 1, 1, 3.
// Each tie-break is applied in turn to the teams that are still tied.
pub fn rank(tallies: [Tally], scorers: Scorers, tie_breaks: [TieBreak]) -> List<Int> {
  spec cards = cards_of(tallies, scorers)
  proved require have_scorers(tallies, scorers)
  claim result.size == tallies.size
  claim every team in 0..tallies.size { result[team] == rank_among(cards, tie_breaks, cards[team]) }
  claim every a in 0..tallies.size, b in 0..tallies.size {
    if tallies[a].score < tallies[b].score { result[a] < result[b] }
  }

  claim every a in 0..tallies.size, b in 0..tallies.size {
    if tie_breaks.is_empty() and tallies[a].score == tallies[b].score { result[a] == result[b] }
  }

  // The next-runner rule never picks a winner from two teams that have no such runner.
  claim every a in 0..tallies.size, b in 0..tallies.size {
    if tie_breaks == [:next_runner] and tallies[a].score == tallies[b].score {
      if tallies[a].next_runner is none and tallies[b].next_runner is none {
        result[a] == result[b]
      }
    }
  }

  scores = tallies.map(tally => (tally.score, 0))
  var ranks = rank_by(scores)
  proof start_from_scores(cards, scores, ranks, tie_breaks)
  for done, tie_break in tie_breaks {
    invariant are_ranks(ranks) and lead_to_ranks(cards, ranks, tie_breaks[done..], tie_breaks)

    if not has_tie(ranks) {
      proof nothing_left_to_break(cards, ranks, tie_breaks[done..], tie_breaks)
      return ranks
    }

    spec before = ranks
    keys = tie_keys(tie_break, tallies, ranks, scorers)
    ranks = split_ties(ranks, keys)
    proof apply_tie_break(cards, before, keys, ranks, tie_breaks[done..], tie_breaks)
  }

  proof nothing_left_to_break(cards, ranks, tie_breaks[tie_breaks.size..], tie_breaks)
  ranks
}

// Ranks with no tie are 1 to n in some order, and any tie lowers their sum.
fn has_tie(ranks: [Int]) -> Bool {
  proved require are_ranks(ranks)
  claim result or every j in 0..ranks.size, i in 0..j { ranks[i] != ranks[j] }

  proof { ties_lose_pairs(ranks) }

  ranks.sum() < ranks.size * (ranks.size + 1) / 2
}

// Returns a number for each team. Of two that share a rank, the one with the lower number wins.
fn tie_keys(tie_break: TieBreak, tallies: [Tally], ranks: [Int], scorers: Scorers) -> List<Int> {
  proved require have_scorers(tallies, scorers), are_ranks(ranks), ranks.size == tallies.size
  claim result.size == tallies.size
  claim follow_tie_break(tie_break, cards_of(tallies, scorers), ranks, result)

  last = scorers - 1
  match tie_break {
    :next_runner => tallies.map(tally => {
      if tally.next_runner is some(position) { Int(position) } else { Int.max_value() }
    })
    :last_scorer => tallies.map(tally => tally.places[last])
    :drop_last => tallies.map(tally => tally.score - tally.places[last])
    :head_to_head => head_to_head_keys(tallies, ranks, scorers)
  }
}

// Splitting a tie by the teams' nth scorers moves each team down by the number of those matchups
// that it lost. Tied teams start level, so the lowest total has the fewest losses.
fn head_to_head_keys(tallies: [Tally], ranks: [Int], scorers: Scorers) -> List<Int> {
  spec cards = cards_of(tallies, scorers)
  proved require have_scorers(tallies, scorers), are_ranks(ranks), ranks.size == tallies.size
  claim result.size == tallies.size
  claim every team in 0..tallies.size {
    result[team]
      == scorers * ranks[team]
        + tied_with(cards, ranks, team).sum(other => cards[team].losses(other, scorers))
  }

  var totals = List.filled(tallies.size, 0)
  for nth in 0..scorers {
    invariant every team in 0..tallies.size {
      totals[team]
        == nth * ranks[team]
          + tied_with(cards, ranks, team).sum(other => cards[team].losses(other, nth))
    }

    places = tallies.map(tally => tally.places[nth])
    matchups = split_ties(ranks, places)
    for team, edit total in totals { total += matchups[team] }
    prove every team in 0..tallies.size {
      totals[team]
        == (nth + 1) * ranks[team]
          + tied_with(cards, ranks, team).sum(other => cards[team].losses(other, nth + 1))
    } by {
      add_matchup(cards, ranks, places, nth, team, ranks.size)
    }
  }

  totals
}

// Orders the teams that share a rank by their keys, lowest first.
fn split_ties(ranks: [Int], keys: [Int]) -> List<Int> {
  require keys.size == ranks.size
  proved require are_ranks(ranks)
  claim result.size == ranks.size
  claim are_ranks(result) and is_split(ranks, keys, result)
  claim every a in 0..ranks.size, b in 0..ranks.size {
    (result[a] < result[b]) == (ranks[a] < ranks[b] or (ranks[a] == ranks[b] and keys[a] < keys[b]))
  }

  pairs = List.filled_by(ranks.size, team => (ranks[team], keys[team]))
  split = rank_by(pairs)

  split
}

// Returns, for each key, one more than the number of lower keys.
fn rank_by(keys: [(Int, Int)]) -> List<Int> {
  claim result.size == keys.size and are_ranks(result)
  claim every team in 0..keys.size { result[team] == 1 + keys.count(other => other < keys[team]) }
  claim every a in 0..keys.size, b in 0..keys.size {
    (result[a] < result[b]) == (keys[a] < keys[b])
  }

  if keys is [a, b] { return [1 + Int(b < a), 1 + Int(a < b)] }  // Most contests are dual meets.

  sorted = keys.sorted()
  ranks = keys.map(key => 1 + sorted.partition_point(other => other < key))
  prove every team in 0..keys.size {
    ranks[team] == 1 + keys.count(other => other < keys[team])
  } by {
    // In the sorted list, the lower keys are those before the point that the search found.
    spec key = keys[team]
    rulebook.counts_front(sorted, ranks[team] - 1, other => other < key)
  }

  prove every a in 0..keys.size, b in 0..keys.size { (ranks[a] < ranks[b]) == (keys[a] < keys[b]) }

  ranks
}

// How a team stands against one other.
pub type Standing = ahead | level | behind

pub fn Standing.opposite(self) -> Standing { Standing.all[2 - Int(self)] }

// Ranks just two complete teams, as `rank` would, from their scores and their finishers.
pub inline fn compare(
  scores: (Int, Int),
  first: [Position],
  second: [Position],
  scorers: Scorers,
  tie_breaks: [TieBreak],
) -> Standing {
  claim if scores.0 != scores.1 or (first.size >= scorers and second.size >= scorers) {
    result == standing_by(scores.0, scores.1, first, second, scorers, tie_breaks)
  }

  if scores.0 == scores.1 { return break_tie(first, second, scorers, tie_breaks) }
  by_scores(scores)
}

// How the first team stands if the scores differ. A branch would often be mispredicted.
pub inline fn by_scores(scores: (Int, Int)) -> Standing {
  Standing.all[2 * Int(scores.0 > scores.1)]
}

// Places are in the order of positions, so once the scores are equal, no rule needs the places.
pub fn break_tie(
  first: [Position],
  second: [Position],
  scorers: Scorers,
  tie_breaks: [TieBreak],
) -> Standing {
  spec one = by_positions(first, scorers, 0)
  spec other = by_positions(second, scorers, 0)
  claim if first.size >= scorers and second.size >= scorers {
    result == tie_standing(tie_breaks, one, other)
  }

  last = scorers - 1
  proof { rulebook.no_losses_to_itself(one, scorers) }

  for done, tie_break in tie_breaks {
    invariant if first.size >= scorers and second.size >= scorers {
      tie_standing(tie_breaks, one, other) == tie_standing(tie_breaks[done..], one, other)
    }

    lead = match tie_break {
      :next_runner => next_runner_key(second, scorers) - next_runner_key(first, scorers)
      :last_scorer => Int(second[last]) - first[last]
      :drop_last => Int(first[last]) - second[last]
      :head_to_head => matchup_lead(first, second, scorers)
    }

    if lead > 0 { return :ahead }
    if lead < 0 { return :behind }
  }

  :level
}

fn next_runner_key(finishers: [Position], scorers: Scorers) -> Int {
  if finishers.get(scorers) is some(position) { Int(position) } else { Int.max_value() }
}

// How many more matchups the first team wins than it loses.
fn matchup_lead(first: [Position], second: [Position], scorers: Scorers) -> Int {
  spec one = by_positions(first, scorers, 0)
  spec other = by_positions(second, scorers, 0)
  claim result == other.losses(one, scorers) - one.losses(other, scorers)

  var lead = 0
  for nth, position in first[..scorers] {
    invariant lead == other.losses(one, nth) - one.losses(other, nth)

    lead += Int(position < second[nth]) - Int(second[nth] < position)
  }

  lead
}
