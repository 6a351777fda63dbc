// Ranks the teams of a contest by score, and breaks ties.
import ./scoring { Position, Scorers, Tally }

pub table TieBreak | label: Str {
  next_runner      | "next-runner"   // the better first runner after the scorers
  last_scorer      | "last-scorer"   // the better last scorer
  drop_last        | "drop-last"     // the lower score without the last scorer
  head_to_head     | "head-to-head"  // the most wins of first against first, and so on
}

// Returns each team's rank, from 1. Tied teams share a rank, and the next is skipped: 1, 1, 3.
// Each tie-break is applied in turn to the teams that are still tied.
pub fn rank(tallies: [Tally], scorers: Scorers, tie_breaks: [TieBreak]) -> List<Int> {
  claim result.size == tallies.size
  claim every a in 0..tallies.size, b in 0..tallies.size {
    if tallies[a].score < tallies[b].score { result[a] < result[b] }
  }

  claim every a in 0..tallies.size, b in 0..tallies.size {
    if tie_breaks.is_empty() and tallies[a].score == tallies[b].score { result[a] == result[b] }
  }

  // The next-runner rule never picks a winner from two teams that have no such runner.
  claim every a in 0..tallies.size, b in 0..tallies.size {
    if tie_breaks == [:next_runner] and tallies[a].score == tallies[b].score {
      if tallies[a].next_runner is none and tallies[b].next_runner is none {
        result[a] == result[b]
      }
    }
  }

  var ranks = rank_by(tallies.map(tally => (tally.score, 0)))
  for tie_break in tie_breaks {
    if not has_tie(ranks) { break }
    ranks = split_ties(ranks, tie_keys(tie_break, tallies, ranks, scorers))
  }

  ranks
}

// Ranks with no tie are 1 to n in some order, and any tie lowers their sum.
fn has_tie(ranks: [Int]) -> Bool { ranks.sum() < ranks.size * (ranks.size + 1) / 2 }

// Returns a number for each team. Of two that share a rank, the one with the lower number wins.
fn tie_keys(tie_break: TieBreak, tallies: [Tally], ranks: [Int], scorers: Scorers) -> List<Int> {
  claim result.size == tallies.size

  last = scorers - 1
  match tie_break {
    :next_runner => tallies.map(tally => {
      if tally.next_runner is some(position) { Int(position) } else { Int.max_value() }
    })
    :last_scorer => tallies.map(tally => tally.places[last])
    :drop_last => tallies.map(tally => tally.score - tally.places[last])
    :head_to_head => head_to_head_keys(tallies, ranks, scorers)
  }
}

// Splitting a tie by the teams' nth scorers moves each team down by the number of those matchups
// that it lost. Tied teams start level, so the lowest total has the fewest losses.
fn head_to_head_keys(tallies: [Tally], ranks: [Int], scorers: Scorers) -> List<Int> {
  var totals = List.filled(tallies.size, 0)
  for nth in 0..scorers {
    matchups = split_ties(ranks, tallies.map(tally => tally.places[nth]))
    for team, edit total in totals { total += matchups[team] }
  }

  totals
}

// Orders the teams that share a rank by their keys, lowest first.
fn split_ties(ranks: [Int], keys: [Int]) -> List<Int> {
  require keys.size == ranks.size
  claim result.size == ranks.size
  claim every a in 0..ranks.size, b in 0..ranks.size {
    (result[a] < result[b]) == (ranks[a] < ranks[b] or (ranks[a] == ranks[b] and keys[a] < keys[b]))
  }

  rank_by(List.filled_by(ranks.size, team => (ranks[team], keys[team])))
}

// Returns, for each key, one more than the number of lower keys.
fn rank_by(keys: [(Int, Int)]) -> List<Int> {
  if keys is [a, b] { return [1 + Int(b < a), 1 + Int(a < b)] }  // Most contests are dual meets.

  sorted = keys.sorted()
  keys.map(key => 1 + sorted.partition_point(other => other < key))
}

// How a team stands against one other.
pub type Standing = ahead | level | behind

pub fn Standing.opposite(self) -> Standing { Standing.all[2 - Int(self)] }

// Ranks just two complete teams, as `rank` would, from their scores and their finishers.
pub inline fn compare(
  scores: (Int, Int),
  first: [Position],
  second: [Position],
  scorers: Scorers,
  tie_breaks: [TieBreak],
) -> Standing {
  if scores.0 == scores.1 { return break_tie(first, second, scorers, tie_breaks) }
  Standing.all[2 * Int(scores.0 > scores.1)]  // A branch would often be mispredicted.
}

// Places are in the order of positions, so once the scores are equal, no rule needs the places.
pub fn break_tie(
  first: [Position],
  second: [Position],
  scorers: Scorers,
  tie_breaks: [TieBreak],
) -> Standing {
  last = scorers - 1
  for tie_break in tie_breaks {
    lead = match tie_break {
      :next_runner => next_runner_key(second, scorers) - next_runner_key(first, scorers)
      :last_scorer => Int(second[last]) - first[last]
      :drop_last => Int(first[last]) - second[last]
      :head_to_head => matchup_lead(first[..scorers], second[..scorers])
    }

    if lead > 0 { return :ahead }
    if lead < 0 { return :behind }
  }

  :level
}

fn next_runner_key(finishers: [Position], scorers: Scorers) -> Int {
  if finishers.get(scorers) is some(position) { Int(position) } else { Int.max_value() }
}

// How many more matchups the first team wins than it loses.
fn matchup_lead(first: [Position], second: [Position]) -> Int {
  var lead = 0
  for nth, position in first {
    lead += Int(position < second[nth]) - Int(second[nth] < position)
  }

  lead
}
