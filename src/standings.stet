// Finds who would move in a division without one runner. It starts from the division's result, and
// only ranks again the stretches of the table that could have changed.
import masks
import ./contests { Outcome }
import ./disqualification { Change, Mark, Removal }
import ./ranking { TieBreak }
import ./scoring { Position, Rules, Scorers, Tally, TeamId, Teams }

const lanes = 16  // Each column of scorers is padded to a multiple of this.

// A division's complete teams. Each has a *row*, best first.
pub type Standings {
  teams: List<TeamId> = [],
  marks: List<Mark> = [],
  scores: List<Int> = [],
  scorers: List<Position> = [],  // Every row's first scorer, then every row's second, and so on.
  placed: List<Position> = [],   // Everyone who takes a place, in order.
}

pub fn Standings.new(outcome: Outcome, teams: Teams, scorers: Scorers) -> Standings {
  (order, marks) = (outcome.best_first(), disqualification.marks(outcome))
  column_size = order.size.round_up(lanes)
  var standings = Standings {
    teams: order.map(index => outcome.complete[index].team),
    marks: order.map(index => marks[index]),
    scores: order.map(index => outcome.complete[index].score),
    scorers: List.filled(column_size * scorers, Position(0)),
    placed: List.filled(outcome.complete.sum(tally => tally.places.size), Position(0)),
  }

  for row, index in order {
    tally = outcome.complete[index]
    for nth, place in tally.places {
      position = teams.finishers(tally.team)[nth]
      standings.placed[place - 1] = position
      if nth < scorers { standings.scorers[nth * column_size + row] = position }
    }
  }

  standings
}

const no_score = Int.max_value()

// Holds the rules, and lists that are used again for each runner.
pub type Reranker {
  finishers: read Teams,
  rules: Rules,
  tie_breaks: [TieBreak],
  scores: List<Int> = [],    // Each row's new score.
  suspects: List<u64> = [],  // A bit for each row that may not be strictly ahead of the next.
  order: List<Size> = [],    // The rows of one stretch, by their new scores.
  marks: List<Mark> = [],    // The new marks of one stretch.
  changes: List<Change> = [],
}

pub fn Reranker.new(finishers: Teams, rules: Rules, tie_breaks: [TieBreak]) -> Reranker {
  Reranker { finishers, rules, tie_breaks }
}

// Lists the teams whose ranks would change, in their order before the disqualification.
pub fn Reranker.moves(edit self, standings: Standings, removal: Removal) -> edit [Change] {
  own_row = standings.teams.find(removal.team) else panic("a team with a decider is complete")
  most_gain = @rescore(standings, removal, own_row)
  find_suspects(standings.scores, @scores, edit @suspects)
  @suspects[own_row / 64] |= u64(1) << (own_row % 64)

  // No team passes one whose old score is lower by more than `most_gain`, apart from the runner's
  // own. So a stretch ends at such a gap, once it has reached that team's new score.
  @changes.clear()
  var end: Size = 0
  before = standings.scores[..]
  for number in 0..@suspects.size {
    var bits = @suspects[number]
    while bits != 0 {
      var start = number * 64 + masks.first_set_bit(bits)
      bits = masks.clear_first_set_bit(bits)
      if start < end { continue }

      while start > end and before[start] - before[start - 1] <= most_gain { start -= 1 }
      var reach = before[start]
      end = start
      while end < before.size and before[end] - most_gain <= reach {
        reach = max(reach, max(before[end], @scores[end]))
        end += 1
      }

      @rerank(standings, removal, start, end)
      for row in start..end {
        after = if @scores[row] == no_score { none } else { some(@marks[row]) }
        change = Change { team: standings.teams[row], before: standings.marks[row], after }
        if change.moves_team() { @changes.push(change) }
      }
    }
  }

  @changes[..]
}

// Works out every row's new score, and returns the most that any can have dropped by.
fn Reranker.rescore(edit self, standings: Standings, removal: Removal, own_row: Size) -> Int {
  (count, scorers) = (standings.teams.size, @rules.scorers)
  @scores.clear()
  @scores.extend(standings.scores)
  placed = @rules.placed(removal.before).size
  if removal.leaves_short and scorers > few_scorers {
    for column in standings.scorers.chunks(count.round_up(lanes)) {
      for row in 0..count {
        @scores[row] -= removal.before.partition_point(gone => gone < column[row])
      }
    }
  } else if removal.leaves_short {
    for gone in removal.before {
      move_up(edit @scores, standings.scorers, gone, Position.max_value())
    }
  } else if removal.nth < placed {
    added = removal.before.get(placed) else Position.max_value()
    move_up(edit @scores, standings.scorers, removal.before[removal.nth], added)
  }

  @scores[own_row] = own_score(standings, removal, standings.scores[own_row], scorers)
  if removal.leaves_short { scorers * scorers } else { scorers }
}

// Up to this many, a pass for each runner of a short team is faster than a search for each scorer.
const few_scorers = 16

// Takes a point off for each scorer between the runner who's `gone` and the one who's `added`.
simd fn move_up(edit scores: [Int], scorers: [Position], gone: Position, added: Position) {
  column_size = scores.size.round_up(lanes)
  for start in 0..scores.size by lanes {
    var gains = [u32(0); lanes], at = start
    while at + lanes <= scorers.size {
      for k in 0..lanes {
        gains[k] += u32(Int((gone < scorers[at + k]) & (scorers[at + k] < added)))
      }

      at += column_size
    }

    for k, edit score in scores[start..].first_items(lanes) { score -= gains[k] }
  }
}

fn own_score(standings: Standings, removal: Removal, score: Int, scorers: Scorers) -> Int {
  if removal.leaves_short { return no_score }
  if removal.nth >= scorers { return score }

  // The next runner scores in place of the one who's gone, and each later scorer moves up.
  (gone, next) = (removal.before[removal.nth], removal.before[scorers])
  score
    + standings.placed_ahead_of(next)
    - standings.placed_ahead_of(gone)
    - (scorers - removal.nth)
}

fn Standings.placed_ahead_of(self, position: Position) -> Int {
  @placed.partition_point(other => other < position)
}

simd fn find_suspects(before: [Int], after: [Int], edit suspects: List<u64>) {
  require before.size == after.size

  suspects.clear()
  var start: Size = 0
  while start + 64 < before.size {
    (was, now) = (before[start..start + 65], after[start..start + 65])
    suspects.push(masks.bitmask_x64(k => (was[k] == was[k + 1]) | (now[k] >= now[k + 1])))
    start += 64
  }

  var bits: u64 = 0
  for row in start..before.size - 1 {
    is_suspect = (before[row] == before[row + 1]) | (after[row] >= after[row + 1])
    bits |= u64(Int(is_suspect)) << (row - start)
  }

  suspects.push(bits)
}

// Sets the new marks of the rows in `start..end`, which no other team passes or ties.
fn Reranker.rerank(edit self, standings: Standings, removal: Removal, start: Size, end: Size) {
  @marks.grow_to(end, Mark { rank: 0, is_tied: false, score: 0 })
  @order.grow_to(end, 0)

  // The rows are nearly in order already, which suits an insertion sort.
  for row in start..end {
    var at = row
    while at > start and @scores[@order[at - 1]] > @scores[row] {
      @order[at] = @order[at - 1]
      at -= 1
    }

    @order[at] = row
  }

  var first = start
  while first < end {
    score = @scores[@order[first]]
    var after = first + 1
    while after < end and @scores[@order[after]] == score { after += 1 }
    @marks[@order[first]] = Mark { rank: u32(first + 1), is_tied: false, score }
    if after > first + 1 { @split_tie(standings, removal, first, after) }
    first = after
  }
}

// Ranks the teams in `order[first..after]`, which have equal scores.
fn Reranker.split_tie(edit self, standings: Standings, removal: Removal, first: Size, after: Size) {
  (score, scorers) = (@scores[@order[first]], @rules.scorers)
  if @order[first..after] is [a, b] {
    standing = ranking.break_tie(
      removal.finishers_after(standings.teams[a], @finishers),
      removal.finishers_after(standings.teams[b], @finishers),
      scorers,
      @tie_breaks,
    )

    is_tied = standing is :level
    @marks[a] = Mark { rank: u32(first + 1 + Int(standing is :behind)), is_tied, score }
    @marks[b] = Mark { rank: u32(first + 1 + Int(standing is :ahead)), is_tied, score }
    return
  }

  // Positions stand in for places, since the tie-breaks only need their order.
  complete = @order[first..after].map(row => {
    finishers = removal.finishers_after(standings.teams[row], @finishers)
    places = finishers[..scorers].map(position => Int(position))
    Tally { team: standings.teams[row], score, places, next_runner: finishers.get(scorers) }
  })

  ranks = ranking.rank(complete, scorers, @tie_breaks)
  for index, mark in disqualification.marks(Outcome { complete, ranks, short: [] }) {
    @marks[@order[first + index]] = Mark { ..mark, rank: u32(first) + mark.rank }
  }
}
