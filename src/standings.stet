// Finds who would move in a division without one runner. It starts from the division's result, and
// only ranks again the stretches of the table that could have changed.
part proofs/standings

import masks
import ./contests { Outcome }
import ./disqualification { Change, Mark, Removal, shown }
import ./entries { has_no_repeats }
import ./ranking { TieBreak }
import ./rulebook {
  ahead_of, all_placed, are_apart, card_in, complete_of, is_field, is_in_order, pairs_of, placed_of,
  places_in, result_in,
}
import ./scoring { Position, Rules, Scorers, Tally, TeamId, Teams }

const lanes = 16  // Each column of scorers is padded to a multiple of this.

// A division's complete teams. Each has a *row*, best first.
pub type Standings {
  teams: List<TeamId>,
  marks: List<Mark>,
  scores: List<Int>,
  scorers: List<Position>,  // Every row's first scorer, then every row's second, and so on.
  placed: List<Position>,   // Everyone who takes a place, in order.
  pub readonly division: ProofOnly<Division>,
}
  claim has_no_repeats(@division.entrants)
    and is_field(@division.finishers.field(@division.entrants))
  claim are_complete_teams(@teams, @division.finishers, @division.entrants, @division.rules)
  claim are_rows(@division.finishers.field(@teams), @division.rules) and has_no_repeats(@teams)
  claim are_marks(@marks, @division.finishers.field(@teams), @division.rules, @division.tie_breaks)
  claim are_scores(@scores, @division.finishers.field(@teams), @division.rules)
    and never_falls(@scores)
  claim are_columns(@scorers, @division.finishers.field(@teams), @division.rules.scorers)
  claim is_placed_list(@placed, @division.finishers.field(@teams), @division.rules)

// What the standings were worked out from.
pub spec data Division {
  finishers: Teams,
  entrants: List<TeamId>,
  rules: Rules,
  tie_breaks: List<TieBreak>,
}

spec fn Standings.rows(self) -> [[Position]] { @division.finishers.field(@teams) }

spec fn are_marks(
  marks: [Mark],
  field: [[Position]],
  rules: Rules,
  tie_breaks: [TieBreak],
) -> Bool {
  marks.size == field.size and every row, team in field {
    shown(marks[row]) == result_in(field, rules, tie_breaks, team)
  }
}

pub fn Standings.new(
  outcome: Outcome,
  teams: Teams,
  entrants: [TeamId],
  rules: Rules,
  tie_breaks: [TieBreak],
) -> Standings {
  spec field = teams.field(entrants)
  require outcome.complete.all(tally => tally.score < no_score)
  proved require outcome.is_of(teams, entrants, rules, tie_breaks),
    is_field(field),
    has_no_repeats(entrants)
  proved require every team in field, position in team { position < 0xffff_ffff }
  claim result.division == Division { finishers: teams, entrants, rules, tie_breaks }

  (order, marks) = (outcome.best_first(), disqualification.marks(outcome))
  ids = order.map(index => outcome.complete[index].team)
  spec rows = teams.field(ids)
  spec listed = teams.field(outcome.teams())
  proof {
    sorts_rows(outcome, order, ids, teams, entrants, rules, tie_breaks)
    has_same_teams(ids, teams, entrants, rules)
    has_same_teams(outcome.teams(), teams, entrants, rules)
    prove every row in 0..ids.size { field.has(rows[row]) } by {
      prove field[entrants.find(ids[row]) else 0] == rows[row]
    }

    prove are_rows(rows, rules)
    prove every i, tally in outcome.complete {
      tally.places == places_in(listed, rules, listed[i])
    } by {
      rulebook.same_card(listed, field, rules, listed[i])
    }
  }

  placed = list_placed(outcome.complete, teams, proof_only(rules))
  proof {
    reorders_placed(placed, listed, field, rules)
    reorders_placed(placed, field, rows, rules)
  }

  Standings {
    marks: order.map(index => marks[index]),
    scores: order.map(index => outcome.complete[index].score),
    scorers: list_scorers(ids, teams, rules.scorers),
    teams: ids,
    placed,
    division: proof_only(Division { finishers: teams, entrants, rules, tie_breaks }),
  }
}

fn list_scorers(ids: [TeamId], teams: Teams, scorers: Scorers) -> List<Position> {
  spec field = teams.field(ids)
  claim are_columns(result, field, scorers)

  column_size = ids.size.round_up(lanes)
  var columns = List.filled(column_size * scorers, Position(0))
  for row, team in ids {
    invariant columns.size == column_size * scorers
    invariant every other in 0..row {
      is_in_columns(columns, column_size, other, field[other], scorers)
    }

    for nth, position in teams.finishers(team)[..scorers] {
      invariant columns.size == column_size * scorers
        and is_in_columns(columns, column_size, row, field[row], nth)
      invariant every other in 0..row {
        is_in_columns(columns, column_size, other, field[other], scorers)
      }

      spec before = columns
      columns[nth * column_size + row] = position
      proof writes_cell(before, columns, column_size, row, nth, field, scorers)
    }
  }

  columns
}

fn list_placed(tallies: [Tally], teams: Teams, rules: ProofOnly<Rules>) -> List<Position> {
  spec field = teams.field(tallies.map(tally => tally.team))
  proved require is_field(field),
    every i, tally in tallies { tally.places == places_in(field, rules, field[i]) }
  claim is_placed_list(result, field, rules)

  spec everyone = all_placed(field, rules)
  proof {
    counts_placed(tallies, field, rules)
    rulebook.places_are_consecutive(field, rules)
  }

  var placed = List.filled(tallies.sum(tally => tally.places.size), Position(0))
  for index, tally in tallies {
    invariant placed.size == everyone.size
    invariant every position in all_placed(field[..index], rules) {
      everyone.has(position) and is_in_place(placed, everyone, position)
    }

    spec own = placed_of(field[index], rules)
    proof rulebook.placed_in_field(field, rules, field[index])
    for nth, place in tally.places {
      invariant placed.size == everyone.size
      invariant every position in all_placed(field[..index], rules) {
        is_in_place(placed, everyone, position)
      }

      invariant every i in 0..nth { is_in_place(placed, everyone, own[i]) }

      prove everyone.has(own[nth]) and place == 1 + ahead_of(everyone, own[nth])
      placed[place - 1] = teams.finishers(tally.team)[nth]
    }

    proof rulebook.add_last_team(field[..index + 1], rules)
    prove field[..index + 1][..index] == field[..index]
  }

  prove field[..tallies.size] == field
  proof fills_placed(placed, field, rules)
  placed
}

const no_score = Int.max_value()

// Holds the rules, and lists that are used again for each runner.
pub type Reranker {
  finishers: read Teams,
  rules: Rules,
  tie_breaks: [TieBreak],
  scores: List<Int> = [],    // Each row's new score.
  suspects: List<u64> = [],  // A bit for each row that may not be strictly ahead of the next.
  order: List<Size> = [],    // The rows of one stretch, by their new scores.
  marks: List<Mark> = [],    // The new marks of one stretch.
  changes: List<Change> = [],
}

pub spec fn Reranker.is_for(self, finishers: Teams, rules: Rules, tie_breaks: [TieBreak]) -> Bool {
  @finishers == finishers and @rules == rules and @tie_breaks == tie_breaks
}

pub fn Reranker.new(finishers: Teams, rules: Rules, tie_breaks: [TieBreak]) -> Reranker {
  Reranker { finishers, rules, tie_breaks }
}

// Lists the teams whose ranks would change, in their order before the disqualification.
pub fn Reranker.moves(edit self, standings: Standings, removal: Removal) -> edit [Change] {
  @find_moves(standings, removal)
  @changes[..]
}

fn Reranker.find_moves(edit self, standings: Standings, removal: Removal) {
  proved require @is_for(
    standings.division.finishers, standings.division.rules, standings.division.tie_breaks,
  )
  proved require removal.is_of(@finishers.runners(removal.team), @rules)

  own_row = standings.teams.find(removal.team) else panic("a team with a decider is complete")
  most_gain = @rescore(standings, removal, own_row)
  find_suspects(standings.scores, @scores, edit @suspects)
  @suspects[own_row / 64] |= u64(1) << (own_row % 64)

  // No team passes one whose old score is lower by more than `most_gain`, apart from the runner's
  // own. So a stretch ends at such a gap, once it has reached that team's new score.
  @changes.clear()
  var end: Size = 0
  before = standings.scores[..]
  for number in 0..@suspects.size {
    var bits = @suspects[number]
    while bits != 0 {
      var start = number * 64 + masks.first_set_bit(bits)
      bits = masks.clear_first_set_bit(bits)
      if start < end { continue }

      while start > end and before[start] - before[start - 1] <= most_gain { start -= 1 }
      var reach = before[start]
      end = start
      while end < before.size and before[end] - most_gain <= reach {
        reach = max(reach, max(before[end], @scores[end]))
        end += 1
      }

      @rerank(standings, removal, start, end)
      for row in start..end {
        after = if @scores[row] == no_score { none } else { some(@marks[row]) }
        change = Change { team: standings.teams[row], before: standings.marks[row], after }
        if change.moves_team() { @changes.push(change) }
      }
    }
  }
}

// Works out every row's new score, and returns the most that any can have dropped by.
fn Reranker.rescore(edit self, standings: Standings, removal: Removal, own_row: Size) -> Int {
  spec rows = standings.rows()
  proved require @rules == standings.division.rules,
    own_row < rows.size,
    removal.is_of(rows[own_row], @rules)
  claim are_scores(@scores, weakened(rows, own_row, removal.nth), @rules)
  claim are_near(standings.scores, @scores, own_row, result)

  spec count = rows.size
  scorers = @rules.scorers
  @scores.clear()
  @scores.extend(standings.scores)
  placed = @rules.placed(removal.before).size
  if removal.leaves_short and scorers > few_scorers {
    standings.search_up(edit @scores, removal.before, scorers)
  } else if removal.leaves_short {
    for done, gone in removal.before {
      invariant @scores.size == count
      invariant every row in 0..count {
        @scores[row]
          == standings.scores[row] - pairs_of(removal.before[..done], rows[row][..scorers])
      }

      standings.move_up(edit @scores, gone, Position.max_value())
      prove every row in 0..count {
        @scores[row]
          == standings.scores[row] - pairs_of(removal.before[..done + 1], rows[row][..scorers])
      } by {
        adds_gone(removal.before, done, rows[row][..scorers])
      }
    }
  } else if removal.nth < placed {
    added = removal.before.get(placed) else Position.max_value()
    standings.move_up(edit @scores, removal.before[removal.nth], added)
  }

  prove @scores.size == count and every row in 0..count {
    @scores[row] == standings.scores[row] - gain_of(rows[row][..scorers], removal, @rules)
  }

  prove every row in 0..count {
    if row != own_row {
      @scores[row] == score_in(weakened(rows, own_row, removal.nth), @rules, row)
        and 0
          <= standings.scores[row] - @scores[row]
          <= if removal.leaves_short { scorers * scorers } else { scorers }
    }
  } by {
    gain_is_right(rows, @rules, own_row, removal, row)
  }

  @scores[own_row] = own_score(standings, removal, own_row, scorers)
  if removal.leaves_short { scorers * scorers } else { scorers }
}

// Up to this many, a pass for each runner of a short team is faster than a search for each scorer.
const few_scorers = 16

// Takes a point off for each pair of a scorer and a runner ahead who's `gone`.
fn Standings.search_up(self, edit scores: [Int], gone: [Position], scorers: Scorers) {
  spec rows = @rows()
  proved require scores.size == rows.size, is_in_order(gone), scorers == @division.rules.scorers
  claim every row in 0..rows.size {
    scores[row] == (old scores)[row] - pairs_of(gone, rows[row][..scorers])
  }

  column_size = scores.size.round_up(lanes)
  for nth in 0..scorers {
    invariant every row in 0..rows.size {
      scores[row] == (old scores)[row] - pairs_of(gone, rows[row][..nth])
    }

    for row in 0..scores.size {
      invariant every other in 0..rows.size {
        scores[other] == (old scores)[other] - pairs_of(gone, rows[other][..nth + Int(other < row)])
      }

      scorer = @scorers[nth * column_size + row]
      prove scorer == rows[row][nth]
      proof rulebook.ahead_come_first(gone, scorer)
      scores[row] -= gone.partition_point(position => position < scorer)
    }
  }
}

// Takes a point off for each scorer between the runner who's `gone` and the one who's `added`.
fn Standings.move_up(self, edit scores: [Int], gone: Position, added: Position) {
  spec rows = @rows()
  spec scorers = @division.rules.scorers
  proved require scores.size == rows.size
  claim every row in 0..rows.size {
    scores[row] == (old scores)[row] - count_between(rows[row][..scorers], gone, added)
  }

  subtract_gains(edit scores, @scorers, gone, added)
  prove every row in 0..rows.size {
    scores[row] == (old scores)[row] - count_between(rows[row][..scorers], gone, added)
  } by {
    reads_columns(@scorers, rows, scorers, row, 0, gone, added)
  }
}

simd fn subtract_gains(edit scores: [Int], scorers: [Position], gone: Position, added: Position) {
  spec step = column_size_of(scores.size)
  proved require scorers.size % 16 == 0
  claim every row in 0..scores.size {
    scores[row] == (old scores)[row] - column_gains(scorers, row, step, gone, added)
  }

  column_size = scores.size.round_up(lanes)
  for block in 0..column_size / lanes {
    invariant every row in 0..scores.size {
      scores[row]
        == (old scores)[row]
          - if row < block * 16 { column_gains(scorers, row, step, gone, added) } else { 0 }
    }

    start = block * lanes
    var gains = [u32(0); lanes], at = start
    while at + lanes <= scorers.size {
      invariant at >= 0 and at % 16 == 0 and every k in 0..16 {
        gains[k] + column_gains(scorers, at + k, step, gone, added)
          == column_gains(scorers, start + k, step, gone, added)
      }

      for k in 0..lanes {
        gains[k] += u32(Int((gone < scorers[at + k]) & (scorers[at + k] < added)))
      }

      at += column_size
    }

    spec before = scores
    for k in 0..min(lanes, scores.size - start) {
      invariant every row in 0..scores.size {
        scores[row]
          == before[row] - if start <= row < start + k { Int(gains[row - start]) } else { 0 }
      }

      scores[start + k] -= gains[k]
    }
  }
}

fn own_score(standings: Standings, removal: Removal, row: Size, scorers: Scorers) -> Int {
  spec rows = standings.rows()
  spec rules = standings.division.rules
  proved require scorers == rules.scorers, row < rows.size, removal.is_of(rows[row], rules)
  claim result == score_in(weakened(rows, row, removal.nth), rules, row)
    and result >= standings.scores[row]
  claim rows[row].size == scorers or result < no_score

  proof disqualification.removal_is_alike(removal, rows[row], rules)
  if removal.leaves_short { return no_score }

  proof own_team_loses(rows, rules, row, removal.nth)
  score = standings.scores[row]
  if removal.nth >= scorers { return score }

  // The next runner scores in place of the one who's gone, and each later scorer moves up.
  (gone, next) = (removal.before[removal.nth], removal.before[scorers])
  score
    + standings.placed_ahead_of(next)
    - standings.placed_ahead_of(gone)
    - (scorers - removal.nth)
}

fn Standings.placed_ahead_of(self, position: Position) -> Int {
  claim result == ahead_of(all_placed(@rows(), @division.rules), position)

  proof unfold is_placed_list(@placed, @rows(), @division.rules)
  @placed.partition_point(other => other < position)
}

simd fn find_suspects(before: [Int], after: [Int], edit suspects: List<u64>) {
  require before.size == after.size

  suspects.clear()
  var start: Size = 0
  while start + 64 < before.size {
    (was, now) = (before[start..start + 65], after[start..start + 65])
    suspects.push(masks.bitmask_x64(k => (was[k] == was[k + 1]) | (now[k] >= now[k + 1])))
    start += 64
  }

  var bits: u64 = 0
  for row in start..before.size - 1 {
    is_suspect = (before[row] == before[row + 1]) | (after[row] >= after[row + 1])
    bits |= u64(Int(is_suspect)) << (row - start)
  }

  suspects.push(bits)
}

// Sets the new marks of the rows in `start..end`, which no other team passes or ties.
fn Reranker.rerank(edit self, standings: Standings, removal: Removal, start: Size, end: Size) {
  @marks.grow_to(end, Mark { rank: 0, is_tied: false, score: 0 })
  @order.grow_to(end, 0)

  // The rows are nearly in order already, which suits an insertion sort.
  for row in start..end {
    var at = row
    while at > start and @scores[@order[at - 1]] > @scores[row] {
      @order[at] = @order[at - 1]
      at -= 1
    }

    @order[at] = row
  }

  var first = start
  while first < end {
    score = @scores[@order[first]]
    var after = first + 1
    while after < end and @scores[@order[after]] == score { after += 1 }
    @marks[@order[first]] = Mark { rank: u32(first + 1), is_tied: false, score }
    if after > first + 1 { @split_tie(standings, removal, first, after) }
    first = after
  }
}

// Ranks the teams in `order[first..after]`, which have equal scores.
fn Reranker.split_tie(edit self, standings: Standings, removal: Removal, first: Size, after: Size) {
  (score, scorers) = (@scores[@order[first]], @rules.scorers)
  if @order[first..after] is [a, b] {
    standing = ranking.break_tie(
      removal.finishers_after(standings.teams[a], @finishers),
      removal.finishers_after(standings.teams[b], @finishers),
      scorers,
      @tie_breaks,
    )

    is_tied = standing is :level
    @marks[a] = Mark { rank: u32(first + 1 + Int(standing is :behind)), is_tied, score }
    @marks[b] = Mark { rank: u32(first + 1 + Int(standing is :ahead)), is_tied, score }
    return
  }

  // Positions stand in for places, since the tie-breaks only need their order.
  complete = @order[first..after].map(row => {
    finishers = removal.finishers_after(standings.teams[row], @finishers)
    places = finishers[..scorers].map(position => Int(position))
    Tally { team: standings.teams[row], score, places, next_runner: finishers.get(scorers) }
  })

  ranks = ranking.rank(complete, scorers, @tie_breaks)
  for index, mark in disqualification.marks(Outcome { complete, ranks, short: [] }) {
    @marks[@order[first + index]] = Mark { ..mark, rank: u32(first) + mark.rank }
  }
}
