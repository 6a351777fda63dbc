// Finds who would move in a division without one runner. It starts from the division's result, and
// only ranks again the stretches of the table that could have changed.
part proofs/standings

import masks
import ./contests { DivisionInputs, Outcome }
import ./disqualification { Change, Mark, Removal, are_moves, decide_alike, moves, shown }
import ./entries { has_no_repeats }
import ./ranking { TieBreak }
import ./rulebook {
  Result, ahead_of, all_placed, are_apart, card_in, complete_of, is_field, is_in_order, pairs_of,
  placed_of, places_in, result_in, result_in_tie, results_in, team_at,
}
import ./scoring { Position, Rules, Scorers, Tally, TeamId, Teams }

const lanes = 16  // Each column of scorers is padded to a multiple of this.

// A division's complete teams. Each has a *row*, best first.
pub type Standings {
  teams: List<TeamId>,
  marks: List<Mark>,
  scores: List<Int>,
  scorers: List<Position>,  // Every row's first scorer, then every row's second, and so on.
  placed: List<Position>,   // Everyone who takes a place, in order.
  pub readonly division: ProofOnly<DivisionInputs>,
}
  claim has_no_repeats(@division.entrants)
    and is_field(@division.finishers.field(@division.entrants))
  claim are_complete_teams(@teams, @division.finishers, @division.entrants, @division.rules)
  claim are_rows(@division.finishers.field(@teams), @division.rules) and has_no_repeats(@teams)
  claim are_marks(@marks, @division.finishers.field(@teams), @division.rules, @division.tie_breaks)
  claim are_scores(@scores, @division.finishers.field(@teams), @division.rules)
    and never_falls(@scores)
  claim are_columns(@scorers, @division.finishers.field(@teams), @division.rules.scorers)
  claim is_placed_list(@placed, @division.finishers.field(@teams), @division.rules)

spec fn Standings.rows(self) -> [[Position]] { @division.finishers.field(@teams) }

spec fn are_marks(
  marks: [Mark],
  field: [[Position]],
  rules: Rules,
  tie_breaks: [TieBreak],
) -> Bool {
  marks.size == field.size and every row, team in field {
    shown(marks[row]) == result_in(field, rules, tie_breaks, team)
  }
}

pub fn Standings.new(
  outcome: Outcome,
  teams: Teams,
  entrants: [TeamId],
  rules: Rules,
  tie_breaks: [TieBreak],
) -> Standings {
  spec field = teams.field(entrants)
  require outcome.complete.all(tally => tally.score < no_score)
  proved require outcome.is_of(teams, entrants, rules, tie_breaks),
    is_field(field),
    has_no_repeats(entrants)
  proved require every team in field, position in team { position < 0xffff_ffff }
  claim result.division == DivisionInputs { finishers: teams, entrants, rules, tie_breaks }

  (order, marks) = (outcome.best_first(), disqualification.marks(outcome))
  ids = order.map(index => outcome.complete[index].team)
  spec rows = teams.field(ids)
  spec listed = teams.field(outcome.teams())
  proof {
    sorts_rows(outcome, order, ids, teams, entrants, rules, tie_breaks)
    has_same_teams(ids, teams, entrants, rules)
    has_same_teams(outcome.teams(), teams, entrants, rules)
    prove every row in 0..ids.size { field.has(rows[row]) } by {
      prove field[entrants.find(ids[row]) else 0] == rows[row]
    }

    prove are_rows(rows, rules)
    prove every i, tally in outcome.complete {
      tally.places == places_in(listed, rules, listed[i])
    } by {
      rulebook.same_card(listed, field, rules, listed[i])
    }
  }

  placed = list_placed(outcome.complete, teams, proof_only(rules))
  proof { reorders_placed(placed, field, rows, rules) }

  Standings {
    marks: order.map(index => marks[index]),
    scores: order.map(index => outcome.complete[index].score),
    scorers: list_scorers(ids, teams, rules.scorers),
    teams: ids,
    placed,
    division: proof_only(DivisionInputs { finishers: teams, entrants, rules, tie_breaks }),
  }
}

fn list_scorers(ids: [TeamId], teams: Teams, scorers: Scorers) -> List<Position> {
  spec field = teams.field(ids)
  claim are_columns(result, field, scorers)

  column_size = ids.size.round_up(lanes)
  var columns = List.filled(column_size * scorers, Position(0))
  for row, team in ids {
    for nth, position in teams.finishers(team)[..scorers] {
      invariant columns.size == column_size * scorers
        and is_in_columns(columns, column_size, row, field[row], nth)
      invariant every other in 0..row {
        is_in_columns(columns, column_size, other, field[other], scorers)
      }

      columns[nth * column_size + row] = position
    }
  }

  columns
}

fn list_placed(tallies: [Tally], teams: Teams, rules: ProofOnly<Rules>) -> List<Position> {
  spec field = teams.field(tallies.map(tally => tally.team))
  proved require is_field(field),
    every i, tally in tallies { tally.places == places_in(field, rules, field[i]) }
  claim is_placed_list(result, field, rules)

  spec everyone = all_placed(field, rules)
  proof {
    counts_placed(tallies, field, rules)
    rulebook.places_are_consecutive(field, rules)
  }

  var placed = List.filled(tallies.sum(tally => tally.places.size), Position(0))
  for index, tally in tallies {
    spec own = placed_of(field[index], rules)
    proof rulebook.placed_in_field(field, rules, field[index])
    for nth, place in tally.places {
      invariant every position in all_placed(field[..index], rules) {
        is_in_place(placed, everyone, position)
      }

      invariant every i in 0..nth { is_in_place(placed, everyone, own[i]) }

      prove everyone.has(own[nth]) and place == 1 + ahead_of(everyone, own[nth])
      placed[place - 1] = teams.finishers(tally.team)[nth]
    }
  }

  proof fills_placed(placed, field, rules)
  placed
}

const no_score = Int.max_value()

// Holds the rules, and lists that are used again for each runner.
pub type Reranker {
  finishers: read Teams,
  rules: Rules,
  tie_breaks: [TieBreak],
  scores: List<Int> = [],    // Each row's new score.
  suspects: List<u64> = [],  // A bit for each row that may not be strictly ahead of the next.
  order: List<Size> = [],    // The rows of one stretch, by their new scores.
  marks: List<Mark> = [],    // The new marks of one stretch.
  changes: List<Change> = [],
}

pub spec fn Reranker.is_for(self, finishers: Teams, rules: Rules, tie_breaks: [TieBreak]) -> Bool {
  @finishers == finishers and @rules == rules and @tie_breaks == tie_breaks
}

pub fn Reranker.new(finishers: Teams, rules: Rules, tie_breaks: [TieBreak]) -> Reranker {
  Reranker { finishers, rules, tie_breaks }
}

// Lists the teams whose ranks would change, in their order before the disqualification.
pub fn Reranker.moves(edit self, standings: Standings, removal: Removal) -> edit [Change] {
  @find_moves(standings, removal)
  @changes[..]
}

fn Reranker.find_moves(edit self, standings: Standings, removal: Removal) {
  spec division = standings.division
  proved require @is_for(
    standings.division.finishers, standings.division.rules, standings.division.tie_breaks,
  )
  proved require removal.is_of(@finishers.runners(removal.team), @rules)
  claim are_moves(
    @changes,
    division.entrants,
    division.results(),
    division.results_without(removal.team, removal.nth),
    division.entrants.size,
  )

  own_row = standings.teams.find(removal.team) else panic("a team with a decider is complete")
  most_gain = @rescore(standings, removal, own_row)
  find_suspects(standings.scores, @scores, edit @suspects)
  flag(edit @suspects, own_row)

  spec left = weakened(standings.rows(), own_row, removal.nth)
  spec was = results_in(standings.rows(), division.rules, division.tie_breaks)
  spec now = results_in(left, division.rules, division.tie_breaks)
  proof disqualification.removal_is_alike(removal, standings.rows()[own_row], @rules)

  @changes.clear()
  var end: Size = 0
  before = standings.scores[..]
  for number in 0..@suspects.size {
    invariant is_cut(before, @scores, end) and are_moves(@changes, standings.teams, was, now, end)
    invariant every row in end..number * 64 { not is_flagged(@suspects, row) }

    var bits = @suspects[number]
    while bits != 0 {
      invariant is_cut(before, @scores, end) and are_moves(@changes, standings.teams, was, now, end)
      invariant every row in end..number * 64 + 64 {
        not is_flagged(@suspects, row) or (row >= number * 64 and has_bit(bits, row - number * 64))
      }

      suspect = number * 64 + masks.first_set_bit(bits)
      bits = masks.clear_first_set_bit(bits)
      if suspect < end { continue }

      prove every row in end..suspect { not is_flagged(@suspects, row) }
      (start, stop) = stretch_around(before, @scores, suspect, end, most_gain, proof_only(own_row))
      proof skips_quiet_rows(standings, @changes, @scores, left, own_row, end, start)
      @rerank(standings, removal, start, stop, proof_only(left))
      @add_moves(standings, start, stop, proof_only(left))
      end = stop
    }
  }

  proof {
    skips_quiet_rows(standings, @changes, @scores, left, own_row, end, before.size)
    covers_division(standings, @changes, own_row, removal.nth)
  }
}

inline fn flag(edit suspects: [u64], row: Size) {
  claim is_flagged(suspects, row) and every other in 0..suspects.size * 64 {
    is_flagged(suspects, other) or not is_flagged(old suspects, other)
  }

  suspects[row / 64] |= u64(1) << (row % 64)
}

// No team passes one whose old score is lower by more than `most_gain`, apart from the runner's
// own. So a stretch ends at such a gap, once it has reached that team's new score.
inline fn stretch_around(
  before: [Int],
  after: [Int],
  suspect: Size,
  last_end: Size,
  most_gain: Int,
  own_row: ProofOnly<Size>,
) -> (Size, Size) {
  proved require are_near(before, after, own_row, most_gain), is_cut(before, after, last_end)
  proved require last_end <= suspect, not (last_end <= own_row < suspect)
  claim last_end <= result.0 <= suspect and suspect < result.1
  claim is_cut(before, after, result.0) and is_cut(before, after, result.1)

  var start = suspect
  while start > last_end and before[start] - before[start - 1] <= most_gain {
    // These gaps are small, so the next loop gets past the suspect.
    invariant every row in start + 1..suspect + 1 { before[row] - before[row - 1] <= most_gain }

    start -= 1
  }

  var reach = before[start], end = start
  while end < before.size and before[end] - most_gain <= reach {
    invariant every row in start..end { before[row] <= reach and after[row] <= reach }

    reach = max(reach, max(before[end], after[end]))
    end += 1
  }

  (start, end)
}

inline fn Reranker.add_moves(
  edit self,
  standings: Standings,
  start: Size,
  end: Size,
  left: ProofOnly<List<List<Position>>>,
) {
  spec rules = standings.division.rules
  spec tie_breaks = standings.division.tie_breaks
  spec was = results_in(standings.rows(), rules, tie_breaks)
  spec now = results_in(left, rules, tie_breaks)
  proved require are_scores(@scores, left, rules),
    start <= end <= left.size,
    are_moves(@changes, standings.teams, was, now, start)
  proved require every row in start..end { has_mark(@marks, left, rules, tie_breaks, row) }
  claim are_moves(@changes, standings.teams, was, now, end)

  for row in start..end {
    invariant are_moves(@changes, standings.teams, was, now, row)

    after = if @scores[row] == no_score { none } else { some(@marks[row]) }
    change = Change { team: standings.teams[row], before: standings.marks[row], after }
    proof unfold has_mark(@marks, left, rules, tie_breaks, row)
    if change.moves_team() { @changes.push(change) }
  }
}

// Works out every row's new score, and returns the most that any can have dropped by.
fn Reranker.rescore(edit self, standings: Standings, removal: Removal, own_row: Size) -> Int {
  spec rows = standings.rows()
  proved require @rules == standings.division.rules,
    own_row < rows.size,
    removal.is_of(rows[own_row], @rules)
  claim are_scores(@scores, weakened(rows, own_row, removal.nth), @rules)
  claim are_near(standings.scores, @scores, own_row, result)

  spec count = rows.size
  scorers = @rules.scorers
  @scores.clear()
  @scores.extend(standings.scores)
  placed = @rules.placed(removal.before).size
  if removal.leaves_short and scorers > few_scorers {
    standings.search_up(edit @scores, removal.before, scorers)
  } else if removal.leaves_short {
    for done, gone in removal.before {
      standings.move_up(edit @scores, gone, Position.max_value())
      prove every row in 0..count {
        @scores[row]
          == standings.scores[row] - pairs_of(removal.before[..done + 1], rows[row][..scorers])
      } by {
        adds_gone(removal.before, done, rows[row][..scorers])
      }
    }
  } else if removal.nth < placed {
    added = removal.before.get(placed) else Position.max_value()
    standings.move_up(edit @scores, removal.before[removal.nth], added)
  }

  prove every row in 0..count {
    if row != own_row {
      @scores[row] == score_in(weakened(rows, own_row, removal.nth), @rules, row)
        and 0
          <= standings.scores[row] - @scores[row]
          <= if removal.leaves_short { scorers * scorers } else { scorers }
    }
  } by {
    gain_is_right(rows, @rules, own_row, removal, row)
  }

  @scores[own_row] = own_score(standings, removal, own_row, scorers)
  if removal.leaves_short { scorers * scorers } else { scorers }
}

// Up to this many, a pass for each runner of a short team is faster than a search for each scorer.
const few_scorers = 16

// Takes a point off for each pair of a scorer and a runner ahead who's `gone`.
fn Standings.search_up(self, edit scores: [Int], gone: [Position], scorers: Scorers) {
  spec rows = @rows()
  proved require scores.size == rows.size, is_in_order(gone), scorers == @division.rules.scorers
  claim every row in 0..rows.size {
    scores[row] == (old scores)[row] - pairs_of(gone, rows[row][..scorers])
  }

  column_size = scores.size.round_up(lanes)
  for nth in 0..scorers {
    invariant every row in 0..rows.size {
      scores[row] == (old scores)[row] - pairs_of(gone, rows[row][..nth])
    }

    for row in 0..scores.size {
      invariant every other in 0..rows.size {
        scores[other] == (old scores)[other] - pairs_of(gone, rows[other][..nth + Int(other < row)])
      }

      scorer = @scorers[nth * column_size + row]
      prove scorer == rows[row][nth]
      proof rulebook.ahead_come_first(gone, scorer)
      scores[row] -= gone.partition_point(position => position < scorer)
    }
  }
}

// Takes a point off for each scorer between the runner who's `gone` and the one who's `added`.
fn Standings.move_up(self, edit scores: [Int], gone: Position, added: Position) {
  spec rows = @rows()
  spec scorers = @division.rules.scorers
  proved require scores.size == rows.size
  claim every row in 0..rows.size {
    scores[row] == (old scores)[row] - count_between(rows[row][..scorers], gone, added)
  }

  subtract_gains(edit scores, @scorers, gone, added)
  prove every row in 0..rows.size {
    scores[row] == (old scores)[row] - count_between(rows[row][..scorers], gone, added)
  } by {
    reads_columns(@scorers, rows, scorers, row, 0, gone, added)
  }
}

simd fn subtract_gains(edit scores: [Int], scorers: [Position], gone: Position, added: Position) {
  spec step = column_size_of(scores.size)
  proved require scorers.size % 16 == 0
  claim every row in 0..scores.size {
    scores[row] == (old scores)[row] - column_gains(scorers, row, step, gone, added)
  }

  column_size = scores.size.round_up(lanes)
  for block in 0..column_size / lanes {
    invariant every row in 0..scores.size {
      scores[row]
        == (old scores)[row]
          - if row < block * 16 { column_gains(scorers, row, step, gone, added) } else { 0 }
    }

    start = block * lanes
    var gains = [u32(0); lanes], at = start
    while at + lanes <= scorers.size {
      invariant at >= 0 and at % 16 == 0 and every k in 0..16 {
        gains[k] + column_gains(scorers, at + k, step, gone, added)
          == column_gains(scorers, start + k, step, gone, added)
      }

      for k in 0..lanes {
        gains[k] += u32(Int((gone < scorers[at + k]) & (scorers[at + k] < added)))
      }

      at += column_size
    }

    for k in 0..min(lanes, scores.size - start) { scores[start + k] -= gains[k] }
  }
}

fn own_score(standings: Standings, removal: Removal, row: Size, scorers: Scorers) -> Int {
  spec rows = standings.rows()
  spec rules = standings.division.rules
  proved require scorers == rules.scorers, row < rows.size, removal.is_of(rows[row], rules)
  claim result == score_in(weakened(rows, row, removal.nth), rules, row)
    and result >= standings.scores[row]
  claim rows[row].size == scorers or result < no_score

  if removal.leaves_short { return no_score }

  proof own_team_loses(rows, rules, row, removal.nth)
  score = standings.scores[row]
  if removal.nth >= scorers { return score }

  // The next runner scores in place of the one who's gone, and each later scorer moves up.
  (gone, next) = (removal.before[removal.nth], removal.before[scorers])
  score
    + standings.placed_ahead_of(next)
    - standings.placed_ahead_of(gone)
    - (scorers - removal.nth)
}

fn Standings.placed_ahead_of(self, position: Position) -> Int {
  claim result == ahead_of(all_placed(@rows(), @division.rules), position)

  @placed.partition_point(other => other < position)
}

simd fn find_suspects(before: [Int], after: [Int], edit suspects: List<u64>) {
  require before.size == after.size
  claim before.size <= suspects.size * 64
  claim every row in 0..before.size {
    is_flagged(suspects, row) or not is_suspect(before, after, row)
  }

  suspects.clear()
  var start: Size = 0
  while start + 64 < before.size {
    invariant start == suspects.size * 64
    invariant every row in 0..start {
      is_flagged(suspects, row) or not is_suspect(before, after, row)
    }

    (was, now) = (before[start..start + 65], after[start..start + 65])
    suspects.push(masks.bitmask_x64(k => (was[k] == was[k + 1]) | (now[k] >= now[k + 1])))
    start += 64
  }

  var bits: u64 = 0
  for row in start..before.size - 1 {
    invariant every k in 0..row - start {
      has_bit(bits, k) or not is_suspect(before, after, start + k)
    }

    may_move = (before[row] == before[row + 1]) | (after[row] >= after[row + 1])
    bits |= u64(Int(may_move)) << (row - start)
  }

  suspects.push(bits)
}

// Sets the new marks of the rows in `start..end`, which no other team passes or ties.
fn Reranker.rerank(
  edit self,
  standings: Standings,
  removal: Removal,
  start: Size,
  end: Size,
  left: ProofOnly<List<List<Position>>>,
) {
  proved require @is_rescored(standings, removal, left), start <= end
  proved require is_cut(standings.scores, @scores, start), is_cut(standings.scores, @scores, end)
  claim every row in start..end { has_mark(@marks, left, @rules, @tie_breaks, row) }

  @marks.grow_to(end, Mark { rank: 0, is_tied: false, score: 0 })
  @order.grow_to(end, 0)
  sort_stretch(edit @order, @scores, start, end)
  proof stretch_has_its_rows(@order, @scores, start, end)

  spec order = @order
  var first = start
  while first < end {
    invariant first == start or first == end or @scores[order[first - 1]] < @scores[order[first]]
    invariant every i in start..first { has_mark(@marks, left, @rules, @tie_breaks, order[i]) }

    score = @scores[@order[first]]
    var after = first + 1
    while after < end and @scores[@order[after]] == score {
      invariant first < after <= end and every i in first..after { @scores[order[i]] == score }

      after += 1
    }

    spec earlier = @marks
    @marks[@order[first]] = Mark { rank: u32(first + 1), is_tied: false, score }
    if after > first + 1 { @split_tie(standings, removal, first, after, left) }
    prove every i in first..after { has_mark(@marks, left, @rules, @tie_breaks, order[i]) } by {
      if score < no_score {
        settles_group(
          left, @scores, standings.scores, order, @rules, @tie_breaks, start, first, after, end, i,
        )
        if after == first + 1 {
          rulebook.tie_of_one(left[order[first]], first, score, @rules.scorers, @tie_breaks)
        }
      }
    }

    prove every i in start..first { has_mark(@marks, left, @rules, @tie_breaks, order[i]) } by {
      unfold has_mark(@marks, left, @rules, @tie_breaks, order[i])
      unfold has_mark(earlier, left, @rules, @tie_breaks, order[i])
    }

    first = after
  }
}

// The rows are nearly in order already, which suits an insertion sort.
inline fn sort_stretch(edit order: [Size], scores: [Int], start: Size, end: Size) {
  proved require start <= end <= order.size
  claim is_sorted_stretch(order, scores, start, end)

  for row in start..end {
    spec before = order
    var at = row
    while at > start and scores[order[at - 1]] > scores[row] {
      order[at] = order[at - 1]
      at -= 1
    }

    order[at] = row
    proof inserts_row(before, order, scores, start, at, row)
  }
}

// Ranks the teams in `order[first..after]`, which have equal scores.
fn Reranker.split_tie(
  edit self,
  standings: Standings,
  removal: Removal,
  first: Size,
  after: Size,
  left: ProofOnly<List<List<Position>>>,
) {
  proved require @is_rescored(standings, removal, left), first < after <= @order.size
  proved require every i in first..after {
    @order[i] < left.size and @scores[@order[i]] == @scores[@order[first]]
  }

  proved require every j in first..after, i in first..j { @order[i] != @order[j] }
  claim @marks.size == old @marks.size
  claim every row in 0..@marks.size {
    @marks[row] == (old @marks)[row] or any i in first..after { @order[i] == row }
  }

  claim every i in first..after {
    @order[i] < @marks.size
      and (@scores[@order[i]] == no_score
        or shown(@marks[@order[i]]) == result_in_tie(
          teams_of(left, @order[first..after]),
          first,
          @scores[@order[i]],
          @rules.scorers,
          @tie_breaks,
          left[@order[i]],
        ))
  }

  (score, scorers) = (@scores[@order[first]], @rules.scorers)
  spec tied = teams_of(left, @order[first..after])
  if @order[first..after] is [a, b] {
    one = removal.finishers_after(standings.teams[a], @finishers)
    other = removal.finishers_after(standings.teams[b], @finishers)
    standing = ranking.break_tie(one, other, scorers, @tie_breaks)
    proof if score != no_score {
      prove a == @order[first] and b == @order[first + 1] and tied == [left[a], left[b]]
      disqualification.alike_teams(one, left[a], @rules)
      disqualification.alike_teams(other, left[b], @rules)
      disqualification.same_positions(one, left[a], @rules, 0)
      disqualification.same_positions(other, left[b], @rules, 0)
      rulebook.tie_of_two(left[a], left[b], first, score, scorers, @tie_breaks)
    }

    is_tied = standing is :level
    @marks[a] = Mark { rank: u32(first + 1 + Int(standing is :behind)), is_tied, score }
    @marks[b] = Mark { rank: u32(first + 1 + Int(standing is :ahead)), is_tied, score }
    return
  }

  teams = @order[first..after].map(row => standings.teams[row])
  marks = rank_tie(teams, removal, @finishers, score, @rules, @tie_breaks, proof_only(tied))
  for index, mark in marks {
    invariant @marks.size == old @marks.size
    invariant every row in 0..@marks.size {
      @marks[row] == (old @marks)[row] or any i in first..after { @order[i] == row }
    }

    invariant every i in first..first + index {
      @order[i] < @marks.size
        and @marks[@order[i]].rank == first + marks[i - first].rank
        and @marks[@order[i]].score == marks[i - first].score
        and @marks[@order[i]].is_tied == marks[i - first].is_tied
    }

    @marks[@order[first + index]] = Mark { ..mark, rank: u32(first) + mark.rank }
  }

  prove every i in first..after { tied[i - first] == left[@order[i]] }
}

// Ranks teams that have one score. Positions stand in for places, since the tie-breaks only need
// their order.
fn rank_tie(
  teams: [TeamId],
  removal: Removal,
  finishers: Teams,
  score: Int,
  rules: Rules,
  tie_breaks: [TieBreak],
  tied: ProofOnly<List<List<Position>>>,
) -> List<Mark> {
  proved require tied.size == teams.size,
    every i, team in teams {
      decide_alike(
        if team == removal.team { removal.after } else { finishers.runners(team) },
        tied[i],
        rules,
      )
    }

  claim result.size == teams.size
  claim every i, mark in result {
    shown(mark) == result_in_tie(tied, 0, score, rules.scorers, tie_breaks, tied[i])
  }

  spec cards = rulebook.as_positions(tied, rules.scorers, score)
  var complete = List<Tally>()
  complete.reserve_exact(teams.size)
  for index, team in teams {
    invariant complete.size == index and ranking.have_scorers(complete, rules.scorers)
    invariant every i in 0..index { ranking.cards_of(complete, rules.scorers)[i] == cards[i] }

    runners = removal.finishers_after(team, finishers)
    places = runners[..rules.scorers].map(position => Int(position))
    complete.push(Tally { team, score, places, next_runner: runners.get(rules.scorers) })
  }

  prove ranking.cards_of(complete, rules.scorers) == cards
  ranks = ranking.rank(complete, rules.scorers, tie_breaks)
  outcome = Outcome { complete, ranks, short: [] }
  disqualification.marks(outcome)
}
