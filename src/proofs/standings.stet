part of standings

// Laying out a division.

// Whole teams, each short of the last position that a u32 has.
spec fn are_rows(field: [[Position]], rules: Rules) -> Bool {
  is_field(field) and every team in field {
    team.size >= rules.scorers and every position in team { position < 0xffff_ffff }
  }
}

spec fn column_size_of(count: Int) -> Int { (count + 15) / 16 * 16 }

spec fn is_in_columns(
  columns: [Position],
  size: Int,
  row: Int,
  team: [Position],
  count: Int,
) -> Bool {
  count <= team.size and every nth in 0..count { columns.get(nth * size + row) == team[nth] }
}

spec fn are_columns(columns: [Position], field: [[Position]], scorers: Int) -> Bool {
  columns.size == column_size_of(field.size) * scorers and every row, team in field {
    is_in_columns(columns, column_size_of(field.size), row, team, scorers)
  }
}

// A binary search of `placed` counts the runners who are ahead in the contest.
spec fn is_placed_list(placed: [Position], field: [[Position]], rules: Rules) -> Bool {
  opaque
  every index in 0..placed.size + 1, position: Position {
    (index < placed.size and placed[index] < position)
      == (index < ahead_of(all_placed(field, rules), position))
  }
}

spec fn is_in_place(placed: [Position], everyone: [Position], position: Position) -> Bool {
  placed.get(ahead_of(everyone, position)) == position
}

proof fn fills_placed(placed: [Position], field: [[Position]], rules: Rules) {
  spec everyone = all_placed(field, rules)

  require is_field(field),
    placed.size == everyone.size,
    every position in everyone { is_in_place(placed, everyone, position) }

  claim is_placed_list(placed, field, rules)

  rulebook.nobody_is_placed_twice(field, rules)
  prove every index in 0..placed.size, position: Position {
    (placed[index] < position) == (index < ahead_of(everyone, position))
  } by {
    rulebook.finds_nth_runner(everyone, index, 1 << 32)
  }
}

proof fn counts_placed(tallies: [Tally], field: [[Position]], rules: Rules) {
  require tallies.size == field.size,
    every i in 0..field.size { tallies[i].places.size == placed_of(field[i], rules).size }
  decreases field.size
  claim tallies.sum(tally => tally.places.size) == all_placed(field, rules).size

  if field.size > 0 {
    counts_placed(tallies[..field.size - 1], field[..field.size - 1], rules)
  }
}

proof fn reorders_placed(placed: [Position], a: [[Position]], b: [[Position]], rules: Rules) {
  require is_placed_list(placed, a, rules),
    is_permutation(complete_of(a, rules), complete_of(b, rules))
  claim is_placed_list(placed, b, rules)

  prove every position: Position {
    ahead_of(all_placed(a, rules), position) == ahead_of(all_placed(b, rules), position)
  } by {
    rulebook.same_places(a, b, rules, position)
  }
}

// `ids` are the complete teams among the entrants, in any order.
spec fn are_complete_teams(ids: [TeamId], teams: Teams, entrants: [TeamId], rules: Rules) -> Bool {
  is_permutation(ids, entrants.filter(team => teams.runners(team).size >= rules.scorers))
}

proof fn has_same_teams(ids: [TeamId], teams: Teams, entrants: [TeamId], rules: Rules) {
  require are_complete_teams(ids, teams, entrants, rules),
    has_no_repeats(entrants),
    is_field(teams.field(entrants))
  claim is_permutation(
    complete_of(teams.field(ids), rules),
    complete_of(teams.field(entrants), rules),
  )
  claim has_no_repeats(ids) and is_field(teams.field(ids))
  claim every team in ids {
    entrants.has(team) and teams.runners(team).size >= rules.scorers
  }

  spec complete = entrants.filter(team => teams.runners(team).size >= rules.scorers)
  spec (rows, field) = (teams.field(ids), teams.field(entrants))
  prove every team in ids {
    entrants.has(team) and teams.runners(team).size >= rules.scorers
  }

  rulebook.filter_of_map(
    entrants,
    team => teams.runners(team),
    team => team.size >= rules.scorers,
    team => teams.runners(team).size >= rules.scorers,
  )
  prove has_no_repeats(complete)
  prove every j in 0..ids.size, i in 0..j {
    are_apart(rows[i], rows[j]) and is_in_order(rows[i])
  } by {
    spec (a, b) = (entrants.find(ids[i]) else 0, entrants.find(ids[j]) else 0)
    prove are_apart(field[min(a, b)], field[max(a, b)])
  }
}

spec fn never_falls(scores: [Int]) -> Bool {
  every j in 0..scores.size, i in 0..j { scores[i] <= scores[j] }
}

proof fn sorts_rows(
  outcome: Outcome,
  order: [Int],
  ids: [TeamId],
  teams: Teams,
  entrants: [TeamId],
  rules: Rules,
  tie_breaks: [TieBreak],
) {
  require outcome.is_of(teams, entrants, rules, tie_breaks),
    has_no_repeats(entrants),
    is_field(teams.field(entrants))
  require outcome.is_best_first(order),
    ids.size == order.size,
    every row, index in order { ids[row] == outcome.complete[index].team }

  spec rows = teams.field(ids)
  claim are_complete_teams(ids, teams, entrants, rules)
  claim every row, index in order {
    result_in(rows, rules, tie_breaks, rows[row]) == outcome.result_at(index)
  }

  claim every j in 0..order.size, i in 0..j {
    outcome.complete[order[i]].score <= outcome.complete[order[j]].score
  }

  spec listed = outcome.teams()
  permutation_map(order, range_list(0, listed.size), index => listed.get(index) else 0)
  prove ids == order.map(index => listed.get(index) else 0)
    and listed == range_list(0, listed.size).map(index => listed.get(index) else 0)
  has_same_teams(ids, teams, entrants, rules)
  prove every row, index in order {
    result_in(rows, rules, tie_breaks, rows[row]) == outcome.result_at(index)
  } by {
    rulebook.same_result(rows, teams.field(entrants), rules, tie_breaks, rows[row])
  }

  filter_all(rows, team => team.size >= rules.scorers)
  spec cards = rulebook.cards_in(rows, rules)
  prove every j in 0..order.size, i in 0..j {
    outcome.complete[order[i]].score <= outcome.complete[order[j]].score
  } by {
    if cards[j].score < cards[i].score {
      rulebook.lower_score_wins(cards, tie_breaks, cards[j], cards[i])
    }
  }
}

// New scores.

spec fn score_in(field: [[Position]], rules: Rules, row: Int) -> Int {
  if field.get(row) is some(team) and team.size >= rules.scorers {
    card_in(field, rules, team).score
  } else {
    no_score
  }
}

// The field without the `nth` finisher of the team in one row.
spec fn weakened(field: [[Position]], row: Int, nth: Int) -> [[Position]] {
  if field.get(row) is some(team) and 0 <= nth < team.size {
    field.with_item_at(row, team.without(nth))
  } else {
    field
  }
}

spec fn count_between(runners: [Position], low: Int, high: Int) -> Int {
  runners.count(position => low < position < high)
}

// How many of the scorers at `at`, `at + step` and so on are between two positions.
spec fn column_gains(columns: [Position], at: Int, step: Int, low: Int, high: Int) -> Int {
  decreases columns.size - at

  if step <= 0 or at < 0 or at >= columns.size { return 0 }
  Int(low < columns[at] < high) + column_gains(columns, at + step, step, low, high)
}

proof fn reads_columns(
  columns: [Position],
  field: [[Position]],
  scorers: Int,
  row: Int,
  from: Int,
  low: Int,
  high: Int,
) {
  require are_columns(columns, field, scorers),
    0 <= row < field.size,
    0 <= from <= scorers,
    scorers <= field[row].size

  spec size = column_size_of(field.size)

  decreases scorers - from

  claim column_gains(columns, from * size + row, size, low, high)
    == count_between(field[row][from..scorers], low, high)

  if from < scorers {
    reads_columns(columns, field, scorers, row, from + 1, low, high)
  }
}

// Another team gains a point for each place ahead of one of its scorers that's given up.
proof fn others_gain(field: [[Position]], rules: Rules, own: Int, nth: Int, row: Int) {
  require 0 <= own < field.size,
    0 <= nth < field[own].size,
    0 <= row < field.size,
    row != own,
    field[row].size >= rules.scorers

  spec scorers = field[row][..rules.scorers]
  spec lost = pairs_of(placed_of(field[own], rules), scorers)
    - pairs_of(placed_of(field[own].without(nth), rules), scorers)
  claim score_in(weakened(field, own, nth), rules, row) == score_in(field, rules, row) - lost

  spec left = weakened(field, own, nth)
  spec (was, now) = (placed_of(field[own], rules), placed_of(left[own], rules))
  spec (before, after) =
    (card_in(field, rules, field[row]).scorers, card_in(left, rules, field[row]).scorers)
  prove every i in 0..scorers.size {
    after[i] == before[i] - ahead_of(was, scorers[i]) + ahead_of(now, scorers[i])
  } by {
    rulebook.splits_off_team(field, rules, own, scorers[i])
    rulebook.splits_off_team(left, rules, own, scorers[i])
  }
}

// A team that stays complete gives up the places between the runner and whoever joins its placed
// ones.
proof fn loses_places(team: [Position], nth: Int, scorers: [Position], rules: Rules) {
  require is_in_order(team),
    0 <= nth < team.size,
    team.size > rules.scorers,
    are_apart(team, scorers)
  require every position in scorers { position < 0xffff_ffff }

  spec was = placed_of(team, rules)
  spec now = placed_of(team.without(nth), rules)
  spec added = team.get(was.size) else 0xffff_ffff
  claim pairs_of(was, scorers) - pairs_of(now, scorers)
    == if nth < was.size { count_between(scorers, team[nth], added) } else { 0 }

  if nth >= was.size {} else {
    prove now == was.without(nth) + team[was.size..min(was.size + 1, team.size)]
    prove every position in scorers {
      ahead_of(was, position) - ahead_of(now, position) == Int(team[nth] < position < added)
    }
  }
}

proof fn adds_gone(gone: [Position], count: Int, scorers: [Position]) {
  require 0 <= count < gone.size, every position in scorers { position < 0xffff_ffff }
  claim pairs_of(gone[..count + 1], scorers)
    == pairs_of(gone[..count], scorers) + count_between(scorers, gone[count], 0xffff_ffff)
}

proof fn bounds_pairs(opponents: [Position], runners: [Position]) {
  claim 0 <= pairs_of(opponents, runners) <= opponents.size * runners.size
}

// What `rescore` takes off another team's score.
spec fn gain_of(scorers: [Position], removal: Removal, rules: Rules) -> Int {
  placed = placed_of(removal.before, rules).size
  if removal.leaves_short { return pairs_of(removal.before, scorers) }
  if removal.nth >= placed { return 0 }
  count_between(scorers, removal.before[removal.nth], removal.before.get(placed) else 0xffff_ffff)
}

proof fn gain_is_right(field: [[Position]], rules: Rules, own: Int, removal: Removal, row: Int) {
  require are_rows(field, rules),
    0 <= own < field.size,
    removal.is_of(field[own], rules),
    0 <= row < field.size,
    row != own

  spec scorers = field[row][..rules.scorers]
  spec gain = gain_of(scorers, removal, rules)
  claim score_in(weakened(field, own, removal.nth), rules, row)
    == score_in(field, rules, row) - gain
  claim 0
    <= gain
    <= if removal.leaves_short { rules.scorers * rules.scorers } else { rules.scorers }

  disqualification.removal_is_alike(removal, field[own], rules)
  disqualification.alike_teams(removal.before, field[own], rules)
  others_gain(field, rules, own, removal.nth, row)
  if removal.leaves_short {
    bounds_pairs(removal.before, scorers)
  } else {
    loses_places(field[own], removal.nth, scorers, rules)
  }
}

proof fn own_team_loses(field: [[Position]], rules: Rules, own: Int, nth: Int) {
  require 0 <= own < field.size,
    is_in_order(field[own]),
    0 <= nth < field[own].size,
    field[own].size > rules.scorers

  spec team = field[own]
  spec everyone = all_placed(field, rules)
  spec loss = if nth >= rules.scorers {
    0
  } else {
    ahead_of(everyone, team[rules.scorers]) - ahead_of(everyone, team[nth]) - (rules.scorers - nth)
  }

  claim score_in(weakened(field, own, nth), rules, own) == score_in(field, rules, own) + loss
    and loss >= 0

  spec (left, scorers, placed) = (weakened(field, own, nth), rules.scorers, placed_of(team, rules))
  spec others = all_placed(field.without(own), rules)
  prove left.without(own) == field.without(own) and is_in_order(left[own])
  rulebook.score_by_pairs(field, rules, own)
  rulebook.score_by_pairs(left, rules, own)
  if nth >= scorers {} else {
    prove left[own][..scorers] == team[..scorers].without(nth) + [team[scorers]]
    sum_without(team[..scorers], nth, position => ahead_of(others, position))
    sum_join(team[..scorers].without(nth), [team[scorers]], position => ahead_of(others, position))
    rulebook.splits_off_team(field, rules, own, team[nth])
    rulebook.splits_off_team(field, rules, own, team[scorers])
    rulebook.nth_has_n_ahead(placed, nth)
    rulebook.ahead_come_first(placed, team[scorers])
    prove placed[scorers - 1] < team[scorers]
    rulebook.is_ahead(others, team[nth], team[scorers])
  }
}

// No score drops by more than `most_gain`, and only the runner's own team's can rise.
spec fn are_near(before: [Int], after: [Int], own: Int, most_gain: Int) -> Bool {
  after.size == before.size
    and most_gain >= 0
    and never_falls(before)
    and every row in 0..before.size {
      after[row] >= before[row] - most_gain and (row == own or after[row] <= before[row])
    }
}

spec fn are_scores(scores: [Int], field: [[Position]], rules: Rules) -> Bool {
  scores.size == field.size and every row, team in field {
    scores[row] == score_in(field, rules, row)
      and (team.size < rules.scorers or scores[row] < no_score)
  }
}

// Finding the stretches.

// Every row above the cut is strictly ahead of every row below it, both before and after.
spec fn is_cut(before: [Int], after: [Int], cut: Int) -> Bool {
  after.size == before.size
    and 0 <= cut <= before.size
    and every i in 0..cut, j in cut..before.size { before[i] < before[j] and after[i] < after[j] }
}

spec fn is_suspect(before: [Int], after: [Int], row: Int) -> Bool {
  after.size == before.size
    and 0 <= row < before.size - 1
    and (before[row] == before[row + 1] or after[row] >= after[row + 1])
}

spec fn is_flagged(suspects: [u64], row: Int) -> Bool {
  row >= 0 and suspects.get(row / 64) is some(bits) and has_bit(bits, row % 64)
}

spec fn are_quiet(before: [Int], after: [Int], own: Int, from: Int, to: Int) -> Bool {
  every row in from..to { row != own and not is_suspect(before, after, row) }
}

proof fn quiet_rows_are_cut(before: [Int], after: [Int], own: Int, from: Int, to: Int, cut: Int) {
  require is_cut(before, after, from),
    is_cut(before, after, to),
    are_quiet(before, after, own, from, to)
  require never_falls(before), from <= cut <= to
  claim is_cut(before, after, cut)
}

// Ranking a stretch.

proof fn stands_alone(
  field: [[Position]],
  scores: [Int],
  rules: Rules,
  tie_breaks: [TieBreak],
  row: Int,
) {
  require are_scores(scores, field, rules), 0 <= row < field.size, scores[row] < no_score
  require (every i in 0..row { scores[i] < scores[row] })
    and every j in row + 1..field.size { scores[row] < scores[j] }
  claim result_in(field, rules, tie_breaks, field[row])
    == Result { score: scores[row], rank: row + 1, is_tied: false }

  rulebook.settles_tie(field, rules, tie_breaks, row, row + 1, scores[row], row)
  rulebook.tie_of_one(field[row], row, scores[row], rules.scorers, tie_breaks)
}

spec fn score_at(scores: [Int], row: Int) -> Int { scores.get(row) else 0 }

// `order[start..end]` has the rows in `start..end`, by their scores.
spec fn is_sorted_stretch(order: [Size], scores: [Int], start: Int, end: Int) -> Bool {
  0 <= start <= end <= order.size
    and is_permutation(order[start..end].map(row => Int(row)), range_list(start, end))
    and every j in start..end, i in start..j {
      score_at(scores, order[i]) <= score_at(scores, order[j])
    }
}

proof fn inserts_row(before: [Size], after: [Size], scores: [Int], start: Int, at: Int, row: Int) {
  require is_sorted_stretch(before, scores, start, row),
    start <= at <= row,
    row < after.size,
    after[at] == row
  require (every i in start..at { after[i] == before[i] })
    and every i in at + 1..row + 1 { after[i] == before[i - 1] }
  require every i in at..row { score_at(scores, before[i]) > score_at(scores, row) }
  require at == start or score_at(scores, before[at - 1]) <= score_at(scores, row)
  claim is_sorted_stretch(after, scores, start, row + 1)

  spec (front, back) =
    (before[start..at].map(own => Int(own)), before[at..row].map(own => Int(own)))
  prove before[start..row].map(own => Int(own)) == front + back
  prove after[start..row + 1].map(own => Int(own)) == front + [row] + back
}

proof fn stretch_has_its_rows(order: [Size], scores: [Int], start: Int, end: Int) {
  require is_sorted_stretch(order, scores, start, end)
  claim every i in start..end { start <= order[i] < end }
  claim every row in start..end {
    any i in start..end { order[i] == row }
  }

  claim every j in start..end, i in start..j { order[i] != order[j] }

  spec (rows, all) = (order[start..end].map(row => Int(row)), range_list(start, end))
  prove every i in start..end { rows[i - start] == order[i] }
}

spec fn teams_of(field: [[Position]], rows: [Size]) -> [[Position]] {
  rows.map(row => team_at(field, row))
}

proof fn settles_group(
  field: [[Position]],
  scores: [Int],
  before: [Int],
  order: [Size],
  rules: Rules,
  tie_breaks: [TieBreak],
  start: Int,
  first: Int,
  after: Int,
  end: Int,
  at: Int,
) {
  require are_scores(scores, field, rules),
    is_cut(before, scores, start),
    is_cut(before, scores, end),
    is_sorted_stretch(order, scores, start, end)
  require start <= first <= at, at < after <= end

  spec score = score_at(scores, order[at])

  require score < no_score, every i in first..after { score_at(scores, order[i]) == score }
  require first == start or score_at(scores, order[first - 1]) < score
  require after == end or score_at(scores, order[after]) > score

  spec team = team_at(field, order[at])
  claim result_in(field, rules, tie_breaks, team) == result_in_tie(
    teams_of(field, order[first..after]),
    first,
    score,
    rules.scorers,
    tie_breaks,
    team,
  )

  stretch_has_its_rows(order, scores, start, end)
  spec rows =
    range_list(0, start) + order[start..end].map(row => Int(row)) + range_list(end, field.size)
  spec all = range_list(0, field.size)
  prove all == range_list(0, start) + range_list(start, end) + range_list(end, field.size)
  prove is_permutation(rows, all)
  spec sorted = rows.map(row => team_at(field, row))
  prove all.map(row => team_at(field, row)) == field
  prove every i in 0..field.size {
    rows[i] == if start <= i < end { Int(order[i]) } else { i }
  }

  prove every i in 0..field.size {
    card_in(sorted, rules, sorted[i]) == card_in(field, rules, field[rows[i]])
  } by {
    rulebook.same_card(sorted, field, rules, sorted[i])
  }

  prove every i in 0..field.size {
    if i < first {
      scores[rows[i]] < score
    } else if i < after {
      scores[rows[i]] == score
    } else {
      scores[rows[i]] > score
    }
  }

  rulebook.settles_tie(sorted, rules, tie_breaks, first, after, score, at)
  rulebook.same_result(sorted, field, rules, tie_breaks, team)
  prove sorted[first..after] == teams_of(field, order[first..after])
}

// `left` is each row's team once the runner is gone, and the reranker has its scores.
spec fn Reranker.is_rescored(
  self,
  standings: Standings,
  removal: Removal,
  left: [[Position]],
) -> Bool {
  are_scores(@scores, left, @rules)
    and left.size == standings.teams.size
    and every row, team in standings.teams {
      decide_alike(
        if team == removal.team { removal.after } else { @finishers.runners(team) },
        left[row],
        @rules,
      )
    }
}

spec fn has_mark(
  marks: [Mark],
  field: [[Position]],
  rules: Rules,
  tie_breaks: [TieBreak],
  row: Int,
) -> Bool {
  opaque
  marks.get(row) is some(mark)
    and field.get(row) is some(team)
    and (team.size < rules.scorers or shown(mark) == result_in(field, rules, tie_breaks, team))
}

// Listing the moves.

proof fn skips_quiet_rows(
  standings: Standings,
  changes: [Change],
  scores: [Int],
  left: [[Position]],
  own: Int,
  from: Int,
  to: Int,
) {
  spec rules = standings.division.rules
  spec tie_breaks = standings.division.tie_breaks
  spec was = results_in(standings.rows(), rules, tie_breaks)
  spec now = results_in(left, rules, tie_breaks)

  require are_scores(scores, left, rules),
    from <= to,
    is_cut(standings.scores, scores, from),
    is_cut(standings.scores, scores, to)
  require are_quiet(standings.scores, scores, own, from, to),
    every row in from..to { scores[row] < no_score }
  require are_moves(changes, standings.teams, was, now, from)

  claim are_moves(changes, standings.teams, was, now, to)

  prove every row in from..to { not moves(was[row], now[row]) } by {
    quiet_rows_are_cut(standings.scores, scores, own, from, to, row)
    quiet_rows_are_cut(standings.scores, scores, own, from, to, row + 1)
    stands_alone(standings.rows(), standings.scores, rules, tie_breaks, row)
  }
}

proof fn covers_division(standings: Standings, changes: [Change], own: Int, nth: Int) {
  spec division = standings.division
  spec rows = standings.rows()

  require 0 <= own < rows.size, 0 <= nth < rows[own].size

  spec left = weakened(rows, own, nth)

  require are_moves(
    changes,
    standings.teams,
    results_in(rows, division.rules, division.tie_breaks),
    results_in(left, division.rules, division.tie_breaks),
    rows.size,
  )

  claim are_moves(
    changes,
    division.entrants,
    division.results(),
    division.results_without(standings.teams[own], nth),
    division.entrants.size,
  )

  spec (ids, entrants, rules, tie_breaks, id) =
    (standings.teams, division.entrants, division.rules, division.tie_breaks, standings.teams[own])
  spec (field, rerun) =
    (division.finishers.field(entrants), entrants.map(team => division.left(team, id, nth)))
  spec complete = entrants.filter(team => division.finishers.runners(team).size >= rules.scorers)
  has_same_teams(ids, division.finishers, entrants, rules)
  prove left == ids.map(team => division.left(team, id, nth))
  permutation_map(ids, complete, team => division.left(team, id, nth))
  permutation_filter(
    left,
    complete.map(team => division.left(team, id, nth)),
    team => team.size >= rules.scorers,
  )
  prove every end in 0..entrants.size + 1 {
    complete_of(
      entrants[..end]
        .filter(team => division.finishers.runners(team).size >= rules.scorers)
        .map(team => division.left(team, id, nth)),
      rules,
    ) == complete_of(entrants[..end].map(team => division.left(team, id, nth)), rules)
  }

  prove is_permutation(complete_of(left, rules), complete_of(rerun, rules))
  spec (was, now) = (results_in(rows, rules, tie_breaks), results_in(left, rules, tie_breaks))
  spec (before, after) = (division.results(), division.results_without(id, nth))
  prove every row in 0..ids.size, i in 0..entrants.size {
    ids[row] != entrants[i] or (was[row] == before[i] and now[row] == after[i])
  } by {
    rulebook.same_result(rows, field, rules, tie_breaks, rows[row])
    rulebook.same_result(left, rerun, rules, tie_breaks, left[row])
  }

  prove every i in 0..entrants.size {
    ids.has(entrants[i]) or (before[i] is none and after[i] is none)
  } by {
    prove complete.has(entrants[i]) or division.finishers.runners(entrants[i]).size < rules.scorers
  }
}
