part of opponents

// What the rows hold.

spec fn padded(runners: [Position], nth: Int, padding: Int) -> Int {
  if runners.get(nth) is some(position) { Int(position) - 32_768 } else { padding }
}

spec fn displacers_of(team: [Position], rules: Rules) -> [Position] {
  if team.size < rules.scorers { [] } else { placed_of(team, rules)[rules.scorers..] }
}

// What's in one of a team's rows, if there are `height` for scorers.
spec fn cell_of(team: [Position], rules: Rules, height: Int, row: Int) -> Int {
  if row < height {
    padded(scorers_of(team, rules), row, no_opponent)
  } else {
    padded(displacers_of(team, rules), row - height, no_opponent)
  }
}

spec fn fits(team: [Position], rules: Rules, scorers: Int, displacers: Int) -> Bool {
  rules.scorers <= scorers
    and placed_of(team, rules).size - rules.scorers <= displacers
    and is_in_order(team)
    and every position in team { position < 65_535 }
}

spec fn holds_team(rows: [LaneRow], k: Int, team: [Position], rules: Rules, scorers: Int) -> Bool {
  0 <= k < 32 and every row in 0..rows.size { rows[row][k] == cell_of(team, rules, scorers, row) }
}

// The rows have the first `count` schools.
spec fn holds_schools(
  rows: [LaneRow],
  schools: [[Position]],
  count: Int,
  rules: Rules,
  shape: Shape,
) -> Bool {
  height = shape.scorers + shape.displacers
  rows.size == (schools.size + 31) / 32 * height and every row in 0..rows.size, k in 0..32 {
    school = row / height * 32 + k
    rows[row][k]
      == if school < count {
        cell_of(team_at(schools, school), rules, shape.scorers, row % height)
      } else {
        no_opponent
      }
  }
}

proof fn block_holds_team(
  rows: [LaneRow],
  schools: [[Position]],
  rules: Rules,
  shape: Shape,
  number: Int,
  k: Int,
) {
  spec height = shape.scorers + shape.displacers

  require holds_schools(rows, schools, schools.size, rules, shape),
    0 <= number,
    (number + 1) * height <= rows.size,
    0 <= k < 32

  claim holds_team(
    rows[number * height..][..height],
    k,
    team_at(schools, number * 32 + k),
    rules,
    shape.scorers,
  )
}

// Counting pairs in lanes.

spec fn lanes_ahead(rows: [LaneRow], k: Int, runner: Int, count: Int) -> Int {
  require 0 <= k < 32, count <= rows.size

  if count <= 0 {
    0
  } else {
    lanes_ahead(rows, k, runner, count - 1) + Int(rows[count - 1][k] < runner)
  }
}

spec fn lane_pairs(rows: [LaneRow], k: Int, runners: [Lane], count: Int) -> Int {
  require 0 <= k < 32, count <= runners.size

  if count <= 0 {
    0
  } else {
    lane_pairs(rows, k, runners, count - 1) + lanes_ahead(rows, k, runners[count - 1], rows.size)
  }
}

spec fn lane_shift(rows: [LaneRow], k: Int, swap: Swap) -> Int {
  require 0 <= k < 32

  lanes_ahead(rows, k, swap.joins, rows.size) - lanes_ahead(rows, k, swap.leaves, rows.size)
}

spec fn is_counted<s, d>(scores: Scores, k: Int, rows: [LaneRow], lineup: Lineup<s, d>) -> Bool {
  require 0 <= k < 32, rows.size == s + d

  (scorers, displacers) = (rows[..s], rows[s..])
  both = lane_pairs(scorers, k, lineup.scorers, s)
  own = lineup.lowest + both + lane_pairs(displacers, k, lineup.scorers, s)
  their_pairs = both + lane_pairs(scorers, k, lineup.displacers, d)
  scores.own[k] == own
    and scores.theirs[k] == lineup.highest - their_pairs
    and scores.own_after[k]
      == own
        + lane_shift(scorers, k, lineup.scorer_swap)
        + lane_shift(displacers, k, lineup.scorer_swap)
    and scores.theirs_after[k]
      == lineup.highest_after - their_pairs - lane_shift(scorers, k, lineup.placed_swap)
}

spec fn holds_runners(rows: [LaneRow], k: Int, runners: [Position]) -> Bool {
  0 <= k < 32
    and runners.size <= rows.size
    and every nth in 0..rows.size { rows[nth][k] == padded(runners, nth, no_opponent) }
}

spec fn lists_runners(listed: [Lane], runners: [Position]) -> Bool {
  runners.size <= listed.size
    and every nth in 0..listed.size { listed[nth] == padded(runners, nth, no_teammate) }
}

proof fn counts_ahead(rows: [LaneRow], k: Int, opponents: [Position], runner: Lane) {
  require holds_runners(rows, k, opponents)
  claim lanes_ahead(rows, k, runner, rows.size) == ahead_of(opponents, runner + 32_768)

  prove every count in 0..rows.size + 1 {
    lanes_ahead(rows, k, runner, count)
      == ahead_of(opponents[..min(count, opponents.size)], runner + 32_768)
  }
}

proof fn counts_pairs(
  rows: [LaneRow],
  k: Int,
  opponents: [Position],
  listed: [Lane],
  runners: [Position],
  count: Int,
) {
  require holds_runners(rows, k, opponents),
    lists_runners(listed, runners),
    0 <= count <= listed.size
  decreases count
  claim lane_pairs(rows, k, listed, count)
    == pairs_of(opponents, runners[..min(count, runners.size)])

  if count > 0 {
    counts_pairs(rows, k, opponents, listed, runners, count - 1)
    counts_ahead(rows, k, opponents, listed[count - 1])
  }
}

// The runner's school.

spec fn is_swap(swap: Swap, team: [Position], nth: Int, count: Int) -> Bool {
  if nth >= count {
    return swap.leaves == no_teammate and swap.joins == no_teammate
  }

  swap.leaves == padded(team, nth, no_teammate) and swap.joins == padded(team, count, no_teammate)
}

spec fn is_lineup<s, d>(lineup: Lineup<s, d>, team: [Position], nth: Int, rules: Rules) -> Bool {
  (scorers, placed) = (rules.scorers, placed_of(team, rules).size)
  lists_runners(lineup.scorers, scorers_of(team, rules))
    and lists_runners(lineup.displacers, displacers_of(team, rules))
    and is_swap(lineup.scorer_swap, team, nth, scorers)
    and is_swap(lineup.placed_swap, team, nth, placed)
    and lineup.lowest == scorers * (scorers + 1) / 2
    and lineup.highest == lineup.lowest + scorers * placed
    and lineup.highest_after == lineup.lowest + scorers * min(placed, team.size - 1)
}

proof fn swaps_pairs(swap: Swap, opponents: [Position], team: [Position], nth: Int, count: Int) {
  require is_swap(swap, team, nth, count), 0 <= nth < team.size, 0 <= count <= team.size
  claim pairs_of(opponents, team.without(nth)[..min(count, team.size - 1)])
    == pairs_of(opponents, team[..count])
      + ahead_of(opponents, swap.joins + 32_768)
      - ahead_of(opponents, swap.leaves + 32_768)

  spec left = team.without(nth)[..min(count, team.size - 1)]
  if nth >= count {} else if count < team.size {
    prove left == team[..count].without(nth) + [team[count]]
    sum_without(team[..count], nth, position => ahead_of(opponents, position))
  }
}

// Lane `k` has the scores of the meet with and without the runner. A short opponent's are only
// known to be higher.
spec fn has_scores(
  own: Int,
  theirs: Int,
  team: [Position],
  opponent: [Position],
  rules: Rules,
) -> Bool {
  own == dual_score(team, opponent, rules)
    and if opponent.size < rules.scorers {
      theirs > own
    } else {
      theirs == dual_score(opponent, team, rules)
    }
}

spec fn has_meets(
  row: Scores,
  k: Int,
  team: [Position],
  nth: Int,
  opponent: [Position],
  rules: Rules,
) -> Bool {
  opaque
  0 <= k < 32
    and 0 <= nth < team.size
    and has_scores(row.own[k], row.theirs[k], team, opponent, rules)
    and (team.size == rules.scorers
      or has_scores(row.own_after[k], row.theirs_after[k], team.without(nth), opponent, rules))
}

proof fn scores_by_pairs(team: [Position], opponent: [Position], rules: Rules) {
  require team.size >= rules.scorers, are_apart(team, opponent)

  spec lowest = rules.scorers * (rules.scorers + 1) / 2
  spec placed = placed_of(team, rules)
  claim has_scores(
    lowest + pairs_of(placed_of(opponent, rules), scorers_of(team, rules)),
    lowest + rules.scorers * placed.size - pairs_of(scorers_of(opponent, rules), placed),
    team,
    opponent,
    rules,
  )

  rulebook.total_by_pairs(placed, placed_of(opponent, rules), rules.scorers)
  prove placed[..rules.scorers] == scorers_of(team, rules)
  if opponent.size >= rules.scorers {
    rulebook.total_by_pairs(placed_of(opponent, rules), placed, rules.scorers)
    rulebook.every_pair_has_a_winner(scorers_of(opponent, rules), placed)
  } else {
    prove pairs_of([], placed) == 0 and pairs_of([], scorers_of(team, rules)) == 0
  }
}

proof fn counts_give_scores<s, d>(
  row: Scores,
  k: Int,
  rows: [LaneRow],
  lineup: Lineup<s, d>,
  team: [Position],
  nth: Int,
  opponent: [Position],
  rules: Rules,
) {
  require 0 <= k < 32,
    rows.size == s + d,
    is_counted<s, d>(row, k, rows, lineup),
    is_lineup<s, d>(lineup, team, nth, rules)
  require holds_team(rows, k, opponent, rules, s),
    fits(opponent, rules, s, d),
    are_apart(team, opponent)
  require 0 <= nth < team.size, team.size >= rules.scorers
  claim has_meets(row, k, team, nth, opponent, rules)

  spec (top, bottom) = (rows[..s], rows[s..])
  spec (scorers, displacers) = (scorers_of(opponent, rules), displacers_of(opponent, rules))
  spec (own, own_displacers, placed) =
    (scorers_of(team, rules), displacers_of(team, rules), placed_of(team, rules))
  counts_pairs(top, k, scorers, lineup.scorers, own, s)
  counts_pairs(bottom, k, displacers, lineup.scorers, own, s)
  counts_pairs(top, k, scorers, lineup.displacers, own_displacers, d)
  prove placed_of(opponent, rules) == scorers + displacers and placed == own + own_displacers
  rulebook.pairs_of_both(scorers, displacers, own)
  scores_by_pairs(team, opponent, rules)

  if team.size > rules.scorers {
    spec left = team.without(nth)
    counts_ahead(top, k, scorers, lineup.scorer_swap.joins)
    counts_ahead(bottom, k, displacers, lineup.scorer_swap.joins)
    counts_ahead(bottom, k, displacers, lineup.scorer_swap.leaves)
    counts_ahead(top, k, scorers, lineup.placed_swap.joins)
    counts_ahead(top, k, scorers, lineup.placed_swap.leaves)
    swaps_pairs(lineup.scorer_swap, scorers, team, nth, rules.scorers)
    swaps_pairs(lineup.scorer_swap, displacers, team, nth, rules.scorers)
    swaps_pairs(lineup.placed_swap, scorers, team, nth, placed.size)
    rulebook.pairs_of_both(scorers, displacers, scorers_of(left, rules))
    scores_by_pairs(left, opponent, rules)
  }
}

// From scores to upsets.

// `listed` stands for the team's finishers.
proof fn scores_give_results(
  own: Int,
  theirs: Int,
  listed: [Position],
  team: [Position],
  opponent: [Position],
  rules: Rules,
  tie_breaks: [TieBreak],
) {
  require has_scores(own, theirs, team, opponent, rules),
    team.size >= rules.scorers,
    is_in_order(team),
    is_in_order(opponent)
  require decide_alike(listed, team, rules)

  spec standing = standing_by(own, theirs, listed, opponent, rules.scorers, tie_breaks)
  spec is_short = opponent.size < rules.scorers
  claim own > 0 and theirs > 0 and listed.size >= rules.scorers
  claim results_in([team, opponent], rules, tie_breaks)[0] == dual_result(standing, own)
  claim results_in([team, opponent], rules, tie_breaks)[1]
    == dual_result(reversed(standing), if is_short { 0 } else { theirs })

  rulebook.settles_dual(team, opponent, rules, tie_breaks)
}

proof fn short_team_gives_results(
  left: [Position],
  opponent: [Position],
  rules: Rules,
  tie_breaks: [TieBreak],
) {
  require left.size < rules.scorers, is_in_order(left), is_in_order(opponent)

  spec score = if opponent.size < rules.scorers {
    0
  } else {
    rules.scorers * (rules.scorers + 1) / 2
  }

  claim results_in([left, opponent], rules, tie_breaks)[0] is none
  claim results_in([left, opponent], rules, tie_breaks)[1] == dual_result(:ahead, score)

  rulebook.settles_dual(left, opponent, rules, tie_breaks)
  if opponent.size >= rules.scorers {
    rulebook.total_by_pairs(placed_of(opponent, rules), [], rules.scorers)
    prove pairs_of([], placed_of(opponent, rules)[..rules.scorers]) == 0
  }
}

proof fn meet_is_settled(
  opponents: Opponents,
  school: Int,
  removal: Removal,
  row: Scores,
  k: Int,
  opponent: Int,
) {
  spec rules = opponents.rules
  spec team = team_at(opponents.finishers, school)
  spec other = team_at(opponents.finishers, opponent)

  require removal.is_of(team, rules),
    has_meets(row, k, team, removal.nth, other, rules),
    0 <= k < 32

  spec is_short = other.size < rules.scorers
  spec before = standing_by(
    row.own[k],
    row.theirs[k],
    removal.before,
    other,
    rules.scorers,
    opponents.tie_breaks,
  )
  spec after = standing_by(
    row.own_after[k],
    row.theirs_after[k],
    removal.after,
    other,
    rules.scorers,
    opponents.tie_breaks,
  )
  spec was = opponents.results(school, opponent)
  spec now = opponents.results_without(school, removal.nth, opponent)
  claim removal.before.size >= rules.scorers
    and row.own[k] > 0
    and row.theirs[k] > 0
    and (not is_short or row.own[k] < row.theirs[k])
  claim before
    == standing_by(row.own[k], row.theirs[k], team, other, rules.scorers, opponents.tie_breaks)
  claim was[0] == dual_result(before, row.own[k])
    and was[1] == dual_result(reversed(before), if is_short { 0 } else { Int(row.theirs[k]) })
  claim if removal.leaves_short {
    now[0] is none
      and now[1]
        == dual_result(:ahead, if is_short { 0 } else { rules.scorers * (rules.scorers + 1) / 2 })
  } else {
    removal.after.size >= rules.scorers
      and row.own_after[k] > 0
      and row.theirs_after[k] > 0
      and (not is_short or row.own_after[k] < row.theirs_after[k])
      and now[0] == dual_result(after, row.own_after[k])
      and now[1]
        == dual_result(reversed(after), if is_short { 0 } else { Int(row.theirs_after[k]) })
  }

  disqualification.same_positions(team, removal.before, rules, 0)
  scores_give_results(
    row.own[k],
    row.theirs[k],
    removal.before,
    team,
    other,
    rules,
    opponents.tie_breaks,
  )
  if removal.leaves_short {
    short_team_gives_results(team.without(removal.nth), other, rules, opponents.tie_breaks)
  } else {
    scores_give_results(
      row.own_after[k],
      row.theirs_after[k],
      removal.after,
      team.without(removal.nth),
      other,
      rules,
      opponents.tie_breaks,
    )
  }
}

spec fn Opponents.has_row(self, school: Int, nth: Int, first: Int, row: Scores) -> Bool {
  every k in 0..32 {
    first + k == school
      or has_meets(row, k, team_at(@finishers, school), nth, team_at(@finishers, first + k), @rules)
  }
}

spec fn stays(row: Scores, k: Int) -> Bool {
  0 <= k < 32
    and ((row.own[k] < row.theirs[k] and row.own_after[k] < row.theirs_after[k])
      or (row.own[k] > row.theirs[k] and row.own_after[k] > row.theirs_after[k]))
}

proof fn skips_meets(
  opponents: Opponents,
  upsets: [Upset],
  school: Int,
  removal: Removal,
  first: Int,
  row: Scores,
  from: Int,
  to: Int,
) {
  require removal.is_of(team_at(opponents.finishers, school), opponents.rules),
    not removal.leaves_short
  require opponents.has_row(school, removal.nth, first, row),
    0 <= from <= to <= 32,
    every k in from..to { stays(row, k) }
  require opponents.are_upsets(upsets, school, removal.nth, first + from)
  claim opponents.are_upsets(upsets, school, removal.nth, first + to)

  prove every opponent in first + from..first + to {
    opponent == school or not opponents.turns(school, removal.nth, opponent)
  } by {
    if opponent != school {
      meet_is_settled(opponents, school, removal, row, opponent - first, opponent)
    }
  }
}
