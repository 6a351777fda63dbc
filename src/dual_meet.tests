fn standing(scores: (Int, Int), finishers: [List<Position>], tie_breaks: [TieBreak]) -> Standing {
  teams = Teams.of(finishers.map(team => team[..]))
  host_standing(scores, teams, [0, 1], Rules { scorers: 2, displacers: 0 }, tie_breaks)
}

test "a full team beats a short one, and two short teams are level" {
  expect standing((3, 0), [[1, 2], [0]], []) == :ahead
  expect standing((0, 3), [[0], [1, 2]], []) == :behind
  expect standing((0, 0), [[0], [1]], [:last_scorer]) == :level
}

test "equal scores are level unless a tie-break separates them" {
  expect standing((5, 5), [[0, 3], [1, 2]], []) == :level
  expect standing((5, 5), [[0, 3], [1, 2]], [:last_scorer]) == :behind
}
