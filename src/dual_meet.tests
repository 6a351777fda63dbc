const two_scorers = Rules { scorers: 2, displacers: 0 }

test "a full team beats a short one, and two short teams are level" {
  expect host_standing((3, 0), [1, 2], [0], two_scorers, []) == :ahead
  expect host_standing((0, 3), [0], [1, 2], two_scorers, []) == :behind
  expect host_standing((0, 0), [0], [1], two_scorers, [:last_scorer]) == :level
}

test "equal scores are level unless a tie-break separates them" {
  expect host_standing((5, 5), [0, 3], [1, 2], two_scorers, []) == :level
  expect host_standing((5, 5), [0, 3], [1, 2], two_scorers, [:last_scorer]) == :behind
}
