fn team(places: [Int], next_runner: Position? = none) -> Tally {
  Tally { team: 0, score: places.sum(), places, next_runner }
}

test "the lowest score wins, and a tie skips the next rank" {
  expect rank([team([3, 6]), team([1, 4]), team([2, 7]), team([5, 8])], 2, []) == [2, 1, 2, 4]
  expect rank([], 5, TieBreak.all).is_empty()
}

test "a tie-break never overrules a score" {
  expect rank([team([1, 2, 6]), team([3, 4, 5], 9)], 3, [each(TieBreak.all)]) == [1, 2]
}

test "next-runner prefers the earlier one, and any to none" {
  expect rank([team([1, 4], 9), team([2, 3], 8)], 2, [:next_runner]) == [2, 1]
  expect rank([team([1, 4], 9), team([2, 3])], 2, [:next_runner]) == [1, 2]
}

test "a tie stays if neither team has a next runner, unless a later rule breaks it" {
  teams = [team([1, 4]), team([2, 3])]
  expect rank(teams, 2, [:next_runner]) == [1, 1]
  expect rank(teams, 2, [:next_runner, :last_scorer]) == [2, 1]
  expect rank(teams, 2, [:next_runner, :drop_last, :last_scorer]) == [1, 2]
}

test "a rule can separate one team of three" {
  expect rank([team([1, 6]), team([2, 5], 9), team([3, 4])], 2, [:next_runner]) == [2, 1, 2]
}

test "head-to-head counts the matchups that each team wins" {
  expect rank([team([1, 5, 6]), team([2, 3, 7])], 3, [:head_to_head]) == [1, 2]
  expect rank([team([1, 4]), team([2, 3])], 2, [:head_to_head]) == [1, 1]
}

test "three teams that beat each other in a circle stay tied" {
  expect rank([team([1, 5, 9]), team([2, 6, 7]), team([3, 4, 8])], 3, [:head_to_head]) == [1, 1, 1]
}

test "a rank counts the lower keys" (small: List<(Bool, u8)>) {
  keys = small.map(((first, second)) => (Int(first), Int(second % 3)))
  ranks = rank_by(keys)
  expect ranks == keys.map(key => 1 + keys.count(other => other < key))
  expect has_tie(ranks) == (Set.of(keys).size < keys.size)
}

test "two teams are compared as they'd be ranked, in every order of eight finishers" {
  tie_breaks = [each(TieBreak.all), each(TieBreak.all)]
  everyone = List.filled_by(8, at => u32(at))
  for bits in 0..256 {
    first = everyone.filter(at => (bits >> at) & 1 == 1)
    second = everyone.filter(at => not first.has(at))
    if min(first.size, second.size) < 2 { continue }

    tallies = [first, second].map(side => team(side[..2].map(at => Int(at) + 1), side.get(2)))
    ranks = rank(tallies, 2, tie_breaks)
    expected: Standing = if ranks[0] > 1 { :behind } else if ranks[1] > 1 { :ahead } else { :level }
    expect compare((tallies[0].score, tallies[1].score), first, second, 2, tie_breaks) == expected
  }
}
