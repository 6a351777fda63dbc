// Scores a race that's written as a letter for each finisher, between the teams in `entrants`.
fn tally_race(race: Str, entrants: Str, scorers: Scorers, displacers: Displacers) -> Tallies {
  var teams = List.filled(26, List<Position>())
  for position, letter in race.bytes { teams[letter - 'a'].push(u32(position)) }

  var scorer = Scorer(Rules { scorers, displacers }, race.size)
  scorer.tally(
    Teams.of(teams.map(team => team[..])),
    entrants.bytes.map(letter => TeamId(letter - 'a')),
  )
}

fn scores(tallies: Tallies) -> List<Int> { tallies.complete.map(tally => tally.score) }

test "a sweep is 15 to 50, and an eighth runner pushes nobody back" {
  tallies = tally_race("aaaaaaaabbbbb", "ab", 5, 2)
  expect tallies.complete[0]
    == Tally { team: 0, score: 15, places: [1, 2, 3, 4, 5, 6, 7], next_runner: 5 }
  expect tallies.complete[1]
    == Tally { team: 1, score: 50, places: [8, 9, 10, 11, 12], next_runner: none }
}

test "another school's runners are squeezed out" {
  expect scores(tally_race("cacbccabc", "ab", 2, 0)) == [4, 6]
  expect scores(tally_race("cacbccabc", "abc", 2, 0)) == [7, 10, 4]
}

test "a short team neither scores nor displaces" {
  tallies = tally_race("bbaaa", "abc", 3, 2)
  expect tallies.complete == [Tally { team: 0, score: 6, places: [1, 2, 3], next_runner: none }]
  expect tallies.short == [ShortTeam { team: 1, finishers: 2 }, ShortTeam { team: 2, finishers: 0 }]
}

test "the rules can be as large as any number" {
  expect scores(tally_race("aaab", "ab", 1, Int.max_value())) == [1, 4]
  expect tally_race("aaab", "ab", Int.max_value(), Int.max_value()).complete.is_empty()
}

test "a race with no finishers has no scores" { expect tally_race("", "ab", 1, 0).short.size == 2 }
