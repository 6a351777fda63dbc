// Each school's wins and losses, with `--records`.
import sim
import server/scenarios { CommandResult }
import /src/plain
import ./meets { any_dq_options, expect_plain_results, files_of, small_meet }

with scenarios

test "the records follow the dual meets, and a division doesn't count" {
  rows = """
    11,,Elm Grove,League
    12,,Elm Grove,League
    13,,Elm Grove,League
    21,,Oak Hill,League
    22,,Oak Hill,League
    23,,Oak Hill,League
    31,,Ash Creek,League
    32,,Ash Creek,League
    33,,Ash Creek,League
    41,,Pine Ridge,League
    42,,Pine Ridge,League
    43,,Pine Ridge,League
    """
  results = """
    Finishers: 12 of 12 entered
    Scorers: 3. Displacers: 0. Tie-break: none.

    Division: League
      1  Oak Hill    10  1 3 6
      2  Pine Ridge  15  2 5 8
      3  Elm Grove   23  4 9 10
      4  Ash Creek   30  7 11 12

    Elm Grove vs. Oak Hill
      1  Oak Hill    7  1 2 4
      2  Elm Grove  14  3 5 6

    Elm Grove vs. Ash Creek
      1  Elm Grove   8  1 3 4
      2  Ash Creek  13  2 5 6

    Elm Grove vs. Pine Ridge
      1  Pine Ridge   8  1 3 4
      2  Elm Grove   13  2 5 6

    Oak Hill vs. Ash Creek
      1  Oak Hill    6  1 2 3
      2  Ash Creek  15  4 5 6

    Oak Hill vs. Pine Ridge
      1  Oak Hill     9  1 3 5
      2  Pine Ridge  12  2 4 6

    Ash Creek vs. Pine Ridge
      1  Pine Ridge   7  1 2 4
      2  Ash Creek   14  3 5 6

    Dual meet records
      Oak Hill    3-0
      Pine Ridge  2-1
      Elm Grove   1-2
      Ash Creek   0-3

    """
  options = "--scorers 3 --displacers 0 --records"
  expect small_meet(rows, "21 41 22 11 42 23 31 43 12 13 32 33").run(options)
    == CommandResult { stdout: results }
}

test "a full team beats a short one, and two short teams count for neither" {
  rows = """
    11,,Birch,
    12,,Birch,
    21,,Ash Creek,
    22,,Ash Creek,
    31,,Oak,
    32,,Oak,
    41,,Unattached,
    42,,Unattached,
    51,,Pine,
    52,,Pine,
    """
  results = """
    Finishers: 7 of 10 entered, including 2 unattached
    Scorers: 2. Displacers: 0. Tie-break: none.

    Birch vs. Ash Creek
      -  Birch      no score: 0 of 2 finishers
      -  Ash Creek  no score: 1 of 2 finishers

    Birch vs. Oak
      1  Oak    3  1 2
      -  Birch  no score: 0 of 2 finishers

    Birch vs. Pine
      1  Pine   3  1 2
      -  Birch  no score: 0 of 2 finishers

    Ash Creek vs. Oak
      1  Oak        3  1 2
      -  Ash Creek  no score: 1 of 2 finishers

    Ash Creek vs. Pine
      1  Pine       3  1 2
      -  Ash Creek  no score: 1 of 2 finishers

    Oak vs. Pine
      1  Pine  3  1 2
      2  Oak   7  3 4

    Dual meet records
      Pine       3-0
      Oak        2-1
      Birch      0-2
      Ash Creek  0-2

    """
  options = "--scorers 2 --displacers 0 --records"
  expect small_meet(rows, "41 21 42 51 52 31 32").run(options) == CommandResult { stdout: results }
}

test "short teams and ties count the same when a team is too large for a heat" {
  elms = List.filled_by(17, index => "{31 + index}")
  others = "1,,Ash,\n2,,Birch,\n11,,Oak,\n12,,Oak,\n21,,Pine,\n22,,Pine,"
  rows = "{others}\n{elms.map(bib => "{bib},,Elm,").join("\n")}"
  results = """
    Finishers: 22 of 23 entered
    Scorers: 2. Displacers: 15. Tie-break: none.

    Ash vs. Birch
      -  Ash    no score: 0 of 2 finishers
      -  Birch  no score: 1 of 2 finishers

    Ash vs. Oak
      1  Oak  3  1 2
      -  Ash  no score: 0 of 2 finishers

    Ash vs. Pine
      1  Pine  3  1 2
      -  Ash   no score: 0 of 2 finishers

    Ash vs. Elm
      1  Elm  3  1 2 (3 4 5 6 7 8 9 10 11 12 13 14 15 16 17)
      -  Ash  no score: 0 of 2 finishers

    Birch vs. Oak
      1  Oak    3  1 2
      -  Birch  no score: 1 of 2 finishers

    Birch vs. Pine
      1  Pine   3  1 2
      -  Birch  no score: 1 of 2 finishers

    Birch vs. Elm
      1  Elm    3  1 2 (3 4 5 6 7 8 9 10 11 12 13 14 15 16 17)
      -  Birch  no score: 1 of 2 finishers

    Oak vs. Pine
      1  Oak   5  1 4  tied
      1  Pine  5  2 3  tied

    Oak vs. Elm
      1  Oak  3  1 2
      2  Elm  7  3 4 (5 6 7 8 9 10 11 12 13 14 15 16 17 18 19)

    Pine vs. Elm
      1  Pine  3  1 2
      2  Elm   7  3 4 (5 6 7 8 9 10 11 12 13 14 15 16 17 18 19)

    Dual meet records
      Oak    3-0
      Pine   3-0
      Elm    2-2
      Ash    0-3
      Birch  0-3

    """
  options = "--scorers 2 --displacers 15 --records"
  expect small_meet(rows, "2 11 21 22 12 {elms.join(" ")}").run(options)
    == CommandResult { stdout: results }
}

test "a tie counts for neither school, unless a tie-break settles it" {
  // Oak and Pine both score 5. Elm has 17 finishers, so with 15 displacers no heat can hold it.
  elms = List.filled_by(17, index => "{31 + index}")
  rows = "11,,Oak,\n12,,Oak,\n21,,Pine,\n22,,Pine,\n{elms.map(bib => "{bib},,Elm,").join("\n")}"
  bibs = "11 21 22 12 {elms.join(" ")}"
  options = "--scorers 2 --displacers {each(0, 15)} --records"
  expect small_meet(rows, bibs)
    .run("{options}{each("", " --tie-break next-runner")}").stdout
    .ends_with("\nDual meet records\n  Oak   1-0\n  Pine  1-0\n  Elm   0-2\n")
  expect small_meet(rows, bibs)
    .run("{options} --tie-break last-scorer").stdout
    .ends_with("\nDual meet records\n  Pine  2-0\n  Oak   1-1\n  Elm   0-2\n")
  expect small_meet(rows, bibs)
    .run("{options} --tie-break drop-last").stdout
    .ends_with("\nDual meet records\n  Oak   2-0\n  Pine  1-1\n  Elm   0-2\n")
}

test "equal records are in the order of the entries" {
  rows = """
    11,,Pine,
    12,,Pine,
    13,,Pine,
    21,,Oak,
    22,,Oak,
    23,,Oak,
    31,,Elm,
    32,,Elm,
    33,,Elm,
    """
  results = """
    Finishers: 9 of 9 entered
    Scorers: 3. Displacers: 0. Tie-break: none.

    Pine vs. Oak
      1  Pine  10  2 3 5
      2  Oak   11  1 4 6

    Pine vs. Elm
      1  Elm   10  1 3 6
      2  Pine  11  2 4 5

    Oak vs. Elm
      1  Oak  10  1 4 5
      2  Elm  11  2 3 6

    Dual meet records
      Pine  1-1
      Oak   1-1
      Elm   1-1

    """
  options = "--scorers 3 --displacers 0 --records"
  expect small_meet(rows, "21 31 11 32 12 22 13 23 33").run(options)
    == CommandResult { stdout: results }
}

test "of schools with as many wins, the one with fewer losses comes first" {
  // Oak ties Pine and loses to Elm, which Pine ties.
  rows = "11,,Oak,\n12,,Oak,\n21,,Pine,\n22,,Pine,\n31,,Elm,\n32,,Elm,"
  expect small_meet(rows, "21 31 11 32 12 22")
    .run("--scorers 2 --records").stdout
    .ends_with("\nDual meet records\n  Elm   1-0\n  Pine  0-0\n  Oak   0-1\n")
}

test "wins are aligned to the right, so that the hyphens line up" {
  schools = "Ash Birch Cedar Dale Elm Fir Glen Holly Ivy Juniper Knoll".words().list()
  rows = List.filled_by(schools.size, index => "{index + 1},,{schools[index]},").join("\n")
  var results = "Finishers: 11 of 11 entered\nScorers: 1. Displacers: 0. Tie-break: none.\n"
  for index, host in schools {
    for guest in schools[index + 1..] {
      width = max(host.size, guest.size)
      results += "\n{host} vs. {guest}\n"
      results += "  1  {guest.pad_end(width)}  1  1\n  2  {host.pad_end(width)}  2  2\n"
    }
  }

  results += """

    Dual meet records
      Knoll    10-0
      Juniper   9-1
      Ivy       8-2
      Holly     7-3
      Glen      6-4
      Fir       5-5
      Elm       4-6
      Dale      3-7
      Cedar     2-8
      Birch     1-9
      Ash       0-10

    """
  expect small_meet(rows, "11 10 9 8 7 6 5 4 3 2 1").run("--scorers 1 --displacers 0 --records")
    == CommandResult { stdout: results }
}

test "a school with no opponent has a record, under its first spelling" {
  rows = "1,Ana,St. Mary's,Open\n2,Bea,st. mary\u{2019}s,Open"
  results = """
    Finishers: 2 of 2 entered
    Scorers: 2. Displacers: 0. Tie-break: none.

    All runners
      Place  Runner
          1  2 Bea (St. Mary's)
          2  1 Ana (St. Mary's)

    Division: Open
      1  St. Mary's  3  1 2

    Runners: Open
      Place  Points  Runner
          1       1  2 Bea (St. Mary's)
          2       2  1 Ana (St. Mary's)

    Advancing: Open
      Team: St. Mary's

    Dual meet records
      St. Mary's  0-0

    """
  options = "--scorers 2 --displacers 0 --runners --advance-teams 1 --records"
  expect small_meet(rows, "2 1").run(options) == CommandResult { stdout: results }
}

test "with no schools, the records' heading stands alone" {
  rows = "1,Ana,,"
  results = """
    Finishers: 1 of 1 entered, including 1 unattached
    Scorers: 5. Displacers: 2. Tie-break: none.

    Dual meet records

    """
  expect small_meet(rows, "1").run("--records") == CommandResult { stdout: results }
}

test "the records come before any disqualification, which shows none" {
  rows = """
    11,,Oak,
    12,,Oak,
    21,,Pine,
    22,,Pine,
    31,,Elm,
    """
  results = """
    Finishers: 5 of 5 entered
    Scorers: 1. Displacers: 0. Tie-break: none.

    Oak vs. Pine
      1  Oak   1  1
      2  Pine  2  2

    Oak vs. Elm
      1  Oak  1  1
      2  Elm  2  2

    Pine vs. Elm
      1  Pine  1  1
      2  Elm   2  2

    Dual meet records
      Oak   2-0
      Pine  1-1
      Elm   0-2

    If 11 (Oak) is disqualified:
      Oak vs. Pine (new ranking)
        Oak   1st with 1 -> 2nd with 2
        Pine  2nd with 2 -> 1st with 1
      Oak vs. Elm (new ranking)
        Oak  1st with 1 -> 2nd with 2
        Elm  2nd with 2 -> 1st with 1

    If 11 (Oak) is disqualified:
      Oak vs. Pine (new ranking)
        Oak   1st with 1 -> 2nd with 2
        Pine  2nd with 2 -> 1st with 1
      Oak vs. Elm (new ranking)
        Oak  1st with 1 -> 2nd with 2
        Elm  2nd with 2 -> 1st with 1

    If 21 (Pine) is disqualified:
      Pine vs. Elm (new ranking)
        Pine  1st with 1 -> 2nd with 2
        Elm   2nd with 2 -> 1st with 1

    If 31 (Elm) is disqualified:
      Oak vs. Elm (new ranking)
        Elm  2nd with 2 -> no score
      Pine vs. Elm (new ranking)
        Elm  2nd with 2 -> no score

    Finishers whose disqualification would change a ranking: 3 of 5

    """
  options = "--scorers 1 --displacers 0 --records --dq 11 --dq-each"
  expect small_meet(rows, "11 21 31 12 22").run(options) == CommandResult { stdout: results }
}

test "the records match a plain scorer's" (size: u8) {
  meet = plain.Meet { ..plain.any_meet(is_large: size % 4 == 3), lists_records: true }
  expect_plain_results(meet)
}

test "the records change no other line, and their wins add up to their losses" (_seed: u8) {
  meet = plain.any_individual_meet(is_large: false)
  dq = any_dq_options(meet, one_in: 4)
  options = "{meet.options()}{dq}{sim.one_of(["", " --dq-each"])}"
  trace((meet, options))
  files = files_of(meet)
  printed = files.run("{options} --records").stdout
  (before, some(rest)) = printed.cut_text("\nDual meet records\n") else panic("no records")

  var wins = 0, losses = 0, size = 0
  for line in rest.lines() {
    if line.is_empty() { break }
    (won, lost) = (line.cut_last(' ').1 else "").cut('-')
    wins += won.to_int() else panic("no wins")
    losses += lost?.to_int() else panic("no losses")
    size += line.size + 1
  }

  expect wins == losses
  expect files.run(options) == CommandResult { stdout: "{before}{rest[size..]}" }
}
