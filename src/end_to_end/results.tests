// The tables of the divisions and the dual meets.
import server/scenarios { CommandResult }
import /src/main { Files, sample }
import /src/plain
import ./meets { expect_plain_results, sample_results, small_meet }

with scenarios

test "the sample meet" {
  expect sample.run("--tie-break next-runner") == CommandResult { stdout: sample_results }
}

test "ties, wide names and short teams line up" {
  rows = "1,,東高,A\n2,,Elm,A\n3,,Elm,A\n4,,東高,A\n5,,Birch,A"
  expect small_meet(rows, "5 1 2 3 4").run("--scorers 2").stdout.starts_with("""
    Finishers: 5 of 5 entered
    Scorers: 2. Displacers: 2. Tie-break: none.

    Division: A
      1  東高   5  1 4  tied
      1  Elm    5  2 3  tied
      -  Birch  no score: 1 of 2 finishers

    東高 vs. Elm
    """)
}

test "a meet with no entries has no contests" {
  expect Files { entries: "bib,name,school,division\n", finish: "" }.run() == CommandResult {
    stdout: "Finishers: 0 of 0 entered\nScorers: 5. Displacers: 2. Tie-break: none.\n",
  }
}

test "a spreadsheet's export is scored, with its bibs as text and a comma in a division" {
  rows = [
    "\u{feff},,,,",
    "School, Grade,BIB,Division,Name",
    "Oak Hill,9,007,\"Large, League\",\"Lee, Ann\"",
    ",,,,",
    "Elm Grove,10, 7 ,\"Large, League\",Bea  Cole",
    "ELM  GROVE,11,A\u{1}1,\"large, league\",Cleo",
  ]
  results = """
    Finishers: 3 of 3 entered
    Scorers: 1. Displacers: 1. Tie-break: none.

    All runners
      Place  Runner
          1  7 Bea Cole (Elm Grove)
          2  007 Lee, Ann (Oak Hill)
          3  A\u{fffd}1 Cleo (Elm Grove)

    Division: Large, League
      1  Elm Grove  1  1 (3)
      2  Oak Hill   2  2

    Runners: Large, League
      Place  Points  Runner
          1       1  7 Bea Cole (Elm Grove)
          2       2  007 Lee, Ann (Oak Hill)
          3     (3)  A\u{fffd}1 Cleo (Elm Grove)

    Oak Hill vs. Elm Grove
      1  Elm Grove  1  1 (3)
      2  Oak Hill   2  2

    """
  files = Files { entries: "{rows.join("\r\n")}\r\n", finish: "\u{feff}7\r\n\r\n007\r\nA\u{1}1" }
  expect files.run("--scorers 1 --displacers 1 --runners") == CommandResult { stdout: results }
}

test "next-runner works with no displacers, and the next rule splits those it leaves tied" {
  rows = """
    11,,Oak,Open
    12,,Oak,Open
    21,,Pine,Open
    22,,Pine,Open
    23,,Pine,Open
    31,,Elm,Open
    32,,Elm,Open
    """
  results = """
    Finishers: 7 of 7 entered
    Scorers: 2. Displacers: 0. Tie-break: next-runner, then drop-last.

    Division: Open
      1  Pine  7  2 5  by tie-break
      2  Oak   7  1 6  by tie-break
      3  Elm   7  3 4  by tie-break

    Oak vs. Pine
      1  Pine  5  2 3  by tie-break
      2  Oak   5  1 4  by tie-break

    Oak vs. Elm
      1  Oak  5  1 4  by tie-break
      2  Elm  5  2 3  by tie-break

    Pine vs. Elm
      1  Pine  5  1 4  by tie-break
      2  Elm   5  2 3  by tie-break

    """
  options = "--scorers 2 --displacers 0 --tie-break next-runner --tie-break drop-last"
  expect small_meet(rows, "11 21 31 32 22 12 23").run(options) == CommandResult { stdout: results }
}

test "head-to-head counts the matchups among all the tied teams" {
  rows = """
    11,,Oak,Open
    12,,Oak,Open
    13,,Oak,Open
    21,,Pine,Open
    22,,Pine,Open
    23,,Pine,Open
    31,,Elm,Open
    32,,Elm,Open
    33,,Elm,Open
    """
  results = """
    Finishers: 9 of 9 entered
    Scorers: 3. Displacers: 2. Tie-break: head-to-head, then last-scorer.

    Division: Open
      1  Pine  15  2 6 7  by tie-break
      2  Elm   15  3 4 8  by tie-break
      3  Oak   15  1 5 9  by tie-break

    Oak vs. Pine
      1  Oak   10  1 3 6
      2  Pine  11  2 4 5

    Oak vs. Elm
      1  Elm  10  2 3 5
      2  Oak  11  1 4 6

    Pine vs. Elm
      1  Pine  10  1 4 5
      2  Elm   11  2 3 6

    """
  options = "--scorers 3 --tie-break head-to-head --tie-break last-scorer"
  expect small_meet(rows, "11 21 31 32 12 22 23 33 13").run(options)
    == CommandResult { stdout: results }
}

test "the results match a plain scorer's" (size: u8) {
  meet = plain.any_meet(is_large: size % 4 == 3)
  expect_plain_results(meet)
}
