// The tables of the divisions and the dual meets.
import server/scenarios { CommandResult }
import /src/main { Files, sample }
import /src/plain
import ./meets { expect_plain_results, sample_results, small_meet }

with scenarios

test "the sample meet" {
  expect sample.run("--tie-break next-runner") == CommandResult { stdout: sample_results }
}

test "ties, wide names and short teams line up" {
  rows = "1,,東高,A\n2,,Elm,A\n3,,Elm,A\n4,,東高,A\n5,,Birch,A"
  expect small_meet(rows, "5 1 2 3 4").run("--scorers 2").stdout.starts_with("""
    Finishers: 5 of 5 entered
    Scorers: 2. Displacers: 2. Tie-break: none.

    Division: A
      1  東高   5  1 4  tied
      1  Elm    5  2 3  tied
      -  Birch  no score: 1 of 2 finishers

    東高 vs. Elm
    """)
}

test "a meet with no entries has no contests" {
  expect Files { entries: "bib,name,school,division\n", finish: "" }.run() == CommandResult {
    stdout: "Finishers: 0 of 0 entered\nScorers: 5. Displacers: 2. Tie-break: none.\n",
  }
}

test "the results match a plain scorer's" (size: u8) {
  meet = plain.any_meet(is_large: size % 4 == 3)
  expect_plain_results(meet)
}
