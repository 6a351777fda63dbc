// The finishers' times, and the tables of runners.
import sim
import server/scenarios { CommandResult }
import /src/main { Files, sample }
import /src/plain
import ./meets { any_dq_options, expect_plain_results, files_of, small_meet, with_header }

with scenarios

const sample_times: Str = embed "../../sample/timed_finish.txt"
const sample_individuals: Str = embed "../../sample/individual_results.txt"

test "the sample meet with times, runners, who advances and a disqualification" {
  options = "--tie-break next-runner --runners --advance-teams 1 --advance-runners 2 --dq 106"
  expect Files { ..sample, finish: sample_times }.run(options)
    == CommandResult { stdout: sample_individuals }
}

test "individual results match a plain scorer's" (size: u8) {
  meet = plain.any_individual_meet(is_large: size % 4 == 3)
  expect_plain_results(meet)
}

test "times are shown as written, and a bib can have a comma" {
  rows = """
    11,Ana,Oak Hill,
    12,,Oak Hill,
    "7,1",Iris,Pine Ridge,
    22,Jo,Pine Ridge,
    23,Kira,Pine Ridge,
    13,Cleo,Oak Hill,
    """
  results = """
    Finishers: 6 of 6 entered
    Scorers: 2. Displacers: 1. Tie-break: none.

    All runners
      Place         Time  Runner
          1      9:59.50  22 Jo (Pine Ridge)
          2       9:59.5  11 Ana (Oak Hill)
          3            -  7,1 Iris (Pine Ridge)
          4            -  12 (Oak Hill)
          5        61:00  23 Kira (Pine Ridge)
          6  1:01:00.001  13 Cleo (Oak Hill)

    Oak Hill vs. Pine Ridge
      1  Pine Ridge  4  1 3 (5)
      2  Oak Hill    6  2 4 (6)

    """
  finish = "22,9:59.50\n11 , 9:59.5 \n7,1\n12,\n23,61:00\n13,1:01:00.001\n"
  expect Files { entries: with_header(rows), finish }.run("--scorers 2 --displacers 1 --runners")
    == CommandResult { stdout: results }
}

test "a division has a Time column even if none of its own runners has a time" {
  expect small_meet("1,,Oak,A\n2,,,", "1 2,17:02.3").run("--runners").stdout.ends_with("""
    Runners: A
      Place  Points  Time  Runner
          1       -     -  1 (Oak)

    """)
}

test "a time that's less than one above it, or malformed, is a mistake" {
  entries = with_header(
    "11,Ana,Oak Hill,Open\n12,Bea,Oak Hill,Open\n21,Iris,Pine Ridge,Open\n22,Jo,Pine Ridge,Open"
  )
  options = each("--runners", "")
  backward = Files { entries, finish: "11,17:02.5\n21\n\n12,17:02.45\n22,17:30\n" }
  expect backward.run(options) == CommandResult {
    exit_code: 1,
    stderr: "xcscore: finish:4: time 17:02.45 is less than 17:02.5, which is above it\n",
  }

  malformed = Files { entries, finish: "11,17:02\n21,17:60\n12,18:05\n" }
  expect malformed.run(options) == CommandResult {
    exit_code: 1,
    stderr: "xcscore: finish:2: time 17:60 isn't like 17:02.3 or 1:02:03\n",
  }
}

test "times change no result, and nobody's advancing" (_seed: u8) {
  meet = plain.Meet { ..plain.any_individual_meet(is_large: false), lists_runners: false }
  var timed = "", seconds = 0
  for runner in meet.order {
    seconds += sim.one_of([0, 0, 1, 200])
    time = "{seconds / 60}:{(seconds % 60).zero_pad(2)}"
    timed.add("{runner.bib}{sim.one_of(["", ",", ",{time}", ",{time}"])}\n")
  }

  trace((meet, timed))
  options = "{meet.options()}{any_dq_options(meet, one_in: 4)} --dq-each"
  untimed = files_of(meet)
  expect Files { ..untimed, finish: timed }.run(options)
    == CommandResult { stdout: untimed.run(options).stdout }
}
