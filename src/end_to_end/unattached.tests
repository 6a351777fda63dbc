// Runners who have no school.
import server/scenarios { CommandResult }
import /src/plain
import ./meets { any_dq_options, files_of, files_with_unattached, result_lines, small_meet }

with scenarios

test "five runners entered as Unattached aren't a team" {
  rows = """
    11,,Oak Hill,Varsity
    12,,Oak Hill,Varsity
    13,,Oak Hill,Varsity
    14,,Oak Hill,Varsity
    15,,Oak Hill,Varsity
    21,,Pine Ridge,Varsity
    22,,Pine Ridge,Varsity
    23,,Pine Ridge,Varsity
    24,,Pine Ridge,Varsity
    25,,Pine Ridge,Varsity
    91,,Unattached,Varsity
    92,,Unattached,Varsity
    93,,Unattached,Varsity
    94,,Unattached,Varsity
    95,,Unattached,Varsity
    """
  results = """
    Finishers: 15 of 15 entered, including 5 unattached
    Scorers: 5. Displacers: 2. Tie-break: none.

    Division: Varsity
      1  Oak Hill    25  1 2 3 9 10
      2  Pine Ridge  30  4 5 6 7 8

    Oak Hill vs. Pine Ridge
      1  Oak Hill    25  1 2 3 9 10
      2  Pine Ridge  30  4 5 6 7 8

    """
  expect small_meet(rows, "11 12 13 21 22 23 24 25 91 92 93 94 95 14 15").run()
    == CommandResult { stdout: results }
}

test "Unattached is matched as a school's name is" {
  rows = """
    1,Ann Lee,UNATTACHED,Open
    2,Bea Cruz, unattached ,Varsity
    3,Cam Ito,,Varsity
    4,Dee Roy,Un\u{200b}attached,Varsity
    11,,Oak Hill,Varsity
    12,,Oak Hill,Varsity
    21,,Elm Grove,Varsity
    22,,Elm Grove,Varsity
    """
  results = """
    Finishers: 7 of 8 entered, including 3 unattached
    Scorers: 2. Displacers: 2. Tie-break: none.

    Division: Varsity
      1  Oak Hill   5  1 4  tied
      1  Elm Grove  5  2 3  tied

    Oak Hill vs. Elm Grove
      1  Oak Hill   5  1 4  tied
      1  Elm Grove  5  2 3  tied

    If 1 Ann Lee (unattached) is disqualified:
      No result changes.

    """
  expect small_meet(rows, "1 11 2 21 3 22 12").run("--scorers 2 --dq 1")
    == CommandResult { stdout: results }
}

test "only a school that's just Unattached means none" {
  rows = """
    1,,Unattached TC,Unattached
    2,,Unattached TC,Unattached
    11,,UNA,Unattached
    12,,UNA,Unattached
    91,,Unattached,Unattached
    92,,Unattached,Unattached
    """
  results = """
    Finishers: 6 of 6 entered, including 2 unattached
    Scorers: 2. Displacers: 2. Tie-break: none.

    Division: Unattached
      1  Unattached TC  4  1 3
      2  UNA            6  2 4

    Unattached TC vs. UNA
      1  Unattached TC  4  1 3
      2  UNA            6  2 4

    """
  expect small_meet(rows, "91 1 92 11 2 12").run("--scorers 2") == CommandResult { stdout: results }
}

test "the results are those of a race that no unattached runner was in" (size: u8) {
  meet = plain.any_meet(is_large: size % 4 == 3)
  trace(meet)
  attached = plain.Meet { ..meet, order: meet.order.filter(runner => runner.school != "") }
  expect result_lines(files_with_unattached(meet).run(meet.options())) == attached.results()
}

test "Unattached prints just what a blank school does, with --dq and --dq-each" (_seed: u8) {
  meet = plain.any_meet(is_large: false)
  trace(meet)
  options = "{meet.options()}{any_dq_options(meet, one_in: 3)} --dq-each"
  expect files_with_unattached(meet).run(options)
    == CommandResult { stdout: files_of(meet).run(options).stdout }
}
