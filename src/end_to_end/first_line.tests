// The counts of finishers on the first line of the results.
import server/scenarios { CommandResult }
import /src/plain
import ./meets { files_with_unattached, small_meet }

with scenarios

test "the first line counts the finishers who have a school and no division" {
  rows = """
    1,Ana,Oak Hill,
    2,Bea,Oak Hill,Large
    3,Cleo,Pine Ridge,Large
    4,Dina,Unattached,
    5,Eva,Pine Ridge, ; 
    6,Faye,Pine Ridge,
    """
  results = """
    Finishers: 5 of 6 entered, including 1 unattached and 2 in no division
    Scorers: 1. Displacers: 2. Tie-break: none.

    Division: Large
      1  Pine Ridge  1  1
      2  Oak Hill    2  2

    Oak Hill vs. Pine Ridge
      1  Oak Hill    1  1 (3)
      2  Pine Ridge  2  2 (4)

    """
  expect small_meet(rows, "1 4 3 2 5").run("--scorers 1") == CommandResult { stdout: results }
}

test "with every division blank, the first line says why nobody advances" {
  rows = """
    1,Ana,Oak Hill,
    2,Bea,Pine Ridge,
    """
  results = """
    Finishers: 2 of 2 entered, including 2 in no division
    Scorers: 1. Displacers: 2. Tie-break: none.

    Oak Hill vs. Pine Ridge
      1  Pine Ridge  1  1
      2  Oak Hill    2  2

    """
  expect small_meet(rows, "2 1").run("--scorers 1 --advance-teams 1")
    == CommandResult { stdout: results }
}

test "a day of dual meets has no count of runners in no division" {
  rows = """
    1,Bib,Oak Hill,
    2,Bea,Pine Ridge,
    3,Cleo,,Large
    """
  results = """
    Finishers: 3 of 3 entered, including 1 unattached
    Scorers: 1. Displacers: 2. Tie-break: none.

    Oak Hill vs. Pine Ridge
      1  Pine Ridge  1  1
      2  Oak Hill    2  2

    """
  expect small_meet(rows, "2 3 1").run("--scorers 1") == CommandResult { stdout: results }
}

// The bibs in the divisions' tables of runners.
fn bibs_in_divisions(printed: Str) -> Set<Text> {
  var bibs = Set<Text>()
  for table in printed.split_text("\n\n") {
    if not table.starts_with("Runners: ") { continue }
    for row in table.lines()[2..] { bibs.add(row.words().get(2) else panic("no bib")) }
  }

  bibs
}

test "every finisher is in a division's table or is counted once on the first line" (_seed: u8) {
  meet = plain.Meet { ..plain.any_individual_meet(is_large: false), lists_runners: true }
  trace(meet)
  printed = files_with_unattached(meet).run(meet.options()).stdout
  if not printed.contains("\nDivision: ") and not meet.has_advancing() { return }

  including = printed.lines()[0].cut_text(", including ").1 else ""
  counted = including.words().filter_map(word => word.to_int()).sum()
  expect bibs_in_divisions(printed).size + counted == meet.order.size
}
