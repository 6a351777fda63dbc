// Who advances from each division, and who would go in or out.
import server/scenarios { CommandResult }
import ./meets { small_meet }

with scenarios

test "each division decides alone who advances" {
  rows = """
    11,Ana,Oak Hill,Open;League
    12,Bea,Oak Hill,Open;League
    13,Cleo,Oak Hill,Open;League
    21,Iris,Pine Ridge,Open
    22,Jo,Pine Ridge,Open
    41,Uma,Ash Creek,Small
    """
  results = """
    Finishers: 5 of 6 entered
    Scorers: 2. Displacers: 0. Tie-break: none.

    All runners
      Place  Runner
          1  21 Iris (Pine Ridge)
          2  11 Ana (Oak Hill)
          3  22 Jo (Pine Ridge)
          4  12 Bea (Oak Hill)
          5  13 Cleo (Oak Hill)
          -  41 Uma (Ash Creek)

    Division: Open
      1  Pine Ridge  4  1 3
      2  Oak Hill    6  2 4

    Runners: Open
      Place  Points  Runner
          1       1  21 Iris (Pine Ridge)
          2       2  11 Ana (Oak Hill)
          3       3  22 Jo (Pine Ridge)
          4       4  12 Bea (Oak Hill)
          5       -  13 Cleo (Oak Hill)

    Advancing: Open
      Team: Pine Ridge
      Individual: 11 Ana (Oak Hill)
      Individual: 12 Bea (Oak Hill)
      Individual: 13 Cleo (Oak Hill)

    Division: League
      1  Oak Hill  3  1 2

    Runners: League
      Place  Points  Runner
          1       1  11 Ana (Oak Hill)
          2       2  12 Bea (Oak Hill)
          3       -  13 Cleo (Oak Hill)

    Advancing: League
      Team: Oak Hill

    Division: Small
      -  Ash Creek  no score: 0 of 2 finishers

    Runners: Small
      Place  Points  Runner

    Advancing: Small
      Nobody.

    Oak Hill vs. Pine Ridge
      1  Pine Ridge  4  1 3
      2  Oak Hill    6  2 4

    Oak Hill vs. Ash Creek
      1  Oak Hill   3  1 2
      -  Ash Creek  no score: 0 of 2 finishers

    Pine Ridge vs. Ash Creek
      1  Pine Ridge  3  1 2
      -  Ash Creek   no score: 0 of 2 finishers

    """
  options = "--scorers 2 --displacers 0 --runners --advance-teams 1 --advance-runners 3"
  expect small_meet(rows, "21 11 22 12 13").run(options) == CommandResult { stdout: results }
}

test "teams that are tied across the cut all go, until one is left short" {
  rows = """
    11,Ana,Oak Hill,Open
    12,Bea,Oak Hill,Open
    21,Iris,Pine Ridge,Open
    22,Jo,Pine Ridge,Open
    31,Pia,Elm Grove,Open
    32,Quinn,Elm Grove,Open
    41,Uma,Ash Creek,Open
    51,Zoe,Unattached,Open
    """
  results = """
    Finishers: 8 of 8 entered, including 1 unattached
    Scorers: 2. Displacers: 0. Tie-break: none.

    Division: Open
      1  Oak Hill     5  1 4  tied
      1  Pine Ridge   5  2 3  tied
      3  Elm Grove   11  5 6
      -  Ash Creek   no score: 1 of 2 finishers

    Advancing: Open
      Team: Oak Hill
      Team: Pine Ridge
      Individual: 41 Uma (Ash Creek)
      Individual: 31 Pia (Elm Grove)

    Oak Hill vs. Pine Ridge
      1  Oak Hill    5  1 4  tied
      1  Pine Ridge  5  2 3  tied

    Oak Hill vs. Elm Grove
      1  Oak Hill   3  1 2
      2  Elm Grove  7  3 4

    Oak Hill vs. Ash Creek
      1  Oak Hill   3  1 2
      -  Ash Creek  no score: 1 of 2 finishers

    Pine Ridge vs. Elm Grove
      1  Pine Ridge  3  1 2
      2  Elm Grove   7  3 4

    Pine Ridge vs. Ash Creek
      1  Pine Ridge  3  1 2
      -  Ash Creek   no score: 1 of 2 finishers

    Elm Grove vs. Ash Creek
      1  Elm Grove  3  1 2
      -  Ash Creek  no score: 1 of 2 finishers

    If 22 Jo (Pine Ridge) is disqualified:
      Advancing: Open
        Team out: Pine Ridge
        Individual out: 31 Pia (Elm Grove)
        Individual in: 21 Iris (Pine Ridge)
      Division: Open (new ranking)
        Oak Hill    tied 1st with 5 -> 1st with 3
        Pine Ridge  tied 1st with 5 -> no score
        Elm Grove   3rd with 11 -> 2nd with 7
      Oak Hill vs. Pine Ridge (new ranking)
        Oak Hill    tied 1st with 5 -> 1st with 3
        Pine Ridge  tied 1st with 5 -> no score
      Pine Ridge vs. Elm Grove (new ranking)
        Pine Ridge  1st with 3 -> no score
        Elm Grove   2nd with 7 -> 1st with 3
      Pine Ridge vs. Ash Creek (new ranking)
        Pine Ridge  1st with 3 -> no score

    """
  options = "--scorers 2 --displacers 0 --advance-teams 1 --advance-runners 2 --dq 22"
  expect small_meet(rows, "51 41 11 21 22 12 31 32").run(options)
    == CommandResult { stdout: results }
}

test "an individual who takes no points can still lose her place" {
  rows = """
    11,Ana,Oak Hill,Open
    12,Bea,Oak Hill,Open
    21,Iris,Pine Ridge,Open
    22,Jo,Pine Ridge,Open
    41,Uma,Ash Creek,Open
    51,Zoe,Unattached,Open
    """
  results = """
    Finishers: 6 of 6 entered, including 1 unattached
    Scorers: 2. Displacers: 0. Tie-break: none.

    Division: Open
      1  Oak Hill    4  1 3
      2  Pine Ridge  6  2 4
      -  Ash Creek   no score: 1 of 2 finishers

    Advancing: Open
      Individual: 41 Uma (Ash Creek)
      Individual: 11 Ana (Oak Hill)

    Oak Hill vs. Pine Ridge
      1  Oak Hill    4  1 3
      2  Pine Ridge  6  2 4

    Oak Hill vs. Ash Creek
      1  Oak Hill   3  1 2
      -  Ash Creek  no score: 1 of 2 finishers

    Pine Ridge vs. Ash Creek
      1  Pine Ridge  3  1 2
      -  Ash Creek   no score: 1 of 2 finishers

    If 41 Uma (Ash Creek) is disqualified:
      Advancing: Open
        Individual out: 41 Uma (Ash Creek)
        Individual in: 21 Iris (Pine Ridge)

    """
  options = "--scorers 2 --displacers 0 --advance-runners 2 --dq 41"
  expect small_meet(rows, "51 41 11 21 12 22").run(options) == CommandResult { stdout: results }
}

test "teams go out in their old order, and come in in their new one" {
  rows = "1,,Ash,A\n2,,Elm,A\n3,,Fir,A\n4,,Fir,A\n5,,Yew,A"
  options = "--scorers 1 --advance-teams 2 --dq 1 --dq 2 --dq 3"
  expect small_meet(rows, "2 1 3 5 4").run(options).stdout.contains("""
    are disqualified:
      Advancing: A
        Team out: Elm
        Team out: Ash
        Team in: Yew
        Team in: Fir
      Division: A (new ranking)
    """)
}

test "--dq-each shows and counts a runner who changes only who advances" {
  rows = """
    11,Ana,Oak Hill,Open
    12,Bea,Oak Hill,Open
    13,Cleo,Oak Hill,Open
    21,Iris,Pine Ridge,Open
    22,Jo,Pine Ridge,Open
    23,Kira,Pine Ridge,Open
    41,Uma,Ash Creek,Open
    """
  results = """
    Finishers: 7 of 7 entered
    Scorers: 2. Displacers: 1. Tie-break: none.

    Division: Open
      1  Oak Hill    3  1 2 (3)
      2  Pine Ridge  9  4 5 (6)
      -  Ash Creek   no score: 1 of 2 finishers

    Advancing: Open
      Team: Oak Hill
      Individual: 41 Uma (Ash Creek)
      Individual: 21 Iris (Pine Ridge)

    Oak Hill vs. Pine Ridge
      1  Oak Hill    3  1 2 (3)
      2  Pine Ridge  9  4 5 (6)

    Oak Hill vs. Ash Creek
      1  Oak Hill   3  1 2 (3)
      -  Ash Creek  no score: 1 of 2 finishers

    Pine Ridge vs. Ash Creek
      1  Pine Ridge  3  1 2 (3)
      -  Ash Creek   no score: 1 of 2 finishers

    If 41 Uma (Ash Creek) is disqualified:
      Advancing: Open
        Individual out: 41 Uma (Ash Creek)
        Individual in: 22 Jo (Pine Ridge)

    If 21 Iris (Pine Ridge) is disqualified:
      Advancing: Open
        Individual out: 21 Iris (Pine Ridge)
        Individual in: 22 Jo (Pine Ridge)

    Finishers whose disqualification would change a ranking or who advances: 2 of 7

    """
  options = "--scorers 2 --displacers 1 --advance-teams 1 --advance-runners 2 --dq-each"
  expect small_meet(rows, "11 12 13 41 21 22 23").run(options) == CommandResult { stdout: results }
}

test "runners who are disqualified together can change several divisions' lists" {
  rows = """
    11,,Oak,Open;League
    12,,Oak,Open;League
    21,,Pine,Open;League
    22,,Pine,Open;League
    31,,Elm,Open
    """
  results = """
    Finishers: 5 of 5 entered
    Scorers: 1. Displacers: 0. Tie-break: none.

    Division: Open
      1  Oak   1  1
      2  Elm   2  2
      3  Pine  3  3

    Advancing: Open
      Team: Oak
      Individual: 31 (Elm)

    Division: League
      1  Oak   1  1
      2  Pine  2  2

    Advancing: League
      Team: Oak
      Individual: 21 (Pine)

    Oak vs. Pine
      1  Oak   1  1
      2  Pine  2  2

    Oak vs. Elm
      1  Oak  1  1
      2  Elm  2  2

    Pine vs. Elm
      1  Elm   1  1
      2  Pine  2  2

    If 31 (Elm) and 11 (Oak) are disqualified:
      Advancing: Open
        Team out: Oak
        Team in: Pine
        Individual out: 31 (Elm)
        Individual in: 12 (Oak)
      Advancing: League
        Team out: Oak
        Team in: Pine
        Individual out: 21 (Pine)
        Individual in: 12 (Oak)
      Division: Open (new ranking)
        Oak   1st with 1 -> 2nd with 2
        Elm   2nd with 2 -> no score
        Pine  3rd with 3 -> 1st with 1
      Division: League (new ranking)
        Oak   1st with 1 -> 2nd with 2
        Pine  2nd with 2 -> 1st with 1
      Oak vs. Pine (new ranking)
        Oak   1st with 1 -> 2nd with 2
        Pine  2nd with 2 -> 1st with 1
      Oak vs. Elm (new ranking)
        Elm  2nd with 2 -> no score
      Pine vs. Elm (new ranking)
        Elm   1st with 1 -> no score
        Pine  2nd with 2 -> 1st with 1

    """
  options =
    "--scorers 1 --displacers 0 --advance-teams 1 --advance-runners 1 --dq 31 --dq 11 --dq 31"
  expect small_meet(rows, "11 31 21 12 22").run(options) == CommandResult { stdout: results }
}
