// How names and bibs are printed.
import server/scenarios { CommandResult }
import ./meets { small_meet }

with scenarios

test "a runner with no name or school is shown by bib, and changes nothing" {
  expect small_meet("7,,,", "7")
    .run("--dq 7").stdout
    .ends_with("\nIf 7 (unattached) is disqualified:\n  No result changes.\n")
}

test "a direction mark or an escape is left out of the names that are shown" {
  rows = """
    1,Ana \u{200e} Diaz,Oak Hill\u{200e},\u{202a}Large\u{202c}
    2,Bea\u{1b} Cole,Oak Hill,Large
    3,Ren\u{fffd}e,\u{200f} Elm,Large
    4,\u{200e},Elm,Large
    """
  results = """
    Finishers: 4 of 4 entered
    Scorers: 2. Displacers: 2. Tie-break: none.

    All runners
      Place  Runner
          1  1 Ana Diaz (Oak Hill)
          2  3 Ren\u{fffd}e (Elm)
          3  2 Bea Cole (Oak Hill)
          4  4 (Elm)

    Division: Large
      1  Oak Hill  4  1 3
      2  Elm       6  2 4

    Runners: Large
      Place  Points  Runner
          1       1  1 Ana Diaz (Oak Hill)
          2       2  3 Ren\u{fffd}e (Elm)
          3       3  2 Bea Cole (Oak Hill)
          4       4  4 (Elm)

    Oak Hill vs. Elm
      1  Oak Hill  4  1 3
      2  Elm       6  2 4

    If 1 Ana Diaz (Oak Hill) is disqualified:
      Division: Large (new ranking)
        Oak Hill  1st with 4 -> no score
        Elm       2nd with 6 -> 1st with 3
      Oak Hill vs. Elm (new ranking)
        Oak Hill  1st with 4 -> no score
        Elm       2nd with 6 -> 1st with 3

    """
  expect small_meet(rows, "1 3 2 4").run("--scorers 2 --runners --dq 1")
    == CommandResult { stdout: results }
}

// Each ~ is in a name that's shown, and each ^ is inside a bib.
const marked_names = """
  A^1,~ Ana ~ Di~az~,~Oak ~ Hi~ll ~,~ Lar~ge~
  2,~,~Oak ~ Hi~ll ~,~ Lar~ge~
  3,Ren\u{fffd}e~,東~高 \u{fffd},~ Lar~ge~
  4,Dina~\t~Roy,東~高 \u{fffd},~ Lar~ge~
  """

test "a character that's unsafe to print is left out of every name, and marked in a bib" {
  marks = List
    .filled_by(0x110000, code => Char.of(u32(code)))
    .filter_map(char => char)
    .filter(char => char.is_unsafe_to_print() and not char.is_space())
  options = "--scorers 2 --runners --advance-teams 1 --advance-runners 2 --records --dq-each"
  clean_rows = marked_names.replace("~", "").replace("^", "\u{fffd}")
  results = small_meet(clean_rows, "A\u{fffd}1 3 2 4").run(options).stdout
  expect results.contains("A\u{fffd}1 Ana Diaz (Oak Hill)")
  expect results.contains("3 Ren\u{fffd}e (東高 \u{fffd})")
  for mark in marks {
    rows = marked_names.replace("~", "{mark}").replace("^", "{mark}")
    expect small_meet(rows, "A{mark}1 3 2 4").run(options) == CommandResult { stdout: results }
  }
}
