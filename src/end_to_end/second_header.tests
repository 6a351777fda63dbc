// A header in the middle of the entries, as when two files are joined.
import server/scenarios { CommandResult }
import ./meets { small_meet }

with scenarios

test "a second header is refused though one of its headings differs" {
  rows = """
    1,Ana,Oak Hill,Large
    2,Bea,Elm Grove,Large
    Bib,Name,Division,Team
    3,Cleo,Large,Pine Ridge
    """
  expect small_meet(rows, "3 1 2").run("--scorers 1 --advance-teams 1 --records")
    == CommandResult { exit_code: 1, stderr: "xcscore: entries:4: this row is a second header\n" }
}

test "two different headings make a second header, and one doesn't" {
  rows = """
    1,Bib,Oak Hill,Large
    2,Bea,School,School
    3,Cleo Name,Elm School,Division 2
    No., NAME ,Class,School
    4,Dina,Large,Pine Ridge
    """
  expect small_meet(rows, "4 1 2 3").run("--scorers 1")
    == CommandResult { exit_code: 1, stderr: "xcscore: entries:5: this row is a second header\n" }
}
