// These tests run the real main on a simulated machine.
import sim
import server/scenarios { CommandResult, run_command, start_command, write_file }
import ./plain

const sample_entries: Str = embed "../sample/entries.csv"
const sample_finish: Str = embed "../sample/finish.txt"

// A meet's two files, which the command finds under these names.
pub data Files { entries: Text, finish: Text }

pub const sample = Files { entries: sample_entries, finish: sample_finish }

fn Files.on_machine(self, scene: fn()) {
  files = [("entries", @entries.bytes), ("finish", @finish.bytes)]
  scenarios.run(main, autostart: false, files: files, scene)
}

// Scores the meet on a machine of its own.
pub fn Files.run(self, options: Str = "") -> CommandResult {
  var ended = CommandResult {}
  @on_machine(() => { ended = run_command("entries finish {options}") })
  ended
}

fn with_sample(scene: fn()) { sample.on_machine(scene) }

test "a mistake in a file exits with 1, and nothing is scored" with scenarios {
  with_sample(() => {
    write_file("typo", "101\n1O2\n")
    expect run_command("entries typo")
      == CommandResult { exit_code: 1, stderr: "xcscore: typo:2: bib 1O2 isn't entered\n" }
    expect run_command("finish entries")
      == CommandResult { exit_code: 1, stderr: "xcscore: finish:1: there's no column named bib\n" }
  })
}

test "a missing file or a wrong option exits with 2" with scenarios {
  with_sample(() => {
    expect run_command("entries x")
      == CommandResult { exit_code: 2, stderr: "xcscore: \"x\": no such file or folder\n" }
    wrong_counts = ["--advance-teams 0", "--advance-runners -1", "--advance-runners 1.5"]
    for option in ["--scorers 0", "--displacers -1", "--tie-break coin"][..] + wrong_counts {
      expect run_command("entries finish {option}")
        is CommandResult { exit_code: 2, stdout: "", .. }
    }
  })
}

test "a reader that goes away ends the tool with 141" with scenarios {
  with_sample(() => {
    process = start_command("entries finish")
    process.close_output()
    expect process.wait_for_exit(1m) == 141
  })
}

// Runs the command on a meet, and returns the lines after its summary, with single spaces.
fn printed_lines(meet: plain.Meet, extra_options: Str = "") -> List<Text> {
  write_file("entries", meet.entries_file())
  write_file("finish", meet.finish_file())
  result_lines("{meet.options()}{extra_options}")
}

fn result_lines(options: Str) -> List<Text> {
  run = run_command("entries finish {options}")
  expect run.exit_code == 0 and run.stderr == ""
  run.stdout.lines()[2..].filter(line => line != "").map(line => line.words().list().join(" "))
}

// Runs the command on these rows of entries, and on bibs that have spaces between them.
fn run_meet(rows: Str, bibs: Str, options: Str = "") -> CommandResult {
  run_files(rows, bibs.replace(" ", "\n"), options)
}

fn run_files(rows: Str, finish: Str, options: Str) -> CommandResult {
  write_file("entries", "bib,name,school,division\n{rows}\n")
  write_file("finish", finish)
  run_command("entries finish {options}")
}

test "the records follow the dual meets, and a division doesn't count" with scenarios {
  rows = """
    11,,Elm Grove,League
    12,,Elm Grove,League
    13,,Elm Grove,League
    21,,Oak Hill,League
    22,,Oak Hill,League
    23,,Oak Hill,League
    31,,Ash Creek,League
    32,,Ash Creek,League
    33,,Ash Creek,League
    41,,Pine Ridge,League
    42,,Pine Ridge,League
    43,,Pine Ridge,League
    """
  results = """
    Finishers: 12 of 12 entered
    Scorers: 3. Displacers: 0. Tie-break: none.

    Division: League
      1  Oak Hill    10  1 3 6
      2  Pine Ridge  15  2 5 8
      3  Elm Grove   23  4 9 10
      4  Ash Creek   30  7 11 12

    Elm Grove vs. Oak Hill
      1  Oak Hill    7  1 2 4
      2  Elm Grove  14  3 5 6

    Elm Grove vs. Ash Creek
      1  Elm Grove   8  1 3 4
      2  Ash Creek  13  2 5 6

    Elm Grove vs. Pine Ridge
      1  Pine Ridge   8  1 3 4
      2  Elm Grove   13  2 5 6

    Oak Hill vs. Ash Creek
      1  Oak Hill    6  1 2 3
      2  Ash Creek  15  4 5 6

    Oak Hill vs. Pine Ridge
      1  Oak Hill     9  1 3 5
      2  Pine Ridge  12  2 4 6

    Ash Creek vs. Pine Ridge
      1  Pine Ridge   7  1 2 4
      2  Ash Creek   14  3 5 6

    Dual meet records
      Oak Hill    3-0
      Pine Ridge  2-1
      Elm Grove   1-2
      Ash Creek   0-3

    """
  with_sample(() => {
    options = "--scorers 3 --displacers 0 --records"
    expect run_meet(rows, "21 41 22 11 42 23 31 43 12 13 32 33", options)
      == CommandResult { stdout: results }
  })
}

test "equal records are in the order of the entries" with scenarios {
  rows = """
    11,,Pine,
    12,,Pine,
    13,,Pine,
    21,,Oak,
    22,,Oak,
    23,,Oak,
    31,,Elm,
    32,,Elm,
    33,,Elm,
    """
  results = """
    Finishers: 9 of 9 entered
    Scorers: 3. Displacers: 0. Tie-break: none.

    Pine vs. Oak
      1  Pine  10  2 3 5
      2  Oak   11  1 4 6

    Pine vs. Elm
      1  Elm   10  1 3 6
      2  Pine  11  2 4 5

    Oak vs. Elm
      1  Oak  10  1 4 5
      2  Elm  11  2 3 6

    Dual meet records
      Pine  1-1
      Oak   1-1
      Elm   1-1

    """
  with_sample(() => {
    options = "--scorers 3 --displacers 0 --records"
    expect run_meet(rows, "21 31 11 32 12 22 13 23 33", options)
      == CommandResult { stdout: results }
  })
}

test "a full team beats a short one, and two short teams count for neither" with scenarios {
  rows = """
    11,,Birch,
    12,,Birch,
    21,,Ash Creek,
    22,,Ash Creek,
    31,,Oak,
    32,,Oak,
    41,,Unattached,
    42,,Unattached,
    51,,Pine,
    52,,Pine,
    """
  results = """
    Finishers: 7 of 10 entered, including 2 unattached
    Scorers: 2. Displacers: 0. Tie-break: none.

    Birch vs. Ash Creek
      -  Birch      no score: 0 of 2 finishers
      -  Ash Creek  no score: 1 of 2 finishers

    Birch vs. Oak
      1  Oak    3  1 2
      -  Birch  no score: 0 of 2 finishers

    Birch vs. Pine
      1  Pine   3  1 2
      -  Birch  no score: 0 of 2 finishers

    Ash Creek vs. Oak
      1  Oak        3  1 2
      -  Ash Creek  no score: 1 of 2 finishers

    Ash Creek vs. Pine
      1  Pine       3  1 2
      -  Ash Creek  no score: 1 of 2 finishers

    Oak vs. Pine
      1  Pine  3  1 2
      2  Oak   7  3 4

    Dual meet records
      Pine       3-0
      Oak        2-1
      Birch      0-2
      Ash Creek  0-2

    """
  with_sample(() => {
    options = "--scorers 2 --displacers 0 --records"
    expect run_meet(rows, "41 21 42 51 52 31 32", options) == CommandResult { stdout: results }
  })
}

test "wins are aligned to the right, so that the hyphens line up" with scenarios {
  schools = "Ash Birch Cedar Dale Elm Fir Glen Holly Ivy Juniper Knoll".words().list()
  rows = List.filled_by(schools.size, index => "{index + 1},,{schools[index]},").join("\n")
  var results = "Finishers: 11 of 11 entered\nScorers: 1. Displacers: 0. Tie-break: none.\n"
  for index, host in schools {
    for guest in schools[index + 1..] {
      width = max(host.size, guest.size)
      results += "\n{host} vs. {guest}\n"
      results += "  1  {guest.pad_end(width)}  1  1\n  2  {host.pad_end(width)}  2  2\n"
    }
  }

  results += """

    Dual meet records
      Knoll    10-0
      Juniper   9-1
      Ivy       8-2
      Holly     7-3
      Glen      6-4
      Fir       5-5
      Elm       4-6
      Dale      3-7
      Cedar     2-8
      Birch     1-9
      Ash       0-10

    """
  with_sample(() => {
    expect run_meet(rows, "11 10 9 8 7 6 5 4 3 2 1", "--scorers 1 --displacers 0 --records")
      == CommandResult { stdout: results }
  })
}

test "the records come before any disqualification, which shows none" with scenarios {
  rows = """
    11,,Oak,
    12,,Oak,
    21,,Pine,
    22,,Pine,
    31,,Elm,
    """
  results = """
    Finishers: 5 of 5 entered
    Scorers: 1. Displacers: 0. Tie-break: none.

    Oak vs. Pine
      1  Oak   1  1
      2  Pine  2  2

    Oak vs. Elm
      1  Oak  1  1
      2  Elm  2  2

    Pine vs. Elm
      1  Pine  1  1
      2  Elm   2  2

    Dual meet records
      Oak   2-0
      Pine  1-1
      Elm   0-2

    If 11 (Oak) is disqualified:
      Oak vs. Pine (new ranking)
        Oak   1st with 1 -> 2nd with 2
        Pine  2nd with 2 -> 1st with 1
      Oak vs. Elm (new ranking)
        Oak  1st with 1 -> 2nd with 2
        Elm  2nd with 2 -> 1st with 1

    If 11 (Oak) is disqualified:
      Oak vs. Pine (new ranking)
        Oak   1st with 1 -> 2nd with 2
        Pine  2nd with 2 -> 1st with 1
      Oak vs. Elm (new ranking)
        Oak  1st with 1 -> 2nd with 2
        Elm  2nd with 2 -> 1st with 1

    If 21 (Pine) is disqualified:
      Pine vs. Elm (new ranking)
        Pine  1st with 1 -> 2nd with 2
        Elm   2nd with 2 -> 1st with 1

    If 31 (Elm) is disqualified:
      Oak vs. Elm (new ranking)
        Elm  2nd with 2 -> no score
      Pine vs. Elm (new ranking)
        Elm  2nd with 2 -> no score

    Finishers whose disqualification would change a ranking: 3 of 5

    """
  with_sample(() => {
    options = "--scorers 1 --displacers 0 --records --dq 11 --dq-each"
    expect run_meet(rows, "11 21 31 12 22", options) == CommandResult { stdout: results }
  })
}

test "a school with no opponent has a record, under its first spelling" with scenarios {
  rows = "1,Ana,St. Mary's,Open\n2,Bea,st. mary\u{2019}s,Open"
  results = """
    Finishers: 2 of 2 entered
    Scorers: 2. Displacers: 0. Tie-break: none.

    All runners
      Place  Runner
          1  2 Bea (St. Mary's)
          2  1 Ana (St. Mary's)

    Division: Open
      1  St. Mary's  3  1 2

    Runners: Open
      Place  Points  Runner
          1       1  2 Bea (St. Mary's)
          2       2  1 Ana (St. Mary's)

    Advancing: Open
      Team: St. Mary's

    Dual meet records
      St. Mary's  0-0

    """
  with_sample(() => {
    options = "--scorers 2 --displacers 0 --runners --advance-teams 1 --records"
    expect run_meet(rows, "2 1", options) == CommandResult { stdout: results }
  })
}

test "with no schools, the records' heading stands alone" with scenarios {
  rows = "1,Ana,,"
  results = """
    Finishers: 1 of 1 entered, including 1 unattached
    Scorers: 5. Displacers: 2. Tie-break: none.

    Dual meet records

    """
  with_sample(() => {
    options = "--records"
    expect run_meet(rows, "1", options) == CommandResult { stdout: results }
  })
}

test "a tie counts for neither school, unless a tie-break settles it" with scenarios {
  // Oak and Pine both score 5. Elm has 17 finishers, so with 15 displacers no heat can hold it.
  elms = List.filled_by(17, index => "{31 + index}")
  rows = "11,,Oak,\n12,,Oak,\n21,,Pine,\n22,,Pine,\n{elms.map(bib => "{bib},,Elm,").join("\n")}"
  bibs = "11 21 22 12 {elms.join(" ")}"
  options = "--scorers 2 --displacers {each(0, 15)} --records"
  with_sample(() => {
    expect run_meet(rows, bibs, "{options}{each("", " --tie-break next-runner")}").stdout
      .ends_with("\nDual meet records\n  Oak   1-0\n  Pine  1-0\n  Elm   0-2\n")
    expect run_meet(rows, bibs, "{options} --tie-break last-scorer").stdout
      .ends_with("\nDual meet records\n  Pine  2-0\n  Oak   1-1\n  Elm   0-2\n")
    expect run_meet(rows, bibs, "{options} --tie-break drop-last").stdout
      .ends_with("\nDual meet records\n  Oak   2-0\n  Pine  1-1\n  Elm   0-2\n")
  })
}

test "of schools with as many wins, the one with fewer losses comes first" with scenarios {
  // Oak ties Pine and loses to Elm, which Pine ties.
  rows = "11,,Oak,\n12,,Oak,\n21,,Pine,\n22,,Pine,\n31,,Elm,\n32,,Elm,"
  with_sample(() => {
    expect run_meet(rows, "21 31 11 32 12 22", "--scorers 2 --records").stdout
      .ends_with("\nDual meet records\n  Elm   1-0\n  Pine  0-0\n  Oak   0-1\n")
  })
}

test "the records match a plain scorer's" (size: u8) with scenarios {
  meet = plain.Meet { ..plain.any_meet(is_large: size % 4 == 3), lists_records: true }
  trace(meet)
  with_sample(() => { expect printed_lines(meet) == meet.results() })
}

test "the records change no other line, and their wins add up to their losses" (_seed: u8)
    with scenarios {
  meet = plain.any_individual_meet(is_large: false)
  dq = meet.order.filter(_ => Sim.below(4) == 0).map(runner => " --dq {runner.bib}").join("")
  options = "{meet.options()}{dq}{sim.one_of(["", " --dq-each"])}"
  trace((meet, options))
  with_sample(() => {
    write_file("entries", meet.entries_file())
    write_file("finish", meet.finish_file())
    printed = run_command("entries finish {options} --records").stdout
    (before, some(rest)) = printed.cut_text("\nDual meet records\n") else panic("no records")

    var wins = 0, losses = 0, size = 0
    for line in rest.lines() {
      if line.is_empty() { break }
      (won, lost) = (line.cut_last(' ').1 else "").cut('-')
      wins += won.to_int() else panic("no wins")
      losses += lost?.to_int() else panic("no losses")
      size += line.size + 1
    }

    expect wins == losses
    expect run_command("entries finish {options}")
      == CommandResult { stdout: "{before}{rest[size..]}" }
  })
}

test "a second header is refused though one of its headings differs" with scenarios {
  rows = """
    1,Ana,Oak Hill,Large
    2,Bea,Elm Grove,Large
    Bib,Name,Division,Team
    3,Cleo,Large,Pine Ridge
    """
  with_sample(() => {
    expect run_meet(rows, "3 1 2", "--scorers 1 --advance-teams 1 --records")
      == CommandResult { exit_code: 1, stderr: "xcscore: entries:4: this row is a second header\n" }
  })
}

test "two different headings make a second header, and one doesn't" with scenarios {
  rows = """
    1,Bib,Oak Hill,Large
    2,Bea,School,School
    3,Cleo Name,Elm School,Division 2
    No., NAME ,Class,School
    4,Dina,Large,Pine Ridge
    """
  with_sample(() => {
    expect run_meet(rows, "4 1 2 3", "--scorers 1")
      == CommandResult { exit_code: 1, stderr: "xcscore: entries:5: this row is a second header\n" }
  })
}
