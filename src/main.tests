// These tests run the real main on a simulated machine.
import sim
import server/scenarios { CommandResult, run_command, start_command, write_file }

const sample_entries: Str = embed "../sample/entries.csv"
const sample_finish: Str = embed "../sample/finish.txt"

// A meet's two files, which the command finds under these names.
pub data Files { entries: Text, finish: Text }

pub const sample = Files { entries: sample_entries, finish: sample_finish }

fn Files.on_machine(self, scene: fn()) {
  files = [("entries", @entries.bytes), ("finish", @finish.bytes)]
  scenarios.run(main, autostart: false, files: files, scene)
}

// Scores the meet on a machine of its own.
pub fn Files.run(self, options: Str = "") -> CommandResult {
  var ended = CommandResult {}
  @on_machine(() => { ended = run_command("entries finish {options}") })
  ended
}

fn with_sample(scene: fn()) { sample.on_machine(scene) }

test "a mistake in a file exits with 1, and nothing is scored" with scenarios {
  with_sample(() => {
    write_file("typo", "101\n1O2\n")
    expect run_command("entries typo")
      == CommandResult { exit_code: 1, stderr: "xcscore: typo:2: bib 1O2 isn't entered\n" }
    expect run_command("finish entries")
      == CommandResult { exit_code: 1, stderr: "xcscore: finish:1: there's no column named bib\n" }
  })
}

test "a missing file or a wrong option exits with 2" with scenarios {
  with_sample(() => {
    expect run_command("entries x")
      == CommandResult { exit_code: 2, stderr: "xcscore: \"x\": no such file or folder\n" }
    wrong_counts = ["--advance-teams 0", "--advance-runners -1", "--advance-runners 1.5"]
    for option in ["--scorers 0", "--displacers -1", "--tie-break coin"][..] + wrong_counts {
      expect run_command("entries finish {option}")
        is CommandResult { exit_code: 2, stdout: "", .. }
    }
  })
}

test "a reader that goes away ends the tool with 141" with scenarios {
  with_sample(() => {
    process = start_command("entries finish")
    process.close_output()
    expect process.wait_for_exit(1m) == 141
  })
}

// Runs the command on these rows of entries, and on bibs that have spaces between them.
fn run_meet(rows: Str, bibs: Str, options: Str = "") -> CommandResult {
  run_files(rows, bibs.replace(" ", "\n"), options)
}

fn run_files(rows: Str, finish: Str, options: Str) -> CommandResult {
  write_file("entries", "bib,name,school,division\n{rows}\n")
  write_file("finish", finish)
  run_command("entries finish {options}")
}

test "a second header is refused though one of its headings differs" with scenarios {
  rows = """
    1,Ana,Oak Hill,Large
    2,Bea,Elm Grove,Large
    Bib,Name,Division,Team
    3,Cleo,Large,Pine Ridge
    """
  with_sample(() => {
    expect run_meet(rows, "3 1 2", "--scorers 1 --advance-teams 1 --records")
      == CommandResult { exit_code: 1, stderr: "xcscore: entries:4: this row is a second header\n" }
  })
}

test "two different headings make a second header, and one doesn't" with scenarios {
  rows = """
    1,Bib,Oak Hill,Large
    2,Bea,School,School
    3,Cleo Name,Elm School,Division 2
    No., NAME ,Class,School
    4,Dina,Large,Pine Ridge
    """
  with_sample(() => {
    expect run_meet(rows, "4 1 2 3", "--scorers 1")
      == CommandResult { exit_code: 1, stderr: "xcscore: entries:5: this row is a second header\n" }
  })
}
