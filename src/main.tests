// Runs the real main on a simulated machine, and tests how it exits. The tests of what it prints
// are in end_to_end/, with a file for each subject.
import server/scenarios { CommandResult, run_command, start_command, write_file }

with scenarios

const sample_entries: Str = embed "../sample/entries.csv"
const sample_finish: Str = embed "../sample/finish.txt"

// A meet's two files, which the command finds under these names.
pub data Files { entries: Text, finish: Text }

pub const sample = Files { entries: sample_entries, finish: sample_finish }

fn Files.on_machine(self, scene: fn()) {
  files = [("entries", @entries.bytes), ("finish", @finish.bytes)]
  scenarios.run(main, autostart: false, files: files, scene)
}

// Scores the meet on a machine of its own.
pub fn Files.run(self, options: Str = "") -> CommandResult {
  var ended = CommandResult {}
  @on_machine(() => { ended = run_command("entries finish {options}") })
  ended
}

test "a mistake in a file exits with 1, and nothing is scored" {
  sample.on_machine(() => {
    write_file("typo", "101\n1O2\n")
    expect run_command("entries typo")
      == CommandResult { exit_code: 1, stderr: "xcscore: typo:2: bib 1O2 isn't entered\n" }
    expect run_command("finish entries")
      == CommandResult { exit_code: 1, stderr: "xcscore: finish:1: there's no column named bib\n" }
  })
}

test "a missing file or a wrong option exits with 2" {
  sample.on_machine(() => {
    expect run_command("entries x")
      == CommandResult { exit_code: 2, stderr: "xcscore: \"x\": no such file or folder\n" }
    wrong_counts = ["--advance-teams 0", "--advance-runners -1", "--advance-runners 1.5"]
    for option in ["--scorers 0", "--displacers -1", "--tie-break coin"][..] + wrong_counts {
      expect run_command("entries finish {option}")
        is CommandResult { exit_code: 2, stdout: "", .. }
    }
  })
}

test "a repeated bib, a --dq of someone who didn't finish and no scorers are each refused" {
  entries = "bib,name,school,division\n11,,Oak,Open\n12,,Oak,Open\n21,,Pine,Open\n"
  expect Files { entries, finish: "11\n21\n12\n21\n" }.run("--scorers 1") == CommandResult {
    exit_code: 1,
    stderr: "xcscore: finish:4: bib 21 already finished on line 2\n",
  }

  expect Files { entries, finish: "11\n21\n" }.run("--scorers 1 --dq 12")
    == CommandResult { exit_code: 1, stderr: "xcscore: --dq: bib 12 didn't finish\n" }

  refused = Files { entries, finish: "11\n21\n12\n" }.run("--scorers 0")
  expect refused.exit_code == 2 and refused.stdout == "" and refused.stderr.contains("--scorers")
}

test "a reader that goes away ends the tool with 141" {
  sample.on_machine(() => {
    process = start_command("entries finish")
    process.close_output()
    expect process.wait_for_exit(1m) == 141
  })
}
