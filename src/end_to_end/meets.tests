// The meets that the tests in this folder run, and the ways that they read the output.
import sim
import server/scenarios { CommandResult }
import /src/main { Files }
import /src/plain

pub const sample_results: Str = embed "../../sample/results.txt"

pub fn with_header(rows: Str) -> Text { "bib,name,school,division\n{rows}\n" }

// Has these rows of entries, and these bibs in its finishing order, with spaces between them.
pub fn small_meet(rows: Str, bibs: Str) -> Files {
  Files { entries: with_header(rows), finish: bibs.replace(" ", "\n") }
}

pub fn files_of(meet: plain.Meet) -> Files {
  Files { entries: meet.entries_file(), finish: meet.finish_file() }
}

// The lines after a run's summary, with single spaces, as the plain scorer gives them.
pub fn result_lines(run: CommandResult) -> List<Text> {
  expect run.exit_code == 0 and run.stderr == ""
  run.stdout.lines()[2..].filter(line => line != "").map(line => line.words().list().join(" "))
}

pub fn expect_plain_results(meet: plain.Meet) {
  trace(meet)
  expect result_lines(files_of(meet).run(meet.options())) == meet.results()
}
