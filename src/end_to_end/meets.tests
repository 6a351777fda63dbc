// The meets that the tests in this folder run, and the ways that they read the output.
import sim
import sim
import server/scenarios { CommandResult }
import /src/main { Files }
import /src/plain
import ./spellings { respelled }

pub const sample_results: Str = embed "../../sample/results.txt"

pub fn with_header(rows: Str) -> Text { "bib,name,school,division\n{rows}\n" }

// Has these rows of entries, and these bibs in its finishing order, with spaces between them.
pub fn small_meet(rows: Str, bibs: Str) -> Files {
  Files { entries: with_header(rows), finish: bibs.replace(" ", "\n") }
}

pub fn files_of(meet: plain.Meet) -> Files {
  Files { entries: meet.entries_file(), finish: meet.finish_file() }
}

// The same, with each missing school left blank or written as Unattached, in any spelling.
pub fn files_with_unattached(meet: plain.Meet) -> Files {
  entrants = meet.entrants.map(entrant => plain.Entrant {
    ..entrant,
    school: if entrant.school != "" {
      entrant.school
    } else {
      respelled(sim.one_of(["", "Unattached", "Unattached"]))
    },
  })

  files_of(plain.Meet { ..meet, entrants })
}

// Returns a `--dq` option for about one finisher in every `one_in`, each with a space before it.
pub fn any_dq_options(meet: plain.Meet, one_in: Int) -> Text {
  meet.order.filter(_ => Sim.below(one_in) == 0).map(runner => " --dq {runner.bib}").join("")
}

// The lines after a run's summary, with single spaces, as the plain scorer gives them.
pub fn result_lines(run: CommandResult) -> List<Text> {
  expect run.exit_code == 0 and run.stderr == ""
  run.stdout.lines()[2..].filter(line => line != "").map(line => line.words().list().join(" "))
}

pub fn expect_plain_results(meet: plain.Meet) {
  trace(meet)
  expect result_lines(files_of(meet).run(meet.options())) == meet.results()
}
