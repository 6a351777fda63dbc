// xcscore ENTRIES FINISH [OPTIONS]
import cli
import io
import system
import ./contests { Judge }
import ./entries { BadLine, Entries }
import ./race { Race }
import ./ranking { TieBreak }
import ./report { Report }
import ./scoring { Displacers, Rules, Scorers }

// Scores one cross country race for every division and every pair of schools.
data Options {
  entries: cli.File,           // a CSV file with the columns bib, name, school and division
  finish: cli.File,            // one bib on each line, winner first
  scorers: Scorers = 5,        // how many of a team's runners score
  displacers: Displacers = 2,  // how many more push opponents back
  tie_breaks: List<TieBreak>,  // how to break ties; repeat it to give a fallback
}

Options is cli.Cli {
  entries as "ENTRIES", finish as "FINISH", tie_breaks as "--tie-break"
}

// Something that the official has to correct before the meet can be scored.
data BadInput { message: Text }

fn parse_file<T: Owned>(file: cli.File, parse: fn(Str) -> T fails BadLine) -> T {
  parse(io.read_text(file.path())) catch BadLine(e) {
    fail BadInput { message: "{file.text()}:{e.line}: {e.reason}" }
  }
}

fn print_results(report: Report, entry_list: Entries, finish: Race, edit judge: Judge) {
  io.with_stdout(print => {
    var out = ""
    report.add_summary(edit out, finish, judge)
    print(out)
    contests.each_contest(entry_list, contest => {
      out.clear()
      report.add_outcome(edit out, contest, judge.decide(contest, entry_list, finish.teams))
      print(out)
    })
  })
}

// All the input is checked before anything is printed.
fn run(options: Options) {
  entry_list = parse_file(options.entries, text => entries.parse(text))
  finish = parse_file(options.finish, text => race.parse(text, entry_list))

  rules = Rules { scorers: options.scorers, displacers: options.displacers }
  var judge = Judge(rules, options.tie_breaks, finish.order.size)
  print_results(Report(entry_list, rules.scorers), entry_list, finish, edit judge)
}

fn main() -> u8 {
  options = cli.read<Options>("xcscore") catch e { return cli.report(e) }
  run(options) catch failure {
    return match failure {
      BadInput(e) => io.report(1, "xcscore: {system.unquoted_line(e.message)}")
      io.Error(e) => io.report(2, "xcscore: {e}")
    }
  }

  0
}
