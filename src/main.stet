// xcscore ENTRIES FINISH [OPTIONS]
import cli
import io
import system
import ./contests { Judge }
import ./disqualification { WhatIf }
import ./entries { BadLine, Entries }
import ./race { Race }
import ./ranking { TieBreak }
import ./report { Report }
import ./scoring { Displacers, Position, Rules, Scorers }

// Scores one cross country race for every division and every pair of schools.
data Options {
  entries: cli.File,           // a CSV file with the columns bib, name, school and division
  finish: cli.File,            // one bib on each line, winner first
  scorers: Scorers = 5,        // how many of a team's runners score
  displacers: Displacers = 2,  // how many more push opponents back
  tie_breaks: List<TieBreak>,  // rules for ties, tried in order
  dq: List<Text>,              // show what changes if these runners are all disqualified
  dq_each: Bool,               // try each finisher, and show who would change a ranking
}

Options is cli.Cli {
  entries as "ENTRIES", finish as "FINISH", tie_breaks as "--tie-break", dq as "--dq BIB"
}

// Something that the official has to correct before the meet can be scored.
data BadInput { message: Text }

fn parse_file<T: Owned>(file: cli.File, parse: fn(Str) -> T fails BadLine) -> T {
  parse(io.read_text(file.path())) catch BadLine(e) {
    fail BadInput { message: "{file.text()}:{e.line}: {e.reason}" }
  }
}

fn find_finisher(bib: Str, entry_list: Entries, finish: Race) -> Position {
  runner = entry_list.roster.find(bib)
    else fail BadInput { message: "--dq: bib {bib} isn't entered" }
  finish.position_of(runner) else fail BadInput { message: "--dq: bib {bib} didn't finish" }
}

fn print_results(report: Report, edit judge: Judge, print: fn([u8]) fails io.Error) {
  var out = ""
  report.add_summary(edit out, judge)
  print(out)
  contests.each_contest(report.entries, contest => {
    out.clear()
    report.add_outcome(edit out, contest, judge.decide(contest, report.entries, report.race.teams))
    print(out)
  })
}

fn print_changes(
  report: Report,
  edit judge: Judge,
  disqualified: [Position],
  print: fn([u8]) fails io.Error,
) {
  var what_if = WhatIf(report.entries, report.race), out = "", has_changes = false
  report.add_disqualified(edit out, disqualified)
  print(out)
  what_if.each_change(disqualified, edit judge, (contest, changes) => {
    has_changes = true
    out.clear()
    report.add_changes(edit out, contest, changes)
    print(out)
  })

  if not has_changes { print("  No result changes.\n") }
}

// Nearly every scorer's disqualification changes some score, so this shows only teams that move.
fn print_decisive_runners(report: Report, edit judge: Judge, print: fn([u8]) fails io.Error) {
  var what_if = WhatIf(report.entries, report.race), out = "", decisive = 0
  for index in 0..report.race.order.size {
    disqualified = [Position(index)]
    out.clear()
    what_if.each_change(disqualified, edit judge, (contest, changes) => {
      moves = changes.filter(change => change.moves_team())
      if moves.is_empty() { return }
      if out.is_empty() { report.add_disqualified(edit out, disqualified) }
      report.add_changes(edit out, contest, moves)
    })

    decisive += Int(not out.is_empty())
    print(out)
  }

  print(
    "\nFinishers whose disqualification would change a ranking: {decisive} of {report.race.order.size}\n"
  )
}

// All the input is checked before anything is printed.
fn run(options: Options) {
  entry_list = parse_file(options.entries, text => entries.parse(text))
  finish = parse_file(options.finish, text => race.parse(text, entry_list))
  disqualified = Set.of(options.dq.map(bib => find_finisher(bib, entry_list, finish))).keys()

  rules = Rules { scorers: options.scorers, displacers: options.displacers }
  var judge = Judge(rules, options.tie_breaks, finish.order.size)
  report = Report(entry_list, finish, rules.scorers)
  io.with_stdout(print => {
    print_results(report, edit judge, print)
    if not disqualified.is_empty() { print_changes(report, edit judge, disqualified, print) }
    if options.dq_each { print_decisive_runners(report, edit judge, print) }
  })
}

fn main() -> u8 {
  options = cli.read<Options>("xcscore") catch e { return cli.report(e) }
  run(options) catch failure {
    return match failure {
      BadInput(e) => io.report(1, "xcscore: {system.unquoted_line(e.message)}")
      io.Error(e) => io.report(2, "xcscore: {e}")
    }
  }

  0
}
