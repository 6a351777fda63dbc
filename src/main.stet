// xcscore ENTRIES FINISH [OPTIONS]
import cli
import io
import system
import ./advancing { Quota }
import ./agenda { Request }
import ./bad_line { BadLine }
import ./entries { Entries }
import ./entry_file
import ./page { Page }
import ./printout { Printout }
import ./race { Race }
import ./ranking { TieBreak }
import ./scoring { Displacers, Position, Rules, Scorers }
import ./spelling

// Scores one cross country race for every division and every pair of schools.
data Options {
  entries: cli.File,  // a CSV file with the columns bib, name, school and division
  finish: cli.File,  // one bib on each line, winner first, and perhaps a time: 106,17:02.3
  scorers: Scorers = 5,  // how many of a team's runners score
  displacers: Displacers = 2,  // how many more push opponents back
  tie_breaks: List<TieBreak>,  // rules for ties, tried in order
  runners: Bool,  // list all the runners, and each division's
  advance_teams: Spots?,  // advance each division's teams that are ranked N or better
  advance_runners: Spots?,  // advance each division's first N runners whose teams don't
  records: Bool,  // list each school's wins and losses in dual meets
  dq: List<Text>,  // show what changes if these runners are all disqualified
  dq_each: Bool,  // try each finisher, and show who would change a ranking or who advances
}

type Spots = Int where it >= 1, "must be at least 1"

Options is cli.Cli {
  entries as "ENTRIES", finish as "FINISH", tie_breaks as "--tie-break", dq as "--dq BIB"
}

fn Options.quota(self) -> Quota? {
  if @advance_teams is none and @advance_runners is none { return none }
  Quota { teams: @advance_teams else 0, runners: @advance_runners else 0 }
}

// Something that the official has to correct before the meet can be scored.
data BadInput { message: Text }

fn parse_file<T: Owned>(file: cli.File, parse: fn(Str) -> T fails BadLine) -> T {
  parse(io.read_text(file.path())) catch BadLine(e) {
    fail BadInput { message: "{file.text()}:{e.line}: {e.reason}" }
  }
}

fn find_finisher(written: Str, entry_list: Entries, finish: Race) -> Position {
  bib = spelling.trim(written)
  runner = entry_list.roster.find(bib)
    else fail BadInput { message: "--dq: bib {bib} isn't entered" }
  finish.position_of(runner) else fail BadInput { message: "--dq: bib {bib} didn't finish" }
}

const page_size = 256 * 1024

fn write(page: Page) { io.with_stdout(print => print(page.written())) }

// Writing takes longer than scoring does, so a second thread makes each page while the last one is
// written. A small meet fits on one page, and doesn't start it.
fn print_all(edit printout: Printout) {
  var pages: List<Page> = [Page(page_size)]
  printout.fill(edit pages[0])
  if printout.is_finished() { return write(pages[0]) }

  pages.push(Page(page_size))
  _ = pages.pipeline(
    Int.max_value(),
    (index, edit page) => {
      if index == 0 { return true }
      if printout.is_finished() { return false }
      printout.fill(edit page)
      true
    },
    (_, edit page) => write(page),
  )
}

// All the input is checked before anything is printed.
fn run(options: Options) {
  entry_list = parse_file(options.entries, text => entry_file.parse(text))
  finish = parse_file(options.finish, text => race.parse(text, entry_list))
  request = Request {
    rules: Rules { scorers: options.scorers, displacers: options.displacers },
    tie_breaks: options.tie_breaks,
    disqualified: Set.of(options.dq.map(bib => find_finisher(bib, entry_list, finish))).keys(),
    tries_each: options.dq_each,
    lists_runners: options.runners,
    quota: options.quota(),
    lists_records: options.records,
  }

  var printout = Printout(entry_list, finish, request)
  print_all(edit printout)
}

fn main() -> u8 {
  options = cli.read<Options>("xcscore") catch e { return cli.report(e) }
  run(options) catch failure {
    return match failure {
      BadInput(e) => io.report(1, "xcscore: {system.unquoted_line(e.message)}")
      io.Error(e) => io.report(2, "xcscore: {e}")
    }
  }

  0
}
