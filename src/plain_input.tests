// The plain readers of both files, which the tests compare the program's with.
import csv
import printf
import unicode
import ./bad_line { BadLine }
import ./plain
import ./scoring { Position, TeamId, Teams }

pub type RunnerId = Size
pub type DivisionId = Size

// An unattached runner has no school, and is in no team.
pub data Runner { bib: Text, name: Text, school: Text?, teams: List<TeamId> }

// A team with no division is the whole school.
pub data Team { school: Text, division: DivisionId? }

pub data Division { name: Text, teams: List<TeamId> }

// Every list is in order of first appearance in the file.
pub type Entries {
  pub readonly runners: List<Runner> = [],
  pub readonly teams: List<Team> = [],
  pub readonly schools: List<TeamId> = [],
  pub readonly divisions: List<Division> = [],
  runner_ids: Map<Text, RunnerId> = Map(),
  school_ids: Map<Text, TeamId> = Map(),
  division_ids: Map<Text, DivisionId> = Map(),
  division_team_ids: Map<(TeamId, DivisionId), TeamId> = Map(),
}

// Reads a CSV file with the columns bib, name, school and division, among any others.
pub fn parse_entries(text: Str) -> Entries {
  parse_rows(text) catch csv.ParseError(e) {
    fail BadLine { line: e.line, reason: e.kind.message().text() }
  }
}

fn parse_rows(text: Str) -> Entries {
  var rows = csv.reader(text, ',')
  while rows.next() and is_blank(rows.row) {}

  width = rows.row.size
  bib = find_column(rows, "bib")
  name = find_column(rows, "name")
  school = find_column(rows, "school")
  division = find_column(rows, "division")

  var entries = Entries {}
  while rows.next() {
    cells = rows.row
    if is_blank(cells) { continue }
    if cells.size != width {
      fail csv.ParseError { line: rows.line, kind: :wrong_cell_count }
    }

    keys = cells.map(cell => word_of(cell))
    if ["bib", "name", "school", "division"].count(heading => keys.has(heading)) >= 2 {
      fail BadLine { line: rows.line, reason: "this row is a second header" }
    }

    entries.register_bib(trim(cells[bib]), rows.line)
    entries.add_runner(trim(cells[bib]), cells[name], cells[school], cells[division])
  }

  entries
}

fn is_blank(row: [Text]) -> Bool { row.all(cell => trim(cell).is_empty()) }

fn find_column(header: csv.Reader, name: Str) -> Size {
  if header.row.count(cell => word_of(cell) == name) > 1 {
    fail BadLine { line: header.line, reason: "two columns are named {name}" }
  }

  header.row.find_where(cell => word_of(cell) == name)
    else fail BadLine { line: header.line, reason: "there's no column named {name}" }
}

pub fn Entries.find_bib(self, bib: Str) -> RunnerId? { @runner_ids.get(bib) }

// Gives a bib to the runner who's about to be added.
fn Entries.register_bib(edit self, bib: Str, line: Int) {
  if bib.is_empty() { fail BadLine { line, reason: "the bib is blank" } }
  if @runner_ids.has(bib) { fail BadLine { line, reason: "bib {bib} is entered twice" } }
  @runner_ids[bib] = @runners.size
}

fn Entries.add_runner(edit self, bib: Str, name: Str, school_name: Str, division_names: Str) {
  var runner = Runner { bib: tidy(bib), name: shown(name), school: none, teams: [] }
  if not trim(school_name).is_empty() and word_of(school_name) != "unattached" {
    school = @school_named(school_name)
    runner.school = @teams[school].school
    runner.teams.push(school)
    for division_name in division_names.split(';') {
      if trim(division_name).is_empty() { continue }
      division = @division_named(division_name)
      runner.teams.push_unique(@division_team(school, division))
    }
  }

  @runners.push(runner)
}

// Makes a name safe to print on one line, with single spaces between its words.
fn tidy(name: Str) -> Text { printf.replace_control_chars(unicode.words(name).join(" ")) }

fn shown(name: Str) -> Text {
  kept = name.char_list()
    .map(char => "{char}")
    .filter(char => tidy(char) != "\u{fffd}" or char == "\u{fffd}")
  tidy(kept.join(""))
}

fn trim(text: Str) -> Str {
  unicode.trim_where(text, char => char.is_space() or plain.is_invisible(char))
}

fn word_of(cell: Str) -> Text {
  seen = cell.char_list().filter(char => not plain.is_invisible(char))
  unicode.name_key(tidy(seen.map(char => "{char}").join("")))
}

// An İ with a second accent is left to entries.tests.
fn key_of(name: Str) -> Text {
  var key = word_of(name).replace("i\u{307}", "i")
  for kind in plain.marks {
    for mark in kind { key = key.replace("{mark}", "{kind[0]}") }
  }

  key
}

// This and the next two add what they're asked for, if it's new.
fn Entries.school_named(edit self, name: Str) -> TeamId {
  id = @school_ids.get_or_insert(key_of(name), @teams.size)
  if id == @teams.size {
    @teams.push(Team { school: shown(name), division: none })
    @schools.push(id)
  }

  id
}

fn Entries.division_named(edit self, name: Str) -> DivisionId {
  id = @division_ids.get_or_insert(key_of(name), @divisions.size)
  if id == @divisions.size { @divisions.push(Division { name: shown(name), teams: [] }) }
  id
}

fn Entries.division_team(edit self, school: TeamId, division: DivisionId) -> TeamId {
  id = @division_team_ids.get_or_insert((school, division), @teams.size)
  if id == @teams.size {
    @teams.push(Team { school: @teams[school].school, division })
    @divisions[division].teams.push(id)
  }

  id
}

pub type Race {
  pub readonly order: List<RunnerId>,
  pub readonly teams: List<Finishers>,   // In the same order as the entries' teams.
  pub readonly times: List<Text?> = [],  // Each finisher's, as written.
}

pub fn Race.position_of(self, runner: RunnerId) -> Position? { Position(try @order.find(runner)) }

// Reads one bib on each line, winner first. An entrant who isn't listed didn't finish.
pub fn parse_race(text: Str, entries: Entries) -> Race {
  var race = Race { order: [], teams: List.filled(entries.teams.size, Finishers()) }
  var finish_lines = Map<RunnerId, Int>()
  for index, written in text.lines() {
    line = index + 1
    var bib = trim(written), time = ""
    if bib.is_empty() { continue }
    if entries.find_bib(bib) is none and bib.bytes.find_last(',') is some(comma) and comma > 0 {
      time = trim(bib[comma + 1..])
      bib = trim(bib[..comma])
    }

    runner = entries.find_bib(bib) else fail BadLine { line, reason: "bib {bib} isn't entered" }
    first_line = finish_lines.get_or_insert(runner, line)
    if first_line != line {
      fail BadLine { line, reason: "bib {bib} already finished on line {first_line}" }
    }

    if time != "" { check_time(time, race.times, line) }
    race.times.push(if time == "" { none } else { time })
    for team in entries.runners[runner].teams { race.teams[team].push(Position(race.order.size)) }
    race.order.push(runner)
  }

  race
}

fn check_time(time: Str, times_above: [Text?], line: Int) {
  own = thousandths(time)
    else fail BadLine { line, reason: "time {time} isn't like 17:02.3 or 1:02:03" }
  for _, other in reverse times_above {
    if other is some(above) and thousandths(above) is some(earlier) and own < earlier {
      fail BadLine { line, reason: "time {time} is less than {above}, which is above it" }
    }
  }
}

// In a shape, a digit stands for any up to it, and each has its worth in thousandths of a second.
fn thousandths(time: Str) -> Int? {
  worths = [36_000_000, 3_600_000, 0, 600_000, 60_000, 0, 10_000, 1000, 0, 100, 10, 1]
  for clock in ["9:59", "99:59", "9:59:59", "99:59:59"] {
    for decimals in ["", ".9", ".99", ".999"] {
      shape = "{clock}{decimals}"
      if shape.size != time.size { continue }

      var total = 0, fits = true
      for at, most in shape.bytes {
        fits = fits and if most.is_digit() { '0' <= time[at] <= most } else { time[at] == most }
        total += (Int(time[at]) - '0') * worths[8 - clock.size + at]
      }

      if fits { return total }
    }
  }

  none
}

pub type Finishers = List<Position>

pub fn flatten(teams: [Finishers]) -> Teams { Teams.of(teams.map(team => team[..])) }
