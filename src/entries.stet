// Reads the entries, and forms each school's teams: one for its dual meets, and one in each
// division that it has a runner in.
import csv
import masks
import ./roster { Roster, RunnerId }
import ./scoring { TeamId }
import ./spelling { is_word, printable_name, set_name_key, trim }

pub type SchoolId = Size
pub type DivisionId = Size

// The runners who are in just the same teams. Those are in the order that their contests are
// printed. Unattached runners have no school, and are in no team.
pub data Squad { school: u32?, teams: List<TeamId> }

// A school's runner is always in its own team, and any other is a division's.
pub fn Squad.has_only_school(self) -> Bool { @teams.size == 1 }

// A team with no division is the whole school.
pub data Team { school: u32, division: u32? }

pub data School { name: Text, team: TeamId }
pub data Division { name: Text, teams: List<TeamId> }

// Every list is in order of first appearance in the file.
pub type Entries {
  pub readonly roster: Roster,
  pub readonly squad_ids: List<u32> = [],  // Each runner's.
  pub readonly squads: List<Squad> = [],
  pub readonly teams: List<Team> = [],
  pub readonly schools: List<School> = [],
  pub readonly divisions: List<Division> = [],
}
  claim every id, school in @schools {
    @teams.get(school.team) is some(team) and team.school == id and team.division is none
  }

  claim every id, team in @teams {
    team.division is not none or (@schools.get(team.school) is some(school) and school.team == id)
  }

  // A school has at most one team in a division.
  claim every id, division in @divisions {
    (every team in division.teams {
      team < @teams.size and @teams[team].division is some(own) and own == id
    })
      and every j in 0..division.teams.size, i in 0..j {
        @teams[division.teams[i]].school != @teams[division.teams[j]].school
      }
  }

  // A runner only counts for one school, and just once for each of its teams.
  claim every squad in @squads {
    has_no_repeats(squad.teams)
      and every team in squad.teams { team < @teams.size and @teams[team].school == squad.school }
  }

pub spec fn has_no_repeats(teams: [TeamId]) -> Bool {
  every j in 0..teams.size, i in 0..j { teams[i] != teams[j] }
}

pub fn Entries.squad_of(self, runner: RunnerId) -> read Squad { @squads[@squad_ids[runner]] }

// A mistake in one of the official's files.
pub data BadLine { line: Int, reason: Text }

// Reads a CSV file with the columns bib, name, school and division, among any others.
pub fn parse(text: Str) -> Entries {
  parse_rows(text) catch csv.ParseError(e) {
    fail BadLine { line: e.line, reason: e.kind.message().text() }
  }
}

data Columns { count: Size, bib: Size, name: Size, school: Size, division: Size }

fn parse_rows(text: Str) -> Entries {
  // The library's `named_reader` would refuse a repeated heading, even one that isn't used.
  var rows = csv.reader(text, ',')
  while rows.next() and is_blank(rows.row.map(cell => cell[..])) {}

  columns = Columns {
    count: rows.row.size,
    bib: find_column(rows, "bib"),
    name: find_column(rows, "name"),
    school: find_column(rows, "school"),
    division: find_column(rows, "division"),
  }

  // A row has at least a bib, three commas and a line break.
  expected = min(count_lines(text), text.size / 5)
  if not text.has('"') {
    var quick = Builder(columns, expected, text.size)
    if quick.add_unquoted_rows(text, rows.line) { return take quick.entries }
  }

  var builder = Builder(columns, expected, text.size)
  while rows.next() { builder.add_row(rows.row.map(cell => cell[..]), rows.line) }
  take builder.entries
}

fn find_column(header: csv.Reader, name: Str) -> Size {
  column = header.row.find_where(cell => is_word(cell, name))
    else fail BadLine { line: header.line, reason: "there's no column named {name}" }
  if header.row[column + 1..].any(cell => is_word(cell, name)) {
    fail BadLine { line: header.line, reason: "two columns are named {name}" }
  }

  column
}

// A spreadsheet saves an empty row as ",,,".
inline fn is_blank(cells: [Str]) -> Bool { cells.all(cell => trim(cell).is_empty()) }

// Another file may have its own words for some of the columns, so two of ours are enough.
fn is_header(cells: [Str]) -> Bool {
  ["bib", "name", "school", "division"].count(name => cells.any(cell => is_word(cell, name))) >= 2
}

fn is_unattached(school_name: Str) -> Bool {
  trim(school_name).is_empty() or is_word(school_name, "unattached")
}

simd fn count_lines(text: [u8]) -> Size {
  var count: Size = 1
  for start in 0..text.size / 64 {
    block = text.chunk(start, 64)
    count += masks.bitmask_x64(k => block[k] == '\n').count_ones()
  }

  count
}

// The entries so far, with the indexes that are only needed while they're read.
type Builder {
  columns: Columns,
  entries: Entries,
  school_ids: Map<List<u8>, u32> = Map(),
  division_ids: Map<List<u8>, u32> = Map(),
  division_team_ids: Map<(u32, u32), u32> = Map(),
  squad_ids: Map<List<u8>, u32> = Map(),  // By the school's and divisions' cells, as written.
  last_key: List<u8> = [],                // The last row's, since teammates tend to be together.
  last_school_size: Int = -1,
  name_key: List<u8> = [],
}
  claim every key, id in @division_team_ids {
    id < @entries.teams.size and @entries.teams[id] == Team { school: key.0, division: key.1 }
  }

  claim every team in @entries.teams {
    if team.division is some(division) { @division_team_ids.has((team.school, division)) }
  }

fn Builder.new(columns: Columns, expected: Size, file_size: Size) -> Builder {
  var entries = Entries { roster: Roster(expected, file_size * 2 / 5) }
  entries.squad_ids.reserve_exact(expected)
  Builder { columns, entries }
}

// Adds the rows of a file that has no quotes, without copying their cells. Returns false at the
// first that isn't valid CSV, and leaves it to the library's reader to say why.
simd fn Builder.add_unquoted_rows(edit self, text: Str, header_line: Int) -> Bool {
  var cells = List<Str>(), cell_start: Size = 0, line = 1
  for start in 0..=text.size by 64 {
    var marks = marks_at(text, start)
    while marks != 0 {
      at = start + masks.first_set_bit(marks)
      marks = masks.clear_first_set_bit(marks)
      if at < cell_start { continue }  // This is the LF of a CR LF.

      cells.push(text[cell_start..at])
      cell_start = at + 1
      mark = text.get(at)
      if mark == ',' { continue }
      if mark == '\r' {
        if text.get(at + 1) != '\n' { return false }
        cell_start += 1
      }

      if line > header_line { @add_row(cells, line) }

      cells.clear()
      line += 1
    }
  }

  true
}

// Has a bit for each comma, CR and LF in the 64 bytes from `start`, and one for the text's end.
inline fn marks_at(text: [u8], start: Size) -> u64 {
  if start + 64 <= text.size {
    block = text[start..start + 64]
    return masks.bitmask_x64(k => is_mark(block[k]))
  }

  var marks = u64(1) << (text.size - start)
  for k, byte in text[start..] { marks |= u64(Int(is_mark(byte))) << k }
  marks
}

inline fn is_mark(byte: u8) -> Bool { (byte == ',') | (byte == '\n') | (byte == '\r') }

fn Builder.add_row(edit self, cells: [Str], line: Size) {
  if is_blank(cells) { return }
  if cells.size != @columns.count { fail csv.ParseError { line, kind: :wrong_cell_count } }
  if is_header(cells) { fail BadLine { line, reason: "this row is a second header" } }

  bib = trim(cells[@columns.bib])
  if bib.is_empty() { fail BadLine { line, reason: "the bib is blank" } }
  if not @entries.roster.add(bib, cells[@columns.name]) {
    fail BadLine { line, reason: "bib {bib} is entered twice" }
  }

  squad = @squad_for(cells[@columns.school], cells[@columns.division])
  @entries.squad_ids.push(squad)
}

// This and the next three add what they're asked for, if it's new.
inline fn Builder.squad_for(edit self, school_name: Str, division_names: Str) -> u32 {
  if school_name.size == @last_school_size
      and @last_key[..school_name.size] == school_name.bytes
      and @last_key[school_name.size + 1..] == division_names.bytes {
    return @entries.squad_ids[@entries.squad_ids.size - 1]
  }

  @last_school_size = school_name.size
  @last_key.clear()
  @last_key.extend(school_name)
  @last_key.push(0xff)  // No UTF-8 text has this byte.
  @last_key.extend(division_names)
  id = @squad_ids.get_or_insert(@last_key[..], u32(@entries.squads.size))
  if id == @entries.squads.size { @add_squad(school_name, division_names) }
  id
}

fn Builder.add_squad(edit self, school_name: Str, division_names: Str) {
  var squad = Squad { school: none, teams: [] }
  if not is_unattached(school_name) {
    school = @school_named(school_name)
    squad.school = school
    for division_name in division_names.split(';') {
      invariant squad.school == school and has_no_repeats(squad.teams)
      invariant every team in squad.teams {
        @entries.teams.get(team) is some(own) and own.school == school and own.division is not none
      }

      if trim(division_name).is_empty() { continue }
      division = @division_named(division_name)
      squad.teams.push_unique(@division_team(school, division))
    }

    squad.teams.sort_by(team => @entries.teams[team].division else 0)
    squad.teams.push(@entries.schools[school].team)
  }

  @entries.squads.push(squad)
}

fn Builder.school_named(edit self, name: Str) -> u32 {
  set_name_key(edit @name_key, name)
  id = @school_ids.get_or_insert(@name_key[..], u32(@entries.schools.size))
  if id == @entries.schools.size {
    @entries.schools.push(School { name: printable_name(name), team: @entries.teams.size })
    @entries.teams.push(Team { school: id, division: none })
  }

  id
}

fn Builder.division_named(edit self, name: Str) -> u32 {
  set_name_key(edit @name_key, name)
  id = @division_ids.get_or_insert(@name_key[..], u32(@entries.divisions.size))
  if id == @entries.divisions.size {
    @entries.divisions.push(Division { name: printable_name(name), teams: [] })
  }

  id
}

fn Builder.division_team(edit self, school: u32, division: u32) -> TeamId {
  id = @division_team_ids.get_or_insert((school, division), u32(@entries.teams.size))
  if id == @entries.teams.size {
    @entries.teams.push(Team { school, division })
    @entries.divisions[division].teams.push(id)
  }

  id
}
