// Reads the entries' CSV file, and reports any mistake in it.
import csv
import masks
import ./bad_line { BadLine }
import ./entries { Builder, Entries }
import ./spelling { is_word, trim }

// Reads a CSV file with the columns bib, name, school and division, among any others.
pub fn parse(text: Str) -> Entries {
  parse_rows(text) catch csv.ParseError(e) {
    fail BadLine { line: e.line, reason: e.kind.message().text() }
  }
}

// How many cells a row has, and which of them are used.
data Layout { count: Size, bib: Size, name: Size, school: Size, division: Size }

fn parse_rows(text: Str) -> Entries {
  // The library's `named_reader` would refuse a repeated heading, even one that isn't used.
  var rows = csv.reader(text, ',')
  while rows.next() and is_blank(rows.row.map(cell => cell[..])) {}

  layout = Layout {
    count: rows.row.size,
    bib: find_column(rows, "bib"),
    name: find_column(rows, "name"),
    school: find_column(rows, "school"),
    division: find_column(rows, "division"),
  }

  // A row has at least a bib, three commas and a line break.
  expected = min(count_lines(text), text.size / 5)
  if not text.has('"') {
    var quick = Builder(expected, text.size)
    if add_unquoted_rows(edit quick, layout, text, rows.line) { return quick.finish() }
  }

  var builder = Builder(expected, text.size)
  while rows.next() {
    add_row(edit builder, layout, rows.row.map(cell => cell[..]), rows.line)
  }

  builder.finish()
}

fn find_column(header: csv.Reader, name: Str) -> Size {
  column = header.row.find_where(cell => is_word(cell, name))
    else fail BadLine { line: header.line, reason: "there's no column named {name}" }
  if header.row[column + 1..].any(cell => is_word(cell, name)) {
    fail BadLine { line: header.line, reason: "two columns are named {name}" }
  }

  column
}

simd fn count_lines(text: [u8]) -> Size {
  var count: Size = 1
  for start in 0..text.size / 64 {
    block = text.chunk(start, 64)
    count += masks.bitmask_x64(k => block[k] == '\n').count_ones()
  }

  count
}

// Adds the rows of a file that has no quotes, without copying their cells. Returns false at the
// first that isn't valid CSV, and leaves it to the library's reader to say why.
simd fn add_unquoted_rows(
  edit builder: Builder,
  layout: Layout,
  text: Str,
  header_line: Int,
) -> Bool {
  var cells = List<Str>(), cell_start: Size = 0, line = 1
  for start in 0..=text.size by 64 {
    var marks = marks_at(text, start)
    while marks != 0 {
      at = start + masks.first_set_bit(marks)
      marks = masks.clear_first_set_bit(marks)
      if at < cell_start { continue }  // This is the LF of a CR LF.

      cells.push(text[cell_start..at])
      cell_start = at + 1
      mark = text.get(at)
      if mark == ',' { continue }
      if mark == '\r' {
        if text.get(at + 1) != '\n' { return false }
        cell_start += 1
      }

      if line > header_line { add_row(edit builder, layout, cells, line) }

      cells.clear()
      line += 1
    }
  }

  true
}

// Has a bit for each comma, CR and LF in the 64 bytes from `start`, and one for the text's end.
inline fn marks_at(text: [u8], start: Size) -> u64 {
  if start + 64 <= text.size {
    block = text[start..start + 64]
    return masks.bitmask_x64(k => is_mark(block[k]))
  }

  var marks = u64(1) << (text.size - start)
  for k, byte in text[start..] { marks |= u64(Int(is_mark(byte))) << k }
  marks
}

inline fn is_mark(byte: u8) -> Bool { (byte == ',') | (byte == '\n') | (byte == '\r') }

fn add_row(edit builder: Builder, layout: Layout, cells: [Str], line: Size) {
  if is_blank(cells) { return }
  if cells.size != layout.count { fail csv.ParseError { line, kind: :wrong_cell_count } }
  if is_header(cells) { fail BadLine { line, reason: "this row is a second header" } }

  bib = trim(cells[layout.bib])
  if bib.is_empty() { fail BadLine { line, reason: "the bib is blank" } }
  if not builder.add_runner(bib, cells[layout.name], cells[layout.school], cells[layout.division]) {
    fail BadLine { line, reason: "bib {bib} is entered twice" }
  }
}

// A spreadsheet saves an empty row as ",,,".
inline fn is_blank(cells: [Str]) -> Bool { cells.all(cell => trim(cell).is_empty()) }

// Another file may have its own words for some of the columns, so two of ours are enough.
fn is_header(cells: [Str]) -> Bool {
  ["bib", "name", "school", "division"].count(name => cells.any(cell => is_word(cell, name))) >= 2
}
