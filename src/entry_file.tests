import sim
import ./entries { DivisionId, runners_of, with_header }
import ./plain_input { Runner }

test "a spreadsheet's export is read" {
  entries = parse("\u{feff}School, Grade,BIB,Division,Name\r\nOak,9,7,,\"Lee, Ann\"\r\n,,,,\r\n")
  expect runners_of(entries) == [Runner { bib: "7", name: "Lee, Ann", school: "Oak", teams: [0] }]
}

test "two columns that aren't used can have one heading" {
  entries = parse("bib,name,school,division,Time,Time\n7,Ann,Oak,,6:10,19:02\n")
  expect runners_of(entries) == [Runner { bib: "7", name: "Ann", school: "Oak", teams: [0] }]
}

test "an empty row above the header and a line of spaces are skipped" {
  text =
    each(",,,\nbib,name,school,division\n7,Ann,Oak,\n", "bib,name,school,division\n7,Ann,Oak,\n \n")
  entries = parse(text)
  expect runners_of(entries) == [Runner { bib: "7", name: "Ann", school: "Oak", teams: [0] }]
}

const sheet: List<List<Text>> = [
  ["bib", "name", "school", "division"],
  ["1", "Ann", "Oak", "A;B"],
  ["2", "Bo", "Elm", "B"],
  ["3", "Cy", "", ""],
]

fn lines_of(rows: [List<Text>]) -> List<Text> { rows.map(row => row.join(",")) }

fn expect_reads_as_sheet(text: Str) {
  trace(text)
  expect runners_of(parse(text)) == runners_of(parse(lines_of(sheet).join("\n")))
}

test "other columns change nothing, whatever they hold" (_seed: u8) {
  var rows = sheet
  for _ in 0..Sim.below(6) {
    at = Sim.below(rows[0].size + 1)
    for edit row in rows {
      row.insert(at, sim.one_of(["", " ", "Time", "time", "1", "\"a,b\""]))
    }
  }

  expect_reads_as_sheet(lines_of(rows).join("\n"))
}

test "blank lines and rows change nothing but the numbers of later lines" (_seed: u8) {
  blanks: List<Text> = ["", "", " ", "\t", "\u{a0}", "\u{feff}", sim.one_of(["", "\"\""])]
  var lines = lines_of(sheet)
  for _ in 0..Sim.below(6) {
    row = List.filled_by(1 + Sim.below(6), _ => sim.one_of(blanks)).join(",")
    lines.insert(Sim.below(lines.size + 1), row)
  }

  ending = sim.one_of(["\n", "\r\n"])
  text = lines.join(ending)
  expect_reads_as_sheet(text)
  expect parse("{text}{ending}1,Di,Elm,") fails BadLine {
    line: lines.size + 1,
    reason: "bib 1 is entered twice",
  }
}

test "a column that's used can't be there twice" {
  heading = each("bib", "Name", " school", "DIVISION")
  expect parse("bib,name,school,division,{heading}\n") fails BadLine { line: 1, .. }
}

test "mistakes are reported with their lines" {
  expect parse("") fails BadLine { line: 1, reason: "there's no column named bib" }
  expect parse("bib,name,school\n") fails BadLine {
    line: 1,
    reason: "there's no column named division",
  }

  expect with_header(",Ann,Oak,\n") fails BadLine { line: 2, reason: "the bib is blank" }
  expect with_header("1,Ann,Oak,\n\n1,Bo,Elm,\n") fails BadLine {
    line: 4,
    reason: "bib 1 is entered twice",
  }

  expect with_header("1,Ann,Oak\n") fails BadLine { line: 2, .. }
}

test "a second file's header isn't read as a runner" {
  expect with_header("1,Ann,Oak,A\nbib,school,name,division\n2,Elm,Bo,A\n") fails BadLine {
    line: 3,
    reason: "this row is a second header",
  }
}

// The lines of one school's entries, with the columns in any order and case, among `extra` others.
fn any_sheet(school: Str, extra: Size) -> List<Text> {
  var columns: List<Text> = []
  for name in ["bib", "name", "school", "division"] {
    columns.insert(Sim.below(columns.size + 1), name)
  }

  for number in 0..extra {
    columns.insert(Sim.below(columns.size + 1), "{2020 + number}")
  }

  quote = sim.one_of(["", "\""])
  headings = columns.map(name => "{quote}{sim.one_of([name, " {name.upper_ascii()}"])}{quote}")
  var lines: List<Text> = [headings.join(",")]
  for runner in 0..Sim.below(4) {
    cells = columns.map(column => match column {
      "bib" => "{school}{runner}"
      "school" => "{school}"
      else => "{sim.one_of(["A", "B", ""])}"
    })

    lines.push(cells.join(","))
  }

  lines
}

test "files that are joined are refused where the second begins" (_seed: u8) {
  (first, second) = (any_sheet("Oak", Sim.below(2)), any_sheet("Elm", Sim.below(2)))
  text = "{first.join("\n")}\n{sim.one_of(["", "\u{feff}"])}{second.join("\n")}\n"
  trace(text)
  expect parse(text) fails BadLine { line: first.size + 1, .. }
}

// The word as a cell that a person would read the same way.
fn any_spelling(word: Str) -> Text {
  gap = sim.one_of(["", "", "\u{200b}", "\u{ad}", "\u{0}", "\u{2800}"])
  spelled = "{sim.one_of(["", " ", "\u{feff}"])}{word[..1].upper_ascii()}{gap}{word[1..]}"
  sim.one_of([spelled, "{spelled.upper_ascii()}\u{a0}", spelled.lower_ascii()])
}

test "a row is refused just when it has two different headings, in any columns" (_seed: u8) {
  headings: List<Text> = ["bib", "name", "school", "division"]
  others: List<Text> = ["team", "no.", "bibs", "nam", "high school", "division 2", "name;bib"]
  for _ in 0..20 {
    words = List.filled_by(5, _ => sim.one_of(sim.one_of([headings, others, others])))
    quote = sim.one_of(["", "\""])
    row = words.map(word => "{quote}{any_spelling(word)}{quote}").join(",")
    text = "bib,name,grade,school,division\n1,Ann,9,Oak,A\n{row}\n2,Bo,9,Elm,A\n"
    trace(text)
    if Set.of(words).intersection(Set.of(headings)).size >= 2 {
      expect parse(text) fails BadLine { line: 3, reason: "this row is a second header" }
    } else {
      expect parse(text).roster.count() == 3
    }
  }
}

// Mostly valid rows, with every kind of spelling, line ending and mistake.
fn any_file() -> Text {
  names = [
    "Oak",
    "oak",
    " Oak ",
    "Elm  Grove",
    "elm grove",
    "Côte",
    "Işık",
    "İŞIK",
    "Isik",
    "\u{202a} Oak\u{202c}",
    "\u{a0}",
    "",
    "\u{7f}",
    "\t",
    "Unattached",
    " UN\u{ad}ATTACHED",
    "Un attached",
    "Unattached TC",
    "School",
    "NAME ",
    "D'Or-A",
    "d\u{2019}or\u{2013}a",
  ]
  endings = ["\n", "\n", "\r\n", "\n\n", "\r\n\r\n"]
  oddities = [",,,\n", " ,\u{200b},,\n", "\u{200b},,,\n", " \n", "\r", ",", "\"", "\"a,\nb\",,,\n"]
  var text = "{sim.one_of(["", "", "\u{feff}", "\n", "\u{feff}\r\n\n", "\u{feff}\u{feff}"])}"
  text.add(sim.one_of(["bib,name,school,division", "BIB, Name,Division,school"]))
  for _ in 0..Sim.below(16) {
    text.add(sim.one_of(endings))
    if Sim.below(20) == 0 { text.add(sim.one_of(oddities)) }
    text.add("{sim.one_of(["", "", " ", "é"])}{Sim.below(200)},{sim.one_of(names)}")
    text.add(",{sim.one_of(names)},{sim.one_of(names)};{sim.one_of(["", "A", "a "])}")
  }

  text.add(sim.one_of(["", "\n", "\r\n", "\n", "\r"]))
  text
}

fn expect_same_as_plain(text: Str) {
  expected = plain_input.parse_entries(text) catch mistake {
    expect parse(text) fails BadLine { line: mistake.line, reason: mistake.reason }
    return
  }

  entries = parse(text)
  expect runners_of(entries)
    == expected.runners.map(runner => Runner { ..runner, teams: runner.teams.sorted() })
  expect entries.schools.map(school => school.team) == expected.schools
  expect entries.teams.map(
    team => (entries.schools[team.school].name, team.division.map(id => DivisionId(id)))
  ) == expected.teams.map(team => (team.school, team.division))
  expect entries.divisions.map(division => (division.name, division.teams))
    == expected.divisions.map(division => (division.name, division.teams))
}

test "any file is read or refused as the plain reader would" (_seed: u8) {
  for _ in 0..10 {
    text = any_file()
    trace(text)
    expect_same_as_plain(text)
  }
}

test "a row can end anywhere in a block of 64 bytes" {
  ending = each("", "\n", "\r\n", "\r")
  for size in 0..130 {
    expect_same_as_plain(
      "bib,name,school,division\r\n1,{"x".repeat(size)},Oak,A\r\n2,,Oak,{ending}"
    )
  }
}
