fn with_header(rows: Str) -> Entries { parse("bib,name,school,division\n{rows}") }

fn school_names(entries: Entries, teams: [TeamId]) -> List<Text> {
  teams.map(team => entries.teams[team].school)
}

test "a school has a team of its own, and one in each of its divisions" {
  entries = with_header("1,Ann,Oak,Large;League\n2,Bo,Elm,League\n3,Cy,Oak,\n")
  expect school_names(entries, entries.schools) == ["Oak", "Elm"]
  expect entries.divisions.map(division => division.name) == ["Large", "League"]
  expect school_names(entries, entries.divisions[1].teams) == ["Oak", "Elm"]
  expect entries.runners.map(runner => runner.teams) == [[0, 1, 2], [3, 4], [0]]
  expect entries.find_bib("2") == 1 and entries.find_bib("02") is none
}

test "case and spacing don't split a school or a division" {
  entries = with_header("1,Ann,Côte Nord,Large\n 2 ,Bo, CÔTE  nord ,large; LARGE ;\n")
  expect entries.runners[1] == Runner { bib: "2", name: "Bo", school: "Côte Nord", teams: [0, 1] }
}

test "a runner with no school is in no team" {
  entries = with_header("1,Ann, ,Large\n")
  expect entries.runners == [Runner { bib: "1", name: "Ann", school: none, teams: [] }]
  expect entries.teams.is_empty() and entries.divisions.is_empty()
}

test "a spreadsheet's export is read" {
  entries = parse("\u{feff}School, Grade,BIB,Division,Name\r\nOak,9,7,,\"Lee, Ann\"\r\n,,,,\r\n")
  expect entries.runners == [Runner { bib: "7", name: "Lee, Ann", school: "Oak", teams: [0] }]
}

test "a name can't break a line or control the terminal" {
  expect with_header("1,\"Ann\nLee\u{1b}[2J\",Oak,\n").runners[0].name == "Ann Lee\u{fffd}[2J"
}

test "mistakes are reported with their lines" {
  expect parse("") fails BadLine { line: 1, reason: "there's no column named bib" }
  expect parse("bib,name,school\n") fails BadLine {
    line: 1,
    reason: "there's no column named division",
  }

  expect with_header(",Ann,Oak,\n") fails BadLine { line: 2, reason: "the bib is blank" }
  expect with_header("1,Ann,Oak,\n\n1,Bo,Elm,\n") fails BadLine {
    line: 4,
    reason: "bib 1 is entered twice",
  }

  expect with_header("1,Ann,Oak\n") fails BadLine { line: 2, .. }
}
