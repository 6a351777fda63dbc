import ./entries as entry_file

fn finish(text: Str) -> Race {
  parse(text, entry_file.parse("bib,name,school,division\n1,,Oak,A\n2,,Elm,\n3,,Oak,\n4,,,\n"))
}

test "each team has its own finishers' positions" {
  expect finish("3\n4\n1\n") == Race { order: [2, 3, 0], teams: [[0, 2], [2], []] }
  expect finish("") == Race { order: [], teams: [[], [], []] }
}

test "blank lines, spaces and Windows' marks don't take a position" {
  expect finish("\u{feff}3\r\n\r\n 4 \r\n1") == finish("3\n4\n1\n")
}

test "an unknown or repeated bib is refused" {
  expect finish("1\n\n9\n") fails BadLine { line: 3, reason: "bib 9 isn't entered" }
  expect finish("1\n2\n1\n") fails BadLine { line: 3, reason: "bib 1 already finished on line 1" }
}
