import sim
import ./entries as entry_file
import ./plain_input

fn Race.team_lists(self) -> List<List<Position>> {
  List.filled_by(@teams.spans.size, team => @teams.finishers(team).list())
}

fn finish(text: Str) -> Race {
  parse(text, entry_file.parse("bib,name,school,division\n1,,Oak,A\n2,,Elm,\n3,,Oak,\n4,,,\n"))
}

test "each team has its own finishers' positions" {
  (race, empty) = (finish("3\n4\n1\n"), finish(""))
  expect race.order == [2, 3, 0] and race.team_lists() == [[0, 2], [2], []]
  expect empty.order == [] and empty.team_lists() == [[], [], []]
}

test "blank lines, spaces and Windows' marks don't take a position" {
  expect finish("\u{feff}3\r\n\r\n 4 \r\n1") == finish("3\n4\n1\n")
}

test "an unknown or repeated bib is refused" {
  expect finish("1\n\n9\n") fails BadLine { line: 3, reason: "bib 9 isn't entered" }
  expect finish("1\n2\n1\n") fails BadLine { line: 3, reason: "bib 1 already finished on line 1" }
}

test "any order is read or refused as the plain reader would" (_seed: u8) {
  rows =
    List.filled_by(60, bib => "{bib},,{sim.one_of(["Oak", "OAK", "Elm", ""])},{Sim.below(3)}\n")
  entries_text = "bib,name,school,division\n{rows.join("")}"
  var text = "\u{feff}".repeat(Sim.below(4))
  for _ in 0..Sim.below(12) {
    text.add(
      "{sim.one_of(["", " ", "\u{a0}"])}{Sim.below(61)}{sim.one_of(["\n", "\r\n", "\n \n"])}"
    )
  }

  text.add(sim.one_of(["", "7", "7\r"]))
  trace(text)
  entry_list = entry_file.parse(entries_text)
  expected = plain_input.parse_race(text, plain_input.parse_entries(entries_text)) catch mistake {
    expect parse(text, entry_list) fails BadLine { line: mistake.line, reason: mistake.reason }
    return
  }

  race = parse(text, entry_list)
  expect race.order.map(runner => Int(runner)) == expected.order
    and race.team_lists() == expected.teams
}
