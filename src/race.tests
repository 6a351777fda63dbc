import sim
import ./entry_file
import ./plain_input

fn Race.team_lists(self) -> List<List<Position>> {
  List.filled_by(@teams.spans.size, team => @teams.finishers(team).list())
}

fn finish(text: Str) -> Race {
  parse(text, entry_file.parse("bib,name,school,division\n1,,Oak,A\n2,,Elm,\n3,,Oak,\n4,,,\n"))
}

test "each team has its own finishers' positions" {
  (race, empty) = (finish("3\n4\n1\n"), finish(""))
  expect race.order == [2, 3, 0] and race.team_lists() == [[0, 2], [2], []]
  expect empty.order == [] and empty.team_lists() == [[], [], []]
}

test "blank lines, spaces and Windows' marks don't take a position" {
  expect finish("\u{feff}3\r\n\r\n 4 \r\n1") == finish("3\n4\n1\n")
}

test "an unknown or repeated bib is refused" {
  expect finish("1\n\n9\n") fails BadLine { line: 3, reason: "bib 9 isn't entered" }
  expect finish("1\n2\n1\n") fails BadLine { line: 3, reason: "bib 1 already finished on line 1" }
}

fn Race.time_list(self) -> List<Text?> {
  List.filled_by(@order.size, position => @times.get(Position(position)).map(time => "{time}"))
}

test "any line can have a time, or leave it blank" {
  race = finish("3\n4 ,\t9:59.50 \r\n1,\n2,9:59.5\n")
  expect race.order == [2, 3, 0, 1] and race.time_list() == [none, "9:59.50", none, "9:59.5"]
  expect finish("3,\n4, \n1").times.is_empty()
}

test "a line that's an entered bib is that bib" {
  entry_list = entry_file.parse("bib,name,school,division\n7,,,\n\"7,1:00\",,,\n\"7,\",,,\n")
  expect parse("7,1:00\n7,\n7,1:01", entry_list).order == [1, 2, 0]
  expect parse("7,1:00,2:00\n7,,", entry_list).time_list() == ["2:00", none]
}

test "a time doesn't hide an unknown, missing or repeated bib" {
  expect finish("9,1:00") fails BadLine { line: 1, reason: "bib 9 isn't entered" }
  expect finish(",1:00") fails BadLine { line: 1, reason: "bib ,1:00 isn't entered" }
  expect finish("2\n1,1:00\n1,1:01") fails BadLine {
    line: 3,
    reason: "bib 1 already finished on line 2",
  }
}

test "a time that's malformed, or less than any above it, is refused" {
  expect finish("1,17:02\n2,17:60") fails BadLine {
    line: 2,
    reason: "time 17:60 isn't like 17:02.3 or 1:02:03",
  }

  expect finish("1,1:00:00\n2\n\n3,59:59.999") fails BadLine {
    line: 4,
    reason: "time 59:59.999 is less than 1:00:00, which is above it",
  }
}

// What follows a bib. Times tend to rise with `minutes`, and a few have a character wrong.
fn any_ending(minutes: Int) -> Text {
  var time = sim.one_of(["{minutes}", "{minutes / 60}:{(minutes % 60).zero_pad(2)}"])
  time.add(":{sim.one_of(["00", "00", "09", "59"])}{sim.one_of(["", ".0", ".1", ".09", ".100"])}")
  if Sim.below(8) == 0 {
    at = Sim.below(time.size)
    time = "{time[..at]}{sim.one_of(["", "6", "00", ":", ".", ",", " "])}{time[at + 1..]}"
  }

  sim.one_of(["", ",", ",{time}", ",{time}", " , {time}\u{a0}"])
}

test "any order is read or refused as the plain reader would" (_seed: u8) {
  rows =
    List.filled_by(60, bib => "{bib},,{sim.one_of(["Oak", "OAK", "Elm", ""])},{Sim.below(3)}\n")
  entries_text = "bib,name,school,division\n{rows.join("")}"
  var text = "\u{feff}".repeat(Sim.below(4))
  has_times = Sim.below(2) == 0
  for index in 0..Sim.below(12) {
    text.add("{sim.one_of(["", " ", "\u{a0}"])}{Sim.below(61)}")
    if has_times { text.add(any_ending(57 + index + Sim.below(2))) }
    text.add(sim.one_of(["\n", "\r\n", "\n \n"]))
  }

  text.add(sim.one_of(["", "7", "7\r"]))
  trace(text)
  entry_list = entry_file.parse(entries_text)
  expected = plain_input.parse_race(text, plain_input.parse_entries(entries_text)) catch mistake {
    expect parse(text, entry_list) fails BadLine { line: mistake.line, reason: mistake.reason }
    return
  }

  race = parse(text, entry_list)
  expect race.order.map(runner => Int(runner)) == expected.order
    and race.team_lists() == expected.teams
    and race.time_list() == expected.times
}
