test "a roster finds what a Map would, however wrong its guess" (
  rows: List<(u8, Text)>,
  guess: u8,
) {
  var roster = Roster(guess % 4), model = Map<Text, RunnerId>()
  for (number, name) in rows {
    bib = "{number}"
    id = u32(model.size)
    is_new = not model.has(bib)
    expect roster.add(bib, name) == is_new
    if is_new {
      model[bib] = id
      expect roster.bib_and_name(id) == (bib.bytes, name.bytes)
    }
  }

  expect roster.count() == model.size
  for number in 0..256 { expect roster.find("{number}") == model.get("{number}") }
}

test "a roster tells a bib from its prefixes, with many slots or one" {
  var roster = Roster(each(0, 2000))
  for number in reverse 0..2000 { expect roster.add("{number}", "") }
  for number in 0..2000 { expect roster.find("{number}") == u32(1999 - number) }
  expect roster.find("") is none and roster.find("2000") is none and roster.find("07") is none
}

// A table that searched for a free slot would be quadratic in these.
test "bibs that all have the same slot are added and found" {
  var roster = Roster(5000)
  bibs = List.filled_by(5000, number => "{number}{"0".repeat(70)}")
  for bib in bibs { expect roster.add(bib, "") and not roster.add(bib, "") }
  for id, bib in bibs { expect roster.find(bib) == u32(id) }
}
