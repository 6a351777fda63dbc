test "a roster finds what a Map would, however wrong its guess" (
  rows: List<(u8, Text)>,
  guess: u8,
) {
  var roster = Roster(guess % 4), model = Map<Text, RunnerId>()
  for (number, name) in rows {
    bib = "{number}"
    id = u32(model.size)
    is_new = not model.has(bib)
    expect roster.add(bib, name) == is_new
    if is_new {
      model[bib] = id
      expect roster.bib_and_name(id) == (bib.bytes, name.bytes)
    }
  }

  expect roster.count() == model.size
  for number in 0..256 { expect roster.find("{number}") == model.get("{number}") }
}

test "a roster that has grown many times still tells a bib from its prefixes" {
  var roster = Roster(0)
  for number in reverse 0..2000 { expect roster.add("{number}", "") }
  for number in 0..2000 { expect roster.find("{number}") == u32(1999 - number) }
  expect roster.find("") is none and roster.find("2000") is none
}
