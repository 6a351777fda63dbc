fn check_places<n>(texts: PlaceTexts, bits: u32, scorers: Int) {
  places = List.filled_by(32, bit => bit + 1).filter(place => (bits >> (place - 1)) & 1 == 1)
  words = places.map(place => "{place}")
  var expected = words.first_items(scorers).map(word => " {word}").join("")
  if places.size > scorers { expected += " ({words[scorers..].join(" ")})" }

  var block = [u8(0); 512]
  end = put_places<n>(edit block, 0, texts.pieces, bits)
  expect texts.steps == n and block[..end] == expected.bytes
}

test "every set of places under the usual rules" {
  texts = PlaceTexts(5, 7)
  for bits in 0..1 << 14 {
    if 5 <= bits.count_ones() <= 7 { check_places<few_steps>(texts, u32(bits), 5) }
  }
}

test "any places of a large team" (sets: List<u32>, number: u8) {
  scorers = 1 + number % 16
  texts = PlaceTexts(scorers, 16)
  for bits in sets + [0xffff_0000] {
    // No team has more than half of a heat's places.
    check_places<most_steps>(texts, if bits.count_ones() <= 16 { bits } else { ~bits }, scorers)
  }
}
