// Marks these positions, each with its own number plus 1,000, and checks what survives.
fn check_squeeze(edit sieve: Sieve, positions: [u32]) {
  for at in positions { sieve.keep(at, at + 1000) }

  var expected = positions.map(at => at + 1000).sorted()
  expected.dedup()
  expect sieve.squeeze() == expected
}

test "every pattern of a row is packed, in the first row, a middle one and the last" {
  var sieve = Sieve(1024)
  for first in [u32(0), 56, 64, 504, 512, 1016] {
    for bits in 0..256 {
      lanes = List.filled_by(8, lane => u32(lane)).filter(lane => (bits >> lane) & 1 == 1)
      check_squeeze(edit sieve, lanes.map(lane => first + lane))
    }
  }
}

test "a full list survives whole, on either side of a row's or a block's end" {
  size = each(0, 1, 7, 8, 9, 63, 64, 65, 511, 512, 513, 1024)
  var sieve = Sieve(size)
  check_squeeze(edit sieve, List.filled_by(size, at => u32(at)))
}

test "nothing is left over from an earlier squeeze" (rounds: List<List<u16>>) {
  var sieve = Sieve(2048)
  for positions in rounds {
    check_squeeze(edit sieve, positions.map(at => u32(at % 2048)))
  }
}

// What `compact` has to produce, a lane at a time.
fn marked_lanes(lanes: [u32], mask: [u8]) -> List<u32> {
  var marked = List<u32>()
  for at, lane in lanes {
    if (mask[at / 8] >> (at % 8)) & 1 == 1 { marked.push(lane) }
  }

  marked
}

test "any mask is compacted" (words: List<u64>) {
  var mask = List<u8>()
  for word in words { mask.put_le64(word) }
  mask.grow_to(mask.size.round_up(block_rows), 0)
  lanes = List.filled_by(mask.size * row_lanes, at => u32(at))
  var out = List.filled(lanes.size, u32(0))
  count = compact(lanes, mask, edit out)
  expect out[..count] == marked_lanes(lanes, mask)
}

test "any mask of a heat's bytes is compacted" (mask: u32, lanes: [u8; byte_lanes + 8]) {
  var out = List.filled(byte_lanes + 8, u8(0))
  count = compact_bytes(lanes, mask, edit out)
  expect out[..count].map(lane => u32(lane))
    == marked_lanes(lanes[..byte_lanes].map(lane => u32(lane)), mask.le_bytes())
}
