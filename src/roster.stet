// Every runner's bib and name, packed together, with an index of the bibs.

pub type RunnerId = u32

const end_mark: u8 = 0xff  // No UTF-8 text has this byte.

// Bibs tend to be numbered in a row, and then each has a slot to itself. One whose slot is taken
// goes in a Map, so no choice of bibs is slow.
pub type Roster {
  packed: List<u8> = [],    // Each runner's bib and name, with an `end_mark` after each.
  starts: List<Size> = [],  // Where each runner's bib is.
  slots: List<u32>,         // A runner's id plus 1, or 0 if the slot is free.
  crowded_out: Map<Text, RunnerId> = Map(),
} where slots.size.is_power_of_two()

// The number of runners, and the size of their bibs and names, are only guesses.
pub fn Roster.new(expected: Size, expected_bytes: Size = 0) -> Roster {
  var roster = Roster { slots: List.filled(1 << (expected + expected / 4).bit_width(), u32(0)) }
  roster.starts.reserve_exact(expected)
  roster.packed.reserve_exact(expected_bytes)
  roster
}

pub fn Roster.count(self) -> Size { @starts.size }

// Gives the runner the next id, or returns false if the bib is taken.
pub fn Roster.add(edit self, bib: Str, name: Str) -> Bool {
  (slot, runner) = (@slot_of(bib), RunnerId(@starts.size))
  if @slots[slot] == 0 {
    @slots[slot] = runner + 1
  } else if @has_bib(@slots[slot] - 1, bib) or @crowded_out.get_or_insert(bib, runner) != runner {
    return false
  }

  @starts.push(@packed.size)
  @packed.extend(bib)
  @packed.push(end_mark)
  @packed.extend(name)
  @packed.push(end_mark)
  true
}

pub fn Roster.find(self, bib: Str) -> RunnerId? {
  held = @slots[@slot_of(bib)]
  if held == 0 { return none }
  if @has_bib(held - 1, bib) { held - 1 } else { @crowded_out.get(bib) }
}

// Both are UTF-8, as they were written.
pub fn Roster.bib_and_name(self, runner: RunnerId) -> ([u8], [u8]) {
  (bib, rest) = @packed[@starts[runner]..].cut(end_mark)
  (bib, (rest else panic("a name follows each bib")).cut(end_mark).0)
}

inline fn Roster.has_bib(self, runner: RunnerId, bib: [u8]) -> Bool {
  held = @packed[@starts[runner]..]
  held.get(bib.size) == end_mark and held.starts_with(bib)
}

// A hash that reads digits as a number, so that neighboring bibs get neighboring slots.
inline fn Roster.slot_of(self, bib: [u8]) -> Size {
  var hash: u64 = 0
  for byte in bib {
    hash = if byte.is_digit() {
      hash *% 10 +% u64(byte - '0')
    } else {
      ((hash ^ u64(byte)) *% 0x9e37_79b9_7f4a_7c15).rotate_left(29)
    }
  }

  Int(hash & u64(@slots.size - 1))
}
