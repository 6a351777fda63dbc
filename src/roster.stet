// Every runner's bib and name, packed together, with a hash table of the bibs.

pub type RunnerId = u32

const end_mark: u8 = 0xff  // No UTF-8 text has this byte.

pub type Roster {
  packed: List<u8> = [],    // Each runner's bib and name, with an `end_mark` after each.
  starts: List<Size> = [],  // Where each runner's bib is.
  slots: List<u32>,         // A runner's id plus 1, or 0 if the slot is free. One is always free.
}

// Guesses at the number of runners, and at the size of their bibs and names, save growing the
// lists.
pub fn Roster.new(expected: Size, expected_bytes: Size = 0) -> Roster {
  var roster = Roster { slots: List.filled(slots_for(expected), u32(0)) }
  roster.starts.reserve_exact(expected)
  roster.packed.reserve_exact(expected_bytes)
  roster
}

fn slots_for(runners: Size) -> Size { runners * 2 + 16 }

pub fn Roster.count(self) -> Size { @starts.size }

// Gives the runner the next id, or returns false if the bib is taken.
pub fn Roster.add(edit self, bib: Str, name: Str) -> Bool {
  if @starts.size * 4 > @slots.size * 3 { @grow() }
  slot = @slot_of(bib)
  if @slots[slot] != 0 { return false }

  @starts.push(@packed.size)
  @slots[slot] = u32(@starts.size)
  @packed.extend(bib)
  @packed.push(end_mark)
  @packed.extend(name)
  @packed.push(end_mark)
  true
}

pub fn Roster.find(self, bib: Str) -> RunnerId? {
  held = @slots[@slot_of(bib)]
  if held == 0 { none } else { held - 1 }
}

// Both are UTF-8, as they were written.
pub fn Roster.bib_and_name(self, runner: RunnerId) -> ([u8], [u8]) {
  (bib, rest) = @packed[@starts[runner]..].cut(end_mark)
  (bib, (rest else panic("a name follows each bib")).cut(end_mark).0)
}

// Returns the slot that holds this bib, or else the free one where it belongs.
inline fn Roster.slot_of(self, bib: [u8]) -> Size {
  var slot = Int(hash(bib).mul_high(u64(@slots.size)))
  while @slots[slot] != 0 and not @has_bib(@slots[slot] - 1, bib) {
    slot = if slot + 1 == @slots.size { 0 } else { slot + 1 }
  }

  slot
}

inline fn Roster.has_bib(self, runner: RunnerId, bib: [u8]) -> Bool {
  held = @packed[@starts[runner]..]
  held.get(bib.size) == end_mark and held.starts_with(bib)
}

fn Roster.grow(edit self) {
  @slots = List.filled(slots_for(@starts.size * 2), u32(0))
  for runner in 0..@starts.size {
    slot = @slot_of(@bib_and_name(u32(runner)).0)
    @slots[slot] = u32(runner + 1)
  }
}

// Bibs tend to be numbered in a row. Digits are read as a number, since multiplying by the golden
// ratio spreads consecutive numbers so evenly that they seldom collide.
inline fn hash(bib: [u8]) -> u64 {
  var number: u64 = 0
  for byte in bib {
    number = if byte.is_digit() { number *% 10 +% u64(byte) } else { scramble(number ^ u64(byte)) }
  }

  number *% golden_ratio
}

const golden_ratio: u64 = 0x9e37_79b9_7f4a_7c15

inline fn scramble(number: u64) -> u64 { (number *% golden_ratio).rotate_left(29) }
