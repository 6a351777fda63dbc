// SIMD mask compaction: packs the marked items of a list together, in their order.
part proofs/squeeze

import masks
import ./rulebook { is_in_order }

const row_lanes = 8    // A vector holds this many items, so each byte of the mask covers one row.
const block_rows = 64  // This many bytes of the mask are tested at once.

// A list of numbers, of which the marked ones survive. It's made once and used for every contest.
pub type Sieve { lanes: List<u32>, mask: List<u8>, survivors: List<u32> }
  where mask.size % block_rows == 0,
    lanes.size == mask.size * row_lanes,
    survivors.size == lanes.size
  claim @lanes.size <= 1 << 32

// The value that's marked to survive at a position, if there is one.
pub spec fn Sieve.kept(self, at: u32) -> u32? {
  if is_marked(@mask, at) { @lanes[at] } else { none }
}

pub spec fn Sieve.is_clear(self) -> Bool {
  every at: u32 { @kept(at) is none }
}

pub spec fn Sieve.positions(self) -> [u32] {
  opaque

  claim is_in_order(result)
  claim every at: u32 { result.has(at) == (@kept(at) is not none) }

  marked_before(@mask, min(@lanes.size, 1 << 32))
}

// The lists are padded to whole blocks, so that the vector loop needs no scalar tail.
pub fn Sieve.new(size: Size) -> Sieve {
  require size <= 1 << 32
  claim result.is_clear()

  rows = size.ceil_div(row_lanes).round_up(block_rows)
  Sieve {
    lanes: List.filled(rows * row_lanes, u32(0)),
    mask: List.filled(rows, u8(0)),
    survivors: List.filled(rows * row_lanes, u32(0)),
  }
}

// Puts `value` at a position, and marks it to survive the next squeeze.
pub fn Sieve.keep(edit self, at: u32, value: u32) {
  claim every other: u32 {
    @kept(other) == if other == at { value } else { (old self).kept(other) }
  }

  @lanes[at] = value
  @mask[at / row_lanes] |= u8(1) << (at % row_lanes)
}

// Returns the marked values in order of position, and clears the marks.
pub fn Sieve.squeeze(edit self) -> edit [u32] {
  count = @pack()
  @survivors[..count]
}

fn Sieve.pack(edit self) -> Size {
  spec positions = (old self).positions()
  claim result == positions.size and result <= @survivors.size and @is_clear()
  claim every index, at in positions { (old self).kept(at) == @survivors[index] }

  proof { counts_marks(@mask, @lanes.size) }

  count = compact(@lanes, @mask, edit @survivors)
  @mask.fill(0)
  count
}

spec fn is_marked(mask: [u8], at: Int) -> Bool {
  0 <= at < mask.size * 8 and has_bit32(mask[at / 8], at % 8)
}

spec fn marks_before(mask: [u8], end: Int) -> Int {
  claim 0 <= result <= max(end, 0)

  if end <= 0 { 0 } else { marks_before(mask, end - 1) + Int(is_marked(mask, end - 1)) }
}

// Each marked lane before `end` is in `out`, just after those that were marked before it.
spec fn is_packed(lanes: [u32], mask: [u8], end: Int, out: [u32]) -> Bool {
  every at in 0..end {
    if is_marked(mask, at) {
      at < lanes.size
        and marks_before(mask, at) < out.size
        and out[marks_before(mask, at)] == lanes[at]
    }
  }
}

// Copies the lanes whose bits are set to the front of `out`, and returns how many there are.
simd fn compact(lanes: [u32], mask: [u8], edit out: [u32]) -> Size {
  require mask.size % block_rows == 0, lanes.size == mask.size * row_lanes, out.size == lanes.size
  claim result == marks_before(mask, lanes.size) and is_packed(lanes, mask, lanes.size, out)

  var count: Size = 0
  for block in 0..mask.size / block_rows {
    invariant count == marks_before(mask, block * 512) and is_packed(lanes, mask, block * 512, out)

    // A dual meet keeps a handful of a large field, so only rows with a marked lane are visited.
    first_row = block * block_rows
    var unvisited = masks.bitmask_x64(k => mask[first_row + k] != 0)
    spec var done = first_row
    while unvisited != 0 {
      invariant first_row <= done <= first_row + 64
      invariant every k in 0..64 {
        has_bit(unvisited, k) == (first_row + k >= done and mask[first_row + k] != 0)
      }

      invariant count == marks_before(mask, done * 8) and is_packed(lanes, mask, done * 8, out)

      row = first_row + masks.first_set_bit(unvisited)
      proof skip_rows(mask, done, row)
      spec before = out
      pack_row(lanes, row * row_lanes, mask[row], edit out, count)
      proof add_row(lanes, mask, row, before, out)
      count += mask[row].count_ones()
      unvisited = masks.clear_first_set_bit(unvisited)
      spec done = row + 1
    }
  }

  count
}

// How many of the bits below `end` are set.
pub spec fn ones_before(bits: u32, end: Int) -> Int {
  claim 0 <= result <= max(end, 0)

  if end <= 0 { 0 } else { ones_before(bits, end - 1) + Int(has_bit32(bits, end - 1)) }
}

// One load, one shuffle and one store. It writes a whole row, and the lanes after the marked ones
// are junk that the next row overwrites.
inline fn pack_row(lanes: [u32], from: Size, bits: u8, edit out: [u32], to: Size) {
  require from + row_lanes <= lanes.size, to + row_lanes <= out.size
  claim every i in 0..to { out[i] == (old out)[i] }
  claim every k in 0..8 {
    if has_bit32(bits, k) { out[to + ones_before(bits, k)] == lanes[from + k] }
  }

  proof shuffles_pack(bits)
  var row = [u32(0); row_lanes], packed = [u32(0); row_lanes]
  for k in 0..row_lanes { row[k] = lanes[from + k] }
  for k in 0..row_lanes { packed[k] = row[Int(shuffles[bits][k] & (row_lanes - 1))] }
  for k in 0..row_lanes { out[to + k] = packed[k] }
}

// For each byte of a mask, the numbers of its set bits, lowest first.
const shuffles = make_shuffles()

fn make_shuffles() -> [[u32; row_lanes]; 256] {
  var rows = [[u32(0); row_lanes]; 256]
  for bits in 0..256 {
    var count = 0
    for lane in 0..row_lanes {
      if (bits >> lane) & 1 == 1 {
        rows[bits][count] = u32(lane)
        count += 1
      }
    }
  }

  rows
}

pub const byte_lanes = 32

// The same as `compact`, for 32 lanes of one byte. It takes no branches, and writes junk in up to
// 16 bytes after the marked ones.
pub inline fn compact_bytes(lanes: [u8; byte_lanes + 8], mask: u32, edit out: [u8]) -> Size {
  require out.size >= byte_lanes + 8
  claim result == ones_before(mask, 32)
  claim every k in 0..32 {
    if has_bit32(mask, k) { out[ones_before(mask, k)] == lanes[k] }
  }

  for row in 0..byte_lanes / row_lanes {
    invariant every k in 0..row * 8 {
      if has_bit32(mask, k) { out[ones_before(mask, k)] == lanes[k] }
    }

    start = row * row_lanes
    bits = (mask >> start) & 0xff
    to = (mask & ((u32(1) << start) - 1)).count_ones()
    proof {
      counts_low_ones(mask, start)
      ones_in_row(mask, start, bits)
      ones_grow(mask, start)
    }

    pack_byte_row(lanes, start, bits, edit out, to)
  }

  proof counts_ones(mask)
  mask.count_ones()
}

inline fn pack_byte_row(
  lanes: [u8; byte_lanes + 8],
  from: Size,
  bits: u32,
  edit out: [u8],
  to: Size,
) {
  require from + 16 <= lanes.size, bits < 256, to + 16 <= out.size
  claim every i in 0..to { out[i] == (old out)[i] }
  claim every k in 0..8 {
    if has_bit32(bits, k) { out[to + ones_before(bits, k)] == lanes[from + k] }
  }

  proof shuffles_pack(u8(bits))
  var loaded = [u8(0); 16], packed = [u8(0); 16]
  for k in 0..16 { loaded[k] = lanes[from + k] }
  for k in 0..16 { packed[k] = loaded[Int(byte_shuffles[Int(bits)][k] & 15)] }
  for k in 0..16 { out[to + k] = packed[k] }
}

const byte_shuffles = make_byte_shuffles()

fn make_byte_shuffles() -> [[u8; 16]; 256] {
  var rows = [[u8(0); 16]; 256]
  for bits in 0..256 {
    for k in 0..row_lanes { rows[bits][k] = u8(shuffles[bits][k]) }
  }

  rows
}
