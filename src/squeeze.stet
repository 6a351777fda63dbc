// SIMD mask compaction: packs the marked items of a list together, in their order.
import masks

const row_lanes = 8    // A vector holds this many items, so each byte of the mask covers one row.
const block_rows = 64  // This many bytes of the mask are tested at once.

// A list of numbers, of which the marked ones survive. It's made once and used for every contest.
pub type Sieve { lanes: List<u32>, mask: List<u8>, survivors: List<u32> }
  where mask.size % block_rows == 0,
    lanes.size == mask.size * row_lanes,
    survivors.size == lanes.size

// The lists are padded to whole blocks, so that the vector loop needs no scalar tail.
pub fn Sieve.new(size: Size) -> Sieve {
  rows = size.ceil_div(row_lanes).round_up(block_rows)
  Sieve {
    lanes: List.filled(rows * row_lanes, u32(0)),
    mask: List.filled(rows, u8(0)),
    survivors: List.filled(rows * row_lanes, u32(0)),
  }
}

// Puts `value` at a position, and marks it to survive the next squeeze.
pub fn Sieve.keep(edit self, at: u32, value: u32) {
  @lanes[at] = value
  @mask[at / row_lanes] |= u8(1) << (at % row_lanes)
}

// Returns the marked values in order of position, and clears the marks.
pub fn Sieve.squeeze(edit self) -> edit [u32] {
  count = compact(@lanes, @mask, edit @survivors)
  @mask.fill(0)
  @survivors[..count]
}

// Copies the lanes whose bits are set to the front of `out`, and returns how many there are.
simd fn compact(lanes: [u32], mask: [u8], edit out: [u32]) -> Size {
  require mask.size % block_rows == 0, lanes.size == mask.size * row_lanes, out.size == lanes.size
  tested claim out[..result] == marked_lanes(lanes, mask)

  var count: Size = 0
  for block in 0..mask.size / block_rows {
    // A dual meet keeps a handful of a large field, so only rows with a marked lane are visited.
    first_row = block * block_rows
    var unvisited = masks.bitmask_x64(k => mask[first_row + k] != 0)
    while unvisited != 0 {
      row = first_row + masks.first_set_bit(unvisited)
      pack_row(lanes, row * row_lanes, mask[row], edit out, count)
      count += mask[row].count_ones()
      unvisited = masks.clear_first_set_bit(unvisited)
    }
  }

  count
}

// What `compact` has to produce, a lane at a time.
fn marked_lanes(lanes: [u32], mask: [u8]) -> List<u32> {
  var marked = List<u32>()
  for at, lane in lanes {
    if (mask[at / 8] >> (at % 8)) & 1 == 1 { marked.push(lane) }
  }

  marked
}

// One load, one shuffle and one store. It writes a whole row, and the lanes after the marked ones
// are junk that the next row overwrites.
inline fn pack_row(lanes: [u32], from: Size, bits: u8, edit out: [u32], to: Size) {
  require from + row_lanes <= lanes.size, to + row_lanes <= out.size

  var row = [u32(0); row_lanes], packed = [u32(0); row_lanes]
  for k in 0..row_lanes { row[k] = lanes[from + k] }
  for k in 0..row_lanes { packed[k] = row[Int(shuffles[bits][k] & (row_lanes - 1))] }
  for k in 0..row_lanes { out[to + k] = packed[k] }
}

// For each byte of a mask, the numbers of its set bits, lowest first.
const shuffles = make_shuffles()

fn make_shuffles() -> [[u32; row_lanes]; 256] {
  var rows = [[u32(0); row_lanes]; 256]
  for bits in 0..256 {
    var count = 0
    for lane in 0..row_lanes {
      if (bits >> lane) & 1 == 1 {
        rows[bits][count] = u32(lane)
        count += 1
      }
    }
  }

  rows
}

pub const byte_lanes = 32

// The same as `compact`, for 32 lanes of one byte. It takes no branches, and writes junk in up to
// 16 bytes after the marked ones.
pub inline fn compact_bytes(lanes: [u8; byte_lanes + 8], mask: u32, edit out: [u8]) -> Size {
  require out.size >= byte_lanes + 8

  for row in 0..byte_lanes / row_lanes {
    start = row * row_lanes
    bits = (mask >> start) & 0xff
    to = (mask & ((u32(1) << start) - 1)).count_ones()
    var loaded = [u8(0); 16], packed = [u8(0); 16]
    for k in 0..16 { loaded[k] = lanes[start + k] }
    for k in 0..16 { packed[k] = loaded[Int(byte_shuffles[Int(bits)][k] & 15)] }
    for k in 0..16 { out[to + k] = packed[k] }
  }

  mask.count_ones()
}

const byte_shuffles = make_byte_shuffles()

fn make_byte_shuffles() -> [[u8; 16]; 256] {
  var rows = [[u8(0); 16]; 256]
  for bits in 0..256 {
    for k in 0..row_lanes { rows[bits][k] = u8(shuffles[bits][k]) }
  }

  rows
}
