part of squeeze

// The build checks every row of both tables.
const shuffles_are_right: Bool = check_shuffles()

fn check_shuffles() -> Bool {
  every bits in 0..256, lane in 0..8 { moves_lane(u32(bits), lane) }
}

fn moves_lane(bits: u32, lane: Int) -> Bool {
  require bits < 256, 0 <= lane < 8

  to = (bits & ((u32(1) << lane) - 1)).count_ones()
  (bits >> lane) & 1 == 0
    or (to < 8 and shuffles[Int(bits)][to] == lane and byte_shuffles[Int(bits)][to] == lane)
}

proof fn shuffles_pack(bits: u8) {
  claim every k in 0..8 {
    if has_bit32(bits, k) {
      shuffles[bits][ones_before(bits, k)] == k and byte_shuffles[bits][ones_before(bits, k)] == k
    }
  } by {
    prove shuffles_are_right
    prove moves_lane(bits, k)
    counts_low_ones(bits, k)
  }
}

proof fn counts_low_ones(bits: u32, end: Int) {
  require 0 <= end < 32
  decreases end
  claim (bits & ((u32(1) << end) - 1)).count_ones() == ones_before(bits, end)

  if end > 0 { counts_low_ones(bits, end - 1) }
}

proof fn counts_ones(bits: u32) { claim bits.count_ones() == ones_before(bits, 32) }

proof fn ones_in_row(mask: u32, start: Int, bits: u32) {
  require 0 <= start <= 24, bits == (mask >> start) & 0xff
  claim every k in 0..8 { has_bit32(bits, k) == has_bit32(mask, start + k) }
  claim every k in 0..9 {
    ones_before(mask, start + k) == ones_before(mask, start) + ones_before(bits, k)
  }
}

pub proof fn ones_grow(bits: u32, end: Int) {
  claim every k in 0..end {
    ones_before(bits, k) + Int(has_bit32(bits, k)) <= ones_before(bits, end)
  }
}

proof fn skip_rows(mask: [u8], from: Int, to: Int) {
  require 0 <= from <= to <= mask.size, every row in from..to { mask[row] == 0 }
  claim every at in from * 8..to * 8 { not is_marked(mask, at) }
  claim marks_before(mask, to * 8) == marks_before(mask, from * 8)
}

proof fn add_row(lanes: [u32], mask: [u8], row: Int, before: [u32], out: [u32]) {
  spec count = marks_before(mask, row * 8)

  require 0 <= row < mask.size,
    lanes.size == mask.size * 8,
    before.size == lanes.size,
    out.size == lanes.size
  require is_packed(lanes, mask, row * 8, before), every i in 0..count { out[i] == before[i] }
  require every k in 0..8 {
    if has_bit32(mask[row], k) { out[count + ones_before(mask[row], k)] == lanes[row * 8 + k] }
  }

  claim marks_before(mask, row * 8 + 8) == count + mask[row].count_ones()
  claim is_packed(lanes, mask, row * 8 + 8, out)

  prove every k in 0..9 {
    marks_before(mask, row * 8 + k) == count + ones_before(mask[row], k)
  }
}

spec fn marked_before(mask: [u8], end: Int) -> [u32] {
  require end <= 1 << 32
  claim every at: u32 { result.has(at) == (at < end and is_marked(mask, at)) }
  claim every at in result { at < end and is_marked(mask, at) }
  claim is_in_order(result)

  if end <= 0 { return [] }
  if is_marked(mask, end - 1) {
    marked_before(mask, end - 1) + [u32(end - 1)]
  } else {
    marked_before(mask, end - 1)
  }
}

proof fn counts_marks(mask: [u8], end: Int) {
  require end <= 1 << 32
  claim marked_before(mask, end).size == marks_before(mask, end)
  claim every index, at in marked_before(mask, end) { marks_before(mask, at) == index }
}
