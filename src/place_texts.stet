// The text of any team's places in a dual meet, from tables. The places are taken a few at a time,
// and the number of earlier ones picks the table, since it says where the parentheses go.
import ./page { Piece, put_piece, size_at }

const step_bits = 7
const table_size = 1 << step_bits

// Two steps cover the usual rules, and five cover any heat.
pub const few_steps = 2
pub const most_steps = 5

pub type PlaceTexts { pub readonly steps: Size, pub readonly pieces: List<Piece> }

// `longest` is the most places that any team takes.
pub fn PlaceTexts.new(scorers: Int, longest: Size) -> PlaceTexts {
  steps = if 2 * longest <= few_steps * step_bits { few_steps } else { most_steps }
  var pieces = List.filled((1 + (longest + 1) * (steps - 1)) * table_size, page.piece(""))
  for step in 0..steps {
    for earlier in 0..=min(longest, step * step_bits) {
      edit pieces_now = pieces.chunk(table_number(steps, step, earlier), table_size)
      fill_table(edit pieces_now, step * step_bits + 1, scorers - earlier)
      for bits, edit piece in pieces_now {
        if step == steps - 1 and earlier + bits.count_ones() > scorers { push(edit piece, ')') }
      }
    }
  }

  PlaceTexts { steps, pieces }
}

inline fn table_number(steps: Size, step: Size, earlier: Size) -> Size {
  earlier * (steps - 1) + step
}

// Makes a piece for each set of places from `first_place`, by adding a place to an earlier piece.
fn fill_table(edit pieces: [Piece], first_place: Size, scorers_left: Int) {
  for bit in 0..step_bits {
    place = first_place + bit
    for lower in 0..1 << bit {
      pieces[(1 << bit) + lower] = pieces[lower]
      edit piece = pieces[(1 << bit) + lower]
      push(edit piece, ' ')
      if lower.count_ones() == scorers_left { push(edit piece, '(') }
      if place >= 10 { push(edit piece, u8(place / 10) + '0') }
      push(edit piece, u8(place % 10) + '0')
    }
  }
}

inline fn push(edit piece: Piece, byte: u8) {
  piece[piece[size_at]] = byte
  piece[size_at] += 1
}

// Writes a team's places in a page's block, and returns where they end. `n` has to be `steps`.
pub inline fn put_places<n>(edit block: [u8], start: Size, pieces: [Piece], places: u32) -> Size {
  var at = start
  for step in 0..n {
    earlier = (places & ((u32(1) << (step * step_bits)) - 1)).count_ones()
    index = table_number(n, step, earlier) * table_size
      + ((places >> (step * step_bits)) & (table_size - 1))
    at = put_piece(edit block, at, pieces[index])
  }

  at
}
