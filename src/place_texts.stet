// The text and the score of any team's places in a dual meet, from tables. The places are taken a
// few at a time, and each piece names the table for the next, which depends on the runners so far.
import ./page { snippet, snippet_size }

const step_bits = 7
const table_size = 1 << step_bits

// Two steps cover the usual rules, and five cover any heat.
pub const few_steps = 2
pub const most_steps = 5

pub data Piece { text: [u8; snippet_size], size: u8, score: u8, next: u16 }

pub type PlaceTexts { pub readonly steps: Size, pub readonly pieces: List<Piece> }

// `longest` is the most places that any team takes.
pub fn PlaceTexts.new(scorers: Int, longest: Size) -> PlaceTexts {
  steps = if 2 * longest <= few_steps * step_bits { few_steps } else { most_steps }

  // Every count past the scorers shares a table, since the parenthesis is already open.
  counts = min(scorers, longest) + 2
  var pieces = List<Piece>()
  pieces.reserve_exact((1 + (steps - 1) * counts) * table_size)
  for step in 0..steps {
    for earlier in 0..(if step == 0 { 1 } else { counts }) {
      start = pieces.size
      add_table(edit pieces, step * step_bits + 1, earlier, scorers)
      for bits, edit piece in pieces[start..] {
        count = earlier + bits.count_ones()
        piece.next = u16((1 + step * counts + min(count, counts - 1)) * table_size)
        if step == steps - 1 and count > scorers { piece.push(')') }
      }
    }
  }

  PlaceTexts { steps, pieces }
}

// Adds a piece for each set of places from `first_place`, for a team that has `earlier` places.
// Each is an earlier piece with one more place.
fn add_table(edit pieces: List<Piece>, first_place: Size, earlier: Size, scorers: Int) {
  start = pieces.size
  pieces.push(Piece { text: snippet(""), size: 0, score: 0, next: 0 })
  for bit in 0..step_bits {
    place = first_place + bit
    for lower in 0..1 << bit {
      pieces.push(pieces[start + lower])
      edit piece = pieces[pieces.size - 1]
      nth = earlier + lower.count_ones()
      piece.push(' ')
      if nth == scorers { piece.push('(') }
      if place >= 10 { piece.push(u8(place / 10) + '0') }
      piece.push(u8(place % 10) + '0')
      if nth < scorers { piece.score += u8(place) }
    }
  }
}

fn Piece.push(edit self, byte: u8) {
  @text[@size] = byte
  @size += 1
}

// A team's score, and the indexes of the pieces that spell its places.
pub data Placing<n> { score: Size, pieces: [u32; n] }

// `n` has to be `steps`.
pub inline fn look_up<n>(pieces: [Piece], places: u32) -> Placing<n> {
  var indexes = [u32(0); n], table: u16 = 0, score = 0
  for step in 0..n {
    indexes[step] = u32(table) + ((places >> (step * step_bits)) & (table_size - 1))
    score += pieces[indexes[step]].score
    table = pieces[indexes[step]].next
  }

  Placing { score, pieces: indexes }
}
