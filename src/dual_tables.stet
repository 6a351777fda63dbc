// Words the dual meets that heats have scored. They're nearly all of the output.
part of report

// Adds the tables of the host's meets with the guests that are numbered from `first_guest`.
pub simd fn Report.add_duals(
  self,
  edit out: Page,
  host: SchoolId,
  first_guest: SchoolId,
  duals: [Dual],
) {
  for index, dual in duals {
    guest: SchoolId = first_guest + index
    out.add("\n")
    @add_title(edit out, :dual(host, guest))
    name_width = max(@labels[host].width, @labels[guest].width)
    if dual.host == 0 or dual.guest == 0 {
      @add_uncontested(edit out, [host, guest], dual, name_width)
      continue
    }

    schools = [host, guest]
    placings = [Placing.of(dual.host, @scorers), Placing.of(dual.guest, @scorers)]
    if placings[0].score == placings[1].score {
      @add_equal_scores(edit out, schools, placings, name_width)
      continue
    }

    // The winner is picked by an index, because a branch would often be mispredicted.
    winner = Int(placings[1].score < placings[0].score)
    score_width = digit_count(placings[1 - winner].score)
    @add_dual_row(edit out, '1', schools[winner], name_width, placings[winner], score_width)
    @add_dual_row(edit out, '2', schools[1 - winner], name_width, placings[1 - winner], score_width)
    out.add("\n")
  }
}

// At least one of the teams is short.
inline fn Report.add_uncontested(
  self,
  edit out: Page,
  schools: [SchoolId; 2],
  dual: Dual,
  name_width: Size,
) {
  places = [dual.host, dual.guest]
  for side in 0..2 {
    if places[side] == 0 { continue }
    placing = Placing.of(places[side], @scorers)
    @add_dual_row(edit out, '1', schools[side], name_width, placing, digit_count(placing.score))
  }

  out.add("\n")
  for side in 0..2 {
    if places[side] != 0 { continue }
    out.add("  -  ")
    @add_padded_name(edit out, schools[side], name_width)
    @add_no_score(edit out, @finishers(schools[side]).size)
  }
}

fn Report.add_equal_scores(
  self,
  edit out: Page,
  schools: [SchoolId; 2],
  placings: [Placing; 2],
  name_width: Size,
) {
  standing =
    ranking.break_tie(@finishers(schools[0]), @finishers(schools[1]), @scorers, @tie_breaks)
  for row in 0..2 {
    side = if standing is :behind { 1 - row } else { row }
    rank: u8 = if row == 0 or standing is :level { '1' } else { '2' }
    @add_dual_row(
      edit out,
      rank,
      schools[side],
      name_width,
      placings[side],
      digit_count(placings[side].score),
    )
    out.add(if standing is :level { "  tied" } else { "  by tie-break" })
  }

  out.add("\n")
}

fn Report.finishers(self, school: SchoolId) -> [Position] {
  @race.teams[@entries.schools[school].team]
}

// Ends the line before, and leaves its own open.
inline fn Report.add_dual_row(
  self,
  edit out: Page,
  rank: u8,
  school: SchoolId,
  name_width: Size,
  placing: Placing,
  score_width: Size,
) {
  out.add_word(row_start | (u64(rank) << 24), 6)
  @add_padded_name(edit out, school, name_width)
  add_cell(edit out, placing.score, score_width)
  out.add(" ")
  add_place_bits(edit out, placing.scorers)

  // The displacers are written either way, to save a branch, and kept only if there are some.
  has_displacers = Int(placing.displacers != 0)
  start = out.size
  out.add_word(' ', has_displacers)
  add_place_bits(edit out, placing.displacers)
  out.add_word(')', has_displacers)
  out.replace(start + 1, '(')
}

const row_start = "\n  \u{0}    ".bytes.load_le64(0)

// Adds a space and a number for each bit. The usual rules need only the first two bytes.
inline fn add_place_bits(edit out: Page, places: u64) {
  add_place_byte(edit out, places, 0)
  add_place_byte(edit out, places, 1)
  if places >> 16 != 0 {
    for byte in 2..8 { add_place_byte(edit out, places, byte) }
  }
}

inline fn add_place_byte(edit out: Page, places: u64, byte: Int) {
  text = place_texts[byte][Int((places >> (8 * byte)) & 0xff)]
  out.add_first(text, text[snippet_size - 1])
}

// The text of each value of each byte of a team's places. It ends with its size.
const place_texts = make_place_texts()

fn make_place_texts() -> [[[u8; snippet_size]; 256]; 8] {
  var texts = [[spaces; 256]; 8]
  for byte in 0..8 {
    for bits in 0..256 {
      var text = ""
      for bit in 0..8 {
        if (bits >> bit) & 1 == 1 { text.add(" {8 * byte + bit + 1}") }
      }

      texts[byte][bits] = snippet(text)
      texts[byte][bits][snippet_size - 1] = u8(text.size)
    }
  }

  texts
}
