// Words the dual meets that heats have scored. They're nearly all of the output.
part of report

// Adds the tables of the host's meets with the guests that are numbered from `first_guest`.
pub fn Report.add_duals(
  self,
  edit out: Page,
  texts: PlaceTexts,
  host: SchoolId,
  first_guest: SchoolId,
  duals: [Dual],
) {
  if texts.steps == few_steps {
    @add_duals_in<few_steps>(edit out, texts.pieces, host, first_guest, duals)
  } else {
    @add_duals_in<most_steps>(edit out, texts.pieces, host, first_guest, duals)
  }
}

fn Report.add_duals_in<n>(
  self,
  edit out: Page,
  pieces: [Piece],
  host: SchoolId,
  first_guest: SchoolId,
  duals: [Dual],
) {
  var done: Size = 0
  loop {
    done += add_usual_duals<n>(edit out, pieces, @labels, host, first_guest + done, duals[done..])
    if done == duals.size { return }
    @add_any_dual<n>(edit out, pieces, [host, first_guest + done], duals[done])
    done += 1
  }
}

// Adds tables for as long as both teams score, their scores differ and their names fit in snippets.
// Returns how many it added.
simd fn add_usual_duals<n>(
  edit out: Page,
  pieces: [Piece],
  labels: [Label],
  host: SchoolId,
  first_guest: SchoolId,
  duals: [Dual],
) -> Size {
  home = labels[host]
  for index, dual in duals {
    guest = first_guest + index
    away = labels[guest]
    width = max(home.width, away.width)
    if max(home.extra, away.extra) + width > snippet_size { return index }

    scores = (look_up<n>(pieces, dual.host).score, look_up<n>(pieces, dual.guest).score)
    if scores.0 == scores.1 or dual.host == 0 or dual.guest == 0 { return index }

    // The winner is picked by masks, because a branch would often be mispredicted.
    swap = -Int(scores.1 < scores.0)
    (schools, places) = ((host ^ guest) & swap, (dual.host ^ dual.guest) & u32.wrap(swap))
    cell_size = score_cell_size(max(scores.0, scores.1))
    out.add_block((edit block) => {
      block[0] = '\n'
      var at = put(edit block, 1, home.start, u8(home.width + home.extra))
      at = put_word(edit block, at, word(" vs. "), 5)
      at = put(edit block, at, away.start, u8(away.width + away.extra))
      at = put_word(edit block, at, word("\n  1  "), 6)
      at = put_row<n>(
        edit block,
        at,
        labels[host ^ schools],
        width,
        pieces,
        dual.host ^ places,
        cell_size,
      )
      at = put_word(edit block, at, word("\n  2  "), 6)
      at = put_row<n>(
        edit block,
        at,
        labels[guest ^ schools],
        width,
        pieces,
        dual.guest ^ places,
        cell_size,
      )
      block[at] = '\n'
      at + 1
    })
  }

  duals.size
}

inline fn put_row<n>(
  edit block: [u8],
  start: Size,
  label: Label,
  width: Int,
  pieces: [Piece],
  places: u32,
  cell_size: u8,
) -> Size {
  at = put(edit block, start, label.start, u8(width + label.extra))
  put_placing<n>(edit block, at, pieces, look_up<n>(pieces, places), cell_size)
}

inline fn put_placing<n>(
  edit block: [u8],
  start: Size,
  pieces: [Piece],
  placing: Placing<n>,
  cell_size: u8,
) -> Size {
  cell = score_cells[placing.score].rotate_left(8 * Int(cell_size))
  var at = put_word(edit block, start, cell, cell_size)
  for index in placing.pieces {
    at = put(edit block, at, pieces[index].text, pieces[index].size)
  }

  at
}

// Each score with a space after it, aligned to the right. A heat's are all below 512.
const score_cells: List<u64> = List.filled_by(512, score => word("{score} ".pad_start(8)))

inline fn score_cell_size(highest: Size) -> u8 {
  4 + u8(Int(highest >= 10)) + u8(Int(highest >= 100))
}

simd fn Report.add_any_dual<n>(
  self,
  edit out: Page,
  pieces: [Piece],
  schools: [SchoolId; 2],
  dual: Dual,
) {
  places = [dual.host, dual.guest]
  placings = [look_up<n>(pieces, dual.host), look_up<n>(pieces, dual.guest)]
  (home, away) = (@finishers(schools[0]), @finishers(schools[1]))
  scores = (placings[0].score, placings[1].score)
  is_contested = dual.host != 0 and dual.guest != 0
  standing: Standing = if is_contested {
    ranking.compare(scores, home, away, @scorers, @tie_breaks)
  } else if dual.host == 0 and dual.guest != 0 {
    :behind
  } else {
    :ahead
  }

  width = max(@labels[schools[0]].width, @labels[schools[1]].width)
  cell_size = score_cell_size(max(scores.0, scores.1))
  out.add("\n")
  @add_title(edit out, :dual(schools[0], schools[1]))
  out.add("\n")
  for row in 0..2 {
    side = row ^ Int(standing is :behind)
    if places[side] == 0 {
      out.add("  -  ")
      @add_padded_name(edit out, schools[side], width)
      @add_no_score(edit out, [home.size, away.size][side])
      continue
    }

    if row == 0 or standing is :level { out.add("  1  ") } else { out.add("  2  ") }
    @add_padded_name(edit out, schools[side], width)
    out.add_block((edit block) => put_placing<n>(edit block, 0, pieces, placings[side], cell_size))
    if scores.0 == scores.1 {
      out.add(if standing is :level { "  tied" } else { "  by tie-break" })
    }

    out.add("\n")
  }
}

inline fn Report.finishers(self, school: SchoolId) -> [Position] {
  @race.teams[@entries.schools[school].team]
}
