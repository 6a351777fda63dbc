// Words the dual meets that heats have scored. They're nearly all of the output.
part of report

fn Report.add_duals(self, edit out: Page, duals: Duals) {
  if @place_texts.steps == few_steps {
    @add_each_dual<few_steps>(edit out, @place_texts.pieces, duals)
  } else {
    @add_each_dual<most_steps>(edit out, @place_texts.pieces, duals)
  }
}

fn Report.add_each_dual<n>(self, edit out: Page, pieces: [Piece], duals: Duals) {
  var done: Size = 0
  loop {
    done = add_usual_duals<n>(edit out, pieces, @labels, duals, done)
    if done == duals.count { return }
    @add_any_dual<n>(edit out, pieces, duals, done)
    done += 1
  }
}

// Adds tables from `start` for as long as both teams score, their scores differ and their names fit
// in snippets. Returns where it stopped.
simd fn add_usual_duals<n>(
  edit out: Page,
  pieces: [Piece],
  labels: [Label],
  duals: Duals,
  start: Size,
) -> Size {
  host = duals.host
  home = labels[host]
  for index in start..duals.count {
    guest = duals.first_guest + index
    away = labels[guest]
    width = Int(max(home.width, away.width))
    scores = (duals.home.scores[index], duals.away.scores[index])
    if max(home.extra, away.extra) + width > snippet_size { return index }
    if scores.0 == scores.1 or min(scores.0, scores.1) == 0 { return index }

    // The winner is picked by masks, because a branch would often be mispredicted.
    swap = -Int(scores.1 < scores.0)
    places = (duals.home.places[index], duals.away.places[index])
    (school_swap, places_swap) = ((host ^ guest) & swap, (places.0 ^ places.1) & u32.wrap(swap))
    (winner, loser) = (labels[host ^ school_swap], labels[guest ^ school_swap])
    (low, high) = (min(scores.0, scores.1), max(scores.0, scores.1))
    cell_size = score_cell_sizes[high]
    out.add_block((edit block) => {
      block[0] = '\n'
      var at = put(edit block, 1, home.start, Int(home.width) + home.extra)
      at = put_word(edit block, at, versus, 5)
      at = put(edit block, at, away.start, Int(away.width) + away.extra)

      at = put_word(edit block, at, first_row, 6)
      at = put(edit block, at, winner.start, width + winner.extra)
      at = put_score(edit block, at, low, cell_size)
      at = put_places<n>(edit block, at, pieces, places.0 ^ places_swap)

      at = put_word(edit block, at, second_row, 6)
      at = put(edit block, at, loser.start, width + loser.extra)
      at = put_score(edit block, at, high, cell_size)
      at = put_places<n>(edit block, at, pieces, places.1 ^ places_swap)
      block[at] = '\n'
      at + 1
    })
  }

  duals.count
}

const versus = word(" vs. ")
const first_row = word("\n  1  ")
const second_row = word("\n  2  ")

// A cell has a gap, a score that's aligned to the right, and a space. A heat's scores are
// below 512.
const score_cells: List<u64> = List.filled_by(512, score => word("{score} ".pad_start(8)))
const score_cell_sizes: List<u8> = List.filled_by(512, score => u8("  {score} ".size))

inline fn put_score(edit block: [u8], at: Size, score: u32, cell_size: u8) -> Size {
  put_word(edit block, at, score_cells[score].rotate_left(8 * Int(cell_size)), cell_size)
}

simd fn Report.add_any_dual<n>(self, edit out: Page, pieces: [Piece], duals: Duals, index: Size) {
  schools: [SchoolId; 2] = [duals.host, duals.first_guest + index]
  places = [duals.home.places[index], duals.away.places[index]]
  scores = [duals.home.scores[index], duals.away.scores[index]]
  (home, away) = (@finishers(schools[0]), @finishers(schools[1]))
  standing: Standing = if places[0] != 0 and places[1] != 0 {
    ranking.compare((scores[0], scores[1]), home, away, @scorers, @request.tie_breaks)
  } else if places[1] != 0 {
    :behind
  } else {
    :ahead
  }

  width = max(@name_widths[schools[0]], @name_widths[schools[1]])
  cell_size = score_cell_sizes[max(scores[0], scores[1])]
  out.add("\n")
  @add_title(edit out, :dual(schools[0], schools[1]))
  out.add("\n")
  for row in 0..2 {
    side = row ^ Int(standing is :behind)
    if places[side] == 0 {
      out.add("  -  ")
      @add_padded_name(edit out, schools[side], width)
      @add_no_score(edit out, [home.size, away.size][side])
      continue
    }

    if row == 0 or standing is :level { out.add("  1  ") } else { out.add("  2  ") }
    @add_padded_name(edit out, schools[side], width)
    out.add_block((edit block) => {
      at = put_score(edit block, 0, scores[side], cell_size)
      put_places<n>(edit block, at, pieces, places[side])
    })

    if scores[0] == scores[1] {
      out.add(if standing is :level { "  tied" } else { "  by tie-break" })
    }

    out.add("\n")
  }
}

inline fn Report.finishers(self, school: SchoolId) -> [Position] {
  @race.teams.finishers(@entries.schools[school].team)
}
