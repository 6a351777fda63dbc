// Words the dual meets that heats have scored. They're nearly all of the output.
part of report

fn Report.add_duals(self, edit out: Page, duals: Duals) {
  if @place_texts.steps == few_steps {
    @add_each_dual<few_steps>(edit out, @place_texts.pieces, duals)
  } else {
    @add_each_dual<most_steps>(edit out, @place_texts.pieces, duals)
  }
}

fn Report.add_each_dual<n>(self, edit out: Page, pieces: [Piece], duals: Duals) {
  var done: Size = 0
  loop {
    done = add_usual_duals<n>(edit out, pieces, @labels, duals, done)
    if done == duals.count { return }
    @add_any_dual<n>(edit out, pieces, duals, done)
    done += 1
  }
}

// Adds tables from `start` for as long as both teams score, their scores differ and their names fit
// in snippets. Returns where it stopped.
simd fn add_usual_duals<n>(
  edit out: Page,
  pieces: [Piece],
  labels: [Label],
  duals: Duals,
  start: Size,
) -> Size {
  host = duals.host
  home = labels[host]
  for index in start..duals.count {
    guest = duals.first_guest + index
    away = labels[guest]
    width = Int(max(home.width, away.width))
    scores = (duals.home.scores[index], duals.away.scores[index])
    if max(home.extra, away.extra) + width > snippet_size { return index }
    if scores.0 == scores.1 or is_short(min(scores.0, scores.1)) { return index }

    (first, second) = winner_first(
      TableRow { school: host, score: scores.0, places: duals.home.places[index] },
      TableRow { school: guest, score: scores.1, places: duals.away.places[index] },
    )
    (winner, loser) = (labels[first.school], labels[second.school])
    cell_size = score_cell_sizes[second.score]
    out.add_block((edit block) => {
      block[0] = '\n'
      var at = put(edit block, 1, home.start, Int(home.width) + home.extra)
      at = put_word(edit block, at, versus, 5)
      at = put(edit block, at, away.start, Int(away.width) + away.extra)

      at = put_word(edit block, at, first_row, 6)
      at = put(edit block, at, winner.start, width + winner.extra)
      at = put_score(edit block, at, first.score, cell_size)
      at = put_places<n>(edit block, at, pieces, first.places)

      at = put_word(edit block, at, second_row, 6)
      at = put(edit block, at, loser.start, width + loser.extra)
      at = put_score(edit block, at, second.score, cell_size)
      at = put_places<n>(edit block, at, pieces, second.places)
      block[at] = '\n'
      at + 1
    })
  }

  duals.count
}

data TableRow { school: SchoolId, score: u32, places: u32 }

// The winner is picked by masks, because a branch would often be mispredicted.
inline fn winner_first(home: TableRow, away: TableRow) -> (TableRow, TableRow) {
  proved require home.score != away.score, home.score != 0, away.score != 0
  claim result == if home.score < away.score { (home, away) } else { (away, home) }

  swap = -Int(away.score < home.score)
  schools = (home.school ^ away.school) & swap
  places = (home.places ^ away.places) & u32.wrap(swap)
  (low, high) = (min(home.score, away.score), max(home.score, away.score))
  (
    TableRow { school: home.school ^ schools, score: low, places: home.places ^ places },
    TableRow { school: away.school ^ schools, score: high, places: away.places ^ places },
  )
}

const versus = word(" vs. ")
const first_row = word("\n  1  ")
const second_row = word("\n  2  ")

// A cell has a gap, a score that's aligned to the right, and a space. A heat's scores are
// below 512.
const score_cells: List<u64> = List.filled_by(512, score => word("{score} ".pad_start(8)))
const score_cell_sizes: List<u8> = List.filled_by(512, score => u8("  {score} ".size))

inline fn put_score(edit block: [u8], at: Size, score: u32, cell_size: u8) -> Size {
  put_word(edit block, at, score_cells[score].rotate_left(8 * Int(cell_size)), cell_size)
}

simd fn Report.add_any_dual<n>(self, edit out: Page, pieces: [Piece], duals: Duals, index: Size) {
  schools: [SchoolId; 2] = [duals.host, duals.first_guest + index]
  places = [duals.home.places[index], duals.away.places[index]]
  scores = [duals.home.scores[index], duals.away.scores[index]]
  (home, away) = (@finishers(schools[0]), @finishers(schools[1]))
  standing = duals.host_standing(index, @entries, @race, @request.rules, @request.tie_breaks)
  width = max(@name_widths[schools[0]], @name_widths[schools[1]])
  cell_size = score_cell_sizes[max(scores[0], scores[1])]
  out.add("\n")
  @add_title(edit out, :dual(schools[0], schools[1]))
  out.add("\n")

  // The winner's row comes first. If nobody won, the host's does, since it was entered first.
  top = Int(standing is :behind)
  for side in [top, 1 - top] {
    if is_short(scores[side]) {
      out.add("  -  ")
      @add_padded_name(edit out, schools[side], width)
      @add_no_score(edit out, [home.size, away.size][side])
      continue
    }

    if side == top or standing is :level { out.add("  1  ") } else { out.add("  2  ") }
    @add_padded_name(edit out, schools[side], width)
    out.add_block((edit block) => {
      at = put_score(edit block, 0, scores[side], cell_size)
      put_places<n>(edit block, at, pieces, places[side])
    })

    if scores[0] == scores[1] {
      out.add(if standing is :level { "  tied" } else { "  by tie-break" })
    }

    out.add("\n")
  }
}

inline fn Report.finishers(self, school: SchoolId) -> [Position] {
  @race.teams.finishers(@entries.schools[school].team)
}
