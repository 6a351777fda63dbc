// Words the dual meets that one runner's disqualification would turn.
part of report

fn Report.add_upsets(self, edit out: Page, school: SchoolId, upsets: [Upset]) {
  var done: Size = 0
  loop {
    done += add_usual_upsets(edit out, @labels, school, upsets[done..])
    if done == upsets.size { return }

    opponent: SchoolId = upsets[done].opponent
    contest: Contest = :dual(min(school, opponent), max(school, opponent))
    @add_changes(edit out, contest, @changes_of(school, upsets[done]))
    done += 1
  }
}

// A school that's left short doesn't move an opponent who has already beaten it, or is short too.
inline fn moves_opponent(upset: Upset) -> Bool {
  (upset.sides[1].before != upset.sides[1].after) & (upset.sides[1].score_before != 0)
}

// The team that was ahead is listed first, or else the one that was entered first.
inline fn lists_opponent_first(school: SchoolId, upset: Upset) -> Bool {
  moves_opponent(upset) & (Int(upset.sides[0].before) + Int(upset.opponent < school) >= 2)
}

fn Report.changes_of(self, school: SchoolId, upset: Upset) -> List<Change> {
  var changes: List<Change> = [@change_of(school, upset.sides[0])]
  if moves_opponent(upset) {
    at = if lists_opponent_first(school, upset) { 0 } else { 1 }
    changes.insert(at, @change_of(upset.opponent, upset.sides[1]))
  }

  changes
}

fn Report.change_of(self, school: SchoolId, side: UpsetSide) -> Change {
  Change {
    team: @entries.schools[school].team,
    before: mark_for(side.before, side.score_before),
    after: if side.score_after == 0 { none } else { mark_for(side.after, side.score_after) },
  }
}

// Adds upsets for as long as both names fit in snippets, and returns how many it added. It picks by
// indexes, because branches would often be mispredicted.
simd fn add_usual_upsets(
  edit out: Page,
  labels: [Label],
  school: SchoolId,
  upsets: [Upset],
) -> Size {
  own = labels[school]
  for index, upset in upsets {
    other = labels[upset.opponent]
    if Int(max(own.extra, other.extra)) + max(own.width, other.width) > snippet_size {
      return index
    }

    (host, guest) = (labels[min(school, upset.opponent)], labels[max(school, upset.opponent)])
    has_two_lines = Int(moves_opponent(upset))
    width = max(Int(own.width), other.width * has_two_lines)
    first = Int(lists_opponent_first(school, upset))
    swap = (school ^ upset.opponent) & -first
    out.add_block((edit block) => {
      var at = put_word(edit block, 0, line_indent, 2)
      at = put(edit block, at, host.start, Int(host.width) + host.extra)
      at = put_word(edit block, at, versus, 5)
      at = put(edit block, at, guest.start, Int(guest.width) + guest.extra)
      at = put_piece(edit block, at, new_ranking)

      // Each piece ends with the next line's indent, which the last line doesn't keep.
      at = put_side(edit block, at, labels[school ^ swap], width, upset.sides[first])
      end = put_side(edit block, at, labels[upset.opponent ^ swap], width, upset.sides[1 - first])
      at + (end - at) * has_two_lines - 4
    })
  }

  upsets.size
}

inline fn put_side(
  edit block: [u8],
  start: Size,
  label: Label,
  width: Size,
  side: UpsetSide,
) -> Size {
  var at = put(edit block, start, label.start, width + label.extra)
  at = put_piece(edit block, at, marks_before[Int(side.before)][side.score_before])
  put_piece(edit block, at, marks_after[Int(side.after)][side.score_after])
}

const new_ranking = piece(" (new ranking)\n    ")
const marks_before = mark_pieces("  ", "")
const marks_after = mark_pieces(" -> ", "\n    ")

// The text of each standing with each score.
fn mark_pieces(prefix: Str, suffix: Str) -> [[Piece; score_limit]; 3] {
  var pieces = [[piece("{prefix}no score{suffix}"); score_limit]; 3]
  for standing, rank in ["1st", "tied 1st", "2nd"] {
    for score in 1..score_limit {
      pieces[standing][score] = piece("{prefix}{rank} with {score}{suffix}")
    }
  }

  pieces
}
