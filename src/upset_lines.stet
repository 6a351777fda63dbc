// Words the dual meets that one runner's disqualification would turn.
part of report

fn Report.add_upsets(self, edit out: Page, school: SchoolId, upsets: [Upset]) {
  var done: Size = 0
  loop {
    done += add_usual_upsets(edit out, @labels, school, upsets[done..])
    if done == upsets.size { return }

    opponent: SchoolId = upsets[done].opponent
    contest: Contest = :dual(min(school, opponent), max(school, opponent))
    @add_changes(edit out, contest, @changes_of(school, upsets[done]))
    done += 1
  }
}

// A school that's left short doesn't move an opponent who has already beaten it, or is short too.
inline fn moves_opponent(upset: Upset) -> Bool {
  (upset.before != upset.after) & (upset.scores[1] != 0)
}

// The team that was ahead is listed first, or else the one that was entered first.
inline fn lists_opponent_first(school: SchoolId, upset: Upset) -> Bool {
  moves_opponent(upset) & (Int(upset.before) + Int(upset.opponent < school) >= 2)
}

fn Report.changes_of(self, school: SchoolId, upset: Upset) -> List<Change> {
  var changes: List<Change> = [
    Change {
      team: @entries.schools[school].team,
      before: mark_for(upset.before, upset.scores[0]),
      after: if upset.scores[2] == 0 { none } else { mark_for(upset.after, upset.scores[2]) },
    },
  ]

  if moves_opponent(upset) {
    change = Change {
      team: @entries.schools[upset.opponent].team,
      before: mark_for(upset.before.opposite(), upset.scores[1]),
      after: mark_for(upset.after.opposite(), upset.scores[3]),
    }

    changes.insert(1 - Int(lists_opponent_first(school, upset)), change)
  }

  changes
}

// Adds upsets for as long as both names fit in snippets, and returns how many it added. It picks by
// indexes, because branches would often be mispredicted.
simd fn add_usual_upsets(
  edit out: Page,
  labels: [Label],
  school: SchoolId,
  upsets: [Upset],
) -> Size {
  own = labels[school]
  for index, upset in upsets {
    other = labels[upset.opponent]
    if Int(max(own.extra, other.extra)) + max(own.width, other.width) > snippet_size {
      return index
    }

    (host, guest) = (labels[min(school, upset.opponent)], labels[max(school, upset.opponent)])
    has_two_lines = Int(moves_opponent(upset))
    width = max(Int(own.width), other.width * has_two_lines)
    side = Int(lists_opponent_first(school, upset))
    school_swap = (school ^ upset.opponent) & -side
    out.add_block((edit block) => {
      var at = put_word(edit block, 0, indent, 2)
      at = put(edit block, at, host.start, Int(host.width) + host.extra)
      at = put_word(edit block, at, versus, 5)
      at = put(edit block, at, guest.start, Int(guest.width) + guest.extra)
      at = put_sized(edit block, at, new_ranking)
      at = put_move(edit block, at, labels[school ^ school_swap], width, upset, side)
      end = put_move(edit block, at, labels[upset.opponent ^ school_swap], width, upset, 1 - side)
      at + (end - at) * has_two_lines
    })
  }

  upsets.size
}

// `side` is 0 for the runner's school and 1 for its opponent.
inline fn put_move(
  edit block: [u8],
  start: Size,
  label: Label,
  width: Size,
  upset: Upset,
  side: Int,
) -> Size {
  (before, after) = (upset.scores[side], upset.scores[2 + side])
  var at = put_word(edit block, start, indent, 4)
  at = put(edit block, at, label.start, width + label.extra)
  at = put_sized(edit block, at, marks_before[side][Int(upset.before)])
  at = put_digits(edit block, at, score_words[before])
  at = put_sized(edit block, at, marks_after[side + 2 * Int(after == 0)][Int(upset.after)])
  at = put_digits(edit block, at, score_words[after])
  block[at] = '\n'
  at + 1
}

const indent = word("    ")
const new_ranking = sized(" (new ranking)\n")

// What goes before a score, by the side and the school's standing.
const marks_before = [
  [sized("  1st with "), sized("  tied 1st with "), sized("  2nd with ")],
  [sized("  2nd with "), sized("  tied 1st with "), sized("  1st with ")],
]

const marks_after = [
  [sized(" -> 1st with "), sized(" -> tied 1st with "), sized(" -> 2nd with ")],
  [sized(" -> 2nd with "), sized(" -> tied 1st with "), sized(" -> 1st with ")],
  [sized(" -> no score"); 3],
  [sized(" -> no score"); 3],
]

// Each score's digits, with their number in the top byte. A short team's 0 has none.
const score_words: List<u64> = List.filled_by(512, score => {
  digits = if score == 0 { "" } else { "{score}" }
  word(digits) | (u64(digits.size) << 56)
})

inline fn put_digits(edit block: [u8], at: Size, digits: u64) -> Size {
  put_word(edit block, at, digits, u8(digits >> 56))
}
