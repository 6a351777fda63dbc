// Finds the dual meets that one runner's disqualification would turn, by trying the runner's school
// against many opponents at once, one in each lane.
import masks
import ./disqualification { Removal }
import ./entries { Entries, SchoolId }
import ./heats
import ./race { Race }
import ./ranking { Standing, TieBreak }
import ./scoring { Position, Rules }

// A position, moved down to be signed, since vectors compare those. `nobody` is behind everyone.
type Lane = i16
const nobody: Lane = 32_767
inline fn lane_of(position: Position) -> Lane { Lane(Int(position) - 32_768) }

// A block of opponents is several vectors, so that each runner is loaded once for all of them.
const row_lanes = 32
const block_rows = 4
const block_lanes = block_rows * row_lanes
type Block = [[Lane; row_lanes]; block_rows]

// A dual meet whose ranking changes. `scores` has the school's and then the opponent's, before and
// then after, with 0 for a short team. The standings are the school's, and a short one is behind.
pub data Upset { opponent: u32, scores: [u16; 4], before: Standing, after: Standing }

pub type Opponents {
  finishers: List<[Position]>,  // Each school's.
  rules: Rules,
  tie_breaks: [TieBreak],
  longest: Size,
  blocks: List<Block>,  // For each block of schools, their first runners, their second and so on.
}

// Returns none if the positions don't fit in lanes. `longest` is the most places that a team takes,
// which has to fit in a heat.
pub fn Opponents.of(
  entries: Entries,
  race: Race,
  rules: Rules,
  tie_breaks: [TieBreak],
  longest: Size,
) -> Opponents? {
  from race, tie_breaks

  if race.order.size > 65_535 { return none }

  finishers = entries.schools.map(school => race.teams[school.team][..])
  count = finishers.size.ceil_div(block_lanes) * longest
  var blocks = List<Block>.filled(count, [[nobody; row_lanes]; block_rows])
  for school, team in finishers {
    for nth, position in rules.placed(team) {
      edit block = blocks[school / block_lanes * longest + nth]
      block[school / row_lanes % block_rows][school % row_lanes] = lane_of(position)
    }
  }

  Opponents { finishers, rules, tie_breaks, longest, blocks }
}

// The scores of a block's dual meets.
data Scores { own: Block, theirs: Block }

pub simd fn Opponents.upsets(self, school: SchoolId, removal: Removal) -> List<Upset> {
  var runners = [nobody; heats.most_placed + 2]
  for nth, position in removal.before { runners[nth] = lane_of(position) }

  var upsets = List<Upset>()
  upsets.reserve(if removal.leaves_short { @finishers.size } else { 64 })
  (scorers, placed) = (@rules.scorers, @rules.placed(removal.before).size)
  for number in 0..@blocks.size / @longest {
    theirs = @blocks[number * @longest..][..@longest]
    before = score(theirs, runners[..placed], scorers)
    var after = copy before
    if removal.nth < placed and not removal.leaves_short {
      rescore(edit after, theirs, runners[..removal.before.size], removal.nth, placed, scorers)
    }

    for row in 0..block_rows {
      first = number * block_lanes + row * row_lanes
      if removal.leaves_short {
        @add_forfeits(edit upsets, school, first, before, row, theirs[0])
      } else {
        @add_upsets(edit upsets, school, first, before, after, row, removal)
      }
    }
  }

  upsets
}

// A scorer's place is one more than the number of teammates and opponents ahead.
inline fn score(theirs: [Block], own: [Lane], scorers: Size) -> Scores {
  both_score = count_ahead(theirs[..scorers], own[..scorers])
  they_displace = count_ahead(theirs[scorers..], own[..scorers])
  we_displace = count_ahead(theirs[..scorers], own[scorers..])

  lowest = i16(scorers * (scorers + 1) / 2)
  highest = lowest + i16(scorers * own.size)
  var scores = Scores { own: both_score, theirs: both_score }
  for row in 0..block_rows {
    for k in 0..row_lanes {
      scores.own[row][k] = lowest + both_score[row][k] + they_displace[row][k]
      scores.theirs[row][k] = highest - both_score[row][k] - we_displace[row][k]
    }
  }

  scores
}

// Takes out the school's `nth` runner, who has a place, and lets the next ones move up.
inline fn rescore(
  edit scores: Scores,
  theirs: [Block],
  own: [Lane],
  nth: Size,
  placed: Size,
  scorers: Size,
) {
  if nth < scorers {
    add(
      edit scores.own,
      count_ahead(theirs, own[scorers..=scorers]),
      count_ahead(theirs, own[nth..=nth]),
      0,
    )
  }

  added = own[placed..].first_items(1)
  lost = i16(if added.is_empty() { scorers } else { 0 })
  add(
    edit scores.theirs,
    count_ahead(theirs[..scorers], own[nth..=nth]),
    count_ahead(theirs[..scorers], added),
    lost,
  )
}

inline fn add(edit scores: Block, plus: Block, minus: Block, lost: i16) {
  for row in 0..block_rows {
    for k in 0..row_lanes { scores[row][k] += plus[row][k] - minus[row][k] - lost }
  }
}

// For each opponent, counts the pairs of one of its runners and one of `own` in which its runner is
// ahead.
inline fn count_ahead(theirs: [Block], own: [Lane]) -> Block {
  var counts = [[i16(0); row_lanes]; block_rows]
  for block in theirs {
    for runner in own {
      for row in 0..block_rows {
        for k in 0..row_lanes { counts[row][k] +%= i16(Int(block[row][k] < runner)) }
      }
    }
  }

  counts
}

// Adds the upsets among a row of opponents, which are numbered from `first`. A short opponent has
// nobody ahead in any pair, so it's behind both before and after.
inline fn Opponents.add_upsets(
  self,
  edit upsets: List<Upset>,
  school: SchoolId,
  first: SchoolId,
  before: Scores,
  after: Scores,
  row: Size,
  removal: Removal,
) {
  var bits = masks.bitmask_x32(k => {
    stays_ahead =
      (before.own[row][k] < before.theirs[row][k]) & (after.own[row][k] < after.theirs[row][k])
    stays_behind =
      (before.own[row][k] > before.theirs[row][k]) & (after.own[row][k] > after.theirs[row][k])
    not (stays_ahead | stays_behind)
  })

  while bits != 0 {
    k = bits.trailing_zeros()
    bits &= bits - 1
    opponent = first + k
    if opponent == school { continue }

    scores = [
      u16(before.own[row][k]),
      u16(before.theirs[row][k]),
      u16(after.own[row][k]),
      u16(after.theirs[row][k]),
    ]
    was = @compare(scores[0], scores[1], removal.before, opponent)
    now = @compare(scores[2], scores[3], removal.after, opponent)
    if was != now {
      upsets.push(Upset { opponent: u32(opponent), scores, before: was, after: now })
    }
  }
}

// A school that's left short loses its score in every meet.
inline fn Opponents.add_forfeits(
  self,
  edit upsets: List<Upset>,
  school: SchoolId,
  first: SchoolId,
  before: Scores,
  row: Size,
  winners: Block,
) {
  lowest = u16(@rules.scorers * (@rules.scorers + 1) / 2)
  for k in 0..min(row_lanes, @finishers.size - first) {
    opponent = first + k
    if opponent == school { continue }

    (own, theirs) = (u16(before.own[row][k]), u16(before.theirs[row][k]))
    is_complete = u16(Int(winners[row][k] != nobody))
    upsets.push(Upset {
      opponent: u32(opponent),
      scores: [own, theirs * is_complete, 0, lowest * is_complete],
      before: @compare(own, theirs, @finishers[school], opponent),
      after: :behind,
    })
  }
}

inline fn Opponents.compare(
  self,
  own: u16,
  theirs: u16,
  finishers: [Position],
  opponent: SchoolId,
) -> Standing {
  ranking.compare((own, theirs), finishers, @finishers[opponent], @rules.scorers, @tie_breaks)
}
