// Finds the dual meets that one runner's disqualification would turn, by trying the runner's school
// against many opponents at once, one in each lane.
import masks
import ./disqualification { Removal }
import ./entries { Entries, SchoolId }
import ./race { Race }
import ./ranking { Standing, TieBreak }
import ./scoring { Position, Rules }

// A position, moved down to be signed, since vectors compare those.
type Lane = i16
inline fn lane_of(position: Position) -> Lane { Lane(Int(position) - 32_768) }

// Teams are padded to a fixed shape, so that the loops over them are unrolled. The padding never
// makes a pair in which an opponent's runner is ahead.
const no_opponent: Lane = 32_767
const no_teammate: Lane = -32_768

table Shape | scorers: Size | displacers: Size {
  usual     | 5             | 2
  large     | 7             | 5
}

const lanes = 32
type Row = [Lane; lanes]

// No team of any shape scores this much.
pub const score_limit = 128
pub type Score = u8 where it < score_limit

// One team's part in an upset. A score of 0 means that it's short, and then it's behind.
pub data Side { before: Standing, score_before: Score, after: Standing, score_after: Score }

// A dual meet whose ranking changes. The first side is the runner's school.
pub data Upset { opponent: u32, sides: [Side; 2] }

inline fn upset_of(
  opponent: SchoolId,
  scores: [i16; 4],
  before: Standing,
  after: Standing,
) -> Upset {
  own = Side { before, score_before: Score(scores[0]), after, score_after: Score(scores[2]) }
  theirs = Side {
    before: before.opposite(),
    score_before: Score(scores[1]),
    after: after.opposite(),
    score_after: Score(scores[3]),
  }

  Upset { opponent: u32(opponent), sides: [own, theirs] }
}

pub type Opponents {
  finishers: List<[Position]>,  // Each school's.
  rules: Rules,
  tie_breaks: [TieBreak],
  shape: Shape,
  rows: List<Row>,  // For each 32 schools, a row for each scorer and displacer of the shape.
}

// Returns none if the positions don't fit in lanes, or the teams don't fit any shape.
pub fn Opponents.of(
  entries: Entries,
  race: Race,
  rules: Rules,
  tie_breaks: [TieBreak],
) -> Opponents? {
  from race, tie_breaks

  if race.order.size > 65_535 { return none }

  finishers = entries.schools.map(school => race.teams.finishers(school.team))
  longest = finishers.map(team => rules.placed(team).size).max() else 0
  shape = try Shape.all.first_where(
    shape => rules.scorers <= shape.scorers and longest - rules.scorers <= shape.displacers
  )

  height = shape.scorers + shape.displacers
  var rows = List<Row>.filled(finishers.size.ceil_div(lanes) * height, [no_opponent; lanes])
  for school, team in finishers {
    for nth, position in rules.placed(team) {
      row = if nth < rules.scorers { nth } else { nth - rules.scorers + shape.scorers }
      rows[school / lanes * height + row][school % lanes] = lane_of(position)
    }
  }

  Opponents { finishers, rules, tie_breaks, shape, rows }
}

// Adds the school's upsets to the list, in order.
pub fn Opponents.find_upsets(self, school: SchoolId, removal: Removal, edit upsets: List<Upset>) {
  match @shape {
    :usual => @find_in<5, 2>(school, removal, edit upsets)
    :large => @find_in<7, 5>(school, removal, edit upsets)
  }
}

type Points = i16 where 0 <= it <= 256

// The runner's school. The one who's gone may be replaced as a scorer, and as one with a place.
data Lineup<s, d> {
  scorers: [Lane; s],
  displacers: [Lane; d],
  scorer_swap: Swap,
  placed_swap: Swap,
  lowest: Points,   // Any team's score if no opponent is ahead of its scorers.
  highest: Points,  // An opponent's score if it's behind all of these runners.
  highest_after: Points,
}

data Swap { leaves: Lane, joins: Lane }

fn lineup_of<s, d>(removal: Removal, rules: Rules) -> Lineup<s, d> {
  (scorers, placed) = (rules.scorers, rules.placed(removal.before))
  lowest = scorers * (scorers + 1) / 2
  var lineup = Lineup<s, d> {
    scorers: [no_teammate; s],
    displacers: [no_teammate; d],
    scorer_swap: swap_among(removal, scorers),
    placed_swap: swap_among(removal, placed.size),
    lowest: Points(lowest),
    highest: Points(lowest + scorers * placed.size),
    highest_after: Points(lowest + scorers * min(placed.size, removal.after.size)),
  }

  for nth, position in placed[..scorers] { lineup.scorers[nth] = lane_of(position) }
  for nth, position in placed[scorers..] { lineup.displacers[nth] = lane_of(position) }
  lineup
}

// Returns who leaves a team's first `count` runners, and who joins them.
fn swap_among(removal: Removal, count: Size) -> Swap {
  if removal.nth >= count { return Swap { leaves: no_teammate, joins: no_teammate } }

  Swap {
    leaves: lane_of(removal.before[removal.nth]),
    joins: removal.before.get(count).map(position => lane_of(position)) else no_teammate,
  }
}

// The scores of a row of dual meets.
data Scores { own: Row, theirs: Row, own_after: Row, theirs_after: Row }

simd fn Opponents.find_in<s, d>(
  self,
  school: SchoolId,
  removal: Removal,
  edit upsets: List<Upset>,
) {
  lineup = lineup_of<s, d>(removal, @rules)
  for number in 0..@rows.size / (s + d) {
    rows = @rows[number * (s + d)..][..s + d]
    scores = score<s, d>(rows, lineup)
    if removal.leaves_short {
      @add_forfeits(edit upsets, school, number * lanes, scores, rows[0])
    } else {
      @add_upsets(edit upsets, school, number * lanes, scores, removal)
    }
  }
}

// A scorer's place is one more than the number of teammates and opponents ahead. So a score is the
// lowest possible, plus the number of pairs of a scorer and an opponent who beat it.
inline fn score<s, d>(rows: [Row], lineup: Lineup<s, d>) -> Scores {
  require rows.size == s + d

  (scorers, displacers) = (rows[..s], rows[s..])
  (scorer_swap, placed_swap) = (lineup.scorer_swap, lineup.placed_swap)
  var own = [Lane(0); lanes], theirs = [Lane(0); lanes]
  var own_after = [Lane(0); lanes], theirs_after = [Lane(0); lanes]
  for k in 0..lanes {
    both_score = pairs_ahead<s, s>(scorers, k, lineup.scorers)
    own_pairs = both_score + pairs_ahead<d, s>(displacers, k, lineup.scorers)
    their_pairs = both_score + pairs_ahead<s, d>(scorers, k, lineup.displacers)
    own_shift = shift<s>(scorers, k, scorer_swap) + shift<d>(displacers, k, scorer_swap)
    own[k] = lineup.lowest + own_pairs
    theirs[k] = lineup.highest - their_pairs
    own_after[k] = lineup.lowest + own_pairs + own_shift
    theirs_after[k] = lineup.highest_after - their_pairs - shift<s>(scorers, k, placed_swap)
  }

  Scores { own, theirs, own_after, theirs_after }
}

// Counts the runners of the opponent in lane `k` who are ahead of `runner`.
inline fn count_ahead<n>(rows: [Row], k: Size, runner: Lane) -> i16 {
  require rows.size == n, n <= 8, k < lanes
  claim 0 <= result <= 8

  var count: i16 = 0
  for nth in 0..n { count += i16(Int(rows[nth][k] < runner)) }
  count
}

inline fn pairs_ahead<n, m>(rows: [Row], k: Size, runners: [Lane; m]) -> i16 {
  require rows.size == n, n <= 8, m <= 8, k < lanes
  claim 0 <= result <= 64

  var count: i16 = 0
  for nth in 0..m { count += count_ahead<n>(rows, k, runners[nth]) }
  count
}

inline fn shift<n>(rows: [Row], k: Size, swap: Swap) -> i16 {
  count_ahead<n>(rows, k, swap.joins) - count_ahead<n>(rows, k, swap.leaves)
}

// Adds the upsets among a row of opponents, which are numbered from `first`. A short opponent has
// nobody ahead in any pair, so it's behind both before and after.
inline fn Opponents.add_upsets(
  self,
  edit upsets: List<Upset>,
  school: SchoolId,
  first: SchoolId,
  row: Scores,
  removal: Removal,
) {
  var bits = masks.bitmask_x32(k => {
    stays_ahead = (row.own[k] < row.theirs[k]) & (row.own_after[k] < row.theirs_after[k])
    stays_behind = (row.own[k] > row.theirs[k]) & (row.own_after[k] > row.theirs_after[k])
    not (stays_ahead | stays_behind)
  })

  while bits != 0 {
    k = bits.trailing_zeros()
    bits &= bits - 1
    opponent = first + k
    if opponent == school { continue }

    scores = [row.own[k], row.theirs[k], row.own_after[k], row.theirs_after[k]]
    before = @compare(scores[0], scores[1], removal.before, opponent)
    after = @compare(scores[2], scores[3], removal.after, opponent)
    if before != after { upsets.push(upset_of(opponent, scores, before, after)) }
  }
}

// A school that's left short loses its score in every meet.
inline fn Opponents.add_forfeits(
  self,
  edit upsets: List<Upset>,
  school: SchoolId,
  first: SchoolId,
  row: Scores,
  leaders: Row,
) {
  lowest = i16(@rules.scorers * (@rules.scorers + 1) / 2)
  for k in 0..min(lanes, @finishers.size - first) {
    opponent = first + k
    if opponent == school { continue }

    before = @compare(row.own[k], row.theirs[k], @finishers[school], opponent)
    is_complete = i16(Int(leaders[k] != no_opponent))
    scores = [row.own[k], row.theirs[k] * is_complete, 0, lowest * is_complete]
    upsets.push(upset_of(opponent, scores, before, :behind))
  }
}

inline fn Opponents.compare(
  self,
  own: i16,
  theirs: i16,
  finishers: [Position],
  opponent: SchoolId,
) -> Standing {
  ranking.compare((own, theirs), finishers, @finishers[opponent], @rules.scorers, @tie_breaks)
}
