// Finds the dual meets that one runner's disqualification would turn, by trying the runner's school
// against many opponents at once, one in each lane.
part proofs/opponents

import masks
import ./disqualification { Removal, decide_alike, moves }
import ./entries { Entries, SchoolId }
import ./race { Race, schools_are_field }
import ./ranking { Standing, TieBreak }
import ./rulebook {
  Result, ahead_of, are_apart, dual_result, dual_score, is_field, is_in_order, pairs_of, placed_of,
  results_in, reversed, scorers_of, standing_by, team_at,
}
import ./scoring { Position, Rules }

// A position, moved down to be signed, since vectors compare those.
type Lane = i16
inline fn lane_of(position: Position) -> Lane { Lane(Int(position) - 32_768) }

// Teams are padded to a fixed shape, so that the loops over them are unrolled. The padding never
// makes a pair in which an opponent's runner is ahead.
const no_opponent: Lane = 32_767
const no_teammate: Lane = -32_768

table Shape | scorers: Size | displacers: Size {
  usual     | 5             | 2
  large     | 7             | 5
}

const lanes = 32
type LaneRow = [Lane; lanes]

// No team of any shape scores this much.
pub const score_limit = 128
pub type Score = u8 where it < score_limit

// One team's part in an upset. A score of 0 means that it's short, and then it's behind.
pub data UpsetSide { before: Standing, score_before: Score, after: Standing, score_after: Score }

// A dual meet whose ranking changes. The first side is the runner's school.
pub data Upset { opponent: u32, sides: [UpsetSide; 2] }

inline fn upset_of(
  opponent: SchoolId,
  scores: [i16; 4],
  before: Standing,
  after: Standing,
) -> Upset {
  own = UpsetSide { before, score_before: Score(scores[0]), after, score_after: Score(scores[2]) }
  theirs = UpsetSide {
    before: before.opposite(),
    score_before: Score(scores[1]),
    after: after.opposite(),
    score_after: Score(scores[3]),
  }

  Upset { opponent: u32(opponent), sides: [own, theirs] }
}

pub type Opponents {
  pub readonly finishers: List<[Position]>,  // Each school's.
  pub readonly rules: Rules,
  pub readonly tie_breaks: [TieBreak],
  shape: Shape,
  rows: List<LaneRow>,  // For each 32 schools, a row for each scorer and displacer of the shape.
}
  claim is_field(@finishers) and @rules.scorers <= @shape.scorers
  claim every team in @finishers { fits(team, @rules, @shape.scorers, @shape.displacers) }
  claim holds_schools(@rows, @finishers, @finishers.size, @rules, @shape)

pub spec fn Opponents.results(self, school: Int, opponent: Int) -> [Result?] {
  results_in([team_at(@finishers, school), team_at(@finishers, opponent)], @rules, @tie_breaks)
}

// The results of scoring the meet from scratch, without the school's `nth` finisher.
pub spec fn Opponents.results_without(self, school: Int, nth: Int, opponent: Int) -> [Result?] {
  team = team_at(@finishers, school)
  left = if 0 <= nth < team.size { team.without(nth) } else { team }
  results_in([left, team_at(@finishers, opponent)], @rules, @tie_breaks)
}

pub spec fn Opponents.turns(self, school: Int, nth: Int, opponent: Int) -> Bool {
  (was, now) = (@results(school, opponent), @results_without(school, nth, opponent))
  moves(was[0], now[0]) or moves(was[1], now[1])
}

pub spec fn Opponents.is_upset(self, upset: Upset, school: Int, nth: Int) -> Bool {
  (was, now) = (@results(school, upset.opponent), @results_without(school, nth, upset.opponent))
  upset.opponent < @finishers.size
    and upset.opponent != school
    and @turns(school, nth, upset.opponent)
    and every i, side in upset.sides {
      was[i] == dual_result(side.before, side.score_before)
        and now[i] == dual_result(side.after, side.score_after)
    }
}

// The list has every meet with an opponent before `end` in which a team moves, and no other.
pub spec fn Opponents.are_upsets(self, upsets: [Upset], school: Int, nth: Int, end: Int) -> Bool {
  (every upset in upsets { upset.opponent < end and @is_upset(upset, school, nth) })
    and (every j in 0..upsets.size, i in 0..j { upsets[i].opponent < upsets[j].opponent })
    and every opponent in 0..min(end, @finishers.size) {
      opponent == school
        or not @turns(school, nth, opponent)
        or any upset in upsets { upset.opponent == opponent }
    }
}

// Returns none if the positions don't fit in lanes, or the teams don't fit any shape.
pub fn Opponents.of(
  entries: Entries,
  race: Race,
  rules: Rules,
  tie_breaks: [TieBreak],
) -> Opponents? {
  from race, tie_breaks
  proved require race.is_of(entries)
  claim if result is some(found) {
    found.finishers == race.schools(entries)
      and found.rules == rules
      and found.tie_breaks == tie_breaks
  }

  if race.order.size > 65_535 { return none }

  finishers = entries.schools.map(school => race.teams.finishers(school.team))
  longest = finishers.map(team => rules.placed(team).size).max() else 0
  shape = try Shape.all.first_where(
    shape => rules.scorers <= shape.scorers and longest - rules.scorers <= shape.displacers
  )

  proof schools_are_field(race, entries)
  prove finishers == race.schools(entries)
  prove every team in finishers { fits(team, rules, shape.scorers, shape.displacers) }
  height = shape.scorers + shape.displacers
  var rows = List<LaneRow>.filled(finishers.size.ceil_div(lanes) * height, [no_opponent; lanes])
  for school, team in finishers {
    invariant holds_schools(rows, finishers, school, rules, shape)

    spec before = rows
    add_team(edit rows[school / lanes * height..][..height], school % lanes, team, rules, shape)
    prove every row in 0..rows.size, k in 0..32 {
      rows[row][k]
        == if row / height * 32 + k == school {
          cell_of(team, rules, shape.scorers, row % height)
        } else {
          Int(before[row][k])
        }
    } by {
      cases shape
    }
  }

  Opponents { finishers, rules, tie_breaks, shape, rows }
}

fn add_team(edit rows: [LaneRow], lane: Size, team: [Position], rules: Rules, shape: Shape) {
  proved require lane < 32, fits(team, rules, shape.scorers, shape.displacers)
  claim every row in 0..rows.size, k in 0..32 {
    cell = cell_of(team, rules, shape.scorers, row)
    rows[row][k] == if k == lane and cell != no_opponent { cell } else { Int((old rows)[row][k]) }
  }

  for nth, position in rules.placed(team) {
    invariant every row in 0..rows.size, k in 0..32 {
      cell = cell_of(team, rules, shape.scorers, row)
      is_done = if row < shape.scorers {
        row < nth
      } else {
        row - shape.scorers + rules.scorers < nth
      }

      rows[row][k]
        == if k == lane and cell != no_opponent and is_done {
          cell
        } else {
          Int((old rows)[row][k])
        }
    }

    row = if nth < rules.scorers { nth } else { nth - rules.scorers + shape.scorers }
    rows[row][lane] = lane_of(position)
  }
}

// Adds the school's upsets to an empty list, in order.
pub fn Opponents.find_upsets(self, school: SchoolId, removal: Removal, edit upsets: List<Upset>) {
  proved require school < @finishers.size,
    removal.is_of(@finishers[school], @rules),
    upsets.is_empty()
  claim @are_upsets(upsets, school, removal.nth, @finishers.size)

  match @shape {
    :usual => @find_in<5, 2>(school, removal, edit upsets)
    :large => @find_in<7, 5>(school, removal, edit upsets)
  }
}

// A score, as wide as a lane.
type LaneScore = i16 where 0 <= it <= 256

// The runner's school. The one who's gone may be replaced as a scorer, and as one with a place.
data Lineup<s, d> {
  scorers: [Lane; s],
  displacers: [Lane; d],
  scorer_swap: Swap,
  placed_swap: Swap,
  lowest: LaneScore,   // Any team's score if no opponent is ahead of its scorers.
  highest: LaneScore,  // An opponent's score if it's behind all of these runners.
  highest_after: LaneScore,
}

data Swap { leaves: Lane, joins: Lane }

fn lineup_of<s, d>(
  removal: Removal,
  rules: Rules,
  team: ProofOnly<List<Position>>,
) -> Lineup<s, d> {
  proved require removal.is_of(team, rules)
  claim is_lineup<s, d>(result, team, removal.nth, rules)

  (scorers, placed) = (rules.scorers, rules.placed(removal.before))
  lowest = scorers * (scorers + 1) / 2
  Lineup<s, d> {
    scorers: lanes_of<s>(placed[..scorers]),
    displacers: lanes_of<d>(placed[scorers..]),
    scorer_swap: swap_among(removal, scorers),
    placed_swap: swap_among(removal, placed.size),
    lowest: LaneScore(lowest),
    highest: LaneScore(lowest + scorers * placed.size),
    highest_after: LaneScore(lowest + scorers * min(placed.size, removal.after.size)),
  }
}

inline fn lanes_of<n>(runners: [Position]) -> [Lane; n] {
  claim lists_runners(result, runners)

  var listed = [no_teammate; n]
  for nth, position in runners {
    invariant nth <= n and every i in 0..n { listed[i] == padded(runners[..nth], i, no_teammate) }

    listed[nth] = lane_of(position)
  }

  listed
}

// Returns who leaves a team's first `count` runners, and who joins them.
fn swap_among(removal: Removal, count: Size) -> Swap {
  if removal.nth >= count { return Swap { leaves: no_teammate, joins: no_teammate } }

  Swap {
    leaves: lane_of(removal.before[removal.nth]),
    joins: removal.before.get(count).map(position => lane_of(position)) else no_teammate,
  }
}

// The scores of a row of dual meets.
data Scores { own: LaneRow, theirs: LaneRow, own_after: LaneRow, theirs_after: LaneRow }

simd fn Opponents.find_in<s, d>(
  self,
  school: SchoolId,
  removal: Removal,
  edit upsets: List<Upset>,
) {
  proved require school < @finishers.size,
    removal.is_of(@finishers[school], @rules),
    upsets.is_empty()
  proved require s == @shape.scorers, d == @shape.displacers
  claim @are_upsets(upsets, school, removal.nth, @finishers.size)

  spec team = @finishers[school]
  lineup = lineup_of<s, d>(removal, @rules, proof_only(team))
  for number in 0..@rows.size / (s + d) {
    invariant @are_upsets(upsets, school, removal.nth, number * 32)

    rows = @rows[number * (s + d)..][..s + d]
    scores = score<s, d>(rows, lineup)
    prove every k in 0..32 {
      holds_team(rows, k, team_at(@finishers, number * 32 + k), @rules, s)
    } by {
      block_holds_team(@rows, @finishers, @rules, @shape, number, k)
    }

    prove every k in 0..32 {
      if number * 32 + k != school {
        has_meets(scores, k, team, removal.nth, team_at(@finishers, number * 32 + k), @rules)
      }
    } by {
      counts_give_scores<s, d>(
        scores,
        k,
        rows,
        lineup,
        team,
        removal.nth,
        team_at(@finishers, number * 32 + k),
        @rules,
      )
    }

    if removal.leaves_short {
      @add_lost_scores(edit upsets, school, number * lanes, scores, rows[0], proof_only(removal))
    } else {
      @add_upsets(edit upsets, school, number * lanes, scores, removal)
    }
  }
}

// A scorer's place is one more than the number of teammates and opponents ahead. So a score is the
// lowest possible, plus the number of pairs of a scorer and an opponent who beat it.
inline fn score<s, d>(rows: [LaneRow], lineup: Lineup<s, d>) -> Scores {
  require rows.size == s + d
  claim every k in 0..32 { is_counted<s, d>(result, k, rows, lineup) }

  (scorers, displacers) = (rows[..s], rows[s..])
  (scorer_swap, placed_swap) = (lineup.scorer_swap, lineup.placed_swap)
  var own = [Lane(0); lanes], theirs = [Lane(0); lanes]
  var own_after = [Lane(0); lanes], theirs_after = [Lane(0); lanes]
  for k in 0..lanes {
    both_score = pairs_ahead<s, s>(scorers, k, lineup.scorers)
    own_pairs = both_score + pairs_ahead<d, s>(displacers, k, lineup.scorers)
    their_pairs = both_score + pairs_ahead<s, d>(scorers, k, lineup.displacers)
    own_shift = shift<s>(scorers, k, scorer_swap) + shift<d>(displacers, k, scorer_swap)
    own[k] = lineup.lowest + own_pairs
    theirs[k] = lineup.highest - their_pairs
    own_after[k] = lineup.lowest + own_pairs + own_shift
    theirs_after[k] = lineup.highest_after - their_pairs - shift<s>(scorers, k, placed_swap)
  }

  Scores { own, theirs, own_after, theirs_after }
}

// Counts the runners of the opponent in lane `k` who are ahead of `runner`.
inline fn count_ahead<n>(rows: [LaneRow], k: Size, runner: Lane) -> i16 {
  require rows.size == n, n <= 8, k < lanes
  claim 0 <= result <= 8
  claim result == lanes_ahead(rows, k, runner, n)

  var count: i16 = 0
  for nth in 0..n { count += i16(Int(rows[nth][k] < runner)) }

  count
}

inline fn pairs_ahead<n, m>(rows: [LaneRow], k: Size, runners: [Lane; m]) -> i16 {
  require rows.size == n, n <= 8, m <= 8, k < lanes
  claim 0 <= result <= 64
  claim result == lane_pairs(rows, k, runners, m)

  var count: i16 = 0
  for nth in 0..m { count += count_ahead<n>(rows, k, runners[nth]) }

  count
}

inline fn shift<n>(rows: [LaneRow], k: Size, swap: Swap) -> i16 {
  count_ahead<n>(rows, k, swap.joins) - count_ahead<n>(rows, k, swap.leaves)
}

// Adds the upsets among a row of opponents, which are numbered from `first`. A short opponent has
// nobody ahead in any pair, so it's behind both before and after.
inline fn Opponents.add_upsets(
  self,
  edit upsets: List<Upset>,
  school: SchoolId,
  first: SchoolId,
  row: Scores,
  removal: Removal,
) {
  proved require removal.is_of(team_at(@finishers, school), @rules), not removal.leaves_short
  proved require @has_row(school, removal.nth, first, row),
    @are_upsets(upsets, school, removal.nth, first)
  claim @are_upsets(upsets, school, removal.nth, first + 32)

  var bits = masks.bitmask_x32(k => {
    stays_ahead = (row.own[k] < row.theirs[k]) & (row.own_after[k] < row.theirs_after[k])
    stays_behind = (row.own[k] > row.theirs[k]) & (row.own_after[k] > row.theirs_after[k])
    not (stays_ahead | stays_behind)
  })

  spec var done = 0
  while bits != 0 {
    invariant 0 <= done <= 32
      and every k in 0..32 { has_bit32(bits, k) == (k >= done and not stays(row, k)) }
    invariant @are_upsets(upsets, school, removal.nth, first + done)

    k = bits.trailing_zeros()
    bits &= bits - 1

    proof skips_meets(self, upsets, school, removal, first, row, done, k)
    spec done = k + 1
    opponent = first + k
    if opponent == school { continue }

    proof meet_is_settled(self, school, removal, row, k, opponent)
    scores = [row.own[k], row.theirs[k], row.own_after[k], row.theirs_after[k]]
    before = @compare(scores[0], scores[1], removal.before, opponent)
    after = @compare(scores[2], scores[3], removal.after, opponent)
    if before != after { upsets.push(upset_of(opponent, scores, before, after)) }
  }

  proof skips_meets(self, upsets, school, removal, first, row, done, 32)
}

// A school that's left short loses its score in every meet.
inline fn Opponents.add_lost_scores(
  self,
  edit upsets: List<Upset>,
  school: SchoolId,
  first: SchoolId,
  row: Scores,
  leaders: LaneRow,
  removal: ProofOnly<Removal>,
) {
  proved require school < @finishers.size,
    removal.is_of(@finishers[school], @rules),
    removal.leaves_short
  proved require every k in 0..32 {
    (leaders[k] == no_opponent) == (team_at(@finishers, first + k).size < @rules.scorers)
  }

  proved require @has_row(school, removal.nth, first, row),
    @are_upsets(upsets, school, removal.nth, first)
  claim @are_upsets(upsets, school, removal.nth, first + 32)

  lowest = i16(@rules.scorers * (@rules.scorers + 1) / 2)
  for k in 0..min(lanes, @finishers.size - first) {
    invariant @are_upsets(upsets, school, removal.nth, first + k)

    opponent = first + k
    if opponent == school { continue }

    proof meet_is_settled(self, school, removal, row, k, opponent)
    before = @compare(row.own[k], row.theirs[k], @finishers[school], opponent)
    is_complete = i16(Int(leaders[k] != no_opponent))
    scores = [row.own[k], row.theirs[k] * is_complete, 0, lowest * is_complete]
    upsets.push(upset_of(opponent, scores, before, :behind))
  }
}

inline fn Opponents.compare(
  self,
  own: i16,
  theirs: i16,
  finishers: [Position],
  opponent: SchoolId,
) -> Standing {
  ranking.compare((own, theirs), finishers, @finishers[opponent], @rules.scorers, @tie_breaks)
}
