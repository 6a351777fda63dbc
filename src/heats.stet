// Scores dual meets by squeezing the finishing order twice. First it's cut down to a *heat*: the
// runners who count for a few guest schools and one host, a byte each. Then each dual meet
// squeezes the other guests out of that.
part proofs/heats

import masks
import ./dual_meet { names_winner }
import ./entries { Entries, SchoolId }
import ./race { Race, dual_is_field, schools_are_field }
import ./ranking { Standing, TieBreak }
import ./rulebook {
  ahead_of, card_in, dual_result, dual_total, is_dual, is_field, is_in_order, placed_of, places_in,
  results_in, reversed,
}
import ./scoring { Position, Rules }
import ./squeeze { Sieve, byte_lanes, ones_before }

// Two teams have to fit in a heat. Larger ones are left to the general scorer.
pub const most_placed = byte_lanes / 2

const guest_lanes = 24
const most_guests = 8
const host_tag: u8 = 0xff
const nobody_tag: u8 = 0xfe

// The runners who take places for `count` schools from `first`, in finishing order. The lanes after
// them hold nobody, at a position past the end of the race.
data Heat {
  first: SchoolId,
  count: u8,
  positions: [Position; guest_lanes],
  guests: [u8; guest_lanes],  // Each runner's school, counting from `first`.
}

pub const batch_size = 128

const place_bits = 32  // The width of the u32 that holds a team's places.

// One side of a batch of dual meets. A team's places are bits, with bit 0 for first place. A short
// team has no places, and a score of 0.
pub data BatchSide {
  places: [u32; batch_size] = [0; batch_size],
  scores: [u32; batch_size] = [0; batch_size],
}

// The meets of a host with `count` guests, which are numbered from `first_guest`.
pub data Duals {
  host: SchoolId = 0,
  first_guest: SchoolId = 0,
  count: DualCount = 0,
  home: BatchSide = BatchSide {},
  away: BatchSide = BatchSide {},
}

// The team has the rulebook's places and score.
pub spec fn is_side(
  bits: u32,
  score: u32,
  field: [[Position]],
  rules: Rules,
  team: [Position],
) -> Bool {
  places = places_in(field, rules, team)
  score == card_in(field, rules, team).score
    and (every place in places { place <= place_bits })
    and every k in 0..place_bits { has_bit32(bits, k) == places.has(k + 1) }
}

// A team has places and a score just when it has enough finishers, so a table can go by its score.
pub proof fn short_side_is_empty(
  bits: u32,
  score: u32,
  field: [[Position]],
  rules: Rules,
  team: [Position],
) {
  require is_side(bits, score, field, rules, team)
  claim (bits == 0) == (team.size < rules.scorers) and (score == 0) == (team.size < rules.scorers)

  if team.size >= rules.scorers { prove has_bit32(bits, places_in(field, rules, team)[0] - 1) }
}

pub spec fn Duals.has_dual(self, index: Int, schools: [[Position]], rules: Rules) -> Bool {
  0 <= index < @count
    and schools.get(@host) is some(home)
    and schools.get(@first_guest + index) is some(away)
    and is_side(@home.places[index], @home.scores[index], [home, away], rules, home)
    and is_side(@away.places[index], @away.scores[index], [home, away], rules, away)
}

// How the host stands in one of the meets.
pub inline fn Duals.host_standing(
  self,
  index: Size,
  entries: Entries,
  race: Race,
  rules: Rules,
  tie_breaks: [TieBreak],
) -> Standing {
  spec schools = race.schools(entries)
  spec is_scored = @has_dual(index, schools, rules)
  proved require race.is_of(entries)
  claim if is_scored {
    results_in([schools[@host], schools[@first_guest + index]], rules, tie_breaks) == [
      dual_result(result, @home.scores[index]),
      dual_result(reversed(result), @away.scores[index]),
    ]
  }

  claim if is_scored {
    names_winner(result, schools[@host], schools[@first_guest + index], rules, tie_breaks)
  }

  entrants = [entries.schools[@host].team, entries.schools[@first_guest + index].team]
  spec (home, away) = (race.teams.runners(entrants[0]), race.teams.runners(entrants[1]))
  proof if is_scored {
    dual_is_field(race, entries, @host, @first_guest + index)
    rulebook.scores_dual([home, away], home, away, rules)
    rulebook.scores_dual([home, away], away, home, rules)
  }

  scores = (Int(@home.scores[index]), Int(@away.scores[index]))
  dual_meet.host_standing(scores, race.teams, entrants, rules, tie_breaks)
}

type DualCount = Int where 0 <= it <= batch_size

pub type Heats {
  pub readonly longest: Size,  // The most places that any team takes.
  scorers: u8,
  placed: List<[Position]>,  // Each school's runners who take places.
  heats: List<Heat>,
  heat_of: List<Size>,  // Each school's.
  host: SchoolId? = none,
  hosts_ahead: List<u8>,  // For each position, how many of the host's placed runners beat it.
  lanes: List<u8>,  // The heats of a batch, with the host in them.
  packed: List<u8>,  // The meets of a batch.
  pub readonly schools: ProofOnly<List<List<Position>>>,  // All of each school's finishers.
  pub readonly rules: ProofOnly<Rules>,
}
  claim @longest <= most_placed
    and @scorers == min(@rules.scorers, @longest)
    and 0 < @hosts_ahead.size <= 1 << 32
  claim @schools.size == @placed.size
    and every id, team in @schools { is_in_order(team) and @placed[id] == placed_of(team, @rules) }
  claim are_placed(@placed, @longest, @hosts_ahead.size - 1) and are_in_turn(@heats)
  claim every heat in @heats {
    is_heat(heat, @placed, min(guest_lanes, byte_lanes - @longest), @hosts_ahead.size - 1)
  }
  claim @heat_of.size == @placed.size
    and every school, number in @heat_of { number < @heats.size and @heats[number].holds(school) }
  claim if @host is some(host) {
    host < @placed.size and is_seated(@hosts_ahead, @placed[host])
  }

// `fill_row` indexes a row by a lane plus a byte. It only writes within the row's stride, but with
// a slice that's longer than any such sum, it needs no guards.
const row_reach = 512

// Both lists have room for the junk that's written after each row.
const heat_stride = 2 * byte_lanes
const lanes_size = batch_size * heat_stride + row_reach
const packed_size = (batch_size + 1) * byte_lanes

// Returns none if a team takes more than `most_placed` places.
pub fn Heats.of(entries: Entries, race: Race, rules: Rules) -> Heats? {
  from race
  proved require race.is_of(entries)
  claim if result is some(heats) {
    heats.schools == race.schools(entries) and heats.rules == rules
  }

  placed = entries.schools.map(school => rules.placed(race.teams.finishers(school.team)))
  longest = placed.map(team => team.size).max() else 0
  if longest > most_placed { return none }

  proof {
    schools_are_field(race, entries)
    placed_are_field(race.schools(entries), placed, rules)
  }

  end = Position(race.order.size)
  room = min(guest_lanes, byte_lanes - longest)
  var heats = List<Heat>(), heat_of = List<Size>(), sieve = Sieve(race.order.size)
  while heat_of.size < placed.size {
    invariant heat_of.size == if heats.last() is some(last) { last.first + last.count } else { 0 }

    heat = form_heat(placed, heat_of.size, room, end, edit sieve)
    heat_of.grow_by(heat.count, heats.size)
    heats.push(heat)
  }

  Heats {
    longest,
    scorers: u8(min(rules.scorers, longest)),  // If there are more, every team is short.
    placed,
    heats,
    heat_of,
    hosts_ahead: List.filled(race.order.size + 1, u8(0)),
    lanes: List.filled(lanes_size, u8(0)),
    packed: List.filled(packed_size, u8(0)),
    schools: proof_only(race.schools(entries)),
    rules: proof_only(rules),
  }
}

// Takes as many schools from `first` as fit in `room` lanes.
fn form_heat(
  placed: [[Position]],
  first: SchoolId,
  room: Size,
  end: Position,
  edit sieve: Sieve,
) -> Heat {
  proved require are_placed(placed, most_placed, end),
    sieve.is_clear(),
    first < placed.size,
    most_placed <= room <= guest_lanes
  claim result.first == first and 0 < result.count <= placed.size - first
  claim is_heat(result, placed, room, end) and sieve.is_clear()

  var heat = Heat {
    first,
    count: 0,
    positions: [end; guest_lanes],
    guests: [nobody_tag; guest_lanes],
  }

  var runners = 0
  spec var taken: [Position] = []
  for guest, team in placed[first..].first_items(most_guests) {
    // The sieve has just the runners of the guests so far, and they fit in the room.
    invariant heat.count == guest and has_guests(sieve, placed, first, guest, 0)
    invariant runners == taken.size and runners <= room and (guest > 0 or runners == 0)
    invariant every at: Position { sieve.kept(at) is none or taken.has(at) }

    runners += team.size
    if runners > room { break }
    spec taken = taken + team
    for nth, position in team {
      invariant has_guests(sieve, placed, first, guest, nth)

      sieve.keep(position, u32(guest * most_placed + nth))
    }

    heat.count += 1
  }

  spec marked = sieve
  spec order = marked.positions()
  proof fits_in(order, taken)
  survivors = sieve.squeeze()
  for lane, runner in survivors {
    heat.positions[lane] = placed[first + runner / most_placed][runner % most_placed]
    heat.guests[lane] = u8(runner / most_placed)
  }

  proof fills_heat(heat, marked, survivors, placed, room, end)
  heat
}

// Scores the host against `first_guest` and as many of the schools after it as fit in a batch.
// Each stage does the whole batch, since a load that spans fresh stores has to wait for them.
pub fn Heats.score(edit self, host: SchoolId, first_guest: SchoolId, edit duals: Duals) {
  proved require host < first_guest
  claim duals.host == host and duals.first_guest == first_guest
  claim duals.count == min(batch_size, @schools.size - first_guest)
  claim every index in 0..duals.count { duals.has_dual(index, @schools, @rules) }
  claim @schools == old @schools and @rules == old @rules

  if @host != host { @seat(host) }

  count = min(batch_size, @placed.size - first_guest)
  (duals.host, duals.first_guest, duals.count) = (host, first_guest, count)
  heats = @heats[@heat_of[first_guest]..=@heat_of[first_guest + count - 1]]
  spec skipped = @heat_of[first_guest]
  prove every heat in heats { never_falls(heat, @hosts_ahead.size - 1) } by {
    heat_never_falls(heat, @placed, min(guest_lanes, byte_lanes - @longest), @hosts_ahead.size - 1)
  }

  add_host(heats, @hosts_ahead, edit @lanes, proof_only(@placed[host]))
  squeeze_duals(heats, @lanes, edit @packed, edit duals)
  add_up(edit duals.home, count, @scorers)
  add_up(edit duals.away, count, @scorers)
  prove every index in 0..count { duals.has_dual(index, @schools, @rules) } by {
    spec number = @heat_of[first_guest + index] - skipped
    dual_is_right(self, duals, index, row_at(@lanes, number))
  }
}

fn Heats.seat(edit self, host: SchoolId) {
  claim @host == host

  var start: Size = 0
  for ahead, position in @placed[host] {
    invariant start == if ahead == 0 { 0 } else { @placed[host][ahead - 1] + 1 }

    // Every position before `start` has its count.
    invariant every at in 0..start { @hosts_ahead[at] == ahead_of(@placed[host], at) }

    @hosts_ahead[start..=position].fill(u8(ahead))
    start = position + 1
  }

  @hosts_ahead[start..].fill(u8(@placed[host].size))
  @host = host
}

// Each guest moves back by the hosts who beat it, and the hosts are in the lanes that are left.
simd fn add_host(
  heats: [Heat],
  hosts_ahead: [u8],
  edit lanes: [u8],
  host: ProofOnly<List<Position>>,
) {
  spec end = hosts_ahead.size - 1
  require heats.size <= batch_size, lanes.size == lanes_size
  proved require is_seated(hosts_ahead, host), every heat in heats { never_falls(heat, end) }
  claim every number, heat in heats { is_row(row_at(lanes, number), heat, host, end) }

  for index, heat in heats {
    fill_row(heat, hosts_ahead, edit lanes[index * heat_stride..][..row_reach], host)
  }
}

inline fn fill_row(heat: Heat, hosts_ahead: [u8], edit row: [u8], host: ProofOnly<List<Position>>) {
  spec end = hosts_ahead.size - 1
  require row.size == row_reach
  proved require is_seated(hosts_ahead, host), never_falls(heat, end)
  claim is_row(row[..byte_lanes], heat, host, end)

  proof slots_rise(heat, host, end)
  for k in 0..byte_lanes { row[k] = host_tag }
  for lane in 0..guest_lanes {
    invariant has_lanes(row, heat, host, end, lane)

    row[lane + hosts_ahead[heat.positions[lane]]] = heat.guests[lane]
  }

  rest = guest_lanes + hosts_ahead[hosts_ahead.size - 1]
  row.store_le64(rest, u64(nobody_tag) * 0x0101_0101_0101_0101)

  prove every k in rest..byte_lanes { slot(heat, host, end, k - rest + guest_lanes) == k }
}

// Packs each meet's runners together, so that a runner's place is the number of its lane.
simd fn squeeze_duals(heats: [Heat], lanes: [u8], edit packed: [u8], edit duals: Duals) {
  require heats.size <= batch_size, lanes.size == lanes_size, packed.size == packed_size
  proved require are_in_turn(heats), heats.size > 0, heats[0].holds(duals.first_guest)
  proved require heats[heats.size - 1].holds(duals.first_guest + duals.count - 1)
  claim every number, heat in heats, dual in 0..duals.count {
    if heat.holds(duals.first_guest + dual) {
      is_split_dual(
        row_at(lanes, number),
        duals.first_guest + dual - heat.first,
        duals.home.places[dual],
        duals.away.places[dual],
      )
    }
  }

  var index: DualCount = 0
  (first_guest, count) = (duals.first_guest, duals.count)
  for number, heat in heats {
    invariant index == count
      or (index < count and number < heats.size and heats[number].holds(first_guest + index))
    invariant are_packed(heats, lanes, first_guest, packed, duals.away.places, 0, index)

    var row = [u8(0); byte_lanes + 8]
    for k in 0..byte_lanes + 8 { row[k] = lanes[number * heat_stride + k] }
    hosts = masks.bitmask_x32(k => row[k] == host_tag)
    var guest = u8(first_guest + index - heat.first)
    while guest < heat.count and index < count {
      invariant index <= count
        and guest == first_guest + index - heat.first
        and (index == count or guest <= heat.count)
      invariant are_packed(heats, lanes, first_guest, packed, duals.away.places, 0, index)

      spec (before, places) = (packed, duals.away.places)
      guests = masks.bitmask_x32(k => row[k] == guest)
      mask = hosts | guests
      size = squeeze.compact_bytes(row, mask, edit packed[index * byte_lanes..][..2 * byte_lanes])
      duals.away.places[index] = u32((u64(1) << size) - 1)
      proof {
        packs_dual(
          row_at(lanes, number),
          guest,
          mask,
          packed_at(packed, index),
          duals.away.places[index],
        )
        prove every dual in 0..index {
          packed_at(packed, dual) == packed_at(before, dual)
            and duals.away.places[dual] == places[dual]
        }
      }

      (guest, index) = (guest + 1, index + 1)
    }
  }

  for dual in 0..count {
    // The meets from this one on still have both teams' places together in `away`.
    invariant are_packed(heats, lanes, first_guest, packed, duals.away.places, dual, count)

    everyone = duals.away.places[dual]
    tagged = masks.bitmask_x32(k => packed[dual * byte_lanes + k] == host_tag)
    hosts = tagged & everyone
    prove every number, heat in heats {
      if heat.holds(first_guest + dual) {
        is_split_dual(
          row_at(lanes, number),
          first_guest + dual - heat.first,
          hosts,
          everyone ^ hosts,
        )
      }
    } by {
      splits_dual(
        row_at(lanes, number),
        first_guest + dual - heat.first,
        packed_at(packed, dual),
        everyone,
        tagged,
      )
    }

    (duals.home.places[dual], duals.away.places[dual]) = (hosts, everyone ^ hosts)
  }
}

const teams_at_once = 16

// Adds up the scorers' places, for several teams side by side.
simd fn add_up(edit side: BatchSide, count: DualCount, scorers: u8) {
  claim side.places == old side.places
  claim every index in 0..count {
    side.scores[index] == total_of_lowest(side.places[index], scorers)
  }

  for start in 0..count.ceil_div(teams_at_once) {
    var rest = [u32(0); teams_at_once], scores = [u32(0); teams_at_once]
    for k in 0..teams_at_once { rest[k] = side.places[start * teams_at_once + k] }
    for nth in 0..scorers {
      invariant every k in 0..teams_at_once {
        rest[k] == after_lowest(side.places[start * teams_at_once + k], nth)
          and scores[k] == total_of_lowest(side.places[start * teams_at_once + k], nth)
      }

      for k in 0..teams_at_once {
        lowest = rest[k] & (0 -% rest[k])
        scores[k] += place_of(lowest)
        rest[k] ^= lowest
      }
    }

    for k in 0..teams_at_once { side.scores[start * teams_at_once + k] = scores[k] }
  }
}

// Returns the place that a single bit stands for, or 0 for no bit. AVX2 can't count a lane's zeros,
// but converting it to a float puts that count in the exponent.
inline fn place_of(bit: u32) -> u32 { max((F32(i32.wrap(bit)).bits() >> 23) & 0xff, 126) - 126 }

test "every bit has its place" {
  expect place_of(0) == 0
  for place in 1..=place_bits { expect place_of(u32(1) << (place - 1)) == place }
}
