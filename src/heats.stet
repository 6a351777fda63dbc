// Scores dual meets by squeezing the finishing order twice. First it's cut down to a *heat*: the
// runners who count for a few guest schools and one host, a byte each. Then each dual meet
// squeezes the other guests out of that.
import masks
import ./entries { Entries, SchoolId }
import ./race { Race }
import ./scoring { Position, Rules }
import ./squeeze { Sieve, byte_lanes }

// Two teams have to fit in a heat. Larger ones are left to the general scorer.
pub const most_placed = byte_lanes / 2

const guest_lanes = 24
const most_guests = 8
const host_tag: u8 = 0xff
const nobody_tag: u8 = 0xfe

// The runners who take places for `count` schools from `first`, in finishing order. The lanes after
// them hold nobody, at a position past the end of the race.
data Heat {
  first: SchoolId,
  count: u8,
  positions: [Position; guest_lanes],
  guests: [u8; guest_lanes],  // Each runner's school, counting from `first`.
}

pub const batch_size = 128

// One side of a batch of dual meets. A team's places are bits, with bit 0 for first place. A short
// team has no places, and a score of 0.
pub data Side {
  places: [u32; batch_size] = [0; batch_size],
  scores: [u32; batch_size] = [0; batch_size],
}

// The meets of a host with `count` guests, which are numbered from `first_guest`.
pub data Duals {
  host: SchoolId = 0,
  first_guest: SchoolId = 0,
  count: Count = 0,
  home: Side = Side {},
  away: Side = Side {},
}

type Count = Int where 0 <= it <= batch_size

pub type Heats {
  pub readonly longest: Size,  // The most places that any team takes.
  scorers: u8,
  placed: List<[Position]>,  // Each school's runners who take places.
  heats: List<Heat>,
  heat_of: List<Size>,  // Each school's.
  host: SchoolId? = none,
  hosts_ahead: List<u8>,  // For each position, how many of the host's placed runners beat it.
  lanes: List<u8>,        // The heats of a batch, with the host in them.
  packed: List<u8>,       // The meets of a batch.
}

// Both lists have room for the junk that's written after each row.
const heat_stride = 2 * byte_lanes
const lanes_size = batch_size * heat_stride + 512
const packed_size = (batch_size + 1) * byte_lanes

// Returns none if a team takes more than `most_placed` places.
pub fn Heats.of(entries: Entries, race: Race, rules: Rules) -> Heats? {
  from race

  placed = entries.schools.map(school => rules.placed(race.teams.finishers(school.team)))
  longest = placed.map(team => team.size).max() else 0
  if longest > most_placed { return none }

  room = min(guest_lanes, byte_lanes - longest)
  var heats = List<Heat>(), heat_of = List<Size>(), sieve = Sieve(race.order.size)
  while heat_of.size < placed.size {
    heat = form_heat(placed, heat_of.size, room, Position(race.order.size), edit sieve)
    heat_of.grow_by(heat.count, heats.size)
    heats.push(heat)
  }

  Heats {
    longest,
    scorers: u8(min(rules.scorers, longest)),  // If there are more, every team is short.
    placed,
    heats,
    heat_of,
    hosts_ahead: List.filled(race.order.size + 1, u8(0)),
    lanes: List.filled(lanes_size, u8(0)),
    packed: List.filled(packed_size, u8(0)),
  }
}

// Takes as many schools from `first` as fit in `room` lanes.
fn form_heat(
  placed: [[Position]],
  first: SchoolId,
  room: Size,
  end: Position,
  edit sieve: Sieve,
) -> Heat {
  var heat = Heat {
    first,
    count: 0,
    positions: [end; guest_lanes],
    guests: [nobody_tag; guest_lanes],
  }

  var runners = 0
  for guest, team in placed[first..].first_items(most_guests) {
    runners += team.size
    if runners > room { break }
    for nth, position in team { sieve.keep(position, u32(guest * most_placed + nth)) }
    heat.count += 1
  }

  for lane, runner in sieve.squeeze() {
    heat.positions[lane] = placed[first + runner / most_placed][runner % most_placed]
    heat.guests[lane] = u8(runner / most_placed)
  }

  heat
}

// Scores the host against `first_guest` and as many of the schools after it as fit in a batch.
// Each stage does the whole batch, since a load that spans fresh stores has to wait for them.
pub fn Heats.score(edit self, host: SchoolId, first_guest: SchoolId, edit duals: Duals) {
  if @host != host { @seat(host) }

  count = min(batch_size, @placed.size - first_guest)
  (duals.host, duals.first_guest, duals.count) = (host, first_guest, count)
  heats = @heats[@heat_of[first_guest]..=@heat_of[first_guest + count - 1]]
  add_host(heats, @hosts_ahead, edit @lanes)
  squeeze_duals(heats, @lanes, edit @packed, edit duals)
  add_up(edit duals.home, count, @scorers)
  add_up(edit duals.away, count, @scorers)
}

fn Heats.seat(edit self, host: SchoolId) {
  var start: Size = 0
  for ahead, position in @placed[host] {
    @hosts_ahead[start..=position].fill(u8(ahead))
    start = position + 1
  }

  @hosts_ahead[start..].fill(u8(@placed[host].size))
  @host = host
}

// Each guest moves back by the hosts who beat it, and the hosts are in the lanes that are left.
simd fn add_host(heats: [Heat], hosts_ahead: [u8], edit lanes: [u8]) {
  require heats.size <= batch_size, lanes.size == lanes_size

  for index, heat in heats {
    edit row = lanes[index * heat_stride..][..512]
    for k in 0..byte_lanes { row[k] = host_tag }
    for lane in 0..guest_lanes {
      row[lane + hosts_ahead[heat.positions[lane]]] = heat.guests[lane]
    }

    // A heat of 32 lanes has 8 more than the guests', which the host's runners may not fill.
    end = guest_lanes + hosts_ahead[hosts_ahead.size - 1]
    row.store_le64(end, u64(nobody_tag) * 0x0101_0101_0101_0101)
  }
}

// Packs each meet's runners together, so that a runner's place is the number of its lane.
simd fn squeeze_duals(heats: [Heat], lanes: [u8], edit packed: [u8], edit duals: Duals) {
  require heats.size <= batch_size, lanes.size == lanes_size, packed.size == packed_size

  var index: Count = 0
  (first_guest, count) = (duals.first_guest, duals.count)
  for number, heat in heats {
    var row = [u8(0); byte_lanes + 8]
    for k in 0..byte_lanes + 8 { row[k] = lanes[number * heat_stride + k] }
    hosts = masks.bitmask_x32(k => row[k] == host_tag)
    var guest = u8(first_guest + index - heat.first)
    while guest < heat.count and index < count {
      mask = hosts | masks.bitmask_x32(k => row[k] == guest)
      size = squeeze.compact_bytes(row, mask, edit packed[index * byte_lanes..][..2 * byte_lanes])
      duals.away.places[index] = u32((u64(1) << size) - 1)
      (guest, index) = (guest + 1, index + 1)
    }
  }

  for dual in 0..count {
    everyone = duals.away.places[dual]
    hosts = masks.bitmask_x32(k => packed[dual * byte_lanes + k] == host_tag) & everyone
    (duals.home.places[dual], duals.away.places[dual]) = (hosts, everyone ^ hosts)
  }
}

// Adds up the scorers' places, for 16 teams side by side.
simd fn add_up(edit side: Side, count: Count, scorers: u8) {
  for start in 0..count.ceil_div(16) {
    var rest = [u32(0); 16], scores = [u32(0); 16]
    for k in 0..16 { rest[k] = side.places[start * 16 + k] }
    for nth in 0..scorers {
      invariant every k in 0..16 { scores[k] <= nth * 255 }

      for k in 0..16 {
        lowest = rest[k] & (0 -% rest[k])
        scores[k] += place_of(lowest)
        rest[k] ^= lowest
      }
    }

    for k in 0..16 { side.scores[start * 16 + k] = scores[k] }
  }
}

// Returns the place that a single bit stands for, or 0 for no bit. AVX2 can't count a lane's zeros,
// but converting it to a float puts that count in the exponent.
inline fn place_of(bit: u32) -> u32 { max((F32(i32.wrap(bit)).bits() >> 23) & 0xff, 126) - 126 }

test "every bit has its place" {
  expect place_of(0) == 0
  for place in 1..=32 { expect place_of(u32(1) << (place - 1)) == place }
}
