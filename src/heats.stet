// Scores dual meets by squeezing the finishing order twice. First it's cut down to a *heat*: the
// runners who count for a few guest schools and one host, a byte each. Then each dual meet
// squeezes the other guests out of that.
import masks
import ./entries { Entries, SchoolId }
import ./race { Race }
import ./scoring { Position, Rules }
import ./squeeze { Sieve, byte_lanes }

// Two teams have to fit in a heat. Larger ones are left to the general scorer.
pub const most_placed = byte_lanes / 2

pub const most_guests = 16
const host_tag: u8 = 0xff

// The runners who take places for `count` schools from `first`, in finishing order.
data Heat {
  first: SchoolId,
  count: Size = 0,
  runners: Size = 0,
  positions: [Position; byte_lanes] = [0; byte_lanes],
  guests: [u8; byte_lanes] = [0; byte_lanes],  // Each runner's school, counting from `first`.
}

// The places that each team takes in a dual meet, with bit 0 for first place. A short team has
// none.
pub data Dual { host: u64, guest: u64 }

pub type Heats {
  pub readonly longest: Size,  // The most places that any team takes.
  placed: List<[Position]>,    // Each school's runners who take places.
  heats: List<Heat>,
  host: SchoolId? = none,
  hosts_ahead: List<u8>,  // For each position, how many of the host's placed runners beat it.
  packed: List<u8>,
}

// Returns none if a team takes more than `most_placed` places.
pub fn Heats.of(entries: Entries, race: Race, rules: Rules) -> Heats? {
  from race

  placed = entries.schools.map(school => rules.placed(race.teams[school.team]))
  longest = placed.map(team => team.size).max() else 0
  if longest > most_placed { return none }

  var heats = List<Heat>(), sieve = Sieve(race.order.size), first: SchoolId = 0
  while first < placed.size {
    heats.push(form_heat(placed, first, byte_lanes - longest, edit sieve))
    first += heats[heats.size - 1].count
  }

  Heats {
    longest,
    placed,
    heats,
    hosts_ahead: List.filled(race.order.size, u8(0)),
    packed: List.filled((most_guests + 1) * byte_lanes, u8(0)),
  }
}

// Takes as many schools from `first` as fit in `room` lanes.
fn form_heat(placed: [[Position]], first: SchoolId, room: Size, edit sieve: Sieve) -> Heat {
  var heat = Heat { first }
  for guest, team in placed[first..].first_items(most_guests) {
    if heat.runners + team.size > room { break }
    for nth, position in team { sieve.keep(position, u32(guest * most_placed + nth)) }
    heat.runners += team.size
    heat.count += 1
  }

  for lane, runner in sieve.squeeze() {
    heat.positions[lane] = placed[first + runner / most_placed][runner % most_placed]
    heat.guests[lane] = u8(runner / most_placed)
  }

  heat
}

// Returns the number of the heat that `guest` is in.
pub fn Heats.heat_of(self, guest: SchoolId) -> Size {
  @heats.partition_point(heat => heat.first + heat.count <= guest)
}

// Scores the host against `from` and the later guests in its heat, and returns how many that is.
pub simd fn Heats.score(
  edit self,
  host: SchoolId,
  heat_number: Size,
  from: SchoolId,
  edit duals: [Dual; most_guests],
) -> Size {
  if @host != host { @seat(host) }

  // Each guest moves back by the hosts who beat it, and the hosts are in the lanes that are left.
  heat = @heats[heat_number]
  hosts_ahead = @hosts_ahead[..]
  var lanes = [host_tag; byte_lanes + 8]
  for lane in 0..heat.runners {
    lanes[lane + hosts_ahead[heat.positions[lane]]] = heat.guests[lane]
  }

  used = low_bits(heat.runners + @placed[host].size)
  hosts = masks.bitmask_x64(k => lanes[k] == host_tag) & used

  // All are packed before any is read, since a load that spans fresh stores has to wait for them.
  count = heat.first + heat.count - from
  edit packed = @packed[..]
  for index in 0..count {
    tag = u8(from - heat.first + index)
    mask = hosts | masks.bitmask_x64(k => lanes[k] == tag)
    size = squeeze.compact_bytes(lanes, mask, edit packed[index * byte_lanes..])
    duals[index].guest = low_bits(size)
  }

  for index in 0..count {
    finishers = packed.chunk(index, byte_lanes)
    everyone = duals[index].guest
    places = masks.bitmask_x64(k => finishers[k] == host_tag) & everyone
    duals[index] = Dual { host: places, guest: everyone ^ places }
  }

  count
}

fn Heats.seat(edit self, host: SchoolId) {
  var start: Size = 0
  for ahead, position in @placed[host] {
    @hosts_ahead[start..=position].fill(u8(ahead))
    start = position + 1
  }

  @hosts_ahead[start..].fill(u8(@placed[host].size))
  @host = host
}

inline fn low_bits(count: Size) -> u64 {
  if count >= 64 { u64.max_value() } else { (u64(1) << count) - 1 }
}

// A complete team's places in a dual meet.
pub data Placing { scorers: u64, displacers: u64, score: Size }

pub inline fn Placing.of(places: u64, scorers: Size) -> Placing {
  var rest = places, score: Size = scorers
  for _ in 0..scorers {
    score += masks.first_set_bit(rest)
    rest = masks.clear_first_set_bit(rest)
  }

  Placing { scorers: places ^ rest, displacers: rest, score }
}
