// Scores dual meets by squeezing the finishing order twice. First it's cut down to a *heat*: the
// runners who count for a few guest schools and one host, a byte each. Then each dual meet
// squeezes the other guests out of that.
import masks
import ./entries { Entries, SchoolId }
import ./race { Race }
import ./scoring { Position, Rules }
import ./squeeze { Sieve, byte_lanes }

// Two teams have to fit in a heat. Larger ones are left to the general scorer.
pub const most_placed = byte_lanes / 2

const most_guests = 8
pub const batch_size = 64
const host_tag: u8 = 0xff

// The runners who take places for `count` schools from `first`, in finishing order.
data Heat {
  first: SchoolId,
  count: Size = 0,
  runners: Size = 0,
  positions: [Position; byte_lanes] = [0; byte_lanes],
  guests: [u8; byte_lanes] = [0; byte_lanes],  // Each runner's school, counting from `first`.
}

// The places that each team takes in a dual meet, with bit 0 for first place. A short team has
// none.
pub data Dual { host: u32, guest: u32 }

pub type Heats {
  pub readonly longest: Size,  // The most places that any team takes.
  placed: List<[Position]>,    // Each school's runners who take places.
  heats: List<Heat>,
  host: SchoolId? = none,
  hosts_ahead: List<u8>,  // For each position, how many of the host's placed runners beat it.
  packed: List<u8>,
}

// Returns none if a team takes more than `most_placed` places.
pub fn Heats.of(entries: Entries, race: Race, rules: Rules) -> Heats? {
  from race

  placed = entries.schools.map(school => rules.placed(race.teams[school.team]))
  longest = placed.map(team => team.size).max() else 0
  if longest > most_placed { return none }

  var heats = List<Heat>(), sieve = Sieve(race.order.size), first: SchoolId = 0
  while first < placed.size {
    heats.push(form_heat(placed, first, byte_lanes - longest, edit sieve))
    first += heats[heats.size - 1].count
  }

  Heats {
    longest,
    placed,
    heats,
    hosts_ahead: List.filled(race.order.size, u8(0)),
    packed: List.filled((batch_size + 1) * byte_lanes, u8(0)),
  }
}

// Takes as many schools from `first` as fit in `room` lanes.
fn form_heat(placed: [[Position]], first: SchoolId, room: Size, edit sieve: Sieve) -> Heat {
  var heat = Heat { first }
  for guest, team in placed[first..].first_items(most_guests) {
    if heat.runners + team.size > room { break }
    for nth, position in team { sieve.keep(position, u32(guest * most_placed + nth)) }
    heat.runners += team.size
    heat.count += 1
  }

  for lane, runner in sieve.squeeze() {
    heat.positions[lane] = placed[first + runner / most_placed][runner % most_placed]
    heat.guests[lane] = u8(runner / most_placed)
  }

  heat
}

// Scores the host against `from` and the guests after it, a whole heat at a time, for as long as
// there's room in `duals`. Returns how many it scored.
pub simd fn Heats.score(
  edit self,
  host: SchoolId,
  from: SchoolId,
  edit duals: [Dual; batch_size],
) -> Size {
  if @host != host { @seat(host) }

  (hosts_ahead, host_count) = (@hosts_ahead[..], @placed[host].size)
  first_heat = @heats.partition_point(heat => heat.first + heat.count <= from)
  edit packed = @packed[..(batch_size + 1) * byte_lanes]
  var count: Size = 0, lanes = [host_tag; 512]
  for heat in @heats[first_heat..] {
    if count > batch_size - most_guests { break }

    // Each guest moves back by the hosts who beat it, and the hosts are in the lanes that are left.
    for k in 0..byte_lanes { lanes[k] = host_tag }
    for lane in 0..byte_lanes {
      if lane == heat.runners { break }
      lanes[lane + hosts_ahead[heat.positions[lane]]] = heat.guests[lane]
    }

    var row = [u8(0); byte_lanes + 8]
    for k in 0..byte_lanes + 8 { row[k] = lanes[k] }
    hosts = masks.bitmask_x32(k => row[k] == host_tag) & low_bits(heat.runners + host_count)
    for guest in max(from - heat.first, 0)..heat.count {
      mask = hosts | masks.bitmask_x32(k => row[k] == u8(guest))
      size = squeeze.compact_bytes(row, mask, edit packed[count * byte_lanes..])
      duals[count].guest = low_bits(size)
      count += 1
    }
  }

  // All are packed before any is read, since a load that spans fresh stores has to wait for them.
  for index in 0..count {
    finishers = packed.chunk(index, byte_lanes)
    everyone = duals[index].guest
    places = masks.bitmask_x32(k => finishers[k] == host_tag) & everyone
    duals[index] = Dual { host: places, guest: everyone ^ places }
  }

  count
}

fn Heats.seat(edit self, host: SchoolId) {
  var start: Size = 0
  for ahead, position in @placed[host] {
    @hosts_ahead[start..=position].fill(u8(ahead))
    start = position + 1
  }

  @hosts_ahead[start..].fill(u8(@placed[host].size))
  @host = host
}

inline fn low_bits(count: Size) -> u32 { u32((u64(1) << count) - 1) }
