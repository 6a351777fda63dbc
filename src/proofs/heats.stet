part of heats

// The first stage: forming a heat.

spec fn Heat.holds(self, school: Int) -> Bool { @first <= school < @first + @count }

// The lanes past the guests' hold nobody too.
spec fn Heat.position(self, lane: Int, end: Int) -> Int {
  if 0 <= lane < guest_lanes { Int(@positions[lane]) } else { end }
}

spec fn Heat.tag(self, lane: Int) -> u8 {
  if 0 <= lane < guest_lanes { @guests[lane] } else { nobody_tag }
}

spec fn is_heat(heat: Heat, placed: [[Position]], room: Int, end: Int) -> Bool {
  opaque
  heat.count <= most_guests
    and heat.first + heat.count <= placed.size
    and (every lane in 0..guest_lanes {
      (heat.guests[lane] == nobody_tag and heat.positions[lane] == end)
        or (lane < room
          and heat.guests[lane] < heat.count
          and placed[heat.first + heat.guests[lane]].has(heat.positions[lane]))
    })
    and (every j in 0..guest_lanes, i in 0..j {
      heat.positions[i] < heat.positions[j] or heat.positions[j] == end
    })
    and every guest in 0..heat.count, position in placed[heat.first + guest] {
      any lane in 0..guest_lanes {
        heat.positions[lane] == position and heat.guests[lane] == guest
      }
    }
}

spec fn are_placed(placed: [[Position]], longest: Int, end: Int) -> Bool {
  is_field(placed) and every team in placed {
    team.size <= longest and every position in team { position < end }
  }
}

// The sieve has the first `count` guests' runners, and the first `more` of the next guest's.
spec fn has_guests(sieve: Sieve, placed: [[Position]], first: Int, count: Int, more: Int) -> Bool {
  0 <= first
    and first + count + Int(more > 0) <= placed.size
    and (every at: Position {
      if sieve.kept(at) is some(runner) {
        (runner / most_placed < count
            or (runner / most_placed == count and runner % most_placed < more))
          and placed[first + runner / most_placed].get(runner % most_placed) == at
      }
    })
    and every guest in 0..count + Int(more > 0), nth in 0..placed[first + guest].size {
      (guest == count and nth >= more)
        or (sieve.kept(placed[first + guest][nth]) is some(runner)
          and runner == guest * most_placed + nth)
    }
}

proof fn fits_in(order: [Position], taken: [Position]) {
  require is_in_order(order), every position in order { taken.has(position) }
  claim order.size <= taken.size

  pigeonhole(order, position => position, taken)
}

proof fn fills_heat(
  heat: Heat,
  sieve: Sieve,
  runners: [u32],
  placed: [[Position]],
  room: Int,
  end: Int,
) {
  spec order = sieve.positions()

  require are_placed(placed, most_placed, end),
    has_guests(sieve, placed, heat.first, heat.count, 0),
    heat.count <= most_guests
  require runners.size == order.size, order.size <= room, order.size <= guest_lanes
  require every lane, at in order { sieve.kept(at) == runners[lane] }
  require every lane in 0..guest_lanes {
    if lane < order.size {
      heat.positions[lane] == order[lane] and heat.guests[lane] == runners[lane] / most_placed
    } else {
      heat.positions[lane] == end and heat.guests[lane] == nobody_tag
    }
  }

  claim is_heat(heat, placed, room, end)
}

// Each heat starts where the last one ended.
spec fn are_in_turn(heats: [Heat]) -> Bool {
  (every heat in heats { heat.count > 0 })
    and (every j in 1..heats.size { heats[j - 1].first + heats[j - 1].count == heats[j].first })
    and every j in 0..heats.size, i in 0..j { heats[i].first + heats[i].count <= heats[j].first }
}

// The second stage: adding the host.

spec fn is_seated(hosts_ahead: [u8], host: [Position]) -> Bool {
  every position, ahead in hosts_ahead { ahead == ahead_of(host, position) }
}

// Where a lane of the heat is, once the host's runners are in it.
spec fn slot(heat: Heat, host: [Position], end: Int, lane: Int) -> Int {
  lane + ahead_of(host, heat.position(lane, end))
}

// The row has the heat's first `count` lanes, and the host's tag in all the others.
spec fn has_lanes(row: [u8], heat: Heat, host: [Position], end: Int, count: Int) -> Bool {
  row.size >= byte_lanes and every k in 0..byte_lanes {
    (every lane in 0..count { slot(heat, host, end, lane) != k or row[k] == heat.tag(lane) })
      and (row[k] == host_tag or any lane in 0..count { slot(heat, host, end, lane) == k })
  }
}

spec fn is_row(row: [u8], heat: Heat, host: [Position], end: Int) -> Bool {
  opaque
  has_lanes(row, heat, host, end, byte_lanes)
}

spec fn row_at(lanes: [u8], number: Int) -> [u8] {
  if 0 <= number and number * heat_stride + byte_lanes <= lanes.size {
    lanes[number * heat_stride..number * heat_stride + byte_lanes]
  } else {
    []
  }
}

// Lanes keep their order, and nobody is past the end of the race.
spec fn never_falls(heat: Heat, end: Int) -> Bool {
  every j in 0..byte_lanes + 1, i in 0..j { heat.position(i, end) <= heat.position(j, end) }
}

proof fn heat_never_falls(heat: Heat, placed: [[Position]], room: Int, end: Int) {
  require is_heat(heat, placed, room, end), are_placed(placed, most_placed, end)
  claim never_falls(heat, end)
}

proof fn slots_rise(heat: Heat, host: [Position], end: Int) {
  require never_falls(heat, end)
  claim every j in 0..byte_lanes + 1, i in 0..j {
    slot(heat, host, end, i) - i <= slot(heat, host, end, j) - j
  }
}

// The third stage: squeezing out the other guests.

spec fn is_in_dual(row: [u8], guest: Int, k: Int) -> Bool {
  row.get(k) is some(tag) and (tag == host_tag or tag == guest)
}

spec fn kept_before(row: [u8], guest: Int, end: Int) -> Int {
  claim 0 <= result <= max(end, 0)

  if end <= 0 {
    0
  } else {
    kept_before(row, guest, end - 1) + Int(is_in_dual(row, guest, end - 1))
  }
}

// The meet's runners are at the start of `packed`, and `everyone` has a bit for each.
spec fn is_packed_dual(row: [u8], guest: Int, packed: [u8], everyone: u32) -> Bool {
  opaque
  row.size == byte_lanes
    and packed.size == byte_lanes
    and (every k in 0..byte_lanes {
      has_bit32(everyone, k) == (k < kept_before(row, guest, byte_lanes))
    })
    and every k in 0..byte_lanes {
      if is_in_dual(row, guest, k) { packed[kept_before(row, guest, k)] == row[k] }
    }
}

spec fn packed_at(packed: [u8], dual: Int) -> [u8] {
  if 0 <= dual and dual * byte_lanes + byte_lanes <= packed.size {
    packed[dual * byte_lanes..dual * byte_lanes + byte_lanes]
  } else {
    []
  }
}

spec fn are_packed(
  heats: [Heat],
  lanes: [u8],
  first_guest: Int,
  packed: [u8],
  everyone: [u32],
  from: Int,
  to: Int,
) -> Bool {
  0 <= from and to <= everyone.size and every number, heat in heats, dual in from..to {
    if heat.holds(first_guest + dual) {
      is_packed_dual(
        row_at(lanes, number),
        first_guest + dual - heat.first,
        packed_at(packed, dual),
        everyone[dual],
      )
    }
  }
}

spec fn is_split_dual(row: [u8], guest: Int, home: u32, away: u32) -> Bool {
  opaque
  row.size == byte_lanes
    and (every k in kept_before(row, guest, byte_lanes)..byte_lanes {
      not has_bit32(home, k) and not has_bit32(away, k)
    })
    and every k in 0..byte_lanes {
      if is_in_dual(row, guest, k) {
        has_bit32(home, kept_before(row, guest, k)) == (row[k] == host_tag)
          and has_bit32(away, kept_before(row, guest, k)) == (row[k] != host_tag)
      }
    }
}

proof fn packs_dual(row: [u8], guest: Int, mask: u32, packed: [u8], everyone: u32) {
  require row.size == byte_lanes,
    packed.size == byte_lanes,
    every k in 0..byte_lanes { has_bit32(mask, k) == is_in_dual(row, guest, k) }
  require every k in 0..byte_lanes {
    if has_bit32(mask, k) { packed[ones_before(mask, k)] == row[k] }
  }

  require everyone == (1 << ones_before(mask, byte_lanes)) - 1
  claim is_packed_dual(row, guest, packed, everyone)
}

proof fn splits_dual(row: [u8], guest: Int, packed: [u8], everyone: u32, marked: u32) {
  require is_packed_dual(row, guest, packed, everyone), packed.size == byte_lanes
  require every k in 0..byte_lanes { has_bit32(marked, k) == (packed[k] == host_tag) }

  spec hosts = marked & everyone
  claim is_split_dual(row, guest, hosts, everyone ^ hosts)
}

// The fourth stage: the bits are the rulebook's places.

// One of `own` has this many runners ahead in the meet.
spec fn holds_place(own: [Position], other: [Position], ahead: Int) -> Bool {
  any position in own { ahead_of(own, position) + ahead_of(other, position) == ahead }
}

spec fn are_places(bits: u32, own: [Position], other: [Position]) -> Bool {
  every k in 0..place_bits { has_bit32(bits, k) == holds_place(own, other, k) }
}

// What the lemmas need to know of a heat, for one of its guests.
spec fn has_guest(heat: Heat, guest: Int, team: [Position], room: Int, end: Int) -> Bool {
  0 <= guest < most_guests
    and is_in_order(team)
    and never_falls(heat, end)
    and (every position in team { position < end })
    and (every lane in 0..byte_lanes + 1 {
      heat.tag(lane) != host_tag
        and (heat.tag(lane) == guest)
          == (any position in team { position == heat.position(lane, end) })
    })
    and (every j in 0..byte_lanes + 1, i in 0..j {
      heat.position(i, end) < heat.position(j, end) or heat.position(j, end) == end
    })
    and (every lane in room..byte_lanes + 1 { heat.position(lane, end) == end })
    and every position in team {
      any lane in 0..room { heat.position(lane, end) == position }
    }
}

proof fn heat_has_guest(heat: Heat, placed: [[Position]], guest: Int, room: Int, end: Int) {
  require is_heat(heat, placed, room, end),
    are_placed(placed, most_placed, end),
    0 <= guest < heat.count,
    0 <= room <= guest_lanes
  claim heat.first + guest < placed.size
    and has_guest(heat, guest, placed[heat.first + guest], room, end)
}

proof fn counts_lanes(
  row: [u8],
  heat: Heat,
  host: [Position],
  guest: Int,
  team: [Position],
  room: Int,
  end: Int,
  lane: Int,
) {
  require has_lanes(row, heat, host, end, byte_lanes), has_guest(heat, guest, team, room, end)
  require 0 <= lane <= byte_lanes, slot(heat, host, end, lane) <= byte_lanes, end < 1 << 32

  spec position = heat.position(lane, end)

  decreases lane

  claim kept_before(row, guest, slot(heat, host, end, lane))
    == ahead_of(host, position) + ahead_of(team, position)

  slots_rise(heat, host, end)
  spec from = if lane == 0 { 0 } else { slot(heat, host, end, lane - 1) + 1 }
  spec to = slot(heat, host, end, lane)
  prove every k in from..to + 1 {
    kept_before(row, guest, k) == kept_before(row, guest, from) + k - from
  }

  if lane > 0 {
    counts_lanes(row, heat, host, guest, team, room, end, lane - 1)
  }
}

// The lane that has `ahead` of the meet's runners before it.
spec fn source_of(row: [u8], guest: Int, ahead: Int, end: Int) -> Int {
  claim if 0 <= ahead < kept_before(row, guest, end) {
    0 <= result < end
      and is_in_dual(row, guest, result)
      and kept_before(row, guest, result) == ahead
  }

  if end <= 0 or kept_before(row, guest, end - 1) <= ahead {
    end - 1
  } else {
    source_of(row, guest, ahead, end - 1)
  }
}

proof fn one_holder(host: [Position], team: [Position], ahead: Int) {
  require is_dual(host, team), ahead >= 0
  claim not (holds_place(host, team, ahead) and holds_place(team, host, ahead))
  claim (holds_place(host, team, ahead) or holds_place(team, host, ahead))
    == (ahead < host.size + team.size)

  spec both = host + team

  prove every a in host, b in team { ahead_of(both, a) != ahead_of(both, b) }

  if ahead < both.size { rulebook.finds_nth_runner(both, ahead, 1 << 32) }
}

proof fn bits_are_places(
  row: [u8],
  heat: Heat,
  host: [Position],
  guest: Int,
  team: [Position],
  room: Int,
  end: Int,
  home: u32,
  away: u32,
) {
  require is_row(row, heat, host, end),
    has_guest(heat, guest, team, room, end),
    is_split_dual(row, guest, home, away)
  require is_dual(host, team),
    0 <= room,
    room + host.size <= byte_lanes,
    end < 1 << 32,
    every position in host { position < end }
  claim are_places(home, host, team) and are_places(away, team, host)

  counts_lanes(row, heat, host, guest, team, room, end, byte_lanes - host.size)
  prove kept_before(row, guest, byte_lanes) == host.size + team.size

  prove every lane in 0..room {
    if heat.tag(lane) == guest {
      has_bit32(
        away,
        ahead_of(team, heat.position(lane, end)) + ahead_of(host, heat.position(lane, end)),
      )
    }
  } by {
    counts_lanes(row, heat, host, guest, team, room, end, lane)
  }

  prove every k in 0..host.size + team.size {
    has_bit32(home, k) != has_bit32(away, k) and (has_bit32(home, k) or holds_place(team, host, k))
  } by {
    spec source = source_of(row, guest, k, byte_lanes)
    prove every lane in 0..byte_lanes {
      if slot(heat, host, end, lane) == source and row[source] == guest {
        holds_place(team, host, k)
      }
    } by {
      counts_lanes(row, heat, host, guest, team, room, end, lane)
    }
  }

  prove every k in 0..byte_lanes {
    has_bit32(home, k) == holds_place(host, team, k)
      and has_bit32(away, k) == holds_place(team, host, k)
  } by {
    one_holder(host, team, k)
  }
}

// The last stage: adding up.

spec fn lowest_bit(bits: u32) -> u32 { bits & (0 -% bits) }

spec fn after_lowest(bits: u32, count: Int) -> u32 {
  if count <= 0 {
    bits
  } else {
    after_lowest(bits, count - 1) ^ lowest_bit(after_lowest(bits, count - 1))
  }
}

spec fn total_of_lowest(bits: u32, count: Int) -> Int {
  if count <= 0 {
    0
  } else {
    total_of_lowest(bits, count - 1) + place_of(lowest_bit(after_lowest(bits, count - 1)))
  }
}

// The build checks the conversion to a float on every value that it's given.
const bits_have_places: Bool = check_places()

fn check_places() -> Bool {
  place_of(0) == 0 and every k in 0..place_bits { has_place(k) }
}

fn has_place(k: Int) -> Bool {
  require 0 <= k < place_bits

  place_of(u32(1) << k) == k + 1
}

proof fn no_bit_has_no_place() {
  claim place_of(0) == 0

  prove bits_have_places
}

proof fn bit_has_place(k: Int) {
  require 0 <= k < place_bits
  claim has_place(k)
}

proof fn takes_lowest(bits: u32, lowest: Int) {
  require 0 <= lowest < place_bits,
    has_bit32(bits, lowest),
    every k in 0..lowest { not has_bit32(bits, k) }
  claim place_of(lowest_bit(bits)) == lowest + 1
  claim every k in 0..place_bits {
    has_bit32(bits ^ lowest_bit(bits), k) == (has_bit32(bits, k) and k != lowest)
  }

  bit_has_place(lowest)
  prove every k in 0..place_bits { k >= lowest or not has_bit32(bits, k) }
  prove lowest_bit(bits) == u32(1) << lowest
}

spec fn bit_of(own: [Position], other: [Position], nth: Int) -> Int {
  if own.get(nth) is some(position) { nth + ahead_of(other, position) } else { place_bits }
}

proof fn adds_lowest(bits: u32, own: [Position], other: [Position], count: Int) {
  require are_places(bits, own, other),
    is_in_order(own),
    own.size + other.size <= place_bits,
    count >= 0
  decreases count
  claim total_of_lowest(bits, count) == dual_total(own, other, count)
  claim every k in 0..place_bits {
    has_bit32(after_lowest(bits, count), k)
      == any nth in count..own.size { bit_of(own, other, nth) == k }
  }

  prove every nth in 0..own.size { ahead_of(own, own[nth]) == nth }

  if count == 0 {} else {
    spec rest = after_lowest(bits, count - 1)
    adds_lowest(bits, own, other, count - 1)
    if count <= own.size {
      takes_lowest(rest, bit_of(own, other, count - 1))
    } else {
      prove rest == 0
      no_bit_has_no_place()
    }
  }
}

proof fn side_is_right(
  bits: u32,
  score: u32,
  field: [[Position]],
  team: [Position],
  opponent: [Position],
  rules: Rules,
  longest: Int,
) {
  spec own = placed_of(team, rules)
  spec other = placed_of(opponent, rules)

  require is_in_order(team), field == [team, opponent] or field == [opponent, team]
  require are_places(bits, own, other),
    own.size <= longest,
    other.size <= longest,
    longest <= most_placed
  require score == total_of_lowest(bits, min(rules.scorers, longest))

  claim is_side(bits, score, field, rules, team)

  rulebook.scores_dual(field, team, opponent, rules)
  adds_lowest(bits, own, other, min(rules.scorers, longest))
  if own.size == 0 {
    prove every count in 0..most_placed + 1 { dual_total(own, other, count) == 0 }
  }

  prove every nth in 0..own.size {
    places_in(field, rules, team)[nth] == 1 + ahead_of(own, own[nth]) + ahead_of(other, own[nth])
      and ahead_of(own, own[nth]) == nth
  } by {
    rulebook.nth_has_n_ahead(own, nth)
  }
}

proof fn dual_is_right(heats: Heats, duals: Duals, index: Int, row: [u8]) {
  require 0 <= index < duals.count,
    duals.host < duals.first_guest,
    duals.first_guest + index < heats.placed.size

  spec guest = duals.first_guest + index
  spec heat = heats.heats[heats.heat_of[guest]]
  spec end = heats.hosts_ahead.size - 1

  require is_row(row, heat, heats.placed[duals.host], end)
  require is_split_dual(row, guest - heat.first, duals.home.places[index], duals.away.places[index])
  require duals.home.scores[index] == total_of_lowest(duals.home.places[index], heats.scorers)
  require duals.away.scores[index] == total_of_lowest(duals.away.places[index], heats.scorers)

  claim duals.has_dual(index, heats.schools, heats.rules)

  spec room = min(guest_lanes, byte_lanes - heats.longest)
  spec (home, away) = (heats.schools[duals.host], heats.schools[guest])
  heat_has_guest(heat, heats.placed, guest - heat.first, room, end)
  bits_are_places(
    row,
    heat,
    heats.placed[duals.host],
    guest - heat.first,
    heats.placed[guest],
    room,
    end,
    duals.home.places[index],
    duals.away.places[index],
  )
  side_is_right(
    duals.home.places[index],
    duals.home.scores[index],
    [home, away],
    home,
    away,
    heats.rules,
    heats.longest,
  )
  side_is_right(
    duals.away.places[index],
    duals.away.scores[index],
    [home, away],
    away,
    home,
    heats.rules,
    heats.longest,
  )
}

proof fn placed_are_field(schools: [[Position]], placed: [[Position]], rules: Rules) {
  require is_field(schools),
    placed.size == schools.size,
    every i in 0..placed.size { placed[i] == placed_of(schools[i], rules) }
  claim is_field(placed)
}
