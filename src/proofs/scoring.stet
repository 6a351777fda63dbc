part of scoring

spec fn is_same_team(a: Tally, b: Tally) -> Bool {
  a.team == b.team and a.next_runner == b.next_runner
}

// The sieve has everyone who takes a place in `field`, under the index of the team's tally.
spec fn has_marked(
  sieve: Sieve,
  tallies: [Tally],
  teams: Teams,
  field: [[Position]],
  rules: Rules,
) -> Bool {
  opaque
  (every at: Position {
    (sieve.kept(at) is not none) == any team in field { placed_of(team, rules).has(at) }
  })
    and (every at: Position {
      if sieve.kept(at) is some(owner) { owner < tallies.size }
    })
    and (every tally in tallies { is_in_order(teams.runners(tally.team)) })
    and every index in 0..tallies.size, at: Position {
      (sieve.kept(at) is some(owner) and owner == index)
        == placed_of(teams.runners(tallies[index].team), rules).has(at)
    }
}

proof fn add_team(
  before: Sieve,
  after: Sieve,
  tallies: [Tally],
  added: Tally,
  teams: Teams,
  field: [[Position]],
  done: Int,
  rules: Rules,
) {
  require is_field(field), 0 <= done < field.size, field[done] == teams.runners(added.team)
  require has_marked(before, tallies, teams, field[..done], rules), tallies.size < 1 << 32
  require every at: Position {
    after.kept(at)
      == if placed_of(field[done], rules).has(at) { u32(tallies.size) } else { before.kept(at) }
  }

  claim has_marked(after, tallies + [added], teams, field[..done + 1], rules)
}

// The places among the first `end` that belong to one owner.
spec fn places_owned(owners: [u32], owner: Int, end: Int) -> [Int] {
  require end <= owners.size
  claim every place in result { 1 <= place <= end and owners[place - 1] == owner }
  claim every index in 0..end { owners[index] != owner or result.has(index + 1) }
  claim every j in 0..result.size, i in 0..j { result[i] < result[j] }

  if end <= 0 { return [] }
  if owners[end - 1] == owner {
    places_owned(owners, owner, end - 1) + [end]
  } else {
    places_owned(owners, owner, end - 1)
  }
}

proof fn owners_get_places(
  sieve: Sieve,
  owners: [u32],
  tallies: [Tally],
  teams: Teams,
  field: [[Position]],
  rules: Rules,
  index: Int,
) {
  spec order = sieve.positions()

  require is_field(field),
    has_marked(sieve, tallies, teams, field, rules),
    0 <= index < tallies.size
  require owners.size == order.size, every i, at in order { sieve.kept(at) == owners[i] }

  claim places_owned(owners, index, owners.size)
    == places_in(field, rules, teams.runners(tallies[index].team))

  spec team = teams.runners(tallies[index].team)
  spec placed = placed_of(team, rules)
  spec owned = places_owned(owners, index, owners.size)
  spec places = places_in(field, rules, team)
  rulebook.squeezing_gives_places(order, field, rules)
  prove every at in placed { order.has(at) }

  prove every place in owned { places.has(place) } by { prove placed.has(order[place - 1]) }

  prove every nth in 0..places.size { owned.has(places[nth]) }

  same_members_sorted(owned, places, (a, b) => a < b)
}
