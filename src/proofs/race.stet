part of race

// The positions before `end` of a squad's runners, given each finisher's squad.
spec fn members(squads: [Int], squad: Int, end: Int) -> [Int] {
  claim every position in result { 0 <= position < end and squads.get(position) == squad }
  claim every j in 0..result.size, i in 0..j { result[i] < result[j] }

  if end <= 0 { return [] }
  if squads.get(end - 1) == squad {
    members(squads, squad, end - 1) + [end - 1]
  } else {
    members(squads, squad, end - 1)
  }
}

spec fn squad_start(squads: [Int], squad: Int) -> Int {
  claim result >= 0

  if squad <= 0 {
    0
  } else {
    squad_start(squads, squad - 1) + members(squads, squad - 1, squads.size).size
  }
}

spec fn holds_squad(positions: [Position], squads: [Int], squad: Int, end: Int) -> Bool {
  every nth, position in members(squads, squad, end) {
    squad_start(squads, squad) + nth < positions.size
      and positions[squad_start(squads, squad) + nth] == position
  }
}

proof fn members_grow(squads: [Int], squad: Int, early: Int, late: Int) {
  require early <= late
  decreases late - early
  claim members(squads, squad, early).size <= members(squads, squad, late).size
}

proof fn starts_grow(squads: [Int], early: Int, late: Int) {
  require early <= late
  decreases late - early
  claim squad_start(squads, early) <= squad_start(squads, late)
}

proof fn add_member(
  before: [Position],
  after: [Position],
  squads: [Int],
  squad: Int,
  position: Int,
) {
  require 0 <= position < squads.size, position < 1 << 32, squad >= 0, squads[position] >= 0

  spec own = squads[position]
  spec at = squad_start(squads, own) + members(squads, own, position).size

  require at < before.size, after == before.with_item_at(at, Position(position))
  require holds_squad(before, squads, squad, position)

  claim holds_squad(after, squads, squad, position + 1)

  members_grow(squads, own, position + 1, squads.size)
  members_grow(squads, squad, position, squads.size)
  if squad < own { starts_grow(squads, squad + 1, own) }
  if squad > own { starts_grow(squads, own + 1, squad) }
}

proof fn has_members(squads: [Int], squad: Int, end: Int, position: Int) {
  claim members(squads, squad, end).count_of(position)
    == Int(position < end and squads.get(position) == squad)
}

proof fn squad_is_listed(squads: [Int], squad: Int, positions: [Position]) {
  spec start = squad_start(squads, squad)
  spec end = squad_start(squads, squad + 1)

  require squad >= 0, holds_squad(positions, squads, squad, squads.size), start <= positions.size

  claim start <= end <= positions.size and is_in_order(positions[start..end])
  claim every position in 0..1 << 32 {
    positions[start..end].count_of(Position(position)) == Int(squads.get(position) == squad)
  }

  prove every position in 0..1 << 32 {
    positions[start..end].count_of(Position(position)) == Int(squads.get(position) == squad)
  } by {
    has_members(squads, squad, squads.size, position)
  }
}

// A team's finishers so far.
spec fn drafted(teams: Teams, mixed: Map<TeamId, List<Position>>, team: Int) -> [Position] {
  if mixed.get(team) is some(finishers) { finishers } else { teams.runners(team) }
}

spec fn is_draft(teams: Teams, mixed: Map<TeamId, List<Position>>) -> Bool {
  teams.are_stored() and every team in 0..teams.spans.size {
    is_in_order(teams.runners(team)) and (teams.runners(team).size > 0 or not mixed.has(team))
  }
}

spec fn never_falls(runners: [Position]) -> Bool {
  every j in 0..runners.size, i in 0..j { runners[i] <= runners[j] }
}

proof fn once_each(runners: [Position], order: [RunnerId], entry_list: Entries, team: Int) {
  require never_falls(runners)
  require every position in 0..1 << 32 {
    runners.count_of(Position(position)) == Int(runs_for(order, entry_list, position, team))
  }

  claim is_team_of(runners, order, entry_list, team)

  prove every j in 0..runners.size, i in 0..j { runners[i] != runners[j] } by {
    count_of_positive(runners[..j], runners[i])
  }
}

// Teams of different schools have no runner in common.
pub proof fn schools_are_apart(race: Race, entry_list: Entries, first: Int, second: Int) {
  require race.is_of(entry_list),
    0 <= first < entry_list.teams.size,
    0 <= second < entry_list.teams.size
  require entry_list.teams[first].school != entry_list.teams[second].school

  spec one = race.teams.runners(first)
  spec other = race.teams.runners(second)
  claim are_apart(one, other)

  prove every i in 0..one.size, j in 0..other.size { one[i] != other[j] } by {
    prove one.has(one[i]) and other.has(other[j])
  }
}

pub proof fn dual_is_field(race: Race, entry_list: Entries, first: Int, second: Int) {
  require race.is_of(entry_list),
    0 <= first < entry_list.schools.size,
    0 <= second < entry_list.schools.size

  spec one = race.teams.runners(entry_list.schools[first].team)
  spec other = race.teams.runners(entry_list.schools[second].team)
  claim is_in_order(one) and is_in_order(other)
  claim if first != second { are_apart(one, other) and is_field([one, other]) }

  if first != second {
    schools_are_apart(
      race,
      entry_list,
      entry_list.schools[first].team,
      entry_list.schools[second].team,
    )
  }
}

pub proof fn division_is_field(race: Race, entry_list: Entries, division: Int) {
  require race.is_of(entry_list), 0 <= division < entry_list.divisions.size

  spec entrants = entry_list.divisions[division].teams
  spec field = race.teams.field(entrants)
  claim is_field(field) and entries.has_no_repeats(entrants)
  claim every team in field, position in team { position < race.order.size }

  prove every i in 0..field.size, position in field[i] { position < race.order.size } by {
    prove field[i].has(position)
  }

  prove every j in 0..field.size, i in 0..j { are_apart(field[i], field[j]) } by {
    schools_are_apart(race, entry_list, entrants[i], entrants[j])
  }
}

pub proof fn schools_are_field(race: Race, entry_list: Entries) {
  spec field = race.schools(entry_list)

  require race.is_of(entry_list)

  claim is_field(field)
  claim every team in field, position in team { position < race.order.size }

  prove every j in 0..field.size, i in 0..j { are_apart(field[i], field[j]) } by {
    dual_is_field(race, entry_list, i, j)
  }

  prove every school in 0..field.size, position in field[school] { position < race.order.size } by {
    prove field[school].has(position)
  }
}
