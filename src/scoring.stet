// Scores one contest: squeezes out the runners who don't count, renumbers the rest and adds up.
part proofs/scoring

import ./rulebook { is_field, is_in_order, placed_of, places_in }
import ./squeeze { Sieve }

// A runner's position in the finishing order of the whole race, counting from 0.
pub type Position = u32

// An index into the list of all teams.
pub type TeamId = Size

// The positions of each team's finishers, first to last. Teams with the same runners share a span.
pub data Teams { positions: List<Position> = [], spans: List<Span> = [] }
pub data Span { start: Size, end: Size }

pub inline fn Teams.finishers(self, team: TeamId) -> [Position] {
  @positions[@spans[team].start..@spans[team].end]
}

// The same for claims, which have to make sense for any team.
pub spec fn Teams.runners(self, team: Int) -> [Position] {
  span = @spans.get(team) else return []
  if span.start <= span.end <= @positions.size { @positions[span.start..span.end] } else { [] }
}

pub spec fn Teams.field(self, entrants: [TeamId]) -> [[Position]] {
  entrants.map(team => @runners(team))
}

pub spec fn Teams.are_stored(self) -> Bool {
  every span in @spans { span.start <= span.end <= @positions.size }
}

pub fn Teams.of(lists: [[Position]]) -> Teams {
  claim every team, finishers in lists { result.runners(team) == finishers }

  var teams = Teams {}
  for done, finishers in lists {
    invariant teams.are_stored() and teams.spans.size == done

    span = teams.store(finishers)
    teams.spans.push(span)
  }

  teams
}

pub fn Teams.store(edit self, finishers: [Position]) -> Span {
  start = @positions.size
  @positions.extend(finishers)
  Span { start, end: @positions.size }
}

pub type Scorers = Int where it >= 1, "must be at least 1"
pub type Displacers = Int where it >= 0, "can't be negative"

pub data Rules { scorers: Scorers, displacers: Displacers }

// Returns how many of a team's finishers take a place in a contest.
fn Rules.placed_count(self, finishers: Size) -> Size {
  claim if finishers < @scorers {
    result == 0
  } else {
    result == min(finishers, @scorers + @displacers)
  }

  if finishers < @scorers { return 0 }
  @scorers + min(finishers - @scorers, @displacers)
}

pub fn Rules.placed(self, finishers: [Position]) -> [Position] {
  from finishers
  claim result == placed_of(finishers, self)

  finishers[..@placed_count(finishers.size)]
}

// Returns the finishers who can affect a result: those who take a place, and the first after the
// scorers, who may break a tie without one.
pub fn Rules.deciders(self, finishers: [Position]) -> [Position] {
  if finishers.size < @scorers { return [] }
  finishers.first_items(max(@placed_count(finishers.size), @scorers + 1))
}

// A team that has enough finishers.
pub data Tally {
  team: TeamId,
  score: Int,
  places: List<Int>,       // The scorers' places, and then the displacers'.
  next_runner: Position?,  // The first finisher after the scorers, even if nobody displaces.
}

// A team that hasn't.
pub data ShortTeam { team: TeamId, finishers: Size }

// Both lists are in the order that the contest named its teams.
pub data Tallies { complete: List<Tally>, short: List<ShortTeam> }

pub type Scorer { pub readonly rules: Rules, sieve: Sieve }
  claim @sieve.is_clear()

pub fn Scorer.new(rules: Rules, race_size: Size) -> Scorer {
  Scorer { rules, sieve: Sieve(race_size) }
}

// Scores a contest between `entrants`.
pub fn Scorer.tally(edit self, teams: Teams, entrants: [TeamId]) -> Tallies {
  spec field = teams.field(entrants)
  claim @rules == old @rules

  // A team is scored just when it has enough finishers.
  claim result.complete.map(tally => tally.team)
    == entrants.filter(team => teams.runners(team).size >= @rules.scorers)

  // The places are the rulebook's, provided that nobody runs for two of the teams.
  claim if is_field(field) {
    every tally in result.complete {
      tally.places == places_in(field, @rules, teams.runners(tally.team))
    }
  }

  // Nobody is left off the sheet, and only a team with too few finishers is called short.
  claim result.complete.size + result.short.size == entrants.size
  claim every team in entrants {
    (any tally in result.complete { tally.team == team })
      or any short in result.short { short.team == team }
  }

  claim every short in result.short { teams.runners(short.team).size < @rules.scorers }

  // Displacers never add to their own team's score.
  claim every tally in result.complete { tally.score == tally.places[..@rules.scorers].sum() }

  // A tie-break sees the real first runner after the scorers.
  claim every tally in result.complete {
    tally.next_runner == teams.runners(tally.team).get(@rules.scorers)
  }

  var complete = List<Tally>(), short = List<ShortTeam>()
  for done, team in entrants {
    invariant if is_field(field) { has_marked(@sieve, complete, teams, field[..done], @rules) }

    finishers = teams.finishers(team)
    placed = @rules.placed_count(finishers.size)
    if placed == 0 {
      short.push(ShortTeam { team, finishers: finishers.size })
      continue
    }

    // Each runner who counts carries the index of the team's tally through the sieve.
    spec (sieve, earlier) = (@sieve, complete)
    keep_all(edit @sieve, finishers[..placed], u32(complete.size))
    var places = List<Int>()
    places.reserve(placed)
    complete.push(Tally { team, score: 0, places, next_runner: finishers.get(@rules.scorers) })
    proof if is_field(field) {
      add_team(sieve, @sieve, earlier, complete[earlier.size], teams, field, done, @rules)
    }
  }

  spec (sieve, blank) = (@sieve, complete)
  owners = @sieve.squeeze()
  hand_out_places(owners, edit complete)
  prove if is_field(field) {
    every tally in complete {
      tally.places == places_in(field, @rules, teams.runners(tally.team))
    }
  } by {
    prove every index in 0..complete.size {
      complete[index].places == places_in(field, @rules, teams.runners(blank[index].team))
    } by {
      owners_get_places(sieve, owners, blank, teams, field, @rules, index)
    }
  }

  add_up(edit complete, @rules.scorers)
  Tallies { complete, short }
}

inline fn keep_all(edit sieve: Sieve, positions: [Position], owner: u32) {
  claim every at: Position {
    sieve.kept(at) == if positions.has(at) { owner } else { (old sieve).kept(at) }
  }

  for position in positions { sieve.keep(position, owner) }
}

// A runner's place is one more than its index among the survivors.
fn hand_out_places(owners: [u32], edit tallies: [Tally]) {
  proved require every tally in tallies { tally.places == [] }
  claim every index, tally in tallies {
    tally.places == places_owned(owners, index, owners.size)
      and is_same_team(tally, (old tallies)[index])
  }

  for index, owner in owners { tallies[owner].places.push(index + 1) }
}

fn add_up(edit tallies: [Tally], scorers: Scorers) {
  claim every index, tally in tallies {
    tally.places == (old tallies)[index].places
      and is_same_team(tally, (old tallies)[index])
      and scorers <= tally.places.size
      and tally.score == tally.places[..scorers].sum()
  }

  for edit tally in tallies { tally.score = tally.places[..scorers].sum() }
}
