// Scores one contest: squeezes out the runners who don't count, renumbers the rest and adds up.
import ./squeeze { Sieve }

// A runner's position in the finishing order of the whole race, counting from 0.
pub type Position = u32

// An index into the list of all teams.
pub type TeamId = Size

// The positions of each team's finishers, first to last. Teams with the same runners share a span.
pub data Teams { positions: List<Position> = [], spans: List<Span> = [] }
pub data Span { start: Size, end: Size }

pub inline fn Teams.finishers(self, team: TeamId) -> [Position] {
  @positions[@spans[team].start..@spans[team].end]
}

// The same for claims, which have to make sense for any team.
pub spec fn Teams.runners(self, team: Int) -> [Position] {
  span = @spans.get(team) else return []
  if span.start <= span.end <= @positions.size { @positions[span.start..span.end] } else { [] }
}

pub spec fn Teams.are_stored(self) -> Bool {
  every span in @spans { span.start <= span.end <= @positions.size }
}

pub fn Teams.of(lists: [[Position]]) -> Teams {
  var teams = Teams {}
  for finishers in lists {
    span = teams.store(finishers)
    teams.spans.push(span)
  }

  teams
}

pub fn Teams.store(edit self, finishers: [Position]) -> Span {
  start = @positions.size
  @positions.extend(finishers)
  Span { start, end: @positions.size }
}

pub type Scorers = Int where it >= 1, "must be at least 1"
pub type Displacers = Int where it >= 0, "can't be negative"

pub data Rules { scorers: Scorers, displacers: Displacers }

// Returns how many of a team's finishers take a place in a contest.
fn Rules.placed_count(self, finishers: Size) -> Size {
  claim if finishers < @scorers {
    result == 0
  } else {
    result == min(finishers, @scorers + @displacers)
  }

  if finishers < @scorers { return 0 }
  @scorers + min(finishers - @scorers, @displacers)
}

pub fn Rules.placed(self, finishers: [Position]) -> [Position] {
  from finishers

  finishers[..@placed_count(finishers.size)]
}

// Returns the finishers who can affect a result: those who take a place, and the first after the
// scorers, who may break a tie without one.
pub fn Rules.deciders(self, finishers: [Position]) -> [Position] {
  if finishers.size < @scorers { return [] }
  finishers.first_items(max(@placed_count(finishers.size), @scorers + 1))
}

// A team that has enough finishers.
pub data Tally {
  team: TeamId,
  score: Int,
  places: List<Int>,       // The scorers' places, and then the displacers'.
  next_runner: Position?,  // The first finisher after the scorers, even if nobody displaces.
}

// A team that hasn't.
pub data ShortTeam { team: TeamId, finishers: Size }

// Both lists are in the order that the contest named its teams.
pub data Tallies { complete: List<Tally>, short: List<ShortTeam> }

pub type Scorer { pub readonly rules: Rules, sieve: Sieve }

pub fn Scorer.new(rules: Rules, race_size: Size) -> Scorer {
  Scorer { rules, sieve: Sieve(race_size) }
}

spec fn is_complete(teams: Teams, team: Int, rules: Rules) -> Bool {
  teams.spans.get(team) is some(span) and span.end - span.start >= rules.scorers
}

// Scores a contest between `entrants`, which must have no runner in common.
pub fn Scorer.tally(edit self, teams: Teams, entrants: [TeamId]) -> Tallies {
  // Nobody is left off the sheet, and a team is scored just when it has enough finishers.
  claim result.complete.size + result.short.size == entrants.size
  claim every team in entrants {
    (any tally in result.complete { tally.team == team })
      or any short in result.short { short.team == team }
  }

  claim every tally in result.complete { is_complete(teams, tally.team, @rules) }
  claim every short in result.short { not is_complete(teams, short.team, @rules) }

  // Displacers never add to their own team's score.
  claim every tally in result.complete { tally.score == tally.places[..@rules.scorers].sum() }

  // A tie-break sees the real first runner after the scorers.
  claim every tally in result.complete {
    tally.next_runner == teams.finishers(tally.team).get(@rules.scorers)
  }

  var complete = List<Tally>(), short = List<ShortTeam>()
  for team in entrants {
    finishers = teams.finishers(team)
    placed = @rules.placed_count(finishers.size)
    if placed == 0 {
      short.push(ShortTeam { team, finishers: finishers.size })
      continue
    }

    // Each runner who counts carries the index of the team's tally through the sieve.
    for position in finishers[..placed] { @sieve.keep(position, u32(complete.size)) }
    var places = List<Int>()
    places.reserve(placed)
    complete.push(Tally { team, score: 0, places, next_runner: finishers.get(@rules.scorers) })
  }

  for index, owner in @sieve.squeeze() { complete[owner].places.push(index + 1) }
  for edit tally in complete { tally.score = tally.places[..@rules.scorers].sum() }

  Tallies { complete, short }
}
