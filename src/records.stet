// Counts each school's wins and losses, as its dual meets are scored.
part proofs/records

import ./contests { Outcome }
import ./dual_meet
import ./entries { Entries, SchoolId }
import ./heats { Duals }
import ./race { Race }
import ./ranking { Standing, TieBreak }
import ./rulebook { League, dual_score }
import ./scoring { Rules, TeamId }

pub data Record { school: SchoolId, wins: Size = 0, losses: Size = 0 }

// The meets have to be added in the order that they're printed, so none is missed or counted twice.
pub type Records {
  pub readonly entries: read Entries,
  pub readonly race: read Race,
  pub readonly rules: Rules,
  pub readonly tie_breaks: List<TieBreak>,
  rows: List<Record>,  // Each school's.
  host: SchoolId = 0,  // These two are in the next meet.
  guest: SchoolId = 1,
}
  claim @race.is_of(@entries) and @rows.size == @entries.schools.size
  claim @rows.sum(row => row.wins) == @rows.sum(row => row.losses)
  claim @host < @guest and (@guest < @rows.size or @guest == @host + 1)
  claim every school, row in @rows {
    row.school == school and row.is_of(@league(), met(school, @host, @guest, @rows.size))
  }

pub spec fn Records.league(self) -> League {
  League { schools: @race.schools(@entries), rules: @rules, tie_breaks: @tie_breaks }
}

// It's the rulebook's record against the first `count` schools.
pub spec fn Record.is_of(self, league: League, count: Int) -> Bool {
  @wins == league.wins(@school, count) and @losses == league.losses(@school, count)
}

// By the time that `host` is to meet `guest`, a school has met all those before this one.
spec fn met(school: Int, host: Int, guest: Int, everyone: Int) -> Int {
  if school < host { return everyone }
  if school == host { return guest }
  if school < guest { host + 1 } else { host }
}

spec fn is_standing(standing: Standing, league: League, host: Int, guest: Int) -> Bool {
  (standing is :ahead) == league.beats(host, guest)
    and (standing is :behind) == league.beats(guest, host)
}

pub fn Records.new(entries: Entries, race: Race, rules: Rules, tie_breaks: [TieBreak]) -> Records {
  proved require race.is_of(entries)

  rows = List.filled_by(entries.schools.size, school => Record { school })
  Records { entries, race, rules, tie_breaks, rows }
}

// Counts the meets that a heat has scored.
pub fn Records.add_duals(edit self, duals: Duals) {
  proved require duals.host < duals.first_guest
  proved require every index in 0..duals.count {
    duals.has_dual(index, @race.schools(@entries), @rules)
  }

  for index in 0..duals.count {
    standing = duals.host_standing(index, @entries, @race, @rules, @tie_breaks)
    @add(duals.host, duals.first_guest + index, standing)
  }
}

// Counts a meet that was left to the general scorer.
pub fn Records.add_outcome(edit self, host: SchoolId, guest: SchoolId, outcome: Outcome) {
  proved require host < guest < @entries.schools.size
  proved require outcome.is_of(
    @race.teams,
    [@entries.schools[host].team, @entries.schools[guest].team],
    @rules,
    @tie_breaks,
  )

  teams = [@entries.schools[host].team, @entries.schools[guest].team]
  spec (home, away) = (@race.teams.runners(teams[0]), @race.teams.runners(teams[1]))
  scores = dual_scores(outcome, teams[0])
  proof {
    race.dual_is_field(@race, @entries, host, guest)
    rulebook.scores_dual([home, away], home, away, @rules)
    rulebook.scores_dual([home, away], away, home, @rules)
  }

  prove scores == (dual_score(home, away, @rules), dual_score(away, home, @rules))
  @add(host, guest, dual_meet.host_standing(scores, @race.teams, teams, @rules, @tie_breaks))
}

// Returns the host's score and then the guest's. A short team has no tally, and gets 0.
inline fn dual_scores(outcome: Outcome, host: TeamId) -> (Int, Int) {
  match outcome.complete[..] {
    [home, away] => (home.score, away.score)
    [only] => if only.team == host { (only.score, 0) } else { (0, only.score) }
    else => (0, 0)
  }
}

// A level meet counts for neither school. Either both teams are short, or it's a tie that the
// official's rules left standing. Its table lists the host first, but that mustn't make it a win.
inline fn Records.add(edit self, host: SchoolId, guest: SchoolId, standing: Standing) {
  require host == @host, guest == @guest
  proved require is_standing(standing, @league(), host, guest)

  (won, lost) = (Int(standing is :ahead), Int(standing is :behind))
  @rows[host].wins += won
  @rows[guest].losses += won
  @rows[host].losses += lost
  @rows[guest].wins += lost
  (@host, @guest) = if guest + 1 < @rows.size { (host, guest + 1) } else { (host + 1, host + 2) }
  prove every school, row in @rows {
    row.is_of(@league(), met(school, @host, @guest, @rows.size))
  } by {
    one_more_meet(@league(), school, host, guest, @rows.size)
  }
}

// This can't be called until every meet has been added.
pub fn Records.best_first(self) -> List<Record> {
  spec count = @entries.schools.size
  require @guest >= @rows.size

  // Each school has one line, with the rulebook's record.
  claim result.size == count and every school in 0..count {
    any row in result { row.school == school }
  }

  claim every row in result { row.is_of(@league(), count) }
  claim result.sum(row => row.wins) == result.sum(row => row.losses)
  claim every j in 0..result.size, i in 0..j { result[i].goes_before(result[j]) }

  @rows.sorted_by(row => (-row.wins, row.losses, row.school))
}

pub spec fn Record.goes_before(self, other: Record) -> Bool {
  if @wins != other.wins { return @wins > other.wins }
  if @losses != other.losses { @losses < other.losses } else { @school < other.school }
}
