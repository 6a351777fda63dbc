// Counts each school's wins and losses, as its dual meets are scored.
import ./contests { Outcome }
import ./entries { Entries, SchoolId }
import ./heats { Duals }
import ./race { Race }
import ./ranking { Standing, TieBreak }
import ./scoring { Rules, TeamId }

pub data Record { school: SchoolId, wins: Size = 0, losses: Size = 0 }

pub type Records {
  entries: read Entries,
  race: read Race,
  rules: Rules,
  tie_breaks: List<TieBreak>,
  rows: List<Record>,  // Each school's.
}

pub fn Records.new(entries: Entries, race: Race, rules: Rules, tie_breaks: [TieBreak]) -> Records {
  rows = List.filled_by(entries.schools.size, school => Record { school })
  Records { entries, race, rules, tie_breaks, rows }
}

// Counts the meets that a heat has scored.
pub fn Records.add_duals(edit self, duals: Duals) {
  for index in 0..duals.count {
    standing = if duals.home.scores[index] == 0 and duals.away.scores[index] == 0 {
      Standing.level
    } else {
      duals.host_standing(index, @entries, @race, @rules, @tie_breaks)
    }

    @add(duals.host, duals.first_guest + index, standing)
  }
}

// Counts a meet that the general scorer has.
pub fn Records.add_outcome(edit self, host: SchoolId, guest: SchoolId, outcome: Outcome) {
  @add(host, guest, standing_in(outcome, @entries.schools[host].team))
}

fn standing_in(outcome: Outcome, host: TeamId) -> Standing {
  match outcome.ranks[..] {
    [home, away] if home != away => if home < away { :ahead } else { :behind }
    [_] => if outcome.complete[0].team == host { :ahead } else { :behind }
    else => :level
  }
}

// A level meet counts for neither school. Either both teams are short, or it's a tie that the
// official's rules left standing. Its table lists the host first, but that mustn't make it a win.
inline fn Records.add(edit self, host: SchoolId, guest: SchoolId, standing: Standing) {
  (won, lost) = (Int(standing is :ahead), Int(standing is :behind))
  @rows[host].wins += won
  @rows[guest].losses += won
  @rows[host].losses += lost
  @rows[guest].wins += lost
}

// Equal records stay in the order of the entries.
pub fn Records.best_first(self) -> List<Record> { @rows.sorted_by(row => (-row.wins, row.losses)) }
