// The contests that one race settles, and their outcomes.
import ./entries { DivisionId, Entries, SchoolId }
import ./ranking { TieBreak }
import ./scoring { Finishers, Rules, Scorer, ShortTeam, Tally, TeamId }

pub type Contest = division(DivisionId) | dual(SchoolId, SchoolId)

// Visits just the contests that any of `teams` is in, divisions first.
pub fn each_contest_of<E>(entries: Entries, teams: [TeamId], visit: fn(Contest) fails E) {
  var divisions = teams.filter_map(team => entries.teams[team].division).sorted()
  divisions.dedup()
  for division in divisions { visit(:division(division)) }

  whole_schools = teams.filter(team => entries.teams[team].division is none)
  schools = whole_schools.map(team => entries.teams[team].school).sorted()
  if schools.is_empty() { return }
  everyone = List.filled_by(entries.schools.size, school => SchoolId(school))
  for first in everyone {
    opponents = if schools.has(first) { everyone[..] } else { schools[..] }
    for second in opponents {
      if first < second { visit(:dual(first, second)) }
    }
  }
}

// Teams are in the order of the entries, and `ranks[i]` belongs to `complete[i]`.
pub data Outcome { complete: List<Tally>, ranks: List<Int>, short: List<ShortTeam> }
  where ranks.size == complete.size

// Returns the indexes of the complete teams, in order of rank.
pub fn Outcome.best_first(self) -> List<Int> {
  var order = List.filled_by(@ranks.size, index => index)
  order.sort_by(index => @ranks[index])
  order
}

// Applies one meet's local rules.
pub type Judge { pub readonly scorer: Scorer, pub readonly tie_breaks: List<TieBreak> }

pub fn Judge.new(rules: Rules, tie_breaks: [TieBreak], race_size: Size) -> Judge {
  Judge { scorer: Scorer(rules, race_size), tie_breaks }
}

pub fn Judge.decide(edit self, contest: Contest, entries: Entries, teams: [Finishers]) -> Outcome {
  tallies = match contest {
    :division(division) => @scorer.tally(teams, entries.divisions[division].teams)
    :dual(first, second) =>
      @scorer.tally(teams, [entries.schools[first].team, entries.schools[second].team])
  }

  ranks = ranking.rank(tallies.complete, @scorer.rules.scorers, @tie_breaks)
  Outcome { complete: take tallies.complete, ranks, short: take tallies.short }
}
