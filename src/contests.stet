// The contests that one race settles, and their outcomes.
import ./entries { DivisionId, Entries }
import ./ranking { TieBreak }
import ./scoring { Finishers, Rules, Scorer, ShortTeam, Tally, TeamId }

pub type Contest = division(DivisionId) | dual(TeamId, TeamId)

// Visits every division, and then every pair of schools.
pub fn each_contest<E>(entries: Entries, visit: fn(Contest) fails E) {
  for division in 0..entries.divisions.size { visit(:division(division)) }
  for index, first in entries.schools {
    for second in entries.schools[index + 1..] { visit(:dual(first.team, second.team)) }
  }
}

// Visits just the contests that any of `teams` is in, in the order of `each_contest`.
pub fn each_contest_of<E>(entries: Entries, teams: [TeamId], visit: fn(Contest) fails E) {
  var divisions = teams.filter_map(team => entries.teams[team].division).sorted()
  divisions.dedup()
  for division in divisions { visit(:division(division)) }

  // The entries list their schools in order of id.
  schools = teams.filter(team => entries.teams[team].division is none).sorted()
  if schools.is_empty() { return }
  everyone = entries.schools.map(school => school.team)
  for first in everyone {
    opponents = if schools.has(first) { everyone[..] } else { schools[..] }
    for second in opponents {
      if first < second { visit(:dual(first, second)) }
    }
  }
}

// Teams are in the order of the entries, and `ranks[i]` belongs to `complete[i]`.
pub data Outcome { complete: List<Tally>, ranks: List<Int>, short: List<ShortTeam> }
  where ranks.size == complete.size

// Applies one meet's local rules.
pub type Judge { pub readonly scorer: Scorer, pub readonly tie_breaks: List<TieBreak> }

pub fn Judge.new(rules: Rules, tie_breaks: [TieBreak], race_size: Size) -> Judge {
  Judge { scorer: Scorer(rules, race_size), tie_breaks }
}

pub fn Judge.decide(edit self, contest: Contest, entries: Entries, teams: [Finishers]) -> Outcome {
  tallies = match contest {
    :division(division) => @scorer.tally(teams, entries.divisions[division].teams)
    :dual(first, second) => @scorer.tally(teams, [first, second])
  }

  ranks = ranking.rank(tallies.complete, @scorer.rules.scorers, @tie_breaks)
  Outcome { complete: take tallies.complete, ranks, short: take tallies.short }
}
