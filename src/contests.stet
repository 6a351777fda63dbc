// The contests that one race settles, and their outcomes.
import ./entries { DivisionId, SchoolId }
import ./ranking { TieBreak }
import ./scoring { Rules, Scorer, ShortTeam, Tally, TeamId, Teams }

pub type Contest = division(DivisionId) | dual(SchoolId, SchoolId)

// Teams are in the order of the entries, and `ranks[i]` belongs to `complete[i]`.
pub data Outcome { complete: List<Tally>, ranks: List<Int>, short: List<ShortTeam> }
  where ranks.size == complete.size

// Returns the indexes of the complete teams, in order of rank.
pub fn Outcome.best_first(self) -> List<Int> {
  var order = List.filled_by(@ranks.size, index => index)
  order.sort_by(index => @ranks[index])
  order
}

// Applies one meet's local rules.
pub type Judge { pub readonly scorer: Scorer, pub readonly tie_breaks: List<TieBreak> }

pub fn Judge.new(rules: Rules, tie_breaks: [TieBreak], race_size: Size) -> Judge {
  Judge { scorer: Scorer(rules, race_size), tie_breaks }
}

pub fn Judge.decide(edit self, teams: Teams, entrants: [TeamId]) -> Outcome {
  tallies = @scorer.tally(teams, entrants)
  ranks = ranking.rank(tallies.complete, @scorer.rules.scorers, @tie_breaks)
  Outcome { complete: take tallies.complete, ranks, short: take tallies.short }
}
