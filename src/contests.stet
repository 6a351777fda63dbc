// The contests that one race settles, and their outcomes.
part proofs/contests

import ./entries { DivisionId, SchoolId }
import ./ranking { TieBreak, cards_of }
import ./rulebook { Result, card_in, cards_in, is_field, places_in, result_in, results_in }
import ./scoring { Position, Rules, Scorer, ShortTeam, Tally, TeamId, Teams }

pub type Contest = division(DivisionId) | dual(SchoolId, SchoolId)

// Teams are in the order of the entries, and `ranks[i]` belongs to `complete[i]`.
pub data Outcome { complete: List<Tally>, ranks: List<Int>, short: List<ShortTeam> }
  where ranks.size == complete.size

pub spec fn Outcome.teams(self) -> [TeamId] { @complete.map(tally => tally.team) }

pub spec fn Outcome.result_at(self, index: Int) -> Result {
  require 0 <= index < @ranks.size

  rank = @ranks[index]
  Result { score: @complete[index].score, rank, is_tied: @ranks.count(other => other == rank) > 1 }
}

pub spec fn Outcome.result_of(self, team: TeamId) -> Result? { @result_at(try @teams().find(team)) }

// It has every complete team, with the rulebook's places, score and rank.
pub spec fn Outcome.is_of(
  self,
  teams: Teams,
  entrants: [TeamId],
  rules: Rules,
  tie_breaks: [TieBreak],
) -> Bool {
  field = teams.field(entrants)
  @teams() == entrants.filter(team => teams.runners(team).size >= rules.scorers)
    and every index, tally in @complete {
      tally.places == places_in(field, rules, teams.runners(tally.team))
        and result_in(field, rules, tie_breaks, teams.runners(tally.team)) == @result_at(index)
    }
}

pub spec fn Outcome.is_best_first(self, order: [Int]) -> Bool {
  is_permutation(order, range_list(0, @ranks.size))
    and order.size == @ranks.size
    and (every index in order { 0 <= index < @ranks.size })
    and every j in 0..order.size, i in 0..j { @ranks[order[i]] <= @ranks[order[j]] }
}

// Returns the indexes of the complete teams, in order of rank.
pub fn Outcome.best_first(self) -> List<Int> {
  claim @is_best_first(result)

  var order = List.filled_by(@ranks.size, index => index)
  order.sort_by(index => @ranks[index])
  order
}

// Applies one meet's local rules.
pub type Judge { pub readonly scorer: Scorer, pub readonly tie_breaks: List<TieBreak> }

pub fn Judge.new(rules: Rules, tie_breaks: [TieBreak], race_size: Size) -> Judge {
  Judge { scorer: Scorer(rules, race_size), tie_breaks }
}

pub fn Judge.decide(edit self, teams: Teams, entrants: [TeamId]) -> Outcome {
  proved require is_field(teams.field(entrants))
  claim result.is_of(teams, entrants, @scorer.rules, @tie_breaks)
  claim @scorer.rules == old @scorer.rules and @tie_breaks == old @tie_breaks

  tallies = @scorer.tally(teams, entrants)
  proof tallies_are_cards(tallies.complete, teams, entrants, @scorer.rules)
  ranks = ranking.rank(tallies.complete, @scorer.rules.scorers, @tie_breaks)
  outcome = Outcome { complete: take tallies.complete, ranks, short: take tallies.short }
  outcome
}

// All that a division's results depend on. Types that are worked out from it keep it for proofs.
pub spec data DivisionInputs {
  finishers: Teams,
  entrants: List<TeamId>,
  rules: Rules,
  tie_breaks: List<TieBreak>,
}

pub spec fn DivisionInputs.field(self) -> [[Position]] { @finishers.field(@entrants) }

pub spec fn DivisionInputs.results(self) -> [Result?] {
  results_in(@finishers.field(@entrants), @rules, @tie_breaks)
}

// The results of scoring the division from scratch, without one team's `nth` finisher.
pub spec fn DivisionInputs.results_without(self, weakened_team: TeamId, nth: Int) -> [Result?] {
  results_in(@entrants.map(team => @left(team, weakened_team, nth)), @rules, @tie_breaks)
}

pub spec fn DivisionInputs.left(self, team: TeamId, weakened_team: TeamId, nth: Int) -> [Position] {
  runners = @finishers.runners(team)
  if team == weakened_team and 0 <= nth < runners.size { runners.without(nth) } else { runners }
}
