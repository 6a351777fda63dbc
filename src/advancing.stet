// Decides who advances from a division, and how a disqualification would change that.
part proofs/advancing

import ./contests { DivisionInputs, Outcome }
import ./disqualification { Change, Mark, are_changes, are_moves, without_runners }
import ./entries { has_no_repeats }
import ./finishers { Finisher, are_finishers }
import ./ranking { TieBreak }
import ./rulebook {
  Result, contenders_in, individuals_in, is_contender, is_field, is_in_order, results_in,
  team_advances,
}
import ./scoring { Position, Rules, TeamId, Teams }

// How many advance from each division. Teams that stay tied across the cut all go.
pub data Quota { teams: Count, runners: Count }
pub type Count = Int where it >= 0

fn Quota.admits(self, mark: Mark?) -> Bool { mark is some(own) and own.rank <= @teams }

// The teams are in their table's order, and the individuals in the order that they finished.
pub data Qualifiers { teams: List<TeamId>, individuals: List<Position> }

pub fn Qualifiers.size(self) -> Int { @teams.size + @individuals.size }

// Who would go out of a division's list, and who would come in.
pub data Turnover { outs: Qualifiers, ins: Qualifiers }

pub fn Turnover.size(self) -> Int { @outs.size() + @ins.size() }

// Who advances from one division, and who's next in line.
pub type Selection {
  pub readonly quota: Quota,
  finishers: List<Finisher>,
  teams: List<TeamId>,
  contenders: List<Position>,  // All the finishers whose teams stay home, in order.
  pub readonly division: ProofOnly<DivisionInputs>,
}
  claim has_no_repeats(@division.entrants) and is_field(@division.field())
  claim are_finishers(@finishers, @division.entrants, @division.finishers)
  claim are_advancing(@teams, @division.entrants, @division.results(), @quota)
  claim @contenders == contenders_in(@division.field(), @division.results(), @quota, 1 << 32)

spec fn are_advancing(
  teams: [TeamId],
  entrants: [TeamId],
  results: [Result?],
  quota: Quota,
) -> Bool {
  results.size == entrants.size
    and (every team in teams { entrants.has(team) })
    and every i, team in entrants { teams.has(team) == team_advances(results[i], quota) }
}

pub fn Selection.new(
  outcome: Outcome,
  teams: Teams,
  entrants: [TeamId],
  quota: Quota,
  rules: ProofOnly<Rules>,
  tie_breaks: ProofOnly<List<TieBreak>>,
) -> Selection {
  spec division = DivisionInputs { finishers: teams, entrants, rules, tie_breaks }
  proved require has_no_repeats(entrants), is_field(division.field())
  proved require outcome.is_of(teams, entrants, rules, tie_breaks)
  claim result.division == division and result.quota == quota

  chosen = top_teams(outcome, quota)
  everyone = finishers.of_teams(entrants, teams)
  advancing = Set.of(chosen)
  contenders = first_contenders(everyone, advancing, [], everyone.size)
  proof {
    top_teams_advance(chosen, outcome, division, quota)
    finds_contenders(
      everyone,
      advancing,
      [],
      entrants,
      teams,
      division.field(),
      division.results(),
      quota,
    )
  }

  Selection {
    quota,
    finishers: everyone,
    teams: chosen,
    contenders,
    division: proof_only(division),
  }
}

fn top_teams(outcome: Outcome, quota: Quota) -> List<TeamId> {
  claim are_top_teams(result, outcome, quota)

  outcome.best_first()
    .filter(index => outcome.ranks[index] <= quota.teams)
    .map(index => outcome.complete[index].team)
}

// Returns up to `count` finishers who aren't `gone` and whose teams stay home.
fn first_contenders(
  everyone: [Finisher],
  advancing: Set<TeamId>,
  gone: [Position],
  count: Count,
) -> List<Position> {
  spec all = left_at_home(everyone, advancing, gone)
  claim result == all[..min(all.size, count)]

  first_matches(everyone, count, own => not advancing.has(own.team) and not gone.has(own.position))
    .map(own => own.position)
}

// Filters a list, but only until it has `count` items.
inline fn first_matches<T: Copy>(items: [T], count: Count, keeps: fn(T) -> Bool) -> List<T> {
  spec all = items.filter(keeps)
  claim identical(result, all[..min(all.size, count)])

  var matches = List<T>()
  for item in items {
    if matches.size == count { break }
    if keeps(item) { matches.push(item) }
  }

  matches
}

fn Selection.individuals(self) -> [Position] {
  @contenders[..min(@contenders.size, @quota.runners)]
}

pub fn Selection.qualifiers(self) -> Qualifiers {
  spec field = @division.field()
  claim are_advancing(result.teams, @division.entrants, @division.results(), @quota)
  claim result.individuals == individuals_in(field, @division.results(), @quota)

  // Nobody goes both with a team and as an individual.
  claim every team in result.teams, position in result.individuals {
    not @division.finishers.runners(team).has(position)
  }

  // Nobody whose team stays home is passed over for a later finisher.
  claim every team in @division.entrants, position in @division.finishers.runners(team) {
    if not result.teams.has(team) and (any later in result.individuals { position < later }) {
      result.individuals.has(position)
    }
  }

  Qualifiers { teams: @teams, individuals: @individuals() }
}

// The division's field, and its results from scratch, without the runners who are `gone`.
spec fn Selection.field_without(self, gone: [Position]) -> [[Position]] {
  @division.entrants.map(team => without_runners(@division.finishers.runners(team), gone))
}

spec fn Selection.results_without(self, gone: [Position]) -> [Result?] {
  results_in(@field_without(gone), @division.rules, @division.tie_breaks)
}

// These are what `--dq` and `--dq-each` are proved to find.
spec fn Selection.has_moves(self, changes: [Change], gone: [Position]) -> Bool {
  (teams, before, after) = (@division.entrants, @division.results(), @results_without(gone))
  are_changes(changes, teams, before, after) or are_moves(changes, teams, before, after, teams.size)
}

// The teams that advance with the `first` results and not with the `second`.
spec fn Selection.advance_only(self, teams: [TeamId], first: [Result?], second: [Result?]) -> Bool {
  first.size == @division.entrants.size
    and second.size == first.size
    and (every team in teams { @division.entrants.has(team) })
    and every i, team in @division.entrants {
      teams.has(team) == (team_advances(first[i], @quota) and not team_advances(second[i], @quota))
    }
}

spec fn Selection.trade_places(self, outs: [Position], ins: [Position], gone: [Position]) -> Bool {
  before = individuals_in(@division.field(), @division.results(), @quota)
  after = individuals_in(@field_without(gone), @results_without(gone), @quota)
  outs == before.filter(position => not after.has(position))
    and ins == after.filter(position => not before.has(position))
}

// `changes` has at least the teams that would move without the runners who are `gone`, in their
// table's order.
pub fn Selection.turnover(self, changes: [Change], gone: [Position]) -> Turnover {
  spec was = @division.results()
  spec now = @results_without(gone)
  claim if @has_moves(changes, gone) {
    @advance_only(result.outs.teams, was, now)
      and @advance_only(result.ins.teams, now, was)
      and @trade_places(result.outs.individuals, result.ins.individuals, gone)
  }

  teams_out = changes
    .filter(change => @quota.admits(change.before) and not @quota.admits(change.after))
    .map(change => change.team)

  // Tied teams are in the order of the entries, which is that of their ids.
  risers =
    changes.filter(change => @quota.admits(change.after) and not @quota.admits(change.before))
  spec unsorted = risers
  teams_in = risers
    .sorted_by(
      change => (change.after?.rank else panic("a team that advances has a rank"), change.team)
    )
    .map(change => change.team)

  prove if @has_moves(changes, gone) { @advance_only(teams_out, was, now) }
  prove every team in teams_in {
    any change in unsorted { change.team == team }
  }

  prove every change in unsorted { teams_in.has(change.team) }
  prove if @has_moves(changes, gone) { @advance_only(teams_in, now, was) } by {
    prove @advance_only(unsorted.map(change => change.team), now, was)
  }

  (outs, ins) = if teams_out.is_empty() and teams_in.is_empty() {
    @replace_individuals(gone)
  } else {
    @choose_again(Set.of(@teams + teams_in).difference(Set.of(teams_out)), gone)
  }

  Turnover {
    outs: Qualifiers { teams: teams_out, individuals: outs },
    ins: Qualifiers { teams: teams_in, individuals: ins },
  }
}

// This and the next return the individuals who go out and those who come in. While the same teams
// advance, each one who's gone just leaves a place for the next in line.
fn Selection.replace_individuals(self, gone: [Position]) -> (List<Position>, List<Position>) {
  spec was = @division.results()
  spec now = @results_without(gone)
  spec has_same_teams = every i, own in was {
    team_advances(own, @quota) == team_advances(now[i], @quota)
  }

  claim if has_same_teams { @trade_places(result.0, result.1, gone) }

  outs = @individuals().filter(position => gone.has(position))
  reserves = @contenders[@individuals().size..]
  ins = first_matches(reserves, outs.size, position => not gone.has(position))
  proof {
    next_in_line(@individuals(), reserves, gone, @quota.runners)
    if has_same_teams {
      same_teams_stay_home(@division.field(), was, @field_without(gone), now, gone, @quota)
    }
  }

  (outs, ins)
}

fn Selection.choose_again(
  self,
  advancing: Set<TeamId>,
  gone: [Position],
) -> (List<Position>, List<Position>) {
  spec now = @results_without(gone)
  spec is_right = every i, team in @division.entrants {
    advancing.has(team) == team_advances(now[i], @quota)
  }

  claim if is_right { @trade_places(result.0, result.1, gone) }

  after = first_contenders(@finishers, advancing, gone, @quota.runners)
  proof if is_right {
    finds_contenders(
      @finishers,
      advancing,
      gone,
      @division.entrants,
      @division.finishers,
      @field_without(gone),
      now,
      @quota,
    )
  }

  (only_in(@individuals(), after), only_in(after, @individuals()))
}

fn only_in(first: [Position], second: [Position]) -> List<Position> {
  claim result == first.filter(position => not second.has(position))

  others = Set.of(second)
  first.filter(position => not others.has(position))
}
