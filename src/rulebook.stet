// The rules of scoring, as plainly as they can be put. None of this is compiled. The claims in the
// other modules say that their code gives these answers, so don't have it call any of that code.
part proofs/lists, proofs/places, proofs/ties, proofs/duals, proofs/reorder

import ./advancing { Quota }
import ./ranking { Standing, TieBreak }
import ./scoring { Position, Rules }

pub spec fn is_in_order(runners: [Position]) -> Bool {
  every j in 0..runners.size, i in 0..j { runners[i] < runners[j] }
}

pub spec fn are_apart(first: [Position], second: [Position]) -> Bool {
  every i in 0..first.size, j in 0..second.size { first[i] != second[j] }
}

// A contest's *field* has a list of finishers for each team. Nobody runs for two of them.
pub spec fn is_field(field: [[Position]]) -> Bool {
  (every team in field { is_in_order(team) })
    and every j in 0..field.size, i in 0..j { are_apart(field[i], field[j]) }
}

// Past the field's last team, as in a vector's spare lanes, there's one with no finishers.
pub spec fn team_at(field: [[Position]], index: Int) -> [Position] { field.get(index) else [] }

// A team's scorers and displacers. One with too few finishers has neither.
pub spec fn placed_of(team: [Position], rules: Rules) -> [Position] {
  if team.size < rules.scorers {
    []
  } else {
    team[..min(team.size, rules.scorers + rules.displacers)]
  }
}

pub spec fn all_placed(field: [[Position]], rules: Rules) -> [Position] {
  field.flat_map(team => placed_of(team, rules))
}

pub spec fn ahead_of(runners: [Position], position: Int) -> Int {
  runners.count(other => other < position)
}

pub spec fn place_in(field: [[Position]], rules: Rules, position: Int) -> Int {
  1 + ahead_of(all_placed(field, rules), position)
}

pub spec fn places_in(field: [[Position]], rules: Rules, team: [Position]) -> [Int] {
  placed_of(team, rules).map(position => place_in(field, rules, position))
}

// Places run 1, 2, 3 with no gaps and no repeats, in the order that the runners finished.
pub proof fn places_are_consecutive(field: [[Position]], rules: Rules) {
  spec runners = all_placed(field, rules)

  require is_field(field)

  claim every runner in runners { 1 <= place_in(field, rules, runner) <= runners.size }
  claim every place in 1..runners.size + 1 {
    runners.count(runner => place_in(field, rules, runner) == place) == 1
  }

  claim every a in runners, b in runners {
    (a < b) == (place_in(field, rules, a) < place_in(field, rules, b))
  }

  nobody_is_placed_twice(field, rules)

  prove every a in runners, b in runners {
    (a < b) == (ahead_of(runners, a) < ahead_of(runners, b))
  }

  prove every place in 1..runners.size + 1 {
    runners.count(runner => place_in(field, rules, runner) == place) == 1
  } by {
    finds_nth_runner(runners, place - 1, 1 << 32)
  }
}

// A team with too few finishers takes no place, and everyone's is as if it had stayed at home.
pub proof fn short_team_displaces_nobody(
  before: [[Position]],
  short: [Position],
  after: [[Position]],
  rules: Rules,
  position: Position,
) {
  spec field = before + [short] + after

  require short.size < rules.scorers

  claim places_in(field, rules, short) == []
  claim place_in(field, rules, position) == place_in(before + after, rules, position)
}

// All that decides the rank of a team that has enough finishers.
pub spec data Card { score: Int, scorers: List<Int>, next_runner: Position? }

pub spec fn Card.scorer(self, nth: Int) -> Int { @scorers.get(nth) else 0 }

// How many of the first `count` matchups, first scorer against first and so on, a team loses.
pub spec fn Card.losses(self, other: Card, count: Int) -> Int {
  if count <= 0 { return 0 }
  @losses(other, count - 1) + Int(other.scorer(count - 1) < @scorer(count - 1))
}

// Of the `tied` teams, a tie-break prefers the one with the lower number.
pub spec fn demerit(tie_break: TieBreak, card: Card, tied: [Card]) -> Int {
  last = card.scorer(card.scorers.size - 1)
  match tie_break {
    :next_runner => if card.next_runner is some(position) { Int(position) } else { 1 << 32 }
    :last_scorer => last
    :drop_last => card.score - last
    :head_to_head => tied.sum(other => card.losses(other, card.scorers.size))
  }
}

// How many of the `tied` teams the tie-breaks put ahead of one of them. Each tie-break only sees
// the teams that the earlier ones left level with it.
pub spec fn beaten_by(tie_breaks: [TieBreak], tied: [Card], card: Card) -> Int {
  decreases tie_breaks.size
  claim result >= 0

  tie_break = tie_breaks.first() else return 0
  own = demerit(tie_break, card, tied)
  level = tied.filter(other => demerit(tie_break, other, tied) == own)
  tied.count(other => demerit(tie_break, other, tied) < own)
    + beaten_by(tie_breaks[1..], level, card)
}

pub spec fn rank_among(cards: [Card], tie_breaks: [TieBreak], card: Card) -> Int {
  tied = cards.filter(other => other.score == card.score)
  1 + cards.count(other => other.score < card.score) + beaten_by(tie_breaks, tied, card)
}

// A lower score always ranks ahead, whatever the tie-breaks.
pub proof fn lower_score_wins(cards: [Card], tie_breaks: [TieBreak], winner: Card, loser: Card) {
  require cards.has(winner), winner.score < loser.score
  claim rank_among(cards, tie_breaks, winner) < rank_among(cards, tie_breaks, loser)

  spec tied = cards.filter(other => other.score == winner.score)
  never_beats_itself(tie_breaks, tied, winner)
  prove cards.count(other => other.score < winner.score)
      + cards.count(other => other.score == winner.score)
    <= cards.count(other => other.score < loser.score)
}

// Two teams that are alone on a score, in a contest of any size, stay tied just when no tie-break
// that was supplied can tell them apart.
pub proof fn tie_stays(cards: [Card], tie_breaks: [TieBreak], first: Card, second: Card) {
  spec both = [first, second]

  require first.score == second.score, cards.filter(card => card.score == first.score) == both

  claim (rank_among(cards, tie_breaks, first) == rank_among(cards, tie_breaks, second))
    == every tie_break in tie_breaks {
      demerit(tie_break, first, both) == demerit(tie_break, second, both)
    }

  two_way_tie(tie_breaks, first, second)
}

// With no dead heats, the team with the fewest losses head to head is the one with the most wins.
pub proof fn matchups_are_won_or_lost(first: Card, second: Card, count: Int) {
  require count >= 0, every nth in 0..count { first.scorer(nth) != second.scorer(nth) }
  claim first.losses(second, count) + second.losses(first, count) == count
}

// Only a team's scorers add to its score. A short team's is 0.
pub spec fn scorers_of(team: [Position], rules: Rules) -> [Position] {
  if team.size < rules.scorers { [] } else { team[..rules.scorers] }
}

pub spec fn card_in(field: [[Position]], rules: Rules, team: [Position]) -> Card {
  scorers = scorers_of(team, rules).map(position => place_in(field, rules, position))
  Card { score: scorers.sum(), scorers, next_runner: team.get(rules.scorers) }
}

pub spec fn cards_in(field: [[Position]], rules: Rules) -> [Card] {
  field.filter(team => team.size >= rules.scorers).map(team => card_in(field, rules, team))
}

pub spec data Result { score: Int, rank: Int, is_tied: Bool }

pub spec fn result_among(cards: [Card], tie_breaks: [TieBreak], card: Card) -> Result {
  rank = rank_among(cards, tie_breaks, card)
  holders = cards.count(other => rank_among(cards, tie_breaks, other) == rank)
  Result { score: card.score, rank, is_tied: holders > 1 }
}

// Each team's result in a contest. One with too few finishers has none.
pub spec fn results_in(field: [[Position]], rules: Rules, tie_breaks: [TieBreak]) -> [Result?] {
  field.map(team => result_in(field, rules, tie_breaks, team))
}

pub spec fn result_in(
  field: [[Position]],
  rules: Rules,
  tie_breaks: [TieBreak],
  team: [Position],
) -> Result? {
  if team.size < rules.scorers { return none }
  result_among(cards_in(field, rules), tie_breaks, card_in(field, rules, team))
}

pub spec fn team_advances(own: Result?, quota: Quota) -> Bool {
  own is some(scored) and scored.rank <= quota.teams
}

// A *contender* is a finisher whose team stays home. `results` has one for each team of the field.
pub spec fn is_contender(
  field: [[Position]],
  results: [Result?],
  quota: Quota,
  position: Position,
) -> Bool {
  any i in 0..min(field.size, results.size) {
    field[i].has(position) and not team_advances(results[i], quota)
  }
}

// The contenders, first to last, among the race's first `end` finishers.
pub spec fn contenders_in(
  field: [[Position]],
  results: [Result?],
  quota: Quota,
  end: Int,
) -> [Position] {
  claim is_in_order(result) and every position in result { position < end }
  claim every position: Position {
    result.has(position) == (position < end and is_contender(field, results, quota, position))
  }

  if end <= 0 { return [] }
  earlier = contenders_in(field, results, quota, end - 1)
  if Position.of(end - 1) is some(last) and is_contender(field, results, quota, last) {
    earlier + [last]
  } else {
    earlier
  }
}

pub spec fn individuals_in(field: [[Position]], results: [Result?], quota: Quota) -> [Position] {
  contenders = contenders_in(field, results, quota, 1 << 32)
  contenders[..min(contenders.size, quota.runners)]
}

// A team wins a dual meet if it has a score, and its opponent has none or a worse rank.
pub spec fn is_win(own: Result?, other: Result?) -> Bool {
  scored = own else return false
  if other is some(theirs) { scored.rank < theirs.rank } else { true }
}

// Every school meets every other once. The one that was entered first is the host.
pub spec data League { schools: List<List<Position>>, rules: Rules, tie_breaks: List<TieBreak> }

pub spec fn League.beats(self, school: Int, opponent: Int) -> Bool {
  own = @schools.get(school) else return false
  other = @schools.get(opponent) else return false
  if school == opponent { return false }

  field: [[Position]] = if school < opponent { [own, other] } else { [other, own] }
  is_win(result_in(field, @rules, @tie_breaks, own), result_in(field, @rules, @tie_breaks, other))
}

// A school's wins against the first `count` schools.
pub spec fn League.wins(self, school: Int, count: Int) -> Int {
  if count <= 0 { 0 } else { @wins(school, count - 1) + Int(@beats(school, count - 1)) }
}

pub spec fn League.losses(self, school: Int, count: Int) -> Int {
  if count <= 0 { 0 } else { @losses(school, count - 1) + Int(@beats(count - 1, school)) }
}

// A win takes a short opponent, a lower score or a tie-break. Being entered first never makes one.
pub proof fn wins_are_earned(league: League, school: Int, opponent: Int) {
  require 0 <= school < league.schools.size, 0 <= opponent < league.schools.size, school != opponent

  spec own = league.schools[school]
  spec other = league.schools[opponent]
  spec field = if school < opponent { [own, other] } else { [other, own] }
  spec card = card_in(field, league.rules, own)
  spec theirs = card_in(field, league.rules, other)
  spec cards = cards_in(field, league.rules)
  spec is_full = own.size >= league.rules.scorers
  spec wins = league.beats(school, opponent)

  claim if not is_full or other.size < league.rules.scorers {
    wins == is_full
  } else if card.score != theirs.score {
    wins == (card.score < theirs.score)
  } else {
    not wins or any rule in league.tie_breaks {
      demerit(rule, card, cards) != demerit(rule, theirs, cards)
    }
  }

  if is_full and other.size >= league.rules.scorers {
    prove cards == if school < opponent { [card, theirs] } else { [theirs, card] }
    if card.score < theirs.score { lower_score_wins(cards, league.tie_breaks, card, theirs) }
    if theirs.score < card.score { lower_score_wins(cards, league.tie_breaks, theirs, card) }
    if card.score == theirs.score { tie_stays(cards, league.tie_breaks, cards[0], cards[1]) }
  }
}
