// Says who won a dual meet, for its table and for the records.
import ./ranking { Standing, TieBreak }
import ./rulebook { dual_result, dual_score, is_in_order, is_win, results_in, reversed }
import ./scoring { Position, Rules, TeamId, Teams }

// A dual meet's scores are plain numbers, and a team with too few finishers has 0.
pub inline fn is_short(score: Int) -> Bool { score == 0 }

// The host is ahead just when it wins, and behind just when it loses.
pub spec fn names_winner(
  standing: Standing,
  home: [Position],
  away: [Position],
  rules: Rules,
  tie_breaks: [TieBreak],
) -> Bool {
  results = results_in([home, away], rules, tie_breaks)
  (standing is :ahead) == is_win(results[0], results[1])
    and (standing is :behind) == is_win(results[1], results[0])
}

// A full team beats a short one. The meet is level if both are short, or if it stays tied.
pub inline fn host_standing(
  scores: (Int, Int),
  teams: Teams,
  entrants: [TeamId; 2],
  rules: Rules,
  tie_breaks: [TieBreak],
) -> Standing {
  spec home = teams.runners(entrants[0])
  spec away = teams.runners(entrants[1])
  spec is_scored = is_in_order(home)
    and is_in_order(away)
    and scores == (dual_score(home, away, rules), dual_score(away, home, rules))
  claim if is_scored {
    results_in([home, away], rules, tie_breaks)
      == [dual_result(result, scores.0), dual_result(reversed(result), scores.1)]
  }

  claim if is_scored { names_winner(result, home, away, rules, tie_breaks) }

  proof if is_scored { rulebook.settles_dual(home, away, rules, tie_breaks) }

  if is_short(scores.0) {
    return if is_short(scores.1) { :level } else { :behind }
  }

  if is_short(scores.1) { return :ahead }
  if scores.0 != scores.1 { return ranking.by_scores(scores) }

  // Only a tie needs the runners, so they aren't looked up sooner.
  ranking.break_tie(
    teams.finishers(entrants[0]),
    teams.finishers(entrants[1]),
    rules.scorers,
    tie_breaks,
  )
}
