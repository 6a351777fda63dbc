// Words the results. Each function adds whole lines to `out`.
import unicode
import ./contests { Contest, Judge, Outcome }
import ./disqualification { Change, Mark }
import ./entries { Entries, tidy }
import ./race { Race }
import ./roster { RunnerId }
import ./scoring { Position, Scorers, TeamId }

pub type Report {
  pub readonly entries: read Entries,
  pub readonly race: read Race,
  scorers: Scorers,
  name_widths: List<Int>,  // Each team's, in terminal columns.
}

pub fn Report.new(entries: Entries, race: Race, scorers: Scorers) -> Report {
  name_widths = entries.teams.map(team => unicode.display_width(entries.schools[team.school].name))
  Report { entries, race, scorers, name_widths }
}

// Says what was read and which rules apply, so that the official can spot a wrong file or option.
pub fn Report.add_summary(self, edit out: Text, judge: Judge) {
  rules = judge.scorer.rules
  unattached = @race.order.count(runner => @entries.squad_of(runner).school is none)
  tie_breaks = judge.tie_breaks.map(tie_break => "{tie_break.label}").join(", then ")

  out.add("Finishers: {@race.order.size} of {@entries.roster.count()} entered")
  if unattached > 0 { out.add(", including {unattached} unattached") }
  out.add("\nScorers: {rules.scorers}. Displacers: {rules.displacers}. ")
  out.add("Tie-break: {if tie_breaks.is_empty() { "none" } else { tie_breaks }}.\n")
}

// Adds a contest's table: the ranked teams, best first, and then the short ones.
pub fn Report.add_outcome(self, edit out: Text, contest: Contest, outcome: Outcome) {
  out.push('\n')
  @add_title(edit out, contest)
  out.push('\n')

  var rank_width = 1, name_width = 0, score_width = 0
  for index, tally in outcome.complete {
    rank_width = max(rank_width, digit_count(outcome.ranks[index]))
    name_width = max(name_width, @name_widths[tally.team])
    score_width = max(score_width, digit_count(tally.score))
  }

  for short in outcome.short { name_width = max(name_width, @name_widths[short.team]) }

  var order = List.filled_by(outcome.ranks.size, index => index)
  order.sort_by(index => outcome.ranks[index])
  for row, index in order {
    tally = outcome.complete[index]
    add_cell(edit out, outcome.ranks[index], rank_width)
    @add_name(edit out, tally.team, name_width)
    add_cell(edit out, tally.score, score_width)
    add_places(edit out, tally.places, @scorers)
    out.add(tie_note(outcome, order, row))
    out.push('\n')
  }

  for short in outcome.short {
    add_spaces(edit out, 1 + rank_width)
    out.push('-')
    @add_name(edit out, short.team, name_width)
    out.add("  no score: {short.finishers} of {@scorers} finishers\n")
  }
}

// Introduces the changes that would follow if these runners were disqualified together.
pub fn Report.add_disqualified(self, edit out: Text, positions: [Position]) {
  names = positions.map(position => @describe(@race.order[position]))
  out.add("\nIf {names.join(" and ")} {if names.size == 1 { "is" } else { "are" }} disqualified:\n")
}

fn Report.describe(self, runner: RunnerId) -> Text {
  (bib, name) = (tidy(@entries.roster.bib(runner)), tidy(@entries.roster.name(runner)))
  school = @entries.squad_of(runner).school.map(id => @entries.schools[id].name[..])
  "{bib}{if name.is_empty() { "" } else { " " }}{name} ({school else "unattached"})"
}

fn Report.name(self, team: TeamId) -> Str { @entries.schools[@entries.teams[team].school].name }

pub fn Report.add_changes(self, edit out: Text, contest: Contest, changes: [Change]) {
  out.add("  ")
  @add_title(edit out, contest)
  out.add(
    if changes.any(change => change.moves_team()) { " (new ranking)\n" } else { " (scores only)\n" }
  )

  var name_width = 0
  for change in changes { name_width = max(name_width, @name_widths[change.team]) }
  for change in changes {
    out.add("  ")
    @add_name(edit out, change.team, name_width)
    out.add("  ")
    add_mark(edit out, change.before)
    out.add(" -> ")
    if change.after is some(after) { add_mark(edit out, after) } else { out.add("no score") }
    out.push('\n')
  }
}

fn add_mark(edit out: Text, mark: Mark) {
  if mark.is_tied { out.add("tied ") }
  out.add("{mark.rank}{ordinal_suffix(mark.rank)} with {mark.score}")
}

fn ordinal_suffix(number: Int) -> Str {
  if 11 <= number % 100 <= 13 { return "th" }
  match number % 10 {
    1 => "st"
    2 => "nd"
    3 => "rd"
    else => "th"
  }
}

test ordinal_suffix {
  1   => "st"
  4   => "th"
  11  => "th"
  13  => "th"
  22  => "nd"
  103 => "rd"
  112 => "th"
}

fn Report.add_title(self, edit out: Text, contest: Contest) {
  match contest {
    :division(division) => out.add("Division: {@entries.divisions[division].name}")
    :dual(first, second) => out.add("{@name(first)} vs. {@name(second)}")
  }
}

fn Report.add_name(self, edit out: Text, team: TeamId, width: Int) {
  out.add("  {@name(team)}")
  add_spaces(edit out, width - @name_widths[team])
}

// The displacers' places go in parentheses.
fn add_places(edit out: Text, places: [Int], scorers: Scorers) {
  out.push(' ')
  for index, place in places {
    out.push(' ')
    if index == scorers { out.push('(') }
    out.add_int(place)
  }

  if places.size > scorers { out.push(')') }
}

// `order` is sorted by rank, so any team with the same rank or score is in a neighboring row.
fn tie_note(outcome: Outcome, order: [Int], row: Size) -> Str {
  team = order[row]
  nearby = order[max(row - 1, 0)..min(row + 2, order.size)]
  if nearby.count(other => outcome.ranks[other] == outcome.ranks[team]) > 1 { return "  tied" }

  score = outcome.complete[team].score
  if nearby.count(other => outcome.complete[other].score == score) > 1 {
    "  by tie-break"
  } else {
    ""
  }
}

// Adds a gap and a number that's aligned to the right.
fn add_cell(edit out: Text, number: Int, width: Int) {
  add_spaces(edit out, 2 + width - digit_count(number))
  out.add_int(number)
}

fn add_spaces(edit out: Text, count: Int) {
  for _ in 0..count { out.push(' ') }
}

fn digit_count(number: Int) -> Int {
  var count = 1, rest = number
  while rest >= 10 { (count, rest) = (count + 1, rest / 10) }
  count
}
