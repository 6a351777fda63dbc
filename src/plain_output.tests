// The plain way to make the output, which the tests compare the program's with. It tallies and
// ranks every contest from scratch, and does so twice to see what a disqualification changes.
import unicode
import ./advancing { Quota }
import ./agenda { Request }
import ./plain_input { DivisionId, Entries, Finishers, Race, Runner }
import ./ranking { TieBreak }
import ./scoring { Position, Rules, Scorer, Scorers, ShortTeam, Tally, TeamId, Teams }

pub fn print(entries_text: Str, finish_text: Str, request: Request) -> Text {
  entries = plain_input.parse_entries(entries_text)
  race = plain_input.parse_race(finish_text, entries)
  report = Report(entries, race, request.rules.scorers)
  var judge = Judge(request.rules, request.tie_breaks, race.order.size), out = ""
  print_results(report, edit judge, request, text => out.add(text))
  if request.lists_records { report.add_records(edit out, edit judge) }
  if not request.disqualified.is_empty() {
    print_changes(report, edit judge, request, text => out.add(text))
  }

  if request.tries_each {
    print_decisive_runners(report, edit judge, request.quota, text => out.add(text))
  }

  out
}

fn print_results(report: Report, edit judge: Judge, request: Request, emit: fn(Str)) {
  var out = ""
  report.add_summary(edit out, judge, request.quota)
  if request.lists_runners { report.add_all_runners(edit out) }
  emit(out)
  each_contest(report.entries, contest => {
    out.clear()
    outcome = judge.decide(contest, report.entries, report.race.teams)
    report.add_outcome(edit out, contest, outcome)
    if contest is :division(division) {
      if request.lists_runners { report.add_runners(edit out, division, outcome) }
      if request.quota is some(quota) {
        qualifiers = report.qualifiers(division, outcome, report.race.teams, quota)
        report.add_advancing(edit out, division, qualifiers)
      }
    }

    emit(out)
  })
}

fn print_changes(report: Report, edit judge: Judge, request: Request, emit: fn(Str)) {
  disqualified = request.disqualified[..]
  turnovers = report.turnovers(edit judge, request.quota, disqualified)
  var what_if = WhatIf(report.entries, report.race), out = "", has_changes = turnovers != ""
  report.add_disqualified(edit out, disqualified)
  out.add(turnovers)
  emit(out)
  what_if.each_change(disqualified, edit judge, (contest, changes) => {
    has_changes = true
    out.clear()
    report.add_changes(edit out, contest, changes)
    emit(out)
  })

  if not has_changes { emit("  No result changes.\n") }
}

// Nearly every scorer's disqualification changes some score, so this shows only teams that move.
fn print_decisive_runners(report: Report, edit judge: Judge, quota: Quota?, emit: fn(Str)) {
  var what_if = WhatIf(report.entries, report.race), out = "", decisive = 0
  for index in 0..report.race.order.size {
    disqualified = [Position(index)]
    out.clear()
    turnovers = report.turnovers(edit judge, quota, disqualified)
    if turnovers != "" { report.add_disqualified(edit out, disqualified) }
    out.add(turnovers)
    what_if.each_change(disqualified, edit judge, (contest, changes) => {
      moves = changes.filter(change => change.moves_team())
      if moves.is_empty() { return }
      if out.is_empty() { report.add_disqualified(edit out, disqualified) }
      report.add_changes(edit out, contest, moves)
    })

    decisive += Int(not out.is_empty())
    emit(out)
  }

  what = if quota is none { "a ranking" } else { "a ranking or who advances" }
  emit(
    "\nFinishers whose disqualification would change {what}: {decisive} of {report.race.order.size}\n"
  )
}

type Contest = division(DivisionId) | dual(TeamId, TeamId)

// Visits every division, and then every pair of schools.
fn each_contest<E>(entries: Entries, visit: fn(Contest) fails E) {
  for division in 0..entries.divisions.size { visit(:division(division)) }
  for index, first in entries.schools {
    for second in entries.schools[index + 1..] { visit(:dual(first, second)) }
  }
}

// Visits just the contests that any of `teams` is in, in the order of `each_contest`.
fn each_contest_of<E>(entries: Entries, teams: [TeamId], visit: fn(Contest) fails E) {
  var divisions = teams.filter_map(team => entries.teams[team].division).sorted()
  divisions.dedup()
  for division in divisions { visit(:division(division)) }

  // The entries list their schools in order of id.
  schools = teams.filter(team => entries.teams[team].division is none).sorted()
  if schools.is_empty() { return }
  for first in entries.schools {
    opponents = if schools.has(first) { entries.schools[..] } else { schools[..] }
    for second in opponents {
      if first < second { visit(:dual(first, second)) }
    }
  }
}

// Teams are in the order of the entries, and `ranks[i]` belongs to `complete[i]`.
data Outcome { complete: List<Tally>, ranks: List<Int>, short: List<ShortTeam> }
  where ranks.size == complete.size

// Applies one meet's local rules.
type Judge { scorer: Scorer, tie_breaks: List<TieBreak> }

fn Judge.new(rules: Rules, tie_breaks: [TieBreak], race_size: Size) -> Judge {
  Judge { scorer: Scorer(rules, race_size), tie_breaks }
}

fn Judge.decide(edit self, contest: Contest, entries: Entries, teams: [Finishers]) -> Outcome {
  entrants: List<TeamId> = match contest {
    :division(division) => entries.divisions[division].teams
    :dual(first, second) => [first, second]
  }

  lists = entrants.map(team => teams[team][..])
  var tallies = @scorer.tally(Teams.of(lists), List.filled_by(lists.size, index => TeamId(index)))
  for edit tally in tallies.complete { tally.team = entrants[tally.team] }
  for edit short in tallies.short { short.team = entrants[short.team] }

  ranks = ranking.rank(tallies.complete, @scorer.rules.scorers, @tie_breaks)
  Outcome { complete: take tallies.complete, ranks, short: take tallies.short }
}

data Mark { rank: Int, is_tied: Bool, score: Int }

// `after` is none if the team would have too few finishers.
data Change { team: TeamId, before: Mark, after: Mark? }

// Whether more than the team's score changes.
fn Change.moves_team(self) -> Bool {
  after = @after else return true
  after.rank != @before.rank or after.is_tied != @before.is_tied
}

type WhatIf {
  entries: read Entries,
  race: read Race,
  teams: List<Finishers>,       // A working copy of the race's teams.
  weakened: List<TeamId> = [],  // Those that differ from the race's.
}

fn WhatIf.new(entries: Entries, race: Race) -> WhatIf {
  WhatIf { entries, race, teams: race.teams }
}

// Visits each contest in which a rank or a score would change without these runners.
fn WhatIf.each_change<E>(
  edit self,
  disqualified: [Position],
  edit judge: Judge,
  visit: fn(Contest, [Change]) fails E,
) {
  @remove_runners(disqualified, judge.scorer.rules)
  each_contest_of(@entries, @weakened, contest => {
    before = judge.decide(contest, @entries, @race.teams)
    changes = compare(before, judge.decide(contest, @entries, @teams))
    if not changes.is_empty() { visit(contest, changes) }
  })
}

// Undoes the last disqualification, and applies this one. The other runners keep their positions,
// since the gaps are squeezed out with everyone else who doesn't count.
fn WhatIf.remove_runners(edit self, disqualified: [Position], rules: Rules) {
  for team in @weakened { @teams[team] = @race.teams[team] }
  @weakened.clear()

  // A team that keeps all of its deciders can't change a result, so it's left alone.
  for position in disqualified {
    for team in @entries.runners[@race.order[position]].teams {
      if rules.deciders(@race.teams[team]).has(position) { @weakened.push_unique(team) }
    }
  }

  for team in @weakened {
    @teams[team].retain(position => not disqualified.has(position))
  }
}

// Lists the teams whose results differ, in their order before the disqualification.
fn compare(before: Outcome, after: Outcome) -> List<Change> {
  (old_marks, new_marks) = (marks(before), marks(after))

  // Losing a runner can't complete a team, so `after` has some of `before`'s teams, in the same
  // order.
  var changes = List<Change>(), next = 0
  for index, tally in before.complete {
    var change = Change { team: tally.team, before: old_marks[index], after: none }
    if next < after.complete.size and after.complete[next].team == tally.team {
      change.after = new_marks[next]
      next += 1
    }

    if change.after != change.before { changes.push(change) }
  }

  changes.sort_by(change => change.before.rank)
  changes
}

fn marks(outcome: Outcome) -> List<Mark> {
  var holders = List.filled(outcome.ranks.size + 1, 0)
  for rank in outcome.ranks { holders[rank] += 1 }

  List.filled_by(outcome.ranks.size, index => {
    rank = outcome.ranks[index]
    Mark { rank, is_tied: holders[rank] > 1, score: outcome.complete[index].score }
  })
}

type Report {
  entries: read Entries,
  race: read Race,
  scorers: Scorers,
  name_widths: List<Int>,  // Each team's, in terminal columns.
}

fn Report.new(entries: Entries, race: Race, scorers: Scorers) -> Report {
  name_widths = entries.teams.map(team => unicode.display_width(team.school))
  Report { entries, race, scorers, name_widths }
}

// Says what was read and which rules apply, so that the official can spot a wrong file or option.
fn Report.add_summary(self, edit out: Text, judge: Judge, quota: Quota?) {
  rules = judge.scorer.rules
  unattached = @race.order.count(runner => @entries.runners[runner].school is none)
  in_no_division = @race.order.count(id => {
    runner = @entries.runners[id]
    runner.school is not none and runner.teams.all(team => @entries.teams[team].division is none)
  })

  var counts = List<Text>()
  if unattached > 0 { counts.push("{unattached} unattached") }
  if in_no_division > 0 and not (@entries.divisions.is_empty() and quota is none) {
    counts.push("{in_no_division} in no division")
  }

  tie_breaks = judge.tie_breaks.map(tie_break => "{tie_break.label}").join(", then ")

  out.add("Finishers: {@race.order.size} of {@entries.runners.size} entered")
  if not counts.is_empty() { out.add(", including {counts.join(" and ")}") }
  out.add("\nScorers: {rules.scorers}. Displacers: {rules.displacers}. ")
  out.add("Tie-break: {if tie_breaks.is_empty() { "none" } else { tie_breaks }}.\n")
}

// Adds a contest's table: the ranked teams, best first, and then the short ones.
fn Report.add_outcome(self, edit out: Text, contest: Contest, outcome: Outcome) {
  out.push('\n')
  @add_title(edit out, contest)
  out.push('\n')

  var rank_width = 1, name_width = 0, score_width = 0
  for index, tally in outcome.complete {
    rank_width = max(rank_width, digit_count(outcome.ranks[index]))
    name_width = max(name_width, @name_widths[tally.team])
    score_width = max(score_width, digit_count(tally.score))
  }

  for short in outcome.short { name_width = max(name_width, @name_widths[short.team]) }

  var order = List.filled_by(outcome.ranks.size, index => index)
  order.sort_by(index => outcome.ranks[index])
  for row, index in order {
    tally = outcome.complete[index]
    add_cell(edit out, outcome.ranks[index], rank_width)
    @add_name(edit out, tally.team, name_width)
    add_cell(edit out, tally.score, score_width)
    add_places(edit out, tally.places, @scorers)
    out.add(tie_note(outcome, order, row))
    out.push('\n')
  }

  for short in outcome.short {
    add_spaces(edit out, 1 + rank_width)
    out.push('-')
    @add_name(edit out, short.team, name_width)
    out.add("  no score: {short.finishers} of {@scorers} finishers\n")
  }
}

// Decides every dual meet again.
fn Report.add_records(self, edit out: Text, edit judge: Judge) {
  var wins = List.filled(@entries.teams.size, 0), losses = List.filled(@entries.teams.size, 0)
  each_contest(@entries, contest => {
    :dual(first, second) = contest else return
    outcome = judge.decide(contest, @entries, @race.teams)
    if outcome.ranks.count(rank => rank == 1) != 1 { return }
    winner = outcome.complete[outcome.ranks.find(1) else panic("one team is first")].team
    wins[winner] += 1
    losses[if winner == first { second } else { first }] += 1
  })

  name_width = @entries.schools.map(team => @name_widths[team]).max() else 0
  wins_width = digit_count(wins.max() else 0)
  out.add("\nDual meet records\n")
  for team in @entries.schools.sorted_by(team => (-wins[team], losses[team])) {
    @add_name(edit out, team, name_width)
    add_cell(edit out, wins[team], wins_width)
    out.add("-{losses[team]}\n")
  }
}

fn Report.add_all_runners(self, edit out: Text) {
  var rows = List<List<Text>>()
  for position, runner in @race.order {
    rows.push([
      "{position + 1}",
      @race.times[position] else "-",
      describe(@entries.runners[runner]),
    ])
  }

  for id, runner in @entries.runners {
    if not @race.order.has(id) { rows.push(["-", "-", describe(runner)]) }
  }

  @add_table(edit out, "All runners", ["Place", "Time", "Runner"], rows)
}

fn Report.add_runners(self, edit out: Text, division: DivisionId, outcome: Outcome) {
  var rows = List<List<Text>>()
  for position, id in @race.order {
    runner = @entries.runners[id]
    team = runner.teams.first_where(team => @entries.teams[team].division == division) else continue
    nth = @race.teams[team].count(other => other < position)
    var points = "-"
    for tally in outcome.complete {
      if tally.team == team and tally.places.get(nth) is some(place) {
        points = if nth < @scorers { "{place}" } else { "({place})" }
      }
    }

    rows.push(["{rows.size + 1}", points, @race.times[position] else "-", describe(runner)])
  }

  title = "Runners: {@entries.divisions[division].name}"
  @add_table(edit out, title, ["Place", "Points", "Time", "Runner"], rows)
}

fn Report.add_table(self, edit out: Text, title: Str, headings: List<Text>, rows: [List<Text>]) {
  out.add("\n{title}\n")
  lines = [headings][..] + rows
  has_times = @race.times.any(time => time is not none)
  widths =
    List.filled_by(headings.size, column => lines.map(line => line[column].size).max() else 0)
  for line in lines {
    for column, heading in headings {
      if heading == "Time" and not has_times { continue }
      out.add("  {line[column].pad_start(if heading == "Runner" { 0 } else { widths[column] })}")
    }

    out.push('\n')
  }
}

data Qualifiers { teams: List<Text>, individuals: List<Text> }

fn Report.qualifiers(
  self,
  division: DivisionId,
  outcome: Outcome,
  teams: [Finishers],
  quota: Quota,
) -> Qualifiers {
  going = List
    .filled_by(outcome.ranks.size, index => index)
    .filter(index => outcome.ranks[index] <= quota.teams)
    .sorted_by(index => outcome.ranks[index])
    .map(index => outcome.complete[index].team)
  home = @entries.divisions[division].teams.filter(team => not going.has(team))
  others = home.flat_map(team => teams[team]).sorted()
  Qualifiers {
    teams: going.map(team => @entries.teams[team].school),
    individuals: others[..min(others.size, quota.runners)].map(
      position => describe(@entries.runners[@race.order[position]])
    ),
  }
}

fn Report.add_advancing(self, edit out: Text, division: DivisionId, qualifiers: Qualifiers) {
  out.add("\nAdvancing: {@entries.divisions[division].name}\n")
  for name in qualifiers.teams { out.add("  Team: {name}\n") }
  for name in qualifiers.individuals { out.add("  Individual: {name}\n") }
  if qualifiers.teams.is_empty() and qualifiers.individuals.is_empty() { out.add("  Nobody.\n") }
}

// Decides every division's list again without these runners.
fn Report.turnovers(self, edit judge: Judge, wanted: Quota?, disqualified: [Position]) -> Text {
  quota = wanted else return ""
  left = @race.teams.map(team => team.filter(position => not disqualified.has(position)))
  var out = ""
  for id, division in @entries.divisions {
    before = @qualifiers(id, judge.decide(:division(id), @entries, @race.teams), @race.teams, quota)
    after = @qualifiers(id, judge.decide(:division(id), @entries, left), left, quota)
    lines = missing("Team out", before.teams, after.teams)
      + missing("Team in", after.teams, before.teams)
      + missing("Individual out", before.individuals, after.individuals)
      + missing("Individual in", after.individuals, before.individuals)
    if lines != "" { out.add("  Advancing: {division.name}\n{lines}") }
  }

  out
}

fn missing(kind: Str, names: [Text], others: [Text]) -> Text {
  names.filter(name => not others.has(name)).map(name => "    {kind}: {name}\n").join("")
}

// Introduces the changes that would follow if these runners were disqualified together.
fn Report.add_disqualified(self, edit out: Text, positions: [Position]) {
  names = positions.map(position => describe(@entries.runners[@race.order[position]]))
  out.add("\nIf {names.join(" and ")} {if names.size == 1 { "is" } else { "are" }} disqualified:\n")
}

fn describe(runner: Runner) -> Text {
  name = if runner.name.is_empty() { "" } else { " {runner.name}" }
  "{runner.bib}{name} ({runner.school else "unattached"})"
}

fn Report.add_changes(self, edit out: Text, contest: Contest, changes: [Change]) {
  out.add("  ")
  @add_title(edit out, contest)
  out.add(
    if changes.any(change => change.moves_team()) { " (new ranking)\n" } else { " (scores only)\n" }
  )

  var name_width = 0
  for change in changes { name_width = max(name_width, @name_widths[change.team]) }
  for change in changes {
    out.add("  ")
    @add_name(edit out, change.team, name_width)
    out.add("  ")
    add_mark(edit out, change.before)
    out.add(" -> ")
    if change.after is some(after) { add_mark(edit out, after) } else { out.add("no score") }
    out.push('\n')
  }
}

fn add_mark(edit out: Text, mark: Mark) {
  if mark.is_tied { out.add("tied ") }
  out.add("{mark.rank}{ordinal_suffix(mark.rank)} with {mark.score}")
}

fn ordinal_suffix(number: Int) -> Str {
  if 11 <= number % 100 <= 13 { return "th" }
  match number % 10 {
    1 => "st"
    2 => "nd"
    3 => "rd"
    else => "th"
  }
}

fn Report.add_title(self, edit out: Text, contest: Contest) {
  match contest {
    :division(division) => out.add("Division: {@entries.divisions[division].name}")
    :dual(first, second) =>
      out.add("{@entries.teams[first].school} vs. {@entries.teams[second].school}")
  }
}

fn Report.add_name(self, edit out: Text, team: TeamId, width: Int) {
  out.add("  {@entries.teams[team].school}")
  add_spaces(edit out, width - @name_widths[team])
}

// The displacers' places go in parentheses.
fn add_places(edit out: Text, places: [Int], scorers: Scorers) {
  out.push(' ')
  for index, place in places {
    out.push(' ')
    if index == scorers { out.push('(') }
    out.add_int(place)
  }

  if places.size > scorers { out.push(')') }
}

// `order` is sorted by rank, so any team with the same rank or score is in a neighboring row.
fn tie_note(outcome: Outcome, order: [Int], row: Size) -> Str {
  team = order[row]
  nearby = order[max(row - 1, 0)..min(row + 2, order.size)]
  if nearby.count(other => outcome.ranks[other] == outcome.ranks[team]) > 1 { return "  tied" }

  score = outcome.complete[team].score
  if nearby.count(other => outcome.complete[other].score == score) > 1 {
    "  by tie-break"
  } else {
    ""
  }
}

// Adds a gap and a number that's aligned to the right.
fn add_cell(edit out: Text, number: Int, width: Int) {
  add_spaces(edit out, 2 + width - digit_count(number))
  out.add_int(number)
}

fn add_spaces(edit out: Text, count: Int) {
  for _ in 0..count { out.push(' ') }
}

fn digit_count(number: Int) -> Int {
  var count = 1, rest = number
  while rest >= 10 { (count, rest) = (count + 1, rest / 10) }
  count
}
