// Words the results. Each item adds whole lines to a page.
part advancing_lists, dual_tables, runner_tables, upset_lines

import unicode
import ./advancing { Qualifiers, Turnover }
import ./agenda { Item, Request }
import ./contests { Contest, Outcome }
import ./disqualification { Change, Mark, mark_for }
import ./dual_meet { is_short }
import ./entries { DivisionId, Entries, SchoolId }
import ./finishers { Points, RunnerRow }
import ./heats { Duals }
import ./opponents { UpsetSide, Upset, score_limit }
import ./page {
  Page, Piece, digit_count, piece, put, put_piece, put_small_number, put_word, small_limit, snippet,
  snippet_size, word,
}
import ./place_texts { PlaceTexts, few_steps, most_steps, put_places }
import ./race { Race }
import ./records { Record }
import ./roster { RunnerId }
import ./scoring { Position, Scorers, TeamId }
import ./spelling { is_tidy_ascii, printable_bib, printable_name }

pub type Report {
  entries: read Entries,
  race: read Race,
  request: read Request,
  scorers: Scorers,
  place_texts: PlaceTexts,
  name_widths: List<Size>,  // Each school's, in terminal columns.
  labels: List<Label>,
}
  claim @race.is_of(@entries) and @scorers == @request.rules.scorers

// A school's name as a snippet, with its width in terminal columns and the number of bytes that it
// has beyond those. If the name doesn't fit, that number is too large for any snippet.
data Label { start: [u8; snippet_size], width: u8, extra: u8 }

fn label_of(name: Str, width: Size) -> Label {
  if width <= name.size <= snippet_size {
    Label { start: snippet(name), width: u8(width), extra: u8(name.size - width) }
  } else {
    Label { start: snippet(""), width: 0, extra: snippet_size + 1 }
  }
}

// `longest` is the most places that any team takes in a heat.
pub fn Report.new(entries: Entries, race: Race, request: Request, longest: Size) -> Report {
  proved require race.is_of(entries)

  name_widths = entries.schools.map(school => Size(unicode.display_width(school.name)))
  labels =
    List.filled_by(name_widths.size, id => label_of(entries.schools[id].name, name_widths[id]))
  scorers = request.rules.scorers
  place_texts = PlaceTexts(scorers, longest)
  Report { entries, race, request, scorers, place_texts, name_widths, labels }
}

pub fn Report.add(self, edit out: Page, item: Item) {
  match item {
    :summary => @add_summary(edit out)
    :all_runners => @add_all_runners(edit out)
    :outcome(contest, outcome) => @add_outcome(edit out, contest, outcome)
    :runners(division, rows) => @add_runners(edit out, division, rows)
    :advancing(division, qualifiers) => @add_advancing(edit out, division, qualifiers)
    :duals(duals) => @add_duals(edit out, duals)
    :records(rows) => @add_records(edit out, rows)
    :disqualified(positions) => @add_disqualified(edit out, positions)
    :turnover(division, turnover) => @add_turnover(edit out, division, turnover)
    :changes(contest, changes) => @add_changes(edit out, contest, changes)
    :upsets(school, upsets) => @add_upsets(edit out, school, upsets)
    :no_changes => out.add("  No result changes.\n")
    :decisive_count(decisive) => @add_decisive_count(edit out, decisive)
  }
}

// Says what was read and which rules apply, so that the official can spot a wrong file or option.
fn Report.add_summary(self, edit out: Page) {
  rules = @request.rules
  unattached = @race.order.count(runner => @entries.squad_of(runner).school is none)
  in_no_division = @race.order.count(runner => @entries.squad_of(runner).has_only_school())
  is_just_duals = @entries.divisions.is_empty() and @request.quota is none
  tie_breaks = @request.tie_breaks.map(tie_break => "{tie_break.label}").join(", then ")

  out.add("Finishers: {@race.order.size} of {@entries.roster.count()} entered")
  if unattached > 0 { out.add(", including {unattached} unattached") }
  if in_no_division > 0 and not is_just_duals {
    out.add(if unattached > 0 { " and " } else { ", including " })
    out.add("{in_no_division} in no division")
  }

  out.add("\nScorers: {rules.scorers}. Displacers: {rules.displacers}. ")
  out.add("Tie-break: {if tie_breaks.is_empty() { "none" } else { tie_breaks }}.\n")
}

// Adds a contest's table: the ranked teams, best first, and then the short ones.
simd fn Report.add_outcome(self, edit out: Page, contest: Contest, outcome: Outcome) {
  out.add("\n")
  @add_title(edit out, contest)
  out.add("\n")

  var rank_width = 1, name_width = 0, score_width = 0
  for index, tally in outcome.complete {
    rank_width = max(rank_width, digit_count(outcome.ranks[index]))
    name_width = max(name_width, @name_width(tally.team))
    score_width = max(score_width, digit_count(tally.score))
  }

  for short in outcome.short { name_width = max(name_width, @name_width(short.team)) }

  order = outcome.best_first()
  for row, index in order {
    tally = outcome.complete[index]
    add_cell(edit out, outcome.ranks[index], rank_width)
    out.add("  ")
    @add_padded_name(edit out, @school_of(tally.team), name_width)
    add_cell(edit out, tally.score, score_width)
    add_places(edit out, tally.places, @scorers)
    out.add(tie_note(outcome, order, row))
    out.add("\n")
  }

  for short in outcome.short {
    out.add_spaces(1 + rank_width)
    out.add("-  ")
    @add_padded_name(edit out, @school_of(short.team), name_width)
    @add_no_score(edit out, short.finishers)
  }
}

inline fn Report.add_no_score(self, edit out: Page, finishers: Size) {
  out.add("  no score: ")
  out.add_number(finishers)
  out.add(" of ")

  // The rules may ask for more scorers than a Size can count.
  if Size.of(@scorers) is some(scorers) { out.add_number(scorers) } else { out.add("{@scorers}") }
  out.add(" finishers\n")
}

fn Report.add_records(self, edit out: Page, rows: [Record]) {
  out.add("\nDual meet records\n")

  var name_width = 0, wins_width = 0
  for row in rows {
    name_width = max(name_width, @name_widths[row.school])
    wins_width = max(wins_width, digit_count(row.wins))
  }

  for row in rows {
    out.add("  ")
    @add_padded_name(edit out, row.school, name_width)
    add_cell(edit out, row.wins, wins_width)
    out.add("-{row.losses}\n")
  }
}

// Introduces the changes that would follow if these runners were disqualified together.
fn Report.add_disqualified(self, edit out: Page, positions: [Position]) {
  out.add("\nIf ")
  for index, position in positions {
    if index > 0 { out.add(" and ") }
    @add_runner(edit out, @race.order[position])
  }

  out.add(if positions.size == 1 { " is disqualified:\n" } else { " are disqualified:\n" })
}

fn Report.add_runner(self, edit out: Page, runner: RunnerId) {
  (bib, name) = @entries.roster.bib_and_name(runner)
  add_printable(edit out, bib, printable_bib)
  start = out.size
  out.add(" ")
  add_printable(edit out, name, printable_name)
  if out.size == start + 1 { out.truncate(start) }
  out.add(" (")
  match @entries.squad_of(runner).school {
    some(school) => @add_name(edit out, school)
    none => out.add("unattached")
  }

  out.add(")")
}

fn add_printable(edit out: Page, text: [u8], printable: fn(Str) -> Text) {
  if is_tidy_ascii(text) { out.add(text) } else { out.add(printable(text.utf8_lossy())) }
}

simd fn Report.add_changes(self, edit out: Page, contest: Contest, changes: [Change]) {
  out.add("  ")
  @add_title(edit out, contest)
  if changes.any(change => change.moves_team()) {
    out.add(" (new ranking)\n")
  } else {
    out.add(" (scores only)\n")
  }

  var name_width = 0
  for change in changes { name_width = max(name_width, @name_width(change.team)) }
  for change in changes {
    if add_usual_change(edit out, @labels[@school_of(change.team)], name_width, change) { continue }

    out.add("    ")
    @add_padded_name(edit out, @school_of(change.team), name_width)
    out.add("  ")
    add_mark(edit out, change.before)
    out.add(" -> ")
    if change.after is some(after) { add_mark(edit out, after) } else { out.add("no score") }
    out.add("\n")
  }
}

fn Report.add_decisive_count(self, edit out: Page, decisive: Size) {
  out.add("\nFinishers whose disqualification would change a ranking")
  if @request.quota is not none { out.add(" or who advances") }
  out.add(": {decisive} of {@race.order.size}\n")
}

// Adds the line in one block, unless it has a tie, a long name, a large number or no new score.
inline fn add_usual_change(edit out: Page, label: Label, width: Size, change: Change) -> Bool {
  (before, some(after)) = (change.before, change.after) else return false
  if before.is_tied or after.is_tied or width + label.extra > snippet_size { return false }
  if max(max(before.score, after.score), max(before.rank, after.rank)) >= small_limit {
    return false
  }

  out.add_block((edit block) => {
    var at = put_word(edit block, 0, line_indent, 4)
    at = put(edit block, at, label.start, width + label.extra)
    at = put_mark(edit block, put_word(edit block, at, line_indent, 2), before)
    at = put_mark(edit block, put_word(edit block, at, arrow, 4), after)
    block[at] = '\n'
    at + 1
  })

  true
}

const line_indent = word("    ")
const arrow = word(" -> ")

inline fn put_mark(edit block: [u8], start: Size, mark: Mark) -> Size {
  var at = put_small_number(edit block, start, mark.rank)
  at = put_word(edit block, at, rank_endings[mark.rank % 100], 8)
  put_small_number(edit block, at, mark.score)
}

fn add_mark(edit out: Page, mark: Mark) {
  if mark.is_tied { out.add("tied ") }
  out.add_number(mark.rank)
  out.add_word(rank_endings[mark.rank % 100], 8)
  out.add_number(mark.score)
}

// What follows a rank, by its last two digits.
const rank_endings: List<u64> = List.filled_by(100, rank => word("{ordinal_suffix(rank)} with "))

fn ordinal_suffix(number: Int) -> Str {
  if 11 <= number % 100 <= 13 { return "th" }
  match number % 10 {
    1 => "st"
    2 => "nd"
    3 => "rd"
    else => "th"
  }
}

test ordinal_suffix {
  1   => "st"
  4   => "th"
  11  => "th"
  13  => "th"
  22  => "nd"
  103 => "rd"
  112 => "th"
}

inline fn Report.add_title(self, edit out: Page, contest: Contest) {
  match contest {
    :division(division) => {
      out.add("Division: ")
      out.add(@entries.divisions[division].name)
    }
    :dual(first, second) => {
      @add_name(edit out, first)
      out.add(" vs. ")
      @add_name(edit out, second)
    }
  }
}

inline fn Report.school_of(self, team: TeamId) -> SchoolId { @entries.teams[team].school }
inline fn Report.name_width(self, team: TeamId) -> Size { @name_widths[@school_of(team)] }

inline fn Report.add_name(self, edit out: Page, school: SchoolId) {
  @add_padded_name(edit out, school, @name_widths[school])
}

inline fn Report.add_padded_name(self, edit out: Page, school: SchoolId, width: Size) {
  label = @labels[school]
  size = width + label.extra
  if size <= snippet_size { return out.add_first(label.start, u8(size)) }

  out.add(@entries.schools[school].name)
  out.add_spaces(width - @name_widths[school])
}

// The displacers' places go in parentheses.
inline fn add_places(edit out: Page, places: [Int], scorers: Scorers) {
  out.add(" ")
  for index, place in places {
    if index == scorers { out.add(" (") } else { out.add(" ") }
    out.add_number(place)
  }

  if places.size > scorers { out.add(")") }
}

// `order` is sorted by rank, so any team with the same rank or score is in a neighboring row.
fn tie_note(outcome: Outcome, order: [Int], row: Size) -> Str {
  team = order[row]
  nearby = order[max(row - 1, 0)..min(row + 2, order.size)]
  if nearby.count(other => outcome.ranks[other] == outcome.ranks[team]) > 1 { return "  tied" }

  score = outcome.complete[team].score
  if nearby.count(other => outcome.complete[other].score == score) > 1 {
    "  by tie-break"
  } else {
    ""
  }
}

const spaces = snippet("")

// Adds a gap and a number that's aligned to the right.
inline fn add_cell(edit out: Page, number: Size, width: Size) {
  out.add_first(spaces, u8(2 + width - digit_count(number)))
  out.add_number(number)
}
