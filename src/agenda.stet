// Works out everything that's to be printed, in order, a small item at a time.
part scan

import ./advancing { Qualifiers, Quota, Selection, Turnover }
import ./contests { Contest, Judge, Outcome }
import ./disqualification { Change, Removal, WhatIf, are_moves, shown }
import ./entries { DivisionId, Entries, SchoolId, has_no_repeats }
import ./finishers { RunnerRow }
import ./heats { Duals, Heats }
import ./opponents { Opponents, Upset }
import ./race { Race }
import ./ranking { TieBreak }
import ./records { Record, Records }
import ./rulebook { is_field, results_in }
import ./scoring { Position, Rules, TeamId }
import ./standings { Reranker, Standings }

// What the official has asked for.
pub data Request {
  rules: Rules,
  tie_breaks: List<TieBreak>,
  disqualified: List<Position> = [],
  tries_each: Bool = false,
  lists_runners: Bool = false,
  quota: Quota? = none,
  lists_records: Bool = false,
}

pub type Item =
  | summary
  | all_runners
  | outcome(Contest, Box<Outcome>)
  | runners(DivisionId, List<RunnerRow>)
  | advancing(DivisionId, Qualifiers)
  | duals(Box<Duals>)
  | records(List<Record>)
  | disqualified(List<Position>)
  | turnover(DivisionId, Box<Turnover>)
  | changes(Contest, List<Change>)
  | upsets(SchoolId, List<Upset>)
  | no_changes
  | decisive_count(Size)

// Guesses how many bytes of text an item makes.
pub fn Item.rough_size(self) -> Int {
  match self {
    :outcome(_, outcome) => 32 + 56 * (outcome.complete.size + outcome.short.size)
    :runners(_, rows) => 48 + 64 * rows.size
    :advancing(_, qualifiers) => 32 + 40 * qualifiers.size()
    :duals(duals) => 128 * duals.count
    :records(rows) => 20 + 32 * rows.size
    :turnover(_, turnover) => 24 + 48 * turnover.size()
    :changes(_, changes) => 40 + 48 * changes.size
    :upsets(_, upsets) => 120 * upsets.size
    :summary | :disqualified(_) | :no_changes | :decisive_count(_) => 48

    // This is long, but it's worded before any later item is worked out, so nothing goes by it.
    :all_runners => 48
  }
}

// Moves the items out in order. The list keeps its memory, so that it needn't grow again.
pub inline fn drain(edit items: List<Item>, keep: fn(take Item)) {
  items.reverse()
  while items.pop() is some(item) { keep(item) }
}

// What to work out next.
type Step =
  | all_runners
  | division(DivisionId)
  | duals(host: SchoolId, from: SchoolId)
  | records
  | changed_divisions
  | changed_duals(host: SchoolId, from: SchoolId)
  | finisher(Size)
  | done

pub type Agenda {
  entries: read Entries,
  race: read Race,
  request: read Request,
  judge: Judge,
  pub readonly heats: Heats?,
  records: Records?,
  selections: List<Selection> = [],  // Each division's, if there's a quota.
  what_if: WhatIf,
  scan: Scan?,
  step: Step = :all_runners,
  has_changes: Bool = false,
}
  claim @race.is_of(@entries)
  claim @judge.scorer.rules == @request.rules and @judge.tie_breaks == @request.tie_breaks
  claim @what_if.is_for(@entries, @race) and @what_if.rules == @request.rules
  claim @what_if.gone == @request.disqualified
  claim if @heats is some(heats) {
    heats.schools == @race.schools(@entries) and heats.rules == @request.rules
  }
  claim if @records is some(records) {
    identical(records.entries, @entries)
      and identical(records.race, @race)
      and records.rules == @request.rules
      and records.tie_breaks == @request.tie_breaks
  }
  claim if @scan is some(scan) {
    identical(scan.baseline.race, @race) and scan.baseline.request == @request
  }
  claim if @step is :duals(host, from) { host < from }

pub fn Agenda.new(entries: Entries, race: Race, request: Request) -> Agenda {
  proved require race.is_of(entries)

  Agenda {
    entries,
    race,
    request,
    judge: Judge(request.rules, request.tie_breaks, race.order.size),
    heats: Heats.of(entries, race, request.rules),
    records: if request.lists_records {
      Records(entries, race, request.rules, request.tie_breaks)
    } else {
      none
    },
    what_if: WhatIf(entries, race, request.rules, request.disqualified),
    scan: if request.tries_each { Scan(entries, race, request) } else { none },
  }
}

pub fn Agenda.is_finished(self) -> Bool { @step is :done }

// Adds the next items, which make roughly `wanted` bytes unless they're the last.
pub fn Agenda.add_next(edit self, wanted: Int, is_parallel: Bool, edit items: List<Item>) {
  var left = wanted
  while left > 0 and not @is_finished() {
    start = items.size
    @step = match @step {
      :all_runners => @list_all_runners(edit items)
      :division(division) => @score_division(division, edit items)
      :duals(host, from) => @score_duals(host, from, edit items)
      :records => @list_records(edit items)
      :changed_divisions => @change_divisions(edit items)
      :changed_duals(host, from) => @change_duals(host, from, edit items)
      :finisher(first) => @try_finishers(first, left, is_parallel, edit items)
      :done => :done
    }

    left -= items[start..].sum(item => item.rough_size())

    // A few more finishers aren't worth another parallel loop.
    if @step is :finisher(_) and items.size > start { break }
  }
}

fn Agenda.list_all_runners(self, edit items: List<Item>) -> Step {
  if @request.lists_runners { items.push(:all_runners) }
  :division(0)
}

fn Agenda.score_division(edit self, division: DivisionId, edit items: List<Item>) -> Step {
  claim if division < @entries.divisions.size {
    items.get((old items).size) is some(:outcome(contest, outcome))
      and contest == :division(division)
      and outcome.is_of(
        @race.teams,
        @entries.divisions[division].teams,
        @request.rules,
        @request.tie_breaks,
      )
  }

  if division == @entries.divisions.size { return :duals(0, 1) }

  entrants = @entries.divisions[division].teams[..]
  proof race.division_is_field(@race, @entries, division)
  outcome = @judge.decide(@race.teams, entrants)
  if edit @scan is some(scan) { scan.baseline.add_division(outcome, entrants) }

  runners = @list_runners(division, outcome)
  advancing = @pick_advancing(division, outcome)
  items.push(:outcome(:division(division), Box.of(outcome)))
  if take runners is some(item) { items.push(item) }
  if take advancing is some(item) { items.push(item) }
  :division(division + 1)
}

fn Agenda.list_runners(self, division: DivisionId, outcome: Outcome) -> Item? {
  if not @request.lists_runners { return none }

  entrants = @entries.divisions[division].teams[..]
  :runners(division, finishers.rows(outcome, entrants, @race.teams, @request.rules.scorers))
}

// The selection is kept, since a disqualification starts from it.
fn Agenda.pick_advancing(edit self, division: DivisionId, outcome: Outcome) -> Item? {
  proved require division < @entries.divisions.size
  proved require outcome.is_of(
    @race.teams,
    @entries.divisions[division].teams,
    @request.rules,
    @request.tie_breaks,
  )

  quota = try @request.quota
  proof race.division_is_field(@race, @entries, division)
  selection = Selection(
    outcome,
    @race.teams,
    @entries.divisions[division].teams,
    quota,
    proof_only(@request.rules),
    proof_only(@request.tie_breaks),
  )
  qualifiers = selection.qualifiers()
  @selections.push(selection)
  :advancing(division, qualifiers)
}

fn Agenda.score_duals(edit self, host: SchoolId, from: SchoolId, edit items: List<Item>) -> Step {
  spec field = (old @race).schools(old @entries)
  proved require host < from
  claim if from < field.size {
    match items.last() {
      some(:duals(duals)) => duals.host == host
        and duals.first_guest == from
        and result == :duals(host, from + duals.count)
        and every index in 0..duals.count { duals.has_dual(index, field, @request.rules) }
      some(:outcome(contest, outcome)) => contest == :dual(host, from)
        and result == :duals(host, from + 1)
        and outcome.is_of(
          @race.teams,
          [@entries.schools[host].team, @entries.schools[from].team],
          @request.rules,
          @request.tie_breaks,
        )
      else => false
    }
  }

  schools = @entries.schools[..]
  if host == schools.size { return :records }
  if from == schools.size { return :duals(host + 1, host + 2) }

  if edit @heats is some(heats) {
    var duals = Box.of(Duals {})
    heats.score(host, from, edit duals)
    if edit @records is some(records) { records.add_duals(duals) }
    next = from + duals.count
    items.push(:duals(duals))
    return :duals(host, next)
  }

  entrants = [schools[host].team, schools[from].team]
  proof race.dual_is_field(@race, @entries, host, from)
  outcome = @judge.decide(@race.teams, entrants)
  if edit @records is some(records) { records.add_outcome(host, from, outcome) }
  items.push(:outcome(:dual(host, from), Box.of(outcome)))
  :duals(host, from + 1)
}

fn Agenda.list_records(self, edit items: List<Item>) -> Step {
  if @records is some(records) { items.push(:records(records.best_first())) }
  :changed_divisions
}

fn Agenda.change_divisions(edit self, edit items: List<Item>) -> Step {
  if @request.disqualified.is_empty() { return @after_changes() }

  // No team's result changes in any other division.
  var changed = Map<DivisionId, List<Change>>()
  for index in 0..@what_if.divisions.size {
    division = @what_if.divisions[index]
    changed[division] = @what_if.division_changes(division, edit @judge)
  }

  items.push(:disqualified(@request.disqualified))

  // Any division's list may change, since an individual needn't count for a team.
  for division, selection in @selections {
    changes: [Change] = if changed.get(division) is some(own) { own[..] } else { [] }
    turnover = selection.turnover(changes, @request.disqualified)
    if turnover.size() == 0 { continue }
    items.push(:turnover(division, Box.of(turnover)))
    @has_changes = true
  }

  for division, changes in take changed { @add_changes(:division(division), changes, edit items) }
  :changed_duals(0, 1)
}

// Tries the next of the host's meets that a weakened school is in.
fn Agenda.change_duals(edit self, host: SchoolId, from: SchoolId, edit items: List<Item>) -> Step {
  if host == @entries.schools.size {
    if not @has_changes { items.push(:no_changes) }
    return @after_changes()
  }

  guest = @what_if.next_guest(host, from) else return :changed_duals(host + 1, host + 2)
  changes = @what_if.dual_changes(host, guest, @request.rules, @request.tie_breaks)
  @add_changes(:dual(host, guest), changes, edit items)
  :changed_duals(host, guest + 1)
}

fn Agenda.add_changes(
  edit self,
  contest: Contest,
  take changes: List<Change>,
  edit items: List<Item>,
) {
  if changes.is_empty() { return }
  items.push(:changes(contest, changes))
  @has_changes = true
}

fn Agenda.after_changes(self) -> Step {
  if @request.tries_each { :finisher(0) } else { :done }
}

fn Agenda.try_finishers(
  edit self,
  first: Size,
  wanted: Int,
  is_parallel: Bool,
  edit items: List<Item>,
) -> Step {
  edit scan = @scan else panic("only --dq-each tries the finishers")
  if first == @race.order.size {
    items.push(:decisive_count(scan.decisive))
    return :done
  }

  :finisher(scan.try_batch(@selections, first, wanted, is_parallel, edit items))
}
