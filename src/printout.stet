// The whole output, made a page at a time, so that one page can be written while the next is made.
import ./contests { Judge }
import ./disqualification { WhatIf }
import ./entries { DivisionId, Entries, SchoolId }
import ./heats { Duals, Heats }
import ./page { Page }
import ./place_texts { PlaceTexts }
import ./race { Race }
import ./ranking { TieBreak }
import ./report { Report }
import ./scoring { Position, Rules }

// What the official has asked for.
pub data Request {
  rules: Rules,
  tie_breaks: List<TieBreak>,
  disqualified: List<Position> = [],
  tries_each: Bool = false,
}

// The next thing to print. Each is small, so that a page doesn't run far past its full size.
type Step =
  | summary
  | division(DivisionId)
  | duals(host: SchoolId, from: SchoolId)
  | changes
  | finisher(Size)
  | done

pub type Printout {
  request: read Request,
  report: Report,
  heats: (Heats, PlaceTexts)?,
  duals: Duals = Duals {},
  judge: Judge,
  what_if: WhatIf,
  step: Step = :summary,
  decisive: Size = 0,       // How many of the finishers tried so far would change a ranking.
  overflow: List<u8> = [],  // What didn't fit on the last page.
}

pub fn Printout.new(entries: Entries, race: Race, request: Request) -> Printout {
  Printout {
    request,
    report: Report(entries, race, request.rules.scorers, request.tie_breaks),
    heats: heats_for(entries, race, request.rules),
    judge: Judge(request.rules, request.tie_breaks, race.order.size),
    what_if: WhatIf(entries, race),
  }
}

fn heats_for(entries: Entries, race: Race, rules: Rules) -> (Heats, PlaceTexts)? {
  from race

  heats = try Heats.of(entries, race, rules)
  texts = PlaceTexts(rules.scorers, heats.longest)
  (heats, texts)
}

pub fn Printout.is_finished(self) -> Bool { @step is :done and @overflow.is_empty() }

// Replaces what's on the page. Every page but the last is exactly full, because a file system
// takes aligned blocks about a fifth faster.
pub fn Printout.fill(edit self, edit out: Page) {
  out.truncate(0)
  carried = min(@overflow.size, out.full_size)
  out.add(@overflow[..carried])
  @overflow.remove_range(0, carried)

  while not out.is_full() and @step is not :done { @step = @take_step(edit out) }
  if out.size > out.full_size {
    @overflow.extend(out.written()[out.full_size..])
    out.truncate(out.full_size)
  }
}

// Returns the step after this one.
fn Printout.take_step(edit self, edit out: Page) -> Step {
  match @step {
    :summary => {
      @report.add_summary(edit out, @judge)
      :division(0)
    }
    :division(division) => @add_division(edit out, division)
    :duals(host, from) => @add_duals(edit out, host, from)
    :changes => @add_changes(edit out)
    :finisher(index) => @try_finisher(edit out, index)
    :done => :done
  }
}

fn Printout.add_division(edit self, edit out: Page, division: DivisionId) -> Step {
  if division == @report.entries.divisions.size { return :duals(0, 1) }

  outcome = @judge.decide(:division(division), @report.entries, @report.race.teams)
  @report.add_outcome(edit out, :division(division), outcome)
  :division(division + 1)
}

fn Printout.add_duals(edit self, edit out: Page, host: SchoolId, from: SchoolId) -> Step {
  if host == @report.entries.schools.size { return :changes }
  if from == @report.entries.schools.size { return :duals(host + 1, host + 2) }

  if edit @heats is some((heats, texts)) {
    heats.score(host, from, edit @duals)
    @report.add_duals(edit out, texts, @duals)
    return :duals(host, from + @duals.count)
  }

  outcome = @judge.decide(:dual(host, from), @report.entries, @report.race.teams)
  @report.add_outcome(edit out, :dual(host, from), outcome)
  :duals(host, from + 1)
}

fn Printout.add_changes(edit self, edit out: Page) -> Step {
  if not @request.disqualified.is_empty() {
    @report.add_disqualified(edit out, @request.disqualified)
    start = out.size
    @what_if.each_change(@request.disqualified, edit @judge, (contest, changes) => {
      @report.add_changes(edit out, contest, changes)
    })

    if out.size == start { out.add("  No result changes.\n") }
  }

  if @request.tries_each { :finisher(0) } else { :done }
}

// Nearly every scorer's disqualification changes some score, so this shows only teams that move.
fn Printout.try_finisher(edit self, edit out: Page, index: Size) -> Step {
  if index == @report.race.order.size {
    @report.add_decisive_count(edit out, @decisive)
    return :done
  }

  disqualified = [Position(index)]
  start = out.size
  @what_if.each_change(disqualified, edit @judge, (contest, changes) => {
    moves = changes.filter(change => change.moves_team())
    if moves.is_empty() { return }
    if out.size == start { @report.add_disqualified(edit out, disqualified) }
    @report.add_changes(edit out, contest, moves)
  })

  @decisive += Int(out.size > start)
  :finisher(index + 1)
}
