// Works out everything that's to be printed, in order, a small item at a time.
import ./contests { Contest, Judge, Outcome }
import ./disqualification { Change, Removal, WhatIf }
import ./entries { DivisionId, Entries, SchoolId }
import ./heats { Duals, Heats }
import ./opponents { Opponents, Upset }
import ./race { Race }
import ./ranking { TieBreak }
import ./scoring { Position, Rules }
import ./standings { Reranker, Standings }

// What the official has asked for.
pub data Request {
  rules: Rules,
  tie_breaks: List<TieBreak>,
  disqualified: List<Position> = [],
  tries_each: Bool = false,
}

pub type Item =
  | summary
  | outcome(Contest, Outcome)
  | duals(Box<Duals>)
  | disqualified(List<Position>)
  | changes(Contest, List<Change>)
  | upsets(SchoolId, List<Upset>)
  | no_changes
  | decisive_count(Size)

// What to work out next.
type Step =
  | division(DivisionId)
  | duals(host: SchoolId, from: SchoolId)
  | changed_divisions
  | changed_duals(host: SchoolId, from: SchoolId)
  | finisher(Size)
  | done

pub type Agenda {
  entries: read Entries,
  race: read Race,
  request: read Request,
  judge: Judge,
  pub readonly heats: Heats?,
  opponents: Opponents?,
  what_if: WhatIf,
  reranker: Reranker,
  standings: List<Standings> = [],  // Each division's, if each finisher is to be tried.
  step: Step = :division(0),
  has_changes: Bool = false,
  decisive: Size = 0,  // How many of the finishers tried so far would change a ranking.
}

pub fn Agenda.new(entries: Entries, race: Race, request: Request) -> Agenda {
  opponents = if request.tries_each {
    Opponents.of(entries, race, request.rules, request.tie_breaks)
  } else {
    none
  }

  Agenda {
    entries,
    race,
    request,
    judge: Judge(request.rules, request.tie_breaks, race.order.size),
    heats: Heats.of(entries, race, request.rules),
    opponents,
    what_if: WhatIf(entries, race, request.rules, request.disqualified),
    reranker: Reranker(race.teams, request.rules, request.tie_breaks),
  }
}

pub fn Agenda.is_finished(self) -> Bool { @step is :done }

// Takes one step, which may add any number of items.
pub fn Agenda.advance(edit self, edit items: List<Item>) {
  @step = match @step {
    :division(division) => @score_division(division, edit items)
    :duals(host, from) => @score_duals(host, from, edit items)
    :changed_divisions => @change_divisions(edit items)
    :changed_duals(host, from) => @change_duals(host, from, edit items)
    :finisher(index) => @try_finisher(index, edit items)
    :done => :done
  }
}

fn Agenda.score_division(edit self, division: DivisionId, edit items: List<Item>) -> Step {
  if division == @entries.divisions.size { return :duals(0, 1) }

  outcome = @judge.decide(@race.teams, @entries.divisions[division].teams)
  if @request.tries_each {
    @standings.push(Standings(outcome, @race.teams, @request.rules.scorers))
  }

  items.push(:outcome(:division(division), outcome))
  :division(division + 1)
}

fn Agenda.score_duals(edit self, host: SchoolId, from: SchoolId, edit items: List<Item>) -> Step {
  schools = @entries.schools[..]
  if host == schools.size { return :changed_divisions }
  if from == schools.size { return :duals(host + 1, host + 2) }

  if edit @heats is some(heats) {
    var duals = Box.of(Duals {})
    heats.score(host, from, edit duals)
    next = from + duals.count
    items.push(:duals(duals))
    return :duals(host, next)
  }

  outcome = @judge.decide(@race.teams, [schools[host].team, schools[from].team])
  items.push(:outcome(:dual(host, from), outcome))
  :duals(host, from + 1)
}

fn Agenda.change_divisions(edit self, edit items: List<Item>) -> Step {
  if @request.disqualified.is_empty() { return @after_changes() }

  items.push(:disqualified(@request.disqualified))
  for index in 0..@what_if.divisions.size {
    division = @what_if.divisions[index]
    changes = @what_if.division_changes(division, edit @judge)
    @add_changes(:division(division), changes, edit items)
  }

  :changed_duals(0, 1)
}

// Tries the next of the host's meets that a weakened school is in.
fn Agenda.change_duals(edit self, host: SchoolId, from: SchoolId, edit items: List<Item>) -> Step {
  if host == @entries.schools.size {
    if not @has_changes { items.push(:no_changes) }
    return @after_changes()
  }

  guest = @what_if.next_guest(host, from) else return :changed_duals(host + 1, host + 2)
  changes = @what_if.dual_changes(host, guest, @judge)
  @add_changes(:dual(host, guest), changes, edit items)
  :changed_duals(host, guest + 1)
}

fn Agenda.add_changes(
  edit self,
  contest: Contest,
  take changes: List<Change>,
  edit items: List<Item>,
) {
  if changes.is_empty() { return }
  items.push(:changes(contest, changes))
  @has_changes = true
}

fn Agenda.after_changes(self) -> Step {
  if @request.tries_each { :finisher(0) } else { :done }
}

// Nearly every scorer's disqualification changes some score, so this shows only teams that move.
fn Agenda.try_finisher(edit self, index: Size, edit items: List<Item>) -> Step {
  if index == @race.order.size {
    items.push(:decisive_count(@decisive))
    return :done
  }

  start = items.size
  position = Position(index)
  for team in @entries.squad_of(@race.order[index]).teams {
    removal = Removal.of(team, position, @race.teams, @request.rules) else continue
    match @entries.teams[team].division {
      some(division) => {
        moves = @reranker.moves(@standings[division], removal)
        if not moves.is_empty() { items.push(:changes(:division(division), moves)) }
      }
      none => @try_duals(removal, edit items)
    }
  }

  if items.size > start {
    items.insert(start, :disqualified([position]))
    @decisive += 1
  }

  :finisher(index + 1)
}

fn Agenda.try_duals(edit self, removal: Removal, edit items: List<Item>) {
  school = @entries.teams[removal.team].school
  if @opponents is some(opponents) {
    upsets = opponents.upsets(school, removal)
    if not upsets.is_empty() { items.push(:upsets(school, upsets)) }
    return
  }

  for opponent in 0..@entries.schools.size {
    if opponent == school { continue }

    (host, guest) = (min(school, opponent), max(school, opponent))
    teams = [@entries.schools[host].team, @entries.schools[guest].team]
    left = [
      removal.finishers_after(teams[0], @race.teams),
      removal.finishers_after(teams[1], @race.teams),
    ]
    var moves = disqualification.dual_changes(teams, @race, left, @judge)
    moves.retain(change => change.moves_team())
    if not moves.is_empty() { items.push(:changes(:dual(host, guest), moves)) }
  }
}
