// Reads the finishing order, and sorts its runners into their teams.
part proofs/race

import ./bad_line { BadLine }
import ./entries { Entries }
import ./roster { Roster, RunnerId }
import ./rulebook { are_apart, is_field, is_in_order }
import ./scoring { Position, Span, TeamId, Teams }
import ./spelling
import ./times { Times }

pub type Race {
  pub readonly order: List<RunnerId>,
  pub readonly teams: Teams,  // In the same order as the entries' teams.
  pub readonly times: Times,
}
  // Nobody finishes twice.
  claim every j in 0..@order.size, i in 0..j { @order[i] != @order[j] }

pub spec fn Race.is_of(self, entry_list: Entries) -> Bool {
  are_teams_of(@teams, @order, entry_list)
}

// Each school's finishers.
pub spec fn Race.schools(self, entry_list: Entries) -> [[Position]] {
  entry_list.schools.map(school => @teams.runners(school.team))
}

spec fn are_teams_of(teams: Teams, order: [RunnerId], entry_list: Entries) -> Bool {
  order.size < 1 << 32
    and teams.are_stored()
    and teams.spans.size == entry_list.teams.size
    and every team in 0..teams.spans.size {
      is_team_of(teams.runners(team), order, entry_list, team)
    }
}

// A team has all of its own finishers and nobody else, in the order that they finished.
spec fn is_team_of(runners: [Position], order: [RunnerId], entry_list: Entries, team: Int) -> Bool {
  is_in_order(runners) and every position in 0..1 << 32 {
    runners.has(Position(position)) == runs_for(order, entry_list, position, team)
  }
}

spec fn runs_for(order: [RunnerId], entry_list: Entries, position: Int, team: Int) -> Bool {
  squads_of(order, entry_list).get(position) is some(id)
    and entry_list.squads.get(id) is some(squad)
    and any own in squad.teams { own == team }
}

spec fn squads_of(order: [RunnerId], entry_list: Entries) -> [Int] {
  order.map(runner => if entry_list.squad_ids.get(runner) is some(id) { Int(id) } else { -1 })
}

pub fn Race.position_of(self, runner: RunnerId) -> Position? { Position(try @order.find(runner)) }

// Reads one bib on each line, winner first, with or without a time. An entrant who isn't listed
// didn't finish.
pub fn parse(text: Str, entry_list: Entries) -> Race {
  claim if succeeds { result.is_of(entry_list) }

  var order = List<RunnerId>(), has_finished = List.filled(entry_list.roster.count(), false)
  order.reserve_exact(has_finished.size)
  var times = Times()
  each_line(text, (line, written) => {
    invariant every runner in order { has_finished.get(runner) == true }

    // A runner who has finished is refused below, so nobody is in the order twice.
    invariant every j in 0..order.size, i in 0..j { order[i] != order[j] }

    (bib, found, time) = split_line(written, entry_list.roster)
    runner = found else fail BadLine { line, reason: "bib {bib} isn't entered" }
    if has_finished[runner] {
      first = first_line(text, runner, entry_list.roster)
      fail BadLine { line, reason: "bib {bib} already finished on line {first}" }
    }

    if not time.is_empty() { times.add(order.size, time, line) }
    has_finished[runner] = true
    order.push(runner)
  })

  teams = form_teams(order, entry_list)
  Race { order, teams, times }
}

// Visits each line that isn't blank, with its number.
inline fn each_line<E>(text: Str, visit: fn(Int, Str) fails E) {
  var line = 0
  for written in text.split('\n') {
    line += 1
    trimmed = spelling.trim(written)
    if not trimmed.is_empty() { visit(line, trimmed) }
  }
}

// Returns a line's bib, whose that is, and its time, which may be empty. A bib can have a comma in
// it, so the whole line is tried first.
inline fn split_line(line: Str, roster: Roster) -> (Str, RunnerId?, Str) {
  from line

  if roster.find(line) is some(runner) { return (line, runner, "") }

  (before, after) = line.cut_last(',')
  bib = spelling.trim(before)
  if after is some(time) and not bib.is_empty() {
    (bib, roster.find(bib), spelling.trim(time))
  } else {
    (line, none, "")
  }
}

fn first_line(text: Str, wanted: RunnerId, roster: Roster) -> Int {
  var found = Int.max_value()
  each_line(text, (line, written) => {
    if split_line(written, roster).1 == wanted { found = min(found, line) }
  })

  found
}

// Most teams are just one squad, and use its span.
fn form_teams(order: [RunnerId], entry_list: Entries) -> Teams {
  require order.size <= Position.max_value()
  claim are_teams_of(result, order, entry_list)

  spec squads = squads_of(order, entry_list)
  (positions, ends) = group_by_squad(order, entry_list)
  var teams = Teams {
    positions,
    spans: List.filled(entry_list.teams.size, Span { start: 0, end: 0 }),
  }

  var mixed = Map<TeamId, List<Position>>(), start = 0
  spec grouped = teams.positions
  for index, squad in entry_list.squads {
    invariant start == squad_start(squads, index) and teams.positions == grouped

    span = Span { start, end: ends[index] }
    start = span.end
    proof squad_is_listed(squads, index, grouped)
    for done, team in squad.teams {
      invariant every other in 0..teams.spans.size, position in 0..1 << 32 {
        drafted(teams, mixed, other).count_of(Position(position)) == Int(
          runs_for(order, entry_list, position, other)
            and (squads[position] < index
              or (squads[position] == index and squad.teams[..done].has(other)))
        )
      }

      prove not squad.teams[..done].has(team)
      add_squad(edit teams, edit mixed, team, span)
    }
  }

  store_mixed(edit teams, mixed)

  prove every team in 0..teams.spans.size {
    is_team_of(teams.runners(team), order, entry_list, team)
  } by {
    once_each(teams.runners(team), order, entry_list, team)
  }

  teams
}

// Returns the finishers' positions a squad at a time, and where each squad's end.
fn group_by_squad(order: [RunnerId], entry_list: Entries) -> (List<Position>, List<Int>) {
  spec squads = squads_of(order, entry_list)
  claim every squad in 0..entry_list.squads.size {
    result.1.get(squad) == squad_start(squads, squad + 1)
      and holds_squad(result.0, squads, squad, order.size)
  }

  var ends = List.filled(entry_list.squads.size + 1, 0)
  for runner in order { ends[entry_list.squad_ids[runner] + 1] += 1 }

  for squad in 1..ends.size {
    invariant every other in 0..ends.size {
      ends[other]
        == if other < squad {
          squad_start(squads, other)
        } else {
          members(squads, other - 1, order.size).size
        }
    }

    ends[squad] += ends[squad - 1]
  }

  // Each squad's number in `ends` moves from its start to its end.
  var positions = List.filled(order.size, Position(0))
  for position, runner in order {
    invariant every squad in 0..ends.size {
      ends[squad] == squad_start(squads, squad) + members(squads, squad, position).size
    }

    invariant every squad in 0..ends.size { holds_squad(positions, squads, squad, position) }

    spec before = positions
    edit end = ends[entry_list.squad_ids[runner]]
    positions[end] = Position(position)
    end += 1
    prove every squad in 0..entry_list.squads.size + 1 {
      holds_squad(positions, squads, squad, position + 1)
    } by {
      add_member(before, positions, squads, squad, position)
    }
  }

  (positions, ends)
}

// A team that has several squads goes in `mixed`.
fn add_squad(edit teams: Teams, edit mixed: Map<TeamId, List<Position>>, team: TeamId, span: Span) {
  proved require is_draft(teams, mixed), span.start <= span.end <= teams.positions.size
  proved require is_in_order(teams.positions[span.start..span.end])
  claim is_draft(teams, mixed)
    and teams.positions == old teams.positions
    and teams.spans.size == old teams.spans.size
  claim drafted(teams, mixed, team)
    == drafted(old teams, old mixed, team) + teams.positions[span.start..span.end]
  claim every other in 0..teams.spans.size {
    other == team or drafted(teams, mixed, other) == drafted(old teams, old mixed, other)
  }

  if teams.finishers(team).is_empty() {
    teams.spans[team] = span
  } else {
    edit finishers = mixed.get_or_insert_by(team, () => teams.finishers(team).list())
    finishers.extend(teams.positions[span.start..span.end])
  }
}

fn store_mixed(edit teams: Teams, mixed: Map<TeamId, List<Position>>) {
  proved require is_draft(teams, mixed)
  claim teams.are_stored() and teams.spans.size == old teams.spans.size
  claim every team in 0..teams.spans.size {
    never_falls(teams.runners(team))
      and is_permutation(teams.runners(team), drafted(old teams, mixed, team))
  }

  for team, finishers in mixed {
    invariant teams.are_stored() and teams.spans.size == old teams.spans.size

    spec before = teams
    sorted = finishers.sorted()
    span = teams.store(sorted)
    teams.spans[team] = span
    prove teams.runners(team) == sorted
    prove every other in 0..teams.spans.size {
      other == team or teams.runners(other) == before.runners(other)
    }
  }
}
