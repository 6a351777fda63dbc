// Reads the finishing order, and sorts its runners into their teams.
import ./entries { BadLine, Entries }
import ./roster { RunnerId }
import ./scoring { Position, Span, TeamId, Teams }

pub type Race {
  pub readonly order: List<RunnerId>,
  pub readonly teams: Teams,  // In the same order as the entries' teams.
}

pub fn Race.position_of(self, runner: RunnerId) -> Position? { Position(try @order.find(runner)) }

// Reads one bib on each line, winner first. An entrant who isn't listed didn't finish.
pub fn parse(text: Str, entry_list: Entries) -> Race {
  var order = List<RunnerId>(), has_finished = List.filled(entry_list.roster.count(), false)
  order.reserve_exact(has_finished.size)
  each_bib(text, (line, bib) => {
    runner = entry_list.roster.find(bib)
      else fail BadLine { line, reason: "bib {bib} isn't entered" }
    if has_finished[runner] {
      fail BadLine { line, reason: "bib {bib} already finished on line {first_line(text, bib)}" }
    }

    has_finished[runner] = true
    order.push(runner)
  })

  teams = form_teams(order, entry_list)
  Race { order, teams }
}

// Visits each line that isn't blank, with its number.
inline fn each_bib<E>(text: Str, visit: fn(Int, Str) fails E) {
  var line = 0

  // A file that two programs have saved can start with two byte-order marks.
  for written in text.trim_prefix("\u{feff}").trim_prefix("\u{feff}").split('\n') {
    line += 1
    bib = entries.trim(written)
    if not bib.is_empty() { visit(line, bib) }
  }
}

fn first_line(text: Str, wanted: Str) -> Int {
  var found = Int.max_value()
  each_bib(text, (line, bib) => {
    if bib == wanted { found = min(found, line) }
  })

  found
}

// Groups the finishers by squad. Most teams are just one squad, and use its span.
fn form_teams(order: [RunnerId], entry_list: Entries) -> Teams {
  var ends = List.filled(entry_list.squads.size + 1, 0)
  for runner in order { ends[entry_list.squad_ids[runner] + 1] += 1 }
  for squad in 1..ends.size { ends[squad] += ends[squad - 1] }

  // Each squad's number in `ends` moves from its start to its end.
  var positions = List.filled(order.size, Position(0))
  for position, runner in order {
    edit end = ends[entry_list.squad_ids[runner]]
    positions[end] = Position(position)
    end += 1
  }

  var teams = Teams {
    positions,
    spans: List.filled(entry_list.teams.size, Span { start: 0, end: 0 }),
  }

  var mixed = Map<TeamId, List<Position>>(), start = 0
  for index, squad in entry_list.squads {
    span = Span { start, end: ends[index] }
    start = span.end
    for team in squad.teams {
      if teams.finishers(team).is_empty() {
        teams.spans[team] = span
      } else {
        edit finishers = mixed.get_or_insert_by(team, () => teams.finishers(team).list())
        finishers.extend(teams.positions[span.start..span.end])
      }
    }
  }

  for team, finishers in mixed {
    span = teams.store(finishers.sorted())
    teams.spans[team] = span
  }

  teams
}
