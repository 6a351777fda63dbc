// Reads the finishing order, and sorts its runners into their teams.
import unicode
import ./entries { BadLine, Entries, RunnerId }
import ./scoring { Finishers, Position }

pub type Race {
  pub readonly order: List<RunnerId>,
  pub readonly teams: List<Finishers>,  // In the same order as the entries' teams.
}

pub fn Race.position_of(self, runner: RunnerId) -> Position? { Position(try @order.find(runner)) }

// Reads one bib on each line, winner first. An entrant who isn't listed didn't finish.
pub fn parse(text: Str, entries: Entries) -> Race {
  var race = Race { order: [], teams: List.filled(entries.teams.size, Finishers()) }
  var finish_lines = Map<RunnerId, Int>()
  for index, written in text.trim_prefix("\u{feff}").lines() {
    line = index + 1
    bib = unicode.trim(written)
    if bib.is_empty() { continue }

    runner = entries.find_bib(bib) else fail BadLine { line, reason: "bib {bib} isn't entered" }
    first_line = finish_lines.get_or_insert(runner, line)
    if first_line != line {
      fail BadLine { line, reason: "bib {bib} already finished on line {first_line}" }
    }

    for team in entries.runners[runner].teams { race.teams[team].push(Position(race.order.size)) }
    race.order.push(runner)
  }

  race
}
