// The whole output, made a page at a time, so that one page can be written while the next is made.
import ./agenda { Agenda, Item, Request }
import ./entries { Entries }
import ./page { Page }
import ./race { Race }
import ./report { Report }

pub type Printout {
  agenda: Agenda,
  report: Report,
  items: List<Item> = [:summary],
  overflow: List<u8> = [],  // What didn't fit on the last page.
}

pub fn Printout.new(entries: Entries, race: Race, request: Request) -> Printout {
  agenda = Agenda(entries, race, request)
  report = Report(entries, race, request, agenda.heats?.longest else 0)
  Printout { agenda, report }
}

pub fn Printout.is_finished(self) -> Bool { @agenda.is_finished() and @overflow.is_empty() }

// Replaces what's on the page. Every page but the last is exactly full, because a file system
// takes aligned blocks about a fifth faster.
pub fn Printout.fill(edit self, edit out: Page) {
  out.truncate(0)
  carried = min(@overflow.size, out.full_size)
  out.add(@overflow[..carried])
  @overflow.remove_range(0, carried)

  while not out.is_full() and not @agenda.is_finished() {
    @agenda.advance(edit @items)
    for item in @items { @report.add(edit out, item) }
    @items.clear()
  }

  if out.size > out.full_size {
    @overflow.extend(out.written()[out.full_size..])
    out.truncate(out.full_size)
  }
}
