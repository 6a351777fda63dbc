// The whole output, made a page at a time, so that one page can be written while the next is made.
// While a page is worded, other threads work out the items for later ones.
import parallel
import ./agenda { Agenda, Item, Request, drain }
import ./entries { Entries }
import ./page { Page }
import ./race { Race }
import ./report { Report }

pub type Printout {
  agenda: Agenda,
  report: Report,
  fresh: List<Item> = [:summary],  // What the agenda adds to, while `ready` is being worded.
  ready: Deque<Item> = Deque(),
  ready_bytes: Int = 0,     // Roughly how much text those make.
  overflow: List<u8> = [],  // What didn't fit on the last page.
  is_first_page: Bool = true,
}

pub fn Printout.new(entries: Entries, race: Race, request: Request) -> Printout {
  proved require race.is_of(entries)

  agenda = Agenda(entries, race, request)
  report = Report(entries, race, request, agenda.heats?.longest else 0)
  Printout { agenda, report }
}

pub fn Printout.is_finished(self) -> Bool { not @has_items() and @overflow.is_empty() }

fn Printout.has_items(self) -> Bool { not @agenda.is_finished() or not @ready.is_empty() }

// Replaces what's on the page. Every page but the last is exactly full, because a file system
// takes aligned blocks about a fifth faster.
pub fn Printout.fill(edit self, edit out: Page) {
  out.truncate(0)
  carried = min(@overflow.size, out.full_size)
  out.add(@overflow[..carried])
  @overflow.remove_range(0, carried)

  while not out.is_full() and @has_items() {
    if @is_first_page { @work_alone(edit out) } else { @work_together(edit out) }
  }

  @is_first_page = false
  if out.size > out.full_size {
    @overflow.extend(out.written()[out.full_size..])
    out.truncate(out.full_size)
  }
}

// A small meet fits on one page, and isn't worth starting threads for.
fn Printout.work_alone(edit self, edit out: Page) {
  @agenda.add_next(1, is_parallel: false, edit @fresh)
  @queue_fresh()
  @ready_bytes -= add_ready(@report, edit @ready, edit out)
}

fn Printout.work_together(edit self, edit out: Page) {
  // That's enough for this page and the next, with a little to spare.
  wanted = out.full_size * 17 / 8 + 1 - @ready_bytes
  edit agenda = @agenda
  edit fresh = @fresh
  edit ready = @ready
  report = @report
  (used, _) = parallel.both_complete(
    () => add_ready(report, edit ready, edit out),
    () => agenda.add_next(wanted, is_parallel: true, edit fresh),
  )

  @ready_bytes -= used
  @queue_fresh()
}

fn Printout.queue_fresh(edit self) {
  @ready_bytes += @fresh.sum(item => item.rough_size())
  edit ready = @ready
  drain(edit @fresh, item => ready.push_back(item))
}

// Words items until the page is full, and returns their rough size.
fn add_ready(report: Report, edit ready: Deque<Item>, edit out: Page) -> Int {
  var used = 0
  while not out.is_full() and ready.pop_front() is some(item) {
    report.add(edit out, item)
    used += item.rough_size()
  }

  used
}
