// Compares the output with the plain version's, byte for byte.
import sim
import ./advancing { Quota }
import ./entry_file
import ./plain_output
import ./race as finish_file
import ./ranking { TieBreak }
import ./scoring { Position, Rules }

fn printed(entries_text: Str, finish_text: Str, request: Request, page_size: Size) -> Text {
  entry_list = entry_file.parse(entries_text)
  finish = finish_file.parse(finish_text, entry_list)
  var printout = Printout(entry_list, finish, request), page = Page(page_size), bytes = List<u8>()
  while not printout.is_finished() {
    printout.fill(edit page)
    expect page.size == page_size or printout.is_finished()
    bytes.extend(page.written())
  }

  bytes.into_text() else panic("the output isn't UTF-8")
}

fn expect_same_as_plain(entries_text: Str, finish_text: Str, request: Request, page_size: Size) {
  lines = printed(entries_text, finish_text, request, page_size).split('\n').map(line => "{line}")
  expected =
    plain_output.print(entries_text, finish_text, request).split('\n').map(line => "{line}")
  same = lines.common_prefix(expected).size
  expect lines[same..].first_items(3) == expected[same..].first_items(3)
}

const sample_entries: Str = embed "../sample/entries.csv"
const sample_finish: Str = embed "../sample/finish.txt"

test "the sample meet, with every option" {
  request = Request {
    rules: Rules {
      scorers: each(1, 5, 6, Int.max_value()),
      displacers: each(0, 2, Int.max_value()),
    },
    tie_breaks: [:next_runner],
    disqualified: [12, 1],
    tries_each: true,
    lists_runners: each(false, true),
    quota: each(none, some(Quota { teams: 1, runners: 2 })),
    lists_records: each(false, true),
  }

  expect_same_as_plain(sample_entries, sample_finish, request, 100)
}

// Names are wide, narrow, and on either side of a snippet's size.
fn any_school(number: Int) -> Text {
  stems = [
    "",
    "",
    "Oak ",
    "東高",
    "Côte ",
    "e\u{301}",
    "\u{200f} Elm\u{1b} ",
    "x".repeat(29 + Sim.below(4)),
    "高".repeat(10),
  ]
  "{sim.one_of(stems)}{number}"
}

// Some of the lines may have times, which rise and get wider.
fn any_finish(bibs: [Int]) -> Text {
  share = sim.one_of([0, 1, 9])
  var text = ""
  for index, bib in bibs {
    time = "{index / 60}:{(index % 60).zero_pad(2)}{sim.one_of(["", ".5", ".125"])}"
    text.add(if Sim.below(10) < share { "{bib},{time}\n" } else { "{bib}\n" })
  }

  text
}

fn any_quota() -> Quota? {
  if Sim.below(3) == 0 { return none }
  Quota { teams: Sim.below(5), runners: sim.one_of([0, 1, 4, 10, 1000]) }
}

// Tries a meet whose teams have up to `most` entrants.
fn check_any_meet(school_count: Size, most: Size, rules: Rules, tries_each: Bool) {
  var rows = List<Text>(), bibs = List<Int>()
  for number in 0..school_count {
    school = if Sim.below(15) == 0 { "" } else { any_school(number) }
    usual = sim.one_of(["", "A", "A", "A;B", "B;A;C"])
    for _ in 0..sim.one_of([min(rules.scorers, most), most, 1 + Sim.below(most)]) {
      bib = rows.size
      divisions = if Sim.below(8) == 0 { "C" } else { usual }
      row = "{bib},{sim.one_of(["Ann  Lee", "Bo", ""])},{school},{divisions}\n"
      rows.insert(if Sim.below(4) == 0 { Sim.below(bib + 1) } else { bib }, row)
      if Sim.below(12) > 0 { bibs.insert(Sim.below(bibs.size + 1), bib) }
    }
  }

  var disqualified = List<Position>()
  for _ in 0..min(Sim.below(6), bibs.size) { disqualified.push_unique(u32(Sim.below(bibs.size))) }

  tie_breaks = List.filled_by(Sim.below(4), _ => sim.one_of(TieBreak.all))
  request = Request {
    rules,
    tie_breaks,
    disqualified,
    tries_each,
    lists_runners: Sim.below(2) == 0,
    quota: any_quota(),
    lists_records: Sim.below(2) == 0,
  }

  entries_text = "bib,name,school,division\n{rows.join("")}"
  finish_text = any_finish(bibs)
  trace((entries_text, finish_text, request))
  expect_same_as_plain(entries_text, finish_text, request, sim.one_of([7, 300, 5000]))
}

test "small teams, which often tie" (_seed: u8) {
  rules = Rules { scorers: 1 + Sim.below(3), displacers: Sim.below(3) }
  check_any_meet(Sim.below(12), 1 + Sim.below(5), rules, true)
}

test "the usual rules" (_seed: u8) {
  check_any_meet(2 + Sim.below(11), 9, Rules { scorers: 5, displacers: 2 }, true)
}

test "large teams" (_seed: u8) {
  rules = Rules { scorers: 1 + Sim.below(35), displacers: Sim.below(12) }
  check_any_meet(2 + Sim.below(3), 45, rules, Sim.below(3) == 0)
}

test "teams as large as a row of opponents takes, and a little larger" (_seed: u8) {
  rules = Rules { scorers: 5 + Sim.below(5), displacers: sim.one_of([2, 3, 8, 9]) }
  check_any_meet(2 + Sim.below(4), 20, rules, true)
}

test "more schools than one row of opponents" (_seed: u8) {
  check_any_meet(33 + Sim.below(6), 3, Rules { scorers: 2, displacers: Sim.below(2) }, true)
}

test "a changed score can have more than four digits" {
  scorers = 100  // The team that's swept scores over 15,000.
  bibs = List.filled_by(2 * scorers + 2, bib => bib)
  rows = bibs.map(bib => "{bib},,{if bib <= scorers { "Oak" } else { "Elm" }},A\n")
  request = Request { rules: Rules { scorers, displacers: 1 }, tie_breaks: [], disqualified: [0] }
  finish_text = bibs.map(bib => "{bib}\n").join("")
  expect_same_as_plain("bib,name,school,division\n{rows.join("")}", finish_text, request, 5000)
}
