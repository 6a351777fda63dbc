// Which spellings make one school, one division or one bib.
import sim
import server/scenarios { CommandResult }
import /src/main { Files, sample }
import /src/plain
import ./meets { files_of, result_lines, sample_results, small_meet }
import ./spellings { invisibles, padded, respelled }

with scenarios

test "a character that can't be seen doesn't take a runner off a team" {
  entries = sample.entries.replace("Park,Oak Hill", "Park,Oak Hill\u{200b}")
  expect Files { ..sample, entries }.run("--tie-break next-runner")
    == CommandResult { stdout: sample_results }
}

test "a character that a spreadsheet doesn't show doesn't split a school" {
  rows = """
    1,Ana,Oak Hill,Large
    2,Bea,Oak Hill\u{0},Large
    3,Cleo,Oak\u{7f} Hill,Lar\u{1}ge
    4,Dina,Oak Hill\u{2800},Large
    5,Eva,\u{fffc}Oak Hill,Large
    6,Faye,Pine Ridge,Large
    7,Gia,Pine Ridge,Large\u{fffc}
    8,Hana,Pine\tRidge,Large
    9,Iris,Unattached\u{7f},Large
    10,Jo,\u{2800},Large
    """
  results = """
    Finishers: 10 of 10 entered, including 2 unattached
    Scorers: 3. Displacers: 2. Tie-break: none.

    Division: Large
      1  Oak Hill     8  1 3 4 (6 7)
      2  Pine Ridge  15  2 5 8

    Oak Hill vs. Pine Ridge
      1  Oak Hill     8  1 3 4 (6 7)
      2  Pine Ridge  15  2 5 8

    """
  expect small_meet(rows, "9 1 6 2 3 10 7 4 5 8").run("--scorers 3")
    == CommandResult { stdout: results }
}

// Each ~ is a place where an invisible character is ignored. No first spelling has one.
const marked_entries = """
  ~
  ~b~ib~,name~,~school,divi~sion
  1,Ana,Oak Hill,Large
  ~2~,Bea,~Oak~ ~Hi~ll~,~Lar~ge~;~
  ~,~,~,~
  3,Cleo,Un~attached~,Large
  4,Dina,~,Large
  5,Eva,Oak Hill,~
  """
const marked_finish = "~2~,~17:02~\n~\n~3\n4~\n5,~\n1"

fn marked_meet(mark: Str, last_row: Str) -> Files {
  Files {
    entries: marked_entries.replace("~", mark) + last_row,
    finish: marked_finish.replace("~", mark),
  }
}

test "an invisible character is ignored in every part of both files" {
  chars = List.filled_by(0xa0, code => Char(u8(code))).filter(char => plain.is_invisible(char))
  last_row = each("", "\n6,\"Faye\",Elm,Large")  // A file with quotes has another reader.
  results = marked_meet("", last_row).run("--scorers 2 --runners").stdout
  for mark in chars.map(char => "{char}") + invisibles {
    expect marked_meet(mark, last_row).run("--scorers 2 --runners")
      == CommandResult { stdout: results }
  }
}

// Names are shown as they were first spelled, so this drops what `respelled` can change.
fn bare(line: Str) -> Text {
  kept = line.lower_ascii().char_list().filter(char => Int(char) < 128).map(char => "{char}")
  kept.join("").words().list().join(" ")
}

test "case, spacing and invisible characters change no result" (_seed: u8) {
  meet = plain.any_meet(is_large: false)
  var rows = [["bib", "name", "school", "division"].map(name => respelled(name)).join(",")].list()
  for entrant in meet.entrants {
    divisions = padded(entrant.divisions.map(name => respelled(name)).join(";"))
    rows.push("{padded("{entrant.bib}")},Ann,{respelled(entrant.school)},{divisions}")
  }

  bibs = meet.order.map(runner => padded("{runner.bib}"))
  files = Files { entries: rows.join("\n"), finish: bibs.join("\n") }
  expect result_lines(files.run(meet.options())).map(line => bare(line))
    == meet.results().map(line => bare(line))
}

test "a curly apostrophe doesn't split a school" {
  rows = """
    11,,St. Mary's,Varsity
    12,,St. Mary's,Varsity
    13,,St. Mary's,Varsity
    14,,St. Mary\u{2019}s,Varsity
    15,,St. Mary\u{2019}s,Varsity
    21,,Pine Ridge,Varsity
    22,,Pine Ridge,Varsity
    23,,Pine Ridge,Varsity
    24,,Pine Ridge,Varsity
    25,,Pine Ridge,Varsity
    """
  results = """
    Finishers: 10 of 10 entered
    Scorers: 5. Displacers: 2. Tie-break: none.

    Division: Varsity
      1  St. Mary's  21  1 3 4 6 7
      2  Pine Ridge  34  2 5 8 9 10

    St. Mary's vs. Pine Ridge
      1  St. Mary's  21  1 3 4 6 7
      2  Pine Ridge  34  2 5 8 9 10

    """
  expect small_meet(rows, "11 21 14 12 22 15 13 23 24 25").run()
    == CommandResult { stdout: results }
}

test "no apostrophe, quote or dash splits a name, which is shown as it was first spelled" {
  rows = """
    11,,Kapa\u{2bb}a\u{2013}East,Girls\u{2019} \u{201c}A\u{201d}
    12,,kapa'a-east,"Girls' ""A"""
    13,,Kapa\u{2018}a\u{2010}East,Girls\u{2019} \u{201c}A\u{201d}
    14,,Kapa\u{2019}a\u{2011}East,"Girls' ""A"""
    15,,Kapa\u{2bc}a\u{2012}East,Girls\u{2019} \u{201c}A\u{201d}
    16,,Kapa'a\u{2014}East,"Girls' ""A"""
    21,,Elm Grove,"Girls' ""A"""
    22,,Elm Grove,"Girls' ""A"""
    23,,Elm Grove,"Girls' ""A"""
    24,,Elm Grove,"Girls' ""A"""
    25,,Elm Grove,"Girls' ""A"""
    26,,Elm Grove,"Girls' ""A"""
    """
  results = """
    Finishers: 12 of 12 entered
    Scorers: 5. Displacers: 2. Tie-break: none.

    Division: Girls\u{2019} \u{201c}A\u{201d}
      1  Kapa\u{2bb}a\u{2013}East  27  1 4 5 7 10 (11)
      2  Elm Grove    28  2 3 6 8 9 (12)

    Kapa\u{2bb}a\u{2013}East vs. Elm Grove
      1  Kapa\u{2bb}a\u{2013}East  27  1 4 5 7 10 (11)
      2  Elm Grove    28  2 3 6 8 9 (12)

    """
  expect small_meet(rows, "11 21 22 12 13 23 14 24 25 15 16 26").run()
    == CommandResult { stdout: results }
}

test "other differences in punctuation make two schools" {
  rows = """
    1,,St. Mary's,Varsity
    2,,St Mary's,Varsity
    3,,St. Marys,Varsity
    """
  results = """
    Finishers: 3 of 3 entered
    Scorers: 1. Displacers: 2. Tie-break: none.

    Division: Varsity
      1  St. Marys   1  1
      2  St Mary's   2  2
      3  St. Mary's  3  3

    St. Mary's vs. St Mary's
      1  St Mary's   1  1
      2  St. Mary's  2  2

    St. Mary's vs. St. Marys
      1  St. Marys   1  1
      2  St. Mary's  2  2

    St Mary's vs. St. Marys
      1  St. Marys  1  1
      2  St Mary's  2  2

    """
  expect small_meet(rows, "3 2 1").run("--scorers 1") == CommandResult { stdout: results }
}

test "a bib with another kind of dash is another bib" {
  expect small_meet("A-1,,Oak Hill,\nA-2,,Elm Grove,", "A-2 A\u{2013}1").run("--scorers 1")
    == CommandResult { exit_code: 1, stderr: "xcscore: finish:2: bib A\u{2013}1 isn't entered\n" }
}

test "a Turkish name in capitals is the same school or division" {
  rows = """
    1,Ana,Işık,Birinci
    2,Bea,IŞIK,BİRİNCİ
    3,Cleo,Oak Hill,Birinci
    4,Dina,Oak Hill,Birinci
    5,Eva,İzmir,Birinci
    6,Faye,İZMİR,Birinci
    7,Gia,I\u{307}zmir,Birinci
    8,Hana,Izmir,Birinci
    9,Iris,Isik,Birinci
    """
  results = """
    Finishers: 9 of 9 entered
    Scorers: 2. Displacers: 2. Tie-break: none.

    Division: Birinci
      1  Işık       3  1 2
      2  Oak Hill   7  3 4
      3  İzmir     11  5 6 (7 8)
      -  Isik      no score: 1 of 2 finishers

    Advancing: Birinci
      Team: Işık

    Işık vs. Oak Hill
      1  Işık      3  1 2
      2  Oak Hill  7  3 4

    Işık vs. İzmir
      1  Işık   3  1 2
      2  İzmir  7  3 4 (5 6)

    Işık vs. Isik
      1  Işık  3  1 2
      -  Isik  no score: 1 of 2 finishers

    Oak Hill vs. İzmir
      1  Oak Hill  3  1 2
      2  İzmir     7  3 4 (5 6)

    Oak Hill vs. Isik
      1  Oak Hill  3  1 2
      -  Isik      no score: 1 of 2 finishers

    İzmir vs. Isik
      1  İzmir  3  1 2 (3 4)
      -  Isik   no score: 1 of 2 finishers

    Dual meet records
      Işık      3-0
      Oak Hill  2-1
      İzmir     1-2
      Isik      0-3

    """
  expect small_meet(rows, "1 2 3 4 5 6 7 8 9").run("--scorers 2 --advance-teams 1 --records")
    == CommandResult { stdout: results }
}

test "--dq-each sees one school and no team of Unattached, and shows runners as written" {
  rows = """
    1,Eve O\u{2019}Neil,St. Mary's,
    2,Fay Kim,St. Mary\u{2019}s,
    3,Gia Sol,St. Mary\u{2019}s,
    4,Hal Orr,Elm Grove,
    5,Ida Paz,Elm Grove,
    8,Jo Wu,Unattached,
    9,Kay Yu,Unattached,
    """
  results = """
    Finishers: 7 of 7 entered, including 2 unattached
    Scorers: 2. Displacers: 2. Tie-break: next-runner.

    St. Mary's vs. Elm Grove
      1  St. Mary's  5  1 4 (5)  by tie-break
      2  Elm Grove   5  2 3  by tie-break

    If 1 Eve O\u{2019}Neil (St. Mary's) is disqualified:
      St. Mary's vs. Elm Grove (new ranking)
        St. Mary's  1st with 5 -> 2nd with 7
        Elm Grove   2nd with 5 -> 1st with 3

    If 4 Hal Orr (Elm Grove) is disqualified:
      St. Mary's vs. Elm Grove (new ranking)
        Elm Grove  2nd with 5 -> no score

    If 5 Ida Paz (Elm Grove) is disqualified:
      St. Mary's vs. Elm Grove (new ranking)
        Elm Grove  2nd with 5 -> no score

    If 2 Fay Kim (St. Mary's) is disqualified:
      St. Mary's vs. Elm Grove (new ranking)
        St. Mary's  1st with 5 -> tied 1st with 5
        Elm Grove   2nd with 5 -> tied 1st with 5

    If 3 Gia Sol (St. Mary's) is disqualified:
      St. Mary's vs. Elm Grove (new ranking)
        St. Mary's  1st with 5 -> tied 1st with 5
        Elm Grove   2nd with 5 -> tied 1st with 5

    Finishers whose disqualification would change a ranking: 5 of 7

    """
  expect small_meet(rows, "8 1 4 9 5 2 3").run("--scorers 2 --tie-break next-runner --dq-each")
    == CommandResult { stdout: results }
}

// Names for a small meet's schools and divisions. Only punctuation tells most of them apart.
const punctuated: Map<Text, Text> = Map.of_pairs([
  ("", ""),
  ("S0", "O'Neil"),
  ("S1", "O-Neil"),
  ("S2", "Côte-d'Or"),
  ("S3", "O\"Neil"),
  ("S4", "ONeil"),
  ("A", "'II'-1"),
  ("B", "\"II\"-1"),
])

// Gives a school or a division its name from above, as any phone or word processor might type it.
fn typed_name(id: Str) -> Text {
  name = punctuated.get(id) else panic("a small meet has no {id}")
  chars = name.char_list().map(char => match plain.marks.first_where(kind => kind.has(char)) {
    some(kind) => sim.one_of(kind)
    none => char
  })

  chars.map(char => "{char}").join("")
}

test "which apostrophe, quote, dash or i was typed changes no result" (_seed: u8) {
  meet = plain.any_meet(is_large: false)
  var typed = List<plain.Entrant>(), shown = List<plain.Entrant>(), first = Map<Text, Text>()
  for entrant in meet.entrants {
    var row = plain.Entrant { ..entrant, school: typed_name(entrant.school), divisions: [] }
    var as_shown = plain.Entrant { ..row, school: first.get_or_insert(entrant.school, row.school) }
    for division in entrant.divisions {
      name = typed_name(division)
      row.divisions.push(name)
      if row.school != "" { as_shown.divisions.push(first.get_or_insert(division, name)) }
    }

    typed.push(row)
    shown.push(as_shown)
  }

  trace(typed)
  order = meet.order.map(runner => shown[runner.bib])
  expect result_lines(files_of(plain.Meet { ..meet, entrants: typed }).run(meet.options()))
    == plain.Meet { ..meet, entrants: shown, order }.results()
}
