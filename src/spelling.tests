// Most of these read rows of entries, to see which spellings make one school or division.
import ./bad_line { BadLine }
import ./entries { Entries, runners_of, with_header }
import ./entry_file { parse }
import ./plain
import ./plain_input { Runner }

test "case and spacing don't split a school or a division" {
  entries = with_header("1,Ann,Côte Nord,Large\n 2 ,Bo, CÔTE  nord ,large; LARGE ;\n")
  expect runners_of(entries)[1]
    == Runner { bib: "2", name: "Bo", school: "Côte Nord", teams: [0, 1] }
}

// The school of the runner whose bib is this character's number.
fn school_with(entries: Entries, char: Char) -> u32? {
  entries.squad_of(entries.roster.find("{Int(char)}") else panic("not entered")).school
}

fn basic_plane() -> List<Char> {
  List.filled_by(0x10000, code => Char.of(u32(code))).filter_map(char => char)
}

// Has a runner for each character, whose school is "ONeil" with that after the O.
fn with_each_in_a_school(chars: [Char]) -> Entries {
  rows = chars.map(char => "{Int(char)},,\"O{"{char}".replace("\"", "\"\"")}Neil\",\n")
  with_header(rows.join(""))
}

test "just the invisible characters are ignored in a name" {
  chars = basic_plane()
  entries = with_each_in_a_school(chars)
  expect chars.filter(char => school_with(entries, char) == school_with(entries, '\u{200b}'))
    == chars.filter(char => plain.is_invisible(char))
}

test "each apostrophe, quote, dash and i matches the others of its kind, and nothing else" {
  chars = basic_plane()
  entries = with_each_in_a_school(chars)
  for kind in plain.marks {
    expect chars.filter(char => school_with(entries, char) == school_with(entries, kind[0]))
      == kind.sorted()
  }
}

test "a letter that has its own apostrophe matches the two apart" {
  expect with_header("1,,\u{149} Skool,\n2,,\u{2bc}n Skool,\n3,,'n Skool,\n").schools.size == 1
}

// Whether these make one school, which is also whether they make one division.
fn are_one_name(first: Str, second: Str) -> Bool {
  entries = with_header("1,,{first},{first}\n2,,{second},{second}\n")
  expect entries.schools.size == entries.divisions.size
  entries.schools.size == 1
}

test "every letter matches its capital, its small form and its decomposed form" {
  for code in 0..0x20000 {
    char = Char.of(u32(code)) else continue
    if unicode.upper_char(char) == unicode.lower_char(char) { continue }

    name = "O{char}k"
    for other in [unicode.upper(name), unicode.lower(name), unicode.nfd(name)] {
      expect are_one_name(name, other)
    }
  }
}

// Accents that go through a letter, below it and above it.
const accents: List<Text> = ["\u{335}", "\u{328}", "\u{323}", "\u{301}", "\u{308}", "\u{307}"]

test "the four i's are one letter under any accents" {
  marks = "{each(accents + [""])}{each(accents + [""])}"
  for letter in ["I", "İ", "ı", "I\u{307}"] {
    expect are_one_name("Ki{marks}r", "K{letter}{marks}r")
    expect are_one_name(unicode.nfc("Ki{marks}r"), unicode.nfc("K{letter}{marks}r"))
  }
}

test "any accent but an i's own dot makes another name" {
  stem = each("Ki", "Kı", "Kí", "Kz", "Kiz", "Ki ")
  for accent in accents {
    is_own_dot = accent == "\u{307}" and (stem == "Ki" or stem == "Kı")
    expect are_one_name("{stem}r", "{stem}{accent}r") == is_own_dot
  }
}

test "in a bib or a heading, İ and ı aren't i" {
  expect with_header("i1,,Oak,\nı1,,Oak,\nİ1,,Oak,\n").roster.count() == 3
  expect parse("{each("bıb", "BİB")},name,school,division\n") fails BadLine { line: 1, .. }
}

test "a name in plain ASCII has the library's key" {
  var key = List<u8>()
  for byte in 0..128 {
    char = Char(u8(byte))
    set_name_key(edit key, "A{char}z")
    seen = if plain.is_invisible(char) { "Az" } else { "A{char}z" }
    expect key == unicode.name_key(unicode.words(seen).join(" ")).bytes
  }
}

test "a name can't break a line or control the terminal" {
  expect runners_of(with_header("1,\"Ann\nLee\u{1b}[2J\",Oak,\n"))[0].name == "Ann Lee[2J"
}
