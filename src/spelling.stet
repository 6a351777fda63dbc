// The rules for text that people have typed: which spellings match, and how each is shown.
import printf
import unicode

// Drops the white space and invisible characters around a cell, which seldom has any.
pub inline fn trim(text: Str) -> Str {
  if text.size > 0 and is_ascii_graphic(text[0]) and is_ascii_graphic(text[text.size - 1]) {
    return text
  }

  unicode.trim_where(text, char => char.is_space() or is_invisible(char))
}

// A spreadsheet shows nothing for these. Unicode's list leaves out the control characters, the
// blank Braille cell and the mark that's left of a pasted picture.
fn is_invisible(char: Char) -> Bool {
  match char {
    '\0'..='\u{1f}' | '\u{7f}'..='\u{9f}' => not char.is_space()
    '\u{2800}' | '\u{fffc}' => true
    else => unicode.is_default_ignorable(char)
  }
}

// Whether it's an ASCII letter, digit or punctuation mark, which no rule here ever drops.
inline fn is_ascii_graphic(byte: u8) -> Bool { '!' <= byte <= '~' }

// Whether it's words of such bytes, with single spaces between them. It's then shown as it is.
pub fn is_tidy_ascii(text: [u8]) -> Bool {
  var previous: u8 = ' ', is_tidy = true
  for byte in text {
    is_tidy = is_tidy & (is_ascii_graphic(byte) | ((byte == ' ') & (previous != ' ')))
    previous = byte
  }

  is_tidy and previous != ' '
}

// Whether a cell is this lowercase word, apart from case, spaces around it and invisible
// characters. Every cell of the file comes here, so it makes no key.
pub inline fn is_word(cell: Str, word: Str) -> Bool {
  text = trim(cell)
  if text.is_empty() or text[0].lower_ascii() != word[0] { return false }
  has_just_letters_of(text, word)
}

fn has_just_letters_of(text: Str, word: Str) -> Bool {
  var matched: Size = 0
  for char in text.chars {
    if word.get(matched) is some(letter) and unicode.fold_char(char) == Char(letter) {
      matched += 1
    } else if not is_invisible(char) {
      return false
    }
  }

  matched == word.size
}

// Sets `key` to the name's `name_key`, without allocating for the usual name.
pub fn set_name_key(edit key: List<u8>, name: Str) {
  key.clear()
  if is_tidy_ascii(name) {
    for byte in name.bytes { key.push(byte.lower_ascii()) }
  } else {
    key.extend(name_key(name))
  }
}

// Names have the same key if they differ only in case, spacing, invisible characters, or the kind
// of i, apostrophe, quote or dash.
fn name_key(name: Str) -> Text {
  seen = drop_chars(name, is_invisible)

  // Straightening comes last, since the library's key for ŉ has a U+02BC in it.
  var key = ""
  for char in unicode.name_key(on_one_line(seen)).chars { key.push_char(straightened(char)) }
  with_one_i(key)
}

// Phones and word processors change these as people type.
fn straightened(char: Char) -> Char {
  match char {
    '\u{2018}' | '\u{2019}' | '\u{2bb}' | '\u{2bc}' => '\''
    '\u{201c}' | '\u{201d}' => '"'
    '\u{2010}'..='\u{2014}' => '-'
    else => char
  }
}

const dot_above = '\u{307}'

// The library's key has I as i, but keeps ı, and has İ as an i with a dot above it.
fn with_one_i(key: Str) -> Text {
  var merged = "", is_on_i = false
  for char in unicode.nfd(key).chars {
    if char is 'i' | 'ı' {
      merged.push('i')
      is_on_i = true
    } else if not (is_on_i and char == dot_above) {
      merged.push_char(char)
      is_on_i = is_on_i and sorts_before_dot(char)
    }
  }

  merged
}

// NFD puts a lower accent, such as a cedilla, between an İ's letter and its dot.
fn sorts_before_dot(char: Char) -> Bool { unicode.nfd("{dot_above}{char}").starts_with("{char}") }

// A character that's unsafe to print becomes U+FFFD, so that a bib with one doesn't look like the
// bib without.
pub fn printable_bib(bib: Str) -> Text { on_one_line(bib) }

// A runner's, a school's or a division's name leaves such characters out.
pub fn printable_name(name: Str) -> Text {
  if is_tidy_ascii(name) { return name }
  on_one_line(drop_chars(name, char => char.is_unsafe_to_print() and not char.is_space()))
}

// Puts single spaces between the words, and U+FFFD for any other character that's unsafe to print.
fn on_one_line(text: Str) -> Text {
  if is_tidy_ascii(text) { return text }
  printf.replace_control_chars(unicode.words(text).join(" "))
}

fn drop_chars(text: Str, is_dropped: fn(Char) -> Bool) -> Text {
  var kept = ""
  for char in text.chars {
    if not is_dropped(char) { kept.push_char(char) }
  }

  kept
}
