// A buffer for output. Short pieces are written by one store of a fixed size, whose excess is
// overwritten by whatever comes next.

import hint

pub const snippet_size = 32

// `bytes` past `size` are scratch space. A page takes any amount, even once it's full.
pub type Page { bytes: List<u8>, pub readonly size: Size = 0, pub readonly full_size: Size }

pub fn Page.new(full_size: Size) -> Page {
  Page { bytes: List.filled(full_size + full_size / 8, u8(0)), full_size }
}

pub inline fn Page.is_full(self) -> Bool { @size >= @full_size }
pub fn Page.written(self) -> [u8] { @bytes[..@size] }
pub fn Page.truncate(edit self, size: Size) { @size = min(@size, size) }

inline fn Page.make_room(edit self, more: Size) {
  if @size + more > @bytes.size {
    hint.cold_path()
    @grow(more)
  }
}

fn Page.grow(edit self, more: Size) {
  hint.no_inline()
  @bytes.grow_to(@size + more + 4096, 0)
}

pub inline fn Page.add(edit self, text: [u8]) {
  @make_room(text.size)
  at = @size
  @bytes[at..at + text.size].copy_from(text)
  @size = at + text.size
}

// Adds the first `count` bytes of `snippet`.
pub inline fn Page.add_first(edit self, snippet: [u8; snippet_size], count: Size) {
  @make_room(snippet_size)
  at = @size
  @bytes[at..at + snippet_size].copy_from(snippet)
  @size = at + count
}

// Adds the low `count` bytes of `word`, lowest first.
pub inline fn Page.add_word(edit self, word: u64, count: Size) {
  @make_room(8)
  at = @size
  @bytes.store_le64(at, word)
  @size = at + count
}

// Changes a byte that's been added, or one in the scratch space that the last addition made.
pub inline fn Page.replace(edit self, at: Size, byte: u8) { @bytes[at] = byte }

pub fn Page.add_spaces(edit self, count: Size) {
  @make_room(count)
  @bytes[@size..@size + count].fill(' ')
  @size += count
}

pub inline fn Page.add_number(edit self, number: Size) {
  if number >= four_digits.size { return @add_long_number(number) }

  count = digit_count(number)
  @add_word(u64(four_digits[number]) >> (32 - 8 * count), count)
}

fn Page.add_long_number(edit self, number: Size) {
  hint.no_inline()
  @add("{number}")
}

pub inline fn digit_count(number: Size) -> Size {
  if number >= 10_000 { return u64(number).ilog10() + 1 }
  1 + Int(number >= 10) + Int(number >= 100) + Int(number >= 1000)
}

// Each number as text, with leading zeros.
const four_digits: List<u32> = List.filled_by(10_000, n => n.zero_pad(4).bytes.load_le32(0))

// The start of `text`, with spaces after it.
pub fn snippet(text: [u8]) -> [u8; snippet_size] {
  var bytes = [u8(' '); snippet_size]
  start = text.first_items(snippet_size)
  bytes[..start.size].copy_from(start)
  bytes
}
