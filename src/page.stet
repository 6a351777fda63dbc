// A buffer for output. Short pieces are written by one store of a fixed size, whose excess is
// overwritten by whatever comes next.

pub const snippet_size = 32

// A block has room for any table of a dual meet, so offsets in it need no guards.
const block_size = 4096

// `bytes` past `size` are scratch space. A page takes any amount, even once it's full.
pub type Page { bytes: List<u8>, pub readonly size: Size = 0, pub readonly full_size: Size }
  where size <= bytes.size

pub fn Page.new(full_size: Size) -> Page {
  var bytes = List<u8>()
  bytes.reserve_exact(full_size + full_size / 8)  // It isn't touched until it's needed.
  Page { bytes, full_size }
}

pub inline fn Page.is_full(self) -> Bool { @size >= @full_size }
pub fn Page.written(self) -> [u8] { @bytes[..@size] }
pub fn Page.truncate(edit self, size: Size) { @size = min(@size, size) }

inline fn Page.make_room(edit self, more: Size) {
  if @size + more > @bytes.size { @grow(more) }
}

fn Page.grow(edit self, more: Size) {
  claim @size == old @size and @size + more <= @bytes.size

  @bytes.grow_to(@size + more + block_size, 0)
}

pub inline fn Page.add(edit self, text: [u8]) {
  @make_room(text.size)
  at = @size
  @bytes[at..at + text.size].copy_from(text)
  @size = at + text.size
}

// `fill` writes at the start of a block of scratch space, and returns how many bytes to keep.
pub inline fn Page.add_block(edit self, fill: fn(edit [u8]) -> Size) {
  @make_room(block_size)
  at = @size
  @size = at + fill(edit @bytes[at..at + block_size])
}

// Writes the first `count` bytes of `snippet` in a block, and returns where they end.
pub inline fn put(edit block: [u8], at: Size, snippet: [u8; snippet_size], count: Size) -> Size {
  block[at..at + snippet_size].copy_from(snippet)
  at + count
}

// A snippet whose last byte holds the size of its text.
pub type Piece = [u8; snippet_size]
pub const size_at = snippet_size - 1

pub fn piece(text: [u8]) -> Piece {
  require text.size <= size_at

  var bytes = snippet(text)
  bytes[size_at] = u8(text.size)
  bytes
}

pub inline fn put_piece(edit block: [u8], at: Size, text: Piece) -> Size {
  put(edit block, at, text, text[size_at])
}

// The same as `put`, for the low bytes of a word.
pub inline fn put_word(edit block: [u8], at: Size, bytes: u64, count: u8) -> Size {
  block.store_le64(at, bytes)
  at + count
}

// Up to 8 bytes, with the first one lowest.
pub inline fn word(text: [u8]) -> u64 { text.load_le64_padded() }

pub inline fn Page.add_first(edit self, snippet: [u8; snippet_size], count: u8) {
  @add_block((edit block) => put(edit block, 0, snippet, count))
}

pub inline fn Page.add_word(edit self, bytes: u64, count: u8) {
  @add_block((edit block) => put_word(edit block, 0, bytes, count))
}

pub fn Page.add_spaces(edit self, count: Size) {
  @make_room(count)
  @bytes[@size..@size + count].fill(' ')
  @size += count
}

pub inline fn Page.add_number(edit self, number: Size) {
  if number >= small_limit { return @add_long_number(number) }

  @add_block((edit block) => put_small_number(edit block, 0, number))
}

pub const small_limit = 10_000

pub inline fn put_small_number(edit block: [u8], at: Size, number: Size) -> Size {
  digits = four_digits[number]
  zeros = ((digits ^ 0x3030_3030) | 0x0100_0000).trailing_zeros() / 8
  put_word(edit block, at, u64(digits) >> (8 * zeros), u8(4 - zeros))
}

fn Page.add_long_number(edit self, number: Size) { @add("{number}") }

pub inline fn digit_count(number: Size) -> Size {
  if number >= 10_000 { return u64(number).ilog10() + 1 }
  1 + Int(number >= 10) + Int(number >= 100) + Int(number >= 1000)
}

// Each number as text, with leading zeros.
const four_digits: List<u32> = List.filled_by(small_limit, n => n.zero_pad(4).bytes.load_le32(0))

// The start of `text`, with spaces after it.
pub fn snippet(text: [u8]) -> [u8; snippet_size] {
  var bytes = [u8(' '); snippet_size]
  start = text.first_items(snippet_size)
  bytes[..start.size].copy_from(start)
  bytes
}
