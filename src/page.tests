test "a number is written as it's interpolated" {
  var page = Page(0), expected = ""
  for number in List.filled_by(10_100, n => n) + [99_999, 100_000, 1 << 56] {
    page.add_number(number)
    expected.add("{number}")
    expect digit_count(number) == "{number}".size
  }

  expect page.written() == expected.bytes
}

test "a page keeps all that's added, past its full size" (pieces: List<(Text, u8)>, full_size: u8) {
  var page = Page(full_size), expected = List<u8>()
  for (text, count) in pieces {
    page.add(text)
    page.add_first(snippet(text), u8(min(text.size, snippet_size)))
    page.add_spaces(count)
    expected += concat([text.bytes, text.bytes.first_items(snippet_size), " ".repeat(count)])
  }

  expect page.written() == expected and page.is_full() == (expected.size >= full_size)
}
