expect CharSet.of("").is_empty()
expect CharSet.range('z', 'a').is_empty()
expect CharSet.of("cabba") == CharSet.range('a', 'c')
expect CharSet.of("ad").union(CharSet.of("cb")) == CharSet.range('a', 'd')

test "a set of a text has just its characters" (text: Text, other: Char) {
  set = CharSet.of(text)
  expect text.char_list().all(char => set.has(char))
  expect set.has(other) == text.char_list().has(other)
}

test "a range can reach both ends of Unicode" {
  everything = CharSet.range('\u{0}', '\u{10ffff}').union(CharSet.of("\u{10ffff}"))
  expect everything.has('\u{0}') and everything.has('\u{e000}') and everything.has('\u{10ffff}')
}

test "ranges may overlap, be empty or be out of order" (ends: List<(u8, u8)>, code: u8) {
  ranges = ends.map(((first, last)) => CharRange { first: Char(first), last: Char(last) })
  is_inside = ends.any(((first, last)) => first <= code <= last)
  expect CharSet.of_ranges(ranges).has(Char(code)) == is_inside
}

test "a set is the same whether or not its ranges are split at the surrogates" {
  halves = CharSet.range('\u{0}', '\u{d7ff}').union(CharSet.range('\u{e000}', '\u{10ffff}'))
  expect halves == CharSet.range('\u{0}', '\u{10ffff}')
}
