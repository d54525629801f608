// Sets of characters, such as the letters or the accent marks that a condition looks for.

// The characters from `first` to `last`, including both. It's empty if `last` is before `first`.
pub data CharRange { first: Char, last: Char }

spec fn CharRange.has(self, char: Char) -> Bool { @first <= char <= @last }

// Ranges that touch are merged, so that `==` compares members. A lookup is a binary search.
pub type CharSet { ranges: List<CharRange> }
  claim are_in_order(@ranges), are_apart(@ranges)

CharSet is Equal

spec fn are_in_order(ranges: [CharRange]) -> Bool {
  (every range in ranges { range.first <= range.last }) and every j in 0..ranges.size {
    every i in 0..j { ranges[i].last < ranges[j].first }
  }
}

spec fn are_apart(ranges: [CharRange]) -> Bool {
  every at in 1..ranges.size {
    any char: Char { ranges[at - 1].last < char < ranges[at].first }
  }
}

// The ranges may be in any order, and may overlap.
pub fn CharSet.of_ranges(ranges: [CharRange]) -> CharSet {
  claim every char: Char {
    result.includes(char) == ranges.any(range => range.has(char))
  }

  sorted = ranges.sorted_by(range => Int(range.first))
  var merged = List<CharRange>()
  for at, range in sorted {
    invariant every char: Char {
      merged.any(each => each.has(char)) == sorted[..at].any(each => each.has(char))
    }

    add_range(edit merged, range)
  }

  CharSet { ranges: merged }
}

fn add_range(edit merged: List<CharRange>, range: CharRange) {
  proved require are_in_order(merged), every done in merged { done.first <= range.first }
  claim are_in_order(merged), every done in merged { done.first <= range.first }
  claim if are_apart(old merged) { are_apart(merged) }
  claim every char: Char {
    merged.any(each => each.has(char))
      == (range.has(char) or (old merged).any(each => each.has(char)))
  }

  if range.last < range.first { return }
  if edit merged.last() is some(previous) and Int(range.first) <= code_after(previous.last) {
    if previous.last < range.last { previous.last = range.last }
  } else {
    merged.push(range)
  }
}

// The surrogates, from U+D800 to U+DFFF, aren't characters.
fn code_after(char: Char) -> Int {
  if char == '\u{d7ff}' { 0xe000 } else { Int(char) + 1 }
}

// Returns the set of the characters in a text.
pub fn CharSet.of(text: Str) -> CharSet {
  claim every char: Char { result.includes(char) == text.chars.remaining().has(char) }

  CharSet.of_ranges(text.char_list().map(char => CharRange { first: char, last: char }))
}

// Returns the characters from `first` to `last`, including both.
pub fn CharSet.range(first: Char, last: Char) -> CharSet {
  claim every char: Char { result.includes(char) == (first <= char <= last) }

  CharSet.of_ranges([CharRange { first, last }])
}

pub fn CharSet.union(self, other: CharSet) -> CharSet {
  claim every char: Char {
    result.includes(char) == (@includes(char) or other.includes(char))
  }

  CharSet.of_ranges(@ranges + other.ranges)
}

pub fn CharSet.is_empty(self) -> Bool {
  claim result == every char: Char { not @includes(char) }

  @ranges.is_empty()
}

pub fn CharSet.has(self, char: Char) -> Bool {
  claim result == @includes(char)

  at = @ranges.partition_point(range => range.last < char)
  at < @ranges.size and @ranges[at].first <= char
}

// Returns the text without this set's characters.
internal fn CharSet.removed_from(self, text: Str) -> Text {
  spec others = text.chars.remaining().filter(char => not @includes(char))
  claim result.chars.remaining() == others

  var kept = ""
  kept.reserve(text.size)
  for char in text.chars {
    invariant kept.chars.remaining() + _rest.chars.remaining().filter(each => not @includes(each))
      == others

    if not @has(char) { kept.push_char(char) }
  }

  kept
}

pub spec fn CharSet.includes(self, char: Char) -> Bool { @ranges.any(range => range.has(char)) }
