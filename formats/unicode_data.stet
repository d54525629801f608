// Reads UnicodeData.txt, which has a line of fifteen fields for each character.

import ../core/char_set { CharSet }
import ../core/rule { Rule }
import ./properties { Property }
import ./records { IfCut, Record, characters_of }

pub type UnicodeData { lines: List<Record> }

const category_column = 2
const combining_class_column = 3
const upper_column = 12
const lower_column = 13
const title_column = 14

// Canonical combining classes.
const base_class: u8 = 0
const above_class: u8 = 230

pub fn UnicodeData.new(contents: Str) -> UnicodeData {
  UnicodeData { lines: records.parse("UnicodeData.txt", contents, last_column: title_column) }
}

// Reads the simple mappings. An empty one means that the character has none.
pub fn UnicodeData.rules(self) -> List<Rule> {
  var found = List<Rule>()
  for record in @lines {
    upper = record.sequence(upper_column)
    lower = record.sequence(lower_column)

    // If a titlecase mapping were lost, an uppercase one would take its place.
    if_cut: IfCut = if upper.is_empty() { :accept_empty } else { :refuse }
    title = record.sequence(title_column, if_cut)
    if not upper.is_empty() { found.push(Rule.upper(record.char(), upper)) }
    if not lower.is_empty() { found.push(Rule.lower(record.char(), lower)) }
    if not title.is_empty() { found.push(Rule.title(record.char(), title)) }
  }

  found
}

// Keeps just the lines for decimal digits.
pub fn UnicodeData.only_digits(self) -> UnicodeData {
  UnicodeData { lines: @lines.filter(record => record.field(category_column) == "Nd") }
}

pub fn UnicodeData.chars(self) -> CharSet { characters_of(@lines) }

pub fn UnicodeData.marks_above(self) -> Property {
  Property {
    name: "combining class {above_class}",
    chars: @with_class(class => class == above_class),
  }
}

pub fn UnicodeData.other_marks(self) -> CharSet {
  @with_class(class => class != base_class and class != above_class)
}

fn UnicodeData.with_class(self, is_wanted: fn(u8) -> Bool) -> CharSet {
  characters_of(@lines.filter(record => is_wanted(combining_class(record))))
}

fn combining_class(record: Record) -> u8 {
  field = record.field(combining_class_column)
  if field.parse_digits(10) is some(number) and u8.of(number) is some(class) { return class }
  fail record.error(:invalid_field(field))
}
