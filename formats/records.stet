// The layout that the Unicode Character Database's files share: a record on each line, with
// semicolons between its fields and a comment after #.

import ../core/char_set { CharRange, CharSet }

// `file` is the file's standard name, and lines count from 1.
pub data InvalidLine { file: Text, line: Int, problem: Problem }

pub type Problem =
  | too_few_fields
  | too_many_fields
  | cut_short
  | invalid_field(Text)
  | unknown_condition(Text)
  | second_language(Text)
  | missing_property(Text)

InvalidLine is Shown {
  fn text(self) -> Text {
    reason = match @problem {
      :too_few_fields => "the line has too few fields"
      :too_many_fields => "the line has too many fields"
      :cut_short => "the file stops inside this line. If the line is whole, add a line break"
      :invalid_field(field) => "can't read \"{field}\""
      :unknown_condition(word) => "\"{word}\" isn't a language or a known condition"
      :second_language(tag) => "\"{tag}\" is a second language, and needs a line of its own"
      :missing_property(name) => "the condition needs {name}, which the files give to no character"
    }

    "{@file}:{@line}: {reason}"
  }
}

// A field may have been cut if it runs into the end of the file, with no comment or line break
// after it. Reading such a field refuses the file as cut short, unless the reader can show that no
// harm would come of it.
pub type IfCut =
  | refuse        // What's left could be another mapping, or a rule for every language.
  | accept_empty  // Losing all of this field only loses a rule, as any excerpt does.
  | accept        // Losing any of this field only leaves its line out.

pub type Record { file: Str, line: Int, fields: List<Str>, runs_into_end: Bool }

// In every file, a line begins with the character or the range that it's about.
const code_column = 0

// Leaves out blank lines and comments. With a `last_column`, any fields after it have to be blank,
// since a stray semicolon or a lost line break would otherwise give a different rule.
pub fn parse(file: Str, contents: Str, last_column: Size? = none) -> List<Record> {
  var records = List<Record>()
  lines = split_lines(contents)
  for index, line in lines {
    (content, comment) = line.cut('#')
    if content.is_blank() { continue }
    runs_into_end = comment is none and index == lines.size - 1 and not ends_in_line_break(contents)
    record = Record { file, line: index + 1, fields: content.split(';').list(), runs_into_end }
    if last_column is some(last) and record.has_text_after(last) {
      fail record.error(:too_many_fields)
    }

    records.push(record)
  }

  records
}

// A line ends in LF, CR LF or a lone CR.
fn split_lines(contents: Str) -> List<Str> {
  var lines = List<Str>()
  for stretch in contents.lines() {
    for line in stretch.split('\r') { lines.push(line) }
  }

  lines
}

fn ends_in_line_break(contents: Str) -> Bool {
  contents.ends_with("\n") or contents.ends_with("\r")
}

pub fn Record.error(self, take problem: Problem) -> InvalidLine {
  InvalidLine { file: @file, line: @line, problem }
}

pub fn Record.has_field(self, column: Size) -> Bool { column < @fields.size }

fn Record.has_text_after(self, column: Size) -> Bool {
  @has_field(column) and @fields[column + 1..].any(field => not field.is_blank())
}

pub fn Record.field(self, column: Size, if_cut: IfCut = :refuse) -> Str {
  field = (@fields.get(column) else fail @error(:too_few_fields)).trim()
  may_be_cut = @runs_into_end and column == @fields.size - 1
  if may_be_cut and not accepts(if_cut, field) { fail @error(:cut_short) }
  field
}

fn accepts(if_cut: IfCut, field: Str) -> Bool {
  match if_cut {
    :refuse => false
    :accept_empty => field.is_empty()
    :accept => true
  }
}

// Reads the line's own code point, such as `00DF`.
pub fn Record.char(self) -> Char { @parse_char(@field(code_column)) }

// Reads any number of code points, such as `0053 0053`.
pub fn Record.sequence(self, column: Size, if_cut: IfCut = :refuse) -> Text {
  field = @field(column, if_cut)
  if field.is_empty() { return "" }  // Most mappings are, and this makes reading them faster.
  Text.from_chars(field.words().map(word => @parse_char(word)))
}

pub fn characters_of(lines: [Record]) -> CharSet {
  CharSet.of_ranges(lines.map(record => record.range()))
}

// Reads the line's own code point or range of them, such as `0041..005A`.
fn Record.range(self) -> CharRange {
  field = @field(code_column)
  (first, last) = field.cut_text("..")
  range = CharRange { first: @parse_char(first), last: @parse_char(last else first) }
  if range.last < range.first { fail @error(:invalid_field(field)) }
  range
}

fn Record.parse_char(self, hex: Str) -> Char {
  char_from_hex(hex) else fail @error(:invalid_field(hex))
}

// Without the limit on length, a code that had lost a digit would be read as another character, and
// so would a language such as `de` in the wrong field.
fn char_from_hex(hex: Str) -> Char? {
  if hex.size is not 4..=6 { return none }
  Char.of(try u32.of(try hex.parse_digits(16)))
}
