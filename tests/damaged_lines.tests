// Reads Unicode's files when a line has been mistyped or damaged.

import lettercase { CaseTable, Language }
import lettercase/ucd
import ./support/failures { failure_of }
import ./support/sample_files { File, bare_lines, refused_at, sample, samples, samples_with }

// Codes

test "a code that's too short or too long is refused" {
  (file, line) = each(
    (File.special_casing, "00DF; 00DF; 1E9E; de;"),
    (File.special_casing, "00DF; 00DF; 1E9E; 1E9E de;"),
    (File.case_folding, "0049; C; 006;"),
    (File.case_folding, "49; C; 0069;"),
    (File.case_folding, "0049; C; 0000069;"),
    (File.unicode_data, "0074;LATIN SMALL LETTER T;Ll;0;L;;;;;N;;;0054;;005"),
    (File.derived_core_properties, "041..005A ; Cased"),
  )
  expect refused_at(samples_with(file, "# A comment\n{line}\n{sample(file)}"))
    == "{file.file_name}:2"
}

test "a code may have five or six digits" {
  expect CaseTable(ucd.fold_rules("10400; C; 10428;")).fold("\u{10400}") == "\u{10428}"
  expect CaseTable(ucd.fold_rules("000049; C; 000069;")).fold("I") == "i"
}

test "a code that isn't a character is refused" {
  code = each("D800", "110000", "100000041", "FFFFFFFFFFFFFFFFFF", "-41", "U+41")
  expect failure_of(() => ucd.fold_rules("# A comment\n0041; C; {code};\n"))
    == "CaseFolding.txt:2: can't read \"{code}\""
}

test "a damaged titlecase mapping is refused" {
  code = each("00G5", "D800", "110000")
  (file, line) = each(
    (File.special_casing, "00DF; 00DF; 0053 {code}; 0053 0053;\n"),
    (File.unicode_data, "01C4;;Lu;0;L;;;;;N;;;;01C6;{code}\n"),
  )
  expect failure_of(() => ucd.rules(samples_with(file, line)))
    == "{file.file_name}:1: can't read \"{code}\""
}

test "a damaged digit's line is refused" {
  damaged = samples_with(:unicode_data, "003G;;Nd;0;EN;;1;1;1;N;;;;;\n")
  expect failure_of(() => ucd.words(damaged)) == `UnicodeData.txt:1: can't read "003G"`
}

// One of a file's codes, with all of the file that comes before and after it.
data Code { line: Int, before: Str, digits: Str, after: Str }

// In the samples, a code is a run of four or more hexadecimal digits that begins with a decimal
// one. That leaves out parts of names, such as the ACCE of ACCENT.
fn codes_in(contents: Str) -> List<Code> {
  var codes = List<Code>(), start = 0
  while start < contents.size {
    end = contents.skip(start, hex_digits)
    if end - start >= 4 and contents[start].is_digit() {
      before = contents[..start]
      line = before.count("\n") + 1
      codes.push(Code { line, before, digits: contents[start..end], after: contents[end..] })
    }

    start = end + 1
  }

  codes
}

const hex_digits = ascii_set("0123456789ABCDEF")

test "wherever a code is read, it means the same with four to six digits, and has no other form" {
  file = each(File.all)
  codes = codes_in(sample(file))
  expect not codes.is_empty()
  for Code { line, before, digits, after } in codes {
    number = try digits.parse_digits(16)
    for width in 1..=9 {
      spelling = number.hex(width)
      contents = "{before}{spelling}{after}"
      if spelling.size is 4 | 5 | 6 {
        expect refused_at(samples_with(file, contents)) is none
        expect ucd.rules(samples_with(file, contents)) == ucd.rules(samples)
      } else {
        expect refused_at(samples_with(file, contents)) == "{file.file_name}:{line}"
      }
    }

    // Nothing but a digit makes up a code's length.
    for prefix in ["+", "-", "_", "0x", "U+", "0 "] {
      contents = "{before}{prefix}{number.hex(3)}{after}"
      expect refused_at(samples_with(file, contents)) == "{file.file_name}:{line}"
    }
  }
}

// Surplus fields

test "a line with too many fields is refused" {
  (file, line) = each(
    (File.case_folding, "00DF; F; 0073; 0073;"),
    (File.special_casing, "00DF; 00DF; 1E9E; 1E9E; ; de;"),
    (File.special_casing, "0307; 0307; ; ; lt; After_Soft_Dotted;"),
  )
  expect refused_at(samples_with(file, "# A comment\n{line}\n{sample(file)}"))
    == "{file.file_name}:2"
}

test "UnicodeData.txt is refused if it loses the line break between A and B" {
  joined = samples.unicode_data.replace("\n0042;", "0042;")
  expect refused_at(samples_with(:unicode_data, joined)) == "UnicodeData.txt:2"
}

test "blank fields and a comment may follow a line's last field" {
  extended = "{samples.special_casing}00DF; 00DF; 1E9E; 1E9E; de; ; # capital; sharp s\n"
  cases = CaseTable(ucd.rules(samples_with(:special_casing, extended)))
  expect cases.upper("ß", Language("de")) == "ẞ"
  expect cases.upper("ß", Language("en")) == "SS"
}

test "a stray semicolon in UnicodeData.txt moves a mapping, if the sixteenth field is then blank" {
  shifted = samples.unicode_data.replace("N;;;;0061;", "N;;;;;0061;")
  cases = CaseTable(ucd.rules(samples_with(:unicode_data, shifted)))
  expect cases.lower("A") == "A"
  expect cases.title("A", ucd.words(samples)) == "a"
}

test "a property file may have more fields" {
  extended = "{samples.derived_core_properties}094D ; InCB; Linker\n"
  expect ucd.rules(samples_with(:derived_core_properties, extended)) == ucd.rules(samples)
}

// The files that give rules, and how many fields Unicode defines for each.
const layouts: List<(File, Size)> = [(:unicode_data, 15), (:special_casing, 5), (:case_folding, 3)]

table Field | text: Str  | is_blank: Bool {
  empty     | ""         | true
  spaces    | " \t "     | true
  code      | " 0073"    | false
  language  | " de"      | false
  context   | " After_I" | false
  dash      | "-"        | false
}

fn as_file(lines: [Text]) -> Text { "{lines.join("\n")}\n" }

test "nothing after a line's last field is dropped unread" (added: List<Field>, has_comment: Bool) {
  for (file, field_count) in layouts {
    for at, line in bare_lines(file) {
      fields = line.split(';').list().first_items(field_count) + added.map(field => field.text)
      var lines = bare_lines(file)
      lines[at] = "{fields.join(";")}{if has_comment { "# a; b" } else { "" }}"
      contents = as_file(lines)
      if added.all(field => field.is_blank) {
        expect ucd.rules(samples_with(file, contents)) == ucd.rules(samples)
      } else {
        expect refused_at(samples_with(file, contents)) == "{file.file_name}:{at + 1}"
      }
    }
  }
}

test "no two lines are read as one rule" {
  (file, _) = each(layouts)
  for first in bare_lines(file) {
    for second in bare_lines(file) {
      contents = "{sample(file)}{first}{second}\n"
      expect refused_at(samples_with(file, contents))
        == "{file.file_name}:{bare_lines(file).size + 1}"
    }
  }
}

test "words aren't read from joined lines either" {
  joined = samples.unicode_data.replace("\n", "")
  expect ucd.words(samples_with(:unicode_data, "{joined}\n")) fails ucd.InvalidLine { line: 1, .. }
}

test "a property's line means the same with any further fields" (added: List<Field>) {
  further = added.map(field => ";{field.text}").join("")
  for file in [File.derived_core_properties, File.prop_list] {
    contents = as_file(bare_lines(file).map(line => "{line}{further}"))
    expect ucd.rules(samples_with(file, contents)) == ucd.rules(samples)
  }
}

// Missing and unreadable fields

test "a damaged line is reported with its file" {
  (file, line, reason) = each(
    (File.unicode_data, "0041;A;Lu;0;L", "the line has too few fields"),
    (File.unicode_data, "0041;A;Lu;256;L;;;;;N;;;;;", `can't read "256"`),
    (File.prop_list, "006A..0069; Soft_Dotted", `can't read "006A..0069"`),
  )
  expect failure_of(() => ucd.rules(samples_with(file, line))) == "{file.file_name}:1: {reason}"
}

test "a line with no titlecase column is refused" {
  line = "0041;;Lu;0;L;;;;;N;;;{each("0041;", ";0061")}\n"
  expect failure_of(() => ucd.rules(samples_with(:unicode_data, line)))
    == "UnicodeData.txt:1: the line has too few fields"
}

test "a line that stops before its uppercase mapping is refused" {
  line = each("00DF; 00DF; 0053 0073;\n", "00DF; 00DF; 0053 0073; # SHARP S")
  expect failure_of(() => ucd.rules(samples_with(:special_casing, line)))
    == "SpecialCasing.txt:1: the line has too few fields"
}

test "an unknown context isn't taken for a language" {
  word = each("Final_Sigm", "After_J", "Not_Final", "Not_tr", "t!", "t", "More_Abov")
  expect failure_of(() => ucd.rules(samples_with(:special_casing, "0049; 0131; ; ; {word};")))
    == "SpecialCasing.txt:1: \"{word}\" isn't a language or a known condition"
}

test "a line has at most one language" {
  expect failure_of(() => ucd.rules(samples_with(:special_casing, "0049; 0131; ; ; tr az;")))
    == `SpecialCasing.txt:1: "az" is a second language, and needs a line of its own`
}

test "a damaged line of CaseFolding.txt is refused with its reason" {
  (line, reason) = each(
    ("0041; C", "the line has too few fields"),
    ("0041; C;", "the line has too few fields"),
    ("0041; C; 0061; 0062;", "the line has too many fields"),
    ("0041; X; 0061;", `can't read "X"`),
  )
  expect failure_of(() => ucd.fold_rules("# A comment\n{line}\n")) == "CaseFolding.txt:2: {reason}"
}
