// Reads Unicode's files when they've been cut short, as by a download that stopped.

import lettercase { Rule }
import lettercase/ucd
import ./support/failures { failure_of }
import ./support/sample_files { File, bare_lines, sample, samples, samples_with }

test "a Turkish line that's cut before its language doesn't become a general rule" {
  expect failure_of(() => ucd.rules(samples_with(:special_casing, "0049; 0131; 0049; 0049;")))
    == "SpecialCasing.txt:1: the file stops inside this line. If the line is whole, add a line break"
}

test "a mapping that's cut in two is refused" {
  cut = each("00DF; F; 0073", "0041; C; 006")
  expect ucd.fold_rules(cut) fails ucd.InvalidLine { line: 1, problem: :cut_short, .. }
}

test "a line that stops in its titlecase mapping is refused, so uppercase never takes its place" {
  line = "10D0;GEORGIAN LETTER AN;Ll;0;L;;;;;N;;;1C90;;{each("", " ", "10", "10D0")}"
  cut = samples_with(:unicode_data, line)
  expect ucd.rules(cut) fails ucd.InvalidLine { line: 1, problem: :cut_short, .. }
}

test "a titlecase mapping that's cut in two is refused, even with no uppercase one" {
  cut = samples_with(
    :unicode_data,
    "01C4;LATIN CAPITAL LETTER DZ WITH CARON;Lu;0;L;;;;;N;;;;01C6;01C",
  )
  expect ucd.rules(cut) fails ucd.InvalidLine { line: 1, problem: :cut_short, .. }
}

test "words aren't read from a line that stops in its category" {
  cut = samples_with(:unicode_data, "0031;DIGIT ONE;N")
  expect ucd.words(cut) fails ucd.InvalidLine { problem: :cut_short, .. }
}

fn cuts(contents: Str) -> List<Text> {
  ["\n", "\r\n", "\r"].flat_map(ending => {
    file = contents.replace("\n", ending)
    List.filled_by(file.size + 1, size => "{file[..size]}")
  })
}

// The sets in a rule's conditions are left out, since they shrink with the lines that are missing.
fn outline(rule: Rule) -> Text {
  "{rule.operation} {rule.from} to {rule.to} in {rule.language} if {rule.conditions.size}"
}

test "wherever a file is cut, it gives no rule that the whole file doesn't" {
  whole = Set.of(ucd.rules(samples).map(outline))
  file = each(File.all)
  for cut in cuts(sample(file)) {
    rules = ucd.rules(samples_with(file, cut)) catch _ { continue }
    expect whole.has_all(Set.of(rules.map(outline)))
  }
}

test "a file of whole lines is read the same with or without its last line break" {
  file = each(File.all)
  lines =
    each(sample(file).lines().join("\n"), bare_lines(file).map(line => line.trim()).join("\n"))
  contents = "{lines}{each("", "\n", "\r\n", "\r")}"
  expect ucd.rules(samples_with(file, contents)) == ucd.rules(samples)
}
