// Reads Unicode's files with each kind of line break.

import lettercase { CaseTable, Language }
import lettercase/ucd
import ./support/sample_files { File, refused_at, sample, samples, samples_with }

fn with_lone_crs(contents: Str) -> Text { "# A comment\n{contents}".replace("\n", "\r") }

test "files whose lines end in a lone CR keep their rules" {
  files = ucd.Files {
    unicode_data: with_lone_crs(samples.unicode_data),
    special_casing: with_lone_crs(samples.special_casing),
    case_folding: with_lone_crs(samples.case_folding),
    derived_core_properties: with_lone_crs(samples.derived_core_properties),
    prop_list: with_lone_crs(samples.prop_list),
  }

  cases = CaseTable(ucd.rules(files))
  expect cases.lower("IΣ", Language("tr")) == "ıς"
  expect cases.fold("Aß") == "ass"
  expect cases.title("ABBA", ucd.words(files)) == "Abba"
}

test "a byte order mark and Windows line endings make no difference" {
  contents = "# A comment\n\n{samples.case_folding}"
  expect ucd.fold_rules("\u{feff}{contents.replace("\n", "\r\n")}") == ucd.fold_rules(contents)
}

test "a refusal counts LF, CR LF and CR as one line break each" {
  contents = "# note\n0041; C; 0061;\n0042; C; 62;\n".replace("\n", each("\n", "\r\n", "\r"))
  expect ucd.fold_rules(contents) fails ucd.InvalidLine { file: "CaseFolding.txt", line: 3, .. }
}

table Ending | text: Str {
  lf         | "\n"
  cr_lf      | "\r\n"
  cr         | "\r"
}

table Filler | text: Str {
  empty      | ""
  blank      | " "
  comment    | "# 0042; C; 0062;"
}

// Ends each line in the next of the endings, and starts on them again when they run out.
fn joined(lines: [Str], endings: [Ending]) -> Text {
  var contents = ""
  for at, line in lines {
    contents.add(line)

    // An LF directly after a CR would be the second half of one line break.
    ending = endings[at % endings.size]
    contents.add(if ending == :lf and contents.ends_with("\r") { "\r\n" } else { ending.text })
  }

  contents
}

test "any mix of line breaks gives the same rules and line numbers" (
  first: Ending,
  others: List<Ending>,
  fillers: List<Filler>,
) {
  endings = [first] + others
  byte_order_mark = each("", "\u{feff}")
  for file in File.all {
    lines = sample(file).lines().flat_map(line => fillers.map(filler => filler.text) + [line])
    contents = "{byte_order_mark}{joined(lines, endings)}"
    expect ucd.rules(samples_with(file, contents)) == ucd.rules(samples)

    damaged = joined(lines + ["0041"], endings)
    expect refused_at(samples_with(file, damaged)) == "{file.file_name}:{lines.size + 1}"
  }
}
