// Reads Unicode's files with each kind of line break.

import lettercase { CaseTable, Language }
import lettercase/ucd
import ./sample_files { samples }

fn with_lone_crs(contents: Str) -> Text { "# A comment\n{contents}".replace("\n", "\r") }

test "files whose lines end in a lone CR keep their rules" {
  files = ucd.Files {
    unicode_data: with_lone_crs(samples.unicode_data),
    special_casing: with_lone_crs(samples.special_casing),
    case_folding: with_lone_crs(samples.case_folding),
    derived_core_properties: with_lone_crs(samples.derived_core_properties),
    prop_list: with_lone_crs(samples.prop_list),
  }

  cases = CaseTable(ucd.rules(files))
  expect cases.lower("IΣ", Language("tr")) == "ıς"
  expect cases.fold("Aß") == "ass"
  expect cases.title("ABBA", ucd.words(files)) == "Abba"
}

test "a refusal counts LF, CR LF and CR as one line break each" {
  contents = "# note\n0041; C; 0061;\n0042; C; 62;\n".replace("\n", each("\n", "\r\n", "\r"))
  expect ucd.fold_rules(contents) fails ucd.InvalidLine { file: "CaseFolding.txt", line: 3, .. }
}
