// Reads CaseFolding.txt.

import lettercase { CaseTable, Language }
import lettercase/ucd
import ./support/excerpt { files }

test "folding is full, and Turkic lines are just for Turkish and Azerbaijani" {
  cases = CaseTable(ucd.fold_rules(files.case_folding))
  expect cases.fold("ẞßIİ") == "ssssii\u{307}"
  expect cases.fold("ẞßIİ", Language(each("tr", "az"))) == "ssssıi"
  expect cases.fold("ẞßIİ", Language(each("lt", "en", "kk"))) == "ssssii\u{307}"
}
