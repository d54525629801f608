// Reads CaseFolding.txt.

import lettercase { CaseTable, Language }
import lettercase/ucd
import ./support/excerpt { cases, files }

test "folding is full, and Turkic lines are just for Turkish and Azerbaijani" {
  folds = CaseTable(ucd.fold_rules(files.case_folding))
  expect folds.fold("ẞßIİ") == "ssssii\u{307}"
  expect folds.fold("ẞßIİ", Language(each("tr", "az"))) == "ssssıi"
  expect folds.fold("ẞßIİ", Language(each("lt", "en", "kk"))) == "ssssii\u{307}"
}

test "a Lithuanian I with a grave accent doesn't equal its own lowercase" {
  lithuanian = Language("lt")
  lowercase = cases.lower("\u{cc}", lithuanian)
  expect lowercase == "i\u{307}\u{300}"
  expect cases.fold("\u{cc}", lithuanian) == "\u{ec}"
  expect not cases.equals_ignoring_case("\u{cc}", lowercase, lithuanian)
}
