// Reads Unicode's files when a line has been mistyped or damaged.

import lettercase { CaseTable }
import lettercase/ucd
import ./sample_files { File, refusal, sample, samples_with }

test "a code that's too short or too long is refused" {
  (file, line) = each(
    (File.special_casing, "00DF; 00DF; 1E9E; de;"),
    (File.special_casing, "00DF; 00DF; 1E9E; 1E9E de;"),
    (File.case_folding, "0049; C; 006;"),
    (File.case_folding, "49; C; 0069;"),
    (File.case_folding, "0049; C; 0000069;"),
    (File.unicode_data, "0074;LATIN SMALL LETTER T;Ll;0;L;;;;;N;;;0054;;005"),
    (File.derived_core_properties, "041..005A ; Cased"),
  )
  expect refusal(samples_with(file, "# A comment\n{line}\n{sample(file)}")) == "{file.file_name}:2"
}

test "a code may have five or six digits" {
  expect CaseTable(ucd.fold_rules("10400; C; 10428;")).fold("\u{10400}") == "\u{10428}"
  expect CaseTable(ucd.fold_rules("000049; C; 000069;")).fold("I") == "i"
}
