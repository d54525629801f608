// Reads rules from the files of the Unicode Character Database (UCD).

pub module

import ./formats/records
import ./lettercase { Language, Rule }

pub type InvalidLine = records.InvalidLine
pub type Problem = records.Problem

const turkic_languages: List<Language> = [Language("tr"), Language("az")]

// Reads the contents of CaseFolding.txt as full folding, in which ß becomes ss.
pub fn fold_rules(case_folding: Str) -> List<Rule> fails InvalidLine {
  var found = List<Rule>()
  for record in records.parse("CaseFolding.txt", case_folding) {
    rule = Rule.fold(record.char(0), record.sequence(2))

    // A line that was cut short would otherwise delete its character.
    if rule.to.is_empty() { fail record.error(:too_few_fields) }
    match record.field(1) {
      "C" | "F" => found.push(rule)
      "T" => found.append(turkic_languages.map(language => rule.only_in(language)))
      "S" => {}  // This is the one-character alternative to an F line.
      status => fail record.error(:invalid_field(status))
    }
  }

  found
}
