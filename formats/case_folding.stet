// Reads CaseFolding.txt, whose lines are `code; status; mapping;`.

import ../core/language { Language }
import ../core/rule { Rule }
import ./records

const status_column = 1
const mapping_column = 2

const turkic_languages: List<Language> = [Language("tr"), Language("az")]

pub fn rules(contents: Str) -> List<Rule> {
  var found = List<Rule>()
  for record in records.parse("CaseFolding.txt", contents, last_column: mapping_column) {
    rule = Rule.fold(record.char(), record.sequence(mapping_column))

    // A line with no mapping would otherwise delete its character.
    if rule.to.is_empty() { fail record.error(:too_few_fields) }
    match record.field(status_column) {
      "C" | "F" => found.push(rule)
      "T" => found.append(turkic_languages.map(language => rule.only_in(language)))
      "S" => {}  // This is the one-character alternative to an F line.
      status => fail record.error(:invalid_field(status))
    }
  }

  found
}
