// Adds a user's own rules to the end of Unicode's.

import lettercase { CaseTable, Language, Rule }
import lettercase/ucd
import ./support/excerpt { files, words }

fn corrected(rules: [Rule]) -> CaseTable { CaseTable(ucd.rules(files) + rules) }

test "a general correction to uppercase doesn't beat a titlecase mapping" {
  expect corrected([Rule.upper('i', "İ")]).title("i", words) == "I"
}

test "a language's uppercase rule beats Unicode's general titlecase one" {
  cases = corrected([Rule.upper('i', "İ").only_in(Language("crh"))])
  expect cases.title("iş", words, Language("crh")) == "İş"
  expect cases.title("iş", words, Language("en")) == "Iş"
}
