// Adds a user's own rules to the end of Unicode's.

import lettercase { CaseTable, Language, Rule }
import lettercase/ucd
import ./support/excerpt { files, words }

fn corrected(rules: [Rule]) -> CaseTable { CaseTable(ucd.rules(files) + rules) }

test "a general correction to uppercase doesn't beat a titlecase mapping" {
  expect corrected([Rule.upper('i', "İ")]).title("i", words) == "I"
}

test "a language's uppercase rule beats Unicode's general titlecase one" {
  cases = corrected([Rule.upper('i', "İ").only_in(Language("crh"))])
  expect cases.title("iş", words, Language("crh")) == "İş"
  expect cases.title("iş", words, Language("en")) == "Iş"
}

test "a language's uppercase rule changes its titlecase, until a titlecase rule is put beside it" {
  greek = Language("el")
  unaccented = Rule.upper('\u{386}', "\u{391}").only_in(greek)
  alone = corrected([unaccented])
  expect alone.upper("Άννα", greek) == "ΑΝΝΑ"
  expect alone.title("Άννα", words, greek) == "Αννα"
  expect alone.title("Άννα", words, Language("en")) == "Άννα"

  both = corrected([unaccented, Rule.title('\u{386}', "\u{386}").only_in(greek)])
  expect both.title("Άννα", words, greek) == "Άννα"
  expect both.upper("Άννα", greek) == "ΑΝΝΑ"
}

test "a correction with no conditions doesn't beat the line for a final sigma" {
  expect corrected([Rule.upper('Σ', "\u{3f9}")]).upper("ΣΟΦΟΣ") == "\u{3f9}ΟΦΟΣ"
}

test "a region's correction reaches only the tags that begin with its own" {
  cases = corrected([Rule.upper('ß', "ẞ").only_in(Language("de-CH"))])
  expect cases.upper("ß", Language("de-CH-1996")) == "ẞ"
  expect cases.upper("ß", Language("de-Latn-CH")) == "SS"
}
