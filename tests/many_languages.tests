// A table may hold a whole alphabet for each of its languages.

import lettercase { CaseTable, Language, Rule }

fn capital(number: Int) -> Char { Char.of(u32(0x1000 + number)) else panic("it's a character") }

test "a table that folds the same alphabet in 600 languages is built in time" {
  var rules = List<Rule>()
  for number in 0..600 {
    language = Language("x{number}")
    for letter in 0..60 {
      rules.push(Rule.fold(capital(letter), "{number}").only_in(language))
    }
  }

  expect CaseTable(rules).fold("{capital(59)}", Language("x599")) == "599"
}
