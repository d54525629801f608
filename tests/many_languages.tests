// A table may hold a whole alphabet for each of its languages.

import lettercase { CaseTable, Language, Rule }

fn capital(number: Int) -> Char { Char.of(u32(0x1000 + number)) else panic("it's a character") }

test "a table that folds the same alphabet in 600 languages is built in time" {
  var rules = List<Rule>()
  for number in 0..600 {
    language = Language("x{number}")
    for letter in 0..60 {
      rules.push(Rule.fold(capital(letter), "{number}").only_in(language))
    }
  }

  expect CaseTable(rules).fold("{capital(59)}", Language("x599")) == "599"
}

// How a table's languages and letters are related.
type Layout { shares_letters: Bool, has_general_rules: Bool, are_regions: Bool }

fn Layout.language(self, number: Int) -> Language {
  Language(if @are_regions { "x-{number}" } else { "x{number}" })
}

fn Layout.capital(self, number: Int, letter: Int) -> Char {
  capital(if @shares_letters { letter } else { 60 * number + letter })
}

test "a large table is built in time, however its rules are spread over its languages" {
  layout = Layout {
    shares_letters: each(true, false),
    has_general_rules: each(true, false),
    are_regions: each(true, false),
  }

  var rules = List<Rule>()
  if layout.has_general_rules {
    for letter in 0..60 { rules.push(Rule.fold(capital(letter), "general")) }
  }

  for number in 0..400 {
    language = layout.language(number)
    for letter in 0..60 {
      rules.push(Rule.fold(layout.capital(number, letter), "{number}").only_in(language))
    }
  }

  cases = CaseTable(rules)
  for number in 0..400 {
    expect cases.fold("{layout.capital(number, 59)}", layout.language(number)) == "{number}"
  }
}
