// Checks that a table's fold rules leave folded text alone, in every language.

import ./fold_spec {
  fold_ignores_context, folded_code, has_no_conditions, is_folded, is_stable, is_stable_in,
  named_languages_are_enough, names_all_languages,
}
import ./language { Language }
import ./rule { Rule }
import ./rule_index { RuleIndex }

pub type UnstableFold = has_conditions(Char) | chain(FoldChain)

// In this language, `from` folds to `once`, and that folds to something different.
pub data FoldChain { language: Language, from: Char, once: Text, twice: Text }

UnstableFold is Shown {
  fn text(self) -> Text {
    match self {
      :has_conditions(from) => "the fold rule for {describe(from)} can't have conditions"
      :chain(FoldChain { language, from, once, twice }) => {
        place = if language.is_general() { "" } else { " in language {language}" }
        "{describe(from)} folds to \"{once}\" and then to \"{twice}\"{place}"
      }
    }
  }
}

fn describe(char: Char) -> Text { "'{char}' (U+{Int(char).hex(4).upper_ascii()})" }

pub fn check_stable(index: RuleIndex) fails UnstableFold {
  claim succeeds == is_stable(index.rules)

  // Folding changes a character's neighbors, so a condition could come true the second time.
  for rule in index.rules {
    if rule.operation == :fold and not rule.conditions.is_empty() {
      fail :has_conditions(rule.from)
    }
  }

  // Any other language folds like the narrowest of these that covers it.
  languages = fold_languages(index.rules)
  for language in languages { check_stable_in(index, language) }

  prove every other: Language { is_stable_in(index.rules, other) } by {
    named_languages_are_enough(index.rules, languages, other)
  }
}

fn fold_languages(rules: [Rule]) -> List<Language> {
  claim names_all_languages(rules, result)

  var languages: List<Language> = [Language.general()]
  for rule in rules {
    if rule.operation == :fold and not languages.has(rule.language) {
      languages.push(rule.language)
    }
  }

  languages
}

fn check_stable_in(index: RuleIndex, language: Language) fails UnstableFold {
  proved require has_no_conditions(index.rules)
  claim succeeds == is_stable_in(index.rules, language)

  for rule in index.rules {
    // Another language's rule can't start a chain here, and trying each would take cubic time.
    if rule.operation != :fold or not rule.language.covers(language) { continue }
    if find_chain(index, language, rule.from) is some(chain) { fail :chain(chain) }
  }
}

fn find_chain(index: RuleIndex, language: Language, from: Char) -> FoldChain? {
  proved require has_no_conditions(index.rules)
  claim (result is none)
    == is_folded(index.rules, language, folded_code(index.rules, language, Int(from)))

  once = index.convert(:fold, "{from}", language)
  twice = index.convert(:fold, once, language)
  proof utf8_one(Int(from))
  proof fold_ignores_context(index.rules, "{from}", language)
  proof fold_ignores_context(index.rules, once, language)
  if once == twice { none } else { FoldChain { language, from, once, twice } }
}
