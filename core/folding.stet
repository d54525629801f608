// Keeps folding stable. It checks that a table's fold rules leave folded text alone, in every
// language, and ignores characters in a way that does too.

part proofs/folding, proofs/ignoring

import ./char_set { CharSet }
import ./condition { without }
import ./fold_spec { FoldRequest, decoded, text_decodes_to_its_chars }
import ./language { Language }
import ./rule { Request, Rule, beats, converted, expected, is_winner, replacement }
import ./rule_index { RuleIndex }

pub type UnstableFold = has_conditions(Char) | chain(FoldChain)

// In this language, `from` folds to `once`, and that folds to something different.
pub data FoldChain { language: Language, from: Char, once: Text, twice: Text }

UnstableFold is Shown {
  fn text(self) -> Text {
    match self {
      :has_conditions(from) => "the fold rule for {describe(from)} can't have conditions"
      :chain(FoldChain { language, from, once, twice }) => {
        place = if language.is_general() { "" } else { " in language {language}" }
        "{describe(from)} folds to \"{once}\" and then to \"{twice}\"{place}"
      }
    }
  }
}

fn describe(char: Char) -> Text { "'{char}' (U+{Int(char).hex(4).upper_ascii()})" }

pub fn check_stable(index: RuleIndex) fails UnstableFold {
  claim succeeds == is_stable(index.rules)

  // Folding changes a character's neighbors, so a condition could come true the second time.
  for rule in index.rules {
    if rule.operation == :fold and not rule.conditions.is_empty() {
      fail :has_conditions(rule.from)
    }
  }

  // Any other language folds like the narrowest of these that covers it.
  languages = fold_languages(index.rules)
  for language in languages { check_stable_in(index, language) }

  prove every other: Language { is_stable_in(index.rules, other) } by {
    named_languages_are_enough(index.rules, languages, other)
  }
}

fn fold_languages(rules: [Rule]) -> List<Language> {
  claim names_all_languages(rules, result)

  var languages: List<Language> = [Language.general()]
  for rule in rules {
    if rule.operation == :fold and not languages.has(rule.language) {
      languages.push(rule.language)
    }
  }

  languages
}

fn check_stable_in(index: RuleIndex, language: Language) fails UnstableFold {
  proved require has_no_conditions(index.rules)
  claim succeeds == is_stable_in(index.rules, language)

  for rule in index.rules {
    // Another language's rule can't start a chain here, and trying each would take cubic time.
    if rule.operation != :fold or not rule.language.covers(language) { continue }
    if find_chain(index, language, rule.from) is some(chain) { fail :chain(chain) }
  }
}

fn find_chain(index: RuleIndex, language: Language, from: Char) -> FoldChain? {
  proved require has_no_conditions(index.rules)
  claim (result is none)
    == is_folded(index.rules, language, folded_code(index.rules, language, Int(from)))

  once = index.convert(:fold, "{from}", language)
  twice = index.convert(:fold, once, language)
  proof utf8_one(Int(from))
  proof fold_ignores_context(index.rules, "{from}", language)
  proof fold_ignores_context(index.rules, once, language)
  if once == twice { none } else { FoldChain { language, from, once, twice } }
}

// Stability is a condition of the claim and not a `proved require`, since that on a `pub` function
// makes every user's release repeat the package's proofs.
pub fn fold_ignoring(index: RuleIndex, text: Str, language: Language, ignoring: CharSet) -> Text {
  spec request = FoldRequest { rules: index.rules, language, ignoring }
  claim if is_stable(index.rules) { result.bytes == request.expected(text.bytes) }

  once = index.convert(:fold, ignoring.removed_from(text), language)

  // A rule may have produced an ignored character, as İ does a dot above. Folding that text again
  // would change it, so it's done here. A third fold never changes anything.
  kept = ignoring.removed_from(once)
  proof text_decodes_to_its_chars(once)
  proof if is_stable(index.rules) {
    rules_keep_their_output(request, without(decoded(text.bytes), ignoring))
  }

  if kept == once { once } else { index.convert(:fold, kept, language) }
}

// No fold rule has conditions, and in every language, what a character folds to is folded.
pub spec fn is_stable(rules: [Rule]) -> Bool {
  has_no_conditions(rules) and every language: Language { is_stable_in(rules, language) }
}

spec fn has_no_conditions(rules: [Rule]) -> Bool {
  every rule in rules {
    if rule.operation == :fold { rule.conditions.is_empty() }
  }
}

spec fn is_stable_in(rules: [Rule], language: Language) -> Bool {
  every rule in rules {
    if rule.operation == :fold {
      is_folded(rules, language, folded_code(rules, language, Int(rule.from)))
    }
  }
}

spec fn is_folded(rules: [Rule], language: Language, text: [u8]) -> Bool {
  folded_codes(rules, language, utf8_chars(text)) == text
}

spec fn folded_codes(rules: [Rule], language: Language, codes: [Int]) -> [u8] {
  last = codes.last() else return []
  folded_codes(rules, language, codes[..codes.size - 1]) + folded_code(rules, language, last)
}

spec fn folded_code(rules: [Rule], language: Language, code: Int) -> [u8] {
  match range_list(0, rules.size).find_where(id => folds_by(rules, id, language, code)) {
    some(id) => rules[id].to.bytes
    none => if 0 <= code <= 0x10ffff { utf8_of(code) } else { [] }
  }
}

// Of the rules that fold a code point in this language, none beats this one.
spec fn folds_by(rules: [Rule], id: Int, language: Language, code: Int) -> Bool {
  0 <= id < rules.size and can_fold(rules[id], language, code) and every other in 0..rules.size {
    if can_fold(rules[other], language, code) { not beats(rules, other, id) }
  }
}

spec fn can_fold(rule: Rule, language: Language, code: Int) -> Bool {
  rule.operation == :fold and Int(rule.from) == code and rule.language.covers(language)
}
