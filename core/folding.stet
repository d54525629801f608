// Checks that a table's fold rules leave folded text alone, in every language.

import ./language { Language }
import ./rule { Rule, rank }
import ./rule_index { RuleIndex }

pub type UnstableFold = has_conditions(Char) | chain(FoldChain)

// In this language, `from` folds to text that contains `through`, which folds to something else.
pub data FoldChain { language: Language, from: Char, through: Char }

UnstableFold is Shown {
  fn text(self) -> Text {
    match self {
      :has_conditions(from) => "the fold rule for {describe(from)} can't have conditions"
      :chain(FoldChain { language, from, through }) => {
        place = if language.is_general() { "" } else { " in language {language}" }
        "folding {describe(from)} gives {describe(through)}, which isn't folded{place}"
      }
    }
  }
}

fn describe(char: Char) -> Text { "'{char}' (U+{Int(char).hex(4).upper_ascii()})" }

pub spec fn is_stable(rules: [Rule]) -> Bool {
  has_no_conditions(rules) and every first in 0..rules.size { starts_no_chain(rules, first) }
}

spec fn has_no_conditions(rules: [Rule]) -> Bool {
  every rule in rules {
    if rule.operation == :fold { rule.conditions.is_empty() }
  }
}

spec fn starts_no_chain(rules: [Rule], first: Int) -> Bool {
  every second in 0..rules.size {
    every language: Language { not is_chain(rules, first, second, language) }
  }
}

// The language folds by both rules, and the second changes a character that the first produces.
pub spec fn is_chain(rules: [Rule], first: Int, second: Int, language: Language) -> Bool {
  folds_by(rules, first, language)
    and folds_by(rules, second, language)
    and rules[first].to.chars.remaining().has(rules[second].from)
    and rules[second].to.bytes != utf8_of(Int(rules[second].from))
}

// Of the rules that fold a character in this language, this one has the highest rank.
pub spec fn folds_by(rules: [Rule], id: Int, language: Language) -> Bool {
  0 <= id < rules.size and can_fold(rules[id], language) and every other in 0..rules.size {
    if rules[other].from == rules[id].from and can_fold(rules[other], language) {
      rank(rules, other) <= rank(rules, id)
    }
  }
}

fn can_fold(rule: Rule, language: Language) -> Bool {
  rule.operation == :fold and rule.language.covers(language)
}

pub fn check_stable(index: RuleIndex) fails UnstableFold {
  claim succeeds == is_stable(index.rules)

  // Folding changes a character's neighbors, so a condition could come true the second time.
  for rule in index.rules {
    if rule.operation == :fold and not rule.conditions.is_empty() {
      fail :has_conditions(rule.from)
    }
  }

  for first in 0..index.rules.size {
    if find_chain(index, first) is some(chain) { fail :chain(chain) }
  }
}

fn find_chain(index: RuleIndex, first: Size) -> FoldChain? {
  require first < index.rules.size
  claim (result is none) == starts_no_chain(index.rules, first)

  rule = index.rules[first]
  if rule.operation != :fold { return none }

  produced = rule.to.char_list()
  for second in produced.flat_map(char => copy index.ids_for(char)) {
    next = index.rules[second]
    if next.to != "{next.from}" and shared_language(index, first, second) is some(language) {
      prove is_chain(index.rules, first, second, language)
      return FoldChain { language, from: rule.from, through: next.from }
    }
  }

  none
}

// Returns a language that folds by both rules, if there is one. Only the narrower of their two
// languages has to be tried, since a still narrower one can only add rules that beat them.
fn shared_language(index: RuleIndex, first: Size, second: Size) -> Language? {
  require first < index.rules.size, second < index.rules.size
  claim if result is some(language) {
    folds_by(index.rules, first, language) and folds_by(index.rules, second, language)
  } else {
    every language: Language {
      not (folds_by(index.rules, first, language) and folds_by(index.rules, second, language))
    }
  }

  a = index.rules[first].language
  b = index.rules[second].language
  narrower = if a.covers(b) { b } else { a }
  if is_used(index, first, narrower) and is_used(index, second, narrower) { narrower } else { none }
}

fn is_used(index: RuleIndex, id: Size, language: Language) -> Bool {
  require id < index.rules.size
  claim result == folds_by(index.rules, id, language)

  rules = index.rules
  rivals = index.ids_for(rules[id].from)
  can_fold(rules[id], language)
    and not rivals.any(
      rival => can_fold(rules[rival], language) and rank(rules, id) < rank(rules, rival)
    )
}
