// The definitions of folding, with or without characters to ignore, and of a stable table. Nothing
// here is built.
//
// Folding by the rules is defined twice. `FoldRequest.by_rules` is what a caller is promised. It's
// rule.stet's definition of every conversion, in which a character's fate may depend on its
// neighbors. `folded_codes` folds each code point alone, so that two texts can be folded apart and
// joined. Stability needs that form, since checking single characters has to cover every text. The
// two agree if no fold rule has conditions, as proofs/folding.stet shows.

part proofs/folding, proofs/stability, proofs/ignoring

import ./char_set { CharSet }
import ./condition { without }
import ./language { Language }
import ./rule { Request, Rule, beats, converted, expected }

// Folding a text

pub spec data FoldRequest { rules: List<Rule>, language: Language, ignoring: CharSet }

// What a text folds to. The second pass is for ignored characters that the rules produced.
pub spec fn FoldRequest.expected(self, text: [u8]) -> [u8] { @one_pass(@one_pass(text)) }

// Leaves out each of the text's characters that's ignored, and folds the others by the rules.
pub spec fn FoldRequest.one_pass(self, text: [u8]) -> [u8] {
  @by_rules(without(decoded(text), @ignoring))
}

pub spec fn FoldRequest.by_rules(self, chars: [Char]) -> [u8] {
  converted(@rules, Request { kind: :fold, language: @language, chars }, chars.size)
}

pub spec fn decoded(text: [u8]) -> [Char] { utf8_chars(text).map(code => char_of(code)) }

// Decoding never gives a code that isn't a character's.
spec fn char_of(code: Int) -> Char {
  if 0 <= code < 0xd800 or 0xe000 <= code <= 0x10ffff { Char(u32(code)) } else { '\u{fffd}' }
}

// Folding each code point alone

spec fn folded_codes(rules: [Rule], language: Language, codes: [Int]) -> [u8] {
  last = codes.last() else return []
  folded_codes(rules, language, codes[..codes.size - 1]) + folded_code(rules, language, last)
}

pub spec fn folded_code(rules: [Rule], language: Language, code: Int) -> [u8] {
  match range_list(0, rules.size).find_where(id => folds_by(rules, id, language, code)) {
    some(id) => rules[id].to.bytes
    none => if 0 <= code <= 0x10ffff { utf8_of(code) } else { [] }
  }
}

// Of the rules that fold a code point in this language, none beats this one.
spec fn folds_by(rules: [Rule], id: Int, language: Language, code: Int) -> Bool {
  0 <= id < rules.size and can_fold(rules[id], language, code) and every other in 0..rules.size {
    if can_fold(rules[other], language, code) { not beats(rules, other, id) }
  }
}

spec fn can_fold(rule: Rule, language: Language, code: Int) -> Bool {
  rule.operation == :fold and Int(rule.from) == code and rule.language.covers(language)
}

// Stability

// No fold rule has conditions, and in every language, what a character folds to is folded.
pub spec fn is_stable(rules: [Rule]) -> Bool {
  has_no_conditions(rules) and every language: Language { is_stable_in(rules, language) }
}

pub spec fn has_no_conditions(rules: [Rule]) -> Bool {
  every rule in rules {
    if rule.operation == :fold { rule.conditions.is_empty() }
  }
}

pub spec fn is_stable_in(rules: [Rule], language: Language) -> Bool {
  every rule in rules {
    if rule.operation == :fold {
      is_folded(rules, language, folded_code(rules, language, Int(rule.from)))
    }
  }
}

pub spec fn is_folded(rules: [Rule], language: Language, text: [u8]) -> Bool {
  folded_codes(rules, language, utf8_chars(text)) == text
}
