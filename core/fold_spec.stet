// The definition of folding with a set of characters to ignore. Nothing here is built.

import ./char_set { CharSet }
import ./condition { without }
import ./language { Language }
import ./rule { Request, Rule, converted }

pub spec data FoldRequest { rules: List<Rule>, language: Language, ignoring: CharSet }

// What a text folds to. The second pass is for ignored characters that the rules produced.
pub spec fn FoldRequest.expected(self, text: [u8]) -> [u8] { @one_pass(@one_pass(text)) }

// Leaves out each of the text's characters that's ignored, and folds the others by the rules.
pub spec fn FoldRequest.one_pass(self, text: [u8]) -> [u8] {
  @by_rules(without(decoded(text), @ignoring))
}

pub spec fn FoldRequest.by_rules(self, chars: [Char]) -> [u8] {
  converted(@rules, Request { kind: :fold, language: @language, chars }, chars.size)
}

pub spec fn decoded(text: [u8]) -> [Char] { utf8_chars(text).map(code => char_of(code)) }

// Decoding never gives a code that isn't a character's.
spec fn char_of(code: Int) -> Char {
  if 0 <= code < 0xd800 or 0xe000 <= code <= 0x10ffff { Char(u32(code)) } else { '\u{fffd}' }
}

pub proof fn text_decodes_to_its_chars(text: Str) {
  claim decoded(text.bytes) == text.chars.remaining()
}
