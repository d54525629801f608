// The definition of what titlecasing does to a text.

import ./condition { without }
import ./language { Language }
import ./rule { Request, Rule, RuleKind, replacement }
import ./titlecase { TitleOptions }
import ./words { Words }

// A text, and all that decides its titlecase.
pub spec data TitleRequest {
  rules: List<Rule>,
  words: Words,
  language: Language,
  options: TitleOptions,
  chars: List<Char>,
}

pub spec fn title_request(
  rules: [Rule],
  text: Str,
  words: Words,
  language: Language,
  options: TitleOptions,
) -> TitleRequest {
  TitleRequest { rules, words, language, options, chars: text.chars.remaining() }
}

pub spec fn TitleRequest.is_mark(self, at: Int) -> Bool {
  @chars.get(at) is some(char) and @words.marks.includes(char)
}

pub spec fn TitleRequest.is_letter(self, at: Int) -> Bool {
  @chars.get(at) is some(char) and @words.letters.includes(char) and not @is_mark(at)
}

pub spec fn TitleRequest.follows_letter(self, at: Int) -> Bool {
  0 <= at <= @chars.size
    and without(@chars[..at], @words.marks).last() is some(char)
    and @words.letters.includes(char)
}

pub spec fn TitleRequest.begins_word(self, at: Int) -> Bool {
  @is_letter(at) and not @follows_letter(at)
}

// What the rules make of the character at this position, where conditions see the whole text.
pub spec fn TitleRequest.mapped(self, kind: RuleKind, at: Int) -> [u8] {
  replacement(@rules, Request { kind, language: @language, chars: @chars }, at)
}

pub spec fn TitleRequest.begins_pair(self, at: Int) -> Bool {
  @is_letter(at + 1) and any pair in @words.pairs {
    pair.language.covers(@language)
      and pair.lowercase.bytes == @mapped(:lower, at) + @mapped(:lower, at + 1)
  }
}

// The start of the word at `first` is one letter or a pair, and then any marks.
pub spec fn TitleRequest.is_in_start(self, first: Int, at: Int) -> Bool {
  letters_end = if @begins_pair(first) { first + 2 } else { first + 1 }
  first <= at and every between in letters_end..at + 1 { @is_mark(between) }
}

pub spec fn TitleRequest.begins_capitalized_word(self, at: Int) -> Bool {
  @begins_word(at)
    and not (@options.first_word_only and any earlier in 0..at { @begins_word(earlier) })
}

pub spec fn TitleRequest.is_capitalized(self, at: Int) -> Bool {
  any first in 0..at + 1 { @begins_capitalized_word(first) and @is_in_start(first, at) }
}

// What the character at this position turns into.
pub spec fn TitleRequest.piece(self, at: Int) -> [u8] {
  char = @chars.get(at) else return []
  if @is_capitalized(at) { return @mapped(:title, at) }
  if @options.keep_rest { utf8_of(Int(char)) } else { @mapped(:lower, at) }
}

// What the first `count` characters turn into.
pub spec fn TitleRequest.titled(self, count: Int) -> [u8] {
  if count <= 0 { return [] }
  @titled(count - 1) + @piece(count - 1)
}

// What the whole text turns into.
pub spec fn TitleRequest.expected(self) -> [u8] { @titled(@chars.size) }
