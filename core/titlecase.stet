// Capitalizes the start of each word, and lowercases the rest.

part proofs/titlecase

import ./context { Context }
import ./language { Language }
import ./rule_index { RuleIndex }
import ./title_spec { TitleRequest, title_request }
import ./words { Words }

pub data TitleOptions {
  first_word_only: Bool = false,  // Later words are treated like the rest.
  keep_rest: Bool = false,  // Whatever isn't capitalized stays as it was, and isn't lowercased.
}

pub fn convert(
  index: RuleIndex,
  text: Str,
  words: Words,
  language: Language,
  options: TitleOptions,
) -> Text {
  spec request = title_request(index.rules, text, words, language, options)
  claim result.bytes == request.expected()

  var context = Context(text), output = ""
  var is_in_word = false
  var start_end = 0  // Where the latest start ends, or 0 before the first word.
  output.reserve(text.size)
  for at in 0..context.chars.size {
    invariant output.bytes == request.titled(at)
    invariant is_in_word == request.follows_letter(at)
    invariant is_latest_end(request, at, start_end)

    spec earlier_end = start_end
    proof marks_keep_word_open(request, at)
    char = context.chars[at]

    // Marks are looked up second, since they only matter where a word would begin or end.
    if words.letters.has(char) != is_in_word and not words.marks.has(char) {
      is_in_word = not is_in_word
      if is_in_word and (start_end == 0 or not options.first_word_only) {
        letter_count = if begins_pair(index, words, language, edit context, at) { 2 } else { 1 }
        start_end = skip_marks(words, context.chars, at + letter_count)
        prove is_end_of_start(request, at, start_end)
      }
    }

    proof latest_end_advances(request, at, earlier_end, start_end)
    if at < start_end {
      index.add_replacement(edit output, :title, language, edit context, at)
    } else if options.keep_rest {
      output.push_char(char)
    } else {
      index.add_replacement(edit output, :lower, language, edit context, at)
    }
  }

  output
}

// Says whether the letter at this position and a letter directly after it lowercase to a pair.
fn begins_pair(
  index: RuleIndex,
  words: Words,
  language: Language,
  edit context: Context,
  at: Size,
) -> Bool {
  require at < context.chars.size
  claim context.chars == old context.chars
  claim every options: TitleOptions {
    result
      == TitleRequest {
        rules: index.rules,
        words,
        language,
        options,
        chars: context.chars,
      }.begins_pair(at)
  }

  // Most languages have no pairs, so this saves lowercasing each start.
  if not words.pairs.any(pair => pair.language.covers(language)) { return false }
  if not (context.chars.get(at + 1) is some(next) and words.is_letter(next)) { return false }

  var lowercase = ""
  index.add_replacement(edit lowercase, :lower, language, edit context, at)
  index.add_replacement(edit lowercase, :lower, language, edit context, at + 1)
  words.pairs.any(pair => pair.language.covers(language) and pair.lowercase == lowercase)
}

// Returns the first position from this one on that doesn't hold a mark.
fn skip_marks(words: Words, chars: [Char], from: Size) -> Size {
  claim from <= result,
    every at in from..result { at < chars.size and words.marks.includes(chars[at]) }
  claim result >= chars.size or not words.marks.includes(chars[result])

  var end = from
  while end < chars.size and words.marks.has(chars[end]) { end += 1 }
  end
}
