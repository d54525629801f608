// Capitalizes the start of each word, and lowercases the rest.

import ./context { Context }
import ./language { Language }
import ./rule_index { RuleIndex }
import ./words { Words }

pub data TitleOptions {
  first_word_only: Bool = false,  // Later words are treated like the rest.
  keep_rest: Bool = false,  // Whatever isn't capitalized stays as it was, and isn't lowercased.
}

pub fn convert(
  index: RuleIndex,
  text: Str,
  words: Words,
  language: Language,
  options: TitleOptions,
) -> Text {
  var context = Context(text), output = ""
  var follows_letter = false
  var start_end = 0  // Where the latest start ends, or 0 before the first word.
  output.reserve(text.size)
  for at in 0..context.chars.size {
    char = context.chars[at]
    if not words.marks.has(char) {
      is_letter = words.letters.has(char)
      if is_letter and not follows_letter and (start_end == 0 or not options.first_word_only) {
        start_end = skip_marks(words, context.chars, at + 1)
      }

      follows_letter = is_letter
    }

    if at < start_end {
      index.add_replacement(edit output, :title, language, edit context, at)
    } else if options.keep_rest {
      output.push_char(char)
    } else {
      index.add_replacement(edit output, :lower, language, edit context, at)
    }
  }

  output
}

// Returns the first position from this one on that doesn't hold a mark.
fn skip_marks(words: Words, chars: [Char], from: Size) -> Size {
  var end = from
  while end < chars.size and words.marks.has(chars[end]) { end += 1 }
  end
}
