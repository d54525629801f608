// Capitalizes the start of each word, and lowercases the rest.

import ./context { Context }
import ./language { Language }
import ./rule { RuleKind }
import ./rule_index { RuleIndex }
import ./words { Words }

pub fn convert(index: RuleIndex, text: Str, words: Words, language: Language) -> Text {
  var context = Context(text), output = ""
  var follows_letter = false, start_end = 0
  output.reserve(text.size)
  for at in 0..context.chars.size {
    char = context.chars[at]
    if not words.marks.has(char) {
      is_letter = words.letters.has(char)
      if is_letter and not follows_letter { start_end = skip_marks(words, context.chars, at + 1) }
      follows_letter = is_letter
    }

    operation: RuleKind = if at < start_end { :title } else { :lower }
    index.add_replacement(edit output, operation, language, edit context, at)
  }

  output
}

// Returns the first position from this one on that doesn't hold a mark.
fn skip_marks(words: Words, chars: [Char], from: Size) -> Size {
  var end = from
  while end < chars.size and words.marks.has(chars[end]) { end += 1 }
  end
}
