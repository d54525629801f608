// Converts text by a list of rules.

import ./char_set { CharSet }
import ./fold_spec { FoldRequest, empty_set_ignores_nothing, is_stable }
import ./ignoring { fold_ignoring }
import ./language { Language }
import ./rule { Operation, Rule, expected }
import ./rule_index { RuleIndex }
import ./stability { UnstableFold, check_stable }
import ./title_spec { title_request }
import ./titlecase { TitleOptions }
import ./words { Words }

const no_chars = CharSet.of("")

pub type CaseTable { index: RuleIndex }
  claim is_stable(@index.rules)

// Refuses rules by which folded text could change if it were folded again.
pub fn CaseTable.new(take rules: List<Rule>) -> CaseTable fails UnstableFold {
  claim succeeds == is_stable(old rules)
  claim if succeeds { result.rules() == old rules }
  claim terminates

  index = RuleIndex(rules)
  check_stable(index)
  CaseTable { index }
}

pub fn CaseTable.rules(self) -> [Rule] { @index.rules }

pub fn CaseTable.upper(self, text: Str, language: Language = Language.general()) -> Text {
  claim result.bytes == expected(@rules(), :upper, text, language)
  claim terminates

  @convert(:upper, text, language)
}

pub fn CaseTable.lower(self, text: Str, language: Language = Language.general()) -> Text {
  claim result.bytes == expected(@rules(), :lower, text, language)
  claim terminates

  @convert(:lower, text, language)
}

// Capitalizes each word's start, and lowercases the rest. A start is the first letter, or a pair
// that `words` names, and the marks directly after it.
pub fn CaseTable.title(
  self,
  text: Str,
  words: Words,
  language: Language = Language.general(),
  options: TitleOptions = TitleOptions {},
) -> Text {
  claim result.bytes == title_request(@rules(), text, words, language, options).expected()
  claim terminates

  titlecase.convert(@index, text, words, language, options)
}

// Returns a form for comparing without regard to case, or to the characters in `ignoring`. It isn't
// meant to be displayed. This is inlined so that a call with no set pays nothing for the option.
pub inline fn CaseTable.fold(
  self,
  text: Str,
  language: Language = Language.general(),
  ignoring: CharSet = no_chars,
) -> Text {
  spec request = FoldRequest { rules: @rules(), language, ignoring }
  claim result.bytes == request.expected(text.bytes)
  claim if ignoring.is_empty() { result.bytes == expected(@rules(), :fold, text, language) }
  claim terminates

  if ignoring.is_empty() {
    proof empty_set_ignores_nothing(request, text)
    return @convert(:fold, text, language)
  }

  fold_ignoring(@index, text, language, ignoring)
}

pub fn CaseTable.equals_ignoring_case(
  self,
  a: Str,
  b: Str,
  language: Language = Language.general(),
  ignoring: CharSet = no_chars,
) -> Bool {
  spec request = FoldRequest { rules: @rules(), language, ignoring }
  claim result == (request.expected(a.bytes) == request.expected(b.bytes))
  claim if ignoring.is_empty() {
    result == (expected(@rules(), :fold, a, language) == expected(@rules(), :fold, b, language))
  }

  claim terminates

  @fold(a, language, ignoring) == @fold(b, language, ignoring)
}

// Conditions look at the text that was passed in, and never at what other rules made of it.
pub fn CaseTable.convert(
  self,
  operation: Operation,
  text: Str,
  language: Language = Language.general(),
) -> Text {
  claim result.bytes == expected(@rules(), operation.rule_kind, text, language)
  claim terminates

  @index.convert(operation.rule_kind, text, language)
}
