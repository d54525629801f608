// Converts text by a list of rules.

import ./context { Context }
import ./folding { UnstableFold }
import ./language { Language }
import ./rule { Operation, Request, Rule, converted, winner_is_used }
import ./rule_index { RuleIndex }

pub type CaseTable { index: RuleIndex }
  claim folding.is_stable(@index.rules)

// Refuses rules by which folded text could change if it were folded again.
pub fn CaseTable.new(take rules: List<Rule>) -> CaseTable fails UnstableFold {
  claim succeeds == folding.is_stable(old rules)
  claim if succeeds { result.rules() == old rules }

  index = RuleIndex(rules)
  folding.check_stable(index)
  CaseTable { index }
}

pub fn CaseTable.rules(self) -> [Rule] { @index.rules }

pub fn CaseTable.upper(self, text: Str, language: Language = Language.general()) -> Text {
  claim result.bytes == @expected(:upper, text, language)

  @convert(:upper, text, language)
}

pub fn CaseTable.lower(self, text: Str, language: Language = Language.general()) -> Text {
  claim result.bytes == @expected(:lower, text, language)

  @convert(:lower, text, language)
}

// Returns a form for comparing without regard to case. It isn't meant to be displayed.
pub fn CaseTable.fold(self, text: Str, language: Language = Language.general()) -> Text {
  claim result.bytes == @expected(:fold, text, language)

  @convert(:fold, text, language)
}

pub fn CaseTable.equals_ignoring_case(
  self,
  a: Str,
  b: Str,
  language: Language = Language.general(),
) -> Bool {
  @fold(a, language) == @fold(b, language)
}

pub spec fn CaseTable.expected(self, operation: Operation, text: Str, language: Language) -> [u8] {
  chars = text.chars.remaining()
  converted(@index.rules, Request { operation, language, chars }, chars.size)
}

// Conditions look at the text that was passed in, and never at what other rules made of it.
pub fn CaseTable.convert(
  self,
  operation: Operation,
  text: Str,
  language: Language = Language.general(),
) -> Text {
  claim result.bytes == @expected(operation, text, language)

  var context = Context(text), output = ""
  spec request = Request { operation, language, chars: context.chars }
  output.reserve(text.size)
  for at in 0..context.chars.size {
    invariant context.chars == request.chars
    invariant output.bytes == converted(@index.rules, request, at)

    match @index.winner(operation, language, edit context, at) {
      some(id) => {
        proof winner_is_used(@index.rules, id, request, at)
        output.add(@index.rules[id].to)
      }
      none => output.push_char(context.chars[at])
    }
  }

  output
}
