// Converts text by a list of rules.

import ./context { Context }
import ./language { Language }
import ./rule { Operation, Request, Rule, converted, winner_is_used }
import ./rule_index { RuleIndex }

pub type CaseTable { index: RuleIndex }

pub fn CaseTable.new(take rules: List<Rule>) -> CaseTable {
  claim result.rules() == old rules

  CaseTable { index: RuleIndex(rules) }
}

pub fn CaseTable.rules(self) -> [Rule] { @index.rules }

pub fn CaseTable.upper(self, text: Str, language: Language = Language.general()) -> Text {
  claim result.bytes == @expected(:upper, text, language)

  @convert(:upper, text, language)
}

pub fn CaseTable.lower(self, text: Str, language: Language = Language.general()) -> Text {
  claim result.bytes == @expected(:lower, text, language)

  @convert(:lower, text, language)
}

pub spec fn CaseTable.expected(self, operation: Operation, text: Str, language: Language) -> [u8] {
  chars = text.chars.remaining()
  converted(@index.rules, Request { operation, language, chars }, chars.size)
}

// Conditions look at the text that was passed in, and never at what other rules made of it.
pub fn CaseTable.convert(
  self,
  operation: Operation,
  text: Str,
  language: Language = Language.general(),
) -> Text {
  claim result.bytes == @expected(operation, text, language)

  var context = Context(text), output = ""
  spec request = Request { operation, language, chars: context.chars }
  output.reserve(text.size)
  for at in 0..context.chars.size {
    invariant context.chars == request.chars
    invariant output.bytes == converted(@index.rules, request, at)

    match @index.winner(operation, language, edit context, at) {
      some(id) => {
        proof winner_is_used(@index.rules, id, request, at)
        output.add(@index.rules[id].to)
      }
      none => output.push_char(context.chars[at])
    }
  }

  output
}
