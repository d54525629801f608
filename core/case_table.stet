// Converts text by a list of rules.

import ./context { Context }
import ./language { Language }
import ./rule { Operation, Request, Rule, applies, converted, is_winner, rank, winner_is_used }

// A rule's id is its position in `rules`.
pub type CaseTable { pub readonly rules: List<Rule>, index: Index }
  claim is_index_of(@index, @rules)

type Index = Map<Char, List<Size>>

spec fn is_index_of(index: Index, rules: [Rule]) -> Bool {
  (every char, ids in index {
    every id in ids { id < rules.size and rules[id].from == char }
  }) and every id in 0..rules.size { index.get(rules[id].from) is some(ids) and ids.has(id) }
}

pub fn CaseTable.new(take rules: List<Rule>) -> CaseTable {
  claim result.rules == old rules

  var index = Map<Char, List<Size>>()
  for id, rule in rules {
    invariant is_index_of(index, rules[..id])

    index.get_or_insert(rule.from, []).push(id)
  }

  CaseTable { rules, index }
}

pub fn CaseTable.upper(self, text: Str, language: Language = Language.general()) -> Text {
  claim result.bytes == @expected(:upper, text, language)

  @convert(:upper, text, language)
}

pub fn CaseTable.lower(self, text: Str, language: Language = Language.general()) -> Text {
  claim result.bytes == @expected(:lower, text, language)

  @convert(:lower, text, language)
}

pub spec fn CaseTable.expected(self, operation: Operation, text: Str, language: Language) -> [u8] {
  chars = text.chars.remaining()
  converted(@rules, Request { operation, language, chars }, chars.size)
}

// Conditions look at the text that was passed in, and never at what other rules made of it.
pub fn CaseTable.convert(
  self,
  operation: Operation,
  text: Str,
  language: Language = Language.general(),
) -> Text {
  claim result.bytes == @expected(operation, text, language)

  var context = Context(text), output = ""
  spec request = Request { operation, language, chars: context.chars }
  output.reserve(text.size)
  for at in 0..context.chars.size {
    invariant context.chars == request.chars
    invariant output.bytes == converted(@rules, request, at)

    match @winner(operation, language, edit context, at) {
      some(id) => {
        proof winner_is_used(@rules, id, request, at)
        output.add(@rules[id].to)
      }
      none => output.push_char(context.chars[at])
    }
  }

  output
}

// Returns the id of the rule to use at this position, or none if no rule applies.
fn CaseTable.winner(
  self,
  operation: Operation,
  language: Language,
  edit context: Context,
  at: Size,
) -> Size? {
  require at < context.chars.size
  spec request = Request { operation, language, chars: old context.chars }
  claim context.chars == old context.chars
  claim if result is some(id) { is_winner(@rules, id, request, at) }
  claim if result is none { not @rules.any(rule => applies(rule, request, at)) }

  ids = try @index.get(context.chars[at])
  var best: Size? = none
  for done, id in ids {
    invariant context.chars == request.chars
    invariant if best is some(leader) {
      leader < @rules.size and applies(@rules[leader], request, at)
    }

    invariant every other in ids[..done] {
      if applies(@rules[other], request, at) {
        best is some(leader) and rank(@rules, other) <= rank(@rules, leader)
      }
    }

    rule = @rules[id]
    if rule.operation != operation or not rule.language.covers(language) { continue }
    if best is some(leader) and rank(@rules, id) < rank(@rules, leader) { continue }
    if context.meets_all(rule.conditions, at) { best = id }
  }

  best
}
