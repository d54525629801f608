// Applies a list of rules to text, looking only at each character's own rules.

import ./context { Context }
import ./language { Language }
import ./rule {
  Request, Rule, RuleKind, applies, beats, converted, expected, is_winner, replacement,
  winner_is_used,
}

// A rule's id is its position in `rules`. Each operation has its own index, in RuleKind's order, so
// that none is slowed by another's rules.
pub type RuleIndex { pub readonly rules: List<Rule>, ids: [Map<Char, List<Size>>; 4] }
  claim every operation: RuleKind { is_index_of(@ids[Int(operation)], @rules, operation) }

spec fn is_index_of(index: Map<Char, List<Size>>, rules: [Rule], operation: RuleKind) -> Bool {
  has_only_rules = every char, ids in index {
    every id in ids {
      id < rules.size and rules[id].from == char and competes(rules[id].operation, operation)
    }
  }

  has_every_rule = every id in 0..rules.size {
    if competes(rules[id].operation, operation) {
      index.get(rules[id].from) is some(ids) and ids.has(id)
    }
  }

  has_only_rules and has_every_rule
}

pub fn RuleIndex.new(take rules: List<Rule>) -> RuleIndex {
  claim result.rules == old rules

  ids = [
    index_for(rules, :upper),
    index_for(rules, :lower),
    index_for(rules, :fold),
    index_for(rules, :title),
  ]
  RuleIndex { rules, ids }
}

fn index_for(rules: [Rule], operation: RuleKind) -> Map<Char, List<Size>> {
  claim is_index_of(result, rules, operation)

  var ids = Map<Char, List<Size>>()
  for id, rule in rules {
    invariant is_index_of(ids, rules[..id], operation)

    if competes(rule.operation, operation) { ids.get_or_insert(rule.from, []).push(id) }
  }

  ids
}

pub fn RuleIndex.convert(self, operation: RuleKind, text: Str, language: Language) -> Text {
  claim result.bytes == expected(@rules, operation, text, language)

  var context = Context(text), output = ""
  spec request = Request { operation, language, chars: context.chars }
  output.reserve(text.size)
  for at in 0..context.chars.size {
    // The output so far is what the definition gives for the characters so far.
    invariant output.bytes == converted(@rules, request, at)

    @add_replacement(edit output, operation, language, edit context, at)
  }

  output
}

// Adds what the character at this position turns into. Unless this and `winner` are inlined, a
// conversion takes a third longer.
pub inline fn RuleIndex.add_replacement(
  self,
  edit output: Text,
  operation: RuleKind,
  language: Language,
  edit context: Context,
  at: Size,
) {
  require at < context.chars.size
  spec request = Request { operation, language, chars: old context.chars }
  claim context.chars == old context.chars
  claim output.bytes == (old output).bytes + replacement(@rules, request, at)

  match @winner(operation, language, edit context, at) {
    some(id) => {
      proof winner_is_used(@rules, id, request, at)
      output.add(@rules[id].to)
    }
    none => output.push_char(context.chars[at])
  }
}

// Returns the ids of a character's rules for an operation, in every language.
fn RuleIndex.ids_for(self, operation: RuleKind, char: Char) -> [Size] {
  claim every id in result {
    id < @rules.size and @rules[id].from == char and competes(@rules[id].operation, operation)
  }

  claim every id in 0..@rules.size {
    if @rules[id].from == char and competes(@rules[id].operation, operation) { result.has(id) }
  }

  ids = @ids[Int(operation)].get(char) else return []
  ids
}

// Returns the id of the rule to use at this position, or none if no rule applies.
inline fn RuleIndex.winner(
  self,
  operation: RuleKind,
  language: Language,
  edit context: Context,
  at: Size,
) -> Size? {
  require at < context.chars.size
  spec request = Request { operation, language, chars: old context.chars }
  claim context.chars == old context.chars
  claim if result is some(id) { is_winner(@rules, id, request, at) }
  claim if result is none { not @rules.any(rule => applies(rule, request, at)) }

  ids = @ids_for(operation, context.chars[at])
  var best: Size? = none
  for done, id in ids {
    invariant if best is some(leader) {
      leader < @rules.size and applies(@rules[leader], request, at)
    }

    invariant every other in ids[..done] {
      if applies(@rules[other], request, at) {
        best is some(leader) and not beats(@rules, other, leader)
      }
    }

    rule = @rules[id]
    if not rule.language.covers(language) { continue }
    if best is some(leader) and rank(@rules, id) < rank(@rules, leader) { continue }
    if context.meets_all(rule.conditions, at) { best = id }
  }

  best
}

fn competes(kind: RuleKind, operation: RuleKind) -> Bool {
  kind == operation or (kind == :upper and operation == :title)
}

// Of the rules that apply to a character, the one with the highest rank is used. The language
// counts first, then being titlecase, then having conditions, and then being later in the list.
fn rank(rules: [Rule], id: Size) -> (Int, Bool, Bool, Int) {
  require id < rules.size

  rule = rules[id]
  (rule.language.specificity(), rule.operation == :title, not rule.conditions.is_empty(), id)
}
