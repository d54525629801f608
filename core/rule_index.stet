// Applies a list of rules to text, looking only at each character's own rules.

import ./context { Context }
import ./language { Language }
import ./rule {
  Request, Rule, RuleKind, applies, beats, converted, expected, is_winner, replacement,
  winner_is_used,
}

// A rule's id is its position in `rules`. Each kind has its own index, in RuleKind's order, so
// that none is slowed by another's rules.
pub type RuleIndex { pub readonly rules: List<Rule>, ids: [Map<Char, List<Size>>; 4] }
  claim every kind: RuleKind { is_index_of(@ids[Int(kind)], @rules, kind) }

spec fn is_index_of(index: Map<Char, List<Size>>, rules: [Rule], kind: RuleKind) -> Bool {
  has_only_rules = every char, ids in index {
    every id in ids {
      id < rules.size and rules[id].from == char and competes(rules[id].operation, kind)
    }
  }

  has_every_rule = every id in 0..rules.size {
    if competes(rules[id].operation, kind) {
      index.get(rules[id].from) is some(ids) and ids.has(id)
    }
  }

  has_only_rules and has_every_rule
}

pub fn RuleIndex.new(take rules: List<Rule>) -> RuleIndex {
  claim result.rules == old rules

  ids = [
    index_for(rules, :upper),
    index_for(rules, :lower),
    index_for(rules, :fold),
    index_for(rules, :title),
  ]
  RuleIndex { rules, ids }
}

fn index_for(rules: [Rule], kind: RuleKind) -> Map<Char, List<Size>> {
  claim is_index_of(result, rules, kind)

  var ids = Map<Char, List<Size>>()
  for id, rule in rules {
    invariant is_index_of(ids, rules[..id], kind)

    if competes(rule.operation, kind) { ids.get_or_insert(rule.from, []).push(id) }
  }

  ids
}

pub fn RuleIndex.convert(self, kind: RuleKind, text: Str, language: Language) -> Text {
  claim result.bytes == expected(@rules, kind, text, language)

  var context = Context(text), output = ""
  spec request = Request { kind, language, chars: context.chars }
  output.reserve(text.size)
  for at in 0..context.chars.size {
    // The output so far is what the definition gives for the characters so far.
    invariant output.bytes == converted(@rules, request, at)

    @add_replacement(edit output, kind, language, edit context, at)
  }

  output
}

// Adds what the character at this position turns into. Unless this and `winner` are inlined, a
// conversion takes a third longer.
pub inline fn RuleIndex.add_replacement(
  self,
  edit output: Text,
  kind: RuleKind,
  language: Language,
  edit context: Context,
  at: Size,
) {
  require at < context.chars.size
  spec request = Request { kind, language, chars: old context.chars }
  claim context.chars == old context.chars
  claim output.bytes == (old output).bytes + replacement(@rules, request, at)

  match @winner(kind, language, edit context, at) {
    some(id) => {
      proof winner_is_used(@rules, id, request, at)
      output.add(@rules[id].to)
    }
    none => output.push_char(context.chars[at])
  }
}

// Returns the ids of a character's rules that compete for a kind, in every language.
fn RuleIndex.ids_for(self, kind: RuleKind, char: Char) -> [Size] {
  claim every id in result {
    id < @rules.size and @rules[id].from == char and competes(@rules[id].operation, kind)
  }

  claim every id in 0..@rules.size {
    if @rules[id].from == char and competes(@rules[id].operation, kind) { result.has(id) }
  }

  ids = @ids[Int(kind)].get(char) else return []
  ids
}

// Returns the id of the rule to use at this position, or none if no rule applies.
inline fn RuleIndex.winner(
  self,
  kind: RuleKind,
  language: Language,
  edit context: Context,
  at: Size,
) -> Size? {
  require at < context.chars.size
  spec request = Request { kind, language, chars: old context.chars }
  claim context.chars == old context.chars
  claim if result is some(id) { is_winner(@rules, id, request, at) }
  claim if result is none { not @rules.any(rule => applies(rule, request, at)) }

  ids = @ids_for(kind, context.chars[at])
  var best: Size? = none
  for done, id in ids {
    invariant if best is some(leader) {
      leader < @rules.size and applies(@rules[leader], request, at)
    }

    invariant every other in ids[..done] {
      if applies(@rules[other], request, at) {
        best is some(leader) and not beats(@rules, other, leader)
      }
    }

    rule = @rules[id]
    if not rule.language.covers(language) { continue }
    if best is some(leader) and rank(@rules, id) < rank(@rules, leader) { continue }
    if context.meets_all(rule.conditions, at) { best = id }
  }

  best
}

fn competes(kind: RuleKind, wanted: RuleKind) -> Bool {
  kind == wanted or (kind == :upper and wanted == :title)
}

// Of the rules that apply to a character, the one with the highest rank is used. The language
// counts first, then being titlecase, then having conditions, and then being later in the list.
fn rank(rules: [Rule], id: Size) -> (Int, Bool, Bool, Int) {
  require id < rules.size

  rule = rules[id]
  (rule.language.specificity(), rule.operation == :title, not rule.conditions.is_empty(), id)
}
