// A table's rules, and the definition of what a list of them does to a text.

import ./condition { Condition }
import ./language { Language }

pub type Operation = upper | lower | fold

// Replaces one character with any number of them, in text whose language `language` covers, if all
// of the conditions hold.
pub data Rule {
  operation: Operation,
  from: Char,
  to: Text,
  language: Language = Language.general(),
  conditions: List<Condition> = [],
}

pub fn Rule.upper(from: Char, take to: Text) -> Rule { Rule { operation: :upper, from, to } }
pub fn Rule.lower(from: Char, take to: Text) -> Rule { Rule { operation: :lower, from, to } }
pub fn Rule.fold(from: Char, take to: Text) -> Rule { Rule { operation: :fold, from, to } }

pub fn Rule.only_in(take self, take language: Language) -> Rule { Rule { ..self, language } }

// Adds to the rule's conditions.
pub fn Rule.when(take self, conditions: [Condition]) -> Rule {
  @conditions.extend(conditions)
  self
}

// Of the rules that apply to a character, the one with the highest rank is used. The language
// counts first, then having conditions, and then being later in the list.
pub fn rank(rules: [Rule], id: Size) -> (Int, Bool, Int) {
  require id < rules.size

  (rules[id].language.specificity(), not rules[id].conditions.is_empty(), id)
}

// A text, and what's to be done with it.
pub spec data Request { operation: Operation, language: Language, chars: List<Char> }

pub spec fn applies(rule: Rule, request: Request, at: Int) -> Bool {
  rule.operation == request.operation
    and request.chars.get(at) == rule.from
    and rule.language.covers(request.language)
    and rule.conditions.all(condition => condition.holds(request.chars, at))
}

pub spec fn is_winner(rules: [Rule], id: Int, request: Request, at: Int) -> Bool {
  0 <= id < rules.size and applies(rules[id], request, at) and every other in 0..rules.size {
    if applies(rules[other], request, at) { rank(rules, other) <= rank(rules, id) }
  }
}

// What the character at this position turns into.
pub spec fn replacement(rules: [Rule], request: Request, at: Int) -> [u8] {
  char = request.chars.get(at) else return []
  match range_list(0, rules.size).find_where(id => is_winner(rules, id, request, at)) {
    some(id) => rules[id].to.bytes
    none => utf8_of(Int(char))
  }
}

// What the first `count` characters turn into.
pub spec fn converted(rules: [Rule], request: Request, count: Int) -> [u8] {
  if count <= 0 { return [] }
  converted(rules, request, count - 1) + replacement(rules, request, count - 1)
}

// What a whole text turns into.
pub spec fn expected(rules: [Rule], operation: Operation, text: Str, language: Language) -> [u8] {
  chars = text.chars.remaining()
  converted(rules, Request { operation, language, chars }, chars.size)
}

// No two rules have the same rank, so a winner is the only one.
pub proof fn winner_is_used(rules: [Rule], id: Int, request: Request, at: Int) {
  require is_winner(rules, id, request, at)
  claim replacement(rules, request, at) == rules[id].to.bytes
}
