// A table's rules, and the definition of what a list of them does to a text.

import ./condition { Condition }
import ./language { Language }

pub type RuleKind = upper | lower | fold | title

// What can be done to a text by rules alone. Titlecasing isn't here, since it needs to be told what
// a word is.
pub table Operation | rule_kind: RuleKind {
  upper             | :upper
  lower             | :lower
  fold              | :fold
}

// Replaces one character with any number of them, in text whose language `language` covers, if all
// of the conditions hold. Despite its name, `operation` is a RuleKind, so it can be `:title`.
pub data Rule {
  operation: RuleKind,
  from: Char,
  to: Text,
  language: Language = Language.general(),
  conditions: List<Condition> = [],
}

pub fn Rule.upper(from: Char, take to: Text) -> Rule {
  claim result.maps(:upper, from, old to), result.is_unrestricted()

  Rule { operation: :upper, from, to }
}

pub fn Rule.lower(from: Char, take to: Text) -> Rule {
  claim result.maps(:lower, from, old to), result.is_unrestricted()

  Rule { operation: :lower, from, to }
}

pub fn Rule.fold(from: Char, take to: Text) -> Rule {
  claim result.maps(:fold, from, old to), result.is_unrestricted()

  Rule { operation: :fold, from, to }
}

// A table needs these only where a word's start differs from uppercase.
pub fn Rule.title(from: Char, take to: Text) -> Rule {
  claim result.maps(:title, from, old to), result.is_unrestricted()

  Rule { operation: :title, from, to }
}

// Replaces the rule's language.
pub fn Rule.only_in(take self, take language: Language) -> Rule {
  claim result.maps(old @operation, old @from, old @to)
  claim result.language == old language, result.conditions == old @conditions

  Rule { ..self, language }
}

// Adds to the rule's conditions.
pub fn Rule.when(take self, conditions: [Condition]) -> Rule {
  claim result.maps(old @operation, old @from, old @to)
  claim result.language == old @language, result.conditions == old @conditions + conditions

  @conditions.extend(conditions)
  self
}

pub spec fn Rule.maps(self, kind: RuleKind, from: Char, to: Str) -> Bool {
  @operation == kind and @from == from and @to == to
}

pub spec fn Rule.is_unrestricted(self) -> Bool {
  @conditions.is_empty() and every language: Language { @language.covers(language) }
}

// A text, and what's to be done with its characters. `:title` asks for them to be capitalized.
pub spec data Request { kind: RuleKind, language: Language, chars: List<Char> }

// Uppercase rules compete with titlecase ones to capitalize a character.
pub spec fn applies(rule: Rule, request: Request, at: Int) -> Bool {
  (rule.operation == request.kind or (rule.operation == :upper and request.kind == :title))
    and request.chars.get(at) == rule.from
    and rule.language.covers(request.language)
    and rule.conditions.all(condition => condition.holds(request.chars, at))
}

// A narrower language beats a wider one. Within a language, titlecase beats uppercase, then a rule
// with conditions beats one without, and otherwise the later rule wins.
pub spec fn beats(rules: [Rule], id: Int, rival_id: Int) -> Bool {
  require 0 <= id < rules.size, 0 <= rival_id < rules.size

  rule = rules[id]
  rival = rules[rival_id]
  if rule.language.specificity() != rival.language.specificity() {
    rule.language.specificity() > rival.language.specificity()
  } else if (rule.operation == :title) != (rival.operation == :title) {
    rule.operation == :title
  } else if rule.conditions.is_empty() != rival.conditions.is_empty() {
    rival.conditions.is_empty()
  } else {
    id > rival_id
  }
}

pub spec fn is_winner(rules: [Rule], id: Int, request: Request, at: Int) -> Bool {
  0 <= id < rules.size and applies(rules[id], request, at) and every other in 0..rules.size {
    if applies(rules[other], request, at) { not beats(rules, other, id) }
  }
}

// What the character at this position turns into.
pub spec fn replacement(rules: [Rule], request: Request, at: Int) -> [u8] {
  char = request.chars.get(at) else return []
  match range_list(0, rules.size).find_where(id => is_winner(rules, id, request, at)) {
    some(id) => rules[id].to.bytes
    none => utf8_of(Int(char))
  }
}

// What the first `count` characters turn into.
pub spec fn converted(rules: [Rule], request: Request, count: Int) -> [u8] {
  if count <= 0 { return [] }
  converted(rules, request, count - 1) + replacement(rules, request, count - 1)
}

// What a whole text turns into.
pub spec fn expected(rules: [Rule], kind: RuleKind, text: Str, language: Language) -> [u8] {
  chars = text.chars.remaining()
  converted(rules, Request { kind, language, chars }, chars.size)
}

// Of any two rules one beats the other, so there's at most one winner.
pub proof fn winner_is_used(rules: [Rule], id: Int, request: Request, at: Int) {
  require is_winner(rules, id, request, at)
  claim replacement(rules, request, at) == rules[id].to.bytes
}
