part of proved

// The best rule that applies, out of `start` and the first `count`. It shows that there's a winner.
spec fn best_rule(rules: [Rule], start: Int, request: Request, at: Int, count: Int) -> Int {
  require 0 <= start < rules.size, applies(rules[start], request, at), 0 <= count <= rules.size
  claim 0 <= result < rules.size and applies(rules[result], request, at)
  claim every id in 0..count {
    if applies(rules[id], request, at) { rank(rules, id) <= rank(rules, result) }
  }

  if count == 0 { return start }
  best = best_rule(rules, start, request, at, count - 1)
  last = count - 1
  if applies(rules[last], request, at) and rank(rules, best) < rank(rules, last) {
    last
  } else {
    best
  }
}

spec fn is_kept(rules: [Rule], request: Request, at: Int) -> Bool {
  request.chars.get(at) is some(char) and replacement(rules, request, at) == utf8_of(Int(char))
}

spec fn encoded(chars: [Char]) -> [u8] { chars.flat_map(char => utf8_of(Int(char))) }

proof fn chars_are_code_points(text: Str) {
  claim text.chars.remaining().map(char => Int(char)) == utf8_chars(text)
}

proof fn chars_encode_to_text(text: Str) { claim encoded(text.chars.remaining()) == text.bytes }

proof fn kept_prefix_is_unchanged(rules: [Rule], request: Request, count: Int) {
  require 0 <= count <= request.chars.size, every at in 0..count { is_kept(rules, request, at) }
  claim converted(rules, request, count) == encoded(request.chars[..count])

  if count > 0 { kept_prefix_is_unchanged(rules, request, count - 1) }
}

proof fn kept_text_is_unchanged(rules: [Rule], request: Request, text: Str) {
  require request.chars == text.chars.remaining()
  require every at in 0..request.chars.size { is_kept(rules, request, at) }
  claim converted(rules, request, request.chars.size) == text.bytes

  kept_prefix_is_unchanged(rules, request, request.chars.size)
  chars_encode_to_text(text)
}

// A code point is settled if the language folds it to itself.
spec fn is_settled(rules: [Rule], language: Language, code: Int) -> Bool {
  every id in 0..rules.size {
    if Int(rules[id].from) == code and folds_by(rules, id, language) {
      rules[id].to.bytes == utf8_of(code)
    }
  }
}

spec fn is_settled_text(rules: [Rule], language: Language, text: [u8]) -> Bool {
  is_utf8(text) and every code in utf8_chars(text) { is_settled(rules, language, code) }
}

// Fold rules have no conditions, so a character's neighbors don't affect which one wins.
proof fn fold_winner_ignores_context(rules: [Rule], id: Int, request: Request, at: Int) {
  require is_stable(rules), request.operation == :fold, is_winner(rules, id, request, at)
  claim folds_by(rules, id, request.language)
}

proof fn settled_char_is_kept(rules: [Rule], request: Request, at: Int) {
  require is_stable(rules), request.operation == :fold, 0 <= at < request.chars.size
  require is_settled(rules, request.language, Int(request.chars[at]))
  claim is_kept(rules, request, at)

  if range_list(0, rules.size).find_where(id => is_winner(rules, id, request, at)) is some(winner) {
    fold_winner_ignores_context(rules, winner, request, at)
  }
}

proof fn rule_output_is_settled(rules: [Rule], id: Int, language: Language) {
  require is_stable(rules), folds_by(rules, id, language)
  claim is_settled_text(rules, language, rules[id].to.bytes)

  chars_are_code_points(rules[id].to)
  prove every next in 0..rules.size { not is_chain(rules, id, next, language) }
}

proof fn folded_char_is_settled(rules: [Rule], request: Request, at: Int) {
  require is_stable(rules), request.operation == :fold, 0 <= at < request.chars.size
  claim is_settled_text(rules, request.language, replacement(rules, request, at))

  if rules.find_where(rule => applies(rule, request, at)) is some(start) {
    spec winner = best_rule(rules, start, request, at, rules.size)
    winner_is_used(rules, winner, request, at)
    fold_winner_ignores_context(rules, winner, request, at)
    rule_output_is_settled(rules, winner, request.language)
  } else {
    prove is_kept(rules, request, at)
    prove is_settled(rules, request.language, Int(request.chars[at]))
    utf8_one(Int(request.chars[at]))
  }
}

proof fn folded_text_is_settled(rules: [Rule], request: Request, count: Int) {
  require is_stable(rules), request.operation == :fold, 0 <= count <= request.chars.size
  claim is_settled_text(rules, request.language, converted(rules, request, count))

  if count > 0 {
    folded_text_is_settled(rules, request, count - 1)
    folded_char_is_settled(rules, request, count - 1)
    utf8_chars_join(converted(rules, request, count - 1), replacement(rules, request, count - 1))
  }
}
