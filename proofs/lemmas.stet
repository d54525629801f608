part of proved

// The best rule that applies, out of `start` and the first `count`. It shows that there's a winner.
spec fn best_rule(rules: [Rule], start: Int, request: Request, at: Int, count: Int) -> Int {
  require 0 <= start < rules.size, applies(rules[start], request, at), 0 <= count <= rules.size
  claim 0 <= result < rules.size and applies(rules[result], request, at)
  claim every id in 0..count {
    if applies(rules[id], request, at) { not beats(rules, id, result) }
  }

  if count == 0 { return start }
  best = best_rule(rules, start, request, at, count - 1)
  last = count - 1
  if applies(rules[last], request, at) and beats(rules, last, best) { last } else { best }
}

spec fn is_kept(rules: [Rule], request: Request, at: Int) -> Bool {
  request.chars.get(at) is some(char) and replacement(rules, request, at) == utf8_of(Int(char))
}

spec fn encoded(chars: [Char]) -> [u8] { chars.flat_map(char => utf8_of(Int(char))) }

proof fn chars_encode_to_text(text: Str) { claim encoded(text.chars.remaining()) == text.bytes }

proof fn kept_prefix_is_unchanged(rules: [Rule], request: Request, count: Int) {
  require 0 <= count <= request.chars.size, every at in 0..count { is_kept(rules, request, at) }
  claim converted(rules, request, count) == encoded(request.chars[..count])

  if count > 0 { kept_prefix_is_unchanged(rules, request, count - 1) }
}

proof fn kept_text_is_unchanged(rules: [Rule], request: Request, text: Str) {
  require request.chars == text.chars.remaining()
  require every at in 0..request.chars.size { is_kept(rules, request, at) }
  claim converted(rules, request, request.chars.size) == text.bytes

  kept_prefix_is_unchanged(rules, request, request.chars.size)
  chars_encode_to_text(text)
}
