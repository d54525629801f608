// Why fold_spec's two definitions of folding agree, if no fold rule has conditions.

part of fold_spec

// Without conditions, a text is folded one character at a time. Every real text meets the limit on
// size, here and in `chars_are_code_points`. The proofs pass without it in this project, but not in
// a user's.
pub proof fn fold_ignores_context(rules: [Rule], text: Str, language: Language) {
  require has_no_conditions(rules), text.size <= Size.max_items()
  claim expected(rules, :fold, text, language) == folded_codes(rules, language, utf8_chars(text))

  spec request = Request { kind: :fold, language, chars: text.chars.remaining() }
  chars_are_code_points(text)
  prefix_ignores_context(rules, request, utf8_chars(text), request.chars.size)
}

proof fn by_rules_ignores_context(request: FoldRequest, chars: [Char]) {
  require has_no_conditions(request.rules)

  spec codes = chars.map(char => Int(char))
  claim request.by_rules(chars) == folded_codes(request.rules, request.language, codes)

  spec plain = Request { kind: :fold, language: request.language, chars }
  prefix_ignores_context(request.rules, plain, codes, chars.size)
}

proof fn prefix_ignores_context(rules: [Rule], request: Request, codes: [Int], count: Int) {
  require has_no_conditions(rules), request.kind == :fold
  require codes == request.chars.map(char => Int(char)), 0 <= count <= codes.size
  claim converted(rules, request, count) == folded_codes(rules, request.language, codes[..count])

  if count > 0 { prefix_ignores_context(rules, request, codes, count - 1) }
}

// One definition reads characters, and the other reads code points.

proof fn chars_are_code_points(text: Str) {
  require text.size <= Size.max_items()
  claim text.chars.remaining().map(char => Int(char)) == utf8_chars(text)
}

proof fn decoding_keeps_codes(text: [u8]) {
  require is_utf8(text)
  claim decoded(text).map(char => Int(char)) == utf8_chars(text)
}

pub proof fn text_decodes_to_its_chars(text: Str) {
  claim decoded(text.bytes) == text.chars.remaining()
}
