// Why two passes leave a text folded, whatever is ignored.

part of folding

proof fn by_rules_ignores_context(request: FoldRequest, chars: [Char]) {
  require has_no_conditions(request.rules)

  spec codes = chars.map(char => Int(char))
  claim request.by_rules(chars) == folded_codes(request.rules, request.language, codes)

  spec plain = Request { operation: :fold, language: request.language, chars }
  prefix_ignores_context(request.rules, plain, codes, chars.size)
}

proof fn rules_keep_their_output(request: FoldRequest, chars: [Char]) {
  require is_stable(request.rules)

  spec folded = request.by_rules(chars)
  claim is_utf8(folded), request.by_rules(decoded(folded)) == folded

  by_rules_ignores_context(request, chars)
  by_rules_ignores_context(request, decoded(folded))
  chars_fold_once(request.rules, request.language, chars)
  decoding_keeps_codes(folded)
}

proof fn decoding_keeps_codes(text: [u8]) {
  require is_utf8(text)
  claim decoded(text).map(char => Int(char)) == utf8_chars(text)
}

pub proof fn empty_set_ignores_nothing(request: FoldRequest, text: Str) {
  require is_stable(request.rules), request.ignoring.is_empty()
  claim request.expected(text.bytes) == expected(request.rules, :fold, text, request.language)

  text_decodes_to_its_chars(text)
  rules_keep_their_output(request, decoded(text.bytes))
}
