// Why two passes leave a text folded, whatever is ignored.

part of fold_spec

pub proof fn empty_set_ignores_nothing(request: FoldRequest, text: Str) {
  require is_stable(request.rules), request.ignoring.is_empty()
  claim request.expected(text.bytes) == expected(request.rules, :fold, text, request.language)

  text_decodes_to_its_chars(text)
  rules_keep_their_output(request, decoded(text.bytes))
}

pub proof fn third_pass_changes_nothing(request: FoldRequest, text: [u8]) {
  require is_stable(request.rules)
  claim request.one_pass(request.expected(text)) == request.expected(text)

  rules_keep_their_output(request, without(decoded(text), request.ignoring))
  one_pass_settles(request, decoded(request.one_pass(text)))
}

// The characters that the rules don't delete.
spec fn lasting(request: FoldRequest, chars: [Char]) -> [Char] {
  chars.filter(char => request.by_rules([char]).size > 0)
}

// No character's fold has fewer lasting characters than it had. So if folding keeps a text's, then
// each of them folds to itself, with at most some deleted characters around it. That's so whichever
// of the others are ignored.
proof fn one_pass_settles(request: FoldRequest, chars: [Char]) {
  require is_stable(request.rules)
  require lasting(request, decoded(request.by_rules(chars))) == lasting(request, chars)

  spec folded = request.by_rules(without(chars, request.ignoring))
  claim request.one_pass(folded) == folded

  if chars.last() is some(last) {
    spec earlier = chars[..chars.size - 1]
    parts_fold_apart(request, earlier, [last])
    lasting_never_shrinks(request, earlier)
    lasting_never_shrinks(request, [last])
    one_pass_settles(request, earlier)
    only_lasting_chars_count(request, [last])
    only_lasting_chars_count(request, decoded(request.by_rules([last])))
    parts_fold_apart(request, without(earlier, request.ignoring), [last])
    passes_join(
      request,
      request.by_rules(without(earlier, request.ignoring)),
      request.by_rules([last]),
    )
  }
}

proof fn lasting_never_shrinks(request: FoldRequest, chars: [Char]) {
  require is_stable(request.rules)
  claim lasting(request, decoded(request.by_rules(chars))).size >= lasting(request, chars).size

  if chars.last() is some(last) {
    spec earlier = chars[..chars.size - 1]
    lasting_never_shrinks(request, earlier)
    parts_fold_apart(request, earlier, [last])
    rules_keep_their_output(request, [last])
    only_lasting_chars_count(request, decoded(request.by_rules([last])))
  }
}

proof fn only_lasting_chars_count(request: FoldRequest, chars: [Char]) {
  require is_stable(request.rules)
  claim request.by_rules(chars) == request.by_rules(lasting(request, chars))
  claim request.by_rules(without(chars, request.ignoring))
    == request.by_rules(without(lasting(request, chars), request.ignoring))

  if chars.last() is some(last) {
    spec earlier = chars[..chars.size - 1]
    only_lasting_chars_count(request, earlier)
    parts_fold_apart(request, earlier, [last])
    parts_fold_apart(request, lasting(request, earlier), [last])
    parts_fold_apart(request, without(earlier, request.ignoring), [last])
    parts_fold_apart(request, without(lasting(request, earlier), request.ignoring), [last])
  }
}

proof fn parts_fold_apart(request: FoldRequest, a: [Char], b: [Char]) {
  require is_stable(request.rules)
  claim is_utf8(request.by_rules(a))
  claim request.by_rules(a + b) == request.by_rules(a) + request.by_rules(b)
  claim decoded(request.by_rules(a + b))
    == decoded(request.by_rules(a)) + decoded(request.by_rules(b))

  by_rules_ignores_context(request, a)
  by_rules_ignores_context(request, b)
  by_rules_ignores_context(request, a + b)
  folds_join(request.rules, request.language, a.map(char => Int(char)), b.map(char => Int(char)))
  rules_keep_their_output(request, a)
  utf8_chars_join(request.by_rules(a), request.by_rules(b))
}

proof fn passes_join(request: FoldRequest, a: [u8], b: [u8]) {
  require is_stable(request.rules), is_utf8(a)
  claim request.one_pass(a + b) == request.one_pass(a) + request.one_pass(b)

  utf8_chars_join(a, b)
  parts_fold_apart(
    request,
    without(decoded(a), request.ignoring),
    without(decoded(b), request.ignoring),
  )
}

// Ignored characters with no rules reach the second pass, so the first needn't leave them out.
pub proof fn unmapped_can_be_ignored_later(request: FoldRequest, chars: [Char]) {
  require is_stable(request.rules)
  require every rule in request.rules {
    if rule.operation == :fold and rule.language.covers(request.language) {
      not request.ignoring.includes(rule.from)
    }
  }

  claim request.one_pass(request.by_rules(without(chars, request.ignoring)))
    == request.one_pass(request.by_rules(chars))

  if chars.last() is some(last) {
    spec earlier = chars[..chars.size - 1]
    spec kept = without(earlier, request.ignoring)
    unmapped_can_be_ignored_later(request, earlier)
    parts_fold_apart(request, earlier, [last])
    parts_fold_apart(request, kept, [last])
    passes_join(request, request.by_rules(earlier), request.by_rules([last]))
    passes_join(request, request.by_rules(kept), request.by_rules([last]))
    utf8_one(Int(last))
  }
}
