// Why checking single characters in a few languages is enough for every text in every language.

part of fold_spec

pub spec fn names_all_languages(rules: [Rule], languages: [Language]) -> Bool {
  languages.has(Language.general()) and every rule in rules {
    if rule.operation == :fold { languages.has(rule.language) }
  }
}

pub proof fn named_languages_are_enough(rules: [Rule], named: [Language], language: Language) {
  require names_all_languages(rules, named), every each in named { is_stable_in(rules, each) }
  claim is_stable_in(rules, language)

  spec nearest = narrowest_covering(named, language)
  prove every rule in rules {
    if rule.operation == :fold {
      is_folded(rules, language, folded_code(rules, language, Int(rule.from)))
    }
  } by {
    code_folds_alike(rules, language, nearest, Int(rule.from))
    codes_fold_alike(
      rules,
      language,
      nearest,
      utf8_chars(folded_code(rules, language, Int(rule.from))),
    )
  }
}

spec fn narrowest_covering(named: [Language], language: Language) -> Language {
  claim result.covers(language), result == Language.general() or named.has(result)
  claim every each in named { each.covers(language) == each.covers(result) }

  last = named.last() else return Language.general()
  best = narrowest_covering(named[..named.size - 1], language)
  if last.covers(language) and best.covers(last) { last } else { best }
}

spec fn have_same_folds(rules: [Rule], a: Language, b: Language) -> Bool {
  every rule in rules {
    if rule.operation == :fold { rule.language.covers(a) == rule.language.covers(b) }
  }
}

proof fn code_folds_alike(rules: [Rule], a: Language, b: Language, code: Int) {
  require have_same_folds(rules, a, b)
  claim folded_code(rules, a, code) == folded_code(rules, b, code)
}

proof fn codes_fold_alike(rules: [Rule], a: Language, b: Language, codes: [Int]) {
  require have_same_folds(rules, a, b)
  claim folded_codes(rules, a, codes) == folded_codes(rules, b, codes)

  if codes.last() is some(last) {
    codes_fold_alike(rules, a, b, codes[..codes.size - 1])
    code_folds_alike(rules, a, b, last)
  }
}

proof fn chars_fold_once(rules: [Rule], language: Language, chars: [Char]) {
  require is_stable_in(rules, language)

  spec folded = folded_codes(rules, language, chars.map(char => Int(char)))
  claim is_utf8(folded) and is_folded(rules, language, folded)

  if chars.last() is some(last) {
    spec earlier = chars[..chars.size - 1]
    spec head = folded_codes(rules, language, earlier.map(char => Int(char)))
    spec tail = folded_code(rules, language, Int(last))
    chars_fold_once(rules, language, earlier)
    char_folds_once(rules, language, last)
    prove folded == head + tail
    utf8_chars_join(head, tail)
    folds_join(rules, language, utf8_chars(head), utf8_chars(tail))
  }
}

proof fn char_folds_once(rules: [Rule], language: Language, char: Char) {
  require is_stable_in(rules, language)

  spec folded = folded_code(rules, language, Int(char))
  claim is_utf8(folded) and is_folded(rules, language, folded)
}

proof fn folds_join(rules: [Rule], language: Language, a: [Int], b: [Int]) {
  claim folded_codes(rules, language, a + b)
    == folded_codes(rules, language, a) + folded_codes(rules, language, b)

  if b.size > 0 { folds_join(rules, language, a, b[..b.size - 1]) }
}

pub proof fn rules_keep_their_output(request: FoldRequest, chars: [Char]) {
  require is_stable(request.rules)

  spec folded = request.by_rules(chars)
  claim is_utf8(folded), request.by_rules(decoded(folded)) == folded

  by_rules_ignores_context(request, chars)
  chars_fold_once(request.rules, request.language, chars)
  decoding_keeps_codes(folded)
}
