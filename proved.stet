// The package's promises, as laws about its public calls. Nothing here is built.

part proofs/lemmas, proofs/title_lemmas

import ./core/case_table { CaseTable }
import ./core/char_set { CharSet }
import ./core/condition { Condition, without }
import ./core/fold_spec { FoldRequest, decoded, text_decodes_to_its_chars }
import ./core/language { Language }
import ./core/rule {
  Operation, Request, Rule, applies, beats, converted, expected, is_winner, replacement,
  winner_is_used,
}
import ./core/title_spec { TitleRequest, title_request }
import ./core/titlecase { TitleOptions }
import ./core/words { Words }

// Rules

pub proof fn unmapped_text_is_untouched(
  cases: CaseTable,
  operation: Operation,
  text: Str,
  language: Language,
) {
  require every rule in cases.rules() {
    if rule.operation == operation.rule_kind and rule.language.covers(language) {
      not text.chars.remaining().has(rule.from)
    }
  }

  claim cases.convert(operation, text, language) == text

  kept_text_is_unchanged(
    cases.rules(),
    Request { kind: operation.rule_kind, language, chars: text.chars.remaining() },
    text,
  )
}

pub proof fn default_language_is_general(cases: CaseTable, operation: Operation, a: Str, b: Str) {
  spec rules = cases.rules()
  spec general = Language.general()
  claim cases.upper(a).bytes == expected(rules, :upper, a, general)
  claim cases.lower(a).bytes == expected(rules, :lower, a, general)
  claim cases.fold(a).bytes == expected(rules, :fold, a, general)
  claim cases.convert(operation, a).bytes == expected(rules, operation.rule_kind, a, general)
  claim cases.equals_ignoring_case(a, b) == (cases.fold(a, general) == cases.fold(b, general))
}

// Where one of a language's own rules applies, the character is replaced by such a rule.
pub proof fn own_rule_beats_general(rules: [Rule], own: Int, request: Request, at: Int) {
  require 0 <= own < rules.size,
    applies(rules[own], request, at),
    not rules[own].language.is_general()
  claim any rule in rules {
    applies(rule, request, at)
      and not rule.language.is_general()
      and replacement(rules, request, at) == rule.to.bytes
  }

  winner_is_used(rules, best_rule(rules, own, request, at, rules.size), request, at)
}

// Adding conditions never makes a rule change a character that it used to leave alone.
pub proof fn conditions_only_narrow_a_rule(
  rule: Rule,
  added: [Condition],
  request: Request,
  at: Int,
) {
  claim if applies(rule.when(added), request, at) { applies(rule, request, at) }
}

// Folding and comparing

pub proof fn folding_twice_changes_nothing(
  cases: CaseTable,
  text: Str,
  folded: Str,
  language: Language,
  ignoring: CharSet,
) {
  require folded == cases.fold(text, language, ignoring)
  claim cases.fold(folded, language, ignoring) == folded

  spec request = FoldRequest { rules: cases.rules(), language, ignoring }
  fold_spec.third_pass_changes_nothing(request, text.bytes)
}

// So the order of the two texts never matters.
pub proof fn equal_just_when_folded_alike(
  cases: CaseTable,
  a: Str,
  b: Str,
  language: Language,
  ignoring: CharSet,
) {
  claim cases.equals_ignoring_case(a, b, language, ignoring)
    == (cases.fold(a, language, ignoring) == cases.fold(b, language, ignoring))
}

// So a name is always found, whether it was stored as it was written or folded.
pub proof fn text_equals_itself_and_its_fold(
  cases: CaseTable,
  text: Str,
  folded: Str,
  language: Language,
  ignoring: CharSet,
) {
  require folded == cases.fold(text, language, ignoring)
  claim cases.equals_ignoring_case(text, text, language, ignoring)
  claim cases.equals_ignoring_case(text, folded, language, ignoring)

  spec request = FoldRequest { rules: cases.rules(), language, ignoring }
  fold_spec.third_pass_changes_nothing(request, text.bytes)
}

// Ignoring characters

pub proof fn nothing_is_ignored_by_default(cases: CaseTable, a: Str, b: Str, language: Language) {
  claim cases.fold(a, language).bytes == expected(cases.rules(), :fold, a, language)
  claim cases.equals_ignoring_case(a, b, language)
    == (cases.fold(a, language) == cases.fold(b, language))
}

// However many are put in, and wherever they go.
pub proof fn ignored_characters_change_nothing(
  cases: CaseTable,
  text: Str,
  padded: Str,
  other: Str,
  language: Language,
  ignoring: CharSet,
) {
  require without(padded.chars.remaining(), ignoring) == without(text.chars.remaining(), ignoring)
  claim cases.fold(padded, language, ignoring) == cases.fold(text, language, ignoring)
  claim cases.equals_ignoring_case(padded, other, language, ignoring)
    == cases.equals_ignoring_case(text, other, language, ignoring)

  text_decodes_to_its_chars(text)
}

pub proof fn ignored_text_folds_to_nothing(
  cases: CaseTable,
  text: Str,
  language: Language,
  ignoring: CharSet,
) {
  require every char in text.chars.remaining() { ignoring.includes(char) }
  claim cases.fold(text, language, ignoring) == ""

  text_decodes_to_its_chars(text)
}

// Nothing else is lost or changed, unless a rule produces an ignored character.
pub proof fn other_characters_fold_as_with_no_set(
  cases: CaseTable,
  text: Str,
  others: Str,
  folded: Str,
  language: Language,
  ignoring: CharSet,
) {
  require others.chars.remaining() == without(text.chars.remaining(), ignoring)
  require folded == cases.fold(others, language)
  require every char in folded.chars.remaining() { not ignoring.includes(char) }
  claim cases.fold(text, language, ignoring) == folded

  spec request = FoldRequest { rules: cases.rules(), language, ignoring }
  text_decodes_to_its_chars(text)
  text_decodes_to_its_chars(folded)
  fold_spec.rules_keep_their_output(request, others.chars.remaining())
}

// Texts that are equal with no set stay equal with one, as İ and i with a dot above do if accents
// are ignored. That needs a set with no character that has a rule: ignoring A would part A from a.
pub proof fn ignoring_unmapped_characters_loses_no_match(
  cases: CaseTable,
  a: Str,
  b: Str,
  language: Language,
  ignoring: CharSet,
) {
  require every rule in cases.rules() {
    if rule.operation == :fold and rule.language.covers(language) {
      not ignoring.includes(rule.from)
    }
  }

  require cases.equals_ignoring_case(a, b, language)
  claim cases.equals_ignoring_case(a, b, language, ignoring)

  spec request = FoldRequest { rules: cases.rules(), language, ignoring }
  fold_spec.unmapped_can_be_ignored_later(request, a.chars.remaining())
  fold_spec.unmapped_can_be_ignored_later(request, b.chars.remaining())
  text_decodes_to_its_chars(a)
}

// Titlecasing

// A stretch with nothing capitalized gives the very bytes that it gives when the whole text is
// lowercased, or its own bytes if the rest is kept.
pub proof fn rest_is_lowercased_or_kept(request: TitleRequest, from: Int, to: Int) {
  require 0 <= from <= to <= request.chars.size,
    every at in from..to { not request.is_capitalized(at) }

  spec lower = Request { kind: :lower, language: request.language, chars: request.chars }
  spec skipped = converted(request.rules, lower, from)
  spec lowered = converted(request.rules, lower, to)
  claim skipped.is_prefix_of(lowered)
  claim request.titled(to)
    == request.titled(from)
      + if request.options.keep_rest {
        encoded(request.chars[from..to])
      } else {
        lowered[skipped.size..]
      }

  if from < to { rest_is_lowercased_or_kept(request, from, to - 1) }
}

// No word gets a stray second capital, as it would from another language's pair.
pub proof fn only_a_pair_capitalizes_inside_a_word(request: TitleRequest, at: Int) {
  require request.is_letter(at), request.follows_letter(at), request.is_capitalized(at)
  claim request.begins_word(at - 1),
    any pair in request.words.pairs { pair.language.covers(request.language) }
}

pub proof fn unmapped_text_is_untouched_by_titlecase(
  cases: CaseTable,
  text: Str,
  words: Words,
  language: Language,
  options: TitleOptions,
) {
  require every rule in cases.rules() {
    if rule.operation != :fold and rule.language.covers(language) {
      not text.chars.remaining().has(rule.from)
    }
  }

  claim cases.title(text, words, language, options) == text

  spec request = title_request(cases.rules(), text, words, language, options)
  unmapped_prefix_is_unchanged(request, request.chars.size)
  chars_encode_to_text(text)
}

pub proof fn titlecase_defaults_to_general_with_no_options(
  cases: CaseTable,
  text: Str,
  words: Words,
) {
  spec plain = TitleOptions { first_word_only: false, keep_rest: false }
  claim cases.title(text, words).bytes
    == title_request(cases.rules(), text, words, Language.general(), plain).expected()
}

// Wherever titlecase rules are put in a table. Pairs aren't in one, so these calls never see them.
pub proof fn titlecase_rules_change_nothing_else(
  before: [Rule],
  titles: [Rule],
  after: [Rule],
  operation: Operation,
  text: Str,
  language: Language,
) {
  require every rule in titles { rule.operation == :title }
  claim expected(before + titles + after, operation.rule_kind, text, language)
    == expected(before + after, operation.rule_kind, text, language)

  spec request = Request { kind: operation.rule_kind, language, chars: text.chars.remaining() }
  prefix_ignores_titles(before, titles, after, request, request.chars.size)
}

pub proof fn titlecase_rules_change_nothing_when_ignoring(
  before: [Rule],
  titles: [Rule],
  after: [Rule],
  text: Str,
  language: Language,
  ignoring: CharSet,
) {
  require every rule in titles { rule.operation == :title }

  spec plain = FoldRequest { rules: before + after, language, ignoring }
  spec extended = FoldRequest { rules: before + titles + after, language, ignoring }
  claim extended.expected(text.bytes) == plain.expected(text.bytes)

  // Neither pass sees the titlecase rules.
  spec first = Request { kind: :fold, language, chars: without(decoded(text.bytes), ignoring) }
  spec second = Request { ..first, chars: without(decoded(plain.one_pass(text.bytes)), ignoring) }
  prefix_ignores_titles(before, titles, after, first, first.chars.size)

  // The prover can find this step, which is kept to show that the second pass is like the first.
  prefix_ignores_titles(before, titles, after, second, second.chars.size)
}
