// Titlecases by tables that are written by hand.

import lettercase { CaseTable, CharSet, Condition, Language, Rule, TitleOptions, Words }

const accent = "\u{301}"
const words = Words(CharSet.of("abijABIJ"), CharSet.of("'{accent}"))

fn sample(extra: [Rule] = []) -> CaseTable {
  var rules = List<Rule>()
  for (small, capital) in [('a', 'A'), ('b', 'B'), ('i', 'I'), ('j', 'J')] {
    rules.push(Rule.upper(small, "{capital}"))
    rules.push(Rule.lower(capital, "{small}"))
  }

  CaseTable(rules + extra)
}

test "a titlecase rule beats an uppercase one, unless that has a narrower language" {
  cases = CaseTable([
    Rule.upper('a', "A"),
    Rule.lower('A', "a"),
    Rule.upper('ß', "SS"),
    Rule.title('ß', "Ss"),
    Rule.upper('ß', "ẞ").only_in(Language("de-CH")),
  ])
  german = Words(CharSet.of("aAxß"), CharSet.of(""))
  expect cases.title("ßA aß xA", german, Language("de")) == "Ssa Aß xa"
  expect cases.upper("ßA aß xA", Language("de")) == "SSA ASS xA"
  expect cases.title("ßA aß xA", german, Language("de-CH")) == "ẞa Aß xa"
}

test "a titlecase rule beats a later uppercase one that has conditions" {
  before_b = [Condition.followed_by(CharSet.of("b"))]
  cases = sample([Rule.title('a', "T"), Rule.upper('a', "U").when(before_b)])
  expect cases.title("ab", words) == "Tb"
}

test "where a titlecase rule's conditions fail, uppercase is used" {
  cases = sample([Rule.title('a', "T").when([Condition.followed_by(CharSet.of("B"))])])
  expect cases.title("aB ab", words) == "Tb Ab"
}

test "marks neither begin a word nor break one" {
  expect sample().title("'ab' a'B a{accent}{accent}B a-b", words)
    == "'Ab' A'b A{accent}{accent}b A-B"
}

test "just the marks directly after a first letter are capitalized" {
  cases = sample([Rule.upper('\'', "U"), Rule.lower('\'', "L")])
  expect cases.title("'a''b' '", words) == "LAUUbL L"
}

test "a character that's both a letter and a mark is a mark" {
  expect sample().title("Bab aBa", Words(CharSet.of("abB"), CharSet.of("B"))) == "bAb ABa"
}

test "the two options work alone and together" {
  (options, expected) = each(
    (TitleOptions {}, "-'Ab Ab Ba"),
    (TitleOptions { first_word_only: true }, "-'Ab ab ba"),
    (TitleOptions { keep_rest: true }, "-'AB AB Ba"),
    (TitleOptions { first_word_only: true, keep_rest: true }, "-'AB AB ba"),
  )
  expect sample().title("-'aB AB ba", words, options: options) == expected
}

test "a first word counts even if capitalizing deletes its start" {
  options = TitleOptions { first_word_only: true }
  expect sample([Rule.title('a', "")]).title("a b", words, options: options) == " b"
}

test "characters with no mapping pass through" (text: Text, options: TitleOptions) {
  expect CaseTable([]).title(text, words, options: options) == text
}

test "long runs of marks don't take quadratic time" {
  inside_word = Condition.followed_by(words.letters, words.marks)
  cases = sample([
    Rule.title('\u{301}', "T").when([inside_word]),
    Rule.lower('\u{301}', "L").when([inside_word]),
  ])
  (run, size) = (accent.repeat(100_000), 100_000)
  expect cases.title("{run}a{run}B{run}", words) == "{"L".repeat(size)}A{"T".repeat(size)}b{run}"
}

test "many short words don't take quadratic time" {
  expect sample().title("i'B ".repeat(100_000), words) == "I'b ".repeat(100_000)
}
