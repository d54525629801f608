// Titlecases by tables that are written by hand.

import lettercase { CaseTable, CharSet, Condition, Language, Rule, TitleOptions, Words }

const accent = "\u{301}"
const words = Words(CharSet.of("abijABIJ"), CharSet.of("'{accent}"))
const dutch = Language("nl")
const with_ij = words.with_pair('i', 'j', dutch)

fn sample(extra: [Rule] = []) -> CaseTable {
  var rules = List<Rule>()
  for (small, capital) in [('a', 'A'), ('b', 'B'), ('i', 'I'), ('j', 'J')] {
    rules.push(Rule.upper(small, "{capital}"))
    rules.push(Rule.lower(capital, "{small}"))
  }

  CaseTable(rules + extra)
}

test "a titlecase rule beats an uppercase one, unless that has a narrower language" {
  cases = CaseTable([
    Rule.upper('a', "A"),
    Rule.lower('A', "a"),
    Rule.upper('ß', "SS"),
    Rule.title('ß', "Ss"),
    Rule.upper('ß', "ẞ").only_in(Language("de-CH")),
  ])
  german = Words(CharSet.of("aAxß"), CharSet.of(""))
  expect cases.title("ßA aß xA", german, Language("de")) == "Ssa Aß xa"
  expect cases.upper("ßA aß xA", Language("de")) == "SSA ASS xA"
  expect cases.title("ßA aß xA", german, Language("de-CH")) == "ẞa Aß xa"
}

test "a titlecase rule beats a later uppercase one that has conditions" {
  before_b = [Condition.followed_by(CharSet.of("b"))]
  cases = sample([Rule.title('a', "T"), Rule.upper('a', "U").when(before_b)])
  expect cases.title("ab", words) == "Tb"
}

test "where a titlecase rule's conditions fail, uppercase is used" {
  cases = sample([Rule.title('a', "T").when([Condition.followed_by(CharSet.of("B"))])])
  expect cases.title("aB ab", words) == "Tb Ab"
}

test "marks neither begin a word nor break one" {
  expect sample().title("'ab' a'B a{accent}{accent}B a-b", words)
    == "'Ab' A'b A{accent}{accent}b A-B"
}

test "just the marks directly after a first letter are capitalized" {
  cases = sample([Rule.upper('\'', "U"), Rule.lower('\'', "L")])
  expect cases.title("'a''b' '", words) == "LAUUbL L"
}

test "a character that's both a letter and a mark is a mark" {
  expect sample().title("Bab aBa", Words(CharSet.of("abB"), CharSet.of("B"))) == "bAb ABa"
}

test "the two options work alone and together" {
  (options, expected) = each(
    (TitleOptions {}, "-'Ab Ab Ba"),
    (TitleOptions { first_word_only: true }, "-'Ab ab ba"),
    (TitleOptions { keep_rest: true }, "-'AB AB Ba"),
    (TitleOptions { first_word_only: true, keep_rest: true }, "-'AB AB ba"),
  )
  expect sample().title("-'aB AB ba", words, options: options) == expected
}

test "a first word counts even if capitalizing deletes its start" {
  options = TitleOptions { first_word_only: true }
  expect sample([Rule.title('a', "")]).title("a b", words, options: options) == " b"
}

test "a pair is capitalized together, in either case, and only where it begins a word" {
  expect sample().title("ijb IJB iJ Ij bij i'j i j ji iij i", with_ij, dutch)
    == "IJb IJb IJ IJ Bij I'j I J Ji Iij I"
}

test "a pair reaches narrower tags, and no others" {
  several = with_ij.with_pair('a', 'b', Language("nl-BE")).with_pair('b', 'a', Language("de"))
  expect sample().title("ij ab ba", several, Language("nl-BE")) == "IJ AB Ba"
  expect sample().title("ij ab ba", several, dutch) == "IJ Ab Ba"
  expect sample().title("ij ab ba", several, Language("de")) == "Ij Ab BA"
  expect sample().title("ij ab ba", several, Language(each("", "nld", "en-NL"))) == "Ij Ab Ba"
}

test "a pair's start takes in the marks after it" {
  cases = sample([Rule.upper('\'', "U"), Rule.lower('\'', "L")])
  expect cases.title("ij''a' i'j'", with_ij, dutch) == "IJUUaL IUjL"
}

test "a pair is found by the language's lowercase rules, whose conditions see the whole text" {
  before_a = [Condition.followed_by(CharSet.of("a"))]
  cases = sample([Rule.lower('B', "j").only_in(dutch).when(before_a)])
  expect cases.title("iBa iBb", with_ij, dutch) == "IBa Ibb"
}

test "the second of a pair has to be a letter" {
  only_i = Words(CharSet.of("i"), CharSet.of("")).with_pair('i', 'j', dutch)
  expect sample().title("ij", only_i, dutch) == "Ij"
}

test "pairs work with both options" {
  options = TitleOptions { first_word_only: true, keep_rest: true }
  expect sample().title("IjB ijB", with_ij, dutch, options) == "IJB ijB"
}

test "characters with no mapping pass through" (text: Text, options: TitleOptions) {
  expect CaseTable([]).title(text, words, options: options) == text
}

test "long runs of marks don't take quadratic time" {
  inside_word = Condition.followed_by(words.letters, words.marks)
  cases = sample([
    Rule.title('\u{301}', "T").when([inside_word]),
    Rule.lower('\u{301}', "L").when([inside_word]),
  ])
  (run, size) = (accent.repeat(100_000), 100_000)
  expect cases.title("{run}ij{run}B{run}", with_ij, dutch)
    == "{"L".repeat(size)}IJ{"T".repeat(size)}b{run}"
}

test "many short words don't take quadratic time" {
  expect sample().title("i'B ij ".repeat(50_000), with_ij, dutch) == "I'b IJ ".repeat(50_000)
}
