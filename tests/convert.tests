import lettercase { CaseTable, CharSet, Condition, Language, Rule }

const greek = CharSet.range('Α', 'ω')
const accents = CharSet.range('\u{300}', '\u{36f}')

fn sample() -> CaseTable {
  CaseTable([
    Rule.upper('i', "İ").only_in(Language("tr")),
    Rule.upper('i', "I"),
    Rule.upper('ß', "SS"),
    Rule.lower('I', "i"),
    Rule.lower('I', "ı").only_in(Language("tr")),
    Rule.lower('Α', "α"),
    Rule.lower('Σ', "ς").when(Condition.ends_word(greek, accents)),
    Rule.lower('Σ', "σ"),
  ])
}

expect sample().upper("") == ""
expect sample().upper("ßiß") == "SSISS"
expect sample().convert(:lower, "I") == "i"

test "characters with no mapping pass through" (text: Text) {
  expect CaseTable([]).upper(text) == text
  expect sample().lower("ß 7 Q 猫\u{0}🐈\u{10ffff}") == "ß 7 Q 猫\u{0}🐈\u{10ffff}"
}

test "a language's own rule beats the general one, whichever comes first" {
  turkish = Language(each("tr", "TR", "tr-CY"))
  expect sample().upper("iß", turkish) == "İSS"
  expect sample().lower("I", turkish) == "ı"
}

test "other languages get the general rule" {
  expect sample().upper("i", Language(each("", "en", "trv", "en-TR"))) == "I"
}

test "a sigma is final at the end of a word, ignoring accents" {
  expect sample().lower("ΣΑΣ ΑΣΑ Σ") == "σας ασα σ"
  expect sample().lower("Α\u{301}\u{308}Σ\u{301}") == "α\u{301}\u{308}ς\u{301}"
  expect sample().lower("ΑΣ\u{301}Α") == "ασ\u{301}α"
}

test "the most specific language wins, even over a wider rule with conditions" {
  before_b = [Condition.followed_by(CharSet.of("b"))]
  cases = CaseTable([
    Rule.upper('a', "4").only_in(Language("de-AT")).when(before_b),
    Rule.upper('a', "3").only_in(Language("de-CH")),
    Rule.upper('a', "2").only_in(Language("de")),
    Rule.upper('a', "1").when(before_b),
  ])
  expect cases.upper("aab") == "a1b"
  expect cases.upper("aab", Language("de")) == "22b"
  expect cases.upper("aab", Language("de-CH")) == "33b"
  expect cases.upper("aab", Language("de-AT")) == "24b"
}

test "the later of two rules wins a tie" {
  expect CaseTable([Rule.upper('ß', "SS"), Rule.upper('ß', "ẞ")]).upper("ß") == "ẞ"
}

test "conditions see the original text, and a replacement isn't converted again" {
  after_a = [Condition.preceded_by(CharSet.of("a"))]
  cases = CaseTable([Rule.upper('a', "b"), Rule.upper('b', "").when(after_a), Rule.upper('c', "a")])
  expect cases.upper("aab cb") == "bb ab"
}

test "a long run of accents doesn't take quadratic time" {
  inside_word = [Condition.preceded_by(greek, accents), Condition.followed_by(greek, accents)]
  cases = CaseTable([Rule.upper('\u{301}', "").when(inside_word)])
  expect cases.upper("Α{"\u{301}".repeat(200_000)}Ω") == "ΑΩ"
}

test "several long runs don't take quadratic time, even if conditions skip different sets" {
  inside_word = [
    Condition.preceded_by(greek, accents),
    Condition.followed_by(greek, CharSet.of("\u{301}")),
  ]
  cases = CaseTable([Rule.upper('\u{301}', "").when(inside_word)])
  run = "\u{301}".repeat(200_000)
  expect cases.upper("{run}Α{run}Β{run}Ω{run}") == "{run}ΑΒΩ{run}"
}

test "many short words don't take quadratic time" {
  expect sample().lower("Α\u{301}Σ\u{301} ".repeat(200_000)) == "α\u{301}ς\u{301} ".repeat(200_000)
}
