// Folds and compares with a set of characters to ignore, mostly by an excerpt of CaseFolding.txt.

import lettercase { CaseTable, CharSet, Language, Rule }
import ./support/excerpt { cases }

const turkish = Language("tr")
const invisible = CharSet.of("\u{ad}\u{200d}")
const accents = CharSet.range('\u{300}', '\u{36f}')

test "soft hyphens and joiners can be ignored" {
  expect cases.fold("Stra\u{ad}ße", ignoring: invisible) == "strasse"
  expect cases.equals_ignoring_case("Stra\u{ad}ße", "STRAS\u{200d}SE", ignoring: invisible)
}

test "with no set, or an empty one, nothing is ignored" {
  expect cases.fold("Stra\u{ad}ße") == "stra\u{ad}sse"
  expect not cases.equals_ignoring_case("Stra\u{ad}ße", "STRAS\u{200d}SE")

  empty = each(CharSet.of(""), CharSet.range('z', 'a'))
  expect cases.fold("Stra\u{ad}ße", ignoring: empty) == "stra\u{ad}sse"
  expect not cases.equals_ignoring_case("Stra\u{ad}ße", "STRAS\u{200d}SE", ignoring: empty)
}

test "the other characters fold by the language's rules" {
  soft_hyphen = CharSet.of("\u{ad}")
  expect cases.fold("DİYAR\u{ad}BAKIR", turkish, soft_hyphen) == "diyarbakır"
  expect cases.equals_ignoring_case("IR\u{ad}MAK", "ırmak", turkish, soft_hyphen)
  expect not cases.equals_ignoring_case("IR\u{ad}MAK", "ırmak", Language("en"), soft_hyphen)
}

test "Hebrew's vowel points can be ignored" {
  points = CharSet.range('\u{5b0}', '\u{5c2}')
  expect cases.fold("\u{5e9}\u{5b8}\u{5c1}\u{5dc}\u{5d5}\u{5b9}\u{5dd}", ignoring: points)
    == "\u{5e9}\u{5dc}\u{5d5}\u{5dd}"
}

test "ignoring accents doesn't normalize" {
  expect cases.fold("CAFE\u{301}", ignoring: accents) == "cafe"
  expect cases.equals_ignoring_case("CAFE\u{301}", "Cafe", ignoring: accents)
  expect cases.fold("CAF\u{c9}", ignoring: accents) == "caf\u{e9}"
  expect not cases.equals_ignoring_case("CAF\u{c9}", "Cafe", ignoring: accents)
}

test "ignoring accents loses a match on the iota subscript, which has a fold rule" {
  (joined, separate) = ("\u{1fb3}", "α\u{345}")
  expect cases.equals_ignoring_case(joined, separate)
  expect cases.fold(joined, ignoring: accents) == "αι"
  expect cases.fold(separate, ignoring: accents) == "α"
  expect not cases.equals_ignoring_case(joined, separate, ignoring: accents)
}

test "a one-character letter loses its accents only if folding separates them" {
  expect cases.fold("\u{390}", ignoring: accents) == "ι"
  expect cases.fold("\u{3ac}", ignoring: accents) == "\u{3ac}"
}

test "a set means just the characters that it holds" {
  separators = CharSet.of("- ")
  expect cases.equals_ignoring_case("Jean-Luc", each("JEAN LUC", "jeanluc"), ignoring: separators)
  expect not cases.equals_ignoring_case("Jean-Luc", "Jean_Luc", ignoring: separators)
  expect cases.fold("XxYy", ignoring: CharSet.of("X")) == "xyy"
}

test "a text of nothing but ignored characters folds to an empty text" {
  ignoring = each(CharSet.of("- "), CharSet.range('\u{0}', '\u{10ffff}'))
  expect cases.fold(each("- -", ""), ignoring: ignoring) == ""
  expect cases.equals_ignoring_case("- -", "", ignoring: ignoring)
}

test "an ignored character is left out, whatever rules it has" {
  german = Language("de")
  by_hand = CaseTable([Rule.fold('A', "a"), Rule.fold('&', "und").only_in(german)])
  expect by_hand.fold("A&B", german) == "aundB"
  expect by_hand.fold("A&B", german, CharSet.of("&")) == "aB"
}

test "folded text stays as it is, though a rule produces an ignored character" {
  expect cases.fold(each("İZMİR", "i\u{307}zmi\u{307}r", "izmir"), ignoring: accents) == "izmir"
  expect cases.fold(each("Straße", "STRASSE", "trae"), ignoring: CharSet.of("s")) == "trae"
}

test "a rule's output is changed just where folding it again would change it" {
  odd = CaseTable([Rule.fold('a', ""), Rule.fold('b', "ba"), Rule.fold('B', "ba")])

  // Taking the b out of "ba" isn't enough, since what's left isn't folded.
  expect odd.fold("B", ignoring: CharSet.of("b")) == ""
  expect odd.fold(each("B", "ba"), ignoring: CharSet.of("a")) == "ba"
}
