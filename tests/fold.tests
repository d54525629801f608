import lettercase { CaseTable, CharSet, Condition, Language, Rule }
import ./support/failures { failure_of }

const turkish = Language("tr")

fn sample() -> CaseTable {
  CaseTable([
    Rule.fold('S', "s"),
    Rule.fold('ß', "ss"),
    Rule.fold('I', "i"),
    Rule.fold('I', "ı").only_in(turkish),
    Rule.fold('İ', "i").only_in(turkish),
  ])
}

expect sample().fold("ISß!") == "isss!"
expect sample().fold("Iİ", turkish) == "ıi"
expect sample().equals_ignoring_case("iß", "ISS")
expect not sample().equals_ignoring_case("iß", "ISS", turkish)

test "both sides of a comparison are folded in its language" {
  (a, b) = each(("I", "ı"), ("ı", "I"), ("İ", "i"), ("i", "İ"))
  expect sample().equals_ignoring_case(a, b, turkish)
  expect not sample().equals_ignoring_case(a, b)
}

test "folding doesn't fall back on lowercase rules" {
  cases = CaseTable([Rule.lower('A', "a"), Rule.upper('a', "A")])
  expect cases.fold("Aa") == "Aa"
  expect not cases.equals_ignoring_case("A", "a")
}

test "a fold whose result would fold again is refused" {
  expect failure_of(() => CaseTable([Rule.fold('ẞ', "ß"), Rule.fold('ß', "ss")]))
    == `'ẞ' (U+1E9E) folds to "ß" and then to "ss"`
  expect CaseTable([Rule.fold('a', "aa")]) fails :chain(_)
  expect CaseTable([Rule.fold('a', "xb"), Rule.fold('b', "")]) fails :chain(_)
}

test "a chain in just one language is refused, until that language overrides its start" {
  german = Language("de")
  rules: List<Rule> = [Rule.fold('Ä', "ä"), Rule.fold('ä', "ae").only_in(german)]
  expect failure_of(() => CaseTable(rules))
    == `'Ä' (U+00C4) folds to "ä" and then to "ae" in language de`

  mended = CaseTable(rules + [Rule.fold('Ä', "ae").only_in(german)])
  expect mended.fold("Ää", german) == "aeae"
  expect mended.fold("Ää") == "ää"
}

test "rules of different languages don't form a chain" {
  expect failure_of(() => CaseTable([
    Rule.fold('a', "b").only_in(turkish),
    Rule.fold('b', "a").only_in(Language("de")),
  ])) is none
}

test "a language can turn a fold off, by folding a character to itself" {
  cases = CaseTable([Rule.fold('ß', "ss"), Rule.fold('ß', "ß").only_in(turkish)])
  expect cases.fold("ß", turkish) == "ß"
}

test "a fold with a condition is refused" {
  rule = Rule.fold('a', "b").when([Condition.followed_by(CharSet.of("b"))])
  expect failure_of(() => CaseTable([rule]))
    == "the fold rule for 'a' (U+0061) can't have conditions"
}

test "a fold may produce a character that folds, if the result as a whole is stable" {
  cases = CaseTable([Rule.fold('a', ""), Rule.fold('ẞ', "ẞa")])
  expect cases.fold(each("ẞ", "ẞa")) == "ẞa"
}

test "titlecase rules don't make folding unstable, or change a comparison" {
  before_b = [Condition.followed_by(CharSet.of("b"))]
  cases = CaseTable([Rule.fold('A', "a"), Rule.title('a', "b"), Rule.title('A', "").when(before_b)])
  expect cases.equals_ignoring_case("Ab", "ab")
  expect not cases.equals_ignoring_case("a", "b")
}
