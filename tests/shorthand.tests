import lettercase { CaseTable, CharSet, Condition, Language, Operation, Rule }

const after_a = Condition.preceded_by(CharSet.of("a"))
const before_b = Condition.followed_by(CharSet.of("b"))
const turkish = Language("tr")

test "a rule is used only for its own operation" {
  titles = "abc".char_list().map(char => Rule.title(char, "T"))
  cases = CaseTable([Rule.upper('a', "U"), Rule.lower('b', "L"), Rule.fold('c', "F")] + titles)
  expect Operation.all.map(operation => cases.convert(operation, "abc")) == ["Ubc", "aLc", "abF"]
}

test "a rule keeps all of its conditions and its language, in whatever order they're added" {
  plain = Rule.upper('x', "X")
  rule = each(
    plain.only_in(turkish).when([after_a]).when([before_b]),
    plain.when([before_b]).only_in(turkish).when([after_a]),
    plain.when([after_a, before_b]).when([]).only_in(turkish),
  )
  cases = CaseTable([rule])
  expect cases.upper("axb ax xb x", turkish) == "aXb ax xb x"
  expect cases.upper("axb") == "axb"
}

test "a second language replaces the first" {
  cases = CaseTable([Rule.upper('x', "X").only_in(Language("de")).only_in(turkish)])
  expect cases.upper("x", turkish) == "X"
  expect cases.upper("x", Language("de")) == "x"
}

test "a condition skips nothing unless it's told to" {
  cases = CaseTable([Rule.upper('x', "X").when([after_a, before_b])])
  text = each("a\u{301}xb", "ax\u{301}b", "a xb", "ax b")
  expect cases.upper(text) == text
}

expect after_a.negated().negated() == after_a
