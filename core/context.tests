const letters = CharSet.range('a', 'z')
const marks = CharSet.of("^~")

// Returns a line to put below the text, with a * for each character that meets the conditions.
fn matches(conditions: [Condition], text: Str) -> Text {
  var context = Context(text), line = ""
  for at in 0..text.char_count() {
    line.push(if context.meets_all(conditions, at) { '*' } else { '.' })
  }

  line
}

expect matches([Condition.preceded_by(letters)], "ab^c") == ".**."
expect matches([Condition.preceded_by(letters, marks)], "^a^~c") == "..***"
expect matches([Condition.followed_by(letters, marks)], "a^~c^") == "***.."
expect matches([Condition.followed_by(letters).negated()], "ab c") == ".*.*"

test "a word ends at its last letter, whatever marks are around it" {
  ends_word = Condition.ends_word(letters, marks)
  expect matches(ends_word, "abc") == "..*"
  expect matches(ends_word, "a^~b") == "...*"
  expect matches(ends_word, "ab^~c") == "....*"
  expect matches(ends_word, "^a") == ".."
}

test "a character that's both wanted and skipped is skipped" {
  expect matches([Condition.preceded_by(letters, CharSet.of("h"))], "h1ah1") == "...**"
}

test "remembered runs never change an answer" (digits: List<Digit>, questions: List<Question>) {
  text = digits.map(digit => "{digit}").join("")
  var context = Context(text)
  for question in questions {
    skipping = CharSet.of("{question.skipped.0}{question.skipped.1}")
    condition = Condition { side: question.side, wanted: CharSet.of("02"), skipping }
    for at in 0..text.size {
      expect context.meets(condition, at) == Context(text).meets(condition, at)
    }
  }
}

type Digit = Int where 0 <= it <= 3
type Question { side: Side, skipped: (Digit, Digit) }
