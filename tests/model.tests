// Compares the package with a slow model, on generated tables. There are only four characters and
// four languages, so that rules often compete.

import lettercase {
  CaseTable, CharSet, Condition, Language, Operation, Rule, RuleKind, Side, TitleOptions, Words,
}

type Letter = a | b | c | d

table Dialect | tag: Str {
  general     | ""
  german      | "de"
  swiss       | "de-CH"
  turkish     | "tr"
}

type Look { side: Side, wanted: [Letter; 2], skipping: [Letter; 2], is_negated: Bool }

type Entry { kind: RuleKind, from: Letter, to: [Letter?; 2], dialect: Dialect, looks: [Look?; 2] }

// Each takes a different number of bytes.
table glyph(letter: Letter) -> Char {
  :a => 'a'
  :b => 'ß'
  :c => 'ẞ'
  :d => '𐐀'
}

fn spell(letters: [Letter]) -> Text { Text.from_chars(letters.map(glyph)) }

fn Entry.output(self) -> Text { spell(@to.filter_map(letter => letter)) }

fn Entry.rule(self) -> Rule {
  conditions = @looks.filter_map(look => look).map(look => Condition {
    side: look.side,
    wanted: CharSet.of(spell(look.wanted)),
    skipping: CharSet.of(spell(look.skipping)),
    is_negated: look.is_negated,
  })

  Rule {
    operation: @kind,
    from: glyph(@from),
    to: @output(),
    language: Language(@dialect.tag),
    conditions,
  }
}

fn Look.passes(self, text: [Letter], at: Int) -> Bool {
  step = if @side == :before { -1 } else { 1 }
  var next = at + step
  while text.get(next) is some(letter) and @skipping.has(letter) { next += step }
  (text.get(next) is some(letter) and @wanted.has(letter)) != @is_negated
}

fn fallbacks(dialect: Dialect) -> List<Dialect> {
  if dialect == :swiss { [:swiss, :german, :general] } else { [dialect, :general] }
}

// Tries only the entries for exactly this dialect.
fn model_in(entries: [Entry], dialect: Dialect, text: [Letter], at: Int) -> Text? {
  for wants_looks in [true, false] {
    for entry in reverse entries {
      looks = entry.looks.filter_map(look => look)
      is_candidate =
        entry.from == text[at] and entry.dialect == dialect and wants_looks != looks.is_empty()
      if is_candidate and looks.all(look => look.passes(text, at)) { return entry.output() }
    }
  }

  none
}

fn model(entries: [Entry], dialect: Dialect, text: [Letter], at: Int) -> Text {
  for fallback in fallbacks(dialect) {
    if model_in(entries, fallback, text, at) is some(output) { return output }
  }

  spell([text[at]])
}

test "uppercase and lowercase match the model" (drawn: List<Entry>, text: List<Letter>) {
  entries = drawn.filter(entry => entry.kind != :fold)
  cases = CaseTable(entries.map(entry => entry.rule()))
  for operation in [Operation.upper, Operation.lower] {
    relevant = entries.filter(entry => entry.kind == operation.rule_kind)
    for dialect in Dialect.all {
      expected = List.filled_by(text.size, at => model(relevant, dialect, text, at)).join("")
      expect cases.convert(operation, spell(text), Language(dialect.tag)) == expected
    }
  }
}

fn model_capital(entries: [Entry], dialect: Dialect, text: [Letter], at: Int) -> Text {
  for fallback in fallbacks(dialect) {
    for kind in [RuleKind.title, RuleKind.upper] {
      relevant = entries.filter(entry => entry.kind == kind)
      if model_in(relevant, fallback, text, at) is some(output) { return output }
    }
  }

  spell([text[at]])
}

type Spelling { letters: [Letter; 3], mark: Letter?, pairs: List<Pair> }
type Pair { first: Letter, second: Letter, dialect: Dialect }

fn Spelling.words(self) -> Words {
  var words =
    Words(CharSet.of(spell(@letters)), CharSet.of(spell([@mark].filter_map(mark => mark))))
  for pair in @pairs {
    words = words.with_pair(glyph(pair.first), glyph(pair.second), Language(pair.dialect.tag))
  }

  words
}

fn Spelling.has_pair(self, dialect: Dialect, lowercase: Str) -> Bool {
  @pairs.any(
    pair => fallbacks(dialect).has(pair.dialect) and spell([pair.first, pair.second]) == lowercase
  )
}

fn Spelling.is_letter(self, letter: Letter?) -> Bool {
  letter is some(found) and @letters.has(found) and found != @mark
}

fn Spelling.begins_word(self, text: [Letter], at: Int) -> Bool {
  @is_letter(text[at]) and not @is_letter(text[..at].filter(letter => letter != @mark).last())
}

// Lowercases or keeps the whole text, and then writes over each start.
fn model_title(
  entries: [Entry],
  spelling: Spelling,
  options: TitleOptions,
  dialect: Dialect,
  text: [Letter],
) -> Text {
  lowers = entries.filter(entry => entry.kind == :lower)
  lowered = List.filled_by(text.size, at => model(lowers, dialect, text, at))
  var pieces = if options.keep_rest { text.map(letter => spell([letter])) } else { copy lowered }
  for first in 0..text.size {
    if not spelling.begins_word(text, first) { continue }
    var end = first + 1
    if spelling.is_letter(text.get(end))
        and spelling.has_pair(dialect, lowered[first] + lowered[end]) {
      end += 1
    }

    while end < text.size and text[end] == spelling.mark { end += 1 }
    for at in first..end { pieces[at] = model_capital(entries, dialect, text, at) }
    if options.first_word_only { break }
  }

  pieces.join("")
}

test "titlecase matches the model" (drawn: List<Entry>, spelling: Spelling, text: List<Letter>) {
  entries = drawn.filter(entry => entry.kind != :fold)
  cases = CaseTable(entries.map(entry => entry.rule()))
  options = TitleOptions { first_word_only: each(false, true), keep_rest: each(false, true) }
  for dialect in Dialect.all {
    expect cases.title(spell(text), spelling.words(), Language(dialect.tag), options)
      == model_title(entries, spelling, options, dialect, text)
  }
}

fn model_fold(entries: [Entry], dialect: Dialect, text: Str) -> Text {
  letters = text.char_list().flat_map(char => Letter.all.filter(letter => glyph(letter) == char))
  List.filled_by(letters.size, at => model(entries, dialect, letters, at)).join("")
}

// Each letter is tried alone, since changes to two neighbors could cancel out.
fn is_stable(entries: [Entry], dialect: Dialect) -> Bool {
  Letter.all.all(letter => {
    once = model_fold(entries, dialect, spell([letter]))
    model_fold(entries, dialect, once) == once
  })
}

// The tables that were tried on the way to a large stable one, which is the last of `stable`.
type FoldTables { stable: List<List<Entry>>, unstable: List<List<Entry>> }

// A table grows by each rule that keeps it stable, since few large random tables are.
fn fold_tables(drawn: [Entry]) -> FoldTables {
  var tables = FoldTables { stable: [[]], unstable: [] }
  for next in drawn {
    entries = tables.largest_stable() + [Entry { ..next, kind: :fold, looks: [none, none] }]
    if Dialect.all.all(dialect => is_stable(entries, dialect)) {
      tables.stable.push(entries)
    } else {
      tables.unstable.push(entries)
    }
  }

  tables
}

fn FoldTables.largest_stable(self) -> [Entry] { @stable[@stable.size - 1] }

test "folds match the model, and just the unstable ones are refused" (drawn: List<Entry>) {
  tables = fold_tables(drawn)
  for entries in tables.unstable {
    expect CaseTable(entries.map(entry => entry.rule())) fails :chain(_)
  }

  alphabet = spell(Letter.all)
  for entries in tables.stable {
    cases = CaseTable(entries.map(entry => entry.rule()))
    for dialect in Dialect.all {
      expect cases.fold(alphabet, Language(dialect.tag)) == model_fold(entries, dialect, alphabet)
    }
  }
}

// Leaves out each of the text's characters that's ignored, and folds the others by the rules.
fn model_skip(entries: [Entry], dialect: Dialect, ignored: [Char], text: Str) -> Text {
  var folded = ""
  for char in text.chars {
    if not ignored.has(char) { folded.add(model_fold(entries, dialect, "{char}")) }
  }

  folded
}

// Folded text mustn't change if it's folded again, so this goes on until it doesn't.
fn model_ignoring(entries: [Entry], dialect: Dialect, ignored: [Char], text: Str) -> Text {
  folded = model_skip(entries, dialect, ignored, text)
  if folded == text { folded } else { model_ignoring(entries, dialect, ignored, folded) }
}

test "ignoring any set matches the model" (drawn: List<Entry>, a: List<Letter>, b: [Letter; 2]) {
  tables = fold_tables(drawn)
  entries = tables.largest_stable()
  cases = CaseTable(entries.map(entry => entry.rule()))
  for subset in 0..16 {
    ignored = Letter.all.filter(letter => ((subset >> Int(letter)) & 1) == 1).map(glyph)
    ignoring = CharSet.of(Text.from_chars(ignored))
    for dialect in Dialect.all {
      language = Language(dialect.tag)
      expected = model_ignoring(entries, dialect, ignored, spell(a))
      expect cases.fold(spell(a), language, ignoring) == expected
      expect cases.equals_ignoring_case(spell(a), spell(b), language, ignoring)
        == (model_ignoring(entries, dialect, ignored, spell(b)) == expected)
    }
  }
}
