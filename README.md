# lettercase

A Stet package that uppercases, lowercases, titlecases and folds text by the tables that you supply. A rule can depend on the language and on a letter's neighbors, and can change the text's length.

Add it with `stet add PATH/TO/THIS/FOLDER text/lettercase`.

```stet
import text/lettercase { CaseTable, CharSet, Condition, Language, Rule }

fn main() {
  letters = CharSet.of("Ά").union(CharSet.range('Έ', 'ώ'))
  accents = CharSet.range('\u{300}', '\u{36f}')
  cases = CaseTable([
    Rule.upper('ß', "SS"),
    Rule.upper('i', "I"),
    Rule.upper('i', "İ").only_in(Language("tr")),
    Rule.lower('Σ', "σ"),
    Rule.lower('Σ', "ς").when(Condition.ends_word(letters, accents)),
    Rule.fold('ß', "ss"),
  ])

  Console.print(cases.upper("iß"))  // ISS
  Console.print(cases.upper("iß", Language("tr-TR")))  // İSS
  Console.print(cases.lower("ΣοφόΣ"))  // σοφός
  Console.print(cases.fold("straße"))  // strasse
}
```

A table also has `equals_ignoring_case(a, b, language)` and `convert(operation, text, language)`. Build it once and keep it. It can be a `const`.

## Unicode's own tables
The package holds no character data. To get the standard rules, including those for Turkish, Azerbaijani and Lithuanian, give it five files of the Unicode Character Database. This program keeps them in ucd/, so its limits in package.stet need the line `may read ucd/`.

```stet
import io
import text/lettercase { CaseTable, Language }
import text/lettercase/ucd

fn main() {
  cases = CaseTable(ucd.rules(ucd.Files {
    unicode_data: io.read_text("ucd/UnicodeData.txt"),
    special_casing: io.read_text("ucd/SpecialCasing.txt"),
    case_folding: io.read_text("ucd/CaseFolding.txt"),
    derived_core_properties: io.read_text("ucd/DerivedCoreProperties.txt"),
    prop_list: io.read_text("ucd/PropList.txt"),
  }))

  Console.print(cases.lower("DİYARBAKIR", Language("tr")))  // diyarbakır
}
```

`ucd.rules` returns a list, so you can add your own rules to its end, though a standard rule with conditions still beats one of yours without. If you only fold, `ucd.fold_rules` needs just CaseFolding.txt. Both fail with an `InvalidLine` that names the file and the line. A file that has lost whole lines is taken for an excerpt, so check that your download is complete.

- **A line** ends in LF, CR LF or a lone CR.
- **A code** has four to six hexadecimal digits, and any other is refused.
- **A line's last field** is the fifteenth in UnicodeData.txt, the conditions in SpecialCasing.txt, and the mapping in CaseFolding.txt. A line with anything but blanks in a later field is refused. So if Unicode adds a field to one of those files, this package will need an update to read it. The two property files may have any number of fields.

examples/basic.stet builds whole alphabets by hand, and examples/convert.stet converts a file by Unicode's tables.

## Ignoring characters
`fold` and `equals_ignoring_case` take an optional set of characters to leave out, after the language. It's given with each call, so one table serves both loose and strict comparisons.

```stet
import io
import text/lettercase { CaseTable, CharSet, Language }
import text/lettercase/ucd

fn main() {
  cases = CaseTable(ucd.fold_rules(io.read_text("ucd/CaseFolding.txt")))
  soft_hyphen = CharSet.of("\u{ad}")
  pasted = "Ir\u{ad}mak"

  Console.print("{cases.equals_ignoring_case(pasted, "irmak")}")  // false
  Console.print("{cases.equals_ignoring_case(pasted, "irmak", ignoring: soft_hyphen)}")  // true
  Console.print(cases.fold(pasted, Language("tr"), soft_hyphen))  // ırmak
}
```

- **Any set will do.** Its characters are left out, whatever rules they have, and the others fold as usual. Text still isn't normalized, so ignoring accents leaves a one-character é as é.
- **If a rule produces an ignored character,** the result is folded once more, so that folded text stays folded. By Unicode's rules, that just leaves the character out. So ignoring accents, İ folds to a plain i.
- **To ignore a letter, put all of its cases in the set.** Ignoring X keeps x. Ignoring x drops X too, since X folds to x.

`upper`, `lower`, `title` and `convert` take no such set.

## Titlecase
`title` capitalizes the start of each word, and lowercases the rest. It has to be given `Words`, which say what the letters and the marks are. Those can come from the same five files.

```stet
import io
import text/lettercase { CaseTable, Language, TitleOptions }
import text/lettercase/ucd

fn main() {
  files = ucd.Files {
    unicode_data: io.read_text("ucd/UnicodeData.txt"),
    special_casing: io.read_text("ucd/SpecialCasing.txt"),
    case_folding: io.read_text("ucd/CaseFolding.txt"),
    derived_core_properties: io.read_text("ucd/DerivedCoreProperties.txt"),
    prop_list: io.read_text("ucd/PropList.txt"),
  }

  cases = CaseTable(ucd.rules(files))
  words = ucd.words(files).with_pair('i', 'j', Language("nl"))

  Console.print(cases.title("ǆungla ﬁsh", words))  // ǅungla Fish
  Console.print(cases.title("ijssel", words, Language("nl-BE")))  // IJssel
  Console.print(cases.title("ijssel", words, Language("de")))  // Ijssel
  Console.print(cases.title("tale of McDonald", words))  // Tale Of Mcdonald

  sentence = TitleOptions { first_word_only: true }
  Console.print(cases.title("the NASA years", words, options: sentence))  // The nasa years
  heading = TitleOptions { keep_rest: true }
  Console.print(cases.title("the NASA years", words, options: heading))  // The NASA Years
}
```

There's no list of small words or special names, so "of" becomes "Of" and McDonald becomes Mcdonald.

- **Words** come from `Words(letters, marks)`, which takes two sets. A character in both is a mark. A letter begins a word unless another letter comes before it, skipping marks.
- **`ucd.words`** takes the cased characters and the decimal digits for letters, and the case-ignorable characters for marks. Those include `'` and `.`, so it gives Don't, E.g. and 21st. It fails with `InvalidLine`, or with `MissingProperty` if no character is cased or none is case-ignorable.
- **A word's start** is its first letter and the marks directly after it. Conditions always see the whole text.
- **A pair** is two letters that a language and its narrower tags capitalize together. Name it in lowercase. If a word's first letter and a letter directly after it lowercase to the pair, the start is both of them and the marks directly after. Unicode's files give no pairs.
- **`Rule.title`** is needed only where titlecase differs from uppercase, since both kinds compete for each character of a start. Unicode's files give one for nearly every letter that has an uppercase, so a general correction to those needs both kinds. By their rules, a separate iota subscript (U+0345) stays as it is in a start.
- **The options** are off by default, and can be combined. `first_word_only` treats later words like the rest, and `keep_rest` leaves whatever isn't capitalized as it was.

`title` isn't an `Operation`, because `convert` has no words. A rule's `operation` is a `RuleKind`, which has all four cases, and `operation.rule_kind` gives an `Operation`'s.

## How rules work
- **A rule** replaces one character with any text, even an empty one, if all of its conditions hold. Conditions see the text that was passed in.
- **A condition** is `Condition.preceded_by(set)` or `Condition.followed_by(set)`. Pass `skipping: marks` to look past some characters, and call `.negated()` for the opposite. `Condition.ends_word(letters, marks)` asks for a letter before and none after.
- **A set** comes from `CharSet.of("abc")`, `CharSet.range('a', 'z')`, `CharSet.of_ranges` or `union`.
- **A language's** rules also reach its narrower tags, so `de` covers `de-CH`. A language with no rules gets the general ones, and a malformed tag fails with `InvalidLanguage`.
- **A tag isn't checked against any list.** So `tur` and `Turkish_Turkey.1254` silently get the general rules, and not the Turkish ones. Anything after a tag's `.` or `@` is dropped unread, so `sr_RS@latin` is `sr-RS`.
- **If several rules apply,** the narrowest language wins, then titlecase over uppercase, then a rule with conditions, and then the later rule.
- **Folding must be stable.** `CaseTable` fails with `UnstableFold` if a fold rule has conditions, or if folding some character twice would differ from folding it once, in any language.

Text isn't normalized, so a one-character é doesn't equal an e followed by an accent. Normalize first if it should. A conversion takes time in proportion to the text and to how many rules its characters have, or pairs its words are compared with, and four bytes of working memory for each character. Ignoring characters adds a few passes over the text, and up to two copies of it.

## What's proved
These hold for every table, text, language and set to ignore.

**Uppercasing, lowercasing and folding**
- If nothing is ignored, each character is replaced once, in order, by the rule that wins as described above. One that no rule applies to passes through untouched.
- A language's own rule beats a general one, and is never used for a language that it doesn't cover. A call with no language uses the general rules.
- `ends_word` skips the marks that it's given, on both sides of the letter.
- Folding text that is already folded, with the same language and set, changes nothing. That rests on a check that runs when a table is built, which is proved to refuse just the unstable tables described above.
- `equals_ignoring_case` is true just when both texts fold alike with the given language and set. Their order doesn't matter, and a text equals its own fold.

**Ignoring characters**
- Putting ignored characters into a text, anywhere, never changes what it folds to or what it equals. A text of nothing else folds to an empty one.
- The other characters fold as they do with no set. If that produces an ignored character, the result is folded once more with the set.
- Ignoring characters never makes equal texts unequal, unless one of those characters has a fold rule in that language. By Unicode's rules, one of the accents from U+0300 to U+036F does: the iota subscript, U+0345.

**Titlecasing**
- It capitalizes just the starts described above, with any words, pairs and options. A letter inside a word is capitalized only as the second of a pair that applies to the language.
- Elsewhere it gives what lowercasing the whole text gives there, or the text untouched if the rest is kept.
- Titlecase rules and pairs never change what a text uppercases, lowercases or folds to, or what it equals.

**Building rules**
- `Rule.upper`, `Rule.lower`, `Rule.title` and `Rule.fold` make a general rule with no conditions. `when` only adds conditions, and `only_in` only sets the language.
- A set, a condition and `Words` each hold just what they were given, and `negated` gives a condition's opposite.

**No crashes or endless loops**
- No call panics, as long as there's enough memory.
- Converting, titlecasing, comparing, building a table, and reading a tag or Unicode's files all come to an end. No limit on their time or memory is proved.

The proofs take a table's rules as given, and don't say that they're right for any language. A tag of plain ASCII letters, such as `TR`, is proved to be read correctly. For a longer one, such as `tr-TR`, only its number of parts is proved, so it's only tested that it gets the Turkish rules.

## What's only tested
- **The rules that come from Unicode's files,** including which characters count as letters and marks. The five contexts are compared with a model of the standard, on every four-character text of twelve sample characters. A table of all of Unicode is compared with the `unicode` library, in the general language. That library has only simple titlecase mappings, so the special ones have examples, as do Turkish, Azerbaijani and Lithuanian. Sample files are cut at every byte, and never give a rule that the whole file lacks. Each of their codes is tried at every length up to nine digits, and each line with extra fields and each kind of line break. The tests use excerpts and generated files, and not Unicode's own downloads.
- **That titlecase rules never get a table refused.**
- **The rest of reading a language tag,** against a model.
- **Speed,** on long runs of accents, on many short words, on a million lines with ignored characters, and in building tables of hundreds of languages.
- **The wording of errors.**
- **Use from another project.** Scripts add the package to a new one, and prove, release and run the programs on this page, constant tables of Unicode's size, and a program whose own proofs rest on the package's. Others run examples/, and check the examples' Greek.

The tests also compare generated tables with a slow model. To check everything, run `stet prove --thorough` and `stet test --thorough --scripts`.
