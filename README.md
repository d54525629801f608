# lettercase

This Stet package changes the case of text for programs that serve many languages. It uppercases, lowercases and titlecases text, and it folds text into a form for comparing without regard to case.

That can't be done one letter at a time. A German ß becomes two capitals, a Greek Σ lowercases differently at the end of a word, and Turkish has a dotted and a dotless i. So the package works from a table of rules, which can depend on the language and on a letter's neighbors. It holds no character data itself. Most programs build their table from Unicode's own files, and you can also add rules or write them all by hand.

## Converting text by Unicode's files
The Unicode Consortium publishes the standard case rules as plain text files, which are part of the Unicode Character Database. They include the rules for Turkish, Azerbaijani and Lithuanian. You need five of them, all from the same version.

| File | What the package reads from it |
|-|-|
| UnicodeData.txt | It gives the one-to-one mappings, and says which characters are digits or accents. |
| SpecialCasing.txt | It gives the mappings that change a text's length, or depend on a language or a context. |
| CaseFolding.txt | It gives the mappings for folding. |
| DerivedCoreProperties.txt | It says which characters have case, and which are skipped inside a word. |
| PropList.txt | It says which letters lose their dot under an accent, as i does. |

**1. Add the package** to your project. These commands start a new one.

```sh
stet new demo tool empty
cd demo
stet add PATH/TO/THIS/FOLDER text/lettercase
mkdir ucd
```

**2. Download the five files** from <https://www.unicode.org/Public/UCD/latest/ucd/> into the new ucd/ folder.

**3. Let the program read them.** In package.stet, add the line `may read ucd/` to its limits.

```text
limits src/main.stet
  may read ucd/
  may run nothing
```

**4. Save this as src/main.stet,** and run it with `stet run`. The comment after each print shows what it prints.

```stet
import io
import text/lettercase { CaseTable, Language }
import text/lettercase/ucd

fn main() {
  cases = CaseTable(ucd.rules(ucd.Files {
    unicode_data: io.read_text("ucd/UnicodeData.txt"),
    special_casing: io.read_text("ucd/SpecialCasing.txt"),
    case_folding: io.read_text("ucd/CaseFolding.txt"),
    derived_core_properties: io.read_text("ucd/DerivedCoreProperties.txt"),
    prop_list: io.read_text("ucd/PropList.txt"),
  }))

  Console.print(cases.upper("Straße"))  // STRASSE
  Console.print(cases.lower("ΟΔΟΣ"))  // οδος
  Console.print(cases.lower("DİYARBAKIR", Language("tr")))  // diyarbakır
  Console.print(cases.fold("Straße"))  // strasse
  Console.print("{cases.equals_ignoring_case("Straße", "STRASSE")}")  // true
}
```

Each call takes an optional language, and uses the general rules without one. A character with no rule passes through untouched. Build the table once and keep it. It can be a `const`, if you `embed` the files.

examples/convert.stet is a command that converts a whole file this way. From this package's folder, run it as `stet run examples/convert.stet -- UCD_FOLDER upper tr FILE`.

## Titlecase
`title` capitalizes the start of each word, and lowercases the rest. It has to be given `Words`, which say what the letters and the marks are. Those can come from the same five files.

```stet
import io
import text/lettercase { CaseTable, Language, TitleOptions }
import text/lettercase/ucd

fn main() {
  files = ucd.Files {
    unicode_data: io.read_text("ucd/UnicodeData.txt"),
    special_casing: io.read_text("ucd/SpecialCasing.txt"),
    case_folding: io.read_text("ucd/CaseFolding.txt"),
    derived_core_properties: io.read_text("ucd/DerivedCoreProperties.txt"),
    prop_list: io.read_text("ucd/PropList.txt"),
  }

  cases = CaseTable(ucd.rules(files))
  words = ucd.words(files).with_pair('i', 'j', Language("nl"))

  Console.print(cases.title("ǆungla ﬁsh", words))  // ǅungla Fish
  Console.print(cases.title("ijssel", words, Language("nl-BE")))  // IJssel
  Console.print(cases.title("ijssel", words, Language("de")))  // Ijssel
  Console.print(cases.title("tale of McDonald", words))  // Tale Of Mcdonald

  sentence = TitleOptions { first_word_only: true }
  Console.print(cases.title("the NASA years", words, options: sentence))  // The nasa years
  heading = TitleOptions { keep_rest: true }
  Console.print(cases.title("the NASA years", words, options: heading))  // The NASA Years
}
```

There's no list of small words or special names, so "of" becomes "Of" and McDonald becomes Mcdonald.

- **Words** come from `Words(letters, marks)`, which takes two sets. A character in both is a mark. A letter begins a word unless another letter comes before it, skipping marks.
- **`ucd.words`** takes the cased characters and the decimal digits for letters, and the case-ignorable characters for marks. Those include `'` and `.`, so it gives Don't, E.g. and 21st. A letter that's neither cased nor case-ignorable splits a word, so the click letter ǀ (U+01C0) makes nǀuu into NǀUu. `ucd.words` fails with `InvalidLine`, or with `MissingProperty` if no character is cased or none is case-ignorable.
- **A word's start** is its first letter and the marks directly after it. Conditions always see the whole text.
- **A pair** is two letters that a language and its narrower tags capitalize together. Name it in lowercase. If a word's first letter and a letter directly after it lowercase to the pair, the start is both of them and the marks directly after. Unicode's files give no pairs.
- **`Rule.title`** is needed only where titlecase differs from uppercase, since both kinds compete for each character of a start. By Unicode's rules, a separate iota subscript (U+0345) stays as it is in a start.
- **The options** are off by default, and can be combined. `first_word_only` treats later words like the rest, and `keep_rest` leaves whatever isn't capitalized as it was.

## Ignoring characters
`fold` and `equals_ignoring_case` take an optional set of characters to leave out, after the language. It's given with each call, so one table serves comparisons with and without one.

```stet
import io
import text/lettercase { CaseTable, CharSet, Language }
import text/lettercase/ucd

fn main() {
  cases = CaseTable(ucd.fold_rules(io.read_text("ucd/CaseFolding.txt")))
  soft_hyphen = CharSet.of("\u{ad}")
  pasted = "Ir\u{ad}mak"

  Console.print("{cases.equals_ignoring_case(pasted, "irmak")}")  // false
  Console.print("{cases.equals_ignoring_case(pasted, "irmak", ignoring: soft_hyphen)}")  // true
  Console.print(cases.fold(pasted, Language("tr"), soft_hyphen))  // ırmak
}
```

This program only folds, so it uses `ucd.fold_rules`, which needs just CaseFolding.txt.

- **Any set will do.** Its characters are left out, whatever rules they have, and the others fold as usual. Text still isn't normalized, so ignoring accents leaves a one-character é as é.
- **If a rule produces an ignored character,** the result is folded once more, so that folded text stays folded. By Unicode's rules, that just leaves the character out. So ignoring accents, İ folds to a plain i.
- **To ignore a letter, put all of its cases in the set.** Ignoring X keeps x. Ignoring x drops X too, since X folds to x.

`upper`, `lower`, `title` and `convert` take no such set.

## Writing your own rules
A table is built from a list of rules, so you can write one without any files. examples/basic.stet builds whole alphabets this way.

```stet
import text/lettercase { CaseTable, CharSet, Condition, Language, Rule }

fn main() {
  letters = CharSet.of("Ά").union(CharSet.range('Έ', 'ώ'))
  accents = CharSet.range('\u{300}', '\u{36f}')
  cases = CaseTable([
    Rule.upper('ß', "SS"),
    Rule.upper('i', "I"),
    Rule.upper('i', "İ").only_in(Language("tr")),
    Rule.lower('Σ', "σ"),
    Rule.lower('Σ', "ς").when(Condition.ends_word(letters, accents)),
    Rule.fold('ß', "ss"),
  ])

  Console.print(cases.upper("iß"))  // ISS
  Console.print(cases.upper("iß", Language("tr-TR")))  // İSS
  Console.print(cases.lower("ΣοφόΣ"))  // σοφός
  Console.print(cases.fold("straße"))  // strasse
}
```

### Correcting Unicode's rules
`ucd.rules` returns a list, so you can add your own rules to its end. Three things may surprise you.

- **A standard rule with conditions beats one of yours without.** If you add `Rule.upper('Σ', "Ϲ")`, ΣΟΦΟΣ becomes ϹΟΦΟΣ, because the line for a final sigma has an uppercase mapping too. Filter that rule out of the list to change the last letter.
- **A general uppercase rule usually doesn't change titlecase.** Unicode's files give a titlecase rule for nearly every letter that has an uppercase, so such a correction needs both kinds.
- **A language's own uppercase rule changes its titlecase too,** unless you put a titlecase rule beside it. If Ά uppercases to Α in `el`, then Άννα titlecases to Αννα there, until you add a rule that titlecases Ά to itself in `el`.

### How rules work
- **A rule** replaces one character with any text, even an empty one, if all of its conditions hold. Conditions see the text that was passed in.
- **A condition** is `Condition.preceded_by(set)` or `Condition.followed_by(set)`. Pass `skipping: marks` to look past some characters, and call `.negated()` for the opposite. `Condition.ends_word(letters, marks)` asks for a letter before and none after, so a sigma that stands alone isn't final.
- **A set** comes from `CharSet.of("abc")`, `CharSet.range('a', 'z')`, `CharSet.of_ranges` or `union`.
- **A language's** rules also reach its narrower tags, so `de` covers `de-CH`. A language with no rules gets the general ones, and a malformed tag fails with `InvalidLanguage`.
- **A tag isn't checked against any list.** So `tur` and `Turkish_Turkey.1254` silently get the general rules, and not the Turkish ones. Anything after a tag's `.` or `@` is dropped unread, and `_` counts as `-`. So `sr_RS@latin` is `sr-RS`, and the list `en_US.UTF-8,tr_TR.UTF-8` is `en-US`.
- **If several rules apply,** the narrowest language wins, then titlecase over uppercase, then a rule with conditions, and then the later rule.
- **Folding must be stable.** `CaseTable` fails with `UnstableFold` if a fold rule has conditions, or if folding some character twice would differ from folding it once, in any language.

`convert(operation, text, language)` uppercases, lowercases or folds, as its `Operation` says. Titlecasing isn't an `Operation`, because `convert` has no words. A rule's `operation` field is a `RuleKind`, which has all four cases, and `operation.rule_kind` turns an `Operation` into one.

## Limits
**Text isn't normalized,** so a one-character é doesn't equal an e followed by an accent. Normalize first if it should.

**Time and memory**
- A conversion takes time in proportion to the text, and to how many rules its characters have or how many pairs its words are compared with.
- Time also grows with the sets that conditions skip. By Unicode's tables, lowercasing 39 MB of `Σ.` took about seven times as long as `Σ,`, since a final sigma's conditions skip the period.
- A conversion takes four bytes of working memory for each character. Ignoring characters adds a few passes over the text, and up to two copies of it.

**Damaged files**
- A line that can't be read fails with an `InvalidLine`, which names the file and the line. A line ends in LF, CR LF or a lone CR.
- A file that has lost whole lines is taken for an excerpt, and silently gives fewer rules. So check that your download is complete.
- A code has four to six hexadecimal digits, and any other is refused where it's read.
- A line's last field is the fifteenth in UnicodeData.txt, the conditions in SpecialCasing.txt, and the mapping in CaseFolding.txt. A line with anything but blanks in a later field is refused. So if Unicode adds a field to one of those files, this package will need an update to read it. The two property files may have any number of fields.
- A stray semicolon in UnicodeData.txt can move a mapping along by a column, and isn't refused if the sixteenth field is then blank. `0041;A;Lu;0;L;;;;;;N;;;;0061;` makes A titlecase to a, and not lowercase at all.

## What's proved
It's proved that a table does to a text just what its rules say. It's only tested that Unicode's files are read into the right rules, and that a tag such as `tr-TR` is read as the right language.

The following hold for every table, text, language and set to ignore.

**Uppercasing, lowercasing and folding**
- If nothing is ignored, each character is replaced once, in order, by the rule that wins as described above. One that no rule applies to passes through untouched.
- A language's own rule beats a general one, and is never used for a language that it doesn't cover. A call with no language uses the general rules.
- `ends_word` skips the marks that it's given, on both sides of the letter.
- Folding text that is already folded, with the same language and set, changes nothing. That rests on a check that runs when a table is built, which is proved to refuse just the unstable tables described above.
- `equals_ignoring_case` is true just when both texts fold alike with the given language and set. Their order doesn't matter, and a text equals its own fold.

**Ignoring characters**
- Putting ignored characters into a text, anywhere, never changes what it folds to or what it equals. A text of nothing else folds to an empty one.
- The other characters fold as they do with no set. If that produces an ignored character, the result is folded once more with the set.
- Ignoring characters never makes equal texts unequal, unless one of those characters has a fold rule in that language. By Unicode's rules, one of the accents from U+0300 to U+036F does: the iota subscript, U+0345.

**Titlecasing**
- It capitalizes just the starts described above, with any words, pairs and options. A letter inside a word is capitalized only as the second of a pair that applies to the language.
- Elsewhere it gives what lowercasing the whole text gives there, or the text untouched if the rest is kept.
- Titlecase rules and pairs never change what a text uppercases, lowercases or folds to, or what it equals.

**Building rules**
- `Rule.upper`, `Rule.lower`, `Rule.title` and `Rule.fold` make a general rule with no conditions. `when` only adds conditions, and `only_in` only sets the language.
- A set, a condition and `Words` each hold just what they were given, and `negated` gives a condition's opposite.

**No crashes or endless loops**
- No call panics, as long as there's enough memory.
- Converting, titlecasing, comparing, building a table, and reading a tag or Unicode's files all come to an end. No limit on their time or memory is proved.

The proofs take a table's rules as given, and don't say that they're right for any language. A tag of plain ASCII letters, such as `TR`, is proved to be read correctly. For a longer one, such as `tr-TR`, only its number of parts is proved, so it's only tested that it gets the Turkish rules.

## What's only tested
- **Reading rules from Unicode's files is only tested,** and so is finding which characters count as letters and marks. The tests use excerpts and generated files, and not Unicode's own downloads.
  - A table of all of Unicode is compared with the `unicode` library, in the general language. That library has only simple titlecase mappings, so the special ones have examples, as do Turkish, Azerbaijani and Lithuanian.
  - The five contexts of SpecialCasing.txt are compared with a model of the standard, on every four-character text of twelve sample characters.
  - Sample files are cut at every byte, and never give a mapping that the whole file lacks. Each of their codes is tried at every length up to nine digits, and each line with extra fields and each kind of line break.
- **The rest of reading a language tag** is compared with a model.
- **Speed** is tested on long runs of accents, on many short words, on a million lines with ignored characters, and in building tables of hundreds of languages.
- **Use from another project** is tested by scripts. They add the package to a new one, and prove, release and run the programs on this page, constant tables of Unicode's size, and a program whose own proofs rest on the package's. Others run examples/, and check the examples' Greek.
- **The wording of errors** is tested on fixed cases, and so is the rule that titlecase rules never get a table refused.

The tests also compare generated tables with a slow model. To check everything, run `stet prove --thorough` and `stet test --thorough --scripts`.
