# lettercase

A Stet package that uppercases, lowercases and folds text by the tables that you supply. A rule can depend on the language and on a letter's neighbors, and can change the text's length.

Add it with `stet add PATH/TO/THIS/FOLDER text/lettercase`.

```stet
import text/lettercase { CaseTable, CharSet, Condition, Language, Rule }

fn main() {
  letters = CharSet.of("Ά").union(CharSet.range('Έ', 'ώ'))
  accents = CharSet.range('\u{300}', '\u{36f}')
  cases = CaseTable([
    Rule.upper('ß', "SS"),
    Rule.upper('i', "I"),
    Rule.upper('i', "İ").only_in(Language("tr")),
    Rule.lower('Σ', "σ"),
    Rule.lower('Σ', "ς").when(Condition.ends_word(letters, accents)),
    Rule.fold('ß', "ss"),
  ])

  Console.print(cases.upper("iß"))  // ISS
  Console.print(cases.upper("iß", Language("tr-TR")))  // İSS
  Console.print(cases.lower("ΣοφόΣ"))  // σοφός
  Console.print(cases.fold("straße"))  // strasse
}
```

A table also has `equals_ignoring_case(a, b, language)` and `convert(operation, text, language)`. Build it once and keep it. It can be a `const`.

## Unicode's own tables
The package holds no character data. To get the standard rules, including those for Turkish, Azerbaijani and Lithuanian, give it five files of the Unicode Character Database. This program keeps them in ucd/, so its limits in package.stet need the line `may read ucd/`.

```stet
import io
import text/lettercase { CaseTable, Language }
import text/lettercase/ucd

fn main() {
  cases = CaseTable(ucd.rules(ucd.Files {
    unicode_data: io.read_text("ucd/UnicodeData.txt"),
    special_casing: io.read_text("ucd/SpecialCasing.txt"),
    case_folding: io.read_text("ucd/CaseFolding.txt"),
    derived_core_properties: io.read_text("ucd/DerivedCoreProperties.txt"),
    prop_list: io.read_text("ucd/PropList.txt"),
  }))

  Console.print(cases.lower("DİYARBAKIR", Language("tr")))  // diyarbakır
}
```

`ucd.rules` returns a list, so you can add your own rules to its end, though a standard rule with conditions still beats one of yours without. If you only fold, `ucd.fold_rules` needs just CaseFolding.txt. Both fail with an `InvalidLine` that names the file and the line. A file that has lost whole lines is taken for an excerpt, so check that your download is complete.

examples/basic.stet builds whole alphabets by hand, and examples/convert.stet converts a file by Unicode's tables.

## How rules work
- **A rule** replaces one character with any text, even an empty one, if all of its conditions hold. Conditions see the text that was passed in.
- **A condition** is `Condition.preceded_by(set)` or `Condition.followed_by(set)`. Pass `skipping: marks` to look past some characters, and call `.negated()` for the opposite. `Condition.ends_word(letters, marks)` asks for a letter before and none after.
- **A set** comes from `CharSet.of("abc")`, `CharSet.range('a', 'z')`, `CharSet.of_ranges` or `union`.
- **A language's** rules also reach its narrower tags, so `de` covers `de-CH`. A language with no rules gets the general ones, and a malformed tag fails with `InvalidLanguage`.
- **If several rules apply,** the narrowest language wins, then a rule with conditions, and then the later rule.
- **Folding must be stable.** `CaseTable` fails with `UnstableFold` if a fold rule has conditions, or if folding some character twice would differ from folding it once, in any language.

Text isn't normalized, so a one-character é doesn't equal an e followed by an accent. Normalize first if it should. A conversion takes time in proportion to the text and to how many rules its characters have, and four bytes of working memory for each character.

## What's proved
For every table, text and language:
- Folding text that is already folded changes nothing. That rests on a check that runs when a table is built, which is proved to refuse just the tables described above.
- Each character is replaced once, in order, by the winning rule as described above. One that no rule applies to passes through untouched.
- Where a language's own rule applies, a general rule isn't used. A rule is never used for a language that it doesn't cover, and a call with no language uses the general rules.
- `equals_ignoring_case` is true just when both texts fold alike in the given language. Their order doesn't matter, and a text equals its own fold.
- `ends_word` ignores the marks that it's given, on both sides of the letter.
- `Rule.upper`, `Rule.lower` and `Rule.fold` make a general rule with no conditions. `when` only adds conditions, and `only_in` only sets the language.
- A set has just the characters that it was built from. A condition has the side and the sets that it was given, and `negated` gives its opposite.
- Converting, comparing, building a table, and reading a tag or Unicode's files all come to an end. No call panics, as long as there's enough memory.

The proofs take a table's rules as given, and don't say that they're right for any language. Of a language tag, they say only that one of plain ASCII letters is accepted and lowercased, and that an accepted tag keeps its number of subtags. They set no limit on time or memory.

## What's only tested
- **The rules that come from Unicode's files,** including which characters count as letters and marks. The five contexts are compared with a model of the standard, on every four-character text of twelve sample characters. A table of all of Unicode is compared with the `unicode` library, in the general language. Turkish, Azerbaijani and Lithuanian have examples. Sample files are cut at every byte, and never give a rule that the whole file lacks. The tests use excerpts and generated files, and not Unicode's own downloads.
- **The rest of reading a language tag,** against a model.
- **Speed,** on long runs of accents, on many short words, and in building tables of hundreds of languages.
- **The wording of errors.**
- **Use from another project.** A script adds the package to a new one and runs both programs on this page. Others run examples/, and check the examples' Greek.

The tests also compare generated tables with a slow model. To check everything, run `stet prove --thorough` and `stet test --thorough --scripts`.
