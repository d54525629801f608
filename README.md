# lettercase

A Stet package that uppercases, lowercases and folds text by the tables that you supply. A rule can depend on the language and on a letter's neighbors, and can change the text's length.

Add it with `stet add PATH/TO/THIS/FOLDER text/lettercase`.

```stet
import text/lettercase { CaseTable, CharSet, Condition, Language, Rule }

fn main() {
  letters = CharSet.range('Α', 'ω')
  accents = CharSet.range('\u{300}', '\u{36f}')
  cases = CaseTable([
    Rule.upper('ß', "SS"),
    Rule.upper('i', "I"),
    Rule.upper('i', "İ").only_in(Language("tr")),
    Rule.lower('Σ', "σ"),
    Rule.lower('Σ', "ς").when(Condition.ends_word(letters, accents)),
    Rule.fold('ß', "ss"),
  ])

  Console.print(cases.upper("iß"))  // ISS
  Console.print(cases.upper("iß", Language("tr-TR")))  // İSS
  Console.print(cases.lower("ΣοφοΣ"))  // σοφος
  Console.print(cases.fold("straße"))  // strasse
}
```

A table also has `equals_ignoring_case(a, b, language)` and `convert(operation, text, language)`. Build it once and keep it. It can be a `const`.

## Unicode's own tables
The package holds no character data. To get the standard rules, including those for Turkish, Azerbaijani and Lithuanian, give it five files of the Unicode Character Database. This program keeps them in ucd/, so its limits in package.stet need the line `may read ucd/`.

```stet
import io
import text/lettercase { CaseTable, Language }
import text/lettercase/ucd

fn main() {
  cases = CaseTable(ucd.rules(ucd.Files {
    unicode_data: io.read_text("ucd/UnicodeData.txt"),
    special_casing: io.read_text("ucd/SpecialCasing.txt"),
    case_folding: io.read_text("ucd/CaseFolding.txt"),
    derived_core_properties: io.read_text("ucd/DerivedCoreProperties.txt"),
    prop_list: io.read_text("ucd/PropList.txt"),
  }))

  Console.print(cases.lower("DİYARBAKIR", Language("tr")))  // diyarbakır
}
```

`ucd.rules` returns a list, so you can add your own rules to its end. If you only fold, `ucd.fold_rules` needs just CaseFolding.txt. Both fail with an `InvalidLine` that names the file and the line.

examples/basic.stet builds whole alphabets by hand, and examples/convert.stet converts a file by Unicode's tables.

## How rules work
- **A rule** replaces one character with any text, even an empty one, if all of its conditions hold. Conditions see the text that was passed in.
- **A condition** is `Condition.preceded_by(set)` or `Condition.followed_by(set)`. Pass `skipping: marks` to look past some characters, and call `.negated()` for the opposite. `Condition.ends_word(letters, marks)` asks for a letter before and none after.
- **A set** comes from `CharSet.of("abc")`, `CharSet.range('a', 'z')`, `CharSet.of_ranges` or `union`.
- **A language's** rules also reach its narrower tags, so `de` covers `de-CH`. A language with no rules gets the general ones, and a malformed tag fails with `InvalidLanguage`.
- **If several rules apply,** the narrowest language wins, then a rule with conditions, and then the later rule.
- **Folding must be stable.** `CaseTable` fails with `UnstableFold` if a fold rule has conditions, or if folding some character twice would differ from folding it once, in any language.

Text isn't normalized, so a one-character é doesn't equal an e followed by an accent. Normalize first if it should. A conversion takes time in proportion to the text, and four bytes of working memory for each character.

## What's proved
For every table, text and language:
- Folding text that is already folded changes nothing.
- Each character is replaced once, in order, by the winning rule as described above. One that no rule applies to passes through untouched.
- Where a language's own rule applies, a general rule isn't used. A rule is never used for a language that it doesn't cover.
- `ends_word` ignores the marks that it's given, on both sides of the letter.
- Every conversion ends, and no call panics, as long as there's enough memory.

## What's only tested
Reading Unicode's files and language tags, the shorthand for writing rules (such as `Rule.upper` and `CharSet.of`), `equals_ignoring_case`, the wording of errors, and speed on a long run of accents. The tests also compare generated tables with a slow model, and a table of all of Unicode with the `unicode` library.
