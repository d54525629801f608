# Reviews
Bugs 1 to 4 have since been fixed, and so has the loss of rules from files with lone CRs. The owner has kept the second fold, and left the other points as they are.

## 2027-01-08, at 2292b89
No conversion gave a wrong answer, but a program that uses the package can't be released.

### Bugs
Both were seen with stet 20270105-b000e3838, in a project made by `stet new user tool empty` and `stet add PACKAGE text/lettercase`.

**1. A program that builds a table can't be released.** Run `stet release` with this as src/main.stet, or any of README.md's four programs:

```stet
import text/lettercase { CaseTable, Rule }

fn main() { Console.print(CaseTable([Rule.upper('a', "A")]).upper("a")) }
```

- **Right answer:** a release, since SPEC.md asks for a package that other programs import. This program does release with the package at 18c5422, and fails from the next commit, d7e176b.
- **What it did:** it exits with 1 and builds nothing: `core/case_table.stet:16: not proved: the proof obligation on proofs/folding.stet:10 isn't proved`. The claim that's named first varies with the program. The user's `stet prove` fails too, even with `--thorough`.
- `stet run`, `stet build` and `stet prove deps` all pass there, and test/readme.sh uses only the first. README.md now warns of this bug under "What's proved", so remove that with the fix.

**2. Unicode's table as a `const` fails a release in a second way.** Run `stet release` on this, with a whole CaseFolding.txt of about 1,560 lines:

```stet
import text/lettercase { CaseTable }
import text/lettercase/ucd

const folds: Str = embed "../ucd/CaseFolding.txt"
const cases = CaseTable(ucd.fold_rules(folds))

fn main() { Console.print(cases.fold("Straße")) }
```

- **Right answer:** a release that prints `strasse`, since README.md says that a table can be a `const`. It does release with the package at 386f166, before the last ticket.
- **What it did:** beside bug 1's error, it reports `` `cases` isn't proved to meet the condition on maps.stet:33. The search reached its limit``. A `const` of all five files, used only to lowercase, also released at 386f166, and now reports `` core/rule_index.stet:13: not proved: `cases` couldn't be proved to preserve it``.
- A `const` of one rule gets only bug 1's error. The two may share a cause, so try this one again after that fix.

### For the owner to decide
These follow the ticket, README.md or NOTES.md, but could hurt a user. They use Unicode's tables, and "accents" are the ticket's U+0300 to U+036F.
- **Ignoring accents can lose a match.** ᾳ (U+1FB3) equals α U+0345 with no set, but not ignoring accents, since U+0345 is in that range and has a fold rule. Likewise `Max` doesn't equal `MAX` ignoring X, nor `Maße` `MASSE` ignoring ß.
- **The second fold strips some one-character letters and not others** (NOTES.md's open question). Ignoring accents, ǰ equals j and πῶς equals πως, but č doesn't equal c, nor πώς πως. Ignoring x, `MAX` equals `MA`, though the ticket says that a set means just the characters that it holds.
- **Turkish with a separate dot matches the wrong word.** In `tr`, ignoring accents, KI U+0307 R equals `kır` and not `kir`, though it lowercases to `kir`. With no set it equals neither.
- **A damaged download can still pass silently,** as the owner has settled for lost lines. With an empty CaseFolding.txt nothing folds, and with an empty SpecialCasing.txt no sigma is final. DerivedCoreProperties.txt is accepted even if it stops inside a line, at `02B0..036F ; Case_Ign`, and then ΑΣ U+0301 Α lowercases with a final ς.

### What was tried
The tables were Unicode 14's real SpecialCasing.txt, and the other four files rebuilt from Perl's and Python's data.
- **295,000 texts against a separate model in Python, with no difference.** They put every assigned character, other than controls and private ones, around a sigma, and mixed hard letters and marks at random under nine tags. Each was uppercased, lowercased, titlecased with each choice of options, and folded and compared with and without a set.
- **Files** with a byte order mark and CR LF, repeated twice, or with their lines reversed gave the same answers. An error page in place of a file, and each file in place of each other one, were refused.
- **Nine texts of 40 MB,** such as one long run of marks, all sigmas and many short words, took at most 6 s for any operation. Memory peaked at 470 MB, for ΐ repeated with its accent ignored, against 240 MB with no set.

## 2027-01-08, a second review, at f4ca1b9
Undamaged tables gave no wrong answer. Both new bugs need a damaged or mistyped line in a file, so they matter less than bug 1, which still happens. Bug 2 wasn't tried again.

### Bugs
To see each case, copy tests/ucd/, make that one edit, and give the folder to examples/convert.stet. Each exits with 0 and no warning.

**3. A code that's too short is read as a character, even if it's a language's name.**

| Edit | Call | What it gave |
|-|-|-|
| Add `00DF; 00DF; 1E9E; de;` to SpecialCasing.txt, a line with one mapping left out | uppercase ß in `en` | Þ (U+00DE) |
| Add `00DF; 00DF; 1E9E; 1E9E de;` there, a line with a semicolon left out | uppercase ß in `en` | ẞÞ |
| In UnicodeData.txt, end the line for 0074 with `005` and its line break, in place of `0054` | titlecase `tim` | U+0005 `im` |
| In CaseFolding.txt, make the first line `0049; C; 006;` | fold `I` | U+0006 |

- **Right answer:** an `InvalidLine`. A code in Unicode's files has four to six digits. NOTES.md says that a damaged titlecase mapping is refused, and the titlecase ticket says so of the others too. The first line is refused with `nl` in place of `de`, but accepted with `da` or `ca`.

**4. A line with too many fields is accepted, and gives a different rule.**

| Edit | Call | What it gave |
|-|-|-|
| In UnicodeData.txt, remove the line break between the lines for A and B | titlecase `ABBA` | `BBBa` |
| Add `00DF; 00DF; 1E9E; 1E9E; ; de;` to SpecialCasing.txt | uppercase ß in `en` | ẞ, by the German rule |
| In SpecialCasing.txt, write `lt; After_Soft_Dotted` for `lt After_Soft_Dotted` | uppercase E U+0307 in `lt` | E, without its dot |

- **Right answer:** an `InvalidLine` for the first, since that line has 29 fields and not 15, and its titlecase mapping is damaged. NOTES.md lets a file lose whole lines silently, but this one gains a rule that turns A into B. The owner could fairly allow the other two, since SpecialCasing.txt's header says that fields may be added.

### For the owner to decide
These follow the tickets, README.md or NOTES.md, or aren't covered by them, but could hurt a user.
- **A language's uppercase correction changes titlecase too.** Greek in capitals drops its accents, which Unicode's files don't do: `Μάιος` gives `ΜΆΙΟΣ` in `el`. After adding `Rule.upper('Ά', "Α").only_in(el)`, the name `Άννα` titlecases to the misspelled `Αννα`.
- **A letter with no case splits a word, and some punctuation doesn't.** With `ucd.words`, `Nǀuu saʔan` gives `NǀUu SaʔAn`, and `J.R.R. O'BRIEN note:see` gives `J.r.r. O'brien Note:see`.
- **A text may not equal its own lowercase.** In `lt`, Ì doesn't.
- **Some slips silently lose rules.** With lone CRs in a whole SpecialCasing.txt, IΣ lowercases to `iσ` in `tr`, and with them in CaseFolding.txt, ß doesn't fold. `with_pair('I', 'J', nl)` gives `Ijssel`. The tags `tur`, `Turkish_Turkey.1254` and `en_US.UTF-8,tr_TR.UTF-8` uppercase `izmir` to `IZMIR`.
- **Time also grows with the sets that conditions skip,** which README.md doesn't say. By Unicode's tables, lowercasing 39 MB of `Σ.` took 4.8 s, against 0.9 s for `Σ,`. By hand, skipping a set of 4,000 ranges was 40 times as slow as skipping one range, and a table with 3,000 different sets was 12 times as slow as with one.
- **A caller's `export fn` can't pass on `InvalidLanguage`.** `stet build --lib python` refuses it as `not-exportable`. Catching it and failing with the caller's own type works.

### What was tried
The tables were Unicode 14's real SpecialCasing.txt, and the other four files rebuilt from ICU 72's data for Unicode 15. So those four downloads are still untried.
- **Against ICU itself,** with no language and in `tr`, `az`, `lt`, `el`, `hy` and `nl`. 620,000 texts were uppercased, lowercased and folded. They had every text of up to four of 24 hard characters, and most assigned characters between an I and its dot. The only differences were in uppercase for `el` and `hy`, where ICU has rules that the files lack.
- **51,000 words were titlecased against ICU,** in the same languages. They differed in `tr`, `az` and `lt`, where the ticket asks for its own handling of a separate dot, and on ICU's own rules for Armenian և and Dutch ıJ. Only the first few differences in each language were read.
- **A user's project** ran all five files as a `const` table, with the same answers from 600 jobs in eight tasks as in one. It also used a table in its own tests, used `Language` as a map key, told three kinds of failure apart, and added fold corrections.
- **A Python library** built on the package, without a release, matched ICU on one text of every character.
- **Building a table** with Unicode's folds repeated for 100 languages took 0.7 s, and for 300 it took 11 s.
- **Sixteen tags and locales,** codes that aren't characters, negated contexts, and piping examples/convert.stet into itself all behaved as described.
