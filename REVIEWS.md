# Reviews

## 2027-01-08, at 2292b89
No conversion gave a wrong answer, but a program that uses the package can't be released.

### Bugs
Both were seen with stet 20270105-b000e3838, in a project made by `stet new user tool empty` and `stet add PACKAGE text/lettercase`.

**1. A program that builds a table can't be released.** Run `stet release` with this as src/main.stet, or any of README.md's four programs:

```stet
import text/lettercase { CaseTable, Rule }

fn main() { Console.print(CaseTable([Rule.upper('a', "A")]).upper("a")) }
```

- **Right answer:** a release, since SPEC.md asks for a package that other programs import. This program does release with the package at 18c5422, and fails from the next commit, d7e176b.
- **What it did:** it exits with 1 and builds nothing: `core/case_table.stet:16: not proved: the proof obligation on proofs/folding.stet:10 isn't proved`. The claim that's named first varies with the program. The user's `stet prove` fails too, even with `--thorough`.
- `stet run`, `stet build` and `stet prove deps` all pass there, and test/readme.sh uses only the first. README.md now warns of this bug under "What's proved", so remove that with the fix.

**2. Unicode's table as a `const` fails a release in a second way.** Run `stet release` on this, with a whole CaseFolding.txt of about 1,560 lines:

```stet
import text/lettercase { CaseTable }
import text/lettercase/ucd

const folds: Str = embed "../ucd/CaseFolding.txt"
const cases = CaseTable(ucd.fold_rules(folds))

fn main() { Console.print(cases.fold("Straße")) }
```

- **Right answer:** a release that prints `strasse`, since README.md says that a table can be a `const`. It does release with the package at 386f166, before the last ticket.
- **What it did:** beside bug 1's error, it reports `` `cases` isn't proved to meet the condition on maps.stet:33. The search reached its limit``. A `const` of all five files, used only to lowercase, also released at 386f166, and now reports `` core/rule_index.stet:13: not proved: `cases` couldn't be proved to preserve it``.
- A `const` of one rule gets only bug 1's error. The two may share a cause, so try this one again after that fix.

### For the owner to decide
These follow the ticket, README.md or NOTES.md, but could hurt a user. They use Unicode's tables, and "accents" are the ticket's U+0300 to U+036F.
- **Ignoring accents can lose a match.** ᾳ (U+1FB3) equals α U+0345 with no set, but not ignoring accents, since U+0345 is in that range and has a fold rule. Likewise `Max` doesn't equal `MAX` ignoring X, nor `Maße` `MASSE` ignoring ß.
- **The second fold strips some one-character letters and not others** (NOTES.md's open question). Ignoring accents, ǰ equals j and πῶς equals πως, but č doesn't equal c, nor πώς πως. Ignoring x, `MAX` equals `MA`, though the ticket says that a set means just the characters that it holds.
- **Turkish with a separate dot matches the wrong word.** In `tr`, ignoring accents, KI U+0307 R equals `kır` and not `kir`, though it lowercases to `kir`. With no set it equals neither.
- **A damaged download can still pass silently,** as the owner has settled for lost lines. With an empty CaseFolding.txt nothing folds, and with an empty SpecialCasing.txt no sigma is final. DerivedCoreProperties.txt is accepted even if it stops inside a line, at `02B0..036F ; Case_Ign`, and then ΑΣ U+0301 Α lowercases with a final ς.

### What was tried
The tables were Unicode 14's real SpecialCasing.txt, and the other four files rebuilt from Perl's and Python's data.
- **295,000 texts against a separate model in Python, with no difference.** They put every assigned character, other than controls and private ones, around a sigma, and mixed hard letters and marks at random under nine tags. Each was uppercased, lowercased, titlecased with each choice of options, and folded and compared with and without a set.
- **Files** with a byte order mark and CR LF, repeated twice, or with their lines reversed gave the same answers. An error page in place of a file, and each file in place of each other one, were refused.
- **Nine texts of 40 MB,** such as one long run of marks, all sigmas and many short words, took at most 6 s for any operation. Memory peaked at 470 MB, for ΐ repeated with its accent ignored, against 240 MB with no set.
