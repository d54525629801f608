#!/bin/sh
# Releases programs that use the package in ways that README.md's own don't show.
set -eu

. test/support/user_project.sh

releases <<'END'
import text/lettercase { CaseTable, Rule }

fn main() {
  Console.print(CaseTable([Rule.upper('a', "A")]).upper("a"))  // A
}
END

# A proof about a constant has to follow its value, so these tables are of full size.
(cd "$package" && stet run test/support/write_ucd.stet -- "$work/user/ucd")

releases <<'END'
import text/lettercase { CaseTable }
import text/lettercase/ucd

const folds: Str = embed "../ucd/CaseFolding.txt"
const cases = CaseTable(ucd.fold_rules(folds))

fn main() {
  Console.print(cases.fold("Straße"))  // strasse
}
END

embedded_files='const unicode_data: Str = embed "../ucd/UnicodeData.txt"
const special_casing: Str = embed "../ucd/SpecialCasing.txt"
const case_folding: Str = embed "../ucd/CaseFolding.txt"
const derived_core_properties: Str = embed "../ucd/DerivedCoreProperties.txt"
const prop_list: Str = embed "../ucd/PropList.txt"
const files =
  ucd.Files { unicode_data, special_casing, case_folding, derived_core_properties, prop_list }'

releases <<END
import text/lettercase { CaseTable, Language }
import text/lettercase/ucd

$embedded_files

const cases = CaseTable(ucd.rules(files))

fn main() {
  Console.print(cases.lower("DİYARBAKIR", Language("tr")))  // diyarbakır
}
END

# The package's proofs have to hold for an importer too. This program's own proofs rest on them, for
# every call that builds or uses a table.
releases <<END
must not panic

import text/lettercase { CaseTable, CharSet, Condition, Language, Rule, Words }
import text/lettercase/ucd

$embedded_files

const standard = CaseTable(ucd.rules(files))

fn is_same(cases: CaseTable, a: Str, b: Str, ignoring: CharSet) -> Bool {
  claim result == (cases.fold(a, ignoring: ignoring) == cases.fold(b, ignoring: ignoring))

  cases.equals_ignoring_case(a, b, ignoring: ignoring)
}

fn forms(cases: CaseTable, text: Str, words: Words, language: Language) -> List<Text> {
  claim result[0] == cases.convert(:upper, text, language)
  claim result[1] == cases.convert(:lower, text, language)
  claim terminates

  [cases.upper(text, language), cases.lower(text, language), cases.title(text, words, language)]
}

fn main() {
  dutch = Language("nl")
  ends_word = Condition.ends_word(CharSet.range('a', 'z'), CharSet.of("'"))
  corrected = CaseTable(ucd.rules(files) + [Rule.upper('s', "Z").only_in(dutch).when(ends_word)])
  words = ucd.words(files).with_pair('i', 'j', dutch)

  Console.print("{is_same(standard, "Stra-ße", "STRASSE", CharSet.of("-"))}")  // true
  Console.print(forms(corrected, "ijs", words, dutch).join(" "))  // IJZ ijs IJs
}
END
