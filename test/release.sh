#!/bin/sh
# Releases programs that use the package in ways that README.md's own don't show.
set -eu

. test/support/user_project.sh

releases <<'END'
import text/lettercase { CaseTable, Rule }

fn main() {
  Console.print(CaseTable([Rule.upper('a', "A")]).upper("a"))  // A
}
END

# A proof about a constant has to follow its value, so these tables are of full size.
(cd "$package" && stet run test/support/write_ucd.stet -- "$work/user/ucd")

releases <<'END'
import text/lettercase { CaseTable }
import text/lettercase/ucd

const folds: Str = embed "../ucd/CaseFolding.txt"
const cases = CaseTable(ucd.fold_rules(folds))

fn main() {
  Console.print(cases.fold("Straße"))  // strasse
}
END

releases <<'END'
import text/lettercase { CaseTable, Language }
import text/lettercase/ucd

const unicode_data: Str = embed "../ucd/UnicodeData.txt"
const special_casing: Str = embed "../ucd/SpecialCasing.txt"
const case_folding: Str = embed "../ucd/CaseFolding.txt"
const derived_core_properties: Str = embed "../ucd/DerivedCoreProperties.txt"
const prop_list: Str = embed "../ucd/PropList.txt"
const files =
  ucd.Files { unicode_data, special_casing, case_folding, derived_core_properties, prop_list }

const cases = CaseTable(ucd.rules(files))

fn main() {
  Console.print(cases.lower("DİYARBAKIR", Language("tr")))  // diyarbakır
}
END
