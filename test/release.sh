#!/bin/sh
# Releases programs that use the package in ways that README.md's own don't show.
set -eu

. test/support/user_project.sh

releases <<'END'
import text/lettercase { CaseTable, Rule }

fn main() {
  Console.print(CaseTable([Rule.upper('a', "A")]).upper("a"))  // A
}
END
