#!/bin/sh
# Runs the programs in examples/, and compares what they print.
set -eu

. test/support/comments.sh

work=$(mktemp -d)
trap 'rm -rf "$work"' EXIT

prints_its_comments examples/basic.stet stet run examples/basic.stet

stet build examples/convert.stet --dev -o "$work/convert"

# Takes a command, a language, a line, what it should become and any characters to ignore. The
# file has a million lines.
converts() {
  yes "$3" | head -n 1000000 > "$work/input"
  yes "$4" | head -n 1000000 > "$work/expected"
  "$work/convert" test/support/ucd "$1" "$2" "$work/input" ${5+"$5"} > "$work/printed"
  cmp "$work/expected" "$work/printed"
}

converts upper tr "diyi ﬁ" "dİYİ FI"
converts lower tr "DİYARBAKIR ΣΣ" "diyarbakır σς"
converts fold "" "I ΣΣ" "i σσ"
converts fold tr "I-I Σ_Σ" "ııσ_σ" "- "
converts fold "" "I-i ΣΣ" " σσ" "-i"
converts title tr "iYARBAKIR ΣΣ" "İyarbakır Σς"
converts title nl "ijK DiJK" "IJk Dijk"

# Takes arguments that aren't a valid command.
prints_usage() {
  status=0
  "$work/convert" test/support/ucd "$@" > "$work/printed" 2> "$work/logged" || status=$?
  test "$status" -eq 2
  test ! -s "$work/printed"
  diff -u - "$work/logged" <<'END'
usage: convert UCD_FOLDER upper|lower|fold|title LANGUAGE FILE
       convert UCD_FOLDER fold LANGUAGE FILE CHARACTERS_TO_IGNORE
END
}

prints_usage shout en "$work/input"
prints_usage upper en
prints_usage upper en "$work/input" "-"
