#!/bin/sh
# Runs the programs in examples/, and compares what they print.
set -eu

work=$(mktemp -d)
trap 'rm -rf "$work"' EXIT

# The comment after each print says what it prints.
sed -n 's|^ *Console\.print(.*) *// ||p' examples/basic.stet > "$work/expected"
stet run examples/basic.stet > "$work/printed"
diff -u "$work/expected" "$work/printed"

stet build examples/convert.stet --dev -o "$work/convert"

# Takes an operation, a language, a line, what it should become and any characters to ignore. The
# file has a million lines.
converts() {
  yes "$3" | head -n 1000000 > "$work/input"
  yes "$4" | head -n 1000000 > "$work/expected"
  "$work/convert" tests/ucd "$1" "$2" "$work/input" ${5+"$5"} > "$work/printed"
  cmp "$work/expected" "$work/printed"
}

converts lower tr "DİYARBAKIR ΣΣ" "diyarbakır σς"
converts fold "" "I ΣΣ" "i σσ"
converts fold tr "I-I Σ_Σ" "ııσ_σ" "- "
converts fold "" "I-i ΣΣ" " σσ" "-i"
converts title tr "iYARBAKIR ΣΣ" "İyarbakır Σς"
converts title nl "ijK DiJK" "IJk Dijk"
