#!/bin/sh
# Callers copy the examples, so their tables have to get a sigma right beside all of modern Greek.
set -eu

mkdir -p tmp
work=$(mktemp -d tmp/greek.XXXXXX)
trap 'rm -rf "$work"' EXIT

# Reads a program, and adds the check to the end of its main, where the table is named `cases`.
check() {
  sed -e 's|^import text/|import |' -e '/Console\.print/d' -e '$d' > "$work/main.stet"
  cat >> "$work/main.stet" <<'END'
  modern = "ΑΒΓΔΕΖΗΘΙΚΛΜΝΞΟΠΡΣΤΥΦΧΨΩΆΈΉΊΌΎΏΪΫαβγδεζηθικλμνξοπρσςτυφχψωάέήίόύώϊϋΐΰ"
  for char in "{modern} .,\u{37e}\u{387}".chars {
    is_letter = modern.char_list().has(char)
    if cases.lower("{char}Σ").ends_with("ς") != is_letter { panic("wrong sigma after {char}") }
    if cases.lower("αΣ{char}").starts_with("ασ") != is_letter { panic("wrong sigma before {char}") }
  }
}
END
  stet run "$work/main.stet"
}

awk '
  /^## Writing your own rules/ { in_section = 1 }
  inside && /^```$/ { exit }
  inside
  in_section && /^```stet/ { inside = 1 }
' README.md | check
check < examples/basic.stet
