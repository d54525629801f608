# For scripts to source. The comment after each print in a program says what it prints.

# Takes a program's source file, and then a command that runs it. Uses the script's folder, $work.
prints_its_comments() {
  sed -n 's|^ *Console\.print(.*) *// ||p' "$1" > "$work/expected"
  test -s "$work/expected"
  shift
  "$@" > "$work/printed"
  diff -u "$work/expected" "$work/printed"
}
