#!/bin/sh
# Adds the package to a new project, and runs each of README.md's programs there. Some mistakes,
# such as an import from the package's root, only show in someone else's project.
set -eu

package=$PWD
work=$(mktemp -d)
trap 'rm -rf "$work"' EXIT

cd "$work"
awk '
  /^```stet/ { file = "example" ++count ".stet"; next }
  /^```/ { file = "" }
  file { print > file }
' "$package/README.md"

stet new user tool empty
cd user
stet add "$package" text/lettercase

# The README's second program reads Unicode's files, and says to grant that with this line.
mkdir ucd
cp "$package"/tests/ucd/*.txt ucd/
awk '{ print } /^limits / { print "  may read ucd/" }' package.stet > ../package.granted
mv ../package.granted package.stet

# The comment after each print says what it prints.
for example in ../example*.stet; do
  cp "$example" src/main.stet
  sed -n 's|^ *Console\.print(.*) *// ||p' "$example" > ../expected
  test -s ../expected
  stet run > ../printed
  diff -u ../expected ../printed
done
