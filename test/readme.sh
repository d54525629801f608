#!/bin/sh
# Releases each of README.md's programs in a new project.
set -eu

. test/support/user_project.sh

awk '
  /^```stet/ { file = "../example" ++count ".stet"; next }
  /^```/ { file = "" }
  file { print > file }
' "$package/README.md"

# The README's second program reads Unicode's files, and says to grant that with this line.
cp "$package"/test/support/ucd/*.txt ucd/
awk '{ print } /^limits / { print "  may read ucd/" }' package.stet > ../package.granted
mv ../package.granted package.stet

for example in ../example*.stet; do
  releases < "$example"
done
