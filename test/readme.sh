#!/bin/sh
# Releases each of README.md's programs in a new project.
set -eu

. test/support/user_project.sh

awk '
  /^```stet/ { file = "../example" ++count ".stet"; next }
  /^```/ { file = "" }
  file { print > file }
' "$package/README.md"

# Most of the programs read Unicode's files, and the README says to grant that with this line.
cp "$package"/test/support/ucd/*.txt ucd/
awk '{ print } /^limits / { print "  may read ucd/" }' package.stet > ../package.granted
mv ../package.granted package.stet

for example in ../example*.stet; do
  releases < "$example"
done
