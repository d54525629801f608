# For scripts to source. Makes a new project that has added the package, and moves into it. Some
# mistakes only show in someone else's project, such as an import from the package's root, or a proof
# that doesn't hold for an importer.

package=$PWD
work=$(mktemp -d)
trap 'rm -rf "$work"' EXIT

cd "$work"
stet new user tool empty
cd user
stet add "$package" text/lettercase
mkdir ucd

# Reads a program, and proves, releases and runs it. The comment after each print says what it prints.
releases() {
  cat > src/main.stet
  sed -n 's|^ *Console\.print(.*) *// ||p' src/main.stet > ../expected
  test -s ../expected
  stet prove
  stet release
  out/main > ../printed
  diff -u ../expected ../printed
}
