# For scripts to source. Makes a new project that has added the package, and moves into it. Some
# mistakes only show in someone else's project, such as an import from the package's root, or a proof
# that doesn't hold for an importer.

. test/support/comments.sh

package=$PWD
work=$(mktemp -d)
trap 'rm -rf "$work"' EXIT

cd "$work"
stet new user tool empty
cd user
stet add "$package" text/lettercase
mkdir ucd

# Reads a program, and proves, releases and runs it.
releases() {
  cat > src/main.stet
  stet prove
  stet release
  prints_its_comments src/main.stet out/main
}
