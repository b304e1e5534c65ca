#!/bin/sh
# Checks that each file that README.md or a page in docs/ shows is the very one that's tested and
# weighed. Then runs their other examples, and checks that they print what their comments say.
set -eu

mkdir -p tmp
out=$(mktemp -d tmp/pages_XXXXXX)
trap 'rm -rf "$out"' EXIT

# Prints the block that opens on this page's line, with the package named as it is in this project.
block() {
  sed -n "$2,"'/^```$/p' "$1" | sed '1d; $d; s|^import local/|import |'
}

grep -n '^```stet file=' README.md docs/*.md > "$out/files"
while IFS=: read -r page line opening; do
  block "$page" "$line" | diff "${opening#*=}" -
done < "$out/files"

grep -n '^```stet$' README.md docs/*.md > "$out/programs"
while IFS=: read -r page line _; do
  block "$page" "$line" | sed 's|^import \./|import /|' > "$out/main.stet"
  sed -n 's|.*Console.print.*  // ||p' "$out/main.stet" > "$out/expected"
  [ -s "$out/expected" ]

  stet run "$out/main.stet" < /dev/null > "$out/printed"
  diff "$out/expected" "$out/printed"
done < "$out/programs"
