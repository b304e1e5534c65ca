#!/bin/sh
# Checks that each file that README.md shows is the very one that's tested and weighed. Then runs
# its other examples, and checks that they print what their comments say.
set -eu

mkdir -p tmp
out=$(mktemp -d tmp/readme_XXXXXX)
trap 'rm -rf "$out"' EXIT

# Prints the block that opens on this line, with the package named as it is in this project.
block() {
  sed -n "$1,"'/^```$/p' README.md | sed '1d; $d; s|^import local/|import |'
}

grep -n '^```stet file=' README.md > "$out/files"
while IFS=: read -r line opening; do
  block "$line" | diff "${opening#*=}" -
done < "$out/files"

grep -n '^```stet$' README.md > "$out/programs"
for line in $(cut -d: -f1 "$out/programs"); do
  block "$line" | sed 's|^import \./|import /|' > "$out/main.stet"
  sed -n 's|.*Console.print.*  // ||p' "$out/main.stet" > "$out/expected"
  [ -s "$out/expected" ]

  stet run "$out/main.stet" > "$out/printed"
  diff "$out/expected" "$out/printed"
done
