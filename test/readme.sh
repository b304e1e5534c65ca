#!/bin/sh
# Runs README.md's controller that resumes, and checks that it prints what its comments say.
set -eu

mkdir -p tmp
out=$(mktemp -d tmp/readme_XXXXXX)
trap 'rm -rf "$out"' EXIT

sed -n '/^## Taking up a design/,/^```$/p' README.md |
  sed '1,/^```stet$/d; $d; s|^import local/|import |' > "$out/main.stet"
sed -n 's|.*Console.print.*  // ||p' "$out/main.stet" > "$out/expected"
[ -s "$out/expected" ]

stet run "$out/main.stet" > "$out/printed"
diff "$out/expected" "$out/printed"
