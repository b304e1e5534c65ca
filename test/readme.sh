#!/bin/sh
# Runs README.md's examples of bookmarks, and checks that they print what their comments say.
set -eu

mkdir -p tmp
out=$(mktemp -d tmp/readme_XXXXXX)
trap 'rm -rf "$out"' EXIT

for heading in 'Taking up a design' 'Marking colors'; do
  sed -n "/^## $heading/,"'/^```$/p' README.md |
    sed '1,/^```stet$/d; $d; s|^import local/|import |' > "$out/main.stet"
  sed -n 's|.*Console.print.*  // ||p' "$out/main.stet" > "$out/expected"
  [ -s "$out/expected" ]

  stet run "$out/main.stet" > "$out/printed"
  diff "$out/expected" "$out/printed"
done
