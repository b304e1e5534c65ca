#!/bin/sh
# Follows the pages as a new user would: adds the package to a new project, copies the controllers,
# runs every example exactly as it's shown, and weighs a controller.
#
# Run it from the project's top. Adding the package can keep every core busy for a minute, which
# would upset the times in test/large.stet, so the gate has only test/pages.sh.
set -eu

package=$(pwd)
out=$(mktemp -d)
trap 'rm -rf "$out"' EXIT
cd "$out"

# Runs the indented commands under a page's heading.
follow() {
  sed -n "/^## $2\$/,/^\(## \|\`\`\`\)/s/^    //p" "$package/$1" > "$out/commands"
  [ -s "$out/commands" ]
  sed -i "s|PATH/TO/stitchpack|'$package'|g" "$out/commands"
  . "$out/commands"
}

follow README.md 'Packing and unpacking a design'
follow docs/controllers.md 'Copying them into your project'

grep -n '^```stet$' "$package/README.md" "$package"/docs/*.md > "$out/programs"
while IFS=: read -r page line _; do
  sed -n "$line,"'/^```$/p' "$page" | sed '1d; $d' > src/main.stet
  sed -n 's|.*Console.print.*  // ||p' src/main.stet > "$out/expected"
  stet run src/main.stet < /dev/null > "$out/printed"
  diff "$out/expected" "$out/printed"
done < "$out/programs"

stet check
follow docs/memory.md 'Weighing your own controller'
