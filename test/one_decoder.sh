#!/bin/sh
# Checks that nothing in controller/ takes the room of two decoders, wherever it's called from.
#
# The compiler merges a function's frame into its caller's or not, by how many callers it has. So
# this tries each function alone, and then a caller of them all, with a second caller for each.
set -eu
. test/memory/scales.sh

# A line for each `pub` function that takes a stream, as in `colors.sew_colors(edit decoder, …)`.
for file in controller/*.stet; do
  # This one only states a rule, and nothing calls it.
  [ "$file" != controller/proved.stet ] || continue

  tr -s '\n ' ' ' < "$file" | grep -oE 'pub (inline )?fn [a-z_]+\([^)]*stream: [^)]*\)' |
    sed "s/.* fn /$(basename "$file" .stet)./; s/: [^,)]*//g"
done > "$out/ways"
[ -s "$out/ways" ]

# Prints an entry point with this name, which makes the calls on its input.
#
# Its result means nothing. It only reads every parameter after the calls, as a caller with more to
# do would, so that the frame has to keep them. With a plain `true`, it weighs up to 64 bytes less.
entry() {
  echo "export fn $1(stream: [u8], edit buffer: [u8], edit flash: Flash) -> Bool {"
  echo '  var decoder = Decoder()'
  sed 's/.*/  & catch _ { return false }/'
  echo '  stream.size + buffer.size > flash.steps_sewn'
  echo '}'
}

# Weighs the code on its input.
try() {
  cat > "$out/entries"
  {
    echo 'import stitchpack { Decoder }'
    echo 'import /controller/flash { Flash }'
    sed -n 's|^  \([a-z_]*\)\.[a-z_]*(.*|import /controller/\1|p' "$out/entries" | sort -u
    cat "$out/entries"
  } > "$out/caller.stet"
  weigh "$out/caller.stet"
  echo "$1: $x86 bytes on x86-64, and $arm on ARM"
  [ "$x86" -le "$most_for_any" ] && [ "$arm" -le "$most_for_any" ]
}

entry in_turn < "$out/ways" > "$out/in_turn"
try 'All in turn' < "$out/in_turn"

while read -r way; do
  echo "$way" | entry alone > "$out/alone"
  try "Just $way" < "$out/alone"
  cat "$out/in_turn" "$out/alone" | try '  and all in turn'
done < "$out/ways"

# Here the package's own calls have other callers too.
{
  echo 'import /test/memory/controllers/stepping'
  echo 'import /test/memory/calls/decoder as decoder_calls'
  cat "$out/in_turn"
  entry again < "$out/ways"
} | try 'All in turn, twice, among other decoders'
