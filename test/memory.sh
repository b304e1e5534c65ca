#!/bin/sh
# Checks that a coder and its own calls fit in four kilobytes, on x86-64 and on 64-bit ARM, and that
# they and every controller take no more than the tables in docs/memory.md say.
#
# memory/calls/ lists each coder's calls, and memory/controllers/ has whole controllers. They all
# send their bytes to the machine's port. With a closure that does nothing, the compiler would drop
# part of each call, and its frame would be smaller than a real caller's.
set -eu
. test/memory/scales.sh

page=docs/memory.md

refuse() {
  echo "$1" >&2
  exit 1
}

# Prints the numbers in the page's row that starts with this.
row() {
  grep -F "| $1" "$page" | cut -d'|' -f3- | tr -d ',|' | grep . ||
    refuse "$page gives no size for $1"
}

# Prints the size of a type's state on a processor, from the header that was just built.
state_on() {
  words=$(sed -n "s/.*stet_private\[\([0-9]*\)\]; } weighed_$2;/\1/p" "$out/$1/weighed.h")
  echo $((8 * ${words:?the header gives no size for the state}))
}

# Checks what was just weighed against a coder's row.
check_row() {
  echo "$1: $state bytes of state, and $x86 of stack on x86-64 or $arm on ARM"
  said=$(row "$1")
  set -- $said
  said_state=$1 said_x86=$2 left_x86=$3 said_arm=$4 left_arm=$5
  [ "$state" -le "$said_state" ] && [ "$x86" -le "$said_x86" ] && [ "$arm" -le "$said_arm" ] ||
    refuse "That is more than $page says."
  [ "$left_x86" -ge 0 ] && [ $((said_state + said_x86 + left_x86)) = 4096 ] &&
    [ "$left_arm" -ge 0 ] && [ $((said_state + said_arm + left_arm)) = 4096 ] ||
    refuse "The row in $page doesn't add up to 4,096 bytes."
}

check_coder() {
  type=$1 file=$2
  weigh "$file"
  state=$(state_on x86_64 "$type")
  [ "$state" = "$(state_on aarch64 "$type")" ]
  check_row "$type, with all its calls in use"

  # A function with only one caller is inlined, which can take more stack.
  for call in $(sed -n 's/^export fn \([a-z_]*\).*/\1/p' "$file"); do
    sed "/^export fn $call(/!s/^export fn/pub fn/" "$file" > "$out/alone.stet"
    weigh "$out/alone.stet"
    printf 'Just %s. ' "$call"
    check_row "$type, with only some"
  done
}

# Prints the most that a controller may take on x86-64, with its own frames, whatever the page says.
most_for() {
  case $1 in
    controller/entries/checking.stet) echo 4096 ;;
    controller/entries/taking_up.stet) echo 4096 ;;
    test/memory/controllers/resuming.stet) echo 4096 ;;
    test/memory/controllers/stepping.stet) echo 4096 ;;
    test/memory/controllers/streaming.stet) echo 4096 ;;
    *) echo "$most_for_any" ;;
  esac
}

check_controller() {
  file=$1
  weigh "$file"
  echo "$file: $x86 bytes on x86-64, and $arm on ARM"
  said=$(row "$file:")
  set -- $said
  said_x86=$1 said_arm=$2 most=$(most_for "$file")
  [ "$x86" -le "$said_x86" ] && [ "$arm" -le "$said_arm" ] || refuse "That is more than $page says."
  [ "$x86" -le "$most" ] || refuse "It may take only $most bytes on x86-64."
}

check_coder Encoder test/memory/calls/encoder.stet
check_coder Decoder test/memory/calls/decoder.stet

for file in controller/entries/*.stet test/memory/controllers/*.stet; do
  check_controller "$file"
done
