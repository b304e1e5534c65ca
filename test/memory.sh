#!/bin/sh
# Checks that a coder and its own calls fit in four kilobytes, on x86-64 and on 64-bit ARM, and that
# they and every controller take no more than README.md's tables say.
set -eu
. test/memory/scales.sh

refuse() {
  echo "$1" >&2
  exit 1
}

# Prints the numbers in README.md's row that starts with this.
row() {
  grep -F "| $1" README.md | cut -d'|' -f3- | tr -d ',|' | grep . ||
    refuse "README.md gives no size for $1"
}

state_on() {
  words=$(sed -n "s/.*stet_private\[\([0-9]*\)\]; } weighed_$2;/\1/p" "$out/$1/weighed.h")
  echo $((8 * ${words:?the header gives no size for the state}))
}

# Checks what was just weighed against a row: the state, and each processor's stack and what's left.
check_coder() {
  said=$(row "$1")
  set -- "$1" $said
  echo "$1: $state bytes of state, and $x86 of stack on x86-64 or $arm on ARM"
  [ "$state" -le "$2" ] && [ "$x86" -le "$3" ] && [ "$arm" -le "$5" ] ||
    refuse 'That is more than README.md says.'
  [ "$4" -ge 0 ] && [ $(($2 + $3 + $4)) = 4096 ] && [ "$6" -ge 0 ] && [ $(($2 + $5 + $6)) = 4096 ] ||
    refuse "README.md's row doesn't add up to 4,096 bytes."
}

coder() {
  type=$1 file=test/memory/$2.stet
  weigh "$file"
  state=$(state_on x86_64 "$type")
  [ "$state" = "$(state_on aarch64 "$type")" ]
  check_coder "$type, with all its calls in use"

  # A function with only one caller is inlined, which can take more stack.
  cp test/memory/line.stet "$out"
  for call in $(sed -n 's/^export fn \([a-z_]*\).*/\1/p' "$file"); do
    sed "/^export fn $call(/!s/^export fn/pub fn/" "$file" > "$out/alone.stet"
    weigh "$out/alone.stet"
    printf 'Just %s. ' "$call"
    check_coder "$type, with only some"
  done
}

# These have to fit in four kilobytes on x86-64, with their own frames.
small='checking taking_up streaming resuming stepping'

controller() {
  file=$1
  weigh "$file"
  echo "$file: $x86 bytes on x86-64, and $arm on ARM"
  said=$(row "$file:")
  set -- $said
  [ "$x86" -le "$1" ] && [ "$arm" -le "$2" ] || refuse 'That is more than README.md says.'
  case " $small " in
    *" $(basename "$file" .stet) "*) [ "$x86" -le 4096 ] ;;
    *) [ "$x86" -lt 4608 ] ;;
  esac
}

coder Encoder packing
coder Decoder unpacking

for file in $(grep -l '^export fn' controller/entries/*.stet test/memory/*.stet | grep -v 'packing.stet'); do
  controller "$file"
done
