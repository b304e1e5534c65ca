#!/bin/sh
# Checks that an encoder and a decoder each fit in four kilobytes, stack and all.
#
# The header of a C library says how much stack its deepest call can take, on any path and in any
# processor's copy of the code. So each side's calls are built as one, though nothing is run.
set -eu

out=$(mktemp -d)
trap 'rm -rf "$out"' EXIT

# Builds a library, and sets `header` and `stack`.
build() {
  name=$(basename "$1")
  stet build --lib c "$1.stet" -o "$out/$name"
  header=$out/$name/$name.h
  stack=$(sed -n "s/^#define ${name}_stet_own_stack //p" "$header")
  : "${stack:?the header gives no size for the stack}"
}

weigh() {
  library=$1 type=$2
  build "test/memory/$library"
  words=$(sed -n "s/.*uint64_t stet_private\[\([0-9]*\)\]; } ${library}_$type;/\1/p" "$header")
  state=$((8 * ${words:?the header gives no size for the state}))
  total=$((state + stack))
  echo "$type: $state bytes of state and $stack of stack make $total"
  [ "$total" -le 4096 ]
}

build test/memory/streaming
echo "A whole stream, either way: $stack bytes of stack, including the state"
[ "$stack" -le 4096 ]

build controller/checking
echo "Checking a stream and then sewing it: $stack bytes of stack, including the state"
[ "$stack" -le 4096 ]

build controller/checking_first
echo "Checking a stream and then taking it up: $stack bytes of stack, including the state"
[ "$stack" -lt 4608 ]

build controller/colors
echo "Keeping the color's bookmark: $stack bytes of stack, including the state"
[ "$stack" -lt 4608 ]

for library in controller/taking_up test/memory/resuming test/memory/stepping; do
  build "$library"
  echo "Resuming and storing bookmarks ($library.stet): $stack bytes of stack, including the state"
  [ "$stack" -le 4096 ]
done

weigh packing Encoder
weigh unpacking Decoder
