#!/bin/sh
# Checks that an encoder and a decoder each fit in four kilobytes, stack and all.
#
# The header of a C library says how much stack its deepest call can take, on any path and in any
# processor's copy of the code. So each side's calls are built as one, though nothing is run.
set -eu

out=$(mktemp -d)
trap 'rm -rf "$out"' EXIT

weigh() {
  library=$1 type=$2
  stet build --lib c "test/memory/$library.stet" -o "$out/$library"
  header=$out/$library/$library.h
  words=$(sed -n "s/.*uint64_t stet_private\[\([0-9]*\)\]; } ${library}_$type;/\1/p" "$header")
  stack=$(sed -n "s/^#define ${library}_stet_own_stack //p" "$header")
  state=$((8 * ${words:?the header gives no size for the state}))
  total=$((state + ${stack:?the header gives no size for the stack}))
  echo "$type: $state bytes of state and $stack of stack make $total"
  [ "$total" -le 4096 ]
}

weigh packing Encoder
weigh unpacking Decoder
