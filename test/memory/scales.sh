# What the scripts that weigh stacks share.
#
# The header of a C library says how much stack its deepest call can take, on any path and in any
# processor's copy of the code. So the calls are built as one, though nothing is run.

mkdir -p tmp
out=$(mktemp -d tmp/weighing_XXXXXX)
trap 'rm -rf "$out"' EXIT

# Every controller stays below 4,608 bytes. Two decoders would take over 7,000.
most_for_any=4607

build_for() {
  rm -rf "${out:?}/$1"
  stet build --lib c --name weighed --target "$1-linux-gnu" "$2" -o "$out/$1" 2> "$out/$1.log" ||
    { cat "$out/$1.log" >&2; return 1; }
}

limit_on() {
  sed -n 's/^#define weighed_stet_own_stack //p' "$out/$1/weighed.h" | grep .
}

# Builds a file for both processors, and sets `x86` and `arm` to its limits.
weigh() {
  build_for x86_64 "$1" &
  build_for aarch64 "$1"
  wait $!
  x86=$(limit_on x86_64)
  arm=$(limit_on aarch64)
}
