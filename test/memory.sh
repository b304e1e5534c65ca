#!/bin/sh
# Checks that an encoder and a decoder each fit in four kilobytes, stack and all, on x86-64 and on
# 64-bit ARM.
set -eu
. test/memory/scales.sh

coder() {
  type=$1
  weigh "test/memory/$2.stet"
  words=$(sed -n "s/.*uint64_t stet_private\[\([0-9]*\)\]; } weighed_$type;/\1/p" "$out/x86_64/weighed.h")
  state=$((8 * ${words:?the header gives no size for the state}))
  echo "$type: $state bytes of state, and $x86 of stack on x86-64 or $arm on ARM"
  [ $((state + x86)) -le 4096 ] && [ $((state + arm)) -le 4096 ]
}

controller() {
  weigh "$1.stet"
  echo "$1.stet: $x86 bytes on x86-64, and $arm on ARM"
  [ "$x86" -le "$2" ] && [ "$arm" -le "$2" ] || status=1
}

coder Encoder packing
coder Decoder unpacking

status=0
for name in checking taking_up; do controller "controller/$name" 4096; done
for name in checking_first colors; do controller "controller/$name" 4607; done
for name in streaming resuming stepping helped_decoder helped_encoder; do
  controller "test/memory/$name" 4096
done
exit $status
