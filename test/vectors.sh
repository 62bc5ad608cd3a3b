#!/bin/sh
# Fails unless the built program compares a group with a block, all against all, by vector
# instructions. No answer can show that, so this reads the machine code of `intersect`.
#
# Its other lines use vectors too, but only on a few lanes. So one line of intersection.stet has to
# test all 8 × 16 pairs for equality, in each processor's copy of the function.
set -e

if [ "$(uname -m)" != x86_64 ]; then
  echo "The vector check only knows x86-64, and can't judge $(uname -m)." | tee "${SKIP_FILE:-/dev/null}"
  exit 0
fi

stet build bench/main.stet -o tmp/vectors
stet asm intersect tmp/vectors -v > tmp/vectors.asm

awk -v needed=128 '
  /^intersect .* copy$/ { copy = $(NF - 1); line = "" }

  # Instructions are indented, or have a label. Each is from the last line of source that was named.
  !/^( +L[0-9]+: |       )/ { next }
  match($0, /[a-z_]+\.stet:[0-9]+/) { line = substr($0, RSTART, RLENGTH) }

  line ~ /^intersection\.stet:/ && / v?pcmpequ?d / {
    pairs[copy, line] += /zmm/ ? 16 : /ymm/ ? 8 : 4
    if (pairs[copy, line] > most[copy]) most[copy] = pairs[copy, line]
  }

  END {
    count = split("AVX-512 AVX2 SSE", copies)
    for (at = 1; at <= count; at++) {
      found = most[copies[at]] + 0
      verdict = found >= needed ? "ok" : "NOT all against all"
      printf "%s: %s, with %d of %d pairs compared by vectors\n", copies[at], verdict, found, needed
      if (found < needed) failed = 1
    }

    exit failed
  }
' tmp/vectors.asm
