#!/bin/sh
# Tests vectors.sh. In a copy of the package, it rewrites `matching_lanes` as a merge that takes one
# number at a time. That has to give the same answers, and fail the check.
set -e

if [ "$(uname -m)" != x86_64 ]; then exec sh test/vectors.sh; fi  # It says why it's skipped.

copy=$(mktemp -d)
trap 'rm -rf "$copy"' EXIT
cp -R ./*.stet bench proofs test "$copy"
sed '/^inline fn matching_lanes(/,/^}$/d' intersection.stet > "$copy/intersection.stet"
cd "$copy"

cat >> intersection.stet <<'END'

inline fn matching_lanes(group: [u32; group_size], list: BlockList, block: Size) -> u16 {
  require block < list.lasts.size

  var hits = [false; block_size], k: Size = 0, lane: Size = 0
  while k < group_size and lane < block_size {
    number = list.high_half(block) | u32(list.blocks[block][lane])
    if group[k] < number {
      k += 1
    } else {
      hits[lane] = group[k] == number
      lane += 1
    }
  }

  masks.bitmask_x16(each => hits[each])
}
END

sh test/full_size.sh
if sh test/vectors.sh > verdicts.txt; then
  echo "vectors.sh passed a merge that takes one number at a time"
  exit 1
fi

# It has to fail by judging each processor's copy, and not because the build broke.
cat verdicts.txt
[ "$(grep -c 'NOT all against all' verdicts.txt)" = 3 ]
