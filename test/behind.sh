#!/bin/sh
# Runs the built program on exports that end while a large set is being copied for its check.
set -eu
export helpers="$(dirname "$0")/helpers"
. "$helpers"

# run_after_large_set SCRIPT: exports a, and runs the script once salvage has begun to copy it.
run_after_large_set() {
  start_script 'head -c 200000000 /dev/zero > work/a.jpg
    sleep 0.2
    echo caption > work/a.txt
    until [ -e out/checking/a ] || [ -e out/delivered/a ]; do sleep 0.01; done
    '"$1" --check true
}

begin_pairs "the sets that were finished meanwhile survive a crash" a b c d
run_after_large_set 'for name in b c d; do
    echo caption > "work/$name.txt"
    { echo top; [ "$name" != d ] || kill -KILL $$; echo rest; } > "work/$name.jpg"
  done'
expect_printed 1 "doubtful d: d.jpg may have been open at the end" \
  "3 delivered, 1 doubtful, 0 missing"
rm -r work out

begin_pairs "a set that was linked into place meanwhile is delivered" a b
run_after_large_set 'echo picture > b.jpg; echo caption > b.txt; ln b.jpg b.txt work/'
expect_printed 0 "2 delivered, 0 doubtful, 0 missing"
rm -r work out
