#!/bin/sh
# Retags two thousand delivered photographs with --swap.
set -eu
export helpers="$(dirname "$0")/helpers"
. "$helpers"

begin "the gallery has every set whenever a check looks" $(seq -w 2000)

# Putting the sets in delivered/ by hand is much quicker than an earlier run.
start true
expect_exit 1
(cd out/delivered && xargs mkdir) < photos
while read -r name; do
  put "$name"
  for file in "$name.jpg" "$name-small.jpg" "$name.txt"; do
    echo good > "out/delivered/$name/$file"
  done
done < photos

printf '#!/bin/sh\nset -- out/delivered/*\n[ $# = 2000 ]\n' > check
: > none
start --swap --photos none sh -c 'for picture in work/*[0-9].jpg; do echo tag >> "$picture"; done' 2> log
expect_printed 0 "0 delivered, 0 doubtful, 0 missing"
expect_same "tagged pictures" 2000 "$(grep -rlx tag out/delivered | wc -l)"
expect_same "files in all" 6000 "$(grep -rlx good out | wc -l)"
expect_same "logged as withdrawn" "" "$(grep withdrawn log)"
