#!/bin/sh
# Runs the built program on an exporter that ends by dating every picture, and is then killed.
set -eu
export helpers="$(dirname "$0")/helpers"
. "$helpers"

# The last picture has no caption, so an append to each would cost no whole set.
export_all='for name in $(sed "\$d" photos); do put $name; done; echo old > work/z.jpg'

# date_and_crash BEFORE DATING OPTION...
date_and_crash() {
  before=$1 dating=$2
  shift 2
  start_script "$before; $dating work/*.jpg; sleep 0.5; kill -KILL \$\$" "$@" 2> log
  expect_printed 1 "doubtful z: this run left no z.txt" \
    "$(($(wc -l < photos) - 1)) delivered, 1 doubtful, 0 missing"
}

printf 'import os, sys\nfor path in sys.argv[1:]: os.utime(path, (1, 2))\n' > utime.py

for dating in touch 'touch -d 2027-01-02' 'touch -c' 'touch -m' 'touch -c -m' 'touch -a' \
  'python3 ../utime.py'; do
  begin_pairs "$dating costs no set, whether it's delivered or waiting for its check" $(seq 60) z
  printf '#!/bin/sh\nsleep 0.02\n' > check
  date_and_crash "$export_all; await 1" "$dating"

  echo "# nor an earlier run's, with --swap"
  date_and_crash 'echo new > work/z.jpg' "$dating" --swap --jobs 8
  expect_same "logged as withdrawn" "" "$(grep withdrawn log)"
done

begin_pairs "nor does it in a whole wedding" $(seq 2000) z
date_and_crash "$export_all; await 1" touch --check true
