#!/bin/sh
# Runs the built program to show that setting files' dates loses no good set at a crash.
set -eu
export helpers="$(dirname "$0")/helpers"
. "$helpers"

for dating in 'touch -c -d 2027-01-02' 'touch -c -m' touch; do
  begin_pairs "sets are published as they go, though each pair is dated by $dating" a b c
  start_script 'for name in a b; do
      write_slowly $name.jpg; write_slowly $name.txt; '"$dating"' work/$name.jpg work/$name.txt
    done
    exec 3> work/c.jpg; echo half >&3; await a; await b; gallery; kill -KILL $$'
  expect_printed 1 "gallery: a b" "doubtful c: c.jpg may have been open at the end" \
    "2 delivered, 1 doubtful, 0 missing"
done

no_caption="doubtful c: this run left no c.txt"

begin_pairs "dating the pictures before a crash costs no delivered set" a b c
start_script 'put a; put b; echo old > work/c.jpg; await a; await b
  touch work/*.jpg; sleep 1; exit 1'
expect_printed 1 "$no_caption" "2 delivered, 1 doubtful, 0 missing"

echo "# nor an earlier run's, with --swap"
start_script 'echo new > work/c.jpg; sleep 0.8; touch -c -d 2027-01-02 work/*.jpg; sleep 1
  kill -KILL $$' --swap
expect_printed 1 "$no_caption" "2 delivered, 1 doubtful, 0 missing"
expect_same date 2027-01-02 "$(date -r out/delivered/a/a.jpg +%F)"

begin_pairs "helpers that are seen with the pictures open, only to date them, cost no set" a b c
start_script 'put a; put b; echo old > work/c.jpg; await a; await b
  for picture in work/*.jpg; do (exec >> $picture; touch -c $picture; sleep 0.3); done
  sleep 0.5; exit 1'
expect_printed 1 "$no_caption" "2 delivered, 1 doubtful, 0 missing"

# The rest of the exporters end by dating every picture, and are then killed. The last picture has no
# caption, so an append to each would cost no whole set.
export_all='for name in $(sed "\$d" photos); do put $name; done; echo old > work/z.jpg'

# date_and_crash BEFORE DATING OPTION...
date_and_crash() {
  before=$1 dating=$2
  shift 2
  start_script "$before; $dating work/*.jpg; sleep 0.5; kill -KILL \$\$" "$@" 2> log
  expect_printed 1 "doubtful z: this run left no z.txt" \
    "$(($(wc -l < photos) - 1)) delivered, 1 doubtful, 0 missing"
}

printf 'import os, sys\nfor path in sys.argv[1:]: os.utime(path, (1, 2))\n' > "$top/utime.py"

for dating in touch 'touch -d 2027-01-02' 'touch -c' 'touch -m' 'touch -c -m' 'touch -a' \
  'python3 ../utime.py'; do
  begin_pairs "$dating costs no set, whether it's delivered or waiting for its check" $(seq 60) z
  printf '#!/bin/sh\nsleep 0.02\n' > check
  date_and_crash "$export_all; await 1" "$dating"

  echo "# nor an earlier run's, with --swap"
  date_and_crash 'echo new > work/z.jpg' "$dating" --swap --jobs 8
  expect_same "logged as withdrawn" "" "$(grep withdrawn log)"
done

begin_pairs "nor does it in a whole wedding" $(seq 2000) z
date_and_crash "$export_all; await 1" touch --check true
