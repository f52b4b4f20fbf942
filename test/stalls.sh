#!/bin/sh
# Runs the built program with --stall, on exporters that hang and on those that only seem to.
set -eu
export helpers="$(dirname "$0")/helpers"
. "$helpers"

begin "a stall is a crash, though the exporter then exits with 0" a b c
start_script 'put a; echo good > work/b.txt; echo good > work/b-small.jpg
  exec 3> work/b.jpg; echo half >&3; trap "exit 0" TERM
  while :; do date >> work/log; sleep 0.1 3>&-; done' --stall 1s 2> log
expect_end 1 a b c
grep -q stalled log

begin "an exporter that works on while salvage is held up hasn't stalled" a
start_script 'touch ready; until [ -e enough ]; do echo row >> work/a.jpg; sleep 0.1; done
  put a' --stall 2s 2> log
wait_for test -e ready
kill -STOP $salvage
sleep 3
kill -CONT $salvage
sleep 0.5
touch enough
expect_end 0 a "" ""
expect_same stalls "" "$(grep stalled log)"

begin "nor has one that exited meanwhile, or left a process behind" a
start_script 'sleep 600 & touch ready; wait_for test -e paused' --stall 2s --settle 3s 2> log
wait_for test -e ready
kill -STOP $salvage
touch paused
sleep 2.5
kill -CONT $salvage
expect_end 1 "" "" a
expect_same stalls "" "$(grep stalled log)"

begin_pairs "nor has one that writes through a mapping" a
cat > exporter.py <<'END'
import mmap, time
with open("work/a.jpg", "w+b") as file:
    file.truncate(30 << 21)
    with mmap.mmap(file.fileno(), 0) as picture:
        for row in range(30):
            picture[row << 21] = 1
            time.sleep(0.1)
open("work/a.txt", "w").close()
END
start --stall 2s python3 exporter.py
expect_end 0 a "" ""

begin "--stall has to be more than 0s" a
start --stall 0s true
expect_exit 2
