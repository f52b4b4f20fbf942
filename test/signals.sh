#!/bin/sh
# Stops the built program in the middle of its work.
set -eu
export helpers="$(dirname "$0")/helpers"
. "$helpers"

is_gone() { ! kill -0 "$(cat "$1")" 2> /dev/null; }

begin "a signal stops the exporter, and its tidy exit isn't taken for success" a b c
start_script 'put a; put b; exec 3> work/b.jpg
  trap "exec 3>&-; echo good > work/b.txt; exit 0" TERM; touch ready; sleep 600 & wait'
wait_for test -e ready
await a
kill -INT $salvage
expect_end 130 a b c

begin "what a stopped exporter goes on to write doesn't vouch for the file that it gave up" a b
start_script 'echo good > work/a.txt; echo good > work/a-small.jpg; exec 3> work/a.jpg; echo half >&3
  trap "exec 3>&-; echo good > work/b.txt; exit 0" TERM; sleep 600 3>&- & touch ready; wait'
wait_for test -e ready
kill -INT $salvage
expect_end 130 "" "a b" ""

begin "an exporter that ignores the signal is killed" a
start_script 'trap "" TERM; sleep 600 & echo $! > helper; touch ready; wait'
wait_for test -e ready
kill -TERM $salvage
expect_end 143 "" "" a
is_gone helper

begin "once the exporter has ended, it takes a second signal to stop the checks" a
printf '#!/bin/sh\necho $$ > checker; touch ready; sleep 600\n' > check
start_script 'put a' --settle 1h 2> log
wait_for test -e ready
kill -TERM $salvage
wait_for grep -q "another .* skips them" log
kill -0 "$(cat checker)"
kill -TERM $salvage
expect_end 143 "" a ""
is_gone checker

begin_pairs "one Ctrl-C during a retag's checks takes no set from the gallery" $(seq -w 100)
start_script 'for name in $(cat photos); do put $name; done' 2> log
expect_exit 0
printf '#!/bin/sh\nsleep 0.1\n' > check
start_script 'for picture in work/*.jpg; do echo tag >> $picture; done' --swap 2> log
wait_for grep -q tag out/delivered/005/005.jpg
kill -INT $salvage
expect_printed 130 "100 delivered, 0 doubtful, 0 missing"
expect_same "tagged pictures" 100 "$(grep -rlx tag out/delivered | wc -l)"

begin "after salvage is killed, another run finds what was delivered" a b
start_script 'echo $$ > exporter; put a; sleep 600'
await a
first=$salvage
start true
expect_exit 2  # The first one has the output folder.
kill -KILL $first
wait $first || true
wait_for is_gone exporter
start true
expect_end 1 a "" b

begin "a rewrite that salvage was killed too soon to hear is found by the next run" a b
start_script 'put a; put b; wait_for test -e paused
  echo new > work/b.jpg; touch rewritten; sleep 600'
wait_for test -d out/delivered/a -a -d out/delivered/b
kill -STOP $salvage
touch paused
wait_for test -e rewritten
kill -KILL $salvage
wait $salvage || true
start true
expect_end 1 a "" b
