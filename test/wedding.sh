#!/bin/sh
# Runs the built program on two thousand photographs, with a check that passes everything.
set -eu
export helpers="$(dirname "$0")/helpers"
studio="$(dirname "$0")/studio.py"
. "$helpers"

# Every photograph is in one list, and every delivered file is whole.
expect_sound() {
  sort out/lists/delivered.txt out/lists/doubtful.txt out/lists/missing.txt | cmp - "$1"
  sort out/lists/delivered.txt out/lists/retry.txt | cmp - "$1"
  expect_same "files cut short" "" "$(grep -rL END out/delivered)"
}

begin "a crash costs one photograph, and a second run does the rest" $(seq -w 2000)
start --check true python3 "$studio" photos 1 20000 1500 2> log
expect_exit 1
expect_same summary "1499 delivered, 1 doubtful, 500 missing" "$(tail -n 1 printed)"
expect_sound photos
cp out/lists/retry.txt rest
start --check true --photos out/lists/retry.txt python3 "$studio" out/lists/retry.txt 4 20000 2> log
expect_exit 0
expect_sound rest
expect_same files 6000 "$(grep -rl END out/delivered | wc -l)"

echo "# then an exporter retags every picture, with none of them asked for"
start --check true --photos out/lists/retry.txt \
  sh -c 'for picture in work/*[0-9].jpg; do echo tag >> "$picture"; done' 2> log
expect_printed 0 "0 delivered, 0 doubtful, 0 missing"
expect_same files 6000 "$(grep -rl END out/delivered | wc -l)"
expect_same "tagged pictures" 2000 "$(grep -rlx tag out/delivered | wc -l)"

begin "with retries, a photograph that always crashes the exporter costs only itself" $(seq -w 2000)
start --check true --retries 2 --stall 1m python3 "$studio" '{list}' 1 20000 0300 2> log
expect_printed 1 "doubtful 0300: 0300.jpg may have been open at the end" "gave up on 0300" \
  "1999 delivered, 1 doubtful, 0 missing"
expect_sound photos
expect_same unfinished 0300 "$(ls out/unfinished)"

for attempt in 1 2 3; do
  begin "four workers are killed together ($attempt)" $(seq -w 200)
  start --check true python3 "$studio" photos 4 1000000 150 2> log
  expect_exit 1
  expect_sound photos
  rm -r work out
done

begin "a rewrite is noticed though its events were lost" a b c
start_script 'put a; put b; await b; touch ready
  wait_for test -e paused
  for _ in $(seq "$(cat /proc/sys/fs/inotify/max_queued_events)"); do echo > work/noise; done
  put c; echo half > work/b.jpg; touch overflowed; kill -KILL $$'
wait_for test -e ready
kill -STOP $salvage
touch paused
wait_for test -e overflowed
kill -CONT $salvage
expect_end 1 a "b c" ""
