#!/bin/sh
# Runs the built program on exporters that set their files' dates.
set -eu
export helpers="$(dirname "$0")/helpers"
. "$helpers"

for dating in 'touch -c -d 2027-01-02' 'touch -c -m' touch; do
  begin_pairs "sets are published as they go, though each pair is dated by $dating" a b c
  start_with_lib 'for name in a b; do
      slow $name.jpg; slow $name.txt; '"$dating"' work/$name.jpg work/$name.txt
    done
    exec 3> work/c.jpg; echo half >&3; await a b; gallery; kill -KILL $$'
  expect_printed 1 "gallery: a b" "doubtful c: c.jpg may have been open at the end" \
    "2 delivered, 1 doubtful, 0 missing"
done
