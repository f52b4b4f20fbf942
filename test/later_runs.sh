#!/bin/sh
# Runs the built program again and again on the same folders, with exporters that touch up the sets
# of earlier runs.
set -eu
export helpers="$(dirname "$0")/helpers"
. "$helpers"

# begin_crashed TITLE: begins a case with a run that delivers a and b, and crashes in c.
begin_crashed() {
  begin_pairs "$1" a b c d
  cat > export.sh <<'END'
# export.sh LIST VICTIM: exports the list, and then tags every picture in the work folder.
while read -r name; do
  echo caption > "work/$name.txt"
  { echo top; [ "$name" != "$2" ] || kill -KILL $$; echo rest; } > "work/$name.jpg"
done < "$1"
for picture in work/*.jpg; do echo tag >> "$picture"; done
END
  start sh export.sh photos c
  expect_printed 1 "doubtful c: c.jpg may have been open at the end" \
    "2 delivered, 1 doubtful, 1 missing"
}

begin_crashed "a retry finishes the job though it touches every picture"
endings='.jpg .txt'
start_script 'put c; put d; touch work/*.jpg' --photos out/lists/retry.txt
expect_printed 0 "2 delivered, 0 doubtful, 0 missing"
expect_same delivered "a b c d" "$(ls out/delivered | xargs)"

begin_crashed "a retry finishes the job though it retags every picture"
start --photos out/lists/retry.txt sh export.sh out/lists/retry.txt nobody
expect_printed 0 "2 delivered, 0 doubtful, 0 missing"
expect_same delivered "a b c d" "$(ls out/delivered | xargs)"
expect_same withdrawn "" "$(ls out/withdrawn)"

echo "# then a retagged set is doubtful if its caption is gone, or has changed"
echo a > only-a
echo "another caption" > work/c.txt
start --photos only-a sh -c 'cat out/delivered/a/a.jpg out/delivered/a/a.txt
  rm work/b.txt
  for name in a b c; do echo again >> "work/$name.jpg"; done'
expect_printed 1 top rest tag caption "doubtful b: this run left no b.txt" \
  "doubtful c: this run left no c.txt" "1 delivered, 2 doubtful, 0 missing"

echo "# then a crash costs just the retagged set that the exporter hadn't moved on from"
start --photos only-a sh -c 'sleep 0.3; echo more >> work/d.jpg; echo more >> work/a.jpg
  sleep 0.8; kill -KILL $$'
expect_printed 1 "doubtful a: the exporter ended as it was rewriting the set" \
  "0 delivered, 1 doubtful, 0 missing"

echo "# then clearing the work folder withdraws nothing"
printf '%s\n' a b c > abc
start sh -c 'rm work/*; . ./export.sh' sh abc nobody
expect_printed 0 "4 delivered, 0 doubtful, 0 missing"

echo "# then a touched set is checked again"
start --check false touch work/b.jpg
expect_printed 1 "doubtful b: the check failed with exit code 1" \
  "3 delivered, 1 doubtful, 0 missing"

begin "the reason names the first original that's different or absent" a b
start_script 'put a; put b'
expect_end 0 "a b" "" ""
echo retouched > out/delivered/a/a-small.jpg
rm work/a.txt work/b.txt
start touch work/a.jpg work/b.jpg
expect_printed 1 "doubtful a: this run left no a-small.jpg" "doubtful b: this run left no b.txt" \
  "0 delivered, 2 doubtful, 0 missing"
