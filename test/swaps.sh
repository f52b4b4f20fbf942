#!/bin/sh
# Runs the built program with --swap.
set -eu
export helpers="$(dirname "$0")/helpers"
. "$helpers"

# expect_withdrawn NAMES: just those sets are in withdrawn/, and in the file log as withdrawn.
expect_withdrawn() {
  expect_same "withdrawn folder" "$1" "$(ls out/withdrawn | xargs)"
  expect_same "logged as withdrawn" "$1" "$(grep withdrawn log | cut -d: -f2 | sort | xargs)"
}

redo='put a old; await a old; exec 3> work/a.jpg; echo new >&3; sleep 0.8; show a during
  exec 3>&-; echo new > work/a.txt; put b old; await a new; show a after'

begin_pairs "a set stays while it's rewritten" a b
start_script "$redo" --swap 2> log
expect_printed 0 "a during: old old" "a after: new new" "2 delivered, 0 doubtful, 0 missing"
expect_withdrawn ""
expect_same "deliveries of a" 2 "$(grep -c 'a: delivered' log)"

begin_pairs "without --swap, it doesn't" a b
start_script "$redo"
expect_printed 0 "a during:" "a after: new new" "2 delivered, 0 doubtful, 0 missing"

begin_pairs "an earlier run's sets stay through their checks, requested or not" a b c
start_script 'for name in a b c; do put $name old; done' --swap 2> log
expect_printed 0 "3 delivered, 0 doubtful, 0 missing"
cat > check <<'END'
#!/bin/sh
# Passes a tagged picture only if the gallery has the set. Holds a draft until the exporter says go.
. "$helpers"
name=$(basename "$1" .jpg)
if grep -q draft "$1"; then : > started; wait_for test -e go; fi
! grep -q tag "$1" || { sleep 0.5; test -s "out/delivered/$name/$name.jpg"; }
END
echo b > photos
start_script 'for file in work/*.jpg; do echo tag >> "$file"; done' --swap 2> log
expect_printed 0 "1 delivered, 0 doubtful, 0 missing"
expect_withdrawn ""

echo "# then a version that's touched during its check never reaches the gallery"
printf '%s\n' a b c > photos
start_script 'put a draft; wait_for test -e started; exec 3> work/a.jpg; echo final >&3; : > go
  sleep 0.8; show a during; exec 3>&-; echo final > work/a.txt' --swap 2> log
expect_printed 0 "a during: old tag old" "3 delivered, 0 doubtful, 0 missing"

echo "# then a set is replaced though the attempt that tagged it crashes"
printf '%s\n' a b c d e > photos
start_script 'echo list: $(cat "$1")
  [ -e crashed ] || {
    : > crashed; sleep 0.3; echo tag >> work/b.jpg
    echo old > work/d.txt; { echo half; kill -KILL $$; } > work/d.jpg
  }
  while read -r name; do put "$name" old; done < "$1"' --swap --retries 1 2> log
expect_printed 0 "list: d e" "list: d" "list: e" "5 delivered, 0 doubtful, 0 missing"
expect_withdrawn ""

echo "# then no old copy is left"
start_script 'for name in a b c d e; do show $name now; done'
expect_printed 0 "a now: final final" "b now: old tag tag old" "c now: old tag old" \
  "d now: old old" "e now: old old" "5 delivered, 0 doubtful, 0 missing"
expect_same folders "a b c d e" "$(ls -A out/delivered | xargs)"
expect_same "left over" "" "$(find out -name '*.jpg' ! -path 'out/delivered/*')"

begin_pairs "a refusal withdraws the old set at once, and a crash does if it cuts one short" a b c
start_script 'for name in a b c; do put $name old; done; for name in a b c; do await $name old; done
  put a bad; wait_for test ! -e out/delivered/a
  rm work/b.txt; exec 3> work/c.jpg; echo half >&3; sleep 0.8; show b during; show c during
  kill -KILL $$' --swap 2> log
expect_printed 1 "b during: old old" "c during: old old" \
  "doubtful a: the check failed with exit code 1" "doubtful b: this run left no b.txt" \
  "doubtful c: c.jpg may have been open at the end" "0 delivered, 3 doubtful, 0 missing"
expect_same delivered "" "$(ls out/delivered)"
expect_withdrawn "a b c"
expect_same "withdrawn files" old "$(sort -u out/withdrawn/*/*)"

begin_pairs "a set whose touch-up crashed is exported anew by a later attempt" a b
start_script '[ -e crashed ] || {
    : > crashed; put a old; await a old; { echo half; kill -KILL $$; } > work/a.jpg
  }
  show a next; while read -r name; do put "$name" new; done < "$1"' --swap --retries 1 2> log
expect_printed 0 "a next:" "a next: new new" "2 delivered, 0 doubtful, 0 missing"

begin_pairs "a signal withdraws an unfinished touch-up, and another the unchecked ones" a b
start_script 'put a old; put b old' --swap 2> log
expect_end 0 "a b" "" ""
printf '#!/bin/sh\ntouch checking; sleep 600\n' > check
start_script 'put a new; exec 3> work/b.jpg; touch ready; sleep 600' --swap 2> log
wait_for test -e ready -a -e checking
kill -TERM $salvage
wait_for test ! -e out/delivered/b
test -d out/delivered/a
kill -TERM $salvage
expect_end 143 "" "a b" ""
expect_withdrawn "a b"

begin_pairs "the next run withdraws a requested set that a kill left in its old form" a b
start_script 'put a old; put b old; await a old; await b old
  exec 3> work/a.jpg; echo half >&3; touch ready; sleep 600' --swap 2> log
wait_for test -e ready
kill -KILL $salvage
wait $salvage || true
expect_same gallery "a now: old old" "$(show a now)"
start_script true --swap 2> log
expect_end 1 b "" a

begin_pairs "it withdraws one that it doesn't ask for too, so a retag can't deliver its half" a b
start_script 'put a old; put b old' --swap 2> log
expect_end 0 "a b" "" ""
start_script 'exec 3> work/a.jpg; echo half >&3; touch ready; sleep 600' --swap 2> log
wait_for test -e ready
kill -KILL $salvage
wait $salvage || true
echo c > photos
start_script 'show a first; put c old
  for picture in work/*.jpg; do echo tag >> "$picture"; done'
expect_printed 1 "a first:" "doubtful a: this run left no a.txt" "1 delivered, 1 doubtful, 0 missing"
expect_same gallery "b c" "$(ls out/delivered | xargs)"
expect_same "withdrawn picture" old "$(cat out/withdrawn/a/a.jpg)"
