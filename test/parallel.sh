#!/bin/sh
# Runs the built program on exporters that have a helper for each photograph, and a check that
# passes half-written files.
set -eu
export helpers="$(dirname "$0")/helpers"
. "$helpers"

# begin_rows TITLE ROWS...: begins a case with photographs a to d, whose pictures have those rows.
begin_rows() {
  begin_pairs "$1" a b c d
  mkdir rows
  for name in a b c d; do shift; echo "$1" > "rows/$name"; done
  cat > one.sh <<'END'
# one.sh VICTIM NAME: exports one photograph. Its picture takes a quarter of a second for each row.
rows=$(seq "$(cat "rows/$2")")
echo caption > "work/$2.txt"
exec 3> "work/$2.jpg"
for row in $rows; do echo "row $row" >&3; sleep 0.25 3>&-; done
[ "$2" != "$1" ] || kill -KILL $$
echo END >&3
END
}

# expect_open NAME...: just those sets are said to be doubtful, each because of its picture.
expect_open() {
  for name; do echo "doubtful $name: $name.jpg may have been open at the end"; done > expected
  sed '$d' printed | diff expected -
}

begin_rows "a helper that finishes doesn't vouch for one that was killed beside it" 2 6 10 2
start xargs -a photos -P2 -n1 sh one.sh b
expect_end 1 a "b c" d
expect_open b c
expect_same summary "1 delivered, 2 doubtful, 1 missing" "$(tail -n 1 printed)"
start --photos out/lists/retry.txt xargs -a out/lists/retry.txt -P2 -n1 sh one.sh nobody
expect_exit 0
expect_same summary "3 delivered, 0 doubtful, 0 missing" "$(cat printed)"

begin_rows "a crash costs the last set of each helper that ended well beside it" 6 3 11 2
start xargs -a photos -P3 -n1 sh one.sh b
expect_end 1 "" "a b c" d
expect_open a b c

begin_rows "the half picture isn't published while a script takes its time to fail" 2 6 10 2
start_script 'xargs -a photos -P2 -n1 sh one.sh b && exit 0
  sleep 1
  [ ! -e out/delivered/b ] || echo "b was published"
  exit 1'
expect_end 1 a "b c" d
expect_open b c

begin_rows "sets are published as more work is handed out" 2 4 12 10
start_script 'xargs -a photos -P2 -n1 sh one.sh nobody &
  sleep 3
  ls out/delivered
  wait'
expect_end 0 "a b c d" "" ""
expect_same printed "a b 4 delivered, 0 doubtful, 0 missing" "$(xargs < printed)"

begin_rows "each worker vouches for its own helpers" 2 4 24 24
start_script '(sh one.sh nobody a; sh one.sh nobody c; true) &
  (sh one.sh nobody b; sh one.sh nobody d; true) &
  sleep 3
  kill -KILL 0'
expect_end 1 "a b" "c d" ""
expect_open c d

begin_rows "a helper that another worker starts later vouches for nothing" 6 3 3 4
start_script 'sh one.sh b b &
  (sh one.sh b a; sh one.sh b c; sh one.sh b d; true)
  exit 1'
expect_end 1 "a c" "b d" ""
expect_open b d

begin_rows "another helper's writes don't send out a set that's being rewritten" 1 16 0 0
cat > again.sh <<'END'
exec 3> work/a.jpg
echo new >&3
sleep 0.5 3>&-
exec 3>&-
sleep 1
[ ! -e out/delivered/a ] || echo "a was published"
kill -KILL $$
END
start_script 'sh one.sh nobody a
  sh one.sh nobody b &
  await a
  sh again.sh || true
  wait
  exit 1'
expect_end 1 "" "a b" "c d"
expect_same reason "doubtful a: the exporter ended as it was rewriting the set" "$(head -n 1 printed)"

begin_rows "the exporter carries on by writing a file itself" 1 2 0 0
start_script 'head -n 2 photos | xargs -P2 -n1 sh one.sh nobody
  sleep 1
  echo caption > work/c.txt
  wait_for test -d out/delivered/a -a -d out/delivered/b
  exit 1'
expect_end 1 "a b" c d

begin_rows "a worker's writes don't send out a set that the exporter itself is rewriting" 0 0 0 0
endings='.jpg .txt'
start_script 'put a
  await a
  (wait_for test -e closed; sleep 0.3; put b; sleep 600) &
  exec 3> work/a.jpg
  echo new >&3
  sleep 0.5 3>&-
  exec 3>&-
  touch closed
  await b
  kill -KILL 0'
expect_end 1 b a "c d"
