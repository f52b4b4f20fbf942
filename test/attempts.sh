#!/bin/sh
# Runs the built program with --retries.
set -eu
export helpers="$(dirname "$0")/helpers"
. "$helpers"

# begin_faulty TITLE PHOTO...: begins a case with the exporters export.sh and tag.sh.
begin_faulty() {
  begin_pairs "$@"
  mkdir faults work
  cat > export.sh <<'END'
# export.sh LIST: skips files that exist. faults/NAME says how a photograph goes wrong, and whether
# only once.
echo list: $(cat "$1")
trap 'exit 0' TERM
while read -r name; do
  fault= once=
  [ ! -e "faults/$name" ] || read -r fault once < "faults/$name"
  [ -z "$once" ] || : > "faults/$name"
  [ "$fault" != skip ] || continue
  [ "$fault" != early ] || { sleep 0.8; kill -KILL $$; }
  [ -e "work/$name.txt" ] || echo caption > "work/$name.txt"
  [ -e "work/$name.jpg" ] || {
    echo top
    [ "$fault" != crash ] || kill -KILL $$
    [ "$fault" != hang ] || while :; do sleep 0.1; done
    echo rest
  } > "work/$name.jpg"
done < "$1"
END
  cat > tag.sh <<'END'
# Exports the list, and then tags every file in the work folder.
. ./export.sh
for file in work/*; do echo tag >> "$file"; done
END
}

begin_faulty "a photograph that crashes the exporter once is delivered too" a b c d e f
echo crash once > faults/c
start --retries 1 sh export.sh '{list}'
expect_printed 0 "list: a b c d e f" "list: e f" "list: c" "list: d" \
  "6 delivered, 0 doubtful, 0 missing"
expect_same unfinished "" "$(ls out/unfinished)"

echo "# then the same command does only what's new, and makes a half file anew"
printf '%s\n' h a b c d e f g > photos
echo top > work/g.jpg
start --retries 0 sh export.sh '{list}'
expect_printed 0 "list: h g" "8 delivered, 0 doubtful, 0 missing"

begin_two_bad() {
  begin_faulty "$1" a b c d e f g
  echo crash > faults/b
  echo early > faults/e
  echo not asked for > work/z.jpg
}

begin_two_bad "bad photographs cost only themselves, and a retag can't reach a half file"
start --retries 9 sh tag.sh '{list}'
expect_printed 1 "list: a b c d e f g" "list: d e f g" "list: f g" "list: b" "list: c" "list: e" \
  "doubtful b: b.jpg may have been open at the end" "gave up on b" "gave up on e" \
  "5 delivered, 1 doubtful, 1 missing"

begin_two_bad "it stops when the retries run out"
start --retries 1 sh tag.sh '{list}'
expect_printed 1 "list: a b c d e f g" "list: d e f g" \
  "doubtful b: b.jpg may have been open at the end" "2 delivered, 1 doubtful, 4 missing"

echo "# then a run without --retries leaves the arguments and the folders alone"
start sh -c 'echo "$1"; cat out/unfinished/b/b.txt out/unfinished/b/b.jpg
  ls work' sh '{list}'
expect_printed 1 '{list}' caption top a.jpg a.txt d.jpg d.txt z.jpg \
  "2 delivered, 0 doubtful, 5 missing"

begin_faulty "a stall is a crash, so there's a next list" a b c d
echo hang > faults/b
start --retries 2 --stall 1s sh export.sh '{list}' 2> log
expect_printed 1 "list: a b c d" "list: d" "list: b" "list: c" \
  "doubtful b: b.jpg may have been open at the end" "gave up on b" \
  "3 delivered, 1 doubtful, 0 missing"
grep -q stalled log

begin_faulty "what's missing after an exit with 0 is tried alone" a b c d e
echo skip > faults/b
echo skip once | tee faults/c > faults/d
start --retries 2 sh export.sh '{list}'
expect_printed 1 "list: a b c d e" "list: b" "list: c" "list: d" "gave up on b" \
  "4 delivered, 0 doubtful, 1 missing"

begin_faulty "--retries needs {list}, and can't be negative" a
start --retries 2 sh export.sh photos 2> log
expect_refused '{list}'
start --retries -1 sh export.sh '{list}'
expect_exit 2

begin "each {list} is a full path, even inside an argument or in a folder with an odd name" a
odd=$(printf 'caf\351 {list}')
mkdir "$odd" && cp photos check "$odd" && cd "$odd"
start --retries 9223372036854775807 sh -c 'cd /; cat "${1#--list=}" "${2%:*}" "${2#*:}"' \
  sh '--list={list}' '{list}:{list}'
expect_printed 1 a a a a a a "gave up on a" "0 delivered, 0 doubtful, 1 missing"

begin_faulty "Ctrl-C ends the whole run" a b c d
echo hang > faults/b
start --retries 9 sh export.sh '{list}'
wait_for test -s work/b.jpg
kill -INT $salvage
expect_printed 130 "list: a b c d" "doubtful b: b.jpg may have been open at the end" \
  "1 delivered, 1 doubtful, 2 missing"

begin_faulty "a link or a pipe in a file's place is moved as it is" a b
ln -s ../photos work/a.jpg
mkfifo work/a.txt
echo skip > faults/a
start --retries 0 sh export.sh '{list}'
expect_end 1 b "" a
test -L out/unfinished/a/a.jpg -a -p out/unfinished/a/a.txt

begin "a first attempt doesn't start if a set's path is out of reach" a
mkdir work elsewhere
echo "someone's" > elsewhere/page
ln -s ../elsewhere work/a
start --file '{}/page' --retries 1 touch started '{list}'
expect_exit 2
test -e elsewhere/page -a ! -e started
