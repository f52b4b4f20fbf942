# Shared by the scripts beside this file, and by the exporters that they write.

# begin TITLE PHOTO...: moves to a new folder that has a list of photographs and a check. The check
# passes anything but the word bad, so it can't be what keeps a half-written file out.
#
# A set is a picture, a preview and a caption. $patterns has salvage's --file patterns, and $endings
# has the files that `put` writes, in that order.
begin() {
  echo "# $1"
  shift
  cd "$(mktemp -d "$top/case.XXXXXX")"
  printf '%s\n' "$@" > photos
  printf '#!/bin/sh\n! grep -q bad "$@"\n' > check
  chmod +x check
  patterns='{}.jpg {}-small.jpg {}.txt'
  export endings='.jpg -small.jpg .txt'
}

# begin_pairs TITLE PHOTO...: the same, but a set has no preview, and its picture is written last.
begin_pairs() {
  begin "$@"
  patterns='{}.jpg {}.txt'
  endings='.txt .jpg'
}

# put NAME [WORD]: writes a whole set.
put() {
  for ending in $endings; do echo "${2:-good}" > "work/$1$ending"; done
}

# write_slowly FILE: has a helper write the file, slowly enough for a look to see that.
write_slowly() { (exec > "work/$1"; echo top; sleep 0.3; echo rest); }

# wait_for TEST...: waits up to 30 seconds for the test to pass.
wait_for() {
  for _ in $(seq 600); do
    if "$@"; then return; fi
    sleep 0.05
  done
  echo "still not true: $*"
  exit 1
}

# await NAME [WORD]: waits until the set is delivered, with the word in its picture if one is given.
await() {
  wait_for test -d "out/delivered/$1"
  [ $# = 1 ] || wait_for grep -qs "$2" "out/delivered/$1/$1.jpg"
}

gallery() { echo gallery: $(ls out/delivered); }

# show NAME LABEL: prints the set's delivered picture and caption on one line.
show() { echo "$1 $2:" $(cd "out/delivered/$1" 2> /dev/null && cat "$1.jpg" "$1.txt"); }

# start OPTION... EXPORTER...: starts salvage in the background, as $salvage. Its input is the list,
# and its output goes to the file printed. An option other than --file replaces the one given here.
start() {
  "$PROGRAM" --photos photos $(printf -- '--file %s ' $patterns) --work work --out out \
    --check ./check "$@" < photos > printed &
  salvage=$!
}

# start_script SCRIPT OPTION...: starts it on an exporter that's written in the shell. The script
# has these helpers, stops at a command that fails, and with --retries gets its list as $1.
start_script() {
  script=$1
  shift
  start "$@" sh -ec ". \"\$helpers\"; $script" sh '{list}'
}

expect_same() {
  if [ "$2" != "$3" ]; then echo "$1: expected '$2', but got '$3'"; exit 1; fi
}

expect_exit() {
  code=0
  wait "$salvage" || code=$?
  expect_same "exit code" "$1" "$code"
}

# expect_printed CODE LINE...
expect_printed() {
  expect_exit "$1"
  shift
  printf '%s\n' "$@" | diff - printed
}

# expect_refused WORD: salvage didn't start the exporter, and the file log has the word.
expect_refused() {
  expect_exit 2
  test ! -s printed
  grep -qF "$1" log
}

# expect_end CODE DELIVERED DOUBTFUL MISSING
expect_end() {
  expect_exit "$1"
  expect_same delivered "$2" "$(xargs < out/lists/delivered.txt)"
  expect_same doubtful "$3" "$(xargs < out/lists/doubtful.txt)"
  expect_same missing "$4" "$(xargs < out/lists/missing.txt)"
  expect_same "delivered folder" "$2" "$(ls out/delivered | xargs)"
  expect_same "checking folder" "" "$(ls -A out/checking)"
}

top=$PWD
