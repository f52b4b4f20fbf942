#!/bin/sh
# Runs the built program on exporters that put their files in place in other ways.
set -eu
export helpers="$(dirname "$0")/helpers"
. "$helpers"

for put in mv ln 'cp -p'; do
  begin "a file that's put in place by $put is published while the export continues" a
  start_script "put draft; for end in .jpg -small.jpg .txt; do
    $put work/draft\$end work/a\$end; done; await a"
  expect_end 0 a "" ""
done

begin "a symbolic link or a pipe isn't published" a b
start_script 'put a; put b; rm work/a.txt work/b.txt
  ln -s ../photos work/a.txt; mkfifo work/b.txt'
expect_end 1 "" "a b" ""
expect_same reasons 2 "$(grep -c "txt isn't a regular file" printed)"

begin "the exporter may make the work folder again" a
start_script 'rm -r work; sleep 0.3; mkdir work; put a; await a'
expect_end 0 a "" ""

begin "a set may be in folders that appear as the export goes" a b
start_script 'for name in a b; do
    put $name; mkdir -p work/$name/web; echo good > work/$name/web/page
    wait_for test -f out/delivered/$name/$name/web/page
  done
  mv work/b work/elsewhere; wait_for test ! -e out/delivered/b' --file '{}/web/page'
expect_end 1 a b ""

begin "a rewrite that makes no event and keeps the file's stats is found at the end" a
start_script 'put a; ln work/a.jpg link; touch -r link time; await a
  echo best 1<> link; touch -r time link'
expect_end 0 a "" ""
expect_same picture best "$(cat out/delivered/a/a.jpg)"

echo "# and so is one of an earlier run's set"
start_script 'echo fine 1<> link; touch -r time link'
expect_end 0 a "" ""
expect_same picture fine "$(cat out/delivered/a/a.jpg)"

begin "a name may have spaces, dashes and accents" '-n é $(x)'
start_script 'read -r name; put "$name"' --check-timeout 1m --settle 10ms
expect_exit 0
test -f 'out/delivered/-n é $(x)/-n é $(x).jpg'

begin "a file in the place of one set's folder costs only that set" a b
for _ in first second; do
  start_script 'echo failed > work/a; put a
    put b; mkdir -p work/b; echo good > work/b/page' --file '{}/page'
  expect_end 1 b a ""
done
