#!/bin/sh
# Checks the built program's exact answers: its lists, the reasons that it gives, and its refusals.
set -eu
export helpers="$(dirname "$0")/helpers"
. "$helpers"

begin_pairs "an untidy list's photographs are reported in the order that they were asked for"
printf 'd\r\n\r\n first dance \r\nc\r\nb\r\nd\r\na' > photos
patterns='large/{}.jpg {}.txt'
start_script 'mkdir work/large
  for name in a b "first dance"; do echo picture > "work/large/$name.jpg"; done
  for name in a c "first dance"; do echo caption > "work/$name.txt"; done
  ln -s a.txt work/b.txt'
expect_printed 1 "doubtful c: this run left no large/c.jpg" \
  "doubtful b: b.txt isn't a regular file" "2 delivered, 2 doubtful, 1 missing"

echo "# then the next run's exporter can still read those lists"
start_script 'for list in delivered doubtful missing retry; do
    echo "$list: $(paste -sd, out/lists/$list.txt)"
  done
  cat "out/delivered/first dance/large/first dance.jpg"'
expect_printed 1 "delivered: first dance,a" "doubtful: c,b" "missing: d" "retry: d,c,b" picture \
  "2 delivered, 0 doubtful, 3 missing"

echo "# then a run with other patterns can't have that output folder"
patterns='{}.jpg {}.txt'
start echo started 2> log
expect_refused patterns

begin "two sets can't share a file" a a-small
start echo started 2> log
expect_refused a-small.jpg

begin_pairs "each way for a check to fail has its own reason" a b c d e
cat > check <<'END'
#!/bin/sh
case $1 in
  */a.jpg) echo notes > "$1.log"; grep -q caption "$2" ;;
  */b.jpg) exit 7 ;;
  */c.jpg) kill -KILL $$ ;;
  */d.jpg) sleep 8 ;;
  */e.jpg) echo more >> "$1" ;;
esac
END
start_script 'for name in a b c d e; do
    echo caption > work/$name.txt; echo picture > work/$name.jpg
  done' --check-timeout 2s
expect_printed 1 "doubtful b: the check failed with exit code 7" \
  "doubtful c: the check was killed by signal 9" "doubtful d: the check took too long" \
  "doubtful e: the check changed its files" "1 delivered, 4 doubtful, 0 missing"

begin_pairs "a crash in a draft leaves nothing doubtful, if the files are renamed into place" a b c
start_script 'for name in a b; do
    for end in txt jpg; do echo whole > work/draft; mv work/draft work/$name.$end; done
  done
  echo half > work/draft; kill -KILL $$'
expect_printed 1 "2 delivered, 0 doubtful, 1 missing"

left_open="doubtful b: b.jpg may have been open at the end"

begin_pairs "it says that a leftover process was killed, and which file that had open" a b
start_script 'put a; echo caption > work/b.txt
  (exec 3> work/b.jpg; echo half >&3; : > ready; exec sleep 8) &
  wait_for test -e ready' 2> log
expect_printed 1 "$left_open" "1 delivered, 1 doubtful, 0 missing"
grep -q killed log

begin_pairs "it says that the exporter stalled, and which file that had open" a b c
start_script 'trap "exit 0" TERM; put a; echo caption > work/b.txt
  exec 3> work/b.jpg; echo half >&3
  for _ in $(seq 70); do echo busy >> work/log; sleep 0.1 3>&-; done' --stall 1s 2> log
expect_printed 1 "$left_open" "1 delivered, 1 doubtful, 1 missing"
grep -q stalled log
