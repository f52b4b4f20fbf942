#!/bin/sh
# Runs the built program on exporters that crash. The check passes half-written files here.
set -eu
export helpers="$(dirname "$0")/helpers"
. "$helpers"

# Writes b's set, but leaves its last file open. $half is for an exporter's script.
half='echo good > work/b-small.jpg; echo good > work/b.txt; exec 3> work/b.jpg; echo half >&3'

for death in 'kill -KILL $$' 'ulimit -c 0; kill -SEGV $$' 'exit 1' 'sleep 1; kill -KILL $$'; do
  begin "a file that's open at '$death' is doubtful" a b c
  start_script "put a; $half; $death"
  expect_end 1 a b c
  grep -q '^doubtful b: b.jpg may have been open' printed
done

begin "a second run does the rest, and doesn't trust what the first one left" a b c
start_script "put a; $half; kill -KILL \$\$"
expect_end 1 a b c
start true
expect_end 1 a "" "b c"
start_script 'while read -r name; do put "$name"; done < out/lists/retry.txt' \
  --photos out/lists/retry.txt
expect_exit 0
expect_same delivered "a b c" "$(ls out/delivered | xargs)"
expect_same picture good "$(cat out/delivered/b/b.jpg)"

begin "a second run withdraws a set that its exporter rewrites unasked" a b
start_script 'put a'
expect_end 1 a "" b
start_script "put b; exec 3> work/a.jpg; echo half >&3; kill -KILL \$\$" \
  --photos out/lists/retry.txt
expect_end 1 b a ""

begin "a crash in a rewrite withdraws the set" a b
start_script 'put a; put b; await b
  exec 3> work/b.jpg; kill -KILL $$'
expect_end 1 a b ""
expect_same "withdrawn picture" good "$(cat out/withdrawn/b/b.jpg)"

begin "a new picture doesn't go out with the old preview" a
start_script 'put a; await a
  echo new > work/a.jpg; sleep 1; kill -KILL $$'
expect_end 1 "" a ""

begin "nor does one that comes before the old preview has settled" a
start_script 'put a; echo new > work/a.jpg; sleep 1; kill -KILL $$'
expect_end 1 "" a ""

begin "nor does one whose old picture was cleared away earlier" a b
start_script 'put a; put b; await b
  rm work/a.jpg work/b.jpg; wait_for test ! -e out/delivered/b
  put a new; await a
  echo new > work/b.jpg; sleep 1; kill -KILL $$'
expect_end 1 a b ""

begin "a script that outlives its crashed helper doesn't vouch for the helper's file" a b
echo "$half; sleep 2; kill -KILL \$\$" > helper
start_script 'put a; sh helper || { sleep 1; exit 1; }'
expect_end 1 a b ""

begin "a file is doubtful if its writer was left running and had to be killed" a b
echo "$half; touch ready; exec sleep 600" > helper
start_script 'put a; sh helper & wait_for test -e ready'
expect_end 1 a b ""

begin "a set is doubtful if its rewriter was left running and had to be killed" a
start_script 'put a; await a
  (exec 3> work/a.jpg; echo new >&3; sleep 0.5 3>&-; exec 3>&-; touch ready; sleep 600) &
  wait_for test -e ready'
expect_end 1 "" a ""

begin "a leftover process that writes nothing costs nothing" a
start_script 'sleep 600 & put a; echo more >> work/a.txt'
expect_end 0 a "" ""

# The previewer writes its file as soon as its input ends, as it does when render.py is killed.
for exporter in 'exec python3 render.py' 'python3 render.py || { sleep 1; exit 1; }'; do
  begin "a child that finishes up doesn't vouch for its dead parent's file: $exporter" a
  cat > render.py <<'END'
import os, subprocess, time
previewer = subprocess.Popen("cat > draft; mv draft work/a-small.jpg", shell=True, stdin=subprocess.PIPE)
picture = open("work/a.jpg", "wb", buffering=0)
picture.write(b"half")
time.sleep(1)
os.kill(os.getpid(), 9)
END
  start_script "echo good > work/a.txt; $exporter"
  expect_end 1 "" a ""
done
