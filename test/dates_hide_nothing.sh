#!/bin/sh
# Runs the built program to show that no date gets a half picture or a mixed set delivered.
set -eu
export helpers="$(dirname "$0")/helpers"
. "$helpers"

no_caption="doubtful c: this run left no c.txt"

begin_pairs "dating doesn't vouch for a dead helper's picture" a b c
start_script 'put a; echo old > work/c.jpg; await a; echo old > work/b.txt
  sh -c "exec > work/b.jpg; echo half; sleep 0.5; kill -KILL \$\$" || true
  touch work/*.jpg; touch -c -d 2027-01-02 work/*.jpg; sleep 1.5; exit 1'
expect_printed 1 "doubtful b: b.jpg may have been open at the end" "$no_caption" \
  "1 delivered, 2 doubtful, 0 missing"

begin_pairs "nor does it end a rewrite" a b c
start_script 'put a; put b; echo old > work/c.jpg; await a; await b; echo new > work/a.jpg
  touch work/*.jpg; sleep 1; exit 1'
expect_printed 1 "doubtful a: the exporter ended as it was rewriting the set" "$no_caption" \
  "1 delivered, 2 doubtful, 0 missing"

cat > "$top/redraw.py" <<'END'
# Redraws a's picture through a mapping, and sets its date WHEN it's told to.
import mmap, os, sys
before = os.stat("work/a.jpg")
def date(when):
    if when == sys.argv[1]: os.utime("work/a.jpg", ns=(before.st_atime_ns, before.st_mtime_ns))
with open("work/a.jpg", "r+b") as file, mmap.mmap(file.fileno(), 0) as picture:
    date("before")
    picture[:3] = b"new"
    date("during")
date("after")
END

for when in never before during after; do
  begin_pairs "a rewrite through a mapping isn't taken for a date that's set: $when" a b c
  start_script 'put a; put b; echo old > work/c.jpg; await a; await b; touch ready
    wait_for test -e paused; python3 ../redraw.py '$when'; touch redrawn
    touch work/*.jpg; sleep 2; exit 1'
  wait_for test -e ready
  kill -STOP $salvage  # so that no look sees the mapping
  touch paused
  wait_for test -e redrawn
  kill -CONT $salvage
  expect_printed 1 "doubtful a: the exporter ended as it was rewriting the set" "$no_caption" \
    "1 delivered, 2 doubtful, 0 missing"
done

begin_pairs "a picture that's dated while a helper has it mapped waits for that helper" a b
printf '#!/bin/sh\nsleep 2\n' > check
cat > draw.py <<'END'
import mmap, os, time
picture = mmap.mmap(os.open("work/a.jpg", os.O_RDWR), 0)
os.closerange(3, 64)
picture[:2] = b"ha"
time.sleep(0.5)
os.utime("work/a.jpg")
os.kill(os.getpid(), 9)
END
start_script 'put a; put b; sleep 0.6; python3 draw.py || true; touch work/*.jpg; sleep 1; exit 1'
expect_printed 1 "doubtful a: a.jpg may have been open at the end" \
  "1 delivered, 1 doubtful, 0 missing"
