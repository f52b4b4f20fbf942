#!/bin/sh
# Runs the built program on helpers that draw their pictures through a memory mapping.
set -eu
export helpers="$(dirname "$0")/helpers"
. "$helpers"

begin_pairs "a picture that a dead helper had mapped for writing is never published" a b
cat > draw.py <<'END'
# Draws a picture through a mapping, with the file itself closed. Dies halfway through b.
import mmap, os, signal, sys, time
name = sys.argv[1]
file = os.open(f"work/{name}.jpg", os.O_RDWR | os.O_CREAT, 0o644)
os.ftruncate(file, 8)
picture = mmap.mmap(file, 8)
os.closerange(3, 64)
picture[:4] = b"top "
time.sleep(1)
if name == "b": os.kill(os.getpid(), signal.SIGKILL)
picture[4:] = b"rest"
END
start_with_lib 'for name in a b; do
    echo caption > work/$name.txt
    python3 draw.py $name || { sleep 1.5; gallery; exit 1; }
  done'
expect_printed 1 "gallery: a" "doubtful b: b.jpg may have been open at the end" \
  "1 delivered, 1 doubtful, 0 missing"

begin_pairs "a mapping that's only for reading changes nothing" a
cat > read.py <<'END'
import mmap, os, signal, time
picture = mmap.mmap(os.open("work/a.jpg", os.O_RDONLY), 0, prot=mmap.PROT_READ)
os.closerange(3, 64)
time.sleep(1)
os.kill(os.getpid(), signal.SIGKILL)
END
start_with_lib 'put a; await a; python3 read.py; sleep 0.5; gallery; exit 1'
expect_printed 0 "gallery: a" "1 delivered, 0 doubtful, 0 missing"
