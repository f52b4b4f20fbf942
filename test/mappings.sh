#!/bin/sh
# Runs the built program on exporters and helpers that draw pictures through a memory mapping.
set -eu
export helpers="$(dirname "$0")/helpers"
. "$helpers"

begin "a file that's written through a mapping is open until that ends" a b
cat > exporter.py <<'END'
import ctypes, os, time
libc = ctypes.CDLL(None)
libc.mmap.restype = ctypes.c_void_p
for name in ["a.jpg", "a-small.jpg", "a.txt", "b-small.jpg", "b.txt"]:
    with open("work/" + name, "w") as file:
        file.write("good")
descriptor = os.open("work/b.jpg", os.O_RDWR | os.O_CREAT)
os.ftruncate(descriptor, 4096)
address = libc.mmap(None, ctypes.c_size_t(4096), 3, 1, descriptor, ctypes.c_long(0))
os.close(descriptor)
ctypes.memmove(address, b"half", 4)
time.sleep(1)
os.kill(os.getpid(), 9)
END
start python3 exporter.py
expect_end 1 a b ""

begin_pairs "a picture that a dead helper had mapped for writing is never published" a b
cat > draw.py <<'END'
# Draws a picture through a mapping, with the file itself closed. Dies halfway through b.
import mmap, os, signal, sys, time
name = sys.argv[1]
file = os.open(f"work/{name}.jpg", os.O_RDWR | os.O_CREAT, 0o644)
os.ftruncate(file, 8)
picture = mmap.mmap(file, 8)
os.closerange(3, 64)
picture[:4] = b"top "
time.sleep(1)
if name == "b": os.kill(os.getpid(), signal.SIGKILL)
picture[4:] = b"rest"
END
start_script 'for name in a b; do
    echo caption > work/$name.txt
    python3 draw.py $name || { sleep 1.5; gallery; exit 1; }
  done'
expect_printed 1 "gallery: a" "doubtful b: b.jpg may have been open at the end" \
  "1 delivered, 1 doubtful, 0 missing"

begin_pairs "a mapping that's only for reading changes nothing" a
cat > read.py <<'END'
import mmap, os, signal, time
picture = mmap.mmap(os.open("work/a.jpg", os.O_RDONLY), 0, prot=mmap.PROT_READ)
os.closerange(3, 64)
time.sleep(1)
os.kill(os.getpid(), signal.SIGKILL)
END
start_script 'put a; await a; python3 read.py || true; sleep 0.5; gallery; exit 1'
expect_printed 0 "gallery: a" "1 delivered, 0 doubtful, 0 missing"

# Each of these leaves a helper able to change a file. It's killed in that state, and its script takes
# a while to fail. The picture is new, or replaces a delivered one, or is renamed into place.
cat > "$top/hold.py" <<'END'
import ctypes, mmap, os, sys, threading, time
way, origin = sys.argv[1:]
libc = ctypes.CDLL(None)
libc.mmap.restype = ctypes.c_void_p
size = ctypes.c_size_t(4)
file = os.open("work/draft" if origin == "draft" else "work/a.jpg", os.O_RDWR | os.O_CREAT)
if origin != "delivered": os.ftruncate(file, 4)
if way == "descriptor":
    os.write(file, b"ha")
else:
    access = {"write-only": mmap.PROT_WRITE, "unprotected": mmap.PROT_READ}.get(way, 3)
    picture = ctypes.c_void_p(libc.mmap(None, size, access, mmap.MAP_SHARED, file, ctypes.c_long(0)))
    os.close(file)
    if way == "unprotected": libc.mprotect(picture, size, 3)
    ctypes.memmove(picture, b"ha", 2)
if origin == "draft": os.rename("work/draft", "work/a.jpg")
if origin == "delivered": open("work/a.txt", "w").write("new")
def die():
    time.sleep(0.8)
    os.kill(os.getpid(), 9)
if way == "child" and os.fork():
    libc.munmap(picture, size)
    os.wait()
    sys.exit(1)
if way == "thread":
    threading.Thread(target=die).start()
    libc.pthread_exit(None)
die()
END

for way in descriptor mapping write-only unprotected child thread; do
  for origin in new delivered draft; do
    begin_pairs "a file that a dead helper could write is never published: $way, $origin" a
    if [ $origin = delivered ]; then before='put a; await a'; else before='echo old > work/a.txt'; fi
    start_script "$before; python3 ../hold.py $way $origin || { sleep 0.6; gallery; exit 1; }"
    expect_printed 1 "gallery:" "doubtful a: a.jpg may have been open at the end" \
      "0 delivered, 1 doubtful, 0 missing"
  done
done
