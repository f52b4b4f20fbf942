# A stand-in for the studio's exporter: studio.py LIST WORKERS PICTURE_BYTES [LAST]
#
# Every whole file ends in END. If LAST is given, all of the workers are killed when that photograph's
# picture is half written.
import os
import signal
import sys
import time

names = open(sys.argv[1]).read().split()
workers, picture_bytes = int(sys.argv[2]), int(sys.argv[3])
last = sys.argv[4] if len(sys.argv) > 4 else None


def export(share):
    # On a fast disk, the workers could start and die between two looks. Only a check could catch a
    # half picture then, as README.md's limits say.
    if last and workers > 1:
        time.sleep(0.3)

    for name in share:
        for end, size in [(".txt", 40), ("-small.jpg", picture_bytes // 20), (".jpg", picture_bytes)]:
            with open(f"work/{name}{end}", "wb", buffering=0) as file:
                file.write(b"x" * size)
                if name == last and end == ".jpg":
                    os.killpg(0, signal.SIGKILL)
                file.write(b"END\n")


for worker in range(1, workers):
    if os.fork() == 0:
        export(names[worker::workers])
        os._exit(0)
export(names[::workers])
for _ in range(1, workers):
    os.wait()
