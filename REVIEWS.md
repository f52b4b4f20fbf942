# Reviews
Bugs 1, 2, 5 and 6 have been fixed, and so has the retag after a killed `--swap` run. README.md
gives the other findings as limits.

## 2027-01-07, of 0d156bf
Four bugs, each seen in the built program. In the inputs, `photos` has the names a, b and c, and:

```sh
run() { salvage --photos photos --file '{}.jpg' --file '{}.txt' --work work --out out "$@"; }
all='while read -r n; do echo x > work/$n.txt; echo x > work/$n.jpg; done < photos'
```

### 1. A crash after `touch work/*.jpg` loses every set
```sh
run --check true sh -c "$all; sleep 1; touch work/*.jpg; sleep 1; exit 1"
```
- **Right:** a and b stay or come back, at least. SPEC.md and rule 6 say that a crash costs only
  unfinished work, and no byte of these sets changed. With `echo tag >>` to each picture in place of
  `touch`, the answer is 2 delivered and 1 doubtful.
- **Seen:** all three were delivered and then withdrawn, each because "the exporter ended as it was
  rewriting the set". With 2,000 photographs and a kill 3 s after the `touch`, it's
  `0 delivered, 2000 doubtful`, with or without `--swap`. Appending or `sed -i` costs one of the
  2,000. Setting each picture's date with `touch -d` or Python's `os.utime` loses them all too.

### 2. One Ctrl-C during the checks drops them all, and with `--swap` it empties the gallery
```sh
seq 2000 > photos; run --check true sh -c "$all"
printf '#!/bin/sh\nsleep 0.1\n' > check; chmod +x check
run --swap --check ./check sh -c 'for f in work/*.jpg; do echo tag >> $f; done'  # Ctrl-C at 5 s
```
- **Right:** 2,000 delivered. README.md says that Ctrl-C "checks what was finished", and that it
  takes another to skip the checks. It and NOTES.md both warn only of a second Ctrl-C.
- **Seen:** `86 delivered, 1914 doubtful`, and those 1,914 left delivered/. The exporter had already
  exited with 0, as it has for nearly all of such a retag. A run with `true` as the exporter then
  calls them missing, so they have to be exported again. Without `--swap`, a first export of 40 lost
  30 in the same way. While the exporter is running, one Ctrl-C does let the checks finish.
- test/signals.sh expects this, so the owner may have to choose between it and README.md.

### 3. With `--retries`, a bad photograph costs a good one, however often the job is resumed
```sh
cat > export.sh <<'END'
code=0
while read -r n; do
  if [ $n = c ]; then code=1; else echo x > work/$n.txt; echo x > work/$n.jpg; fi
done < "$1"
for f in work/*.jpg; do sleep 0.5; echo tag >> $f; done
sleep 1; exit $code
END
run --check true --retries 99 sh export.sh '{list}'
```
This exporter can't do c, ends by retagging every picture, and exits with 1 if it skipped any.
- **Right:** a and b are delivered, and it gives up on c. Rule 11 says that a bad photograph costs
  only itself, and retries were left.
- **Seen:** `gave up on b`, `gave up on c` and `1 delivered, 1 doubtful, 1 missing`. b's attempt
  alone delivered it, and c's then withdrew it. Running the command again gives the same, and so
  does `--swap`. With `touch -c work/*.jpg` as the retag (bug 1), it gives up on all three.
- The rule that none gets two attempts alone is kept here, so the two rules meet.

### 4. Sets that are written through a link inside the work folder aren't followed
```sh
mkdir -p work/2027; ln -s 2027 work/cur
salvage --photos photos --file 'cur/{}.jpg' --file '{}.txt' --work work --out out --check true \
  sh -c 'for n in a b c; do echo x > work/$n.txt; echo x > work/cur/$n.jpg; sleep 1; done
    kill -KILL $$'
```
- **Right:** 3 delivered, as when cur is a plain folder (rule 6). Or else a refusal at the start, as
  for a link that leaves the work folder.
- **Seen:** no warning, nothing published during the export, and then `0 delivered, 3 doubtful`.
  Each picture "may have been open at the end", though it was closed seconds before. A delivered
  picture that's rewritten through the link stays in its old form until the exporter ends (rule 4).
  An exporter that points a `--work` link at a new folder as it starts loses its sets at a crash
  too.

### For the owner to decide
Each of these was seen, and could hurt. README.md and NOTES.md name all but the first three.
- **A writer that isn't one of the exporter's processes,** such as a service that it calls. One was
  killed halfway through a picture, and the exporter failed a second later. The half picture was
  delivered, and salvage exited with 0. README.md's list of half-written files doesn't have this.
- **Work done by hand in delivered/ is deleted** when the set is delivered again. After a `touch` of
  the originals, a retouched picture and an added file were gone, with no copy and no warning.
- **A very large `--jobs` refuses good sets.** With 400, slow checks and a limit of 1,024 open
  files, 200 of 600 "couldn't be copied".
- **With `--swap`, a broken check empties the gallery.** A check without its `#!` line passes the
  test at the start, and then every retagged set is withdrawn. Mending it and retagging again brings
  none back ("this run left no a.txt"), though withdrawn/ has them all.
- **An old half file is delivered once a later run touches it.** That happened after a crash,
  without `--retries`, by `touch` and by renaming the files away and back. It also happened by a
  retag, after a `--swap` run was killed and the next run didn't ask for that set.
- **A script that goes on after its helper is killed** gets the half picture delivered. A shell loop
  without `set -e` does that.
- **An exporter that redoes all the pictures first** and then crashes leaves a new picture beside an
  old caption, listed as delivered.
- **An exporter that clears the work folder as it ends** has all of that run's sets withdrawn and
  listed as missing.

### Tried, with nothing wrong
- `--swap` on 2,000 sets, while another program watched delivered/. They were retagged by `sed -i`,
  by `xargs -P`, by moving each picture away first, by remaking the work folder, and with a process
  left behind. After an exit with 0, none had been away, and each matched its originals.
- A killed worker in a Python process pool, a mapped file at a crash, `shutil.copy2`, whole folders
  renamed into place, and a hang with `--stall` and `--retries`.
- `nohup`, `timeout`, closing the terminal, and `--check-timeout` while salvage was paused or was
  copying 3 GB.
- 22 odd names, stray files and links in delivered/, links as `--work` and `--out`, and one of those
  inside the other.

Not tried: a real power cut, a full disk, NFS, and an exporter that runs as another user.

## 2027-01-07, a second review, of 8d1c876
Five more bugs, each seen in the built program. `run` is as above, and the numbers carry on. The
code hasn't changed since the first review, so bugs 1 to 4 weren't tried again.

### 5. If the exporter dates its helpers' files, nothing is published, and a crash loses it all
```sh
seq 40 > photos
cat > export.sh <<'END'
slow() { (exec > $1; echo top; sleep 0.2; echo rest); }
for n in $(cat photos); do
  slow work/$n.jpg; slow work/$n.txt
  touch -c -d 2027-01-02 work/$n.jpg work/$n.txt
done
sleep 5; kill -KILL $$
END
run --check true sh export.sh
```
- **Right:** at least 39 delivered, as the export goes (SPEC.md, rule 6). That's the answer without
  the `touch`, and also with it but without its `-c`.
- **Seen:** `1 delivered, 39 doubtful`. Each picture "may have been open at the end", though the
  first was closed 20 s before. A Python exporter that runs a helper for each file, and then calls
  `os.utime` on the picture, got `0 delivered, 300 doubtful`.
- Unlike bug 1, this is a first export that does one photograph at a time, and no set is ever
  delivered or withdrawn.

### 6. A half picture is delivered if the helper that died was writing it through a mapping
```sh
echo a > photos
cat > draw.c <<'END'
#include <fcntl.h>
#include <signal.h>
#include <string.h>
#include <sys/mman.h>
#include <unistd.h>
int main(int count, char **args) {
  int fd = open(args[1], O_RDWR | O_CREAT, 0644); ftruncate(fd, 8);
  char *picture = mmap(0, 8, PROT_WRITE, MAP_SHARED, fd, 0); close(fd);
  memcpy(picture, "top ", 4); sleep(3); raise(SIGKILL); memcpy(picture + 4, "rest", 4);
}
END
gcc -w draw.c -o draw
run --check true sh -c 'echo x > work/a.txt; ./draw work/a.jpg || { sleep 1; exit 1; }'
```
- **Right:** a is doubtful (rules 3 and 7), as it is without the `close(fd)`. README.md excuses a
  helper that "held its file too briefly to be seen", but this one had it mapped for 3 s.
- **Seen:** `1 delivered`, and exit 0. The delivered picture is `top ` and four zero bytes, so it
  has its full size. It's also delivered if the script waits for another helper before it fails.

### 7. A parallel export's crash costs every set that was finished while salvage was held up
```sh
seq 400 > photos
cat > export.sh <<'END'
xargs -P4 -I@ sh -c 'exec > work/@.jpg; sleep 0.1; echo x > work/@.txt; echo x' < photos
sleep 2; exit 1
END
run --check true sh export.sh  # Ctrl-Z at 2 s, and fg 15 s later
```
- **Right:** `396 delivered, 4 doubtful`, as without the Ctrl-Z. Rule 8 says that a crash costs only
  the last few, and NOTES.md adds only the files closed in the last `--settle`.
- **Seen:** the exporter went on through the Ctrl-Z, and then it was `64 delivered, 336 doubtful`.
- It needs no Ctrl-Z. Take bug 8's exporter without its first line, and end it with
  `sleep 1; exit 1`. That loses 39 of 40 sets, but only 4 if the first picture is 1 MB.

### 8. An exit with 0 loses finished sets, if it leaves an idle process and one set is very large
```sh
seq 40 > photos
cat > export.sh <<'END'
sleep 30 &
echo x > work/1.txt; head -c 3000M /dev/zero > work/1.jpg; echo x > work/2.txt; sleep 0.7
seq 2 40 | xargs -P4 -I@ sh -c 'exec > work/@.jpg; sleep 0.02; echo x > work/@.txt; echo x'
END
run --check true sh export.sh
```
- **Right:** 40 delivered. Nothing crashed, README.md says that a close is believed when the
  exporter exits with 0, and the process that's left never opens a set's file. It is 40 without the
  `sleep 30 &`, or if the first picture is 1,000 MB.
- **Seen:** `1 delivered, 39 doubtful`, three times out of three, with pictures that "may have been
  open at the end". The size that it takes will depend on the disk.

### 9. An exporter that asks for a password hangs, with no prompt and no message
```sh
run --check true python3 -c 'import getpass; getpass.getpass(); open("work/a.jpg", "w").write("x")'
```
- **Right:** in a terminal, it asks and goes on, as it does without salvage. Or else salvage says
  that the exporter needs the terminal. NOTES.md says only that it doesn't get a terminal as input.
- **Seen:** nothing was printed, and the exporter stayed stopped (state T) until salvage was ended.
  A script that runs `stty -echo < /dev/tty` partway through an export hangs there too.

### For the owner to decide
Each of these was seen, and could hurt.
- **With `--swap`, a touch-up in two passes can empty the gallery.** The exporter retagged all the
  pictures and then put their checksums in the captions, which the check compares. In between, 199
  of 200 sets were away. It exited with 0 and all 200 then passed, so this sits badly with rule 15,
  though the first open question in NOTES.md allows it.
- **With `--retries`, an exporter that sorts its list can use up every retry on one photograph.**
  With 200 names in the opposite order, and one that crashes it before it writes, `--retries 20`
  left 101 missing. README.md says that such a photograph "usually uses up two".
- **With `--retries`, a photograph's own folder is left in the work folder.** With `{}/p.jpg`, an
  exporter that skips folders that exist never redid a set that had crashed once, and it was given
  up.
- **An exporter that starts all of its helpers at once has nothing published before it ends.** All
  300 ended well, the script failed 3 s later, and all 300 were doubtful. README.md's rule on
  helpers allows that, but rule 8 doesn't.
- **A late `chmod` doesn't reach delivered/.** Files that were made with mode 600, and opened up by
  `chmod 644 work/*` at the end, stayed at 600 there. A gallery's own user couldn't read them.
- **After `chmod -R` on the work folder, `--retries` is much slower.** With 4 GB delivered, ten
  attempts that wrote nothing took 33 s, against under 4 s before it.
- **The exporter doesn't get descriptors above 2,** so `<(…)` in its arguments names no file.

### Tried, with nothing wrong
- Without root's powers: read-only and unreadable files, and unreadable folders in the work folder.
  A read-only set in delivered/ can't be withdrawn, which is reported, with exit 3.
- The output on another disk with `--retries`, a limit on file size, a full standard error, and a
  slow pipe that the exporter had made non-blocking.
- 4,000 files open at once, 2.7 million rewrites opened with `O_NONBLOCK`, and 3,000 scratch files
  made and removed in the work folder for each photograph.
- File names of 255 bytes, paths and arguments that aren't UTF-8, a check with a space in its name,
  `--photos` from a pipe, and exporter arguments that look like salvage's options.
- `kill -9` on salvage, which left no process behind, even one under `setsid`.

Not tried: a real power cut, a full disk, NFS, running out of inotify watches, and an exporter that
runs as another user.
