# Reviews

## 2027-01-07, of 0d156bf
Four bugs, each seen in the built program. In the inputs, `photos` has the names a, b and c, and:

```sh
run() { salvage --photos photos --file '{}.jpg' --file '{}.txt' --work work --out out "$@"; }
all='while read -r n; do echo x > work/$n.txt; echo x > work/$n.jpg; done < photos'
```

### 1. A crash after `touch work/*.jpg` loses every set
```sh
run --check true sh -c "$all; sleep 1; touch work/*.jpg; sleep 1; exit 1"
```
- **Right:** a and b stay or come back, at least. SPEC.md and rule 6 say that a crash costs only
  unfinished work, and no byte of these sets changed. With `echo tag >>` to each picture in place of
  `touch`, the answer is 2 delivered and 1 doubtful.
- **Seen:** all three were delivered and then withdrawn, each because "the exporter ended as it was
  rewriting the set". With 2,000 photographs and a kill 3 s after the `touch`, it's
  `0 delivered, 2000 doubtful`, with or without `--swap`. Appending or `sed -i` costs one of the
  2,000. Setting each picture's date with `touch -d` or Python's `os.utime` loses them all too.

### 2. One Ctrl-C during the checks drops them all, and with `--swap` it empties the gallery
```sh
seq 2000 > photos; run --check true sh -c "$all"
printf '#!/bin/sh\nsleep 0.1\n' > check; chmod +x check
run --swap --check ./check sh -c 'for f in work/*.jpg; do echo tag >> $f; done'  # Ctrl-C at 5 s
```
- **Right:** 2,000 delivered. README.md says that Ctrl-C "checks what was finished", and that it
  takes another to skip the checks. It and NOTES.md both warn only of a second Ctrl-C.
- **Seen:** `86 delivered, 1914 doubtful`, and those 1,914 left delivered/. The exporter had already
  exited with 0, as it has for nearly all of such a retag. A run with `true` as the exporter then
  calls them missing, so they have to be exported again. Without `--swap`, a first export of 40 lost
  30 in the same way. While the exporter is running, one Ctrl-C does let the checks finish.
- test/signals.sh expects this, so the owner may have to choose between it and README.md.

### 3. With `--retries`, a bad photograph costs a good one, however often the job is resumed
```sh
cat > export.sh <<'END'
code=0
while read -r n; do
  if [ $n = c ]; then code=1; else echo x > work/$n.txt; echo x > work/$n.jpg; fi
done < "$1"
for f in work/*.jpg; do sleep 0.5; echo tag >> $f; done
sleep 1; exit $code
END
run --check true --retries 99 sh export.sh '{list}'
```
This exporter can't do c, ends by retagging every picture, and exits with 1 if it skipped any.
- **Right:** a and b are delivered, and it gives up on c. Rule 11 says that a bad photograph costs
  only itself, and retries were left.
- **Seen:** `gave up on b`, `gave up on c` and `1 delivered, 1 doubtful, 1 missing`. b's attempt
  alone delivered it, and c's then withdrew it. Running the command again gives the same, and so
  does `--swap`. With `touch -c work/*.jpg` as the retag (bug 1), it gives up on all three.
- The rule that none gets two attempts alone is kept here, so the two rules meet.

### 4. Sets that are written through a link inside the work folder aren't followed
```sh
mkdir -p work/2027; ln -s 2027 work/cur
salvage --photos photos --file 'cur/{}.jpg' --file '{}.txt' --work work --out out --check true \
  sh -c 'for n in a b c; do echo x > work/$n.txt; echo x > work/cur/$n.jpg; sleep 1; done
    kill -KILL $$'
```
- **Right:** 3 delivered, as when cur is a plain folder (rule 6). Or else a refusal at the start, as
  for a link that leaves the work folder.
- **Seen:** no warning, nothing published during the export, and then `0 delivered, 3 doubtful`.
  Each picture "may have been open at the end", though it was closed seconds before. A delivered
  picture that's rewritten through the link stays in its old form until the exporter ends (rule 4).
  An exporter that points a `--work` link at a new folder as it starts loses its sets at a crash
  too.

### For the owner to decide
Each of these was seen, and could hurt. README.md and NOTES.md name all but the first three.
- **A writer that isn't one of the exporter's processes,** such as a service that it calls. One was
  killed halfway through a picture, and the exporter failed a second later. The half picture was
  delivered, and salvage exited with 0. README.md's list of half-written files doesn't have this.
- **Work done by hand in delivered/ is deleted** when the set is delivered again. After a `touch` of
  the originals, a retouched picture and an added file were gone, with no copy and no warning.
- **A very large `--jobs` refuses good sets.** With 400, slow checks and a limit of 1,024 open
  files, 200 of 600 "couldn't be copied".
- **With `--swap`, a broken check empties the gallery.** A check without its `#!` line passes the
  test at the start, and then every retagged set is withdrawn. Mending it and retagging again brings
  none back ("this run left no a.txt"), though withdrawn/ has them all.
- **An old half file is delivered once a later run touches it.** That happened after a crash,
  without `--retries`, by `touch` and by renaming the files away and back. It also happened by a
  retag, after a `--swap` run was killed and the next run didn't ask for that set.
- **A script that goes on after its helper is killed** gets the half picture delivered. A shell loop
  without `set -e` does that.
- **An exporter that redoes all the pictures first** and then crashes leaves a new picture beside an
  old caption, listed as delivered.
- **An exporter that clears the work folder as it ends** has all of that run's sets withdrawn and
  listed as missing.

### Tried, with nothing wrong
- `--swap` on 2,000 sets, while another program watched delivered/. They were retagged by `sed -i`,
  by `xargs -P`, by moving each picture away first, by remaking the work folder, and with a process
  left behind. After an exit with 0, none had been away, and each matched its originals.
- A killed worker in a Python process pool, a mapped file at a crash, `shutil.copy2`, whole folders
  renamed into place, and a hang with `--stall` and `--retries`.
- `nohup`, `timeout`, closing the terminal, and `--check-timeout` while salvage was paused or was
  copying 3 GB.
- 22 odd names, stray files and links in delivered/, links as `--work` and `--out`, and one of those
  inside the other.

Not tried: a real power cut, a full disk, NFS, and an exporter that runs as another user.
