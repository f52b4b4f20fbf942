# salvage
Runs a batch exporter and collects each finished set of files as it appears, so a crash costs only
the work that was unfinished. It needs Linux 5.15 or later. `stet release -o out/salvage` builds it.

With `salvage` on your PATH, try it in an empty folder. This exporter dies in the third photograph:

```sh
printf '%s\n' 001 002 003 004 > photos.txt
cat > export.sh <<'END'
while read -r name; do
  echo "caption" > "work/$name.txt"
  echo "preview" > "work/$name-small.jpg"
  { echo "top half"; [ "$name" != "$CRASH_AT" ] || kill -KILL $$; echo "the rest"; } > "work/$name.jpg"
done < "$1"
END
printf '#!/bin/sh\nfor file; do test -s "$file" || exit 1; done\n' > check && chmod +x check

run() {
  salvage --photos "$1" --file '{}.jpg' --file '{}-small.jpg' --file '{}.txt' \
    --work work --out album --check ./check  sh export.sh "$1"
}

CRASH_AT=003 run photos.txt   # 2 delivered, 1 doubtful, 1 missing
run album/lists/retry.txt     # 2 delivered, 0 doubtful, 0 missing
```

`--photos` has one name on each line. Each `--file` is a path in the work folder, with `{}` for the
name. The check gets copies of a set's files as its arguments, in that order, and passes the set by
exiting with 0. `salvage --help` has the other options.

| In the output folder | |
|-|-|
| delivered/NAME/ | A whole set that passed the check |
| withdrawn/NAME/ | A set that the exporter touched again, until its new version is delivered |
| lists/ | delivered.txt, doubtful.txt and missing.txt, and retry.txt with the last two together |

It prints why each doubtful photograph is doubtful. It exits with 0 if all were delivered, 1 if some
weren't, 2 if the exporter wasn't started, and 3 if salvage itself went wrong. Ctrl-C stops the
exporter, checks what was finished and writes the lists. Another Ctrl-C skips those checks.

## When a file is finished
When a process dies, Linux closes its files and reports that like any other close. So salvage
follows the work folder with inotify, and the exporter's processes and their open files in /proc,
and believes a close only when one of these holds:
- The exporter is still running 250 ms later (`--settle`). If a helper that had the file open has
  gone, the export must also have carried on.
- The exporter exits with 0.
- It crashes, but wrote another file after that close, and wasn't writing from several processes.

Salvage can't know why a helper ended. So the last file that a helper had open waits until whatever
started that helper, directly or not, writes a requested file or starts another helper that does, or
until the exporter exits with 0. Nothing counts that's done by the other helpers already under way,
or by what they start. Meanwhile the set isn't published, and if the export fails first, it's
doubtful. So a crash also costs the last set of each helper that ended well beside the one that
died.

Salvage looks at the processes every 50 ms. If it can't tell who made a write, that write counts
only once those other helpers have gone. If a helper ends and another starts between two looks, the
new one counts as started later only if its parent is running as many children as before.

Only your check can catch the file of a helper that died in these cases, so have it read each
picture to its end:
- The exporter hands out more work after the death, or exits with 0. A helper that was started
  within a look of the death may be taken for more work.
- The helper held its file too briefly to be seen. That can be several tenths of a second if salvage
  is falling behind, as with hundreds of thousands of writes a second.
- The helper closed the file itself, and then ran for longer than `--settle`.

## What's proved, and what's tested
Proved:
- Each requested photograph goes in exactly one of the three lists, and in the retry list unless it
  was delivered. Writing the lists to their files is only tested.
- The call that publishes a set is made only for a check that exited with 0, and only while all of
  the set's files count as finished. That the check was given the same bytes is only tested.
- Once a change to a set has been noticed, it no longer counts as delivered, and a check that was
  under way no longer counts. Noticing the change and moving the set out are only tested.
- The decision made at a crash never counts a file as finished if it was open, or was closed with
  nothing written after it, and never takes back one that already counted.
- While a file is marked as waiting for the export to carry on, neither a look at the processes nor
  a crash makes it count as finished. Which files are marked and for how long, the other decisions
  made while the exporter runs, and the reading of inotify and /proc, are only tested.

The tests in src/ cut the power and fail the disk at each step of publishing, to show that a set
appears whole or not at all, and compare generated exports with what really happened to each file,
including parallel ones in which a helper is killed. The scripts in test/ use real crashes, signals,
parallel workers, `xargs -P`, lost events and 2,000 photographs. In a run by hand, 2,000 sets of
4 MB took 24 s and under 20 MB of memory, with a check that did nothing.
