# salvage
Salvage runs a batch exporter for you, and collects each finished set of files as it appears. So if
the exporter crashes, you lose only the work that was unfinished.

Say that a studio's exporter makes a large picture, a preview and a caption for each of two thousand
photographs. Those three files are a photograph's *set*. Salvage watches the exporter's work folder,
runs your check on each finished set, and delivers a copy to an output folder while the export goes
on. At the end it lists what's left to do, ready for a smaller second run.

## Running an export
Salvage needs Linux 5.15 or later. Build it with `stet release -o out/salvage`, and put the folder
out on your PATH. Then try this in an empty folder. The exporter dies in the third photograph, and a
second run finishes the job.

```sh
printf '%s\n' 001 002 003 004 > photos.txt

cat > export.sh <<'END'
while read -r name; do
  echo "caption" > "work/$name.txt"
  echo "preview" > "work/$name-small.jpg"
  {
    echo "top half"
    [ "$name" != "$CRASH_AT" ] || kill -KILL $$
    echo "the rest"
  } > "work/$name.jpg"
done < "$1"
END

cat > check <<'END'
#!/bin/sh
[ "$(tail -n 1 "$1")" = "the rest" ] && [ -s "$2" ] && [ -s "$3" ]
END
chmod +x check

run() {
  salvage --photos "$1" --file '{}.jpg' --file '{}-small.jpg' --file '{}.txt' \
    --work work --out album --check ./check  sh export.sh "$1"
}

CRASH_AT=003 run photos.txt
# doubtful 003: 003.jpg may have been open at the end
# 2 delivered, 1 doubtful, 1 missing

run album/lists/retry.txt
# 2 delivered, 0 doubtful, 0 missing
```

The file for `--photos` has one name on each line. Each `--file` is a path in the work folder, with
`{}` for the name. The exporter's command comes last. `salvage --help` has the other options.

The check gets copies of a set's files as its arguments, in the order of `--file`, and passes the
set by exiting with 0. It mustn't change them.

**Use a check that reads each picture to its end.** Salvage can't always tell that a file was cut
short, and [in those cases](#a-half-written-file-can-get-as-far-as-your-check) only your check keeps
half a picture from being delivered. It isn't enough to test that the file exists, or to read its
header.

## What you get
Each photograph that you asked for ends up in one of three lists:
- It's **delivered** if its whole set passed the check and is in the output folder.
- It's **doubtful** if it has files that couldn't be delivered, as when one is absent, may be
  unfinished or failed the check. Salvage prints the reason.
- It's **missing** if it has no files that count. Those of an undelivered set don't count if they
  were in the work folder before the run.

| In the output folder | What it holds |
|-|-|
| delivered/NAME/ | A whole set that passed the check |
| lists/ | delivered.txt, doubtful.txt and missing.txt, and retry.txt with the last two together |
| withdrawn/NAME/ | A set that the exporter touched again, until its new version is delivered. But see `--swap` |
| unfinished/NAME/ | With `--retries`, what was left of a set in the work folder, until it's delivered |
| attempt.txt | With `--retries`, the latest attempt's names |

Salvage exits with 0 if all were delivered, 1 if some weren't, 2 if the exporter couldn't be
started, and 3 if salvage itself went wrong.

Ctrl-C stops the exporter if it's still running, checks what was finished and writes the lists.
Another Ctrl-C skips those checks. Being stopped by salvage counts as a *crash* of the exporter, and
so does any end but an exit with 0.

## Carrying on after a crash
With `--retries N`, salvage runs the exporter again by itself, in a series of *attempts*. Each
`{list}` in the exporter's arguments becomes the full path of a file with that attempt's names, and
there has to be at least one. Try this in the same folder as the first example.

```sh
CRASH_AT=002 salvage --photos photos.txt --file '{}.jpg' --file '{}-small.jpg' --file '{}.txt' \
  --work work --out night --check ./check --retries 20 --stall 10m  sh export.sh '{list}'
# doubtful 002: 002.jpg may have been open at the end
# gave up on 002
# 3 delivered, 1 doubtful, 0 missing
```

- The first list has the photographs that aren't delivered yet, so the same command resumes a job.
- When an attempt ends, what isn't delivered is set aside. But after a crash, only the first of the
  missing ones on its list is, and the rest are the next list.
- When there's no next list, each that was set aside gets one attempt alone. If it's still not
  delivered at the end, salvage prints `gave up on NAME`.
- An attempt fails if a photograph on its list isn't delivered. Salvage carries on after N failures
  and stops after one more. A photograph that always crashes the exporter usually uses up two.
  Ctrl-C ends the whole run.

Before each attempt, the files of every requested, undelivered photograph are moved from the work
folder to unfinished/, each over any older copy. So an exporter that skips existing files makes them
anew, and a retag can't reach a half file. If a file can't be moved, or a later attempt can't be
started, salvage writes the lists and exits with 3.

The lists are written once, for the whole run. An undelivered photograph is listed as the last
attempt that touched its files left it, and is missing if none did.

`--stall TIME`, with or without `--retries`, stops an exporter that has changed no set's file for
that long. It's stopped as Ctrl-C stops it, which counts as a crash. Allow for the time that it
takes to start, and for its slowest photograph.

## Keeping a set in the gallery
If the exporter touches a delivered set again, salvage normally withdraws it until its new version
has passed the check. If clients are looking at delivered/ meanwhile, use `--swap`.

With `--swap`, the set stays in delivered/, as it was, while its new version is written and checked.
Once that has passed, the two folders are exchanged in one step, and the old one is removed. A
version that's touched during its check is passed over for the next. The rules in the next section
still say when a new version is finished, and what's withdrawn as a run begins.

The old set is still withdrawn, and listed as it would be without `--swap`, when:
- Its new version is refused.
- The exporter ends without finishing a new version. With `--retries`, that goes for each attempt.
- Salvage stops before the check has ended, as after a second Ctrl-C.

## How salvage decides
You don't need this section for everyday use, but the limits below use its terms.

A *helper* is any process that the exporter starts, directly or not, such as a converter or a
parallel worker. Every 50 ms, salvage takes a *look*: it reads from /proc which of the exporter's
processes are running, and which files they have open. A file that's mapped for writing counts as
open. Salvage also hears of each write and close in the work folder, as an *event* from inotify, but
an event doesn't say which process caused it.

### When a file is finished
When a process dies, Linux closes its files and reports that like any other close. So a closed file
counts as *finished* only when one of these holds:
- The exporter is still running 250 ms later (`--settle`). If a helper that had the file open has
  gone, the export must also have carried on.
- The exporter exits with 0.
- It crashes, but wrote another file after that close, and wasn't writing from several processes.

Salvage can't know why a helper ended. So the last file that a helper had open waits until whatever
started that helper, directly or not, writes a requested file or starts another helper that does, or
until the exporter exits with 0. Nothing counts that's done by the other helpers already under way,
or by what they start. Meanwhile the set isn't published, and if the export fails first, it's
doubtful. So a crash also costs the last set of each helper that ended well beside the one that
died.

If salvage can't tell who made a write, that write counts only once those other helpers have gone,
along with any child that was running beside the file's writer, since that may finish up after its
parent has died. If a helper ends and another starts between two looks, the new one counts as
started later only if its parent is running as many children as before.

### When a set is rewritten
Without `--swap`, a delivered set is withdrawn as soon as the exporter touches it. That goes for an
earlier run's set too, even if this run didn't ask for it, and if it isn't delivered again it's
added to the lists. At the start and end of each run, a requested set's delivered files are also
compared with their *originals* in the work folder, if those have changed since.

If only some of a whole set's files are rewritten, it waits until it's whole again and the exporter
then writes another photograph's file or exits with 0. In a parallel export, that write has to show
that the rewriting helper moved on, in the same way as above.

An earlier run's set goes the same way, so a retry can end by retagging every picture. Each file
that the exporter didn't touch counts as finished if its original has the same bytes as the
delivered one. If that original is absent or different, the set is doubtful. A file that the
exporter does touch counts as new, whatever became of it between the runs.

After salvage is killed or the power fails, the next run begins by comparing every delivered set
with its originals, requested or not. It lists any that it withdraws and doesn't deliver again. It
can tell by the file .running, which a run keeps in the output folder until it ends.

### When a date is set
A set whose file only gets a new date counts as touched, and is checked and delivered again with
that date. It doesn't wait as a rewritten one does, and a crash doesn't cost it. But a date isn't a
write, so it doesn't show that the export carried on after a helper, or end another set's rewrite.
In a set that's being rewritten, it counts as part of that.

## Limits
These are grouped by what they can cost you, with the worst first.

### A half-written file can get as far as your check
Only your check can catch it in these cases:
- The exporter hands out more work after a helper's death, or exits with 0. A helper that was
  started within a look of the death may be taken for more work.
- A helper held its file too briefly to be seen. That can be several tenths of a second or more if
  salvage is falling behind, or is copying a very large set.
- The exporter itself died in a file that no look had seen, and a helper that had never written at
  the same time as it wrote a file just afterward.
- The exporter or a helper closed the file itself, as after an error, and then wrote another file or
  ran for longer than `--settle`.
- Its writer isn't one of the exporter's processes, but something else, such as a service that the
  exporter calls.
- A crash left it in the work folder, and a later run without `--retries` touches or renames it. A
  retag of any original that has changed between runs likewise counts as writing it anew.
- The exporter runs plain `touch -m` after a helper's death. That looks just like a write, so it
  always counts as one.

### A new picture can go out beside an old preview
That can happen in these cases:
- The exporter goes on to another photograph between the two, as when it redoes all pictures first.
  A write by another of its threads looks the same.
- The set had never been whole, so the new picture was taken for part of the first version.
- No look saw which helper was rewriting the set, so another helper's write ended the wait. Salvage
  may then take the start of that set's next rewrite for the end of this one.
- The rewrite came within `--settle` of a file whose close wasn't heard, as in a folder that had
  just been made, or it came while events were being lost.
- A rewrite through a mapping passed for a date, because no look saw it and the date was set before
  the close. For a set that has been delivered, salvage compares the bytes to tell.
- With `--swap`, a client reads a set's files one after another, and gets some from before the
  exchange and some from after it.

### A change can be lost, or fail to reach delivered/
- Work done by hand in delivered/ is deleted when the set is delivered again.
- A `chmod` that comes after a set is delivered doesn't reach delivered/.
- A set that's rewritten through a link inside the work folder stays in its old form until the
  exporter ends.
- With `--swap`, if salvage is killed or the power fails, the old sets stay in delivered/ until the
  next run begins.

### A crash can cost good sets
These sets aren't delivered, so they have to be exported again.
- A parallel export's crash can cost hundreds of sets, even with no pause and no huge set. In
  back-to-back exports of 2,000 sets of 3 MB by four workers, it has cost 400 and 472 sets, against
  about 30 after a rest.
- A parallel export's crash costs all that was finished while salvage was paused or copying a huge
  set.
- If all helpers start at once, nothing is published before the end, and a crash costs every set.
- Files that are written through a link inside the work folder aren't followed, so a crash costs
  them.
- A crash within `--settle` of a date costs the last file that was opened to be dated, as `touch`
  does without `-c`. After `touch -a`, it costs all that were dated in that time.
- If the last file written is dated within `--settle`, and no look saw who wrote it, its set waits
  as if rewritten, unless all of its files are dated. A crash costs a set that's waiting.
- A date counts as a rewrite if it comes while events are being lost, or if the file is opened and
  closed apart from it, or just after `touch -c -m`. So does one whose program is seen with the file
  by the first look after it was written.

### Good sets can be lost in other ways
- If the exporter exits with 0 while salvage is copying a huge set, and leaves a process behind,
  that can cost all that its parallel helpers finished during the copy.
- An exporter that clears the work folder as it ends has that run's sets withdrawn, as missing.
- A very large `--jobs` can run out of open files, and then good sets are refused.
- With `--swap`, a broken check takes every touched set out of the gallery, and a retag won't
  restore it.
- With `--retries`, an exporter that retags every picture and then fails can lose a good set in a
  bad one's attempt.
- With `--retries`, an exporter that sorts its list can use up every retry on one photograph.
- With `--retries`, a photograph's own folder stays in the work folder, so an exporter that skips
  folders that exist never redoes it.

### A set can leave the gallery for a while, even with `--swap`
- A touch-up in two passes takes sets out in between, if the first pass alone fails the check.
- On a disk that can't exchange two folders in one step, such as NFS, the old set leaves just before
  the new one arrives. If salvage is killed in between, the old one is in withdrawn/.

### An export can hang, fail or be slow
- An exporter that uses the terminal, as to ask for a password, hangs with no message.
- The exporter gets no descriptors above 2, so `<(…)` in its arguments names no file.
- With `--retries`, after `chmod -R` on the work folder, every attempt compares all delivered files
  again, which is slow.

## What's proved, and what's tested
The compiler proves some of salvage's rules for every input. In short, it's proved that a set is
published only after a check has exited with 0, and that each requested photograph goes in exactly
one list. It's only tested that a set appears whole or not at all, that half-written files are kept
out, and that good sets do get delivered.

The proofs are about what salvage decides from its own records. That those records match what
really happened is only tested. That covers reading the list of names, inotify and /proc, what's
done when events are lost, telling one writer from several, a date from a write and a crash from an
exit with 0, and deciding which files and sets have to wait.

Proved of the lists and the attempts:
- Each requested photograph goes in exactly one of the three lists, and in the retry list unless it
  was delivered. Saving the lists is only tested, and so is that a set that's listed as delivered is
  in delivered/.
- With `--retries`, at most twice as many attempts are planned as there are photographs, however
  large N is. The first list is just the undelivered ones, and no list has one that's delivered at
  the time. The plan ends at the failure after the Nth, and otherwise only when each undelivered
  photograph has had its one attempt alone. It may have passed that attempt and been lost in a later
  one, so it isn't proved that a bad photograph costs only itself. Following the plan, the order of
  the attempts, the next list after a crash and the `gave up` lines are only tested.
- A file is moved to unfinished/ only with `--retries`, and only if its set is requested and
  undelivered. It's only tested that every such file is moved, that a kill loses none, and that
  nothing else changes the work folder.

Proved of publishing and withdrawing:
- A set is published only after a check has exited with 0, and its copy has been compared with the
  work folder and found the same. Each of its files must count as finished, or else be an earlier
  run's and have been found the same as before. Two files are found the same exactly when their
  bytes are, if neither changes meanwhile. That the check and the comparisons get all the right
  files is only tested.
- A set that's known to be partly rewritten is neither checked nor published.
- Once salvage notices a change to a set, that set no longer counts as delivered, and a check that's
  under way no longer counts. But removing an original of an earlier run's untouched set leaves it
  delivered. Moving the set out of delivered/ is only tested.
- With `--swap`, an old set that's waiting to be replaced never counts as delivered. Without it,
  none is left to wait.
- With `--swap`, the step that withdraws sets during an attempt takes one only if its new version
  was refused, or doesn't count as finished when the exporter has ended. Publishing takes the old
  set out first only if the disk says that it can't exchange the two. It's only tested that nothing
  else takes a set away, and what's withdrawn as an attempt begins or ends, as after Ctrl-C. So are
  that the exchange is one step, that no folder mixes two deliveries, and that the old copy goes.

Proved of when a file counts as finished:
- A write, a close or a rename never finishes a file by itself, and the file then no longer counts
  as an earlier run's. It takes a look that finds the exporter running, or the exporter's end.
- A look finishes a closed file exactly when `--settle` has gone by since salvage heard the close,
  the file isn't waiting for the export to carry on, and either something was written after it or
  every process that was seen holding it is still running. If none was seen, that last part is met.
- A crash never finishes a file that was open, was closed with nothing written after it, or is
  waiting, and never takes back one that was finished. With one writer, it finishes every other file
  whose close was heard before a write.
- An exit with 0 that leaves no process behind finishes every closed file.
- A date doesn't count as a write or release a waiting file, and a close keeps its place among the
  writes. It's only tested that a finished file which is dated counts, for the rules above, as
  closed with a write after it, and that a program seen with it only to date it isn't waited for.

Nothing proves that a good set does get delivered, even when all of its files are finished. So it's
only tested that a crash costs just the unfinished sets, and that a touched-up set comes back. So is
all else that's said of a kill, a power cut, a signal, a second run, a stall or processes that the
exporter leaves behind. The limits above have cases in which good sets are lost.

Checked as it runs: when a check ends, its copy must have the stats that it had before, and the same
bytes as the work folder. A check that changes a file and then restores it exactly isn't noticed.

The tests in src/ cut the power and fail the disk at each step of publishing, to show that a set
appears whole or not at all. Others compare generated exports with what really happened to each
version of each file: by one process, by parallel helpers that rewrite sets and are killed, by
families of processes in which any one dies, and in two or three runs of the whole program on the
same folders. One plays the same touch-ups on an earlier run's sets and on this run's, and expects
the same outcomes. Another compares generated attempts with a plain model of `--retries`. With
`--swap`, generated runs have to end as they do without it, and delivered/ is looked at after every
change to the disk, to show that a good touch-up never takes a set away. Other exports are played
with and without dates, and have to end the same. The power is cut at each step of a rewrite before
a smaller run, and signals come at each stage of a run.

The scripts in test/ use real crashes, hangs, signals, parallel workers, `xargs -P`, lost events,
mappings, dates, exports that end during a large copy, and 2,000 photographs. In runs by hand, 2,000
sets of 4 MB from four workers took 24 s and under 20 MB of memory, with a check that did nothing.
About 4 s of that is comparing bytes. Retagging them all in a later run took about as long. With
2,000 photographs, each attempt adds about 0.4 s, and moving all of their files within one disk took
under 4 s. With `--swap` and a check of 0.1 s, retagging 2,000 sets of 1 MB took 122 s and 14 MB,
and a program that kept looking never found one away.

## Working on salvage
SPEC.md is the owner's brief, and NOTES.md has the rules that must always hold and the finer ones
that this page leaves out. `stet prove` checks the proofs, and `stet test --scripts` runs the tests.

In src/, job.stet is the whole run, and runner.stet follows one attempt. It joins three parts:
work_folder.stet reports what happens to the files, progress.stet decides what that means, and
delivery.stet checks, publishes and withdraws the sets. The tests in src/runs/ run the whole program
on a fake machine, and the scripts in test/ run the built one.
