# Notes

## Rules that must always hold
README.md's limits are accepted limits on every rule that they touch.

1. A client never sees part of a set, or a set's folder that holds files from two deliveries, even
   if salvage is killed or the power fails.
2. Nothing is delivered unless my check passed it, and what's delivered is what the check saw.
3. A half picture is never delivered, even briefly, and setting dates doesn't change that. That
   means a file that the exporter had open when it crashed. If a helper's death ends the export, it
   also means a file that the helper was seen writing, or to have mapped for writing.
4. A set that the exporter rewrites doesn't stay delivered in its old form, except with `--swap`,
   while its new version is written and checked. After a kill or a power cut, the next run begins by
   withdrawing every such set, whether or not I ask for it.
5. Every photograph that I asked for is in exactly one of the final lists, and the list for the
   second run has all that weren't delivered.
6. Sets are published as the export goes, and a crash doesn't cost me those that were finished
   before it. In a parallel export, it costs only the last few.
7. One Ctrl-C never costs me a finished set that would pass its check. "Finished" means what
   README.md says, which is more than closed. So stopping an exporter that's still running costs
   what a crash would, such as a parallel export's last `--settle`.
8. Setting files' dates costs no more good sets than appending to them would, but keeping a half
   picture out comes first. An append shows that the export carried on, and a date mustn't. So the
   last set of each helper that has ended is lost at a crash, as it would be with no dating.
9. Touching up a set that an earlier run delivered costs no more than if this run had delivered it,
   so long as its other originals are unchanged. A file that this run neither wrote nor dated goes
   out only if it has the very bytes that were delivered before.
10. With `--swap`, on a disk that allows it, a touch-up that the exporter finishes and the check
    passes never takes the set out of delivered/, even for an instant.
11. The attempts always come to an end, however large `--retries` is. Unless the retries run out, or
    salvage is stopped or goes wrong, it gives up on a photograph only after trying it alone. So a
    bad photograph costs only itself.
12. Salvage changes the work folder only with `--retries`, and takes only the files of requested
    sets that aren't delivered. Being killed during a move loses none of them.
13. Salvage being busy never makes a working exporter count as stalled.

## Other rules

### What's asked for
- In the list, blank lines, repeats and spaces around a name are ignored. A name with a slash or a
  control character below U+0020 is refused, and so is a request in which two files share a path.
- The output folder has to be empty or from a run with the same `--file` patterns, and apart from
  the work folder. One run uses it at a time.
- A file in the place of a set's folder costs only that set. A run doesn't start if a set's path is
  out of reach, as through a link that leaves the work folder.

### The exporter and the check
- The exporter and the check share salvage's output. The exporter also gets its input, unless
  that's a terminal.
- Processes that the exporter leaves behind get `--settle` plus a second, and are then killed. One
  that's told to stop gets five seconds. If salvage is killed, the exporter dies too.
- SIGTERM and SIGHUP act as Ctrl-C does, and salvage then ends by that signal. Once the exporter
  itself has exited, it takes a second signal to cut its leftover processes' time short. A signal
  that's repeated before salvage has read it counts once.
- A set that fails its check, or can't be copied, is tried again only if it changes. A check that
  changes the files fails the set, and anything that it leaves beside them is removed. A symbolic
  link or a pipe is never published.

### Finished files
- Only a mapping that's shared and writable shows who has a file open.
- If a helper closes a file and is still running `--settle` later, the file stays finished when the
  helper ends.
- A file that's renamed into place counts as if something had been written after it.
- A crash also costs the files closed in the last `--settle`, if the exporter was writing from
  several processes at once, if they're in a folder that it had just made, or if events were lost.
  An exporter that crashes before the first look, 50 ms in, counts as several processes from when it
  first wrote two files at once. Renaming one into place while another is being written counts too.
  One that looks saw only alone counts as one process, even if it had helpers between two looks.
- A crash also costs a file that the last look saw open, if its writer had a child that didn't
  share it.
- If events are lost while a helper's last file waits, it may wait until the exporter exits with 0.
- A helper that has lost its parent before it's first seen counts as started by the exporter, along
  with all others like it. It shows that the export carried on only after another such helper.

### Rewrites
- Opening a file to write counts as a rewrite, unless that's only to set its date. Reading it
  doesn't.
- Adding to a file of a whole set is a rewrite, even if the set has only just become whole.
- Removing a file is a rewrite, so the set is withdrawn. With `--swap` it stays until the exporter
  ends, since the file may yet be written. So does a set with an untouched original that differs.
- A dated set that differs from its delivered version, as after a retouch there, counts as partly
  rewritten.
- A partly rewritten set that's still waiting at a crash is doubtful, however soon the rewrite came.
  So is one that's waiting at an exit with 0, if leftover processes had to be killed, and one that
  outlived the exporter had worked on the set.
- With `--swap`, a version that can't be copied or published counts as refused. A refusal withdraws
  nothing if the exporter has touched the set again by then.

### Earlier runs' sets
- If a set isn't in delivered/ when a run begins, its old files don't count until the exporter
  writes them. So without `--retries`, if an exporter skips files that exist, remove the doubtful
  ones before the second run.
- A set that an earlier run delivered stays delivered, with no new check, until the exporter writes
  one of its files. It's withdrawn at the start if it has lost a file, or if one of its files in the
  work folder has changed since the delivered one did, and is different. Clearing away its
  originals, before or during a run, or retouching a delivered file, withdraws nothing.
- Once the exporter has touched such a set, it's this run's, so removing any of its files is a
  rewrite. If an untouched file was retouched in delivered/, its original differs, so the set is
  doubtful and stays in withdrawn/. The same happens to a requested set if that original just has
  its mode changed.
- Except after a kill or a power cut, a set that the run didn't ask for is withdrawn only for what
  happens during the run, and not at all if one of its files has the same path as another set's.
- An unrequested set that's withdrawn as the run after a kill begins is missing until the exporter
  touches it. If that run then writes no lists, only its standard error names the set.

### The lists
- The lists replace the last run's when a run ends. If salvage is killed, running it with `true` as
  the exporter makes lists.
- If the lists can't be saved, every photograph is printed with its outcome.

### `--retries` and `--stall`
- Each attempt is judged as a separate run that asks for every requested photograph, so what's said
  above of a run's sets goes for an attempt's.
- A first or next list that happens to have one name isn't that photograph's attempt alone.
- An attempt alone counts once its exporter has started, even if Ctrl-C then cuts it short.
- An exit with 0 that leaves processes behind isn't a crash, so it gives no next list.
- An attempt in which salvage goes wrong, as when a set can't be withdrawn, is the last.
- If the first attempt can't be started, salvage exits with 2 and writes no lists, though it may
  have moved files. If there's nothing to export, it just writes the lists.
- An attempt that writes a photograph's files and removes them all again leaves it missing.
- Later attempts don't follow an unrequested set that an earlier one lost. It's listed as that
  attempt left it, even if a later one writes it again.
- A link or a pipe in a file's place is moved to unfinished/ as it is, which can't be done between
  two disks. A folder in a file's place is left. Any run that delivers a set removes its
  unfinished/NAME/.
- For `--stall`, writing, closing, removing or touching a file of a requested or delivered set is a
  change. Holding it open isn't, and nor is writing a draft under another name. An exporter that has
  exited can't stall, whatever it has left running.
