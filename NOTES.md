# Notes

## Open questions about the spec
- **What's a crash?** Anything but exit code 0, and also being stopped by salvage. So if an exporter
  exits with 1 just after it closes a file, that file is doubtful. An error handler closes
  half-written files in just the same way.
- **Is removing a file a rewrite?** It's taken as one, so the set is withdrawn. An exporter that
  empties its work folder as it ends would deliver nothing, though the sets stay in withdrawn/.
- **Is a set with only some of its files doubtful or missing?** Doubtful. Missing means that this
  run left none of its files. Both are in the list for the second run.

## Rules that must always hold
1. A client never sees part of a set, even if salvage is killed or the power fails.
2. Nothing is delivered unless my check passed it, and what's delivered is what the check saw.
3. A file that the exporter had open when it crashed is never delivered.
4. A set that the exporter rewrites doesn't stay delivered in its old form.
5. Every photograph that I asked for is in exactly one of the final lists, and the list for the
   second run has all that weren't delivered.
6. A crash doesn't cost me the sets that were finished before it.

## Other rules
- Files that are in the work folder when a run begins don't count until the exporter writes them.
  Salvage never changes that folder, so if an exporter skips files that exist, remove the doubtful
  ones before the second run.
- A set that an earlier run delivered stays delivered, with no new check, until the exporter writes
  one of its files. It's withdrawn at the start if it has lost a file.
- The lists cover only the run's own photographs, and replace the last run's when it ends. If
  salvage is killed, the exporter dies too, and running it with `true` as the exporter makes lists.
- If the lists can't be saved, every photograph is printed with its outcome.
- Opening a file to write counts as a rewrite, and so does changing its time. Reading it doesn't.
- A set that's only partly rewritten waits until the exporter writes another photograph's file or
  exits with 0. If it crashes first, the set is doubtful.
- A file that's renamed into place counts as if something had been written after it.
- A crash also costs the files closed in the last `--settle`, if the exporter was writing from
  several processes at once, if they're in a folder that it had just made, or if events were lost.
- A set that fails its check, or can't be copied, is tried again only if it changes. A check that
  changes the files fails the set. A symbolic link or a pipe is never published.
- Processes that the exporter leaves behind get `--settle` plus a second, and are then killed. One
  that's told to stop gets five seconds. SIGTERM and SIGHUP act as Ctrl-C does, and salvage then
  ends by that signal.
- The exporter and the check share salvage's output. The exporter also gets its input, unless
  that's a terminal.
- In the list, blank lines, repeats and spaces around a name are ignored. A name with a slash or a
  control character is refused, and so is a request in which two files have the same path.
- The output folder has to be empty or from a run with the same `--file` patterns, and apart from
  the work folder. One run uses it at a time.
