# Notes

## Open questions about the spec
- **What's a crash?** Anything but exit code 0, and also being stopped by salvage. So if an exporter
  exits with 1 just after it closes a file, that file is doubtful. An error handler closes
  half-written files in just the same way.
- **Is removing a file a rewrite?** It's taken as one, so the set is withdrawn. An exporter that
  empties its work folder as it ends would deliver nothing, though the sets stay in withdrawn/.
- **Is a set with only some of its files doubtful or missing?** Doubtful. Missing means that this
  run left none of its files. Both are in the list for the second run.

## Rules that must always hold
1. A client never sees part of a set, even if salvage is killed or the power fails.
2. Nothing is delivered unless my check passed it, and what's delivered is what the check saw.
3. A file that the exporter had open when it crashed is never delivered.
4. A set that the exporter rewrites doesn't stay delivered in its old form.
5. Every photograph that I asked for is in exactly one of the final lists, and the list for the
   second run has all that weren't delivered.
6. A crash doesn't cost me the sets that were finished before it.
