// Tells the setting of a file's date from a change to its bytes. Linux has no event for a date, and
// reports one in several ways:
//
//     touch -c, os.utime   metadata_changed
//     touch -c -m          written
part of work_folder

// Returns false unless the change at `at`, which is to `file`, only set a date.
fn WorkFolder.handle_dating(
  edit self,
  file: FileId,
  changes: [unix.Change],
  at: Size,
  edit progress: Progress,
) -> Bool {
  kind = changes[at].kind
  if progress.state_of(file) is :unwritten | :open(_) { return false }

  // A real write is followed by a close, or its file is still open.
  is_bare_write = kind is :written
    and not is_followed_by(changes, at, [:closed_after_write])
    and @is_open(file) == false
  if not is_bare_write and kind is not :metadata_changed { return false }

  stat = @stat(file)
  if not @is_redated(file, stat) and not (is_bare_write and stat == @known.get(file)) {
    return false
  }

  @remember(file, stat)
  @report_date(file, edit progress)
  true
}

// Whether a change of one of these kinds comes later to the same file, or may have been lost.
fn is_followed_by(changes: [unix.Change], at: Size, kinds: [unix.ChangeKind]) -> Bool {
  changes[at + 1..].any(later => {
    later.kind is :events_lost or kinds.has(later.kind) and later.name == changes[at].name
  })
}

// Whether the stat differs from the known one in just its date.
fn WorkFolder.is_redated(self, file: FileId, stat: io.Stat?) -> Bool {
  (some(now), some(before)) = (stat, @known.get(file)) else return false
  now.is_same_file(before) and now.size == before.size and now.modified != before.modified
}

fn WorkFolder.report_date(edit self, file: FileId, edit progress: Progress) {
  now = Clock.monotonic()
  @changed_at = now
  progress.observe(file, :dated, now)
}
