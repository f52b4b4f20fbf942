// Tells the setting of a file's date from a change to its bytes. Linux has no event for a date, and
// reports one in several ways:
//
//     touch -c, os.utime   metadata_changed
//     touch                metadata_changed, closed_after_write
//     touch -c -m          written
//     touch -a             closed_after_write
//
// Plain `touch -m` has a write's very events, so it counts as one.
part of work_folder

type Dates {
  // The files whose metadata has changed since their last close, and whether that was reported as a
  // date. It can't be if the new date was already there when that close was heard.
  changed: Map<FileId, Bool> = Map(),
  // When each file was closed after getting a date, unless the exporter has done something since.
  last_closes: Map<FileId, MonotonicTime> = Map(),
}

// Returns false unless the change at `at`, which is to `file`, only set a date.
fn WorkFolder.handle_dating(
  edit self,
  file: FileId,
  changes: [unix.Change],
  at: Size,
  edit progress: Progress,
) -> Bool {
  kind = changes[at].kind
  state = progress.state_of(file)
  was_closed = state is :closed(_) | :finished | :inherited
  was_reported = @dates.changed.swap_remove(file)
  if kind is :closed_after_write {
    if not was_closed or not @closes_dating(file, state, was_reported, changes, at) { return false }
    if was_reported != true { @report_date(file, edit progress) }
    @dates.last_closes[file] = Clock.monotonic()
    return true
  }

  // A crash closes files, but only a live process does anything else.
  @dates.last_closes.clear()
  is_date = was_closed and match kind {
    :metadata_changed => @is_redated(file, @stat(file))
    :written => @is_bare_write(file, changes, at)
    else => false
  }

  if kind is :metadata_changed { @dates.changed[file] = is_date }
  if is_date { @report_date(file, edit progress) }
  is_date
}

// A real write is followed by a close, or its file is still open.
fn WorkFolder.is_bare_write(self, file: FileId, changes: [unix.Change], at: Size) -> Bool {
  if is_followed_by(changes, at, [:closed_after_write]) or @is_open(file) != false { return false }
  stat = @stat(file)
  stat == @known.get(file) or @is_redated(file, stat)
}

// Whether a close with no write before it ends the setting of a date. It may also end a write
// through a mapping, which has no event of its own.
fn WorkFolder.closes_dating(
  self,
  file: FileId,
  state: FileState,
  was_reported: Bool?,
  changes: [unix.Change],
  at: Size,
) -> Bool {
  // This may be the very close of a file that was only found.
  if state is :closed(close) and close.writes_before is none and was_reported != true {
    return false
  }

  if was_reported is not none {
    is_right_after = at > 0 and changes[at - 1].name == changes[at].name
    return is_right_after or @stat(file) == @known.get(file)
  }

  // A write gives the file's bytes and its metadata the same time, unless a date hides that.
  @stat(file) == @known.get(file)
    and not is_followed_by(changes, at, [:metadata_changed, :written])
    and file_details.metadata(@path_of(file), false) is some(details)
    and details.changed != details.modified
}

// Whether a change of one of these kinds comes later to the same file, or may have been lost.
fn is_followed_by(changes: [unix.Change], at: Size, kinds: [unix.ChangeKind]) -> Bool {
  changes[at + 1..].any(later => {
    later.kind is :events_lost or kinds.has(later.kind) and later.name == changes[at].name
  })
}

// Whether the stat differs from the known one in just its date.
fn WorkFolder.is_redated(self, file: FileId, stat: io.Stat?) -> Bool {
  (some(now), some(before)) = (stat, @known.get(file)) else return false
  now.is_same_file(before) and now.size == before.size and now.modified != before.modified
}

fn WorkFolder.report_date(edit self, file: FileId, edit progress: Progress) {
  now = Clock.monotonic()
  @changed_at = now
  @remember(file, @stat(file))
  progress.observe(file, :dated, now)
}

// Call this once the exporter has ended. Those files may have been open as it crashed, so their
// closes count as any others do.
pub fn WorkFolder.doubt_last_closes(self, edit progress: Progress) {
  for file, at in @dates.last_closes {
    if progress.state_of(file) is :closed(_) { progress.observe(file, :closed, at) }
  }
}
