// Tells the setting of a file's date from a change to its bytes. Linux has no event for a date, and
// reports one in several ways:
//
//     touch -c, os.utime   metadata_changed
//     touch                metadata_changed, closed_after_write
//     touch -c -m          written
//     touch -a             closed_after_write
//
// Plain `touch -m` has a write's very events, so it counts as one.
part of work_folder

// A closed file has been seen open again, with no sign of a write so far.
data Reopening { close: Close, holders: List<Pid> = [], was_found_closed: Bool = false }

type Dates {
  // The files whose metadata has changed since their last close, and whether that was reported as a
  // date. It can't be if the new date was already there when that close was heard.
  changed: Map<FileId, Bool> = Map(),
  // The files that were closed or renamed since the last look, whose writers may still have them.
  just_closed: Set<FileId> = Set(),
  unwritten: Map<FileId, Reopening> = Map(),
  // When each file was closed after getting a date, unless the exporter has done something since.
  last_closes: Map<FileId, MonotonicTime> = Map(),
}

// Returns false unless the event, which is about `file`, only set a date.
fn WorkFolder.handle_dating(
  edit self,
  file: FileId,
  event: Event,
  edit progress: Progress,
) -> Bool {
  kind = event.change().kind
  state = progress.state_of(file)
  is_date = match (kind, state) {
    (_, :unwritten) => false
    (:closed_after_write, :open(_)) => @closes_unwritten(file, event)
    (_, :open(_)) => false
    (:closed_after_write, _) => @closes_dating(file, state, event)
    (:metadata_changed, _) => @is_redated(file, @stat(file))
    (:written, _) => @is_bare_write(file, event)
    _ => false
  }

  was_reported = kind is :closed_after_write and @dates.changed.get(file) == true
  if is_date and state is :open(_) { @release(file, edit progress) }
  if is_date and not was_reported { @report_date(file, edit progress) }
  @dates.note(file, kind, is_date)
  is_date
}

fn Dates.note(edit self, file: FileId, kind: unix.ChangeKind, is_date: Bool) {
  if kind is :metadata_changed {
    @changed[file] = is_date
  } else {
    @changed.swap_remove(file)
    @unwritten.swap_remove(file)
  }

  // A crash closes files, but only a live process does anything else.
  if kind is not :closed_after_write {
    @last_closes.clear()
  } else if is_date {
    @last_closes[file] = Clock.monotonic()
  }

  if kind is :closed_after_write | :moved_here and not is_date { @just_closed.add(file) }
}

// A real write is followed by a close, or its file is still open.
fn WorkFolder.is_bare_write(self, file: FileId, event: Event) -> Bool {
  if event.is_followed_by([:closed_after_write]) or @is_open(file) != false { return false }
  stat = @stat(file)
  stat == @known.get(file) or @is_redated(file, stat)
}

// Whether a close with no write before it ends the setting of a date. It may also end a write
// through a mapping, which has no event of its own.
fn WorkFolder.closes_dating(self, file: FileId, state: FileState, event: Event) -> Bool {
  // This may be the very close of a file that was only found.
  is_found = state is :closed(close) and close.writes_before is none
  if is_found and @dates.changed.get(file) != true { return false }

  if @dates.changed.has(file) {
    return event.is_right_after_same_file() or @stat(file) == @known.get(file)
  }

  // A write gives the file's bytes and its metadata the same time, unless a date hides that.
  @stat(file) == @known.get(file)
    and not event.is_followed_by([:metadata_changed, :written])
    and file_details.metadata(@path_of(file), false) is some(details)
    and details.changed != details.modified
}

// Whether whoever was seen with the file only set its date. The close may instead be another
// program's, which has dated the file under them.
fn WorkFolder.closes_unwritten(self, file: FileId, event: Event) -> Bool {
  if not @dates.unwritten.has(file) or not @dates.changed.has(file) { return false }
  is_written_later =
    event.next_of([:written]) is some(write) and write.is_followed_by([:closed_after_write])
  if is_written_later or @is_open(file) == true { return false }
  @stat(file) == @known.get(file) or event.is_followed_by([:metadata_changed])
}

// Whether the stat differs from the known one in just its date.
fn WorkFolder.is_redated(self, file: FileId, stat: io.Stat?) -> Bool {
  (some(now), some(before)) = (stat, @known.get(file)) else return false
  now.is_same_file(before) and now.size == before.size and now.modified != before.modified
}

fn WorkFolder.report_date(edit self, file: FileId, edit progress: Progress) {
  now = Clock.monotonic()
  @changed_at = now
  @remember(file, @stat(file))
  progress.observe(file, :dated, now)
}

// A look may catch a program that has opened a file only to set its date. But unless an earlier
// look has found the file closed, this may still be its writer.
fn WorkFolder.report_held(edit self, file: FileId, pids: [Pid], edit progress: Progress) {
  now = Clock.monotonic()
  if progress.state_of(file).last_close(now) is some(close)
      and close.writes_before is not none
      and not @dates.just_closed.has(file) {
    @dates.unwritten[file] = Reopening { close }
  }

  if edit @dates.unwritten.get(file) is some(reopening) {
    for pid in pids { reopening.holders.push_unique(pid) }
  }

  progress.observe(file, :held(copy pids), now)
}

fn WorkFolder.release(edit self, file: FileId, edit progress: Progress) {
  reopening = @dates.unwritten.swap_remove(file) else panic("only a reopened file is released")
  progress.observe(file, :released(reopening.close, reopening.holders), Clock.monotonic())
}

// Takes a file that a look has found closed. Returns false unless it may just have been dated.
fn WorkFolder.see_unwritten_closed(edit self, file: FileId, edit progress: Progress) -> Bool {
  edit reopening = @dates.unwritten.get(file) else return false

  // Its events are probably on their way. But a file still counts as open just after its close.
  if not replace(edit reopening.was_found_closed, true) { return true }
  if @stat(file) != @known.get(file) {
    @dates.unwritten.swap_remove(file)
    return false
  }

  @release(file, edit progress)
  true
}

// Call this once the exporter's last events have been heard. The files that it closed last may have
// been open as it crashed, so those closes count as any others do.
pub fn WorkFolder.end_dating(edit self, edit progress: Progress) {
  for file, at in @dates.last_closes {
    if progress.state_of(file) is :closed(_) { progress.observe(file, :closed, at) }
  }

  @dates = Dates {}
}
