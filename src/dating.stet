// Tells the setting of a file's date from a change to its bytes. Linux has no event for a date, and
// reports one in several ways:
//
//     touch -c, os.utime   metadata_changed
//     touch                metadata_changed, closed_after_write
//     touch -c -m          written
//     touch -a             closed_after_write
//
// Plain `touch -m` has a write's very events, so it counts as one.
part of work_folder

// Returns false unless the event, which is about `file`, only set a date.
fn WorkFolder.handle_dating(
  edit self,
  file: FileId,
  event: Event,
  edit progress: Progress,
) -> Bool {
  kind = event.change().kind
  state = progress.state_of(file)
  is_date = match (kind, state) {
    (_, :unwritten) => false
    (:closed_after_write, :open(_)) => @closes_reopening(file, event)
    (_, :open(_)) => false
    (:closed_after_write, _) => @closes_dating(file, state, event)
    (:metadata_changed, _) => @is_redated(file, @stat(file))
    (:written, _) => @is_bare_write(file, event)
    _ => false
  }

  was_reported = kind is :closed_after_write and @clues.metadata_of(file) is :dated
  if is_date and state is :open(_) { @release(file, edit progress) }
  if is_date and not was_reported { @report_date(file, edit progress) }
  @clues.see_event(file, kind, is_date)
  is_date
}

// A real write is followed by a close, or its file is still open.
fn WorkFolder.is_bare_write(self, file: FileId, event: Event) -> Bool {
  if event.is_followed_by([:closed_after_write]) or @is_open(file) != false { return false }
  stat = @stat(file)
  stat == @known.get(file) or @is_redated(file, stat)
}

// Whether a close with no write before it ends the setting of a date. It may also end a write
// through a mapping, which has no event of its own.
fn WorkFolder.closes_dating(self, file: FileId, state: FileState, event: Event) -> Bool {
  // This may be the very close of a file that was only found.
  is_found = state is :closed(close) and close.writes_before is none
  if is_found and @clues.metadata_of(file) is not :dated { return false }

  if @clues.metadata_of(file) is not :unchanged {
    return event.is_right_after_same_file() or @stat(file) == @known.get(file)
  }

  // A write gives the file's bytes and its metadata the same time, unless a date hides that.
  @stat(file) == @known.get(file)
    and not event.is_followed_by([:metadata_changed, :written])
    and file_details.metadata(@path_of(file), false) is some(details)
    and details.changed != details.modified
}

// Whether whoever was seen with the file only set its date. The close may instead be another
// program's, which has dated the file under them.
fn WorkFolder.closes_reopening(self, file: FileId, event: Event) -> Bool {
  if not @clues.is_reopened(file) or @clues.metadata_of(file) is :unchanged { return false }
  is_written_later =
    event.next_of([:written]) is some(write) and write.is_followed_by([:closed_after_write])
  if is_written_later or @is_open(file) == true { return false }
  @stat(file) == @known.get(file) or event.is_followed_by([:metadata_changed])
}

// Whether the stat differs from the known one in just its date.
fn WorkFolder.is_redated(self, file: FileId, stat: io.Stat?) -> Bool {
  (some(now), some(before)) = (stat, @known.get(file)) else return false
  now.is_same_file(before) and now.size == before.size and now.modified != before.modified
}

fn WorkFolder.report_date(edit self, file: FileId, edit progress: Progress) {
  now = Clock.monotonic()
  @changed_at = now
  @remember(file, @stat(file))
  progress.observe(file, :dated, now)
}

// Nothing was written to the reopened file, so its earlier close stands.
fn WorkFolder.release(edit self, file: FileId, edit progress: Progress) {
  reopening = @clues.end_reopening(file)
  progress.observe(file, :released(reopening.close, reopening.holders), Clock.monotonic())
}

// Takes a reopened file that a look has found closed. It may just have been dated.
fn WorkFolder.see_reopened_closed(edit self, file: FileId, edit progress: Progress) {
  // Its events are probably on their way. But a file still counts as open just after its close.
  was_found_before = @clues.see_closed(file)
  if not was_found_before { return }

  if @stat(file) == @known.get(file) {
    @release(file, edit progress)
  } else {
    _ = @clues.end_reopening(file)
    @report_found_closed(file, edit progress)
  }
}

// Call this once the exporter's last events have been heard. The files that it closed last may have
// been open as it crashed, so those closes count as any others do.
pub fn WorkFolder.end_dating(edit self, edit progress: Progress) {
  for file, at in @clues.last_closes {
    if progress.state_of(file) is :closed(_) { progress.observe(file, :closed, at) }
  }

  @clues = DateClues.new()
}
