// What has to be remembered between events and looks, to tell the setting of a file's date from a
// change to its bytes. dating.stet weighs these clues against what's on the disk.
import unix
import ./file_state { Close, Pid }
import ./request { FileId }

// What has been heard of a file's metadata since its last event of any other kind.
pub type Metadata =
  | unchanged
  // It changed, but no new date was found. The date may have been there already when the file's
  // close was heard.
  | changed
  | dated  // It changed, and that has been reported as a date.

// A closed file has been seen open again, with no sign of a write so far.
pub data Reopening { close: Close, holders: List<Pid> = [], was_found_closed: Bool = false }

pub type DateClues {
  metadata: Map<FileId, Metadata> = Map(),  // This leaves out the unchanged.
  // The files that were closed or renamed since the last look, whose writers may still have them.
  just_closed: Set<FileId> = Set(),
  reopened: Map<FileId, Reopening> = Map(),
  // When each file was closed after getting a date, unless the exporter has done something since.
  pub readonly last_closes: Map<FileId, MonotonicTime> = Map(),
}

pub fn DateClues.new() -> DateClues { DateClues {} }

pub fn DateClues.metadata_of(self, file: FileId) -> Metadata { @metadata.get(file) else :unchanged }
pub fn DateClues.is_reopened(self, file: FileId) -> Bool { @reopened.has(file) }

// Takes each of a file's events, once it has been judged.
pub fn DateClues.see_event(edit self, file: FileId, kind: unix.ChangeKind, is_date: Bool) {
  if kind is :metadata_changed {
    @metadata[file] = if is_date { :dated } else { :changed }
  } else {
    @metadata.swap_remove(file)
    @reopened.swap_remove(file)
  }

  // A crash closes files, but only a live process does anything else.
  if kind is not :closed_after_write {
    @last_closes.clear()
  } else if is_date {
    @last_closes[file] = Clock.monotonic()
  }

  if kind is :closed_after_write | :moved_here and not is_date { @just_closed.add(file) }
}

// A look may catch a program that has opened a file only to set its date. But unless an earlier
// look has found the file closed, this may still be its writer.
pub fn DateClues.see_held(edit self, file: FileId, pids: [Pid], last_close: Close?) {
  if last_close is some(close) and close.writes_before is not none and not @just_closed.has(file) {
    @reopened[file] = Reopening { close }
  }

  if edit @reopened.get(file) is some(reopening) {
    for pid in pids { reopening.holders.push_unique(pid) }
  }
}

// A mapping is a sign of a write, since a write through it makes no event.
pub fn DateClues.see_mapped(edit self, file: FileId) { @reopened.swap_remove(file) }

// Call this once a look has reported all the files that it found open.
pub fn DateClues.end_look(edit self) { @just_closed.clear() }

// Takes a reopened file that a look has found closed. Returns whether an earlier look did too.
pub fn DateClues.see_closed(edit self, file: FileId) -> Bool {
  replace(edit @reopened[file].was_found_closed, true)
}

pub fn DateClues.end_reopening(edit self, file: FileId) -> Reopening {
  @reopened.swap_remove(file) else panic("the file is known to be reopened")
}
