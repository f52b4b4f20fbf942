// Watches the folder that the exporter writes to, and tells a Progress what happens there.
//
// Events give the order of writes and closes, but can be lost and don't cover everything. So each
// file's stat is kept too, and Linux is asked whether anyone still has a file open.
part dating

import file_details
import file_watch
import io
import system
import tasks
import unix
import ./contents
import ./date_clues { DateClues }
import ./event { Event }
import ./file_state { FileState, Pid }
import ./processes { Inode }
import ./progress { Progress }
import ./request { FileId, Request }

// How long events have to pause before they count as all heard, in each round and at the end.
pub const short_quiet = 5ms
pub const long_quiet = 250ms

pub type WorkFolder {
  pub readonly top: Path,
  request: Request,
  // This is none while the folder doesn't exist. An exporter may remove it and make it again.
  watch: file_watch.TreeWatch?,
  // Each file as it was when it was last closed or compared, or else when the run began.
  known: Map<FileId, io.Stat> = Map(),
  by_inode: Map<Inode, FileId> = Map(),
  clues: DateClues = DateClues.new(),
  // When a change to any of the files was last noticed, which is never before it was made.
  pub readonly changed_at: MonotonicTime? = none,
}

// Call this before the exporter starts. Files that are there already aren't counted as its work.
pub fn WorkFolder.open(top: Path, request: Request) -> WorkFolder {
  io.make_folders(top)
  var work = WorkFolder { top, request, watch: file_watch.watch_tree(top, []) }
  for file in request.files() { work.remember(file, contents.stat_of(work.path_of(file))) }
  work
}

// Whether something is at the path, other than a folder, which may hold anyone's files.
pub fn has_file(top: Path, path: Str) -> Bool {
  contents.stat_of(contents.inside(top, path)) is some(stat) and stat.kind is not :folder
}

fn WorkFolder.path_of(self, file: FileId) -> Path { contents.inside(@top, @request.path_of(file)) }

// One file that's out of reach can't be delivered, but that's no reason to give up on the rest.
fn WorkFolder.stat(self, file: FileId) -> io.Stat? {
  contents.stat_of(@path_of(file)) catch e {
    if e.reason is not :denied | :invalid { fail e }
    Log.line("salvage: {e}")
    none
  }
}

// Returns none if Linux can't tell, as on a network disk.
fn WorkFolder.is_open(self, file: FileId) -> Bool? {
  io.is_open_for_writing(@path_of(file)) catch e {
    match e.reason {
      :not_folder => false
      :denied | :invalid => none
      else => fail e
    }
  }
}

fn WorkFolder.remember(edit self, file: FileId, stat: io.Stat?) {
  if stat is some(present) {
    @known[file] = present
    @by_inode[present.inode] = file
  } else {
    @known.swap_remove(file)
  }
}

pub fn WorkFolder.is_regular_file(self, file: FileId) -> Bool { @known.get(file)?.kind == :file }

// Reports the originals of earlier runs' sets that were cleared away before this one.
pub fn WorkFolder.report_cleared(self, edit progress: Progress) {
  for file in @request.files() {
    if progress.state_of(file) is :inherited and not @is_regular_file(file) {
      progress.observe(file, :removed, Clock.monotonic())
    }
  }
}

// Passes on events until none has come for the time `quiet`.
pub fn WorkFolder.hear(edit self, edit progress: Progress, quiet: Duration) {
  if @watch is none {
    @watch = file_watch.watch_tree(@top, []) catch io.Error { reason: :missing | :not_folder, .. } {
      return
    }

    @recover(edit progress)
  }

  changes = @collect(quiet)
  for at in 0..changes.size { @handle(Event.new(changes, at), edit progress) }
}

fn WorkFolder.collect(edit self, quiet: Duration) -> List<unix.Change> {
  var changes = List<unix.Change>()
  deadline = Clock.monotonic() + quiet * 4  // A busy exporter may never be quiet.
  while edit @watch is some(watch) {
    batch = tasks.limit_waits(quiet, () => watch.next()) else break
    changes.extend(batch)
    if batch.any(change => change.kind is :watch_ended) { @watch = none }
    if Clock.monotonic() >= deadline { break }
  }

  changes
}

fn WorkFolder.handle(edit self, event: Event, edit progress: Progress) {
  change = event.change()
  if change.kind is :events_lost | :watch_ended { return @recover(edit progress) }

  path = system.decode_file_name(change.name)
  if change.is_folder {
    // One event stands for everything below a folder that has gone.
    if change.kind is :removed | :moved_away {
      for file in @request.files_below(path) { @compare(file, edit progress) }
    }

    return
  }

  file = @request.file_at(path) else return

  // The watch makes up events for what it finds in a new folder, and their order means nothing.
  if change.was_listed { return @compare(file, edit progress) }
  if @handle_dating(file, event, edit progress) { return }

  now = Clock.monotonic()
  if change.kind is :created | :written | :closed_after_write | :moved_here { @changed_at = now }
  if change.kind is :created | :closed_after_write | :moved_here { @remember(file, @stat(file)) }
  match change.kind {
    :created => {
      is_special = @known.has(file) and not @is_regular_file(file)
      progress.observe(file, if is_special { :found } else { :written }, now)
    }
    :written => progress.observe(file, :written, now)
    :closed_after_write => progress.observe(file, :closed, now)
    :moved_here => progress.observe(file, :renamed_in, now)
    :removed | :moved_away | :metadata_changed => @compare(file, edit progress)
    :events_lost | :watch_ended | :unreadable => {}
  }
}

// Reports the file if it's gone, or has changed since it was last closed.
fn WorkFolder.compare(edit self, file: FileId, edit progress: Progress) {
  @compare_stat(file, @stat(file), edit progress)
}

fn WorkFolder.compare_stat(edit self, file: FileId, stat: io.Stat?, edit progress: Progress) {
  is_changed = stat != @known.get(file)
  if is_changed { @changed_at = Clock.monotonic() }
  if stat is none {
    progress.observe(file, :removed, Clock.monotonic())
  } else if is_changed and progress.state_of(file) is not :open(_) {
    progress.observe(file, :found, Clock.monotonic())
  }

  @remember(file, stat)
}

fn WorkFolder.recover(edit self, edit progress: Progress) {
  progress.forget_order(Clock.monotonic())
  @clues = DateClues.new()
  @compare_all(edit progress)
}

pub fn WorkFolder.compare_all(edit self, edit progress: Progress) {
  for file in @request.files() { @compare(file, edit progress) }
}

// Notices writes that make no event, as those through a mapping don't.
pub fn WorkFolder.compare_open(edit self, edit progress: Progress) {
  for file in progress.open_files() { @compare(file, edit progress) }
}

// Reports any file of the set that has changed or is open, without relying on events.
pub fn WorkFolder.verify(edit self, photo: Size, edit progress: Progress) {
  for file in @request.files_of(photo) {
    var stat = @stat(file)
    if @is_redated(file, stat) {
      // Only its events can tell a date from a rewrite of the same size.
      @hear(edit progress, short_quiet)
      stat = @stat(file)
    }

    @compare_stat(file, stat, edit progress)
    if @is_open(file) == true { @report_held(file, [], edit progress) }
  }
}

// Takes the files that the exporter's processes have open for writing, and which of them are
// mapped.
pub fn WorkFolder.see_writers(
  edit self,
  writers: Map<Inode, List<Pid>>,
  edit progress: Progress,
  mapped: Set<Inode> = Set(),
) {
  var held = Set<FileId>()
  for inode, pids in writers {
    if @by_inode.get(inode) is some(file) and @is_open(file) != false {
      @report_held(file, pids, edit progress)
      if mapped.has(inode) { @clues.see_mapped(file) }
      held.add(file)
    }
  }

  @clues.end_look()

  // No close ever comes for a file that was made by a hard link, or whose close was lost.
  for file in progress.open_files() {
    if held.has(file) or @is_open(file) != false { continue }
    if @clues.is_reopened(file) {
      @see_reopened_closed(file, edit progress)
    } else {
      @report_found_closed(file, edit progress)
    }
  }
}

fn WorkFolder.report_held(edit self, file: FileId, pids: [Pid], edit progress: Progress) {
  now = Clock.monotonic()
  @clues.see_held(file, pids, progress.state_of(file).last_close(now))
  progress.observe(file, :held(copy pids), now)
}

fn WorkFolder.report_found_closed(edit self, file: FileId, edit progress: Progress) {
  stat = @stat(file)
  @remember(file, stat)
  progress.observe(file, if stat is none { :removed } else { :found }, Clock.monotonic())
}
