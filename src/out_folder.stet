// The output folder. Each set is a folder of its own, which is filled in checking/, synced, and
// then renamed into delivered/. So it appears whole or not at all, and it leaves or is replaced in
// the same way.
import file_changes
import file_details
import io
import ./contents { inside }
import ./lists { Lists, as_lines }
import ./request { Request }

pub type OutFolder { top: Path, lock: io.Lock? }

pub type Unavailable = in_use | not_ours

pub Unavailable is Shown {
  fn text(self) -> LogLine {
    match self {
      :in_use => "another salvage is using the output folder"
      :not_ours => "the output folder has to be empty, or from a run with the same --file patterns"
    }
  }
}

// Things in the folder get replaced and removed, so it refuses one that has anyone else's files.
pub fn OutFolder.open(top: Path, patterns: [Text]) -> OutFolder {
  io.make_folders(top)
  lock = io.lock("{top}/", 0s) catch io.Error { reason: :busy, .. } { fail Unavailable.in_use }
  file_changes.claim_folder(
    top,
    ".salvage",
    patterns.sorted().join("\n"),
  ) catch io.Error { reason: :not_empty, .. } {
    fail Unavailable.not_ours
  }

  io.remove_tree("{top}/checking")  // A run that was killed may have left copies.
  for name in ["checking", "delivered", "withdrawn"] { io.make_folders("{top}/{name}") }
  OutFolder { top, lock }
}

// Returns another handle on the folder, which relies on this one to keep it locked.
pub fn OutFolder.share(self) -> OutFolder { OutFolder { top: @top, lock: none } }

// This file outlasts a run only if that's killed or the power fails.
fn OutFolder.running(self) -> Path { "{@top}/.running" }

pub fn OutFolder.is_marked_running(self) -> Bool { io.exists(@running()) }

// Keeps the folder marked as running until `work` ends, even if that's by failing.
pub fn OutFolder.while_running<E>(self, work: fn() fails E) {
  _ = io.open_to_write(@running())
  work() catch e {
    @mark_ended()
    fail e
  }

  @mark_ended()
}

// A mark that can't be removed only makes the next run compare more sets.
fn OutFolder.mark_ended(self) {
  io.remove(@running()) catch e { Log.line("salvage: {e}") }
}

fn OutFolder.checking(self, photo: Str) -> Path { "{@top}/checking/{photo}" }
fn OutFolder.delivered(self, photo: Str) -> Path { "{@top}/delivered/{photo}" }
fn OutFolder.withdrawn(self, photo: Str) -> Path { "{@top}/withdrawn/{photo}" }
fn OutFolder.unfinished(self, photo: Str) -> Path { "{@top}/unfinished/{photo}" }

// Where the version of the set that was last delivered is now.
fn OutFolder.previous(self, photo: Str) -> Path {
  if io.exists(@delivered(photo)) { @delivered(photo) } else { @withdrawn(photo) }
}

pub fn OutFolder.copy_path(self, photo: Str, path: Str) -> Path { inside(@checking(photo), path) }

// Whether an earlier run delivered the set, and it still has all its files.
pub fn OutFolder.has_delivered(self, photo: Str, paths: [Text]) -> Bool {
  paths.all(path => contents.stat_of(inside(@delivered(photo), path))?.kind == :file)
}

// Returns the whole sets in delivered/, and passes over whatever else someone has put there.
pub fn OutFolder.delivered_sets(self, request: Request) -> List<Text> {
  io.list_names("{@top}/delivered").filter(name => {
    paths = request.paths_for(name)
    @has_delivered(name, paths) catch io.Error { reason: :denied | :invalid, .. } { false }
  })
}

// Whether a delivered file's original has been changed since the copy last was, and differs from
// it. This goes by the time of the last change, which a program can't put back.
pub fn OutFolder.is_outdated(self, photo: Str, path: Str, work: Path) -> Bool {
  original = inside(work, path)
  delivered = inside(@delivered(photo), path)
  {
    theirs = file_details.metadata(original, false) else return false
    ours = file_details.metadata(delivered, false) else return false
    is_newer = theirs.kind is :file and ours.kind is :file and theirs.changed >= ours.changed
    is_newer and not contents.are_same(original, delivered)
  } catch io.Error { reason: :denied | :invalid | :missing | :not_folder, .. } {
    false
  }
}

// Whether a delivered file still has its original's size and time, as it did when it was copied.
pub fn OutFolder.has_stats_of_original(self, photo: Str, path: Str, work: Path) -> Bool {
  theirs = contents.stat_of(inside(work, path)) else return false
  ours = contents.stat_of(inside(@delivered(photo), path)) else return false
  ours.size == theirs.size and ours.modified == theirs.modified
}

// Whether a file of the set's previous version has the same bytes as its original.
pub fn OutFolder.has_same_original(self, photo: Str, path: Str, work: Path) -> Bool {
  contents.are_same(inside(work, path), inside(@previous(photo), path))
}

// Copies a set for its check. A link wouldn't do, since the exporter may rewrite a file in place.
pub fn OutFolder.copy_in(self, photo: Str, paths: [Text], work: Path) {
  @discard_copy(photo)
  io.make_folders(@checking(photo), durable: false)
  for path in paths {
    if path.cut_last('/') is (folder, some(_)) {
      io.make_folders(@copy_path(photo, folder), durable: false)
    }

    file_details.copy_new(inside(work, path), @copy_path(photo, path), durable: false)
  }

  io.sync_tree(@checking(photo))
}

pub fn OutFolder.copy_stats(self, photo: Str, paths: [Text]) -> List<io.Stat?> {
  paths.map(path => contents.stat_of(@copy_path(photo, path)))
}

// Whether the copy has the same bytes as the set has in the work folder.
pub fn OutFolder.is_true_copy(self, photo: Str, paths: [Text], work: Path) -> Bool {
  paths.all(path => contents.are_same(@copy_path(photo, path), inside(work, path)))
}

// Whether these files of the copy have the same bytes as in the set's previous version.
pub fn OutFolder.is_copy_of_previous(self, photo: Str, paths: [Text]) -> Bool {
  paths.all(path => contents.are_same(@copy_path(photo, path), inside(@previous(photo), path)))
}

// Removes whatever a check has left beside the copy's files.
pub fn OutFolder.remove_strays(self, photo: Str, paths: [Text]) {
  for entry in io.walk(@checking(photo), folder => has_any_below(folder, paths)) {
    is_folder_of_set = entry.stat.kind is :folder and has_any_below(entry.name, paths)
    if not is_folder_of_set and not paths.has(entry.name) { io.remove_tree(entry.path) }
  }
}

fn has_any_below(folder: Str, paths: [Text]) -> Bool {
  paths.any(path => path.starts_with("{folder}/"))
}

pub fn OutFolder.discard_copy(self, photo: Str) { io.remove_tree(@checking(photo), durable: false) }

// A version that it `replaces` is left in the copy's place, or in withdrawn/ if the disk can't
// swap.
pub fn OutFolder.publish(self, photo: Str, replaces: Bool = false) {
  // The old version leaves ahead of the new one only if the disk has said that it can't swap.
  claim before OutFolder.withdraw(_, _) { io.swap returned false }

  // Only whole folders are moved, so two versions' files can't meet in one.
  claim never uses files except [files.read, io.swap, io.rename_new, OutFolder.withdraw]

  if replaces and io.exists(@delivered(photo)) {
    if io.swap(@checking(photo), @delivered(photo)) { return }
    @withdraw(photo)
  }

  io.rename_new(@checking(photo), @delivered(photo))
}

// The set is kept until a new version is delivered, as it may be the only good one there is.
pub fn OutFolder.withdraw(self, photo: Str) {
  if not io.exists(@delivered(photo)) { return }
  @discard_withdrawn(photo)
  io.rename_new(@delivered(photo), @withdrawn(photo))
}

pub fn OutFolder.discard_withdrawn(self, photo: Str) {
  io.remove_tree(@withdrawn(photo), durable: false)
}

// Moves one of the set's files out of the work folder, over any older copy.
pub fn OutFolder.take_unfinished(self, photo: Str, path: Str, work: Path) {
  from = inside(work, path)
  to = inside(@unfinished(photo), path)
  if path.cut_last('/') is (folder, some(_)) {
    io.make_folders(inside(@unfinished(photo), folder))
  } else {
    io.make_folders(@unfinished(photo))
  }

  // A rename does nothing to two names of one file, as when the exporter has linked it in again.
  if contents.is_one_file(from, to) { return io.remove(from) }

  // A rename comes first, since `move` refuses a symbolic link that leads out of the folder.
  io.rename(from, to) catch io.Error { reason: :cross_device, .. } {
    file_details.move(from, to) catch file_details.NotRemoved(e) { fail e.cause }
  }
}

pub fn OutFolder.discard_unfinished(self, photo: Str) {
  io.remove_tree(@unfinished(photo), durable: false)
}

// Returns the file's full path, since the exporter may change its folder.
pub fn OutFolder.save_attempt(self, photos: [Text]) -> Text {
  path: Path = "{@top}/attempt.txt"
  io.save(path, as_lines(photos), durable: false)
  io.real_path(path)
}

// Replaces all of the lists at once, so that those of two runs are never mixed.
pub fn OutFolder.save_lists(self, lists: Lists) {
  draft: Path = "{@top}/.lists"
  current: Path = "{@top}/lists"
  io.remove_tree(draft)
  io.make_folders(draft)
  for (name, text) in lists.files() { io.save("{draft}/{name}", text) }

  if io.exists(current) and io.swap(draft, current) {
    io.remove_tree(draft)
  } else {
    io.remove_tree(current)
    io.rename_new(draft, current)
  }
}
