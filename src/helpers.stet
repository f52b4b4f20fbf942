// Makes the last file of each helper that has ended wait until the export is seen to carry on. A
// partly rewritten set waits in the same way, whether or not its helper has ended.
//
// Events don't say who wrote a file. So a write shows that the export carried on only if it would
// whoever made it, of all the processes that could have.
import ./file_state { FileState, Pid, Sighting }
import ./photo { Photo }
import ./process_tree {
  Birth, End, Lineage, LookNumber, Process, ProcessTree, is_within, may_still_be_heard,
}
import ./request { FileId }

// A file that a process was seen to have open, and that it isn't known to have moved on from.
data Hold { file: FileId, holder: Lineage, seen_at: LookNumber, end: End? = none }

// The numbers of a file's first and last writes since the previous look.
data Span { first: Int, last: Int }

// A file's latest write. `is_seen` says that the holders had it open at about that time.
data Write { number: Int, holders: List<Lineage>, is_seen: Bool }

pub type Helpers {
  // The files that mustn't count as finished yet.
  pub readonly waiting: Set<FileId> = Set(),

  tree: ProcessTree = ProcessTree.new(),
  holds: List<Hold> = [],

  // What has been reported since the previous look.
  held: List<(Pid, FileId)> = [],
  written: Map<FileId, Span> = Map(),
}

pub fn Helpers.new() -> Helpers { Helpers {} }

pub fn Helpers.observe(edit self, file: FileId, sighting: Sighting) {
  match sighting {
    :held(pids) => for pid in pids { @held.push((pid, file)) }
    :released(close, pids) => @forget(file, pids.filter(pid => not close.holders.has(pid)))
    else => {}  // No other sighting says who had the file.
  }
}

// These processes had the file open, but didn't write it, so it needn't wait for them.
fn Helpers.forget(edit self, file: FileId, pids: [Pid]) {
  @holds.retain(hold => {
    not (hold.file == file and hold.holder.last() is some(birth) and pids.has(birth.pid))
  })
}

// `number` counts this write and all those before it.
pub fn Helpers.see_write(edit self, file: FileId, number: Int) {
  @written.get_or_insert(file, Span { first: number, last: number }).last = number
}

// Takes a look's processes, once the files that they hold have been reported.
pub fn Helpers.see_running(
  edit self,
  running: [Pid],
  parents: Map<Pid, Pid>,
  photos: [Photo],
  is_one_writer: Bool,
) {
  @tree.see(running, parents)
  moved_on = @add_holds()
  @end_holds(photos)

  writes = @writes()
  @holds = @holds.filter(hold => {
    state = state_of(hold.file, photos)
    is_in_rewrite = photos[hold.file.photo].is_half_rewritten()
    if state is :unwritten or state is :finished and not is_in_rewrite { return false }
    if hold.seen_at < @tree.look and moved_on.has(hold.holder) { return false }
    not @has_carried_on(hold, state, is_in_rewrite, writes, is_one_writer)
  })

  @waiting = Set.of(@holds.filter(hold => hold.end is not none).map(hold => hold.file))
  @held = []
  @written = Map()
}

// Whether a process was seen at the set, and the export isn't known to have carried on from there.
pub fn Helpers.is_busy_with(self, photo: Size) -> Bool {
  @holds.any(hold => hold.file.photo == photo)
}

// Returns the sets that these processes, or any that they started, may still be busy with.
pub fn Helpers.photos_in_hands_of(self, pids: [Pid]) -> List<Size> {
  @holds.filter(hold => hold.holder.any(birth => pids.has(birth.pid))).map(hold => hold.file.photo)
}

fn state_of(file: FileId, photos: [Photo]) -> FileState { photos[file.photo].files[file.part] }

// Returns the processes that hold a file that they didn't before.
fn Helpers.add_holds(edit self) -> List<Lineage> {
  var moved_on = List<Lineage>()
  for (pid, file) in @held {
    // One that was first seen after the exporter's death isn't in the tree.
    holder = @tree.processes.get(pid)?.lineage else continue
    if @holds.find_where(hold => hold.file == file and hold.holder == holder) is some(index) {
      @holds[index].seen_at = @tree.look
    } else {
      @holds.push(Hold { file, holder, seen_at: @tree.look })
      moved_on.push(holder)
    }
  }

  moved_on
}

fn Helpers.end_holds(edit self, photos: [Photo]) {
  for index in 0..@holds.size {
    hold = @holds[index]
    if hold.end is none and @tree.end_of(hold.holder) is some(end) {
      state = state_of(hold.file, photos)
      successors = end.successors.filter(birth => not @wrote_before_close(birth, state))
      @holds[index].end = End { ..end, successors }
    }
  }
}

// Whether a new process, or one that it started, was already writing when a file was closed.
fn Helpers.wrote_before_close(self, newcomer: Birth, state: FileState) -> Bool {
  :closed(close) = state else return false
  @holds.any(hold => {
    hold.holder.has(newcomer)
      and @written.get(hold.file) is some(span)
      and not close.is_followed(span.first)
  })
}

fn Helpers.writes(self) -> List<Write> {
  recent = @holds.filter(hold => may_still_be_heard(hold.end?.missed_at, @tree.look))
  by_file = recent.group_by(hold => hold.file)
  @written.map((file, span) => {
    holds = by_file.get(file) else []
    Write {
      number: span.last,
      holders: holds.map(hold => hold.holder),
      is_seen: holds.any(hold => hold.seen_at >= @tree.look - 1),
    }
  })
}

// Whether one of the writes shows that the export went on after the hold.
fn Helpers.has_carried_on(
  self,
  hold: Hold,
  state: FileState,
  is_in_rewrite: Bool,
  writes: [Write],
  is_one_writer: Bool,
) -> Bool {
  is_long_gone = not may_still_be_heard(hold.end?.missed_at, @tree.look)

  // A parallel export may also have had a helper under way that came and went between two looks.
  is_all_known = is_one_writer or is_long_gone

  // A holder that's still running has outlived its close, whichever of its children wrote.
  minds_children = hold.end is not none or is_in_rewrite
  is_alone = is_all_known and not @tree.processes.any((_, process) => {
    hold.is_beside(process) or minds_children and @is_child_at_other_work(hold, process)
  })

  writes.any(write => {
    if not write.holders.all(writer => hold.is_vouched_for_by(writer)) { return false }
    is_after_close =
      state is :finished or state is :closed(close) and close.is_followed(write.number)
    if write.is_seen { is_after_close or is_long_gone } else { is_after_close and is_alone }
  })
}

// Whether the process comes of a child that was under way when the holder was last seen with the
// file, and didn't share the file. It may write after the holder's death, and be gone by the next
// look.
fn Helpers.is_child_at_other_work(self, hold: Hold, process: Process) -> Bool {
  child = process.lineage.get(hold.holder.size) else return false
  is_within(process.lineage, hold.holder)
    and child.look <= hold.seen_at
    and not process.had_gone_by(hold.seen_at)
    and not @holds.any(other => {
      other.file == hold.file and other.holder == process.lineage and other.seen_at == hold.seen_at
    })
}

// Whether the writer is the holder, or started it, or comes of a helper that one of those started
// after the holder had ended.
fn Hold.is_vouched_for_by(self, writer: Lineage) -> Bool {
  branch = writer.first_where(birth => not @holder.has(birth)) else return true
  @end is some(end) and (branch.look > end.missed_at or end.successors.has(branch))
}

// Whether the process is another helper that was under way, or was started by one. The holder's own
// children count here only if they're seen to outlive it.
fn Hold.is_beside(self, process: Process) -> Bool {
  if is_within(process.lineage, @holder) {
    return @end is some(end) and not process.had_gone_by(end.missed_at)
  }

  came_before = @holder.last() is some(birth) and process.had_gone_by(birth.look)
  not came_before and not @is_vouched_for_by(process.lineage)
}
