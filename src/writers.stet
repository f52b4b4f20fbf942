// Counts the exporter's writes, and tells one writer from several.
//
// A lone writer's next write shows that it outlived its last close. With several it doesn't, since
// one may write a little after another has died.
import ./file_state { Pid, Sighting }
import ./request { FileId }

pub type Writers {
  // How many writes were heard of while the exporter was running.
  pub readonly writes: Int = 0,
  // The file that was written last, until it's closed.
  writing: FileId? = none,
  // How many writes had been heard when two files were first being written at once.
  pub readonly first_overlap: Int? = none,
  pub readonly most_processes: Size = 0,
  // The first file that each running process was seen to hold, and those seen with another too.
  first_held: Map<Pid, FileId> = Map(),
  pub readonly workers: Set<Pid> = Set(),
}
  claim 0 <= (@first_overlap else 0) <= @writes

pub fn Writers.new() -> Writers { Writers {} }

pub fn Writers.observe(edit self, file: FileId, sighting: Sighting) {
  if sighting.is_write() and @writing is some(other) and other != file {
    @first_overlap = @first_overlap else @writes
  }

  match sighting {
    :written => @writing = file
    :closed | :renamed_in | :removed | :found | :differs => if @writing == file { @writing = none }
    :held(pids) => for pid in pids {
      if @first_held.get_or_insert(pid, file) != file { @workers.add(pid) }
    }
    :dated | :released(_, _) => {}
  }
}

pub fn Writers.count_write(edit self) { @writes += 1 }

pub fn Writers.see_running(edit self, running: [Pid]) {
  @most_processes = max(@most_processes, running.size)
  @first_held.retain((pid, _) => running.has(pid))
  @workers.retain(pid => running.has(pid))
}

// Whether looks have seen the exporter, and never a helper.
pub fn Writers.is_one_process(self) -> Bool { @most_processes == 1 }

// Whether nothing can have been written after a crash closed a file. That's so of one process,
// however many threads it has, and of helpers that take turns.
pub fn Writers.is_one_writer(self) -> Bool { @is_one_process() or @first_overlap is none }

// How many of the writes were made by one writer at a time, as far as can be told. If no look ever
// saw the exporter, an overlap may have been the start of its workers.
pub fn Writers.writes_in_turn(self) -> Int {
  if @is_one_writer() { return @writes }
  if @most_processes == 0 and @first_overlap is some(writes) { writes } else { 0 }
}
