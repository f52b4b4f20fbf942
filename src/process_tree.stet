// Follows the exporter's processes from look to look: who started whom, and when each came and
// went.
import ./file_state { Pid }

// Looks are numbered from 1.
pub type LookNumber = Int

// The look that first saw a process tells it from any other that has had its pid.
pub data Birth { pid: Pid, look: LookNumber }

// A process and whatever started it, from the top down. It leaves out the exporter, whose own is
// empty. It's kept as it was first seen, since Linux gives an orphan a new parent.
pub type Lineage = List<Birth>

pub data Process { lineage: Lineage, missed_at: LookNumber? = none }

pub data End {
  missed_at: LookNumber,
  // Of the processes that the same look saw first, those that seem to have been started later.
  successors: List<Birth>,
}

pub type ProcessTree {
  pub readonly look: LookNumber = 0,
  // Those that are running, and those whose writes may still be heard.
  pub readonly processes: Map<Pid, Process> = Map(),

  // These are all as of the latest look.
  parents: Map<Pid, Pid> = Map(),
  places: Map<Pid, Int> = Map(),  // how many children each process seems to keep going at once
  ended: List<Lineage> = [],
  replacements: List<Lineage> = [],
}

pub fn ProcessTree.new() -> ProcessTree { ProcessTree {} }

// Whether the process is `top`, or was started by it, directly or not.
pub fn is_within(process: Lineage, top: Lineage) -> Bool { process.first_items(top.size) == top }

fn are_siblings(one: Lineage, other: Lineage) -> Bool {
  one.size == other.size > 0 and is_within(one, other[..other.size - 1])
}

pub fn Process.had_gone_by(self, look: LookNumber) -> Bool {
  @missed_at is some(missed_at) and missed_at <= look
}

// Whether a process that went missing then could have made a write that was heard since the
// previous look. Its last writes may be heard only after the look that missed it.
pub fn may_still_be_heard(missed_at: LookNumber?, now: LookNumber) -> Bool {
  (missed_at else now) >= now - 1
}

// Takes the fields of a Look.
pub fn ProcessTree.see(edit self, running: [Pid], parents: Map<Pid, Pid>) {
  @look += 1
  started = @add_running(running, parents)
  @replacements = @replacements_among(started, running, parents)
  @ended = @end_others(running)
  @places = @count_places(parents)
  @parents = parents
}

// Returns the processes that are new.
fn ProcessTree.add_running(edit self, running: [Pid], parents: Map<Pid, Pid>) -> List<Pid> {
  var started = List<Pid>()
  for pid in running {
    if edit @processes.get(pid) is some(known) {
      known.missed_at = none  // /proc can leave a process out for a moment.
      continue
    }

    var lineage = List<Birth>()
    if parents.get(pid) is some(parent) {
      // Orphans all count as the children of one helper, which has been under way from the start.
      lineage = @processes.get(parent)?.lineage else [Birth { pid: parent, look: 0 }]
      lineage.push(Birth { pid, look: @look })
    }

    @processes[pid] = Process { lineage }
    started.push(pid)
  }

  started
}

// Returns the processes that have just gone.
fn ProcessTree.end_others(edit self, running: [Pid]) -> List<Lineage> {
  look = @look
  still_running = Set.of(running)
  var ended = List<Lineage>()
  for pid, edit process in @processes {
    if process.missed_at is none and not still_running.has(pid) {
      process.missed_at = look
      ended.push(process.lineage)
    }
  }

  @processes.retain((_, process) => may_still_be_heard(process.missed_at, look))
  ended
}

fn count_by_parent(pids: [Pid], parents: Map<Pid, Pid>) -> Map<Pid, Int> {
  var counts = Map<Pid, Int>()
  for parent in pids.filter_map(pid => parents.get(pid)) { counts.increment(parent) }
  counts
}

// A helper's replacement usually starts before the next look, but so might one that began just
// before its death, in the place of another. So new processes count as replacements only if their
// parent has no place left empty.
fn ProcessTree.replacements_among(
  self,
  started: [Pid],
  running: [Pid],
  parents: Map<Pid, Pid>,
) -> List<Lineage> {
  living = count_by_parent(running, parents)
  started.filter_map(pid => {
    parent = try parents.get(pid)
    if living[parent] >= (@places.get(parent) else 0) { @processes[pid].lineage } else { none }
  })
}

// A look may fall between one helper's end and the next one's start, so a place that has just been
// left still counts.
fn ProcessTree.count_places(self, parents: Map<Pid, Pid>) -> Map<Pid, Int> {
  var places = count_by_parent(parents.keys(), parents)
  gone = @parents.keys().filter(pid => not parents.has(pid))
  for parent, vacated in count_by_parent(gone, @parents) {
    taken = places.get(parent) else 0
    places[parent] = @places[parent].clamp(taken, taken + vacated)
  }

  places
}

// Returns none unless the latest look was the first to miss the process. Its successors are the
// replacements for it, or for something that started it and ended with it.
pub fn ProcessTree.end_of(self, process: Lineage) -> End? {
  if not @ended.has(process) { return none }
  jobs = @ended.filter(job => is_within(process, job))
  successors = @replacements.filter(each => jobs.any(job => are_siblings(each, job)))
  End { missed_at: @look, successors: successors.filter_map(each => each.last()) }
}
