// Reads from /proc which processes are running, and what they have open or mapped for writing.
//
// A process can vanish between any two reads, and one that has changed its user hides its files.
// Both cases read as empty.
import io
import ./file_state { Pid }

pub type Inode = Int

pub data Survey {
  running: List<Pid> = [],         // A parent comes before its children.
  parents: Map<Pid, Pid> = Map(),  // This has the dead too, until their parents wait for them.
  // Inodes from every disk are mixed here, so a match is only a hint.
  writers: Map<Inode, List<Pid>> = Map(),
  mapped: Set<Inode> = Set(),  // those that are written through a mapping
}

data Status { parent: Pid, is_exiting: Bool }

// PF_EXITING. Linux sets it on a thread before it closes any of the thread's files.
const exiting_flag = 0x4

// O_WRONLY and O_RDWR.
const write_flags = 0x3

fn read_or_empty(path: Path) -> List<u8> {
  io.read(path) catch io.Error { reason: :missing | :denied | :other, .. } { [] }
}

fn numbers_in(folder: Path) -> List<Int> {
  names = io.list_names(folder) catch io.Error { reason: :missing | :denied | :other, .. } { [] }
  names.filter_map(name => name.to_int())
}

// Parses "PID (NAME) STATE PARENT GROUP SESSION TTY FOREGROUND FLAGS …". NAME may hold anything.
fn parse_status(stat: [u8]) -> Status? {
  (_, rest) = stat.cut_last(')')
  [_, parent, _, _, _, _, flags, ..] = (try rest).words().list() else return none
  Status { parent: try parent.to_int(), is_exiting: ((try flags.to_int()) & exiting_flag) != 0 }
}

fn status_of(pid: Pid, thread: Pid) -> Status? {
  parse_status(read_or_empty("/proc/{pid}/task/{thread}/stat"))
}

fn field_of(info: [u8], name: Str, radix: u8) -> Int? {
  value = try info.split('\n').filter_map(line => line.strip_prefix(name)).first()
  Int.of(try value.trim().parse_digits(radix))
}

// Parses a descriptor's entry in fdinfo. Returns none unless it's open for writing.
fn parse_written_inode(info: [u8]) -> Inode? {
  if ((try field_of(info, "flags:", 8)) & write_flags) == 0 { return none }
  field_of(info, "ino:", 10)
}

// Parses a line of maps, "ADDRESSES ACCESS OFFSET DEVICE INODE PATH". Returns none unless the
// mapping is writable and shared, as nothing else can change its file.
fn parse_mapped_inode(line: [u8]) -> Inode? {
  [_, 'w', _, 's', ..] = try line.cut(' ').1 else return none
  (try line.words().get(4)).to_int()
}

// Fails unless this Linux lists a process's children, as all of the usual ones do.
pub fn check_support(own_pid: Pid) { _ = io.read("/proc/{own_pid}/task/{own_pid}/children") }

pub fn parent_of(pid: Pid) -> Pid? { status_of(pid, pid)?.parent }

pub fn is_running(pid: Pid) -> Bool { live_thread(pid, numbers_in("/proc/{pid}/task")) is not none }

fn children_of(pid: Pid, threads: [Pid]) -> List<Pid> {
  threads.flat_map(thread => {
    read_or_empty("/proc/{pid}/task/{thread}/children").words().filter_map(word => word.to_int())
  })
}

// Looks at all the descendants of `top`, but not at `top` itself.
pub fn survey_below(top: Pid) -> Survey {
  var survey = Survey {}
  survey.add_descendants([top])

  // That takes time, and a process that it found dead may have died after its siblings were listed.
  // One that was started in between mustn't seem to have come later.
  survey.add_descendants(Set.of(survey.parents.values()).keys())
  survey
}

// Adds those that it doesn't have yet.
fn Survey.add_descendants(edit self, tops: [Pid]) {
  var waiting = tops.flat_map(top => {
    children_of(top, numbers_in("/proc/{top}/task")).map(child => (child, top))
  })

  while waiting.pop() is some((pid, parent)) {
    if @parents.has(pid) { continue }  // An orphan may show up under both of its parents.
    @parents[pid] = parent
    threads = numbers_in("/proc/{pid}/task")
    waiting.append(children_of(pid, threads).map(child => (child, pid)))

    // The first thread may have exited and left the others to work.
    thread = live_thread(pid, threads) else continue
    @running.push(pid)
    opened = opened_by(pid, thread)
    mapped = mapped_by(pid, thread)
    @mapped.extend(mapped)
    for inode in opened + mapped { @writers.get_or_insert(inode, []).push_unique(pid) }
  }
}

fn opened_by(pid: Pid, thread: Pid) -> List<Inode> {
  numbers_in("/proc/{pid}/task/{thread}/fdinfo").filter_map(descriptor => {
    parse_written_inode(read_or_empty("/proc/{pid}/task/{thread}/fdinfo/{descriptor}"))
  })
}

// A mapping keeps its file open after the descriptor has been closed.
fn mapped_by(pid: Pid, thread: Pid) -> List<Inode> {
  maps = read_or_empty("/proc/{pid}/task/{thread}/maps")
  maps.split('\n').filter_map(line => parse_mapped_inode(line))
}

fn live_thread(pid: Pid, threads: [Pid]) -> Pid? {
  for thread in threads {
    if status_of(pid, thread) is some(status) and not status.is_exiting { return thread }
  }

  none
}
