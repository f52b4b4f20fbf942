// What's known about one requested file, and when to believe that it's finished.
//
// A close proves nothing by itself. When a process dies, Linux closes its files and reports that
// like any other close, before it reports the death. So a close counts only once there's evidence
// that the exporter outlived it.

pub type Pid = Int

pub type FileState =
  | unwritten                 // It's absent, or was there before this run and doesn't count.
  | inherited                 // An earlier run delivered it, and this one hasn't touched it.
  | open(holders: List<Pid>)  // The holders are the processes that were last seen writing it.
  | closed(Close)             // It's closed, but perhaps by a crash.
  | finished

pub data Close {
  at: MonotonicTime,
  holders: List<Pid>,
  // How many writes to requested files came before it, or none if its place among them isn't known.
  writes_before: Int?,
}

// The place of a close that was believed, for a file that has only had its date set since.
const before_any_write = -1

// Something that was seen of a file.
pub type Sighting =
  | written
  | closed
  | renamed_in
  | removed
  | held(by: List<Pid>)  // It's open for writing now.
  | found                // It has changed, at some time up to now, and may well be closed.
  | dated                // Its date has been set, with no sign that its bytes have changed.
  // Those who were seen with it have closed it without a write, so its earlier close stands.
  | released(Close, by: List<Pid>)
  | differs  // It's inherited, but its original isn't what was delivered.

pub fn Sighting.is_write(self) -> Bool { self is :written | :renamed_in }

// One look at the exporter's processes.
pub data Look {
  at: MonotonicTime,
  running: List<Pid>,  // A parent comes before its children.
  // This also has the processes that have died, until their parents wait for them. The exporter
  // itself has no parent here, and an orphan has one that isn't in `running`.
  parents: Map<Pid, Pid> = Map(),
}

// How the exporter ended.
pub type Ending =
  | succeeded
  // It exited with 0, but processes that it left behind had to be killed.
  | left_processes(last_seen: MonotonicTime)
  | crashed

pub fn FileState.after(self, sighting: Sighting, now: MonotonicTime, writes: Int) -> FileState {
  claim result is :unwritten | :open(_) | :closed(_)
  claim if sighting is :written | :held(_) { result is :open(_) }
  claim if result is :closed(close) { close.at == now }

  // A date neither adds to what speaks for a close, nor takes from it.
  claim if sighting is :dated and self is :closed(close) {
    result == :closed(Close { ..close, at: now })
  }

  claim if sighting is :dated and self is :unwritten | :open(_) { result == self }

  holders: List<Pid> = match self {
    :open(holders) => holders
    :closed(close) => close.holders
    :unwritten | :inherited | :finished => []
  }

  match sighting {
    :written => :open(if self is :open(_) { holders } else { [] })
    :held(by) => :open(by)
    :closed | :renamed_in => :closed(Close { at: now, holders, writes_before: writes })
    :found => :closed(Close { at: now, holders, writes_before: none })
    :dated => if @last_close(now) is some(close) { :closed(close) } else { copy self }
    :released(close, _) => :closed(Close { ..close, at: now })
    :removed | :differs => :unwritten
  }
}

// Returns what speaks for the file's bytes, as a close that has to settle again from `now`.
pub fn FileState.last_close(self, now: MonotonicTime) -> Close? {
  match self {
    :closed(close) => Close { ..close, at: now }
    :finished | :inherited => Close { at: now, holders: [], writes_before: before_any_write }
    :unwritten | :open(_) => none
  }
}

// Whether nothing has been written since the file's close, and no look saw who had it open. If that
// was a helper, it may have died.
pub fn FileState.is_last_and_unseen(self, writes: Int) -> Bool {
  self is :closed(close) and close.writes_before == writes and close.holders.is_empty()
}

// Whether the exporter went on to write something else.
pub fn Close.is_followed(self, writes: Int) -> Bool {
  @writes_before is some(before) and before < writes
}

// Whether a look that found the exporter running confirms the close. A helper that has gone may
// have crashed, and the script that ran it may take any time to give up. So its files need a later
// write. Helpers decides whose write that has to be.
pub fn Close.is_confirmed_by(self, look: Look, writes: Int, settle: Duration) -> Bool {
  look.at - @at >= settle and (@is_followed(writes) or @holders.all(pid => look.running.has(pid)))
}

// Whether a close that no look confirmed can be believed now that the exporter has ended. A later
// write shows that the exporter outlived the close only if it's among the first `writes_in_turn`,
// since one worker may write a little after another has died.
pub fn Close.survives(self, ending: Ending, writes_in_turn: Int, settle: Duration) -> Bool {
  was_outlived = @is_followed(writes_in_turn)
  match ending {
    :succeeded => true
    :left_processes(last_seen) => was_outlived or last_seen - @at >= settle
    :crashed => was_outlived
  }
}
