// The signals that have asked salvage to stop. The first stops the exporter, and another skips the
// checks.
import sockets { SignalQueue }
import unix

pub type StopRequests {
  queue: read SignalQueue,
  pub readonly latest: unix.SignalKind? = none,
  pub readonly is_repeated: Bool = false,
}

pub fn StopRequests.new(queue: SignalQueue) -> StopRequests { StopRequests { queue } }

// Reads the next signal, and returns false if none is waiting.
pub fn StopRequests.receive(edit self) -> Bool {
  signal = @queue.next(wait: 0s) else return false
  @is_repeated = @has_any()
  @latest = signal
  true
}

// This goes by the signals that have been read so far.
pub fn StopRequests.has_any(self) -> Bool { @latest is not none }

// Reads the next signal if one is waiting, and returns whether there has been any.
pub fn StopRequests.poll(edit self) -> Bool { @receive() or @has_any() }
