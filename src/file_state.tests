const settle = 250ms

fn at(time: Duration) -> MonotonicTime { MonotonicTime.distant_past() + time }

// A file that was closed at 1s, after five writes.
fn close_after(sightings: [Sighting]) -> Close {
  var state = FileState.unwritten
  for sighting in sightings { state = state.after(sighting, at(1s), 5) }
  :closed(close) = state else panic("the last sighting should close it")
  close
}

test "a close is confirmed once the exporter has outlived it by the settling time" {
  close = close_after([:written, :held([7]), :written, :closed])
  expect not close.is_confirmed_by(Look { at: at(1249ms), running: [7] }, 5, settle)
  expect close.is_confirmed_by(Look { at: at(1250ms), running: [7] }, 5, settle)
}

test "a file whose writer has gone waits until the export goes on" {
  close = close_after([:held([7, 8]), :written, :closed])
  later = Look { at: at(1h), running: [7] }
  expect not close.is_confirmed_by(later, 5, settle)
  expect close.is_confirmed_by(later, 6, settle)
}

test "after a crash, a close counts only if a lone writer wrote something later" {
  close = close_after([:written, :closed])
  expect close.survives(:crashed, 6, settle)
  expect not close.survives(:crashed, 5, settle)
  expect not close.survives(:crashed, 0, settle)
}

test "later writes say nothing about a file that was only found" {
  close = close_after([:found])
  expect not close.survives(:crashed, 6, settle)
  expect close.survives(:succeeded, 0, settle)
}

test "a close that came as the leftover processes were killed doesn't count" {
  close = close_after([:written, :closed])
  expect not close.survives(:left_processes(at(1s)), 5, settle)
  expect close.survives(:left_processes(at(2s)), 5, settle)
}
