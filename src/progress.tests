const settle = 250ms
const exporter = 7

// A Progress for three photographs of two files each, with a clock, and a check that passes all.
type Bench { progress: Progress, now: MonotonicTime }

fn Bench.new() -> Bench {
  Bench { progress: Progress.new([false; 3], 2, settle), now: MonotonicTime.distant_past() }
}

fn Bench.see(edit self, photo: Size, part: Size, sighting: Sighting) {
  @progress.observe(FileId { photo, part }, sighting, @now)
}

fn Bench.write(edit self, photo: Size, parts: [Size] = [0, 1]) {
  for part in parts {
    @see(photo, part, :written)
    @see(photo, part, :closed)
  }
}

fn Bench.wait(edit self, time: Duration, running: [Int] = [exporter]) {
  @now += time
  parents = Map.of(running.filter(pid => pid != exporter), pid => (pid, exporter))
  @progress.see_running(Look { at: @now, running, parents })
}

// Withdraws and publishes what it's told to, and returns the photographs that are then delivered.
fn Bench.deliver(edit self) -> List<Int> {
  while @progress.next_to_withdraw() is some(photo) { @progress.mark_withdrawn(photo) }
  while @progress.begin_check() is some(photo) { @progress.end_check(photo, none) }
  var delivered = List<Int>()
  for index, photo in @progress.photos {
    if photo.outcome() is :delivered { delivered.push(index) }
  }

  delivered
}

test "sets are delivered while the export continues" {
  var bench = Bench.new()
  bench.write(0)
  bench.write(1, [0])
  expect bench.deliver() == []
  bench.wait(settle)
  expect bench.deliver() == [0]
}

test "a crash costs only the file that it may have closed" {
  var bench = Bench.new()
  for photo in 0..3 { bench.write(photo) }
  bench.progress.end(:crashed)
  expect bench.deliver() == [0, 1]
}

test "a file that was renamed into place survives a crash" {
  var bench = Bench.new()
  for part in 0..2 { bench.see(0, part, :renamed_in) }
  bench.progress.end(:crashed)
  expect bench.deliver() == [0]
}

test "one worker's last write doesn't vouch for a file that another had open" {
  var bench = Bench.new()
  bench.wait(1s, running: [exporter, 8, 9])
  bench.write(0, [0])
  bench.see(1, 0, :written)
  bench.write(0, [1])
  bench.see(1, 0, :written)
  bench.progress.end(:crashed)
  expect bench.deliver() == []
}

test "a script that outlives its worker doesn't vouch for a file that no look saw open" {
  var bench = Bench.new()
  for part in 0..2 {
    bench.see(0, part, :held([8]))
    bench.write(0, [part])
    bench.wait(50ms, running: [exporter, 8])
  }

  bench.write(1)
  is_alive = each(true, false)
  bench.wait(1h, running: if is_alive { [exporter, 8][..] } else { [exporter][..] })
  bench.progress.end(:crashed)
  expect bench.deliver() == if is_alive { [0, 1][..] } else { [0][..] }
}

test "a helper that outlives the exporter vouches for nothing" {
  var bench = Bench.new()
  bench.write(0)
  bench.progress.see_stopped()
  bench.write(1)
  bench.progress.end(:crashed)
  expect bench.deliver() == []
}

test "the order of writes isn't trusted across lost events" {
  var bench = Bench.new()
  bench.write(0)
  bench.progress.forget_order(bench.now)
  bench.write(1)
  bench.progress.end(:crashed)
  expect bench.deliver() == []
}

test "a set with one new file is delivered again once the exporter moves on" {
  var bench = Bench.new()
  bench.write(0)
  bench.wait(settle)
  expect bench.deliver() == [0]
  bench.write(0, [1])
  bench.wait(1h)
  expect bench.deliver() == []
  if each(true, false) { bench.write(1, [0]) } else { bench.progress.end(:succeeded) }
  expect bench.deliver() == [0]
}

type PhotoNumber = Int where 0 <= it < 3
type PartNumber = Int where 0 <= it < 2

type Step =
  | write(PhotoNumber, PartNumber)
  | close(PhotoNumber, PartNumber)
  | remove(PhotoNumber, PartNumber)
  | export(PhotoNumber)
  | wait(ms: u8)
  | deliver

// What has really happened to a file.
type Truth = absent | open | whole

// Plays one process's steps, and returns the truth about each photograph's files.
fn Bench.play(edit self, steps: [Step]) -> List<List<Truth>> {
  var truth = List.filled(3, List.filled(2, Truth.absent))
  @wait(50ms)
  for step in steps {
    match step {
      :write(photo, part) => {
        truth[photo][part] = :open
        @see(photo, part, :written)
      }
      :close(photo, part) => if truth[photo][part] is :open {
        truth[photo][part] = :whole
        @see(photo, part, :closed)
      }
      :remove(photo, part) => {
        truth[photo][part] = :absent
        @see(photo, part, :removed)
      }
      :export(photo) => {
        truth[photo] = [:whole, :whole]
        @write(photo)
      }
      :wait(ms) => @wait(Duration.from_ms(ms))
      :deliver => for photo in @deliver() { expect truth[photo] == [:whole, :whole] }
    }
  }

  truth
}

test "a crash delivers just the whole sets, if the exporter had begun another file" (
  steps: List<Step>,
) {
  var bench = Bench.new()
  truth = bench.play(steps + [:write(2, 1)])
  for photo, files in truth {
    for part, file in files {
      if file is :open { bench.see(photo, part, :closed) }  // Linux closes a dead process's files.
    }
  }

  bench.progress.end(:crashed)
  expect bench.deliver() == [0, 1, 2].filter(photo => truth[photo] == [:whole, :whole])
}

test "a clean exit delivers just the whole sets" (steps: List<Step>) {
  var bench = Bench.new()
  truth = bench.play(steps)
  bench.progress.end(:succeeded)
  expect bench.deliver() == [0, 1, 2].filter(photo => truth[photo] == [:whole, :whole])
}
