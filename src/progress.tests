import ./photo { Outcome }

const settle = 250ms
const exporter = 7

// A Progress for three photographs of two files each, with a clock, and a check that passes all.
type Bench { progress: Progress, now: MonotonicTime }

fn Bench.new() -> Bench {
  Bench { progress: Progress.new([false; 3], 2, settle), now: MonotonicTime.distant_past() }
}

fn Bench.see(edit self, photo: Size, part: Size, sighting: Sighting) {
  @progress.observe(FileId { photo, part }, sighting, @now)
}

fn Bench.write(edit self, photo: Size, parts: [Size] = [0, 1]) {
  for part in parts {
    @see(photo, part, :written)
    @see(photo, part, :closed)
  }
}

fn Bench.wait(edit self, time: Duration, running: [Int] = [exporter]) {
  @now += time
  parents = Map.of(running.filter(pid => pid != exporter), pid => (pid, exporter))
  @progress.see_running(Look { at: @now, running, parents })
}

// Withdraws and publishes what it's told to, and returns the photographs that are then delivered.
fn Bench.deliver(edit self) -> List<Int> {
  while @progress.next_to_withdraw() is some(photo) { @progress.mark_withdrawn(photo) }
  while @progress.begin_check() is some(photo) { @progress.end_check(photo, none) }
  var delivered = List<Int>()
  for index, photo in @progress.photos {
    if photo.outcome() is :delivered { delivered.push(index) }
  }

  delivered
}

test "sets are delivered while the export continues" {
  var bench = Bench.new()
  bench.write(0)
  bench.write(1, [0])
  expect bench.deliver() == []
  bench.wait(settle)
  expect bench.deliver() == [0]
}

test "a crash costs only the file that it may have closed" {
  var bench = Bench.new()
  for photo in 0..3 { bench.write(photo) }
  bench.progress.end(:crashed)
  expect bench.deliver() == [0, 1]
}

test "a file that was renamed into place survives a crash" {
  var bench = Bench.new()
  for part in 0..2 { bench.see(0, part, :renamed_in) }
  bench.progress.end(:crashed)
  expect bench.deliver() == [0]
}

test "one worker's last write doesn't vouch for a file that another had open" {
  var bench = Bench.new()
  bench.wait(1s, running: [exporter, 8, 9])
  bench.write(0, [0])
  bench.see(1, 0, :written)
  bench.write(0, [1])
  bench.see(1, 0, :written)
  bench.progress.end(:crashed)
  expect bench.deliver() == []
}

test "a worker that renames its files into place is a second writer too" {
  var bench = Bench.new()
  bench.wait(1s, running: [exporter, 8])
  bench.see(0, 0, :written)
  bench.see(1, 0, :renamed_in)
  bench.see(0, 0, :closed)

  // The exporter dies in this file, and the worker goes on for a moment.
  bench.write(0, [1])
  bench.see(2, 0, :renamed_in)
  bench.progress.end(:crashed)
  expect bench.deliver() == []
}

test "writes that overlap before the first look may be several workers'" {
  var bench = Bench.new()
  bench.write(0, [0])
  bench.see(0, 1, :written)
  bench.see(1, 0, :written)
  bench.see(0, 1, :closed)
  bench.see(1, 0, :written)
  bench.progress.end(:crashed)
  expect bench.deliver() == []
}

test "no write vouches at a crash once there have been several workers, or may have been" {
  var bench = Bench.new()
  is_seen = each(true, false)
  if is_seen {
    bench.wait(50ms, running: [exporter, 8, 9])
  } else {
    for part in 0..2 { bench.see(2, part, :written) }
    bench.see(2, 1, :closed)
  }

  bench.write(0)
  for part in 0..2 { bench.see(1, part, :written) }
  bench.progress.end(:crashed)
  expect bench.deliver() == []
}

test "a script that outlives its worker doesn't vouch for a file that no look saw open" {
  var bench = Bench.new()
  for part in 0..2 {
    bench.see(0, part, :held([8]))
    bench.write(0, [part])
    bench.wait(50ms, running: [exporter, 8])
  }

  bench.write(1)
  is_alive = each(true, false)
  bench.wait(1h, running: if is_alive { [exporter, 8][..] } else { [exporter][..] })
  bench.progress.end(:crashed)
  expect bench.deliver() == if is_alive { [0, 1][..] } else { [0][..] }
}

test "a helper that outlives the exporter vouches for nothing" {
  var bench = Bench.new()
  bench.write(0)
  bench.progress.see_stopped()
  bench.write(1)
  bench.progress.end(:crashed)
  expect bench.deliver() == []
}

test "the order of writes isn't trusted across lost events" {
  var bench = Bench.new()
  bench.write(0)
  bench.progress.forget_order(bench.now)
  bench.write(1)
  bench.progress.end(:crashed)
  expect bench.deliver() == []
}

test "a set with one new file is delivered again once the exporter moves on" {
  var bench = Bench.new()
  bench.write(0)
  bench.wait(settle)
  expect bench.deliver() == [0]
  bench.write(0, [1])
  bench.wait(1h)
  expect bench.deliver() == []
  if each(true, false) { bench.write(1, [0]) } else { bench.progress.end(:succeeded) }
  expect bench.deliver() == [0]
}

test "a new picture doesn't go out with the old preview, however soon it comes" {
  var bench = Bench.new()
  bench.write(0)
  bench.wait(each(0ms, 100ms, 1h))
  bench.write(0, [each(0, 1)])
  bench.wait(1h)
  bench.progress.end(:crashed)
  expect bench.deliver() == []
}

test "nor does one whose old picture was removed before the exporter wrote other sets" {
  var bench = Bench.new()
  bench.write(0)
  bench.wait(settle)
  bench.see(0, 0, :removed)
  bench.write(1)
  bench.write(0, [0])
  bench.wait(1h)
  bench.progress.end(:crashed)
  expect bench.deliver() == [1]
}

test "a rewrite that's found ahead of its events isn't ended by an earlier write" {
  var bench = Bench.new()
  bench.write(0)
  bench.wait(settle)
  bench.see(0, 0, :found)
  bench.write(1)
  bench.write(0, [0])
  bench.wait(settle)
  expect bench.deliver() == [1]
}

test "a set that a helper touched up goes out once its script has written another" {
  var bench = Bench.new()
  bench.write(0)
  for sighting in [Sighting.written, :held([8]), :closed] { bench.see(0, 0, sighting) }
  bench.wait(settle, running: [exporter, 8])
  bench.wait(1h)
  expect bench.deliver() == []
  bench.write(1, [0])
  bench.wait(50ms)
  expect bench.deliver() == [0]
}

test "lost events neither begin a rewrite nor end one" {
  var bench = Bench.new()
  bench.write(0)
  bench.write(1, [0, 1, 0])
  bench.progress.forget_order(bench.now)
  bench.wait(settle)
  expect bench.deliver() == [0]
}

type PhotoNumber = Int where 0 <= it < 3
type PartNumber = Int where 0 <= it < 2

type Step =
  | write(PhotoNumber, PartNumber)
  | close(PhotoNumber, PartNumber)
  | remove(PhotoNumber, PartNumber)
  | rename_in(PhotoNumber, PartNumber)
  | save(PhotoNumber, PartNumber)  // It writes the file and closes it.
  | export(PhotoNumber)
  | wait(ms: u8)
  | deliver

// One file as it really is. `change` tells its contents from any that it had before.
data Draft { version: Int, change: Int, is_open: Bool }

// What has really happened to one photograph.
data Truth {
  files: List<Draft?> = [none, none],
  // This goes up each time that the exporter goes back over a set that it had written whole.
  version: Int = 1,
  was_whole: Bool = false,
  // Whether the exporter has gone on to something else, with none of this version still to come.
  is_left: Bool = false,
  // The same, but perhaps in another process, for all that can be told before the first look.
  seems_left: Bool = false,
  delivered: List<Draft?>? = none,
}

fn Truth.is_open(self, part: Size) -> Bool { @files[part]?.is_open == true }
fn Truth.is_whole(self) -> Bool { @files.all(file => file?.is_open == false) }
fn Truth.is_current(self, file: Draft?) -> Bool { @is_left or file?.version == @version }
fn Truth.is_fit(self) -> Bool { @is_whole() and @files.all(file => @is_current(file)) }

// One process, and the Progress that follows it.
type Studio {
  bench: Bench = Bench.new(),
  photos: List<Truth> = List.filled(3, Truth {}),
  changes: Int = 0,
  has_looked: Bool = false,
}

fn Studio.act(edit self, photo: Size, part: Size, sighting: Sighting) {
  @bench.see(photo, part, sighting)
  @changes += 1
  edit truth = @photos[photo]
  truth.seems_left = false
  if truth.was_whole
      and truth.files[part]?.is_open == false
      and truth.is_current(truth.files[part]) {
    truth.version += 1
    truth.is_left = false
  }

  draft = Draft { version: truth.version, change: @changes, is_open: sighting is :written }
  truth.files[part] = if sighting is :removed { none } else { draft }
  if truth.is_whole() { truth.was_whole = true }
  if sighting is :written | :renamed_in {
    for other in 0..3 {
      if other != photo { @photos[other].seems_left = true }
    }
  }

  if @has_looked { @leave_sets() }
}

fn Studio.leave_sets(edit self) {
  for edit truth in @photos {
    if truth.seems_left and truth.is_whole() { truth.is_left = true }
  }
}

fn Studio.open_files(self) -> List<FileId> {
  files = [0, 1, 2].flat_map(photo => [0, 1].map(part => FileId { photo, part }))
  files.filter(file => @photos[file.photo].is_open(file.part))
}

fn Studio.look(edit self, after: Duration) {
  for file in @open_files() {
    @bench.see(file.photo, file.part, :held([exporter]))
    @photos[file.photo].seems_left = false
  }

  @bench.wait(after)
  @has_looked = true
  @leave_sets()
}

// Returns the photographs that are delivered. Each must be the latest version, and all of it.
fn Studio.deliver(edit self) -> List<Int> {
  while @bench.progress.next_to_withdraw() is some(photo) {
    @photos[photo].delivered = none
    @bench.progress.mark_withdrawn(photo)
  }

  while @bench.progress.begin_check() is some(photo) {
    @photos[photo].delivered = @photos[photo].files
    @bench.progress.end_check(photo, none)
  }

  for photo, truth in @photos {
    if truth.delivered is some(files) { expect files == truth.files and truth.is_fit() }
    expect (@bench.progress.photos[photo].outcome() is :delivered) == (truth.delivered is not none)
  }

  [0, 1, 2].filter(photo => @photos[photo].delivered is not none)
}

fn Studio.fit_sets(self) -> List<Int> { [0, 1, 2].filter(photo => @photos[photo].is_fit()) }

fn Studio.play(edit self, steps: [Step]) {
  for step in steps {
    match step {
      :write(photo, part) => @act(photo, part, :written)
      :close(photo, part) => if @photos[photo].is_open(part) { @act(photo, part, :closed) }
      :remove(photo, part) => @act(photo, part, :removed)
      :rename_in(photo, part) => @act(photo, part, :renamed_in)
      :save(photo, part) => @play([:write(photo, part), :close(photo, part)])
      :export(photo) => @play([:save(photo, 0), :save(photo, 1)])
      :wait(ms) => @look(Duration.from_ms(ms))
      :deliver => _ = @deliver()
    }
  }
}

fn Studio.crash(edit self) -> List<Int> {
  // Linux closes a dead process's files.
  for file in @open_files() { @bench.see(file.photo, file.part, :closed) }
  @bench.progress.end(:crashed)
  @leave_sets()
  @deliver()
}

test "a crash delivers just the whole sets, if the exporter had begun another file" (
  steps: List<Step>,
) {
  var studio = Studio {}
  studio.look(50ms)
  studio.play(steps + [:write(2, 1)])
  expect studio.crash() == studio.fit_sets()
}

test "a crash before the first look delivers the sets that were written a file at a time" (
  steps: List<Step>,
) {
  var studio = Studio {}
  studio.play(steps.filter(step => step is not :wait(_) | :write(_, _)))
  studio.play([:write(2, 1)])
  if each(false, true) { studio.play([:write(2, 0)]) }
  expect studio.crash() == studio.fit_sets()
}

test "a crash at any moment delivers nothing that's cut short or of two versions" (
  steps: List<Step>,
) {
  var studio = Studio {}
  studio.play(steps)
  expect studio.crash().all(photo => studio.photos[photo].is_fit())
}

test "an exporter that pauses has just its whole sets delivered" (steps: List<Step>) {
  var studio = Studio {}
  studio.play(steps)
  studio.look(settle)
  expect studio.deliver() == studio.fit_sets()
  expect studio.crash() == studio.fit_sets()
}

test "a clean exit delivers just the whole sets" (steps: List<Step>) {
  var studio = Studio {}
  studio.play(steps)
  studio.bench.progress.end(:succeeded)
  for edit truth in studio.photos { truth.is_left = true }
  expect studio.deliver() == [0, 1, 2].filter(photo => studio.photos[photo].is_whole())
}

type Event =
  | step(Step)
  | find(PhotoNumber, PartNumber)
  | hold(PhotoNumber, PartNumber, by_helper: Bool)
  | look_with_helper(ms: u8)

fn Studio.undergo(edit self, event: Event) {
  helper = 8
  match event {
    :step(:deliver) => _ = @bench.deliver()
    :step(step) => @play([step])
    :find(photo, part) => @bench.see(photo, part, :found)
    :hold(photo, part, by_helper) => {
      @bench.see(photo, part, :held([if by_helper { helper } else { exporter }]))
    }
    :look_with_helper(ms) => @bench.wait(Duration.from_ms(ms), running: [exporter, helper])
  }
}

fn Studio.outcomes(edit self) -> List<Outcome> {
  _ = @bench.deliver()
  @bench.progress.photos.map(set => set.outcome())
}

test "touching up an earlier run's set goes just as if this run had delivered it" (
  events: List<Event>,
) {
  var same_run = Studio {}, retry = Studio {}
  for photo in 0..3 { same_run.bench.write(photo) }
  retry.bench.progress = Progress.new([true; 3], 2, settle)
  same_run.look(settle)
  retry.look(settle)
  expect retry.outcomes() == same_run.outcomes()

  for event in events {
    // Only this may differ, since clearing away an earlier run's originals withdraws nothing.
    if event is :step(:remove(photo, _)) and retry.bench.progress.photos[photo].stage is :kept {
      continue
    }

    same_run.undergo(event)
    retry.undergo(event)
    if event is :step(:deliver) { expect retry.outcomes() == same_run.outcomes() }
  }

  ending = each(Ending.succeeded, :crashed, :left_processes(retry.bench.now))
  same_run.bench.progress.end(ending)
  retry.bench.progress.end(ending)
  expect retry.outcomes() == same_run.outcomes()
}

// All three sets were delivered by an earlier run, and the exporter has rewritten the first.
fn Bench.swapping() -> Bench {
  var bench = Bench { ..Bench.new(), progress: Progress.new([true; 3], 2, settle, swaps: true) }
  bench.write(0)
  bench.wait(settle)
  expect bench.progress.begin_check() == 0 and bench.progress.next_to_withdraw() is none
  bench
}

test "a stand-in is withdrawn for a refusal, unless the exporter has touched its set again" {
  var bench = Bench.swapping()
  is_touched_during = each(true, false)
  is_touched_after = each(true, false)
  if is_touched_during { bench.see(0, 0, :written) }
  bench.progress.end_check(0, "it's bad")
  if is_touched_after { bench.see(0, 0, :written) }
  expect (bench.progress.next_to_withdraw() is none) == (is_touched_during or is_touched_after)
}

test "the exporter's end withdraws the stand-ins of unfinished sets, ahead of the others' checks" {
  var bench = Bench.swapping()
  bench.write(1, [0])
  bench.see(1, 1, :removed)
  bench.wait(1h)
  expect bench.progress.next_to_withdraw() is none
  bench.progress.end(each(Ending.succeeded, :crashed))
  expect bench.progress.next_to_withdraw() == 1
  expect bench.progress.photos[1].outcome() == :doubtful(:not_withdrawn)
  bench.progress.mark_withdrawn(1)
  expect bench.progress.photos[1].outcome() == :doubtful(:unwritten(1))
  expect bench.progress.next_to_withdraw() is none
}

test "swapping changes no outcome, and withdraws just the sets that end up undelivered" (
  events: List<Event>,
) {
  var plain = Studio {}, swapping = Studio {}
  plain.bench.progress = Progress.new([true; 3], 2, settle)
  swapping.bench.progress = Progress.new([true; 3], 2, settle, swaps: true)
  for event in events {
    plain.undergo(event)
    swapping.undergo(event)
    expect swapping.bench.progress.next_to_withdraw() is none
    if event is :step(:deliver) { expect swapping.bench.deliver() == plain.bench.deliver() }
  }

  ending = each(Ending.succeeded, :crashed, :left_processes(plain.bench.now))
  plain.bench.progress.end(ending)
  swapping.bench.progress.end(ending)
  outcomes = plain.outcomes()
  for photo, outcome in outcomes {
    expect swapping.bench.progress.must_withdraw(photo) == (outcome is not :delivered)
  }

  expect swapping.outcomes() == outcomes
}
