// Plays generated runs on the same folders, with and without --swap, and compares what's delivered
// with what really happened.
import exec { Script }
import io
import tasks
import /src/main {
  Name, exports_started, listed, register_exporter, run_main, set_in, set_options, show_exporter,
}

with main

table Pause | time: Duration {
  brief     | 20ms
  unsettled | 150ms
  mid_check | 350ms
  long      | 1s
}

type Step =
  | export(Name)
  | spoil(Name)     // It writes a whole set that the check will refuse.
  | touch_up(Name)  // It writes just the picture.
  | retag           // It touches up every picture in the work folder.
  | remove_caption(Name)
  | pause(Pause)

type Start =
  | again
  | retry             // It asks only for what the last run left, but its exporter may write more.
  | after_kill(Name)  // The last run's exporter rewrote this picture, and salvage never heard.

type Finish = succeed | crash_idle | crash_in_picture(Name) | crash_in_caption(Name)

// What someone does to the files before a run.
type Meddling = clear_work | change_caption(Name) | retouch_delivered_caption(Name)

data Run { start: Start, meddling: Meddling?, steps: Steps, finish: Finish }
type Steps = List<Step> where it.size <= 8
type Runs = List<Run> where 2 <= it.size <= 3

// What has really happened to one photograph. Its files are in the fake disk.
data Truth {
  // What an earlier run delivered, until the exporter touches the set.
  kept: List<Text?>? = none,
  // Each of its files is either whole and this run's, or the same as the one that was delivered.
  is_exported: Bool = false,
  is_waiting: Bool = false,  // Its picture is new, and nothing else has been written since.
  is_changed: Bool = false,  // Its original caption has changed since it was delivered.
}

type Studio {
  photos: Map<Text, Truth> = Map.of(Name.all, name => (copy name.text, Truth {})),
  asked: List<Text> = [],
  runs: Int = 0,
  version: Int = 0,
  // Every pair of files that has ever been fit to deliver.
  fit_versions: Set<List<Text?>> = Set(),
  swaps: Bool = false,
  // With --swap, the sets that have been delivered and not spoiled since.
  staying: Set<Text> = Set(),
}

fn is_spoiled(name: Str) -> Bool {
  set_in("work", name).any(file => file?.starts_with("bad") == true)
}

fn Studio.is_fit(self, name: Str) -> Bool {
  truth = @photos[name]
  truth.kept is not none or truth.is_exported and not truth.is_waiting and not is_spoiled(name)
}

fn Studio.latest(self, name: Str) -> List<Text?> { @photos[name].kept else set_in("work", name) }

fn Studio.fit_sets(self) -> List<Text> { @photos.keys().filter(name => @is_fit(name)) }

fn Studio.note_fit_versions(edit self) {
  for name in @fit_sets() { @fit_versions.add(@latest(name)) }
}

// Leaves a file open with half of its contents. All versions have the same size.
fn Studio.begin_file(edit self, name: Str, extension: Str, word: Str = "new") -> io.File {
  for other, edit truth in @photos {
    if other == name { truth.kept = none } else { truth.is_waiting = false }
  }

  @version += 1
  file = io.open_to_write("work/{name}.{extension}")
  file.resize(0)
  file.add("{word} {@version.zero_pad(3)}")
  copies = ["jpg", "txt"].map(each => "./out/checking/{name}/{name}.{each}")
  check = Script { steps: [:sleep(100ms)], code: if is_spoiled(name) { 1 } else { 0 } }
  Exec.register("check", check, copies)
  file
}

fn Studio.write(edit self, name: Str, extension: Str, word: Str = "new") {
  file = @begin_file(name, extension, word)
  file.add(" END")
  file.close()
}

// What a client finds in delivered/ was once fit, and doesn't stay long after a rewrite.
fn Studio.expect_sound(self, is_up_to_date: Bool) {
  for name in @photos.keys().filter(name => Fs.is_folder("out/delivered/{name}")) {
    files = set_in("out/delivered/{name}", name)
    expect @fit_versions.has(files)
    if is_up_to_date { expect files == @latest(name) }
  }
}

// Whether the set's new version is still to be finished, so that its old one may stand in.
fn Studio.is_on_its_way(self, name: Str) -> Bool {
  truth = @photos[name]
  truth.kept is none and (not truth.is_exported or truth.is_waiting)
}

// With --swap, a set leaves only for a spoiled version, and then it does leave.
fn Studio.expect_stand_ins(edit self, is_up_to_date: Bool) {
  @expect_sound(false)
  @staying.retain(name => not is_spoiled(name))
  for name in @staying { expect Fs.is_folder("out/delivered/{name}") }
  if not is_up_to_date { return }

  @staying.extend(@fit_sets())
  for name in @photos.keys().filter(name => not @is_on_its_way(name)) {
    expect Fs.is_folder("out/delivered/{name}") == @is_fit(name)
    if @is_fit(name) { expect set_in("out/delivered/{name}", name) == @latest(name) }
  }
}

fn Studio.take_step(edit self, step: Step) {
  match step {
    :export(name) | :spoil(name) => {
      @write(name.text, "jpg")
      @write(name.text, "txt", if step is :spoil(_) { "bad" } else { "new" })
      @photos[name.text] = Truth { is_exported: true }
    }
    :touch_up(name) => {
      if @photos[name.text].kept is some(delivered) {
        @photos[name.text].is_exported = set_in("work", name.text)[1] == delivered[1]
      }

      @write(name.text, "jpg")
      @photos[name.text].is_waiting = true
    }
    :retag => for name in Name.all {
      if Fs.files.has("work/{name.text}.jpg") { @take_step(:touch_up(name)) }
    }
    :remove_caption(name) => {
      io.remove("work/{name.text}.txt")
      @photos[name.text].is_exported = false
    }
    :pause(pause) => {
      _ = tasks.sleep(pause.time)
      if not @swaps {
        @expect_sound(pause is :long)
        if pause is :long { expect io.list_names("out/delivered") == @fit_sets() }
      }
    }
  }

  @note_fit_versions()
  if @swaps { @expect_stand_ins(step is :pause(:long)) }
}

// Plays the exporter's part in a run.
fn Studio.act(edit self, steps: [Step], finish: Finish) {
  while exports_started() < @runs { _ = tasks.sleep(5ms) }
  for step in steps { @take_step(step) }
  match finish {
    :succeed => for _, edit truth in @photos { truth.is_waiting = false }
    :crash_idle => {}
    :crash_in_picture(name) | :crash_in_caption(name) => {
      if finish is :crash_in_caption(_) { @write(name.text, "jpg") }
      file = @begin_file(name.text, if finish is :crash_in_caption(_) { "txt" } else { "jpg" })
      @photos[name.text].is_exported = false
      show_exporter(false)
      file.close()  // Linux closes a dead process's files.
    }
  }

  show_exporter(false)
  @note_fit_versions()
}

fn Studio.meddle(edit self, meddling: Meddling) {
  match meddling {
    :clear_work => io.remove_tree("work")
    :change_caption(name) => if io.exists("work/{name.text}.txt") {
      io.save("work/{name.text}.txt", "changed before run {@runs}")
      @photos[name.text].is_changed = true
    }
    :retouch_delivered_caption(name) => if edit @photos[name.text].kept is some(delivered) {
      delivered[1] = "retouched before run {@runs}"
      io.save("out/delivered/{name.text}/{name.text}.txt", "retouched before run {@runs}")
      @photos[name.text].is_changed = false
    }
  }
}

fn Studio.prepare(edit self, start: Start, meddling: Meddling?) {
  for name, truth in copy @photos {
    kept = if @is_fit(name) { @latest(name) } else { none }
    @photos[name] = Truth { kept, is_changed: truth.kept is not none and truth.is_changed }
  }

  if meddling is some(deed) { @meddle(deed) }
  if start is :after_kill(name) and io.exists("work") { @write(name.text, "jpg") }
  is_retry = start is :retry and io.exists("out/lists")
  @asked = if is_retry { listed("retry") } else { @photos.keys() }
  io.save("photos", @asked.join("\n"))
  for name in @asked {
    if @photos[name].is_changed and io.exists("work/{name}.txt") { @photos[name].kept = none }
  }

  @note_fit_versions()
}

fn Studio.run(edit self, run: Run) {
  @runs += 1
  @prepare(run.start, run.meddling)
  @staying = Set.of(@fit_sets())

  // A crash with no file open comes late enough to cost nothing.
  var steps = copy run.steps
  if run.finish is :crash_idle { steps.push(:pause(:long)) }

  // The fakes' calls take time too.
  var time = 100ms * (steps.size + 1)
  for step in steps {
    if step is :pause(pause) { time += pause.time }
    if step is :retag { time += 200ms }
  }

  register_exporter(time, if run.finish is :succeed { 0 } else { 1 })
  (_, exit) = tasks.all(() => @act(steps, run.finish), () => run_main())

  @expect_sound(true)
  left = @photos.keys().filter(name => not @is_fit(name))
  expect io.list_names("out/delivered") == @fit_sets()
  expect listed("delivered") == @asked.filter(name => @is_fit(name))
  expect listed("retry")
    == @asked.filter(name => left.has(name)) + left.filter(name => not @asked.has(name))
  expect (listed("doubtful") + listed("missing")).sorted() == left
  expect exit == if left.is_empty() { 0 } else { 1 }
}

test "run after run, just the latest whole and passed version of each set is delivered" (
  runs: Runs,
) {
  var studio = Studio {}
  for run in runs { studio.run(run) }
}

fn Studio.deliver_all(edit self) {
  steps: List<Step> = Name.all.map(name => Step.export(name))
  @run(Run { start: :again, meddling: none, steps, finish: :succeed })
}

type LaterRuns = List<Run> where 1 <= it.size <= 2

test "the same holds after a run that has delivered every set" (runs: LaterRuns) {
  var studio = Studio {}
  studio.deliver_all()
  for run in runs { studio.run(run) }
}

fn Studio.swapping() -> Studio {
  set_options("--swap")
  Studio { swaps: true }
}

test "with --swap, each run ends just as it would without" (runs: LaterRuns, is_fresh: Bool) {
  var studio = Studio.swapping()
  if not is_fresh { studio.deliver_all() }
  for run in runs { studio.run(run) }
  expect io.list_names("out/checking") == []
}

type FewSteps = List<Step> where it.size <= 5

fn has_every_set() -> Bool {
  Name.all.all(name => not set_in("out/delivered/{name.text}", name.text).has(none))
}

test "with --swap, touch-ups that are finished and pass never take a set out, even for an instant" (
  steps: FewSteps,
  is_requested: Bool,
) {
  var studio = Studio.swapping()
  studio.deliver_all()

  // Every removed caption is written again in the end.
  var good_steps = steps.map(step => if step is :spoil(name) { Step.export(name) } else { step })
  for name in Name.all {
    if steps.has(:remove_caption(name)) { good_steps.push(:export(name)) }
  }

  start: Start = if is_requested { :again } else { :retry }
  always(has_every_set, () => studio.run(Run {
    start,
    meddling: none,
    steps: good_steps,
    finish: :succeed,
  }))

  expect not Log.lines.any(line => line.contains("withdrawn"))
  expect io.list_names("out/withdrawn") == [] and io.list_names("out/checking") == []
}
