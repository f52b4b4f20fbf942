import exec { Script }
import file_details
import sim
import ./file_state { Look }
import ./photo { Outcome }

with delivery

type Bench { work: WorkFolder, progress: Progress, delivery: Delivery }

fn Bench.new() -> Bench {
  (work, progress, delivery) = set_up_export()
  Bench { work, progress, delivery }
}

// Plays an exporter that writes one set and succeeds.
fn Bench.export(edit self, name: Str, contents: Str) {
  for extension in ["jpg", "txt"] { io.save("work/{name}.{extension}", contents) }
  @work.hear(edit @progress, 5ms)
  @progress.end(:succeeded)
  @delivery.advance(edit @work, edit @progress)
}

// Returns the first photograph's outcome, once all the checks have ended.
fn Bench.finish(edit self) -> Outcome {
  while not @delivery.is_idle() {
    @delivery.wait(forever)
    @delivery.advance(edit @work, edit @progress)
  }

  @delivery.finish(edit @progress)
  expect io.list_names("out/checking") == []
  @progress.photos[0].outcome()
}

fn delivered() -> List<Text> { io.list_names("out/delivered") }

test "sets are published after their checks, which run a few at a time" {
  var bench = Bench.new()
  for name in ["a", "b", "c"] { bench.export(name, "good") }
  expect Exec.calls.size == 2 and delivered() == []
  expect Exec.calls[0] == ["check", "./out/checking/a/a.jpg", "./out/checking/a/a.txt"]
  expect bench.finish() == :delivered and delivered() == ["a", "b", "c"]
}

test "a set isn't published if its check fails, hangs or can't be run" {
  var bench = Bench.new()
  failing = [Script { code: 1 }, Script { steps: [:sleep(1h)] }, Script { runnable: false }]
  Exec.register("check", failing[each(0..3)])
  bench.export("a", "bad")
  expect bench.finish() is :doubtful(:refused(_)) and delivered() == []
}

test "a rewritten set is withdrawn at once, and comes back after a new check" {
  var bench = Bench.new()
  bench.export("a", "first")
  expect bench.finish() == :delivered
  bench.export("a", "second")
  expect delivered() == [] and io.read_text("out/withdrawn/a/a.jpg") == "first"
  expect bench.finish() == :delivered and io.read_text("out/delivered/a/a.jpg") == "second"
  expect io.list_names("out/withdrawn") == []
}

test "a set that changes during its check isn't published, even if no event says so" {
  var bench = Bench.new()
  bench.export("a", "first")
  Fs.files["work/a.jpg"] = copy "sec".bytes
  expect bench.finish() == :doubtful(:left_open(0)) and delivered() == []
}

test "a set isn't published if the check has changed it" {
  var bench = Bench.new()
  bench.export("a", "good")
  io.remove("out/checking/a/a.txt")
  expect bench.finish() == :doubtful(:refused("the check changed its files"))
}

// Changes a file's last byte and puts its times back, as a tool that edits tags in place may.
fn edit_quietly(path: Path) {
  before = file_details.metadata(path, false) else panic("the file should be there")
  io.open_to_write(path).write_at(before.size - 1, "!")
  file_details.set_times(path, before.modified, before.accessed)
}

test "a set isn't published if the check has changed it and kept its stats" {
  var bench = Bench.new()
  bench.export("a", "x".repeat(each(1, 65_536, 65_537, 200_000)))
  edit_quietly("out/checking/a/a.{each("jpg", "txt")}")
  expect bench.finish() is :doubtful(:refused(_)) and delivered() == []
}

test "a set isn't published if the exporter has changed it unheard, and kept its stats" {
  var bench = Bench.new()
  bench.export("a", "good")
  edit_quietly("work/a.txt")
  expect bench.finish() is :doubtful(_) and delivered() == []
}

// Delivers a's set, and has a second run touch up its picture.
fn Bench.touch_up_in_retry(edit self) {
  @export("a", "good")
  _ = @finish()
  @progress = Progress.new([true, false, false], 2, 250ms)
  io.save("work/a.jpg", "tagged")
  @work.hear(edit @progress, 5ms)
  @delivery.advance(edit @work, edit @progress)
  expect delivered() == []
  @progress.end(:succeeded)
}

test "a file that this run didn't write goes out only with the bytes that were delivered before" {
  var bench = Bench.new()
  bench.touch_up_in_retry()
  if each(true, false) {
    edit_quietly("work/a.txt")
    bench.delivery.advance(edit bench.work, edit bench.progress)
  } else {
    bench.delivery.advance(edit bench.work, edit bench.progress)
    edit_quietly("work/a.txt")
    edit_quietly("out/checking/a/a.txt")
  }

  expect bench.finish() is :doubtful(_) and delivered() == []
}

test "an inherited file that's being rewritten as it's compared begins a new version of its set" {
  var bench = Bench.new()
  bench.touch_up_in_retry()
  io.save("work/a.txt", "for the next picture")
  bench.delivery.advance(edit bench.work, edit bench.progress)
  expect bench.progress.photos[0].is_half_rewritten()
  expect bench.finish() == :doubtful(:left_open(1))
}

test "a set isn't published if the check has put anything else in a file's place" {
  var bench = Bench.new()
  bench.export("a", "good")
  path: Path = "out/checking/a/a.jpg"
  io.remove(path)
  match each(0..4) {
    0 => io.save(path, "evil")
    1 => io.make_folders(path)
    2 => file_details.make_hard_link("work/a.jpg", path)
    else => file_details.make_symlink("/here/work/a.jpg", path)
  }

  expect bench.finish() is :doubtful(:refused(_)) and delivered() == []
}

test "what a check leaves beside the files isn't delivered" {
  var bench = Bench.new()
  bench.export("a", "good")
  io.make_folders("out/checking/a/a")
  for stray in ["a.jpg.bak", ".hidden"] { io.save("out/checking/a/{stray}", "unchecked") }
  io.save("out/checking/a/a/a.jpg", "unchecked")
  expect bench.finish() == :delivered and io.list_names("out/delivered/a") == ["a.jpg", "a.txt"]
}

test "a set that changes between its close and its copy isn't checked" {
  var bench = Bench.new()
  for extension in ["jpg", "txt"] { io.save("work/a.{extension}", "good") }
  bench.work.hear(edit bench.progress, 5ms)
  bench.progress.end(:succeeded)
  file = io.open_to_write("work/a.jpg")
  if each(true, false) { file.add("more") }
  bench.delivery.advance(edit bench.work, edit bench.progress)
  expect Exec.calls == [] and bench.finish() == :doubtful(:left_open(0))
}

test "whichever change to the disk fails, a set is in delivered/ only if it's listed so" {
  var bench = Bench.new()
  for extension in ["jpg", "txt"] { io.save("work/a.{extension}", "good") }
  bench.work.hear(edit bench.progress, 5ms)
  bench.progress.end(:succeeded)
  failing = each(0..=30)
  Fs.failing_changes = [failing]
  bench.delivery.advance(edit bench.work, edit bench.progress)
  is_delivered = bench.finish() == :delivered
  expect is_delivered == (delivered() == ["a"])
  if failing == 0 or failing == 30 { expect is_delivered == (failing == 30) }
}

fn Bench.hear_and_advance(edit self) {
  @work.hear(edit @progress, 5ms)
  @delivery.advance(edit @work, edit @progress)
}

// Plays an exporter that writes a's set, and runs on until its check has begun.
fn Bench.rewrite(edit self, contents: Str) {
  for extension in ["jpg", "txt"] { io.save("work/a.{extension}", contents) }
  @work.hear(edit @progress, 5ms)
  @progress.see_running(Look { at: Clock.monotonic() + 250ms, running: [7] })
  @delivery.advance(edit @work, edit @progress)
}

fn Bench.end_check(edit self) {
  @delivery.wait(forever)
  @delivery.advance(edit @work, edit @progress)
}

// With --swap, it has delivered "old" as a's set.
fn Bench.swapping() -> Bench {
  var bench = Bench { ..Bench.new(), progress: Progress.new([false; 3], 2, 250ms, swaps: true) }
  bench.rewrite("old")
  bench.end_check()
  bench
}

test "a delivered set whose bytes have changed under cover of a date waits as any rewrite does" {
  var bench = Bench {
    ..Bench.new(),
    progress: Progress.new([false; 3], 2, 250ms, each(false, true)),
  }

  bench.rewrite("old")
  bench.end_check()
  (is_changed, moves_on, is_crash) = (each(true, false), each(true, false), each(true, false))
  if is_changed { Fs.files["work/a.jpg"] = copy "new".bytes }
  file_details.set_times(
    "work/a.jpg",
    system.FileTime.from_seconds(1),
    system.FileTime.from_seconds(1),
  )
  if moves_on { io.save("work/b.jpg", "next") }
  for _ in 0..2 {
    bench.hear_and_advance()
    bench.progress.see_running(Look { at: Clock.monotonic() + 1s, running: [7] })
    bench.hear_and_advance()
  }

  bench.progress.end(if is_crash { :crashed } else { :succeeded })
  bench.hear_and_advance()
  is_lost = is_changed and is_crash and not moves_on
  expect bench.finish() == if is_lost { :doubtful(:half_rewritten) } else { :delivered }
}

fn shows(folder: Str, contents: Str) -> Bool {
  ["jpg", "txt"].all(ending => Fs.files.get("out/{folder}/a/a.{ending}")?.utf8_lossy() == contents)
}

fn has_logged_withdrawal() -> Bool { Log.lines.any(line => line.contains("withdrawn")) }

test "with --swap, a set stays until its new version has passed, and no copy of it is kept" {
  Fs.supports_swaps = each(true, false)
  var bench = Bench.swapping()
  always(() => shows("delivered", "old"), () => bench.rewrite("new"))
  always(
    () => shows("delivered", "old") or shows("delivered", "new") or not Fs.supports_swaps,
    () => bench.end_check(),
  )

  expect shows("delivered", "new") and not has_logged_withdrawal()
  expect io.list_names("out/checking") == [] and io.list_names("out/withdrawn") == []
  expect bench.finish() == :delivered
}

test "with --swap, a set is withdrawn once its new version is refused, and can still come back" {
  var bench = Bench.swapping()
  Exec.register_once("check", Script { code: 1 })
  bench.rewrite("bad")
  bench.end_check()
  bench.hear_and_advance()
  expect delivered() == [] and shows("withdrawn", "old") and has_logged_withdrawal()
  expect bench.progress.photos[0].outcome() is :doubtful(:refused(_))
  bench.rewrite("new")
  expect bench.finish() == :delivered and shows("delivered", "new")
}

test "with --swap, a set stays if it's touched during its check, whatever the check says" {
  var bench = Bench.swapping()
  Exec.register_once("check", Script { steps: [:sleep(1s)], code: each(0, 1) })
  always(
    () => shows("delivered", "old"),
    () => {
      bench.rewrite("draft")
      match each(0..3) {
        0 => io.save("work/a.jpg", "longer draft")
        1 => io.remove("work/a.jpg")
        else => edit_quietly("work/a.jpg")  // Only its event shows this, after the check has ended.
      }

      bench.end_check()
      bench.hear_and_advance()
      bench.rewrite("final")
    },
  )

  expect bench.finish() == :delivered and shows("delivered", "final")
}

test "with --swap, a failure to copy or compare withdraws no set that has changed since" {
  var bench = Bench.swapping()
  always(
    () => shows("delivered", "old"),
    () => {
      is_copied = each(true, false)
      if is_copied { bench.rewrite("draft") }
      Fs.denied = ["out/checking/a"]
      if is_copied { bench.end_check() } else { bench.rewrite("draft") }
      expect bench.progress.photos[0].stage is :refused(_)
      Fs.denied = []
      Fs.files["work/a.jpg"] = copy "unheard".bytes
      bench.hear_and_advance()
      bench.rewrite("final")
    },
  )

  expect bench.finish() == :delivered and shows("delivered", "final")
}

test "with --swap, a set is withdrawn if its check is abandoned" {
  var bench = Bench.swapping()
  bench.rewrite("new")
  bench.delivery.finish(edit bench.progress)
  expect bench.progress.photos[0].outcome() == :doubtful(:unchecked)
  expect delivered() == [] and shows("withdrawn", "old")
}

test "whichever change to the disk fails in a swap, the set is replaced or else withdrawn whole" {
  Fs.supports_swaps = each(true, false)
  var bench = Bench.swapping()
  bench.rewrite("new")
  failing = each(0..=20)
  Fs.failing_changes = [failing]
  always(
    () => shows("delivered", "old")
      or shows("delivered", "new")
      or not Fs.is_folder("out/delivered/a"),
    () => bench.end_check(),
  )

  bench.delivery.finish(edit bench.progress)
  is_delivered = bench.progress.photos[0].outcome() is :delivered
  if is_delivered {
    expect shows("delivered", "new")
  } else {
    expect delivered() == [] and (shows("withdrawn", "old") or shows("withdrawn", "new"))
  }

  if failing == 0 or failing == 20 { expect is_delivered == (failing == 20) }
}
