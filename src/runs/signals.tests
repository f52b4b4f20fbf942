// Runs that get one signal or two, at each stage.
import exec { Script }
import io
import tasks
import unix
import /src/main {
  export, exports_started, listed, register_exporter, run_beside, set_in, set_options,
  show_exporter,
}

with main

// Delivers every set, and retags them in a run whose exporter exits with 0 after 2s, perhaps
// leaving an idle process for a second more. The checks then take 3s in all.
fn retag_with_signals(signals: [(Duration, unix.SignalKind)], leaves_process: Bool) {
  _ = export(["a.jpg", "a.txt", "b.jpg", "b.txt", "c.jpg", "c.txt"])
  io.save("photos", "a\nb\nc\nd")
  set_options("--jobs 1 {each("", "--swap")} {each("", "--retries 9")}", arguments: "\{list}")
  Exec.register("check", Script { steps: [:sleep(1s)] })
  register_exporter(if leaves_process { 3s } else { 2s }, 0)
  for (time, signal) in signals { Signals.after(time, signal) }
  _ = run_beside(() => {
    for name in ["a", "b", "c"] {
      for ending in ["jpg", "txt"].first_items(if name == "c" { 1 } else { 2 }) {
        _ = Fs.write("work/{name}.{ending}", "tagged")
      }
    }

    _ = tasks.sleep(1s)
    show_exporter(false)
    Fs.files.swap_remove("/proc/100/task/100/stat")
  })

  expect Signals.exit_signal == signals.last()?.1 and exports_started() == 2
}

test "one signal costs no finished set, whenever it comes" {
  time = 1400ms + 250ms * each(0..9)
  retag_with_signals([(time, each(:int, :term, :hup))], each(false, true))

  // Until the exporter exits, it may have more of c to rewrite.
  finished = ["a", "b", "c"].first_items(if time < 2s { 2 } else { 3 }).map(name => copy name)
  expect listed("delivered") == finished and io.list_names("out/delivered") == finished
  for name in finished { expect set_in("out/delivered/{name}", name)[0] == "tagged" }
}

test "a second signal skips the checks, whenever the first came" {
  first = each(1400ms, 1800ms, 2100ms)

  // A signal that comes again before salvage has read it counts once.
  (gap, second) = each((20ms, unix.SignalKind.term), (400ms, unix.SignalKind.int))
  retag_with_signals([(first, :int), (first + gap, second)], each(false, true))

  // The first check ends at about 2.3s.
  checked: List<Text> = if first + gap > 2300ms { ["a"] } else { [] }
  expect listed("delivered") == checked and io.list_names("out/delivered") == checked
  expect Log.lines.count(line => line.contains("another Ctrl-C skips them")) == 1
}
