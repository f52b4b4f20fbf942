// Runs with --stall.
import file_details
import io
import system
import tasks
import /src/main { listed, register_exporter, run_main, set_options, show_exporter }

with main

// Runs main with a --stall of 1s on an exporter that does `act` after 500 ms, and exits with 0
// after a minute. Returns how long the run took.
fn time_with_stall(act: concurrent fn() fails io.Error) -> Duration {
  set_options("--stall 1s")
  register_exporter(1m, 0)
  started = Clock.monotonic()
  (ended, _) = tasks.all(
    () => {
      _ = run_main()
      Clock.monotonic()
    },
    () => {
      _ = tasks.sleep(500ms)
      act()
    },
  )

  ended - started
}

fn has_stalled() -> Bool { Log.lines.any(line => line.contains("stalled")) }

test "an exporter that changes no set's file stalls, counting from its start" {
  time = time_with_stall(
    () => for _ in 0..10 {
      io.save("work/export.log", "still here")
      _ = tasks.sleep(300ms)
    }
  )

  expect has_stalled() and Exec.signals.has(:term) and 1s <= time < 1500ms
}

test "an exporter that hangs with a file open stalls, counting from its last write" {
  time = time_with_stall(() => {
    for file in ["a.jpg", "a.txt", "b.txt"] { io.save("work/{file}", "whole") }
    picture = io.open_to_write("work/b.jpg")
    _ = tasks.sleep(200ms)
    picture.add("half")
    while not has_stalled() { _ = tasks.sleep(10ms) }
    picture.close()
  })

  expect 1700ms <= time < 2200ms
  expect listed("delivered") == ["a"] and listed("doubtful") == ["b"]
}

type Change = write | unheard_write | write_to_mapping | touch | remove

test "any change to a set's file puts off a stall" {
  change = each(Change.all)
  files: [Str] = ["a.jpg", "a.txt", "b.jpg", "b.txt", "c.jpg", "c.txt"]
  for file in files { Fs.files["work/{file}"] = [] }
  _ = time_with_stall(() => {
    mapped = if change is :write_to_mapping { io.open_to_write("work/a.jpg") } else { none }
    if mapped is some(file) { file.add("first") }
    for index, file in files {
      _ = tasks.sleep(400ms)
      time = system.FileTime.from_seconds(index)
      match change {
        :write => io.save("work/{file}", "new")
        :unheard_write => Fs.files["work/{file}"] = copy "new".bytes
        :write_to_mapping => Fs.files["work/a.jpg"] = List.filled(index, u8(0))
        :touch => file_details.set_times("work/{file}", time, time)
        :remove => io.remove("work/{file}")
      }
    }

    expect not has_stalled()
  })

  expect has_stalled()
}

test "an exporter that has exited doesn't stall while its leftover processes are waited for" {
  _ = time_with_stall(() => show_exporter(false))
  expect not has_stalled()
}
