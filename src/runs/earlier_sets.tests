// Runs that find an earlier run's sets in delivered/, and keep, withdraw or touch them up.
import file_details
import io
import tasks
import /src/main { export, listed, printed, register_exporter, run_beside }

with main

test "an earlier run's set that has lost a file is no longer delivered" {
  _ = export(["a.jpg", "a.txt"])
  io.remove("out/delivered/a/a.txt")
  expect export([]) == 1 and io.list_names("out/delivered") == []
}

test "a rewrite that the last run couldn't withdraw is withdrawn by the next" {
  _ = export(["a.jpg", "a.txt"])
  _ = tasks.sleep(1s)
  before = file_details.metadata("work/a.jpg", false) else panic("it was just exported")
  io.open_to_write("work/a.jpg").write_at(0, "newer")
  if each(true, false) {
    file_details.set_times("work/a.jpg", before.modified, before.accessed)
  }

  expect export([]) == 1 and io.list_names("out/delivered") == []
  expect io.read_text("out/lists/retry.txt") == "a\nb\nc\n"
}

test "a smaller second run follows the sets that it didn't ask for" {
  _ = export(["a.jpg", "a.txt"])
  io.save("photos", "b")
  is_whole = each(true, false)
  code = export(["b.jpg", "b.txt", "a.jpg", "a.txt"].first_items(if is_whole { 4 } else { 3 }))
  expect Exec.calls.count(call => call.has("./out/checking/a/a.jpg")) == 2
  expect code == 0 and io.list_names("out/delivered") == ["a", "b"]
  expect listed("delivered") == ["b"] and listed("retry") == []
}

test "a run leaves alone the sets that it neither asks for nor writes, and anything else there" {
  _ = export(["a.jpg", "a.txt"])
  _ = tasks.sleep(1s)
  io.save("work/a.jpg", "another wedding's")
  io.save("out/delivered/.DS_Store", "")
  io.make_folders("out/delivered/favorites")
  io.save("photos", "b")
  expect export(["b.jpg", "b.txt"]) == 0 and listed("delivered") == ["b"]
  expect io.list_names("out/delivered") == [".DS_Store", "a", "b", "favorites"]
}

test "an earlier run's set stays if it's retouched, or its originals are cleared away or touched" {
  _ = export(["a.jpg", "a.txt"])
  _ = tasks.sleep(1s)
  match each(0..4) {
    0 => io.save("out/delivered/a/a.jpg", "retouched")
    1 => io.remove_tree("work")
    2 => io.save("work/a.jpg", "a.jpg")
    else => file_details.chmod("work/a.jpg", 0)
  }

  _ = export([])
  expect io.read_text("out/lists/delivered.txt") == "a\n"
}

// Delivers a's set, and makes a second run on it, in which the exporter does `act`.
fn retry(code: Int, before: fn() fails io.Error, act: concurrent fn() fails io.Error) {
  io.save("photos", "a\nb")
  _ = export(["a.jpg", "a.txt"])
  _ = tasks.sleep(1s)
  before()
  Stdout.out = []
  register_exporter(5s, code)
  _ = run_beside(() => { act() })
}

fn retouch(file: Str) { io.save("out/delivered/a/{file}", "retouched") }

test "a touched-up set is doubtful for its differing file, unchecked, however the exporter ends" {
  retry(each(0, 1), () => retouch("a.txt"), () => io.save("work/a.jpg", "tagged"))
  expect printed().starts_with("doubtful a: this run left no a.txt\n")
  expect Exec.calls.count(call => call[0] == "check") == 1
}

test "a set whose old originals are of no use doesn't wait, once all of it has been written" {
  is_cleared = each(true, false)
  retry(
    1,
    () => if is_cleared { io.remove_tree("work") } else { retouch("a.txt") },
    () => {
      for file in ["a.jpg", "b.jpg"] { io.save("work/{file}", "new") }
      if not is_cleared { _ = tasks.sleep(1s) }
      io.save("work/a.txt", "new")
    },
  )

  expect listed("delivered") == ["a"]
}

test "a retouched file isn't replaced by an original that has only had its mode changed" {
  retry(0, () => retouch("a.jpg"), () => file_details.chmod("work/a.jpg", 0o600))
  expect printed().starts_with("doubtful a: this run left no a.jpg\n")
  expect io.read_text("out/withdrawn/a/a.jpg") == "retouched"
}
