// These run the real main with fakes, for the failures that the scripts in test/ can't cause. The
// exporter doesn't show in the fake /proc, so its sets are delivered only once it has ended.
import clock { FakeRandom }
import exec { FakeExec, FakeStreams, Script, Scripts }
import file_details
import net
import sockets { FakeSignals }
import system { Disks, FakeDisk, FakeEnv, FakeLog, FakeStdout }
import tasks
import unix { FakeProcess, FakeTerminal, FakeWatch }

fn machine() -> FakeDisk {
  var disk = FakeDisk.new()
  disk.files["photos"] = copy "a\nb\nc\n".bytes
  disk.files["/proc/4242/task/4242/children"] = []
  disk
}

fn programs() -> FakeExec {
  var fake = FakeExec.new()
  fake.register("export", Script { steps: [:sleep(2s)] })
  fake.register("check", Script {})
  fake
}

const command_line =
  "--photos photos --file \{}.jpg --file \{}.txt --work work --out out --check check export"

with Env = FakeEnv { arguments: command_line.words().map(word => copy word) },
  Fs, Disk, Disks, FileInfo, FileControl = machine(),
  Watch = FakeWatch.new(),
  Exec, Scripts = programs(),
  Net = FakeStreams.new(),
  Signals = FakeSignals.new(),
  Process = FakeProcess.new(),
  Terminal = FakeTerminal.new(),
  Random = FakeRandom.new(),
  Stdout, Console = FakeStdout.new(),
  Log = FakeLog.new()

// Runs main while the exporter writes these files, and returns the exit code.
fn export(files: [Str], denied: [Text] = []) -> u8 {
  (code, _) = tasks.all(
    () => main(),
    () => {
      _ = tasks.sleep(1s)
      Fs.denied = denied
      for file in files { _ = Fs.write("work/{file}", file) }
    },
  )

  code
}

fn printed() -> Text { Stdout.out.utf8_lossy() }

test "it delivers what's whole, and lists the rest" {
  expect export(["a.jpg", "a.txt", "b.jpg"]) == 1
  expect printed() == "doubtful b: this run left no b.txt\n1 delivered, 1 doubtful, 1 missing\n"
  expect io.read_text("out/lists/retry.txt") == "b\nc\n"
  expect export(["b.jpg", "b.txt", "c.jpg", "c.txt"]) == 0
}

test "lists that can't be saved are printed" {
  expect export(["a.jpg", "a.txt"], denied: ["out/.lists"]) == 3
  expect printed() == "delivered a\nmissing b\nmissing c\n1 delivered, 0 doubtful, 2 missing\n"
}

test "a set that can't be withdrawn isn't listed as delivered" {
  _ = export(["a.jpg", "a.txt"])
  expect export(["a.jpg"], denied: ["out/withdrawn/a"]) == 3
  expect io.read_text("out/lists/doubtful.txt") == "a\n"
}

test "if the watch fails, the exporter is stopped and the lists are still saved" {
  Watch.read.answer_next(:failed(:other))
  expect main() == 3 and Exec.signals.has(:term)
  expect io.read_text("out/lists/missing.txt") == "a\nb\nc\n"
}

test "a set that's rewritten as the watch fails is still withdrawn" {
  _ = export(["a.jpg", "a.txt"])
  Exec.register("export", Script { steps: [:sleep(2s)], ignores_signals: true })
  Watch.read.answer_next(:failed(:other))
  expect export(["a.jpg"]) == 3 and io.list_names("out/delivered") == []
}

test "an earlier run's set that has lost a file is no longer delivered" {
  _ = export(["a.jpg", "a.txt"])
  io.remove("out/delivered/a/a.txt")
  expect export([]) == 1 and io.list_names("out/delivered") == []
}

test "a rewrite that the last run couldn't withdraw is withdrawn by the next" {
  _ = export(["a.jpg", "a.txt"])
  _ = tasks.sleep(1s)
  io.save("work/a.jpg", "newer")
  expect export([]) == 1 and io.list_names("out/delivered") == []
  expect io.read_text("out/lists/retry.txt") == "a\nb\nc\n"
}

test "an earlier run's set stays if it's retouched, or its originals are cleared away or touched" {
  _ = export(["a.jpg", "a.txt"])
  _ = tasks.sleep(1s)
  match each(0..4) {
    0 => io.save("out/delivered/a/a.jpg", "retouched")
    1 => io.remove_tree("work")
    2 => io.save("work/a.jpg", "a.jpg")
    else => file_details.chmod("work/a.jpg", 0)
  }

  _ = export([])
  expect io.read_text("out/lists/delivered.txt") == "a\n"
}

test "whenever the power fails, no set is left in part, and another run finishes the job" {
  files: [Str] = ["a.jpg", "a.txt", "b.jpg", "b.txt", "c.jpg", "c.txt"]
  changes = each(0..=150)
  Disk.power_loss_after = changes
  code = export(files)
  if changes == 150 { expect code == 0 }  // So no change was left out.
  Disk.restart(changes)
  for file in files {
    folder: Path = "out/delivered/{file.cut('.').0}"
    if io.exists(folder) { expect io.read_text("{folder}/{file}") == file }
  }

  expect export(files) == 0
}
