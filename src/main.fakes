// A fake machine on which tests run the real main, and the helpers that they share. An exporter
// doesn't show in its /proc without `register_exporter`, so its sets are delivered once it has
// ended.
import clock { FakeRandom }
import exec { FakeExec, FakeStreams, Script, Scripts }
import file_details
import net
import sim
import sockets { FakeSignals }
import system { Disks, FakeDisk, FakeEnv, FakeLog, FakeStdout }
import tasks
import unix { FakeProcess, FakeTerminal, FakeWatch }

fn machine() -> FakeDisk {
  var disk = FakeDisk.new()
  disk.files["photos"] = copy "a\nb\nc\n".bytes
  disk.files["/proc/4242/task/4242/children"] = []
  disk
}

fn programs() -> FakeExec {
  var fake = FakeExec.new()
  fake.register("export", Script { steps: [:sleep(2s)] })
  fake.register("check", Script {})
  fake
}

const usual_options =
  "--photos photos --file \{}.jpg --file \{}.txt --work work --out out --check check"

fn command_line(options: Str, arguments: Str) -> List<Text> {
  "{options} {usual_options} export {arguments}".words().map(word => copy word)
}

with Env = FakeEnv { arguments: command_line("", "") },
  Fs, Disk, Disks, FileInfo, FileControl = machine(),
  Watch = FakeWatch.new(),
  Exec, Scripts = programs(),
  Net = FakeStreams.new(),
  Signals = FakeSignals.new(),
  Process = FakeProcess.new(),
  Terminal = FakeTerminal.new(),
  Random = FakeRandom.new(),
  Stdout, Console = FakeStdout.new(),
  Log = FakeLog.new()

// Gives later runs these options as well as the usual ones, and their exporter these arguments.
pub fn set_options(options: Str, arguments: Str = "") {
  Env.arguments = command_line(options, arguments)
}

pub fn run_main() -> u8 { main() }

// Runs main, has `exporter` do its work a second in, and returns the exit code.
pub fn run_beside<E>(exporter: concurrent fn() fails E) -> u8 {
  (code, _) = tasks.all(
    () => main(),
    () => {
      _ = tasks.sleep(1s)
      exporter()
    },
  )

  code
}

// Runs main while the exporter writes these files, each with `text` or else with its own name.
pub fn export(files: [Str], denied: [Text] = [], text: Str? = none) -> u8 {
  run_beside(() => {
    Fs.denied = denied
    for file in files { _ = Fs.write("work/{file}", text else file) }
  })
}

// Runs main with --swap, while the exporter writes these files a second time.
pub fn export_anew(files: [Str], denied: [Text] = []) -> u8 {
  set_options("--swap")
  export(files, denied, "new")
}

pub fn show_exporter(is_running: Bool) {
  Fs.files["/proc/99/task/99/children"] = if is_running { copy "100 ".bytes } else { [] }
  Fs.files["/proc/100/task/100/stat"] = copy "100 (export) S 99 100 9 0 -1 4194304 0".bytes
}

// Has the next exporter show in /proc, so that looks find it running.
pub fn register_exporter(time: Duration, code: Int) {
  Exec.register("export", Script { steps: [:sleep(time)], code })
  Exec.pid.answer_next(100)
  show_exporter(true)
}

pub fn exports_started() -> Int { Exec.calls.count(call => call[0] == "export") }

pub fn printed() -> Text { Stdout.out.utf8_lossy() }

pub fn listed(list: Str) -> List<Text> {
  io.read_text("out/lists/{list}.txt").lines().map(name => copy name)
}

// This reads the fake disk directly, so that salvage can't act between two files.
pub fn set_in(folder: Str, name: Str) -> List<Text?> {
  ["jpg", "txt"].map(extension => Fs.files.get("{folder}/{name}.{extension}")?.utf8_lossy())
}

// The requested photographs, for generated tests to choose from.
pub table Name | text: Str {
  a            | "a"
  b            | "b"
  c            | "c"
}
