// The exporter's process, and everything that it starts.
import cli
import exec
import unix
import ./file_state { Ending, Pid }
import ./processes { Survey }

pub type Exporter {
  child: exec.Child,
  pub readonly pid: Pid,
  // The runtime's process that started the exporter, and adopts its orphans. It's none if the
  // exporter ended before this could be read.
  keeper: Pid?,
  // When any of its processes was last seen running.
  last_seen: MonotonicTime,
}

pub data Invocation { program: cli.Setting, arguments: List<Text> }

// Stands for the path of an attempt's list in the exporter's arguments.
const placeholder = "\{list}"

pub fn Invocation.takes_list(self) -> Bool { @arguments.any(word => word.contains(placeholder)) }

pub fn Invocation.with_list(self, path: Str) -> Invocation {
  Invocation { ..self, arguments: @arguments.map(word => word.replace(placeholder, path)) }
}

pub data CannotRun { program: Text, reason: LogLine }

pub CannotRun is Shown {
  fn text(self) -> LogLine { "can't run {@program}: {@reason}" }
}

// How long the exporter has between SIGTERM and SIGKILL.
const grace = 5s

pub fn Exporter.start(invocation: Invocation, settle: Duration) -> Exporter {
  options = exec.Start {
    // Outside the terminal's foreground group, a read from the terminal would pause it for good.
    input: if Terminal.is_terminal(:input) { :discard } else { :inherit },
    output: :inherit,
    error: :inherit,
    // Processes that it leaves behind are killed, but not before its own closes have settled.
    group: :tree(settle + 1s),
  }

  program = invocation.program
  last_seen = Clock.monotonic()
  child = match exec.start(exec.any_program(program.setting(), invocation.arguments), options) {
    :started(started) => started
    :not_runnable => fail CannotRun { program: program.text(), reason: "it isn't a program" }
    :failed(cause) => fail CannotRun { program: program.text(), reason: "{cause}" }
  }

  pid = Exec.pid(child)
  Exporter { child, pid, keeper: processes.parent_of(pid), last_seen }
}

// This is only about its own process, and not those that it has started.
pub fn Exporter.is_running(self) -> Bool { processes.is_running(@pid) }

// Whether all of its processes have gone.
pub fn Exporter.has_ended(self) -> Bool { Exec.has_ended(@child) }

pub fn Exporter.survey(edit self) -> Survey {
  keeper = @keeper else return Survey {}
  now = Clock.monotonic()
  var survey = processes.survey_below(keeper)
  survey.parents.swap_remove(@pid)  // Only its orphans are to be seen as the keeper's children.
  if not survey.running.is_empty() { @last_seen = now }
  survey
}

// Waits for it to end, and says how it did.
pub fn Exporter.wait(self) -> Ending {
  left_processes = exec.wait_and_kill_leftovers(@child) != false
  match exec.wait_for_end(@child) {
    :exited(0) => {
      if not left_processes { return :succeeded }
      Log.line("salvage: the exporter left processes running, which were killed")
      return :left_processes(@last_seen)
    }
    :exited(code) => Log.line("salvage: the exporter failed with exit code {code}")
    :killed(signal) => Log.line("salvage: the exporter was killed by signal {signal}")
    :gone | :timed_out => Log.line("salvage: the exporter wasn't seen to end")
  }

  :crashed
}

// An exporter that's told to stop may close a half-written file and exit with 0, so this counts as
// a crash however it ends.
pub fn Exporter.stop(self) -> Ending {
  Log.line("salvage: stopping the exporter")
  _ = exec.stop(@child, :term, grace)
  :crashed
}
