// salvage --photos FILE --file PATTERN... --work FOLDER --out FOLDER --check PROGRAM EXPORTER...
import cli
import exec
import io
import sockets
import system
import unix
import ./delivery { CheckOptions, Delivery }
import ./exporter { CannotRun, Invocation }
import ./job { Job, Setup }
import ./lists { Lists }
import ./out_folder { OutFolder }
import ./photo { Doubt, Photo }
import ./plan { Retries }
import ./processes
import ./progress { Progress }
import ./request { Request }
import ./stop_requests { StopRequests }

// Nothing is published but at the end of a check.
claim never uses OutFolder.publish except [Delivery.publish_if_passed]

// Only a look or the exporter's end makes a file that this run wrote count as finished.
claim never uses Photo.confirm except [Progress.see_running, Progress.end]

// Files leave the work folder only as an attempt is prepared.
claim never uses OutFolder.take_unfinished except [Job.clear_unfinished]

// Runs a batch exporter, and checks and publishes each set of files as soon as it's finished.
data Options {
  photos: cli.File,      // the photographs' names, one on each line
  patterns: Patterns,    // a file of each set, with {} for the name. Give one for each file
  work: cli.File,        // where the exporter writes
  out: cli.File,         // where to put the delivered sets and the final lists
  check: cli.Setting,    // is given a set's files, and passes it by exiting with 0
  jobs: Jobs = 2,        // how many checks to run at once
  check_timeout: Time?,  // refuse a set whose check takes longer
  settle: Time = 250ms,  // how long the exporter has to outlive a file's close
  stall: Time?,          // stop an exporter that has changed no set's file for this long
  retries: Retries?,     // export in attempts, each on the names in {list}, of which N may fail
  swap: Bool,            // keep a touched-up set in delivered/ until its new version replaces it
  exporter: cli.Setting,
  arguments: cli.Rest,
}

Options is cli.Cli {
  photos as "--photos FILE"
  patterns as "--file PATTERN"
  work as "--work FOLDER"
  out as "--out FOLDER"
  check as "--check PROGRAM"
  retries as "--retries N"
  exporter as "EXPORTER"
  arguments as "ARGUMENT"
}

type Patterns = List<Text> where it.size > 0, "is needed at least once"
type Jobs = Size where it >= 1, "has to be 1 or more"
type Time = Duration where it > 0s, "has to be more than 0s"

table Exit      | code: u8 {
  all_delivered | 0
  some_left     | 1
  not_started   | 2
  went_wrong    | 3
}

data NestedFolders {}

NestedFolders is Shown {
  fn text(self) -> LogLine {
    "--work and --out have to be apart, with neither inside the other"
  }
}

data NoList {}

NoList is Shown {
  fn text(self) -> LogLine { "--retries needs \{list} in the exporter's arguments" }
}

// Finds every mistake that it can before anything is exported.
fn prepare(options: Options) -> Job {
  request = Request.parse(io.read_text(options.photos.path()), options.patterns)
  work_path = options.work.path()
  out_path = options.out.path()
  if io.is_within(work_path, out_path) or io.is_within(out_path, work_path) {
    fail NestedFolders {}
  }

  processes.check_support(Process.pid())
  exec.check_exists("{options.check.setting()}") catch cause {
    fail CannotRun { program: options.check.text(), reason: "{cause}" }
  }

  check = CheckOptions {
    program: options.check,
    max_running: options.jobs,
    time_limit: options.check_timeout else forever,
  }

  setup = Setup {
    work: work_path,
    check,
    settle: options.settle,
    stall: options.stall,
    swaps: options.swap,
  }

  Job.open(request, OutFolder.open(out_path, request.patterns), setup)
}

// `paths` are those of the set's files.
fn explain(doubt: Doubt, paths: [Text]) -> Text {
  match doubt {
    :left_open(part) => "{paths[part]} may have been open at the end"
    :unwritten(part) => "this run left no {paths[part]}"
    :half_rewritten => "the exporter ended as it was rewriting the set"
    :refused(reason) => reason
    :unchecked => "salvage stopped before the set was checked"
    :not_withdrawn => "it has changed, but the old version couldn't be withdrawn"
  }
}

// Saves the lists, and prints what's doubtful and why.
fn announce(job: Job) -> Exit {
  names = job.outcomes.keys()
  requested_count = job.request.photos.size
  lists = Lists.of(names, job.outcomes.values(), requested_count)
  var is_saved = true
  job.out.save_lists(lists) catch e {
    Log.line("salvage: the lists couldn't be saved, so they're printed in full: {e}")
    is_saved = false
  }

  for photo, name in names {
    match job.outcomes[name] {
      :delivered => if not is_saved and photo < requested_count { Console.line("delivered {name}") }
      :missing => if not is_saved { Console.line("missing {name}") }
      :doubtful(doubt) => {
        reason = explain(doubt, job.request.paths_for(name))
        Console.line("doubtful {name}: {system.unquoted_line(reason)}")
      }
    }
  }

  for name in job.tried_alone {
    if job.outcomes[name] is not :delivered { Console.line("gave up on {name}") }
  }

  Console.print(lists.summary())
  if job.has_gone_wrong or not is_saved { return :went_wrong }
  if lists.retry.is_empty() { :all_delivered } else { :some_left }
}

// Fails only if the exporter wasn't started.
fn salvage(options: Options) -> Exit {
  claim if options.retries is none { OutFolder.take_unfinished never called }

  invocation = Invocation { program: options.exporter, arguments: options.arguments.texts() }
  if options.retries is not none and not invocation.takes_list() { fail NoList {} }

  var job = prepare(options)
  (exit, last_signal) = sockets.receive_signals([:int, :term, :hup], signals => {
    var stops = StopRequests.new(signals)
    job.run(invocation, options.retries, edit stops)
    (announce(job), stops.latest)
  })

  // Ending by the signal tells a shell's retry loop to stop too.
  if last_signal is some(signal) { Signals.exit_with_signal(signal) }
  exit
}

fn main() -> u8 {
  options = cli.read<Options>("salvage") catch e { return cli.report(e) }
  exit = salvage(options) catch e { return io.report(Exit.not_started.code, "salvage: {e}") }
  exit.code
}
