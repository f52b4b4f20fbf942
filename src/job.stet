// The whole run: what was asked for, and what has become of each photograph so far.
import sockets { SignalQueue }
import unix
import ./delivery { CheckOptions, Delivery }
import ./exporter { Exporter, Invocation }
import ./out_folder { OutFolder }
import ./photo { Outcome }
import ./progress { Progress }
import ./request { Request }
import ./runner { Runner }
import ./work_folder { WorkFolder }

pub data Setup { work: Path, check: CheckOptions, settle: Duration, stall: Duration? }

pub type Job {
  setup: Setup,
  pub readonly asked: Request,
  pub readonly out: OutFolder,
  // The requested photographs, and the other sets that were in delivered/ at the latest look.
  followed: Request,
  // This has every set that was ever followed, with the requested ones first.
  pub readonly outcomes: Map<Text, Outcome>,
  pub readonly has_gone_wrong: Bool = false,
  pub readonly signal: unix.SignalKind? = none,  // the latest request to stop
}

pub fn Job.open(asked: Request, take out: OutFolder, setup: Setup) -> Job {
  outcomes = Map.of(asked.photos, name => (copy name, Outcome.missing))
  var job = Job { setup, asked, out, followed: asked, outcomes }
  job.take_stock()
  job
}

// Finds the sets that are delivered, and withdraws the requested ones that shouldn't be.
fn Job.take_stock(edit self) {
  @followed = @asked.with_earlier(@out.delivered_sets(@asked))
  for name in @followed.photos[@asked.photos.size..] { @outcomes[name] = :delivered }
  for name in @asked.photos {
    // The set may have lost a file, or the last run may have ended before it could withdraw it.
    paths = @asked.paths_for(name)
    is_whole = @out.has_delivered(name, paths)
    if is_whole and not paths.any(path => @out.is_outdated(name, path, @setup.work)) {
      @outcomes[name] = :delivered
    } else {
      @out.withdraw(name)
    }
  }
}

// Runs the exporter once. Fails only if it wasn't started.
pub fn Job.export(edit self, invocation: Invocation, signals: SignalQueue) {
  kept = @followed.photos.map(name => @outcomes[name] is :delivered)
  work = WorkFolder.open(@setup.work, @followed)
  var progress = Progress.new(kept, @followed.patterns.size, @setup.settle)
  work.report_cleared(edit progress)
  delivery = Delivery.new(@out.share(), @followed, @setup.check)
  var runner = Runner { work, progress, delivery, stall: @setup.stall }

  report = runner.run(Exporter.start(invocation, @setup.settle), signals)
  for photo, name in @followed.photos { @outcomes[name] = report.outcomes[photo] }
  @has_gone_wrong = report.has_failed or report.outcomes.has(:doubtful(:not_withdrawn))
  @signal = runner.signal
}
