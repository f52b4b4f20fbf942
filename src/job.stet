// The whole run: what was asked for, and what has become of each photograph so far.
import io
import ./delivery { CheckOptions, Delivery }
import ./exporter { Exporter, Invocation }
import ./out_folder { OutFolder }
import ./photo { Outcome }
import ./plan { Plan, Retries }
import ./progress { Progress }
import ./request { Request }
import ./runner { Runner }
import ./stop_requests { StopRequests }
import ./work_folder { WorkFolder }

pub data Setup { work: Path, check: CheckOptions, settle: Duration, stall: Duration?, swaps: Bool }

pub data CannotMove { path: Text, cause: io.Error }

pub CannotMove is Shown {
  fn text(self) -> LogLine { "{@path} couldn't be moved to unfinished/: {@cause}" }
}

pub type Job {
  setup: Setup,
  pub readonly request: Request,
  pub readonly out: OutFolder,
  // The requested photographs, and the other sets that were in delivered/ at the latest look.
  followed: Request,
  // This has every set that was ever requested or found delivered, with the requested ones first.
  pub readonly outcomes: Map<Text, Outcome>,
  // The requested photographs that have had their attempt alone, in the order requested.
  pub readonly tried_alone: List<Text> = [],
  pub readonly has_gone_wrong: Bool = false,  // whether salvage itself went wrong
}

pub fn Job.open(request: Request, take out: OutFolder, setup: Setup) -> Job {
  outcomes = Map.of(request.photos, name => (copy name, Outcome.missing))
  is_after_kill = out.is_marked_running()
  var job = Job { setup, request, out, followed: request, outcomes }
  job.take_stock()
  if is_after_kill { job.compare_unrequested() }
  job
}

// Finds the sets that are delivered, and withdraws the requested ones that shouldn't be.
fn Job.take_stock(edit self) {
  requested = Set.of(@request.photos)
  others = @out.delivered_sets(@request).filter(name => not requested.has(name))
  @followed = @request.with_earlier(others)
  for name in others { @outcomes[name] = :delivered }
  for name in requested {
    if @may_stay_delivered(name) { @outcomes[name] = :delivered } else { @withdraw(name) }
  }
}

// A run that was killed may have left any set in its old form, and not only a requested one.
fn Job.compare_unrequested(edit self) {
  names = @outcomes.keys()
  for name in names[@request.photos.size..] {
    if not @may_stay_delivered(name) {
      @withdraw(name)
      Log.line("salvage: {name}: withdrawn, as its originals differ")
    }
  }
}

// The set may have lost a file, or the last run may have ended before it could withdraw it.
fn Job.may_stay_delivered(self, name: Str) -> Bool {
  paths = @request.paths_for(name)
  @out.has_delivered(name, paths)
    and not paths.any(path => @out.is_outdated(name, path, @setup.work))
}

fn Job.withdraw(edit self, name: Str) {
  if @outcomes[name] is :delivered { @outcomes[name] = :missing }
  @out.withdraw(name)
}

// Does all of the exporting. Fails only if the exporter wasn't started.
pub fn Job.run(edit self, invocation: Invocation, retries: Retries?, edit stops: StopRequests) {
  @out.share().while_running(() => {
    if retries is some(count) {
      @export_in_attempts(invocation, count, edit stops)
    } else {
      _ = @export(invocation, edit stops)
    }
  })
}

// Runs the exporter once, and returns whether it crashed. Fails only if it wasn't started.
fn Job.export(edit self, invocation: Invocation, edit stops: StopRequests) -> Bool {
  kept = @followed.photos.map(name => @outcomes[name] is :delivered)
  work = WorkFolder.open(@setup.work, @followed)
  var progress = Progress.new(kept, @followed.patterns.size, @setup.settle, @setup.swaps)
  work.report_cleared(edit progress)
  delivery = Delivery.new(@out.share(), @followed, @setup.check)
  var runner = Runner { work, progress, delivery, stall: @setup.stall }

  report = runner.run(Exporter.start(invocation, @setup.settle), edit stops)
  for photo, name in @followed.photos {
    @outcomes[name] = report.photos[photo].outcome_after(@outcomes[name])
  }

  @has_gone_wrong = report.has_gone_wrong
  report.has_crashed
}

fn Job.requested_outcomes(self) -> List<Outcome> { @request.photos.map(name => @outcomes[name]) }

// Runs the exporter as often as it takes. Fails only if the first attempt couldn't be started.
fn Job.export_in_attempts(
  edit self,
  invocation: Invocation,
  retries: Retries,
  edit stops: StopRequests,
) {
  var plan = Plan.new(@requested_outcomes(), retries), is_first = true
  while not plan.list.is_empty() and not @has_gone_wrong and not stops.poll() {
    names = plan.list.map(photo => copy @request.photos[photo])
    has_crashed = {
      if not is_first { @take_stock() }
      @clear_unfinished(edit stops)
      if stops.poll() { break }
      Log.line("salvage: exporting {names.size} of {@request.photos.size}")
      @export(invocation.with_list(@out.save_attempt(names)), edit stops)
    } catch e {
      if is_first and e is not CannotMove(_) { fail e }
      Log.line("salvage: {e}")
      @has_gone_wrong = true
      break
    }

    plan.advance(@requested_outcomes(), has_crashed)
    is_first = false
  }

  if plan.has_run_out() { Log.line("salvage: the retries have run out") }
  for photo, name in @request.photos {
    if plan.was_alone[photo] { @tried_alone.push(name) }
  }
}

// Leaves nothing for an exporter to skip because it exists, and no half file for it to retag.
fn Job.clear_unfinished(edit self, edit stops: StopRequests) {
  claim before OutFolder.take_unfinished(_, name, path, _) {
    (old @request).photos.has(name)
      and (old @outcomes).get(name) is not some(:delivered)
      and (old @request).paths_for(name).has(path)
  }

  for name in @request.photos.filter(name => @outcomes[name] is not :delivered) {
    if stops.poll() { return }
    for path in @request.paths_for(name).filter(path => work_folder.has_file(@setup.work, path)) {
      @out.take_unfinished(name, path, @setup.work) catch cause { fail CannotMove { path, cause } }
    }
  }
}
