// The loop that follows the exporter, and delivers sets as they're finished.
import io
import ./delivery { Delivery }
import ./exporter { Exporter }
import ./file_state { Ending, Look }
import ./photo { Photo }
import ./progress { Progress }
import ./stop_requests { StopRequests }
import ./work_folder { WorkFolder, long_quiet, short_quiet }

pub data Runner {
  work: WorkFolder,
  progress: Progress,
  delivery: Delivery,
  stall: Duration? = none,  // how long the exporter may go without changing a set's file
}

pub data Report {
  photos: List<Photo>,
  has_crashed: Bool,
  // Whether salvage itself went wrong, so that the outcomes or delivered/ may not be up to date.
  has_gone_wrong: Bool,
}

// How often to look at the exporter's processes.
const look_interval = 50ms

// Whatever goes wrong, this returns an outcome for every photograph. A signal stops the exporter,
// and a second stops the checks.
pub fn Runner.run(edit self, take exporter: Exporter, edit stops: StopRequests) -> Report {
  var ending = Ending.crashed, has_gone_wrong = false
  {
    ending = @follow(edit exporter, edit stops)
    @conclude(ending)
    @finish_checks(edit stops)
  } catch io.Error(e) {
    Log.line("salvage: {e}")
    has_gone_wrong = true
    if not exporter.has_ended() { _ = exporter.stop() }

    // It may have rewritten a published set since the last event was heard.
    @work.compare_all(edit @progress) catch again { Log.line("salvage: {again}") }
  }

  @delivery.finish(edit @progress)
  @delivery.compare_waiting(@work.top, edit @progress)
  if @progress.photos.any(photo => photo.is_stale()) { has_gone_wrong = true }
  Report { photos: @progress.photos, has_crashed: ending is :crashed, has_gone_wrong }
}

// Reads any new request to stop. If it's the first, this tells the user what another would do.
fn acknowledge(edit stops: StopRequests) {
  if stops.receive() and not stops.is_repeated {
    Log.line("salvage: the checks of finished sets will still run, but another Ctrl-C skips them")
  }
}

fn Runner.follow(edit self, edit exporter: Exporter, edit stops: StopRequests) -> Ending {
  started = Clock.monotonic()
  var next_look = started + look_interval
  while not exporter.has_ended() {
    @delivery.wait(max(next_look - Clock.monotonic(), 0s))
    @work.hear(edit @progress, short_quiet)
    acknowledge(edit stops)

    // Stopping counts as a crash, so an exporter that has exited is left to end as it would have.
    if stops.is_repeated or stops.has_any() and exporter.is_running() { return @stop(exporter) }

    if Clock.monotonic() >= next_look {
      if @look_at(edit exporter) is some(running_at) and @has_stalled(started, running_at) {
        Log.line("salvage: the exporter has stalled")
        return @stop(exporter)
      }

      next_look = Clock.monotonic() + look_interval
    }

    @delivery.advance(edit @work, edit @progress)
  }

  exporter.wait()
}

fn Runner.stop(edit self, exporter: Exporter) -> Ending {
  @progress.see_stopped()
  exporter.stop()
}

// Whether the exporter, which was running at that time, had by then changed nothing for too long.
fn Runner.has_stalled(edit self, started: MonotonicTime, running_at: MonotonicTime) -> Bool {
  limit = @stall else return false
  @work.compare_open(edit @progress)
  if running_at - (@work.changed_at else started) < limit { return false }

  // Salvage may have been too busy to hear of a change.
  @work.hear(edit @progress, short_quiet)
  @work.compare_all(edit @progress)
  running_at - (@work.changed_at else started) >= limit
}

// Returns a time at which the exporter itself was running, or none if it no longer is.
fn Runner.look_at(edit self, edit exporter: Exporter) -> MonotonicTime? {
  claim before Progress.see_running(_, look) { look.running.has(old exporter.pid) }

  // The time is read first, so that whatever is found running was still running then.
  at = Clock.monotonic()
  survey = exporter.survey()
  @work.see_writers(survey.writers, edit @progress, survey.mapped)
  if survey.running.has(exporter.pid) {
    @progress.see_running(Look { at, running: survey.running, parents: survey.parents })
    at
  } else {
    @work.hear(edit @progress, short_quiet)  // Its own last writes still count.
    @progress.see_stopped(survey.running)
    none
  }
}

// Decides about the files that were closed too late for a look to confirm them.
fn Runner.conclude(edit self, ending: Ending) {
  @work.hear(edit @progress, long_quiet)
  @work.end_dating(edit @progress)
  @work.see_writers(Map(), edit @progress)
  @work.compare_all(edit @progress)
  @delivery.find_outdated(@work.top, edit @progress)
  @progress.end(ending)
}

fn Runner.finish_checks(edit self, edit stops: StopRequests) {
  loop {
    acknowledge(edit stops)
    if stops.is_repeated { return }
    @delivery.advance(edit @work, edit @progress)
    if @delivery.is_idle() { return }
    @delivery.wait(look_interval)
  }
}
