// The loop that follows the exporter, and delivers sets as they're finished.
import io
import sockets { SignalQueue }
import unix
import ./delivery { Delivery }
import ./exporter { Exporter }
import ./file_state { Ending, Look }
import ./photo { Outcome }
import ./progress { Progress }
import ./work_folder { WorkFolder }

pub data Runner {
  work: WorkFolder,
  progress: Progress,
  delivery: Delivery,
  signal: unix.SignalKind? = none,  // the latest request to stop
}

pub data Report {
  outcomes: List<Outcome>,
  // Whether salvage itself went wrong, so that the outcomes may not be up to date.
  has_failed: Bool,
}

// How often to look at the exporter's processes.
const look_interval = 50ms

// How long events have to pause before they count as all heard, in each round and at the end.
const short_quiet = 5ms
const long_quiet = 250ms

// Whatever goes wrong, this returns an outcome for every photograph. A signal stops the exporter,
// or the checks if the exporter has ended.
pub fn Runner.run(edit self, take exporter: Exporter, signals: SignalQueue) -> Report {
  var has_failed = false
  {
    @conclude(@follow(edit exporter, signals))
    @finish_checks(signals)
  } catch io.Error(e) {
    Log.line("salvage: {e}")
    has_failed = true
    if not exporter.has_ended() { _ = exporter.stop() }

    // It may have rewritten a published set since the last event was heard.
    @work.compare_all(edit @progress) catch again { Log.line("salvage: {again}") }
  }

  @delivery.finish(edit @progress)
  @delivery.compare_waiting(@work.top, edit @progress)
  Report { outcomes: @progress.photos.map(photo => photo.outcome()), has_failed }
}

fn Runner.is_told_to_stop(edit self, signals: SignalQueue) -> Bool {
  @signal = signals.next(wait: 0s) else return false
  true
}

fn Runner.follow(edit self, edit exporter: Exporter, signals: SignalQueue) -> Ending {
  var next_look = Clock.monotonic() + look_interval
  while not exporter.has_ended() {
    @delivery.wait(max(next_look - Clock.monotonic(), 0s))
    @work.hear(edit @progress, short_quiet)
    if @is_told_to_stop(signals) {
      @progress.see_stopped()
      return exporter.stop()
    }

    if Clock.monotonic() >= next_look {
      @look_at(edit exporter)
      next_look = Clock.monotonic() + look_interval
    }

    @delivery.advance(edit @work, edit @progress)
  }

  exporter.wait()
}

fn Runner.look_at(edit self, edit exporter: Exporter) {
  claim before Progress.see_running(_, look) { look.running.has(old exporter.pid) }

  // The time is read first, so that whatever is found running was still running then.
  at = Clock.monotonic()
  survey = exporter.survey()
  @work.see_writers(survey.writers, edit @progress)
  if survey.running.has(exporter.pid) {
    @progress.see_running(Look { at, running: survey.running, parents: survey.parents })
  } else {
    @work.hear(edit @progress, short_quiet)  // Its own last writes still count.
    @progress.see_stopped(survey.running)
  }
}

// Decides about the files that were closed too late for a look to confirm them.
fn Runner.conclude(edit self, ending: Ending) {
  @work.hear(edit @progress, long_quiet)
  @work.see_writers(Map(), edit @progress)
  @work.compare_all(edit @progress)
  @delivery.find_outdated(@work.top, edit @progress)
  @progress.end(ending)
}

fn Runner.finish_checks(edit self, signals: SignalQueue) {
  while not @is_told_to_stop(signals) {
    @delivery.advance(edit @work, edit @progress)
    if @delivery.is_idle() { return }
    @delivery.wait(look_interval)
  }
}
