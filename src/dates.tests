// Plays generated exports that set their files' dates, on a fake disk and its events.
import clock { FakeRandom }
import file_details
import io
import system { Disks, FakeDisk }
import tasks
import unix { FakeWatch }
import ./file_state { Look, Pid }
import ./progress { Progress }
import ./request { FileId, Request }
import ./work_folder { WorkFolder }

with Fs, Disk, Disks, FileInfo, FileControl = FakeDisk.new(),
  Watch = FakeWatch.new(),
  Random = FakeRandom.new()

const exporter = 1
const settle = 250ms

type PhotoNumber = Int where 0 <= it < 4
type PartNumber = Int where 0 <= it < 2

type Way =
  | by_name        // touch -c, or os.utime
  | modified_only  // touch -c -m, which Linux reports as a write with no close
  | opening        // touch
  | lingering      // the same, but later, and a look sees it with the file open

type Studio {
  folder: Text,
  request: Request,
  work: WorkFolder,
  progress: Progress = Progress.new([false; 4], 2, settle),
  last_pid: Pid = exporter,
  dates: Int = 0,
}

fn Studio.new(folder: Str) -> Studio {
  request = Request.parse("a\nb\nc\nd", ["\{}.jpg", "\{}.txt"])
  Studio { folder, request, work: WorkFolder.open("./{folder}", request) }
}

fn Studio.path_of(self, file: FileId) -> Path { "./{@folder}/{@request.path_of(file)}" }

// `holder` is a helper and the file that it has open.
fn Studio.look(
  edit self,
  after: Duration = 50ms,
  holder: (Pid, FileId)? = none,
  is_mapped: Bool = false,
) {
  @work.hear(edit @progress, 5ms)
  _ = tasks.sleep(after)
  var look = Look { at: Clock.monotonic(), running: [exporter] }
  var writers = Map<Int, List<Pid>>()
  if holder is some((pid, file)) {
    look.running.push(pid)
    look.parents[pid] = exporter
    writers[io.open(@path_of(file)).stat().inode] = [pid]
  }

  @work.see_writers(writers, edit @progress, if is_mapped { Set.of(writers.keys()) } else { Set() })
  @progress.see_running(look)
}

// The writer is a new helper that a look sees, or else is too quick to be seen.
fn Studio.write(edit self, file: FileId, is_seen: Bool) {
  opened = io.open_to_write(@path_of(file))
  opened.resize(0)
  opened.add("rows")
  if is_seen {
    @last_pid += 1
    @look(holder: (@last_pid, file))
  }

  opened.close()
}

fn Studio.set_times(edit self, file: FileId) {
  @dates += 1
  time = system.FileTime.from_seconds(@dates)
  file_details.set_times(@path_of(file), time, time)
}

fn Studio.date(edit self, file: FileId, way: Way) {
  if not io.exists(@path_of(file)) { return }
  match way {
    :by_name => @set_times(file)
    :modified_only => {
      Watch.after(0s, :written, "{@folder}/{@request.path_of(file)}")
      @look()
    }
    :opening | :lingering => {
      // Until a look has found the file closed, whoever is seen with it may be its writer.
      if way is :lingering { @look() }
      opened = io.open_to_write(@path_of(file))
      @set_times(file)
      if way is :lingering {
        @last_pid += 1
        @look(holder: (@last_pid, file))
      }

      opened.close()
    }
  }
}

fn Studio.finished(self) -> List<Int> {
  [0, 1, 2, 3].filter(photo => @progress.photos[photo].is_finished())
}

// What the script does to a photograph's file once its helpers have ended.
data Dating { part: PartNumber, way: Way, is_after_look: Bool }
type Datings = List<Dating> where it.size <= 3

test "however each set's files are dated, it's finished once the next one's helper is at work" (
  datings: [Datings; 4],
) {
  var studio = Studio.new("work")
  for photo in 0..4 {
    for part in 0..2 { studio.write(FileId { photo, part }, true) }
    for dating in datings[photo] {
      if dating.is_after_look { studio.look() }
      studio.date(FileId { photo, part: dating.part }, dating.way)
    }

    // The last helper may have died, whatever has been dated since.
    studio.look(settle)
    expect studio.finished() == [0, 1, 2].first_items(photo)
  }
}

type Step =
  | export(PhotoNumber, is_seen: Bool)
  | touch_up(PhotoNumber, is_seen: Bool)
  | look
  | pause
  | date(PhotoNumber, PartNumber, Way)
  | date_all(PartNumber, Way)
  | verify(PhotoNumber)  // Salvage gets to the set's check, perhaps ahead of the events.

type Steps = List<Step> where it.size <= 8

fn Step.is_write(self) -> Bool { self is :export(_, _) | :touch_up(_, _) }
fn Step.is_date(self) -> Bool { self is :date(_, _, _) | :date_all(_, _) }
fn without_writes(steps: [Step]) -> List<Step> { steps.filter(step => not step.is_write()) }

fn Studio.play(edit self, steps: [Step]) {
  for step in steps {
    match step {
      :export(photo, is_seen) => for part in 0..2 { @write(FileId { photo, part }, is_seen) }
      :touch_up(photo, is_seen) => @write(FileId { photo, part: 0 }, is_seen)
      :look => @look()
      :pause => @look(settle)
      :date(photo, part, way) => @date(FileId { photo, part }, way)
      :date_all(part, way) => for photo in 0..4 { @date(FileId { photo, part }, way) }
      :verify(photo) => @work.verify(photo, edit @progress)
    }
  }
}

// Returns the sets that the crash leaves finished.
fn Studio.crash(edit self) -> List<Int> {
  @work.hear(edit @progress, 5ms)
  @work.end_dating(edit @progress)
  @work.see_writers(Map(), edit @progress)
  @work.compare_all(edit @progress)
  @progress.end(:crashed)
  @finished()
}

// Its sets are new, or an earlier run's.
fn Studio.with_sets(folder: Str, is_kept: Bool) -> Studio {
  var studio = Studio.new(folder)
  studio.play([0, 1, 2, 3].map(photo => Step.export(photo, false)))
  if not is_kept { return studio }
  Studio { ..Studio.new(folder), progress: Progress.new([true; 4], 2, settle) }
}

test "dates that are set once the writing is over change the fate of no set but the last" (
  is_kept: Bool,
  before: Steps,
  last: (PhotoNumber, Bool),
  after: Steps,
) {
  writing = before.filter(step => not step.is_date() and step is not :verify(_))
  steps = writing + [:export(last.0, last.1)] + without_writes(after) + [:pause]
  var dated = Studio.with_sets("dated", is_kept)
  dated.play(steps)
  with_dates = dated.crash()

  var plain = Studio.with_sets("plain", is_kept)
  plain.play(steps.filter(step => not step.is_date()))
  without = plain.crash()
  expect with_dates.filter(photo => photo != last.0) == without.filter(photo => photo != last.0)
}

test "dates cost no set that the exporter has moved on from, even if it crashes at once" (
  is_kept: Bool,
  steps: Steps,
) {
  var studio = Studio.with_sets("work", is_kept)
  studio.play([:look, :export(3, false)] + without_writes(steps) + [:date(3, 0, :opening)])
  expect studio.crash() == [0, 1, 2]
}

test "no date gets a dead helper's picture finished, even one that no look saw" (
  is_kept: Bool,
  is_seen: Bool,
  steps: Steps,
) {
  var studio = Studio.with_sets("work", is_kept)
  studio.look(settle)
  studio.write(FileId { photo: 1, part: 1 }, false)
  studio.write(FileId { photo: 1, part: 0 }, is_seen)

  // If it wasn't seen, only a date that comes at once, and for just that file, keeps it back.
  rest = without_writes(steps).filter(step => is_seen or not step.dates_caption_of(1))
  studio.play(if is_seen { rest } else { [Step.date(1, 0, :opening)] + rest })
  expect not studio.crash().has(1)
}

fn Step.dates_caption_of(self, photo: Int) -> Bool {
  self is :date_all(1, _) or self is :date(dated, 1, _) and dated == photo
}

test "dates that are set while a helper has a picture open don't hide its death" (
  is_kept: Bool,
  is_mapped: Bool,
  ways: (Way, Way),
  after: Steps,
) {
  var studio = Studio.with_sets("work", is_kept)
  studio.look(settle)
  picture = FileId { photo: 1, part: 0 }
  opened = io.open_to_write(studio.path_of(picture))
  for way in [ways.0, ways.1].filter(way => way is :by_name | :opening) {
    studio.look(holder: (9, picture), is_mapped: is_mapped)
    studio.date(picture, way)
  }

  studio.look(holder: (9, picture), is_mapped: is_mapped)
  if each(true, false) { studio.date(picture, :opening) }
  if not is_mapped { opened.write_at(0, "ha") }
  opened.close()
  studio.play(without_writes(after))
  expect not studio.crash().has(1)
}

// How a half picture that's still open can come to look closed.
type Disguise = renamed_in | closed_by_touch | events_lost

test "nor do they if its half picture seemed closed when the helper was first seen" (
  way: Way,
  after: Steps,
) {
  var studio = Studio.new("work")
  studio.play([:export(0, false), :pause])
  studio.write(FileId { photo: 1, part: 1 }, false)
  picture = FileId { photo: 1, part: 0 }
  disguise = each(Disguise.all)
  opened = io.open_to_write(if disguise is :closed_by_touch { "work/b.jpg" } else { "draft" })
  opened.add("ha")
  match disguise {
    :renamed_in => io.rename("draft", "work/b.jpg")
    :closed_by_touch => studio.date(picture, :opening)
    :events_lost => {
      io.rename("draft", "work/b.jpg")
      Watch.emit(-1, :events_lost, false, 0, [])
    }
  }

  for _ in 0..2 { studio.look(holder: (9, picture)) }
  if way is :by_name | :opening { studio.date(picture, way) }
  opened.close()
  studio.play(without_writes(after) + [:pause])
  expect not studio.crash().has(1)
}

test "no date ends a rewrite, unless it's given to the file that wasn't rewritten" (
  is_kept: Bool,
  is_seen: Bool,
  before: Steps,
  after: Steps,
) {
  var studio = Studio.with_sets("work", is_kept)
  studio.play([Step.pause] + without_writes(before) + [:pause, :touch_up(1, is_seen)])
  studio.play(without_writes(after).filter(step => not step.dates_caption_of(1)))
  expect not studio.crash().has(1)
}
