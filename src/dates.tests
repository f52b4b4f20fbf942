// Plays generated exports that set their files' dates, on a fake disk and its events.
import clock { FakeRandom }
import file_details
import io
import system { Disks, FakeDisk }
import tasks
import unix { FakeWatch }
import ./file_state { Look, Pid }
import ./progress { Progress }
import ./request { FileId, Request }
import ./work_folder { WorkFolder }

with Fs, Disk, Disks, FileInfo, FileControl = FakeDisk.new(),
  Watch = FakeWatch.new(),
  Random = FakeRandom.new()

const exporter = 1
const settle = 250ms

type PhotoNumber = Int where 0 <= it < 4
type PartNumber = Int where 0 <= it < 2

type Way =
  | by_name        // touch -c, or os.utime
  | modified_only  // touch -c -m, which Linux reports as a write with no close
  | opening        // touch

type Studio {
  folder: Text,
  request: Request,
  work: WorkFolder,
  progress: Progress = Progress.new([false; 4], 2, settle),
  last_pid: Pid = exporter,
  dates: Int = 0,
}

fn Studio.new(folder: Str) -> Studio {
  request = Request.parse("a\nb\nc\nd", ["\{}.jpg", "\{}.txt"])
  Studio { folder, request, work: WorkFolder.open("./{folder}", request) }
}

fn Studio.path_of(self, file: FileId) -> Path { "./{@folder}/{@request.path_of(file)}" }

// `holder` is a helper and the file that it has open.
fn Studio.look(edit self, after: Duration = 50ms, holder: (Pid, FileId)? = none) {
  @work.hear(edit @progress, 5ms)
  _ = tasks.sleep(after)
  var look = Look { at: Clock.monotonic(), running: [exporter] }
  var writers = Map<Int, List<Pid>>()
  if holder is some((pid, file)) {
    look.running.push(pid)
    look.parents[pid] = exporter
    writers[io.open(@path_of(file)).stat().inode] = [pid]
  }

  @work.see_writers(writers, edit @progress)
  @progress.see_running(look)
}

// The writer is a new helper that a look sees, or else is too quick to be seen.
fn Studio.write(edit self, file: FileId, is_seen: Bool) {
  opened = io.open_to_write(@path_of(file))
  opened.resize(0)
  opened.add("rows")
  if is_seen {
    @last_pid += 1
    @look(holder: (@last_pid, file))
  }

  opened.close()
}

fn Studio.set_times(edit self, file: FileId) {
  @dates += 1
  time = system.FileTime.from_seconds(@dates)
  file_details.set_times(@path_of(file), time, time)
}

fn Studio.date(edit self, file: FileId, way: Way) {
  if not io.exists(@path_of(file)) { return }
  match way {
    :by_name => @set_times(file)
    :modified_only => {
      Watch.after(0s, :written, "{@folder}/{@request.path_of(file)}")
      @look()
    }
    :opening => {
      opened = io.open_to_write(@path_of(file))
      @set_times(file)
      opened.close()
    }
  }
}

fn Studio.finished(self) -> List<Int> {
  [0, 1, 2, 3].filter(photo => @progress.photos[photo].is_finished())
}

// What the script does to a photograph's file once its helpers have ended.
data Dating { part: PartNumber, way: Way, is_after_look: Bool }
type Datings = List<Dating> where it.size <= 3

test "however each set's files are dated, it's finished once the next one's helper is at work" (
  datings: [Datings; 4],
) {
  var studio = Studio.new("work")
  for photo in 0..4 {
    for part in 0..2 { studio.write(FileId { photo, part }, true) }
    for dating in datings[photo] {
      if dating.is_after_look { studio.look() }
      studio.date(FileId { photo, part: dating.part }, dating.way)
    }

    // The last helper may have died, whatever has been dated since.
    studio.look(settle)
    expect studio.finished() == [0, 1, 2].first_items(photo)
  }
}
