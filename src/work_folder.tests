import clock { FakeRandom }
import file_details
import system { Disks, FakeDisk }
import unix { FakeWatch }
import ./file_state { FileState }

fn disk_with_old_file() -> FakeDisk {
  var disk = FakeDisk.new()
  disk.files["work/a.txt"] = copy "from an earlier run".bytes
  disk
}

with Fs, Disk, Disks, FileInfo, FileControl = disk_with_old_file(),
  Watch = FakeWatch.new(),
  Random = FakeRandom.new()

const picture = FileId { photo: 0, part: 0 }
const caption = FileId { photo: 0, part: 1 }

type Bench { work: WorkFolder, progress: Progress }

fn Bench.new() -> Bench {
  wanted = Request.parse("a", ["large/\{}.jpg", "\{}.txt"])
  Bench { work: WorkFolder.open("work", wanted), progress: Progress.new([false], 2, 250ms) }
}

fn Bench.state_of(edit self, file: FileId) -> FileState {
  @work.hear(edit @progress, 5ms)
  @progress.state_of(file)
}

fn write(path: Path) {
  file = io.open_to_write(path)
  file.add("more")
  file.close()
}

test "a file that was there before the run doesn't count" {
  var bench = Bench.new()
  bench.work.compare_all(edit bench.progress)
  expect bench.state_of(caption) is :unwritten
}

test "a file is open from its first write until its close" {
  var bench = Bench.new()
  file = io.open_to_write("work/a.txt")
  file.add("more")
  expect bench.state_of(caption) is :open(_)
  file.close()
  expect bench.state_of(caption) is :closed(close) and close.writes_before is not none
  io.remove("work/a.txt")
  expect bench.state_of(caption) is :unwritten
}

test "a file comes and goes with its folder" {
  var bench = Bench.new()
  io.make_folders("work/large")
  write("work/large/a.jpg")
  expect bench.state_of(picture) is :closed(close) and close.writes_before is none
  io.rename("work/large", "work/elsewhere")
  expect bench.state_of(picture) is :unwritten
}

test "a file that a process holds is open before anything is written" {
  var bench = Bench.new()
  writers = Map.of_pairs([(io.open("work/a.txt").stat().inode, [7, 8].map(pid => pid))])
  bench.work.see_writers(writers, edit bench.progress)
  expect bench.state_of(caption) is :unwritten  // That inode was on some other disk.
  _file = io.open_to_write("work/a.txt")
  bench.work.see_writers(writers, edit bench.progress)
  expect bench.state_of(caption) == :open([7, 8])
}

test "a hard link counts as closed, though no close is reported" {
  var bench = Bench.new()
  io.rename("work/a.txt", "work/draft")
  file_details.make_hard_link("work/draft", "work/a.txt")
  expect bench.state_of(caption) is :open(_)
  bench.work.see_writers(Map(), edit bench.progress)
  expect bench.state_of(caption) is :closed(_)
}

test "a change whose events were lost is found" {
  var bench = Bench.new()
  Fs.files["work/a.txt"] = copy "new".bytes
  expect bench.state_of(caption) is :unwritten
  Watch.emit(-1, :events_lost, false, 0, [])
  expect bench.state_of(caption) is :closed(_)
}

test "a close loses its place among the writes when events are lost" {
  var bench = Bench.new()
  write("work/a.txt")
  expect bench.state_of(caption) is :closed(heard) and heard.writes_before is not none
  Watch.emit(-1, :events_lost, false, 0, [])
  expect bench.state_of(caption) is :closed(close) and close.writes_before is none
}

test "a new date makes a finished file settle again, and a new mode doesn't" {
  var bench = Bench.new()
  write("work/a.txt")
  _ = bench.state_of(caption)
  bench.progress.end(:succeeded)
  file_details.chmod("work/a.txt", 0o600)
  expect bench.state_of(caption) is :finished
  long_ago = system.FileTime.from_seconds(1)
  file_details.set_times("work/a.txt", long_ago, long_ago)
  expect bench.state_of(caption) is :closed(_)
}

test "a rename into place counts as followed by a write" {
  var bench = Bench.new()
  write("work/draft")
  io.rename("work/draft", "work/a.txt")
  expect bench.state_of(caption) is :closed(_)
  bench.progress.end(:crashed)
  expect bench.state_of(caption) is :finished
}

test "the watch goes on when the work folder is removed and made again" {
  var bench = Bench.new()
  write("work/a.txt")
  expect bench.state_of(caption) is :closed(_)
  io.remove_tree("work")
  expect bench.state_of(caption) is :unwritten
  io.make_folders("work")
  write("work/a.txt")
  expect bench.state_of(caption) is :closed(_)
}
