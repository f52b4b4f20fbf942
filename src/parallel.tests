// Plays generated parallel exports, and compares what's delivered with what really happened.
import ./file_state { Ending, Look, Pid, Sighting }
import ./progress { Progress }
import ./request { FileId }

const settle = 250ms
const exporter = 1

// Three lanes work at once, each on one photograph at a time.
type Lane = Int where 0 <= it < 3

type Layout =
  | pool     // The exporter starts a helper for each photograph, as xargs does.
  | wrapped  // The same, but each helper leaves the writing to a child.
  | chains   // Each lane is a worker that starts a helper for each photograph.
  | workers  // Each lane is a worker that writes its photographs itself.

type Step =
  | work(Lane)                     // It opens its next file, or else finishes it.
  | hurry(Lane)                    // It writes all that's left of its photograph.
  | redo(Lane, is_touch_up: Bool)  // It begins an earlier set again, or just that set's first file.
  | write(Lane)
  | delegate(Lane)  // It starts a child, which writes an extra photograph until the lane goes on.
  | look
  | pause         // The next look comes only after the settling time.
  | lag           // What happens from now on is heard only after the next look.
  | dawdle(Lane)  // Like work, but a helper that ends is replaced only after the next look.

type Steps = List<Step> where it.size <= 24

// Enough for every step to begin a photograph.
const photo_count = 80

// A photograph that a lane is in the middle of. It has to write the files before `end`.
data Task { file: FileId, end: Size, is_open: Bool = false }

// The processes that a lane has just for this job, the last of which writes the files.
data Job { pids: List<Pid>, task: Task? = none, extra: (Pid, Size)? = none }

type Studio {
  layout: Layout,
  parts: Size,
  progress: Progress,
  now: MonotonicTime = MonotonicTime.distant_past(),
  parents: Map<Pid, Pid> = Map(),  // every running process but the exporter
  last_pid: Pid = exporter,
  last_seen_pid: Pid = exporter,
  starters: List<Pid> = [],
  jobs: Map<Int, Job> = Map(),
  holders: Map<FileId, Pid> = Map(),
  begun: Size = 0,
  whole: Set<FileId> = Set(),
  // The sets that are in the middle of a rewrite, and those of them whose rewriter a look has seen.
  mixed: Set<Size> = Set(),
  seen_mixed: Set<Size> = Set(),
  // The sets that a look passed in the middle of a rewrite, without seeing who was at them.
  missed: Set<Size> = Set(),
  vacant: List<Int> = [],
  has_death: Bool = false,
  unheard: List<(FileId, Sighting)>? = none,
}

// Each set has `parts` files.
fn Studio.new(layout: Layout, parts: Size) -> Studio {
  var studio = Studio { layout, parts, progress: Progress.new([false; photo_count], parts, settle) }
  for lane in 0..3 {
    starter = if layout is :chains { studio.start(exporter) } else { exporter }
    studio.starters.push(starter)
    studio.hand_out(lane)
  }

  studio
}

fn Studio.start(edit self, parent: Pid) -> Pid {
  @last_pid += 1
  @parents[@last_pid] = parent
  @last_pid
}

fn Studio.hand_out(edit self, lane: Int) {
  if @has_death and @layout is not :chains { return }
  var pids: List<Pid> = [@start(@starters[lane])]
  if @layout is :wrapped { pids.push(@start(pids[0])) }
  @jobs[lane] = Job { pids }
}

fn Job.writer(self) -> Pid { @pids[@pids.size - 1] }

fn Studio.see(edit self, file: FileId, sighting: Sighting) {
  @progress.observe(file, sighting, @now)
}

fn Studio.report(edit self, file: FileId, event: Sighting) {
  if edit @unheard is some(events) { events.push((file, event)) } else { @see(file, event) }
}

fn Studio.catch_up(edit self) {
  for (file, event) in @unheard.take() else [] { @see(file, event) }
}

fn Studio.begin_photo(edit self) -> FileId {
  @begun += 1
  FileId { photo: @begun - 1, part: 0 }
}

fn Studio.open(edit self, file: FileId, writer: Pid) {
  @holders[file] = writer
  @whole.swap_remove(file)
  @report(file, :written)
}

fn Studio.close(edit self, file: FileId) {
  @holders.swap_remove(file)
  @report(file, :closed)
}

fn Studio.finish(edit self, file: FileId) {
  @report(file, :written)
  @whole.add(file)
  @close(file)
}

fn Studio.is_whole(self, photo: Size) -> Bool {
  List.filled_by(@parts, part => FileId { photo, part }).all(file => @whole.has(file))
}

// The sets that are whole and of one version.
fn Studio.finished(self) -> List<Size> {
  photos = List.filled_by(@begun, photo => Size(photo))
  photos.filter(photo => @is_whole(photo) and not @mixed.has(photo))
}

fn Studio.open_file(self, lane: Int) -> FileId? {
  task = try @jobs.get(lane)?.task
  if task.is_open { task.file } else { none }
}

fn Studio.redo(edit self, lane: Int, is_touch_up: Bool) {
  job = @jobs.get(lane) else return
  if job.task is not none or job.extra is not none { return }

  // The end of a missed rewrite and the start of another would look exactly like one whole rewrite
  // in another order. So such a set isn't begun again.
  photo = @finished().last_where(photo => not @missed.has(photo)) else return
  @mixed.add(photo)
  @jobs[lane].task = Task {
    file: FileId { photo, part: 0 },
    end: if is_touch_up { 1 } else { @parts },
  }

  @work(lane)
}

fn Studio.hurry(edit self, lane: Int) {
  @work(lane)
  while @jobs.get(lane)?.task is not none { @work(lane) }
}

// Does nothing in a lane that has ended.
fn Studio.work(edit self, lane: Int, is_prompt: Bool = true) {
  job = @jobs.get(lane) else return
  task = job.task else Task { file: @begin_photo(), end: @parts }
  if not task.is_open {
    @jobs[lane].task = Task { ..task, is_open: true }
    return @open(task.file, job.writer())
  }

  @finish(task.file)
  next = FileId { ..task.file, part: task.file.part + 1 }
  if next.part < task.end {
    @jobs[lane].task = Task { file: next, end: task.end }
    return
  }

  @mixed.swap_remove(next.photo)
  @seen_mixed.swap_remove(next.photo)
  if job.extra is some((child, photo)) {
    for part in 0..@parts { @finish(FileId { photo, part }) }
    @parents.swap_remove(child)
  }

  if @layout is :workers {
    @jobs[lane] = Job { pids: job.pids }
    return
  }

  @end_job(lane)

  // If two looks running found a place empty, filling it just before a death would look exactly
  // like replacing the dead helper. So a helper that no look saw is replaced at once.
  if is_prompt or job.writer() > @last_seen_pid { @hand_out(lane) } else { @vacant.push(lane) }
}

fn Studio.end_job(edit self, lane: Int) {
  job = @jobs.swap_remove(lane) else return
  for pid in job.pids { @parents.swap_remove(pid) }
}

// Every look that delivers a set must find it whole, and of one version if its rewriter was seen.
fn Studio.look(edit self, after: Duration = 50ms) {
  @now += after
  @last_seen_pid = @last_pid
  for file, pid in copy @holders {
    @see(file, :held([pid]))
    if @mixed.has(file.photo) { @seen_mixed.add(file.photo) }
  }

  @missed.add_all(@mixed.difference(@seen_mixed))
  for file in @progress.open_files() {
    if not @holders.has(file) { @see(file, :found) }
  }

  running = [exporter] + @parents.keys().sorted()
  @progress.see_running(Look { at: @now, running, parents: @parents })
  expect @delivered().all(photo => @is_whole(photo) and not @seen_mixed.has(photo))
  @catch_up()
  while @vacant.pop() is some(lane) { @hand_out(lane) }
}

fn Studio.end(edit self, ending: Ending) {
  @catch_up()
  @progress.end(ending)
}

fn Studio.delivered(edit self) -> List<Size> {
  while @progress.next_to_withdraw() is some(photo) { @progress.mark_withdrawn(photo) }
  while @progress.begin_check() is some(photo) { @progress.end_check(photo, none) }
  var delivered = List<Size>()
  for index, photo in @progress.photos {
    if photo.outcome() is :delivered { delivered.push(index) }
  }

  delivered
}

fn Studio.delegate(edit self, lane: Int) {
  job = @jobs.get(lane) else return
  if job.extra is not none { return }

  // A rewriter that goes on to another photograph has left its set as it is.
  if job.task is some(task) and @mixed.has(task.file.photo) { return }
  child = @start(job.writer())
  file = @begin_photo()
  @open(file, child)
  @jobs[lane].extra = (child, file.photo)
}

fn Studio.play(edit self, steps: [Step]) {
  for step in steps {
    match step {
      :work(lane) => @work(lane)
      :hurry(lane) => @hurry(lane)
      :redo(lane, is_touch_up) => @redo(lane, is_touch_up)
      :dawdle(lane) => @work(lane, false)
      :write(lane) => if @open_file(lane) is some(file) { @report(file, :written) }
      :delegate(lane) => @delegate(lane)
      :look => @look()
      :pause => @look(settle)
      :lag => if @unheard is none { @unheard = [] }
    }
  }
}

// Leaves out the steps that would take lane 0 on from where it is.
fn others_steps(steps: [Step]) -> List<Step> {
  steps.filter(step => step is not :work(0) | :hurry(0) | :dawdle(0) | :delegate(0))
}

// Has the lane's helper be seen writing a file, and returns its photograph.
fn Studio.catch_writing(edit self, lane: Int) -> Size {
  if not @jobs.has(lane) { @look() }
  if @open_file(lane) is none { @work(lane) }
  @look()
  @open_file(lane)?.photo else panic("the lane has just opened a file")
}

// Its starter hands out no more work, but the other lanes' processes do as they like.
fn Studio.kill(edit self, lane: Int) {
  if @open_file(lane) is some(file) { @close(file) }
  if @jobs[lane].extra is some((child, photo)) {
    @close(FileId { photo, part: 0 })
    @parents.swap_remove(child)
  }

  @end_job(lane)
  @has_death = true
}

test "a file that a helper was seen writing as it died is never delivered" (
  layout: Layout,
  before: Steps,
  just_before: Steps,
  after: Steps,
  is_slow_to_fail: Bool,
) {
  var studio = Studio.new(layout, each(1, 2, 3))
  studio.play(before)
  photo = studio.catch_writing(0)
  studio.play(others_steps(just_before))
  studio.kill(0)
  studio.play(after)
  if is_slow_to_fail { studio.look(1h) }
  studio.end(:crashed)
  expect not studio.delivered().has(photo)
}

test "a set that a helper was seen rewriting waits for it, whatever the others write" (
  layout: Layout,
  before: Steps,
  meanwhile: Steps,
  after: Steps,
) {
  var studio = Studio.new(layout, each(2, 3))
  studio.play(before)
  _ = studio.catch_writing(0)
  studio.play([:hurry(0), :hurry(0), :look, :redo(0, false)])
  photo = studio.catch_writing(0)
  expect studio.mixed.has(photo)

  // It closes the new picture, and dies before it has begun the preview.
  studio.work(0)
  studio.play(others_steps(meanwhile))
  studio.kill(0)
  studio.play(after + [:pause])
  studio.end(:crashed)
  expect not studio.delivered().has(photo)
}

test "a parallel export's sets are published as it goes" (layout: Layout, steps: Steps) {
  var studio = Studio.new(layout, each(1, 2, 3))
  studio.play(steps)
  finished = studio.finished()

  // Each lane is seen at its present photograph, and then at its next.
  for lane in 0..3 {
    _ = studio.catch_writing(lane)
    studio.hurry(lane)
    _ = studio.catch_writing(lane)
  }

  studio.look(settle)
  delivered = studio.delivered()
  expect finished.all(photo => delivered.has(photo))
}

test "an exit with 0 delivers every set whose files were all closed" (
  layout: Layout,
  steps: Steps,
) {
  var studio = Studio.new(layout, each(1, 2, 3))
  studio.play(steps)
  studio.end(:succeeded)
  photos = List.filled_by(photo_count, photo => Size(photo))
  expect studio.delivered() == photos.filter(photo => studio.is_whole(photo))
}
