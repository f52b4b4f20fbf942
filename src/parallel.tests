// Plays generated parallel exports, and compares what's delivered with what really happened.
import ./file_state { Ending, Look, Pid, Sighting }
import ./progress { Progress }
import ./request { FileId }

const settle = 250ms
const exporter = 1

// Three lanes work at once, each on one photograph at a time. A set is a single file.
type Lane = Int where 0 <= it < 3

type Layout =
  | pool     // The exporter starts a helper for each photograph, as xargs does.
  | wrapped  // The same, but each helper leaves the writing to a child.
  | chains   // Each lane is a worker that starts a helper for each photograph.
  | workers  // Each lane is a worker that writes its photographs itself.

type Step =
  | work(Lane)  // It opens its file, or else finishes it and goes on to the next.
  | write(Lane)
  | delegate(Lane)  // It starts a child, which writes an extra photograph until the lane goes on.
  | look
  | lag           // What happens from now on is heard only after the next look.
  | dawdle(Lane)  // Like work, but a helper that ends is replaced only after the next look.

type Steps = List<Step> where it.size <= 24

// Enough for every step to begin a photograph.
const photo_count = 64

// The processes that a lane has just for this job, the last of which writes the file.
data Job { pids: List<Pid>, photo: Size?, extra: (Pid, Size)? = none }

type Studio {
  layout: Layout,
  progress: Progress = Progress.new([false; photo_count], 1, settle),
  now: MonotonicTime = MonotonicTime.distant_past(),
  parents: Map<Pid, Pid> = Map(),  // every running process but the exporter
  last_pid: Pid = exporter,
  last_seen_pid: Pid = exporter,
  starters: List<Pid> = [],
  jobs: Map<Int, Job> = Map(),
  holders: Map<Size, Pid> = Map(),
  begun: Size = 0,
  whole: Set<Size> = Set(),
  vacant: List<Int> = [],
  has_death: Bool = false,
  unheard: List<(Size, Sighting)>? = none,
}

fn Studio.new(layout: Layout) -> Studio {
  var studio = Studio { layout }
  for lane in 0..3 {
    starter = if layout is :chains { studio.start(exporter) } else { exporter }
    studio.starters.push(starter)
    studio.hand_out(lane)
  }

  studio
}

fn Studio.start(edit self, parent: Pid) -> Pid {
  @last_pid += 1
  @parents[@last_pid] = parent
  @last_pid
}

fn Studio.hand_out(edit self, lane: Int) {
  if @has_death and @layout is not :chains { return }
  var pids: List<Pid> = [@start(@starters[lane])]
  if @layout is :wrapped { pids.push(@start(pids[0])) }
  @jobs[lane] = Job { pids, photo: none }
}

fn Job.writer(self) -> Pid { @pids[@pids.size - 1] }

fn Studio.see(edit self, photo: Size, sighting: Sighting) {
  @progress.observe(FileId { photo, part: 0 }, sighting, @now)
}

fn Studio.report(edit self, photo: Size, event: Sighting) {
  if edit @unheard is some(events) { events.push((photo, event)) } else { @see(photo, event) }
}

fn Studio.catch_up(edit self) {
  for (photo, event) in @unheard.take() else [] { @see(photo, event) }
}

fn Studio.open(edit self, writer: Pid) -> Size {
  photo = @begun
  @begun += 1
  @holders[photo] = writer
  @report(photo, :written)
  photo
}

fn Studio.close(edit self, photo: Size) {
  @holders.swap_remove(photo)
  @report(photo, :closed)
}

fn Studio.finish(edit self, photo: Size) {
  @report(photo, :written)
  @whole.add(photo)
  @close(photo)
}

// Does nothing in a lane that has ended.
fn Studio.work(edit self, lane: Int, is_prompt: Bool = true) {
  job = @jobs.get(lane) else return
  photo = job.photo else {
    opened = @open(job.writer())
    @jobs[lane].photo = opened
    return
  }

  @finish(photo)
  if job.extra is some((child, extra)) {
    @finish(extra)
    @parents.swap_remove(child)
  }

  if @layout is :workers {
    @jobs[lane] = Job { pids: job.pids, photo: none }
    return
  }

  @end_job(lane)

  // If two looks running found a place empty, filling it just before a death would look exactly
  // like replacing the dead helper. So a helper that no look saw is replaced at once.
  if is_prompt or job.writer() > @last_seen_pid { @hand_out(lane) } else { @vacant.push(lane) }
}

fn Studio.end_job(edit self, lane: Int) {
  job = @jobs.swap_remove(lane) else return
  for pid in job.pids { @parents.swap_remove(pid) }
}

// Every look that delivers a set must find it whole.
fn Studio.look(edit self, after: Duration = 50ms) {
  @now += after
  @last_seen_pid = @last_pid
  for photo, pid in copy @holders { @see(photo, :held([pid])) }
  for file in @progress.open_files() {
    if not @holders.has(file.photo) { @see(file.photo, :found) }
  }

  running = [exporter] + @parents.keys().sorted()
  @progress.see_running(Look { at: @now, running, parents: @parents })
  expect @delivered().all(photo => @whole.has(photo))
  @catch_up()
  while @vacant.pop() is some(lane) { @hand_out(lane) }
}

fn Studio.end(edit self, ending: Ending) {
  @catch_up()
  @progress.end(ending)
}

fn Studio.delivered(edit self) -> List<Size> {
  while @progress.begin_check() is some(photo) { @progress.end_check(photo, none) }
  var delivered = List<Size>()
  for index, photo in @progress.photos {
    if photo.outcome() is :delivered { delivered.push(index) }
  }

  delivered
}

fn Studio.play(edit self, steps: [Step]) {
  for step in steps {
    match step {
      :work(lane) => @work(lane)
      :dawdle(lane) => @work(lane, false)
      :write(lane) => if @jobs.get(lane)?.photo is some(photo) { @report(photo, :written) }
      :delegate(lane) => if @jobs.get(lane) is some(job) and job.extra is none {
        child = @start(job.writer())
        extra = @open(child)
        @jobs[lane].extra = (child, extra)
      }
      :look => @look()
      :lag => if @unheard is none { @unheard = [] }
    }
  }
}

// Has the lane's helper be seen writing a file, and returns its photograph.
fn Studio.catch_writing(edit self, lane: Int) -> Size {
  if not @jobs.has(lane) { @look() }
  if @jobs[lane].photo is none { @work(lane) }
  @look()
  @jobs[lane].photo else panic("the lane has just opened a file")
}

// Its starter hands out no more work, but the other lanes' processes do as they like.
fn Studio.kill(edit self, lane: Int) {
  job = @jobs[lane]
  if job.photo is some(photo) { @close(photo) }
  if job.extra is some((child, extra)) {
    @close(extra)
    @parents.swap_remove(child)
  }

  @end_job(lane)
  @has_death = true
}

test "a file that a helper was seen writing as it died is never delivered" (
  layout: Layout,
  before: Steps,
  just_before: Steps,
  after: Steps,
  is_slow_to_fail: Bool,
) {
  var studio = Studio.new(layout)
  studio.play(before)
  photo = studio.catch_writing(0)
  studio.play(just_before.filter(step => step is not :work(0) | :dawdle(0) | :delegate(0)))
  studio.kill(0)
  studio.play(after)
  if is_slow_to_fail { studio.look(1h) }
  studio.end(:crashed)
  expect not studio.delivered().has(photo)
}

test "a parallel export's sets are published as it goes" (layout: Layout, steps: Steps) {
  var studio = Studio.new(layout)
  studio.play(steps)
  finished = studio.whole.keys()

  // Each lane is seen at its present photograph, and then at its next.
  for lane in 0..3 {
    _ = studio.catch_writing(lane)
    studio.work(lane)
    _ = studio.catch_writing(lane)
  }

  studio.look(settle)
  delivered = studio.delivered()
  expect finished.all(photo => delivered.has(photo))
}

test "an exit with 0 delivers every file that was closed" (layout: Layout, steps: Steps) {
  var studio = Studio.new(layout)
  studio.play(steps)
  studio.end(:succeeded)
  expect studio.delivered() == studio.whole.keys().sorted()
}
