// Plays generated families of processes. One of them is seen at a set and never finishes it, while
// the others write as they like. Those that started it write nothing, as that would be carrying on.
import ./file_state { Look, Pid, Sighting }
import ./progress { Progress }
import ./request { FileId }

const exporter = 1
const keeper = 99

// Stands for one of the processes that there are to choose from.
type Pick = Int where 0 <= it < 6

// Each process is started by one of those before it.
type Starters = List<Pick> where it.size <= 5

type Step =
  | save(Pick)    // It writes a file too quickly to be seen.
  | rename(Pick)  // It renames one into place.
  | hold(Pick)    // It's seen writing one.
  | leave(Pick)
  | look
  | pause

type Steps = List<Step> where it.size <= 8

// The rest of the photographs are the others' work, one for each step.
const picture = FileId { photo: 0, part: 0 }
const preview = FileId { photo: 0, part: 1 }

type Family {
  progress: Progress = Progress.new([false; 25], 2, 250ms),
  now: MonotonicTime = MonotonicTime.distant_past(),
  running: List<Pid> = [exporter],
  parents: Map<Pid, Pid> = Map(),
  writer: Pid = exporter,
  others: List<Pid> = [],
  begun: Size = 1,
}

fn pick(among: [Pid], choice: Pick) -> Pid? {
  if among.is_empty() { none } else { among[choice % among.size] }
}

fn Family.new(starters: [Pick], writer: Pick) -> Family {
  var family = Family {}
  for index, starter in starters {
    family.parents[index + 2] = pick(family.running, starter) else exporter
    family.running.push(index + 2)
  }

  family.writer = pick(family.running, writer) else exporter
  var line: List<Pid> = [family.writer]
  while family.parents.get(line[0]) is some(parent) { line.insert(0, parent) }
  family.others = family.running.filter(pid => not line.has(pid))
  family
}

fn Family.see(edit self, file: FileId, sightings: [Sighting]) {
  for sighting in sightings { @progress.observe(file, sighting, @now) }
}

fn Family.look(edit self, after: Duration = 50ms) {
  @now += after
  if @running.has(exporter) {
    @progress.see_running(Look { at: @now, running: @running, parents: @parents })
  } else {
    @progress.see_stopped(@running)
  }
}

fn Family.leave(edit self, pid: Pid) {
  @running.retain(other => other != pid)
  @others.retain(other => other != pid)
  @parents.swap_remove(pid)
  for _, edit parent in @parents {
    if parent == pid { parent = keeper }
  }
}

fn Family.write(edit self, sightings: [Sighting]) {
  @see(FileId { photo: @begun, part: 0 }, sightings)
  @begun += 1
}

fn Family.play(edit self, steps: [Step]) {
  for step in steps {
    match step {
      :save(who) => if pick(@others, who) is not none { @write([:written, :closed]) }
      :rename(who) => if pick(@others, who) is not none { @write([:renamed_in]) }
      :hold(who) => if pick(@others, who) is some(pid) {
        @write([:written, :held([pid])])
        @look()
      }
      :leave(who) => if pick(@others, who) is some(pid) { @leave(pid) }
      :look => @look()
      :pause => @look(1s)
    }
  }
}

fn Family.see_writing_picture(edit self) {
  @see(picture, [:written, :held([@writer])])
  @look()
}

test "whoever else writes, a file that its writer was seen to die with is never finished" (
  starters: Starters,
  writer: Pick,
  steps: Steps,
) {
  var family = Family.new(starters, writer)
  family.see_writing_picture()
  family.see(picture, [:closed])
  family.leave(family.writer)
  family.play(steps)
  family.progress.end(:crashed)
  expect family.progress.state_of(picture) is not :finished
}

test "whoever else writes, a set that a process was seen rewriting waits for it" (
  starters: Starters,
  writer: Pick,
  once_removed: Steps?,
  before: Steps,
  after: Steps,
) {
  var family = Family.new(starters, writer)
  for file in [picture, preview] { family.see(file, [:written, :closed]) }
  family.look(1s)
  if once_removed is some(steps) {
    family.see(picture, [:removed])
    family.play(steps)
  }

  family.see_writing_picture()
  family.see(picture, [:closed])
  family.play(before)
  family.leave(family.writer)
  family.play(after)
  family.progress.end(:crashed)
  expect not family.progress.photos[0].is_finished()
}

test "once two have written at once, no write at a crash vouches for a file that wasn't seen" (
  starters: Starters,
  writer: Pick,
  meanwhile: Steps,
  after: Steps,
) {
  var family = Family.new(starters, writer)
  family.look()
  family.see(preview, [:written])
  family.play(meanwhile)
  has_overlap = family.begun > 1
  family.see(preview, [:closed])
  family.see(picture, [:written, :closed])
  family.leave(family.writer)
  family.play(after.filter(step => step is :save(_) | :rename(_) | :leave(_)))
  family.progress.end(:crashed)
  if has_overlap { expect family.progress.state_of(picture) is not :finished }
}

// When a rewriter that the exporter leaves behind writes the new picture.
type Timing = seen_before_exit | seen_after_exit | unseen_after_exit

test "an exit with 0 ends a rewrite, unless the rewriter is left behind and has to be killed" (
  starters: Starters,
  writer: Pick,
  timing: Timing,
  is_left_behind: Bool,
  steps: Steps,
) {
  var family = Family.new(starters, writer)
  for file in [picture, preview] { family.see(file, [:written, :closed]) }
  family.look(1s)
  is_killed = is_left_behind and family.writer != exporter
  if is_killed and timing is not :seen_before_exit {
    family.leave(exporter)
    family.look()
  }

  if timing is :unseen_after_exit {
    family.see(picture, [:written])
  } else {
    family.see_writing_picture()
  }

  family.see(picture, [:closed])
  if not is_killed {
    for pid in family.running.filter(pid => not family.others.has(pid)) { family.leave(pid) }
  }

  family.leave(exporter)
  family.play(steps + [:pause])
  family.progress.end(:left_processes(family.now))
  expect family.progress.photos[0].is_finished() == not is_killed
}
