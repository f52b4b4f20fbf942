// Copies each finished set, runs the user's check on the copy, and publishes or withdraws it.
import children
import cli
import exec
import io
import system
import tasks
import ./out_folder { OutFolder }
import ./progress { Progress }
import ./request { FileId, Request }
import ./work_folder { WorkFolder }

pub data CheckOptions { program: cli.Setting, max_running: Size, time_limit: Duration }

pub type Delivery {
  out: OutFolder,
  request: Request,
  options: CheckOptions,
  checks: children.Children<Size> = children.Children<Size>.new(0),
  // The stats of each copy that's being checked, from before its check began.
  copies: Map<Size, List<io.Stat?>> = Map(),
}

pub fn Delivery.new(take out: OutFolder, request: Request, options: CheckOptions) -> Delivery {
  Delivery { out, request, options }
}

pub fn Delivery.is_idle(self) -> Bool { @copies.is_empty() }

// Waits until a check ends, or for `limit`.
pub fn Delivery.wait(edit self, limit: Duration) { tasks.limit_waits(limit, () => @checks.wait()) }

// Does whatever can be done now.
pub fn Delivery.advance(edit self, edit work: WorkFolder, edit progress: Progress) {
  claim before Delivery.withdraw(_, withdrawn, _) {
    last Progress.must_withdraw(_, judged) returned true and judged == withdrawn
  }

  // A refusal may be due to a change that hadn't been heard of yet, which gives the set another
  // chance. So its stand-in goes only in the next round, after one more look at its files.
  while progress.next_to_withdraw() is some(photo) {
    if progress.photos[photo].has_stand_in { work.verify(photo, edit progress) }
    if progress.must_withdraw(photo) { @withdraw(photo, edit progress) }
  }

  while @checks.next() is some(event) {
    if event is :exited(photo, result) {
      @end_check(photo, result.status, edit work, edit progress)
    }
  }

  while @copies.size < @options.max_running and progress.begin_check() is some(photo) {
    @begin_check(photo, edit work, edit progress)
  }
}

// Reports the delivered files that were rewritten with no event and no change to their stats. A
// set that this run has had nothing to do with is left alone, as its originals may be another
// job's.
pub fn Delivery.find_outdated(self, work: Path, edit progress: Progress) {
  delivered = @request.files().filter(file => {
    stage = progress.photos[file.photo].stage
    stage is :published or stage is :kept and file.photo < @request.requested_count
  })

  for file in delivered {
    name = @request.photos[file.photo]
    path = @request.path_of(file)
    if not @out.is_outdated(name, path, work) { continue }

    // An original that merely had its mode changed also differs from a file that was retouched.
    is_rewritten =
      progress.state_of(file) is not :inherited or @out.has_stats_of_original(name, path, work)
    progress.observe(file, if is_rewritten { :found } else { :differs }, Clock.monotonic())
  }
}

// Abandons the checks that are running, and withdraws every old version that's still delivered.
pub fn Delivery.finish(edit self, edit progress: Progress) {
  @checks.stop_all()
  for photo in 0..progress.photos.size {
    if progress.photos[photo].is_stale() { @withdraw(photo, edit progress) }
  }

  for photo in @copies.keys() { @discard_copy(photo) }
}

// Compares the inherited files of the sets that never got to a check, to give the right reason.
pub fn Delivery.compare_waiting(self, work: Path, edit progress: Progress) {
  for photo in 0..progress.photos.size {
    if progress.photos[photo].outcome() is :doubtful(:half_rewritten | :unwritten(_)) {
      differing = @differing_files(progress.inherited_files(photo), work)
      progress.see_differing(differing, Clock.monotonic())
    }
  }
}

// Returns those of the files whose originals can't be shown to be what was last delivered.
fn Delivery.differing_files(self, files: [FileId], work: Path) -> List<FileId> {
  files.filter(file => {
    name = @request.photos[file.photo]
    is_same = @out.has_same_original(name, @request.path_of(file), work) catch e {
      Log.line("salvage: {e}")
      false
    }

    not is_same
  })
}

fn Delivery.withdraw(self, photo: Size, edit progress: Progress) {
  name = @request.photos[photo]
  @out.withdraw(name) catch e {
    return Log.line("salvage: {name}: it has changed, but couldn't be withdrawn: {e}")
  }

  progress.mark_withdrawn(photo)
  Log.line("salvage: {name}: withdrawn, as the exporter has touched it again")
}

fn Delivery.begin_check(edit self, photo: Size, edit work: WorkFolder, edit progress: Progress) {
  // These are compared first, so that a rewrite which begins meanwhile is seen as one.
  differing = @differing_files(progress.presumed_unchanged(photo), work.top)
  work.verify(photo, edit progress)
  progress.see_differing(differing, Clock.monotonic())
  if progress.photos[photo].stage is :check_voided { return progress.end_check(photo, none) }
  for file in @request.files_of(photo) {
    if not work.is_regular_file(file) {
      return @refuse(photo, "{@request.path_of(file)} isn't a regular file", edit progress)
    }
  }

  name = @request.photos[photo]
  paths = @request.paths_of(photo)
  @copies[photo] = {
    @out.copy_in(name, paths, work.top)
    @out.copy_stats(name, paths)
  } catch e {
    return @refuse(photo, "it couldn't be copied: {e}", edit progress)
  }

  // In a tree, nothing that the check starts can go on to change the copy once it's published.
  start = exec.Start { output: :inherit, error: :inherit, group: :tree(0s) }
  files = paths.map(path => @out.copy_path(name, path))
  started = exec.start("{@options.program.setting()} {exec.any_argument(files)}", start)
  if not @checks.add(photo, started, @options.time_limit) { panic("a set has one check at a time") }
}

fn Delivery.end_check(
  edit self,
  photo: Size,
  status: exec.ExitStatus,
  edit work: WorkFolder,
  edit progress: Progress,
) {
  work.verify(photo, edit progress)
  if progress.photos[photo].stage is not :checking {
    @discard_copy(photo)
    return progress.end_check(photo, none)
  }

  if @publish_if_passed(photo, status, work.top, progress) is some(reason) {
    return @refuse(photo, reason, edit progress)
  }

  name = @request.photos[photo]
  progress.end_check(photo, none)
  Log.line("salvage: {name}: delivered")
  @discard_copy(photo)  // After a swap, this is the old version.
  @out.discard_withdrawn(name) catch e { Log.line("salvage: {e}") }
  @out.discard_unfinished(name) catch e { Log.line("salvage: {e}") }
}

// Returns why the set wasn't published, or none if it was.
fn Delivery.publish_if_passed(
  self,
  photo: Size,
  status: exec.ExitStatus,
  work: Path,
  progress: Progress,
) -> Text? {
  proved require photo < progress.photos.size
  proved require every file in progress.photos[photo].files { file is :finished | :inherited }
  claim before OutFolder.publish(_, published, _) {
    status is :exited(0) and published == @request.photos[photo]
  }

  claim before OutFolder.publish(_, published, _) {
    last OutFolder.is_true_copy(_, compared, paths, _) returned true
      and compared == published
      and paths == @request.paths_of(photo)
  }

  // A file that this run didn't write goes out only with the bytes that were delivered before.
  claim before OutFolder.publish(_, published, _) {
    last OutFolder.is_copy_of_previous(_, compared, paths) returned true
      and compared == published
      and every part, file in progress.photos[photo].files {
        file is :finished or paths.has(@request.path_of(FileId { photo, part }))
      }
  }

  claim (result is none) == (OutFolder.publish returned _)

  // Nothing that goes wrong ahead of the move takes the old version away.
  claim before OutFolder.withdraw(_, _) { OutFolder.publish called or io.swap returned false }

  if refusal_of(status) is some(reason) { return reason }
  name = @request.photos[photo]
  files = @request.paths_of(photo)
  inherited = progress.inherited_files(photo).map(file => @request.path_of(file))
  {
    @out.remove_strays(name, files)
    if @out.copy_stats(name, files) != @copies[photo] { return "the check changed its files" }
    if not @out.is_true_copy(name, files, work) or not @out.is_copy_of_previous(name, inherited) {
      return "the check changed its files, or the exporter did"
    }
  } catch e {
    return "it couldn't be published: {e}"
  }

  @out.publish(name, replaces: progress.photos[photo].has_stand_in) catch e {
    // On a failing disk, the rename may have happened even so.
    @out.withdraw(name) catch again { Log.line("salvage: {again}") }
    return "it couldn't be published: {e}"
  }

  none
}

fn refusal_of(status: exec.ExitStatus) -> Text? {
  match status {
    :exited(0) => none
    :exited(code) => "the check failed with exit code {code}"
    :killed(signal) => "the check was killed by signal {signal}"
    :timed_out => "the check took too long"
    :needs_terminal => "the check needed the terminal"
    :too_large | :canceled => "the check was stopped"
    :not_runnable => "the check isn't a program"
    :failed(cause) => "the check couldn't be run: {cause}"
  }
}

fn Delivery.refuse(edit self, photo: Size, reason: Str, edit progress: Progress) {
  @discard_copy(photo)
  progress.end_check(photo, reason)
  Log.line("salvage: {@request.photos[photo]}: {system.unquoted_line(reason)}")
}

// A copy that can't be removed does no harm, and the next run clears it away.
fn Delivery.discard_copy(edit self, photo: Size) {
  @copies.swap_remove(photo)
  @out.discard_copy(@request.photos[photo]) catch e { Log.line("salvage: {e}") }
}
