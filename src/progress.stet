// The state of the whole export. It's told what has been seen, and says which sets to check and
// which to withdraw. It touches nothing outside.
import ./file_state { Ending, FileState, Look, Pid, Sighting }
import ./helpers { Helpers }
import ./photo { Photo }
import ./request { FileId }
import ./rewrites { Rewrites }
import ./writers { Writers }

// How far the exporter has got.
type Phase =
  | running
  | stopping  // It has gone or is being stopped, but its helpers may still write.
  | ended     // No more files will be finished.

pub type Progress {
  pub readonly photos: List<Photo>,
  settle: Duration,
  swaps: Bool,  // whether a delivered set stays while its new version is on its way

  phase: Phase = :running,
  writers: Writers = Writers.new(),
  helpers: Helpers = Helpers.new(),
  rewrites: Rewrites = Rewrites.new(),

  // These list the photographs that may need something done, to save searching them all.
  unsettled: Set<Size> = Set(),
  to_check: Deque<Size> = Deque(),
  to_withdraw: Deque<Size> = Deque(),
}
  // No look overlooks a closed file.
  claim every index, photo in @photos {
    @unsettled.has(index) or every file in photo.files { file is not :closed(_) }
  }
  // With --swap a touch never calls for a withdrawal, and without it no old version stands in.
  claim every photo in @photos {
    if @swaps { photo.stage is not :recalled } else { not photo.has_stand_in }
  }

// `kept` says, for each photograph, whether an earlier run delivered it.
pub fn Progress.new(kept: [Bool], parts: Size, settle: Duration, swaps: Bool = false) -> Progress {
  Progress { photos: kept.map(is_kept => Photo.new(parts, is_kept)), settle, swaps }
}

pub fn Progress.state_of(self, file: FileId) -> FileState { @photos[file.photo].files[file.part] }

pub fn Progress.open_files(self) -> List<FileId> {
  var files = List<FileId>()
  for photo in @unsettled {
    for part, state in @photos[photo].files {
      if state is :open(_) { files.push(FileId { photo, part }) }
    }
  }

  files
}

pub fn Progress.inherited_files(self, photo: Size) -> List<FileId> {
  @photos[photo].inherited_parts().map(part => FileId { photo, part })
}

// Returns the set's files that are taken to have the bytes that were last delivered. If it seems
// only to have been dated, that's all of them. But a write through a mapping can look just like a
// date, so they have to be compared.
pub fn Progress.presumed_unchanged(self, photo: Size) -> List<FileId> {
  if not @rewrites.is_just_dated(photo) { return @inherited_files(photo) }
  List.filled_by(@photos[photo].files.size, part => FileId { photo, part })
}

// Takes files that were presumed unchanged, but aren't. One that has been touched since it was
// compared is already known to be new.
pub fn Progress.see_differing(edit self, files: [FileId], now: MonotonicTime) {
  // What passed for a date was a rewrite. This comes first, while the set still counts as whole.
  for file in files {
    if @state_of(file) is :finished { @observe(file, :found, now) }
  }

  for file in files {
    if @state_of(file) is :inherited { @observe(file, :differs, now) }
  }
}

// Sightings have to be given in the order that they happened.
pub fn Progress.observe(edit self, file: FileId, sighting: Sighting, now: MonotonicTime) {
  // No sighting finishes a file, and the settling time starts again with each close.
  claim @photos.size == old @photos.size
  claim every photo, set in old @photos {
    @photos[photo].files.size == set.files.size and every part, state in set.files {
      if file != (FileId { photo, part }) { @photos[photo].files[part] == state }
    }
  }

  claim @state_of(file) is not :finished | :inherited
  claim if @state_of(file) is :closed(close) { close.at == now }

  // A date never shows that the export carried on, or stops a file from waiting for that.
  claim if sighting is :dated {
    @writers.writes == old @writers.writes and identical(@helpers, old @helpers)
  }

  // A published set that changes is known to be stale, so that it's replaced or withdrawn.
  claim if old @photos[file.photo].stage is :published or old @photos[file.photo].is_stale() {
    @photos[file.photo].is_stale()
  }

  was_delivered = @photos[file.photo].stage is :published | :kept
  @record(file, sighting, now)
  @rewrites.observe(file.photo, sighting, was_delivered, @photos[file.photo].is_half_rewritten())
  @writers.observe(file, sighting)
  @helpers.observe(file, sighting)

  // A rename is counted after its own close, since only a live process could have made it.
  if sighting.is_write() {
    if @phase is :running { @count_write(file) } else { @rewrites.see_leftover_at(file.photo) }
  }
}

// Updates the file's own set. If that recalls it, it's left as a stand-in or queued for withdrawal.
fn Progress.record(edit self, file: FileId, sighting: Sighting, now: MonotonicTime) {
  @unsettled.add(file.photo)
  edit set = @photos[file.photo]
  was_recalled = set.stage is :recalled

  // A file can be opened and closed between two looks. Any of the workers may have had it then.
  if sighting is :closed | :found and set.files[file.part] == :open([]) {
    set.observe(file.part, :held(@writers.workers.keys()), now, @writers.writes)
  }

  set.observe(file.part, sighting, now, @writers.writes, @rewrites.is_under_way(file.photo))
  if set.stage is :recalled and not was_recalled {
    if @swaps { set.keep_as_stand_in() } else { @to_withdraw.push_back(file.photo) }
  }
}

fn Progress.count_write(edit self, file: FileId) {
  @writers.count_write()
  @helpers.see_write(file, @writers.writes)
  @rewrites.see_write(file.photo)

  // With more processes, it takes a look to tell whether the rewriter is the one that moved on.
  if @writers.is_one_process() { @end_rewrites() }
}

// Lets each overtaken set stand as it is, unless its rewriter may have more to write.
fn Progress.end_rewrites(edit self) {
  claim @photos.size == old @photos.size
  claim every photo, set in old @photos { @photos[photo].files == set.files }

  for photo in @rewrites.overtaken.filter(
    photo => @writers.is_one_process() or not @helpers.is_busy_with(photo)
  ) {
    @rewrites.end(photo)
    @photos[photo].end_rewrite()
    @queue_next_step(photo)
  }
}

// Some writes and closes went unheard, so the order of the others proves nothing.
pub fn Progress.forget_order(edit self, now: MonotonicTime) {
  for photo in @unsettled { @photos[photo].forget_order(now) }
}

// Whether the look shows that the exporter outlived the file's close: the settling time has gone
// by, and either something was written later, or all that were seen holding the file are still
// running.
spec fn is_outlived(file: FileState, look: Look, writes: Int, settle: Duration) -> Bool {
  :closed(close) = file else return false
  has_later_write = close.writes_before is some(before) and before < writes
  has_holders = every pid in close.holders { look.running.has(pid) }
  look.at - close.at >= settle and (has_later_write or has_holders)
}

// Whether a look has finished just those of the set's files that were outlived and not waiting.
spec fn is_looked_over(
  photo: Size,
  before: Photo,
  after: Photo,
  look: Look,
  writes: Int,
  settle: Duration,
  waiting: Set<FileId>,
) -> Bool {
  after.files.size == before.files.size and every part, file in before.files {
    is_due = is_outlived(file, look, writes, settle) and not waiting.has(FileId { photo, part })
    after.files[part] == if is_due { :finished } else { file }
  }
}

// Whether none of the files that wait for the export to carry on has come to count as finished.
spec fn keeps_waiting_files(before: [Photo], after: [Photo], waiting: Set<FileId>) -> Bool {
  after.size == before.size and every photo, set in before {
    after[photo].files.size == set.files.size and every part, file in set.files {
      if waiting.has(FileId { photo, part }) and file is :open(_) | :closed(_) {
        after[photo].files[part] == file
      }
    }
  }
}

// Takes a look that found the exporter itself running.
pub fn Progress.see_running(edit self, look: Look) {
  claim keeps_waiting_files(old @photos, @photos, @helpers.waiting)

  // It finishes every outlived file that isn't waiting, and changes no other.
  claim every photo, set in old @photos {
    is_looked_over(
      photo,
      set,
      @photos[photo],
      look,
      old @writers.writes,
      old @settle,
      @helpers.waiting,
    )
  }

  @phase = :running
  @writers.see_running(look.running)
  @helpers.see_running(look.running, look.parents, @photos, @writers.is_one_writer())
  @end_rewrites()
  @confirm_outlived(look)
}

fn Progress.confirm_outlived(edit self, look: Look) {
  claim @photos.size == old @photos.size
  claim every photo, set in old @photos {
    is_looked_over(photo, set, @photos[photo], look, @writers.writes, @settle, @helpers.waiting)
  }

  writes = @writers.writes
  settle = @settle
  waiting = @helpers.waiting
  photos = @unsettled.keys()
  for at, photo in photos {
    invariant @photos.size == old @photos.size
    invariant every index, set in old @photos {
      if photos[..at].has(index) {
        is_looked_over(index, set, @photos[index], look, writes, settle, waiting)
      } else {
        @photos[index].files == set.files
      }
    }

    @photos[photo].confirm((part, close) => {
      not waiting.has(FileId { photo, part }) and close.is_confirmed_by(look, writes, settle)
    })

    if not @photos[photo].is_unsettled() { @unsettled.swap_remove(photo) }
    @queue_next_step(photo)
  }
}

// The exporter has died or is about to be stopped. What its helpers write from now on vouches for
// nothing. `leftovers` are the processes that were found running without it.
pub fn Progress.see_stopped(edit self, leftovers: [Pid] = []) {
  @phase = :stopping
  for photo in @helpers.photos_in_hands_of(leftovers) { @rewrites.see_leftover_at(photo) }
}

// Whether the file is open, or was closed with no write heard after it. A crash leaves the files
// that it closes in one of those states.
spec fn may_be_cut_short(file: FileState, writes: Int) -> Bool {
  file is :open(_) or file is :closed(close) and (close.writes_before else writes) >= writes
}

pub fn Progress.end(edit self, ending: Ending) {
  claim @photos.size == old @photos.size
  claim if ending is :crashed { keeps_waiting_files(old @photos, @photos, @helpers.waiting) }
  claim every index, photo in old @photos {
    @photos[index].files.size == photo.files.size and every part, file in photo.files {
      // A crash never makes such a file count as finished, and takes away none that already did.
      (if ending is :crashed and may_be_cut_short(file, @writers.writes) {
        @photos[index].files[part] == file
      }) and (if file is :finished { @photos[index].files[part] is :finished })
    }
  }

  // An exit with 0 loses no closed file. Nor does a lone writer's crash, if it wrote after the
  // close.
  claim every photo, set in old @photos {
    every part, file in set.files {
      if file is :closed(close) {
        is_safe = old @writers.first_overlap is none or old @writers.most_processes == 1
        is_followed = (close.writes_before else old @writers.writes) < old @writers.writes
        is_waiting = @helpers.waiting.has(FileId { photo, part })
        if ending is :succeeded or is_safe and is_followed and not is_waiting {
          @photos[photo].files[part] is :finished
        }
      }
    }
  }

  @phase = :ended
  @rewrites.see_ending(ending)
  @helpers.see_running([], Map(), @photos, @writers.is_one_writer())
  @end_rewrites()
  @confirm_at_end(ending, @writers.writes_in_turn())
}

fn Progress.confirm_at_end(edit self, ending: Ending, writes_in_turn: Int) {
  claim @photos.size == old @photos.size
  claim every photo, set in old @photos {
    @photos[photo].files.size == set.files.size and every part, file in set.files {
      is_lost = ending is :crashed and @helpers.waiting.has(FileId { photo, part })
      is_kept = file is :closed(close) and close.survives(ending, writes_in_turn, @settle)
      @photos[photo].files[part] == if is_kept and not is_lost { :finished } else { file }
    }
  }

  settle = @settle
  waiting = @helpers.waiting
  for photo in 0..@photos.size {
    @photos[photo].confirm((part, close) => {
      is_lost = ending is :crashed and waiting.has(FileId { photo, part })
      not is_lost and close.survives(ending, writes_in_turn, settle)
    })

    if @rewrites.is_ended_by(photo, ending) { @photos[photo].end_rewrite() }
    @queue_next_step(photo)
  }
}

fn Progress.queue_next_step(edit self, photo: Size) {
  if @photos[photo].is_ready() { @to_check.push_back(photo) }
  if @photos[photo].has_stand_in and @must_withdraw(photo) { @to_withdraw.push_back(photo) }
}

// A stand-in stays until its set's latest version is refused, or can no longer be finished.
pub fn Progress.must_withdraw(self, photo: Size) -> Bool {
  // With --swap, a set whose new version may yet pass is never taken from the gallery.
  claim if @swaps and result and @photos[photo].stage is not :refused(_) {
    @phase is :ended and not @photos[photo].is_finished()
  }

  claim if @photos[photo].is_stale() and not result {
    @swaps and @photos[photo].stage is not :refused(_)
  }

  set = @photos[photo]
  is_hopeless = set.stage is :refused(_) or @phase is :ended and not set.is_finished()
  set.stage is :recalled or set.has_stand_in and is_hopeless
}

// Returns the set that has waited longest for its check, if there is one.
pub fn Progress.begin_check(edit self) -> Size? {
  while @to_check.pop_front() is some(photo) {
    if @photos[photo].begin_check() { return photo }
  }

  none
}

pub fn Progress.end_check(edit self, photo: Size, refusal: Text?) {
  @photos[photo].end_check(refusal)
  @queue_next_step(photo)
}

pub fn Progress.next_to_withdraw(edit self) -> Size? {
  while @to_withdraw.pop_front() is some(photo) {
    if @must_withdraw(photo) { return photo }
  }

  none
}

pub fn Progress.mark_withdrawn(edit self, photo: Size) {
  @photos[photo].mark_withdrawn()
  @queue_next_step(photo)
}
