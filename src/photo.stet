// One photograph's set, on its way from the work folder to the delivered one.
import ./file_state { Close, FileState, Sighting }
import ./versions { Versions }

pub type Stage =
  | waiting
  | checking
  | check_voided   // It's being checked, but has changed since it was copied.
  | refused(Text)  // It gets another chance if it changes.
  | published
  | kept      // An earlier run published it, and this one hasn't touched it.
  | recalled  // It's published but has changed, so it has to be withdrawn.

pub type Outcome = delivered | doubtful(Doubt) | missing

pub type Doubt =
  | left_open(part: Size)
  | unwritten(part: Size)
  | half_rewritten
  | refused(Text)
  | unchecked
  | not_withdrawn

pub type Photo {
  pub readonly files: List<FileState>,
  versions: Versions,
  pub readonly stage: Stage,
  // Whether anything has happened to its files, even if none is left.
  is_touched: Bool = false,
  // Whether its last delivered version is still there, standing in for the one that's on its way.
  pub readonly has_stand_in: Bool = false,
}
  // A set is only checked, and only stays published, while all of its files are finished or
  // inherited, and none is waiting to be rewritten.
  claim if @stage is :checking | :published {
    not @versions.is_mixed() and every file in @files { file is :finished | :inherited }
  }
  // An earlier run's set only stays published while this run has written none of its files.
  claim if @stage is :kept {
    every file in @files { file is :unwritten | :inherited }
  }
  // A stand-in never counts as the set's delivery.
  claim if @has_stand_in { @stage is :waiting | :checking | :check_voided | :refused(_) }

pub fn Photo.new(parts: Size, is_kept: Bool) -> Photo {
  Photo {
    files: List.filled(parts, if is_kept { FileState.inherited } else { :unwritten }),
    versions: Versions.new(parts, is_kept),
    stage: if is_kept { :kept } else { :waiting },
  }
}

// An inherited file is taken on trust here. Delivery compares it with the one that was delivered.
pub fn Photo.is_finished(self) -> Bool {
  @files.all(file => file is :finished | :inherited) and not @is_half_rewritten()
}

pub fn Photo.is_ready(self) -> Bool { @stage is :waiting and @is_finished() }
pub fn Photo.is_unsettled(self) -> Bool { @files.any(file => file is :open(_) | :closed(_)) }
pub fn Photo.is_half_rewritten(self) -> Bool { @versions.is_mixed() }

pub fn Photo.inherited_parts(self) -> List<Size> {
  claim every part, file in @files { result.has(part) == (file is :inherited) }

  List.filled_by(@files.size, part => Size(part)).filter(part => @files[part] is :inherited)
}

// If the exporter `is_rewriting` the set, and hasn't moved on, a date counts as part of that.
pub fn Photo.observe(
  edit self,
  part: Size,
  sighting: Sighting,
  now: MonotonicTime,
  writes: Int,
  is_rewriting: Bool = false,
) {
  // Any sign of a change recalls a published set, and voids a check that's under way.
  claim if old @stage is :published { @stage is :recalled }
  claim if old @stage is :checking { @stage is :check_voided }
  claim @files[part] is not :finished | :inherited

  // Outside a rewrite, a date mixes no set whose file was finished, and it never unmixes one.
  claim if sighting is :dated and not is_rewriting {
    if old @is_half_rewritten() or old @files[part] is :finished | :inherited {
      @is_half_rewritten() == old @is_half_rewritten()
    }
  }

  // Clearing away an earlier run's originals withdraws nothing, and any other sign of a change
  // does.
  claim if old @stage is :kept {
    @stage == if sighting is :removed { :kept } else { :recalled }
  }

  if sighting is :removed and @files[part] is :unwritten { return }

  @is_touched = true
  is_cleared = sighting is :removed and @stage is :kept
  if is_cleared or sighting is :differs {
    @versions.drop_inherited(part, @inherited_parts().filter(other => other != part))
  } else {
    if @files[part] is :finished { @versions.mark_finished(part) }
    if sighting is :dated and not is_rewriting {
      @versions.date(part, is_suspect: @files[part].is_last_and_unseen(writes))
    } else {
      @versions.observe(part, sighting)
    }
  }

  @files[part] = @files[part].after(sighting, now, writes)
  if is_cleared { return }
  @stage = match @stage {
    :waiting | :refused(_) => :waiting
    :checking | :check_voided => :check_voided
    :published | :kept | :recalled => :recalled
  }
}

// Counts each closed file as finished if `is_believed` says so, given its part and its close.
pub fn Photo.confirm(edit self, is_believed: pure fn(Size, Close) -> Bool) {
  claim @files.size == old @files.size
  claim every part, file in old @files {
    @files[part]
      == if file is :closed(close) and is_believed(part, close) { :finished } else { file }
  }

  for part, edit file in @files {
    if file is :closed(close) and is_believed(part, close) { file = :finished }
  }
}

// Makes each close that's still in doubt count as one that was only found.
pub fn Photo.forget_order(edit self, now: MonotonicTime) {
  for edit file in @files {
    if edit file is :closed(close) { close = Close { ..close, at: now, writes_before: none } }
  }
}

pub fn Photo.end_rewrite(edit self) {
  claim @files == old @files

  @versions.end_rewrite()
}

// Returns false if the set isn't ready for a check.
pub fn Photo.begin_check(edit self) -> Bool {
  if not @is_ready() { return false }
  @stage = :checking
  true
}

// Records that the set was published, in the place of any stand-in, or else why it wasn't.
pub fn Photo.end_check(edit self, refusal: Text?) {
  require @stage is :checking | :check_voided
  claim (@stage is :published) == (old @stage is :checking and refusal is none)
  claim @has_stand_in == (old @has_stand_in and @stage is not :published)

  @stage = if @stage is :check_voided {
    :waiting
  } else if refusal is some(reason) {
    :refused(reason)
  } else {
    :published
  }

  if @stage is :published { @has_stand_in = false }
}

// Whether an old version of the set is in delivered/.
pub fn Photo.is_stale(self) -> Bool { @stage is :recalled or @has_stand_in }

// Leaves a recalled set where it is, and begins on its new version.
pub fn Photo.keep_as_stand_in(edit self) {
  require @stage is :recalled

  @stage = :waiting
  @has_stand_in = true
}

pub fn Photo.mark_withdrawn(edit self) {
  require @is_stale()

  if @stage is :recalled { @stage = :waiting }
  @has_stand_in = false
}

pub fn Photo.outcome(self) -> Outcome {
  claim (result is :delivered) == (@stage is :published | :kept)
  claim (result is :doubtful(:not_withdrawn)) == (@stage is :recalled or @has_stand_in)
  claim if result is :missing {
    every file in @files { file is :unwritten }
  }

  if @stage is :published | :kept { return :delivered }
  if @is_stale() { return :doubtful(:not_withdrawn) }
  if @stage is :refused(reason) { return :doubtful(:refused(reason)) }
  if @files.all(file => file is :unwritten) { return :missing }
  if @files.find_where(file => file is :open(_) | :closed(_)) is some(part) {
    return :doubtful(:left_open(part))
  }

  if @files.find_where(file => file is :unwritten) is some(part) {
    return :doubtful(:unwritten(part))
  }

  :doubtful(if @is_half_rewritten() { :half_rewritten } else { :unchecked })
}

// Returns the outcome for the whole run, given what it was before this attempt.
pub fn Photo.outcome_after(self, earlier: Outcome) -> Outcome {
  latest = @outcome()
  if latest is :missing and not @is_touched and earlier is :doubtful(_) { earlier } else { latest }
}
