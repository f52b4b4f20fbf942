// Which of a set's files belong together. A new picture mustn't go out with the old preview.
//
// This is kept apart from whether each file is finished, since a rewrite can begin before the old
// files' closes are believed.
import ./file_state { Sighting }

pub type Version =
  | partial  // It's absent, or being written.
  | found    // It seems whole, but the events of its writing may be yet to come.
  | whole
  | dated       // It's whole, and has had its date set since.
  | superseded  // It's whole, but another file of its set has been rewritten since.

pub type Versions { pub readonly parts: List<Version>, was_whole: Bool }

pub fn Versions.new(parts: Size, is_whole: Bool) -> Versions {
  version: Version = if is_whole { :whole } else { :partial }
  Versions { parts: List.filled(parts, version), was_whole: is_whole }
}

pub fn Versions.is_mixed(self) -> Bool { @parts.any(version => version is :superseded) }

pub fn Versions.observe(edit self, part: Size, sighting: Sighting) {
  next: Version = match sighting {
    // A look can be ahead of the events, so this waits for the write or the close.
    :held(_) | :released(_, _) => return
    :written | :removed | :differs => :partial
    :found => :found
    :closed | :renamed_in | :dated => :whole
  }

  if @was_whole and @parts[part] is :whole | :dated {
    for edit version in @parts {
      if version is not :partial { version = :superseded }
    }
  }

  @parts[part] = next
  if not @parts.has(:partial) { @was_whole = true }
}

// A date makes no new version. But if the file `is_suspect`, its set waits as if it had been
// rewritten, unless the others are dated too.
pub fn Versions.date(edit self, part: Size, is_suspect: Bool) {
  if not @was_whole or @parts[part] is not :whole { return }
  @parts[part] = :dated
  if not is_suspect { return }
  for edit version in @parts {
    if version is :whole | :found { version = :superseded }
  }
}

// An earlier run's file is of no use, so writing it will be part of a rewrite of the `others` that
// are left from that run. If none are, it will be part of a first version.
pub fn Versions.drop_inherited(edit self, part: Size, others: [Size]) {
  @parts[part] = :partial
  for other in others { @parts[other] = :superseded }
  if others.is_empty() { @was_whole = false }
}

// The file counts as finished, so any event from now on is a new change.
pub fn Versions.mark_finished(edit self, part: Size) {
  if @parts[part] is :found { @parts[part] = :whole }
}

// The exporter has moved on, so the files that it didn't rewrite stand as they are. But while a
// file is absent or being written, it has yet to come back to the set.
pub fn Versions.end_rewrite(edit self) {
  claim @is_mixed() == (old @is_mixed() and old @parts.has(:partial))

  if not @is_mixed() or @parts.has(:partial) { return }

  // If the rewrite was only found, the write that ends it may really have come first. So its own
  // events have to begin it again.
  for edit version in @parts {
    if version is :superseded | :found { version = :whole }
  }
}
