// Follows the sets that the exporter has gone back to, until it's known to have moved on from them.
// A set is named by its photograph's position. Which of its files belong together is in Versions.
import ./file_state { Ending, Sighting }

pub type Rewrites {
  // The partly rewritten sets, before and after another photograph's file has been written. One
  // that dates alone have made whole again still counts.
  under_way: Set<Size> = Set(),
  pub readonly overtaken: Set<Size> = Set(),

  // The delivered sets that seem only to have been dated, until anything shows that the exporter
  // has moved on.
  just_dated: Set<Size> = Set(),

  // The sets that a leftover process, which is one that outlived the exporter, has worked on.
  with_leftovers: Set<Size> = Set(),
}

pub fn Rewrites.new() -> Rewrites { Rewrites {} }

pub fn Rewrites.is_under_way(self, photo: Size) -> Bool { @under_way.has(photo) }
pub fn Rewrites.is_just_dated(self, photo: Size) -> Bool { @just_dated.has(photo) }

// Takes a sighting of one of the set's files, whether the set was delivered before it, and whether
// it's half rewritten after it.
pub fn Rewrites.observe(
  edit self,
  photo: Size,
  sighting: Sighting,
  was_delivered: Bool,
  is_half_rewritten: Bool,
) {
  match sighting {
    :dated => if was_delivered { @just_dated.add(photo) }
    // A file may be opened either to date it or to write it.
    :held(_) | :released(_, _) => {
      if was_delivered { @just_dated.add(photo) }
      @start_over(photo)
    }
    :written | :closed | :renamed_in | :removed | :found | :differs => {
      @just_dated.swap_remove(photo)
      @start_over(photo)
    }
  }

  if is_half_rewritten and not @overtaken.has(photo) { @under_way.add(photo) }
}

// The exporter is at the set again, so what it has written elsewhere no longer counts.
fn Rewrites.start_over(edit self, photo: Size) {
  @overtaken.swap_remove(photo)
  @under_way.swap_remove(photo)
}

// Any write shows that the exporter has gone on from the other sets.
pub fn Rewrites.see_write(edit self, written: Size) {
  @just_dated.clear()
  for photo in @under_way.filter(photo => photo != written) {
    @under_way.swap_remove(photo)
    @overtaken.add(photo)
  }
}

// The overtaken set's own rewriter is now known to have moved on.
pub fn Rewrites.end(edit self, photo: Size) { @overtaken.swap_remove(photo) }

pub fn Rewrites.see_leftover_at(edit self, photo: Size) { @with_leftovers.add(photo) }

pub fn Rewrites.see_ending(edit self, ending: Ending) {
  if ending is not :crashed { @just_dated.clear() }
}

// Whether the exporter's end shows that it had nothing more of the set to rewrite. A process that
// had to be killed may have had more.
pub fn Rewrites.is_ended_by(self, photo: Size, ending: Ending) -> Bool {
  match ending {
    :succeeded => true
    :left_processes(_) => not @with_leftovers.has(photo)
    :crashed => false
  }
}
