// One of inotify's changes, among the others that were heard with it. What it means can depend on
// those that come before and after it.
import unix

pub type Event { batch: [unix.Change], at: Size }

pub fn Event.new(batch: [unix.Change], at: Size) -> Event { Event { batch, at } }

pub fn Event.change(self) -> read unix.Change { @batch[@at] }

// Whether the change just before this one was to the same file.
pub fn Event.is_right_after_same_file(self) -> Bool {
  @at > 0 and @batch[@at - 1].name == @change().name
}

// Finds the same file's next change of one of these kinds, or else where that may have been lost.
pub fn Event.next_of(self, kinds: [unix.ChangeKind]) -> Event? {
  offset = try @batch[@at + 1..].find_where(later => {
    later.kind is :events_lost or kinds.has(later.kind) and later.name == @change().name
  })

  Event { batch: @batch, at: @at + 1 + offset }
}

pub fn Event.is_followed_by(self, kinds: [unix.ChangeKind]) -> Bool { @next_of(kinds) is not none }
