// Finds what's at a path, and compares files.
import file_details
import io

const piece_bytes = 65_536

pub fn inside(folder: Path, path: Str) -> Path {
  folder.inside(path) else panic("a request has only relative paths")
}

// Returns none if nothing is there, even if that's because a file has taken a folder's place.
pub fn stat_of(path: Path) -> io.Stat? {
  io.stat_no_follow(path) catch io.Error { reason: :not_folder, .. } { none }
}

// Whether these are two names of one file. A symbolic link isn't followed.
pub fn is_one_file(one: Path, other: Path) -> Bool {
  stat_of(one) is some(first) and stat_of(other) is some(second) and first.is_same_file(second)
}

// This goes by their bytes. Their stats can't tell, since a program may put a time back.
pub fn are_same(one: Path, other: Path) -> Bool {
  have_same_bytes(file_details.open_regular_file(one), file_details.open_regular_file(other))
}

fn have_same_bytes(one: io.File, other: io.File) -> Bool {
  claim never uses files except [files.read]
  claim every first: List<u8> {
    every second: List<u8> {
      if succeeds and io.holds(one.name, first) and io.holds(other.name, second) {
        result == (first == second)
      }
    }
  }

  size = one.size()
  if other.size() != size { return false }
  var at = 0
  while at < size {
    invariant 0 <= at <= size
    invariant every first: List<u8> {
      every second: List<u8> {
        if io.holds(one.name, first) and io.holds(other.name, second) {
          first.size == size and second.size == size and first[..at] == second[..at]
        }
      }
    }

    count = min(size - at, piece_bytes)
    piece = one.read_exact(at, count) else return false
    if other.read_exact(at, count) != piece { return false }
    at += count
  }

  true
}
