// What the user asked for: some photographs, and the files that make up a set for each.

// One file of one photograph's set. Both numbers are positions in the Request's lists.
pub data FileId { photo: Size, part: Size }

pub type Request {
  // The first `requested_count` are the user's. The rest are earlier runs' sets, in case they're
  // rewritten.
  pub readonly photos: List<Text>,
  pub readonly requested_count: Size,
  pub readonly patterns: List<Text>,
  by_path: Map<Text, FileId>,
  by_folder: Map<Text, List<FileId>>,
}
  // No photograph is requested twice.
  claim every name in @photos { @photos.count(each => each == name) == 1 }

pub type Problem = bad_photo(Text) | bad_pattern(Text) | shared_file(Text)

pub Problem is Shown {
  fn text(self) -> LogLine {
    match self {
      :bad_photo(name) => "the photograph {name} needs a name that a folder could have"
      :bad_pattern(pattern) => "--file {pattern} has to be a relative path with \{} in it"
      :shared_file(path) => "{path} is the name of two of the requested files"
    }
  }
}

// Stands for the photograph's name in a pattern.
const placeholder = "\{}"

fn is_plain_name(name: Str) -> Bool {
  name is not "" | "." | ".." and name.bytes.all(byte => byte != '/' and byte >= ' ')
}

fn is_pattern(pattern: Str) -> Bool {
  pattern.contains(placeholder) and pattern.split('/').all(name => is_plain_name(name))
}

// Returns the names in a list that has one on each line, in order and without repeats.
fn parse_photos(list: Str) -> List<Text> {
  claim if succeeds {
    every name in result { result.count(each => each == name) == 1 }
  }

  var names = Set<Text>()

  // Lists that were joined together may each bring a byte-order mark.
  for line in list.replace("\u{feff}", "").lines() {
    name = line.trim()
    if name.is_empty() { continue }
    if not is_plain_name(name) { fail Problem.bad_photo(name) }
    names.add(name)
  }

  names.keys()
}

pub fn Request.parse(list: Str, patterns: [Text]) -> Request {
  for pattern in patterns {
    if not is_pattern(pattern) { fail Problem.bad_pattern(pattern) }
  }

  photos = parse_photos(list)
  Request.of(photos, photos.size, patterns)
}

// Adds sets that earlier runs delivered. One that shares a path with another is left out, as a
// write there can't be told from the other's.
pub fn Request.with_earlier(self, delivered: [Text]) -> Request {
  var names = Set.of(@photos)
  earlier = delivered.filter(name => not names.has(name))
  var uses = Map<Text, Int>()
  for path in (@photos + earlier).flat_map(name => @paths_for(name)) { uses.increment(path) }
  for name in earlier {
    if @paths_for(name).all(path => uses[path] == 1) { names.add(name) }
  }

  Request.of(names.keys(), @requested_count, @patterns) catch _ {
    panic("no two of these share a path")
  }
}

fn Request.of(photos: [Text], requested_count: Size, patterns: [Text]) -> Request {
  proved require every name in photos { photos.count(each => each == name) == 1 }

  var by_path = Map<Text, FileId>(), by_folder = Map<Text, List<FileId>>()
  for photo, name in photos {
    for part, pattern in patterns {
      path = pattern.replace(placeholder, name)
      if by_path.has(path) { fail Problem.shared_file(path) }
      file = FileId { photo, part }
      by_path[path] = file
      for at, byte in path.bytes {
        if byte == '/' { by_folder.get_or_insert(path[..at], []).push(file) }
      }
    }
  }

  Request { photos, requested_count, patterns, by_path, by_folder }
}

// Returns the file's path, relative to the work folder.
pub fn Request.path_of(self, file: FileId) -> Text {
  @patterns[file.part].replace(placeholder, @photos[file.photo])
}

pub fn Request.file_at(self, path: Str) -> FileId? { @by_path.get(path) }

pub fn Request.files(self) -> List<FileId> { @by_path.values() }

pub fn Request.files_below(self, folder: Str) -> List<FileId> { @by_folder.get(folder) else [] }

pub fn Request.files_of(self, photo: Size) -> List<FileId> {
  List.filled_by(@patterns.size, part => FileId { photo, part })
}

pub fn Request.paths_of(self, photo: Size) -> List<Text> { @paths_for(@photos[photo]) }

pub fn Request.paths_for(self, name: Str) -> List<Text> {
  @patterns.map(pattern => pattern.replace(placeholder, name))
}
