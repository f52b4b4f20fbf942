import clock { FakeRandom }
import sim
import system { FakeDisk }

const patterns: List<Text> = ["large/\{}.jpg", "\{}.txt"]
const paths: List<Text> = ["large/a.jpg", "a.txt"]

fn disk_with_set() -> FakeDisk {
  var disk = FakeDisk.new()
  for path in paths { disk.files["work/{path}"] = path.bytes }
  disk
}

with Fs, Disk, FileInfo, FileControl = disk_with_set(), Random = FakeRandom.new()

fn deliver(out: OutFolder) {
  out.copy_in("a", paths, "work")
  out.publish("a")
}

fn has_whole_set(folder: Str) -> Bool {
  paths.all(path => Fs.files.get("out/{folder}/a/{path}") is some(bytes) and bytes == path)
}

test "a published set is a copy, which the exporter can't change" {
  out = OutFolder.open("out", patterns)
  expect not out.has_delivered("a", paths)
  deliver(out)
  io.open_to_write("work/a.txt").write_at(0, "x")
  expect out.has_delivered("a", paths) and has_whole_set("delivered")
  expect io.list_names("out/checking") == []
}

test "strays are removed from a copy's folders, and so is a link in a folder's place" {
  out = OutFolder.open("out", patterns)
  out.copy_in("a", paths, "work")
  io.save("out/checking/a/large/a.txt", "stray")
  out.remove_strays("a", paths)
  expect io.list_names("out/checking/a/large") == ["a.jpg"] and out.is_true_copy("a", paths, "work")
  io.rename("out/checking/a/large", "elsewhere")
  file_details.make_symlink("/here/elsewhere", "out/checking/a/large")
  out.remove_strays("a", paths)
  expect io.list_names("out/checking/a") == ["a.txt"] and io.exists("elsewhere/a.jpg")
}

test "a withdrawn set is kept aside" {
  out = OutFolder.open("out", patterns)
  for _ in 0..2 {
    deliver(out)
    out.withdraw("a")
  }

  out.withdraw("a")
  expect io.list_names("out/delivered") == [] and has_whole_set("withdrawn")
}

test "a set is there whole or not at all, whenever the power fails" {
  out = OutFolder.open("out", patterns)
  changes = each(0..=40)
  Disk.power_loss_after = changes
  var is_withdrawn = false
  {
    deliver(out)
    out.withdraw("a")
    is_withdrawn = true
  } catch _ {}

  Disk.restart(each(0..10))
  if changes == 40 { expect is_withdrawn }  // So no change was left out.
  if io.exists("out/delivered/a") { expect has_whole_set("delivered") and not is_withdrawn }
}

// Delivers the set, and copies in a new version of it.
fn open_with_new_version() -> OutFolder {
  out = OutFolder.open("out", patterns)
  deliver(out)
  for path in paths { io.save(inside("work", path), "new") }
  out.copy_in("a", paths, "work")
  out
}

fn has_new_version() -> Bool {
  paths.all(path => Fs.files.get("out/delivered/a/{path}") is some(bytes) and bytes == "new")
}

// Only a disk that can't swap may be without the set.
fn has_one_version() -> Bool {
  has_whole_set("delivered")
    or has_new_version()
    or not Fs.supports_swaps and not Fs.is_folder("out/delivered/a")
}

test "a set that's being replaced is all old or all new at each instant, and after a power cut" {
  Fs.supports_swaps = each(true, false)
  out = open_with_new_version()
  changes = each(0..=25)
  Disk.power_loss_after = changes
  var is_replaced = false
  always(has_one_version, () => {
    out.publish("a", replaces: true)
    is_replaced = true
    out.discard_copy("a")
    out.discard_withdrawn("a")
  }) catch _ {
    expect changes < 25
  }  // So no change was left out.

  Disk.restart(each(0..10))
  expect has_one_version()
  if is_replaced { expect has_new_version() }
}

test "a new version is published though someone has removed the one that it replaces" {
  out = open_with_new_version()
  io.remove_tree("out/delivered/a")
  out.publish("a", replaces: true)
  expect has_new_version()
}

test "a set's previous version is the one in delivered/, or else the one in withdrawn/" {
  out = open_with_new_version()
  out.withdraw("a")
  expect not out.is_copy_of_previous("a", paths) and not out.has_same_original("a", "a.txt", "work")
  deliver(out)
  out.copy_in("a", paths, "work")
  expect out.is_copy_of_previous("a", paths) and out.has_same_original("a", "a.txt", "work")
}

fn take_set(out: OutFolder) {
  for path in paths { out.take_unfinished("a", path, "work") }
}

// Returns the output folder, which has older copies of the set's files, on each kind of disk.
fn open_with_older_copies() -> OutFolder {
  if each(true, false) { Fs.mount("out") }
  out = OutFolder.open("out", patterns)
  io.make_folders("out/unfinished/a/large")
  for path in paths { io.save(inside("out/unfinished/a", path), "older") }
  out
}

test "an unfinished file replaces its older copy, even on another disk" {
  take_set(open_with_older_copies())
  expect has_whole_set("unfinished") and not paths.any(path => Fs.files.has("work/{path}"))
}

fn has_each_file_somewhere(files: Map<Text, List<u8>>) -> Bool {
  paths.all(path => {
    places = ["work/{path}", "out/unfinished/a/{path}"]
    places.any(place => files.get(place) is some(bytes) and bytes == path)
  })
}

test "no unfinished file is lost, wherever a kill, a power cut or a failure stops its move" {
  out = open_with_older_copies()
  changes = each(0..=50)
  cause = each(0..3)
  match cause {
    0 => Fs.snapshot_at = changes
    1 => Disk.power_loss_after = changes
    else => Fs.failing_changes = [changes]
  }

  take_set(out) catch _ { expect changes < 50 }  // So no change was left out.
  if Fs.has_snapshot() { expect has_each_file_somewhere(Fs.at_snapshot().files) }
  if cause == 1 { Disk.restart(each(0..10)) }
  expect has_each_file_somewhere(Fs.files)
}

test "a link leaves the work folder too, wherever it leads" {
  out = OutFolder.open("out", patterns)
  take_set(out)
  match each(0..3) {
    0 => file_details.make_hard_link("out/unfinished/a/a.txt", "work/a.txt")
    1 => file_details.make_symlink("/here/out/.salvage", "work/a.txt")
    else => file_details.make_symlink("nothing", "work/a.txt")
  }

  out.take_unfinished("a", "a.txt", "work")
  expect io.list_names("work") == ["large"]
  expect io.list_names("out/unfinished/a") == ["a.txt", "large"]
}

test "the lists are all old or all new, whenever the power fails" {
  out = OutFolder.open("out", patterns)
  old_lists = Lists.of(["a"], [:missing], 1)
  new_lists = Lists.of(["a"], [:delivered], 1)
  out.save_lists(old_lists)
  changes = each(0..=50)
  Disk.power_loss_after = changes
  out.save_lists(new_lists) catch _ { expect changes < 50 }
  Disk.restart(each(0..10))
  saved = io.list_names("out/lists").map(name => (name, io.read_text("out/lists/{name}")))
  expect saved == old_lists.files() or saved == new_lists.files()
}

test "the lists are replaced on a disk that can't swap" {
  Fs.supports_swaps = false
  out = OutFolder.open("out", patterns)
  out.save_lists(Lists.of(["a"], [:missing], 1))
  out.save_lists(Lists.of(["a"], [:delivered], 1))
  expect io.read_text("out/lists/delivered.txt") == "a\n"
}

test "the copies that a killed run left are cleared away" {
  OutFolder.open("out", patterns).copy_in("a", paths, "work")
  _ = OutFolder.open("out", patterns)
  expect io.list_names("out/checking") == []
}

test "a folder is refused if it's in use or has other files" {
  expect OutFolder.open("work", patterns) fails Unavailable.not_ours
  {
    _first = OutFolder.open("out", patterns)
    expect OutFolder.open("out", patterns) fails Unavailable.in_use
  }

  expect OutFolder.open("out", ["\{}.tif"]) fails Unavailable.not_ours
  _ = OutFolder.open("out", patterns.reversed())
}
