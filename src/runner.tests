// Ends an export that salvage has fallen behind, as it does while it copies a large set.
import file_details
import ./delivery { set_up_export }

with delivery

type Way = write | rename | link

fn Way.put(self, file: Str) {
  draft: Path = if self is :write { "work/{file}" } else { "./{file}" }
  opened = io.open_to_write(draft)
  opened.add("whole")
  opened.close()
  if self is :rename { io.rename(draft, "work/{file}") }
  if self is :link { file_details.make_hard_link(draft, "work/{file}") }
}

// Exports sets a and b, with each of the ways for each file, and stops hearing at each point.
fn fall_behind(ways: [Way]) -> Runner {
  (work, progress, delivery) = set_up_export()
  var runner = Runner { work, progress, delivery }
  heard = each(0..=4)
  for index, file in ["a.jpg", "a.txt", "b.jpg", "b.txt"] {
    each(ways).put(file)
    if index < heard { runner.work.hear(edit runner.progress, short_quiet) }
  }

  runner
}

fn Runner.ready_sets(self) -> List<Bool> { @progress.photos.map(photo => photo.is_ready()) }

test "an exit with 0 loses no set, however its files came and however few were heard of" {
  var runner = fall_behind(Way.all)
  runner.conclude(:succeeded)
  expect runner.ready_sets() == [true, true, false]
}

test "a crash loses no set that was finished before it, however few files were heard of" {
  // A link has no close for a later write to follow, so only a look can save it from a crash.
  var runner = fall_behind([:write, :rename])
  for file in ["c.txt", "c.jpg"] { Way.write.put(file) }  // The crash is what closes the picture.
  runner.conclude(:crashed)
  expect runner.ready_sets() == [true, true, false]
}
