fn Photo.see(edit self, part: Size, sighting: Sighting) {
  @observe(part, sighting, MonotonicTime.distant_past(), 0)
}

fn Photo.finish(edit self, part: Size) {
  @see(part, :written)
  @see(part, :closed)
  @confirm((_, _) => true)
}

fn being_checked() -> Photo {
  var photo = Photo.new(2, false)
  for part in 0..2 { photo.finish(part) }
  expect photo.begin_check()
  photo
}

fn published() -> Photo {
  var photo = being_checked()
  photo.end_check(none)
  photo
}

test "a set is ready only when every file is finished" {
  var photo = Photo.new(2, false)
  expect photo.outcome() == :missing
  photo.finish(0)
  expect not photo.begin_check() and photo.outcome() == :doubtful(:unwritten(1))
  photo.see(1, :closed)
  expect not photo.begin_check() and photo.outcome() == :doubtful(:left_open(1))
  photo.confirm((_, _) => true)
  expect photo.begin_check() and photo.outcome() == :doubtful(:unchecked)
  photo.end_check(none)
  expect photo.outcome() == :delivered
}

test "any change recalls a published set" {
  var photo = published()
  photo.see(1, each(:written, :closed, :renamed_in, :removed, :held([7]), :found))
  expect photo.outcome() == :doubtful(:not_withdrawn)
}

test "a check of an older version doesn't count, whatever it says" {
  var photo = being_checked()
  for part in 0..2 { photo.finish(part) }
  expect not photo.is_ready()
  photo.end_check(if each(true, false) { none } else { "it's bad" })
  expect photo.is_ready()
}

test "a refused set is checked again only once it's rewritten" {
  var photo = being_checked()
  photo.end_check("it's bad")
  expect not photo.is_ready() and photo.outcome() == :doubtful(:refused("it's bad"))
  for part in 0..2 { photo.finish(part) }
  expect photo.is_ready()
}

test "a half rewritten set waits for the rest, or for the exporter to move on" {
  var photo = published()
  photo.finish(0)
  photo.mark_withdrawn()
  expect not photo.is_ready() and photo.outcome() == :doubtful(:half_rewritten)
  if each(true, false) { photo.finish(1) } else { photo.end_rewrite() }
  expect photo.is_ready()
}

test "a file that's written in pieces is no rewrite, until its set has been whole" {
  var photo = Photo.new(3, false)
  for part in [0, 1, 1, 0, 2] { photo.finish(part) }
  expect photo.is_ready()
  photo.finish(2)
  expect photo.outcome() == :doubtful(:half_rewritten)
}

test "a third version doesn't go out with part of the second" {
  var photo = Photo.new(3, false)
  for part in [0, 1, 2, 0, 1, 0, 2] { photo.finish(part) }
  expect photo.outcome() == :doubtful(:half_rewritten)
  photo.finish(1)
  expect photo.is_ready()
}

test "a write that's heard after its file was found is no rewrite" {
  var photo = Photo.new(2, false)
  for part in 0..2 { photo.see(part, :found) }
  is_settled = each(true, false)
  if is_settled { photo.confirm((_, _) => true) }
  photo.finish(0)
  expect photo.is_half_rewritten() == is_settled
}

test "a look that's ahead of the events doesn't hide a rewrite" {
  var photo = Photo.new(2, false)
  photo.see(0, :closed)
  photo.see(0, :held([7]))
  for part in [1, 0] { photo.finish(part) }
  expect photo.outcome() == :doubtful(:half_rewritten)
}

test "an earlier run's set stays until this run writes one of its files" {
  var photo = Photo.new(2, true)
  photo.see(0, :removed)
  expect photo.outcome() == :delivered
  photo.see(0, :written)
  expect photo.stage is :recalled
}

test "a new picture waits for an earlier run's preview, even if the old picture was cleared away" {
  var photo = Photo.new(2, true)
  if each(true, false) { photo.see(0, :removed) }
  photo.end_rewrite()
  photo.finish(0)
  photo.mark_withdrawn()
  expect not photo.is_ready() and photo.outcome() == :doubtful(:half_rewritten)
  photo.end_rewrite()
  expect photo.is_ready() and photo.inherited_parts() == [1]
}

test "once all of an earlier run's originals are cleared away, the set is written as if new" {
  var photo = Photo.new(3, true)
  for part in 0..3 { photo.see(part, :removed) }
  for part in [0, 1, 1, 2] { photo.finish(part) }
  expect photo.is_finished()
}
