import ./file_state { Look, Sighting }
import ./progress { Progress }

const exporter = 1
const keeper = 99

// An export of four photographs, each of one file. Helper 2 is the one that ends, in photograph 0.
type Bench {
  progress: Progress = Progress.new([false; 4], 1, 250ms),
  now: MonotonicTime = MonotonicTime.distant_past(),
}

fn Bench.see(edit self, photo: Size, sightings: [Sighting]) {
  for sighting in sightings { @progress.observe(FileId { photo, part: 0 }, sighting, @now) }
}

// Takes each process but the exporter, with its parent.
fn Bench.look(edit self, family: [(Pid, Pid)], times: Int = 1) {
  running = [exporter] + family.map(((pid, _)) => pid)
  for _ in 0..times {
    @now += 50ms
    @progress.see_running(Look { at: @now, running, parents: Map.of_pairs(family) })
  }
}

fn helper_among(family: [(Pid, Pid)], holders: List<Pid> = [2]) -> Bench {
  var bench = Bench {}
  bench.see(0, [:written, :held(holders)])
  bench.look(family)
  bench
}

// Whether photograph 0 counts as finished after these processes have run for a second.
fn Bench.is_released(edit self, family: [(Pid, Pid)]) -> Bool {
  @look(family, 20)
  @progress.photos[0].is_finished()
}

test "only what started a helper, or what that starts later, shows that the export carried on" {
  var bench = helper_among([(3, 1), (2, 3), (4, 3), (5, 1)])
  bench.see(0, [:closed])
  bench.look([(3, 1), (4, 3), (5, 1)])
  writer = each(1, 3, 4, 5, 6, 7, 8, 9, 10, 11)
  bench.see(1, [:written, :held([writer])])
  family = [(3, 1), (4, 3), (5, 1), (6, 1), (7, 3), (8, 7), (9, 4), (10, 5), (11, keeper)]
  expect bench.is_released(family) == [1, 3, 6, 7, 8].has(writer)
}

test "an exporter that detaches its helpers carries on by detaching another" {
  var bench = helper_among([(2, keeper), (3, keeper)])
  bench.see(0, [:closed])
  writer = each(1, 3, 4)
  bench.see(1, [:written, :held([writer])])
  expect bench.is_released([(3, keeper), (4, keeper)]) == (writer != 3)
}

test "a helper's own child doesn't vouch for it by writing on" {
  var bench = helper_among([(2, 1), (3, 2)])
  bench.see(0, [:closed])
  bench.see(1, [:written, each(:held([3]), :closed)])
  expect not bench.is_released([(3, keeper)])
}

test "a file that the exporter only holds for another helper doesn't vouch" {
  var bench = helper_among([(2, 1), (3, 1)])
  bench.see(0, [:closed])
  bench.see(1, [:written, :held([1, 3])])
  expect not bench.is_released([(3, 1)])
}

test "a write that no look saw counts once the other helpers have gone" {
  var bench = helper_among([(2, 1), (3, 1)])
  bench.see(0, [:closed])
  bench.look([(3, 1)], 9)
  looks_since = each(0, 1, 2, 3)
  bench.look([], looks_since)
  bench.see(1, [:written, :closed])
  expect bench.is_released([]) == (looks_since >= 2)
}

test "helpers that take turns lose nothing in a crash" {
  // The file is held by a child alone, or also by the shells that started it.
  var bench = helper_among([(2, 1), (3, 2)], holders: [1, 2, 3].last_items(each(1..=3)))
  bench.see(0, [:closed])
  bench.see(1, [:written, :closed])
  bench.progress.end(:crashed)
  expect bench.progress.photos[0].is_finished()
}

test "a process that's seen to outlive its close needs no write of its own, whatever its children" {
  var bench = helper_among([(2, 1), (3, 2)])
  bench.see(0, [:closed])
  bench.see(1, [:written, :closed])
  bench.look([(2, 1), (3, 2)])
  bench.progress.end(:crashed)
  expect bench.progress.photos[0].is_finished()
}

test "a write that no look saw counts once an ended helper's children have gone" {
  var bench = helper_among([(2, 1), (3, 2)])
  bench.see(0, [:closed])
  looks_since = each(0..=3)
  bench.look([], looks_since)
  bench.see(1, [:written, :closed])
  expect bench.is_released([]) == (looks_since >= 2)
}

test "a crash before the next look doesn't let another helper's write vouch" {
  var bench = helper_among([(2, 1), (3, 1)])
  bench.see(0, [:closed])
  bench.see(1, [:written, :closed])
  bench.progress.end(:crashed)
  expect not bench.progress.photos[0].is_finished()
}

test "only a helper's last file waits" {
  var bench = helper_among([(2, 1), (3, 1)])
  bench.see(0, [:closed])
  bench.see(1, [:written, :held([2, 4])])
  bench.look([(2, 1), (3, 1), (4, 2)])
  bench.see(1, [:closed])
  bench.see(2, [:written, :held([3])])
  expect bench.is_released([(3, 1)]) and not bench.progress.photos[1].is_finished()
}

test "a newcomer that was writing before the helper ended was already under way" {
  var bench = helper_among([(2, 1)])
  is_early = each(true, false)
  if is_early { bench.see(1, [:written]) }
  bench.see(0, [:closed])
  bench.see(1, [:written, :held([3])])
  expect bench.is_released([(3, 1)]) == not is_early
}

test "a helper's file waits though its starter keeps it open, unless that writes to it" {
  var bench = helper_among([(2, 1)], holders: [1, 2])
  for _ in 0..3 {
    bench.see(0, [:held([1])])
    bench.look([])
  }

  writes_more = each(true, false)
  if writes_more { bench.see(0, [:written]) }
  bench.see(0, [:closed])
  expect bench.is_released([]) == writes_more
}

test "a helper's last write doesn't vouch for it by being heard late" {
  var bench = helper_among([(2, 1)])
  bench.see(0, [:found])
  bench.look([])
  bench.see(0, [:written, :closed])
  expect not bench.is_released([])
}

test "a child's last write doesn't vouch for its dead parent, though no look came between" {
  is_exporter = each(true, false)
  var bench = helper_among([(2, 1), (3, 2)], holders: [if is_exporter { exporter } else { 2 }])
  bench.see(0, [:closed])
  bench.see(1, [:renamed_in])
  if not is_exporter { bench.look([], 20) }
  bench.progress.end(:crashed)
  expect not bench.progress.photos[0].is_finished()
}
