const exporter = 1
const keeper = 99

// Takes each process but the exporter, with its parent.
fn ProcessTree.show(edit self, family: [(Pid, Pid)], dead: [Pid] = []) {
  running = family.map(((pid, _)) => pid).filter(pid => not dead.has(pid))
  @see([exporter] + running, Map.of_pairs(family))
}

fn ProcessTree.pids_down_to(self, pid: Pid) -> List<Pid> {
  @processes[pid].lineage.map(birth => birth.pid)
}

fn ProcessTree.successors_of(self, pid: Pid) -> List<Pid> {
  end = @end_of(@processes[pid].lineage) else panic("it should have just ended")
  end.successors.map(birth => birth.pid)
}

// The exporter is running 2 and 3, and 2 is running 4.
fn busy_tree() -> ProcessTree {
  var tree = ProcessTree.new()
  tree.show([(2, 1), (3, 1), (4, 2)])
  tree
}

test "an orphan keeps the lineage that it was first seen with" {
  var tree = busy_tree()
  tree.show([(3, 1), (4, keeper), (5, 4), (6, keeper)])
  expect tree.pids_down_to(exporter) == []
  expect tree.pids_down_to(5) == [2, 4, 5]
  expect tree.pids_down_to(6) == [keeper, 6]
}

test "a pid that's used again is another process" {
  var tree = busy_tree()
  first = tree.processes[3].lineage
  for _ in 0..3 { tree.show([(2, 1)]) }
  tree.show([(2, 1), (3, 1)])
  expect tree.processes[3].lineage != first
}

test "a helper's replacement succeeds it, and the children that ended with it" {
  var tree = busy_tree()
  tree.show([(3, 1), (5, 1), (6, 3)])
  expect tree.successors_of(2) == [5] and tree.successors_of(4) == [5]
  expect tree.end_of(tree.processes[3].lineage) is none
}

test "another job's replacement succeeds only that job" {
  var tree = busy_tree()
  tree.show([(2, 1), (5, 1)])
  expect tree.successors_of(3) == [5] and tree.successors_of(4) == []
}

test "one newcomer succeeds neither of two helpers that ended together" {
  var tree = busy_tree()
  tree.show([(5, 1)])
  expect tree.successors_of(2) == [] and tree.successors_of(3) == []
}

test "a newcomer may be filling a place that the last look found empty" {
  var tree = busy_tree()
  for _ in 0..each(0, 10) { tree.show([(2, 1), (3, 1)], dead: [3]) }  // It may be slow to die.
  tree.show([(2, 1)])
  tree.show([(5, 1)])
  expect tree.successors_of(2) == []
}

test "a place that stays empty is given up" {
  var tree = busy_tree()
  for _ in 0..2 { tree.show([(2, 1)]) }
  tree.show([(5, 1)])
  expect tree.successors_of(2) == [5]
}
