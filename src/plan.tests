// Reads a letter for each photograph: D for delivered, ? for doubtful and - for missing.
fn outcomes_of(letters: Str) -> List<Outcome> {
  letters.bytes.map(letter => match letter {
    'D' => Outcome.delivered
    '?' => :doubtful(:unchecked)
    else => :missing
  })
}

// Returns the list that follows the attempt.
fn Plan.after(edit self, letters: Str, has_crashed: Bool = true) -> List<Size> {
  @advance(outcomes_of(letters), has_crashed)
  @list
}

test "the first list has what isn't delivered" {
  expect Plan.new(outcomes_of("D-D-"), 0).list == [1, 3]
  expect Plan.new(outcomes_of(each("", "DD")), 5).list == []
}

test "after a crash, all of the missing but the first are the next list" {
  var plan = Plan.new(outcomes_of("-------"), 9)
  expect plan.after("D?-----") == [3, 4, 5, 6]
  expect plan.after("D?-D---") == [5, 6]
  expect plan.after("D?-D-DD", has_crashed: false) == [1]
  expect plan.after("D?-D-DD") == [2]
  expect plan.after("D?DD-DD", has_crashed: false) == [4]
  expect plan.after("D?DD-DD") == [] and not plan.has_run_out()
  expect plan.was_alone == [false, true, true, false, true, false, false]
}

test "after an exit with 0, each that's left is tried alone, unless it's delivered meanwhile" {
  var plan = Plan.new(outcomes_of("----"), 9)
  expect plan.after("D---", has_crashed: false) == [1]
  expect plan.after("DDD-", has_crashed: false) == [3]
}

test "a set that's lost gets an attempt alone, but never a second" {
  var plan = Plan.new(outcomes_of("D--"), 9)
  expect plan.after("D?-") == [1]
  expect plan.after("?D-") == [0]
  expect plan.after("D?-") == [2]
  expect plan.after("D?D") == []
}

test "a list that happens to have one photograph isn't its attempt alone" {
  var plan = Plan.new(outcomes_of("D-"), Int.max_value())
  expect plan.after("D-") == [1] and plan.after("D-") == []
}

test "it carries on after as many failures as there are retries, and stops after one more" {
  retries = each(0..5)
  var plan = Plan.new(outcomes_of("------"), retries), attempts = 0
  while not plan.list.is_empty() {
    _ = plan.after("------")
    attempts += 1
  }

  expect attempts == retries + 1 and plan.has_run_out()
}

test "an attempt that delivers its list hasn't failed, though it crashed and lost another set" {
  var plan = Plan.new(outcomes_of("D-"), 0)
  expect plan.after("?D") == [0]
}
