// Runs with --retries: first some cases, and then generated ones against a plain model.
import exec { Script }
import io
import tasks
import /src/main { Name, export, exports_started, listed, printed, run_main, set_options }

with main

// What the exporter does in one attempt: it writes these files, removes those marked with a -, and
// exits with the code.
data Attempt { files: Text, code: Int = 1 }

const list_path = "/here/out/attempt.txt"

// Runs main with --retries, and returns its exit code and each attempt's list. `during` is called
// with each attempt's number, from 0, once its files are written.
fn run_attempts(
  retries: Int,
  attempts: [Attempt],
  during: concurrent fn(Int) fails io.Error,
) -> (u8, List<Text>) {
  set_options("--retries {retries}", arguments: "\{list}")
  for attempt in attempts {
    script = Script { steps: [:sleep(1s)], code: attempt.code }
    Exec.register_once("export", script, [list_path])
  }

  before = exports_started()
  tasks.all(
    () => run_main(),
    () => {
      var lists = List<Text>()
      for number, attempt in attempts {
        for _ in 0..500 {
          if exports_started() == before + number { _ = tasks.sleep(20ms) }
        }

        if exports_started() == before + number { break }
        lists.push(io.read_text(list_path).replace("\n", ""))
        for file in attempt.files.words() {
          if file.strip_prefix("-") is some(gone) {
            _ = tasks.sleep(100ms)
            io.remove("work/{gone}")
          } else {
            _ = Fs.write("work/{file}", file)
          }
        }

        during(number)
      }

      lists
    },
  )
}

fn expect_attempts(retries: Int, attempts: [Attempt], code: u8, lists: List<Text>) {
  before = exports_started()
  expect run_attempts(retries, attempts, _ => {}) == (code, lists)
  expect exports_started() == before + lists.size
}

const crash_in_a = Attempt { files: "a.jpg" }
const all_done = Attempt { files: "a.jpg a.txt b.jpg b.txt c.jpg c.txt", code: 0 }

fn whole(name: Str) -> Attempt { Attempt { files: "{name}.jpg {name}.txt", code: 0 } }

test "a photograph that always crashes the exporter costs only itself" {
  expect_attempts(2, [crash_in_a, whole("c"), crash_in_a, whole("b")], 1, ["abc", "c", "a", "b"])
  expect printed().lines() == [
    "doubtful a: a.jpg may have been open at the end",
    "gave up on a",
    "2 delivered, 1 doubtful, 0 missing",
  ]
}

test "the same command resumes a job, and starts no exporter once it's done" {
  expect_attempts(0, [whole("b"), all_done], 1, ["abc"])
  expect_attempts(0, [all_done], 0, ["ac"])
  io.remove_tree("out/lists")
  expect_attempts(0, [all_done], 0, [])
  expect listed("delivered") == ["a", "b", "c"]
}

test "an outcome comes from the last attempt that touched the files" {
  io.save("photos", "a")
  (files, first_line) = each(
    ("", "doubtful a: a.jpg may have been open at the end"),
    ("a.txt", "doubtful a: this run left no a.jpg"),
    ("a.txt -a.txt", "gave up on a"),
  )

  expect_attempts(1, [crash_in_a, Attempt { files, code: 0 }], 1, ["a", "a"])
  expect printed().lines()[0] == first_line
}

test "an earlier run's set that an attempt lost is listed, and a later retag doesn't deliver it" {
  _ = export(["a.jpg", "a.txt"])
  io.save("photos", "b")
  expect_attempts(1, [crash_in_a, all_done], 1, ["b", "b"])
  expect listed("doubtful") == ["a"] and io.list_names("out/delivered") == ["b"]
}

test "a set that loses a delivered file between attempts is exported again" {
  attempts = [whole("a"), whole("b"), whole("c"), whole("a")]
  result =
    run_attempts(1, attempts, number => if number == 1 { io.remove("out/delivered/a/a.txt") })
  expect result == (0, ["abc", "b", "c", "a"])
}

test "if a later attempt can't be started, the lists are written and it isn't counted as made" {
  result = run_attempts(9, [whole("a")], _ => Exec.register("export", Script { runnable: false }))
  expect result == (3, ["abc"]) and listed("retry") == ["b", "c"]
  expect printed() == "1 delivered, 0 doubtful, 2 missing\n"
}

test "if the first attempt can't be started, the exporter wasn't" {
  Exec.register("export", Script { runnable: false })
  expect run_attempts(9, [], _ => {}).0 == 2 and not io.exists("out/lists")
}

test "no attempt follows one in which salvage went wrong" {
  _ = export(["a.jpg", "a.txt"])
  if each(true, false) {
    Watch.read.answer_next(:failed(:other))
  } else {
    Fs.denied = ["out/withdrawn/a"]
  }

  expect_attempts(9, [crash_in_a, all_done], 3, ["bc"])
}

test "only undelivered, requested sets' files are moved, and they stay until it's delivered" {
  _ = export(["a.jpg", "a.txt", "b.jpg", "c.jpg", "c.log", "z.jpg"])
  expect not io.exists("out/unfinished")
  expect_attempts(0, [whole("b")], 1, ["bc"])
  expect io.list_names("work") == ["a.jpg", "a.txt", "b.jpg", "b.txt", "c.log", "z.jpg"]
  expect io.list_names("out/unfinished") == ["c"]
  expect io.read_text("out/unfinished/c/c.jpg") == "c.jpg"

  set_options("")
  expect export(["c.jpg", "c.txt"]) == 0 and io.list_names("out/unfinished") == []
}

test "files are moved before every attempt, even if their set isn't on its list" {
  attempts = [crash_in_a, Attempt { files: "" }]
  result = run_attempts(1, attempts, number => {
    expect io.list_names("work") == if number == 0 { ["a.jpg"] } else { [] }
  })

  expect result == (1, ["abc", "c"]) and listed("doubtful") == ["a"]
}

test "a folder in a file's place isn't moved" {
  io.make_folders("work/a.jpg")
  io.save("work/a.jpg/notes", "someone's")
  expect_attempts(0, [whole("b")], 1, ["abc"])
  expect io.exists("work/a.jpg/notes")
}

test "if a file can't be moved, the lists are written and no more is exported" {
  is_first = each(true, false)
  if is_first { _ = export(["a.jpg", "a.txt", "b.jpg"]) }
  Fs.denied = ["out/unfinished/b"]
  attempts = [Attempt { files: "a.jpg a.txt b.jpg" }, all_done]
  expect_attempts(9, attempts, 3, if is_first { [] } else { ["abc"] })
  expect listed("delivered") == ["a"] and listed("retry") == ["b", "c"] and io.exists("work/b.jpg")
}

// What the exporter writes of one photograph in an attempt, whether or not it's on the list.
type Deed = nothing | picture | whole_set

data Turn { deeds: [Deed; 3], crashes: Bool }

fn Turn.attempt(self) -> Attempt {
  files = Name.all.map(name => match @deeds[Int(name)] {
    :nothing => ""
    :picture => "{name.text}.jpg"
    :whole_set => "{name.text}.jpg {name.text}.txt"
  })

  Attempt { files: files.join(" "), code: if @crashes { 1 } else { 0 } }
}

// The rules of --retries, followed step by step.
type Model {
  delivered: Set<Name> = Set(),
  doubtful: Set<Name> = Set(),
  set_aside: Set<Name> = Set(),
  had_alone: Set<Name> = Set(),
  next_list: List<Name> = Name.all,
  failures: Int = 0,
  lists: List<Text> = [],
}

fn Model.choose_list(edit self) -> List<Name>? {
  if not @next_list.is_empty() { return replace(edit @next_list, []) }
  for name in Name.all {
    if @set_aside.has(name) and not @delivered.has(name) and not @had_alone.has(name) {
      @had_alone.add(name)
      return [name]
    }
  }

  none
}

fn Model.play(edit self, list: [Name], turn: Turn) {
  @lists.push(list.map(name => name.text).join(""))
  touched = Name.all.filter(name => turn.deeds[Int(name)] is not :nothing)
  for name in touched {
    is_whole = turn.deeds[Int(name)] is :whole_set or @delivered.has(name)
    @delivered.swap_remove(name)
    @doubtful.swap_remove(name)
    is_cut_short = turn.crashes and touched.last() == name
    if is_whole and not is_cut_short { @delivered.add(name) } else { @doubtful.add(name) }
  }

  missing = list.filter(name => not touched.has(name))
  if turn.crashes and not missing.is_empty() { @next_list = missing[1..] }
  for name in Name.all {
    if not @delivered.has(name) and not @next_list.has(name) { @set_aside.add(name) }
  }

  if list.any(name => not @delivered.has(name)) { @failures += 1 }
}

type FewRetries = Int where 0 <= it <= 6

test "the attempts and their result are those of a plain model" (
  turns: [Turn; 7],
  retries: FewRetries,
) {
  var model = Model {}
  for turn in turns {
    if model.failures > retries { break }
    list = model.choose_list() else break
    model.play(list, turn)
  }

  left = Name.all.filter(name => not model.delivered.has(name))
  code: u8 = if left.is_empty() { 0 } else { 1 }
  expect_attempts(retries, turns.map(turn => turn.attempt()), code, model.lists)
  expect listed("retry") == left.map(name => copy name.text)
  expect listed("doubtful")
    == left.filter(name => model.doubtful.has(name)).map(name => copy name.text)
  expect io.list_names("out/delivered") == listed("delivered")
  expect printed().lines().filter_map(line => line.strip_prefix("gave up on "))
    == left.filter(name => model.had_alone.has(name)).map(name => name.text)
}
