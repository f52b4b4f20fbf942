// Runs the real main on plain exports, on the machine in main.fakes. The tests in runs/ do the same
// for each other subject.
import file_details
import tasks

with main

test "it delivers what's whole, and lists the rest" {
  expect export(["a.jpg", "a.txt", "b.jpg"]) == 1
  expect printed() == "doubtful b: this run left no b.txt\n1 delivered, 1 doubtful, 1 missing\n"
  expect io.read_text("out/lists/retry.txt") == "b\nc\n"
  expect export(["b.jpg", "b.txt", "c.jpg", "c.txt"]) == 0
}

test "files that come with no write or close are found at the end" {
  code = run_beside(() => {
    Fs.files["work/a.jpg"] = copy "unheard".bytes
    file_details.make_hard_link("photos", "work/a.txt")
  })

  expect code == 1 and listed("delivered") == ["a"]
}

test "a set is published once the exporter itself has outlived it by --settle" {
  set_options("--settle 2s")
  register_exporter(10s, 1)
  is_alive = each(true, false)
  _ = tasks.all(
    () => {
      _ = tasks.sleep(1s)
      for file in ["a.jpg", "a.txt"] { _ = Fs.write("work/{file}", file) }
      _ = tasks.sleep(1900ms)
      expect Exec.calls == [["export"]]
      show_exporter(is_alive)
      _ = tasks.sleep(600ms)
      expect Fs.is_folder("out/delivered/a") == is_alive
    },
    () => main(),
  )

  expect listed("delivered").has("a") == is_alive
}

test "what's written after the exporter's death vouches for nothing" {
  register_exporter(3s, 1)
  _ = tasks.all(
    () => {
      _ = tasks.sleep(1s)
      _ = Fs.write("work/a.txt", "whole")
      picture = io.open_to_write("work/a.jpg")
      picture.add("half")
      _ = tasks.sleep(500ms)
      show_exporter(false)
      picture.close()
      _ = tasks.sleep(500ms)
      _ = Fs.write("work/b.txt", "from a helper that lives on")
    },
    () => main(),
  )

  expect listed("doubtful") == ["a", "b"]
}
