// Runs in which salvage itself goes wrong, in ways that the scripts in test/ can't cause.
import exec { Script }
import io
import /src/main { export, export_anew, printed, run_main }

with main

test "lists that can't be saved are printed" {
  expect export(["a.jpg", "a.txt"], denied: ["out/.lists"]) == 3
  expect printed() == "delivered a\nmissing b\nmissing c\n1 delivered, 0 doubtful, 2 missing\n"
}

test "a set that can't be withdrawn isn't listed as delivered" {
  _ = export(["a.jpg", "a.txt"])
  expect export(["a.jpg"], denied: ["out/withdrawn/a"]) == 3
  expect io.read_text("out/lists/doubtful.txt") == "a\n"
}

test "if the watch fails, the exporter is stopped and the lists are still saved" {
  Watch.read.answer_next(:failed(:other))
  expect run_main() == 3 and Exec.signals.has(:term)
  expect io.read_text("out/lists/missing.txt") == "a\nb\nc\n"
}

test "a set that's rewritten as the watch fails is still withdrawn" {
  _ = export(["a.jpg", "a.txt"])
  Exec.register("export", Script { steps: [:sleep(2s)], ignores_signals: true })
  Watch.read.answer_next(:failed(:other))
  expect export(["a.jpg"]) == 3 and io.list_names("out/delivered") == []
}

test "with --swap, a set that can be neither replaced nor withdrawn isn't listed as delivered" {
  _ = export(["a.jpg", "a.txt"])
  Exec.register("check", Script { code: 1 })
  expect export_anew(["a.jpg"], denied: ["out/withdrawn/a"]) == 3
  expect printed().contains("doubtful a: it has changed, but the old version couldn't be withdrawn")
}

test "with --swap, a set that's rewritten as the watch fails is still withdrawn" {
  _ = export(["a.jpg", "a.txt"])
  Exec.register("export", Script { steps: [:sleep(2s)], ignores_signals: true })
  Watch.read.answer_next(:failed(:other))
  expect export_anew(["a.jpg"]) == 3 and io.list_names("out/delivered") == []
}
