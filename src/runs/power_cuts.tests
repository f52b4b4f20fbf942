// Runs in which the power fails, and the runs that come after them.
import exec { Script }
import io
import /src/main { export, export_anew, listed, run_beside, run_main, set_in, set_options }

with main

test "whenever the power fails, no set is left in part, and another run finishes the job" {
  files: [Str] = ["a.jpg", "a.txt", "b.jpg", "b.txt", "c.jpg", "c.txt"]
  changes = each(0..=150)
  Disk.power_loss_after = changes
  code = export(files)
  if changes == 150 { expect code == 0 }  // So no change was left out.
  Disk.restart(changes)
  for file in files {
    folder: Path = "out/delivered/{file.cut('.').0}"
    if io.exists(folder) { expect io.read_text("{folder}/{file}") == file }
  }

  expect export(files) == 0
}

test "whenever the power fails with --swap, the set is there, all old or all new" {
  io.save("photos", "a")
  files: [Str] = ["a.jpg", "a.txt"]
  _ = export(files)
  changes = each(0..=100)
  Disk.power_loss_after = changes
  code = export_anew(files)
  if changes == 100 { expect code == 0 }  // So no change was left out.
  Disk.restart(changes)
  expect set_in("out/delivered/a", "a") is [some("a.jpg"), some("a.txt")]
    | [some("new"), some("new")]
  expect export_anew(files) == 0 and set_in("out/delivered/a", "a") == ["new", "new"]
  expect io.list_names("out/checking") == [] and io.list_names("out/withdrawn") == []
}

// Delivers a's set, and has the power fail in a --swap run whose exporter dies in a's new picture.
// Returns whether it did fail, and left the half picture in the work folder.
fn cut_off_rewrite(changes: Int) -> Bool {
  _ = export(["a.jpg", "a.txt"])
  io.sync_tree("work")
  io.save("photos", "c")
  set_options("--swap")
  Exec.register_once("export", Script { steps: [:sleep(2s)], code: 1 })
  Disk.power_loss_after = changes
  code = run_beside(() => {
    io.save("work/a.jpg", "half") catch _ {}
  })

  Disk.restart(changes)
  code != 1 and io.read_text("work/a.jpg") == "half"
}

// What comes between that run and the one that retags.
type Interlude = nothing | mistake_in_list | no_exporter | power_cut(changes: Int)

test "whenever the power fails, no later run keeps a set that was being rewritten, or retags it" {
  set_time_limit(120s)
  changes = each(0..=60)
  is_half = cut_off_rewrite(changes)
  if changes == 60 { expect not is_half }  // So no change was left out.
  if not is_half { return }

  if each(true, false) { set_options("") }
  was_delivered = io.exists("out/delivered/a")
  interlude = match each(0..12) {
    0 => Interlude.nothing
    1 => :mistake_in_list
    2 => :no_exporter
    number => :power_cut(number - 3)
  }

  match interlude {
    :nothing => {}
    :mistake_in_list => io.save("photos", "c/d")
    :no_exporter => Exec.register_once("export", Script { runnable: false })
    :power_cut(more) => Disk.power_loss_after = more
  }

  if interlude is not :nothing { _ = run_main() }
  if interlude is :power_cut(more) { Disk.restart(more) }
  io.save("photos", "c")
  is_retagged = each(true, false)
  _ = export(["c.jpg", "c.txt", "a.jpg"].first_items(if is_retagged { 3 } else { 2 }))
  expect io.list_names("out/delivered") == ["c"] and listed("delivered") == ["c"]
  if was_delivered and interlude is :nothing | :mistake_in_list {
    expect listed(if is_retagged { "doubtful" } else { "missing" }) == ["a"]
    expect listed("retry") == ["a"]
  }
}

type Farewell = success | crash | signal | failure | unsaved_lists | no_exporter

test "after a run that ended in any other way, a set that isn't asked for isn't compared" {
  _ = export(["a.jpg", "a.txt"])
  if each(true, false) {
    // Only the very next run has to make up for this one.
    Disk.power_loss_after = 20
    expect run_main() == 3
    Disk.restart(0)
  }

  match each(Farewell.all) {
    :success => {}
    :crash => Exec.register_once("export", Script { code: 1 })
    :signal => Signals.after(1s, :int)
    :failure => Watch.read.answer_next(:failed(:other))
    :unsaved_lists => Fs.denied = ["out/.lists"]
    :no_exporter => Exec.register_once("export", Script { runnable: false })
  }

  _ = run_main()
  Fs.denied = []
  io.save("work/a.jpg", "another wedding's")
  io.save("photos", "b")
  expect export(["b.jpg", "b.txt"]) == 0 and io.list_names("out/delivered") == ["a", "b"]
}
