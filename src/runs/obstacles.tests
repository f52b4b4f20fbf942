// Runs in which something else takes the place of a folder.
import file_details
import io
import tasks
import /src/main { listed, run_beside, run_main, set_options }

with main

type Obstacle = file | empty_folder | dead_link | link_to_file

fn Obstacle.put_at(self, path: Path) {
  io.remove_tree(path)
  match self {
    :file => io.save(path, "failed")
    :empty_folder => io.make_folders(path)
    :dead_link => file_details.make_symlink("nothing", path)
    :link_to_file => file_details.make_symlink("/here/work/b.jpg", path)
  }
}

// Runs main while the exporter writes sets a and b, each with a file two folders down, and then
// does something more.
fn export_with_folders(then: concurrent fn() fails io.Error) -> u8 {
  set_options("--file \{}/web/page")
  run_beside(() => {
    for name in ["a", "b"] {
      io.make_folders("work/{name}/web")
      for path in ["{name}.jpg", "{name}.txt"] { io.save("work/{path}", "good") }
      io.save("work/{name}/web/page", "good")
    }

    _ = tasks.sleep(200ms)
    then()
  })
}

test "whatever takes the place of a set's folder costs only that set, in this run and the next" {
  obstacle = each(Obstacle.all)
  place: Path = if each(true, false) { "work/a" } else { "work/a/web" }
  expect export_with_folders(() => obstacle.put_at(place)) == 1
  expect listed("delivered") == ["b"] and listed("doubtful") == ["a"]
  expect run_main() == 1 and listed("delivered") == ["b"]
}

test "a delivered set whose folder has been replaced is withdrawn, and the run goes on" {
  _ = export_with_folders(() => {})
  each(Obstacle.file, :empty_folder, :dead_link).put_at("out/delivered/a/a")
  expect run_main() == 1 and io.list_names("out/delivered") == ["b"]
}

test "whatever takes the place of the work folder, nothing in it stays delivered" {
  obstacle = each(Obstacle.file, :empty_folder, :dead_link)
  expect export_with_folders(() => obstacle.put_at("work")) == 1
  expect listed("missing") == ["a", "b", "c"]
}
