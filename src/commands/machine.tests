// What the tests of commands share, to set up the simulated machine and to look at it.
import file_details
import io
import server/scenarios { main_host, read_file, run_command, write_file }
import ../main { with_tree }
import ../on_disk
import ../paths
import ../scan
import ../sketch
import ./results { blocked_by }

pub const recording = "--record rec root bin usr/bin"

pub const verifying = "--verify rec root"

pub fn tree_now() -> Text { main_host().run_function(() => on_disk.read()) }

pub fn without_work_folder(drawn: Str) -> Text {
  drawn.split_text(", ").filter(item => not item.starts_with(".foldroot-work")).join(", ")
}

// Returns the contents that a path reaches in the staged tree.
pub fn contents_at(path: Str) -> Text? {
  main_host().run_function(() => {
    root = io.Folder.open_to_read("root")
    :file(real, _) = scan.whole_tree(root).tree.resolve(path).end else return none
    root.read_text(paths.below_root(real))
  })
}

pub fn read_only_now() -> List<Text> { main_host().run_function(() => on_disk.read_only_folders()) }

// Returns the text of a record of the tree as it is now.
pub fn record_now() -> Text {
  expect run_command("-n --record now root bin usr/bin").exit_code == 0
  read_file("now") else panic("it was written")
}

pub fn make_link(at: Str, target: Str) {
  main_host().run_function(() => on_disk.put(io.Folder.open_to_edit("."), at, :link(target)))
}

// Puts each entry of the sketch in place of whatever has its name.
pub fn replace_entries(drawn: Str) {
  main_host().run_function(() => {
    root = io.Folder.open_to_edit("root")
    for (path, shape) in sketch.parse(drawn) {
      root.remove_tree(paths.below_root(path))
      on_disk.put(root, paths.below_root(path), shape)
    }
  })
}

pub fn make_read_only(folders: [Text]) {
  main_host().run_function(() => {
    root = io.Folder.open_to_edit("root")
    for folder in folders { file_details.set_metadata(root, folder, mode: 0o555) }
    root.sync_all(folders)
  })
}

pub fn give(path: Str, user: Int, group: Int) {
  main_host().run_function(() => {
    file_details.set_metadata(io.Folder.open_to_edit("root"), path, user: user, group: group)
  })
}

// The scene begins with a record of the tree in rec.
pub fn with_recorded_tree(drawn: Str, scene: fn()) {
  with_tree(drawn, () => {
    write_file("rec", record_now())
    scene()
  })
}

// The tree r, beside s, which has another /bin/a, and t, which has little in common with it.
pub fn with_three_trees(scene: fn()) {
  with_tree("bin/a = 1", () => {
    for (path, contents) in [
      ("r/bin/a", "a"),
      ("r/usr/bin/b", "b"),
      ("r/etc/c", "c"),
      ("s/bin/a", "A"),
      ("s/usr/bin/b", "b"),
      ("s/etc/c", "c"),
      ("t/bin/a/x", "a"),
      ("t/usr/bin/b", "B"),
      ("t/new", "n"),
      ("notes", "hello"),
    ] {
      write_file(path, "{contents}\n")
    }

    scene()
  })
}

// A dry run and a real one both give just this blocker, and change nothing.
pub fn expect_blocked(drawn: Str, folders: Str, blocker: Str) {
  with_tree(drawn, () => {
    before = tree_now()
    for start in ["--dry-run root", "root"] {
      expect run_command("{start} {folders}") == blocked_by(["{blocker}"])

      expect tree_now() == before
    }
  })
}
