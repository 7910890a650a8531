// What a run set out to do, for those that come after it if it's interrupted.
//
// Each run writes its own, in a folder of its own in the work folder, and never changes it. It's
// synced before the first step, so one that's torn belongs to a run that took none.
import io
import json
import ./layout { Intent }
import ./paths
import ./tree { Tree }
import ./work

const file_name: Str = "journal"

fn folder_of(run: Int) -> Text { "{work.folder}/{paths.run_prefix}{run}" }

// Returns the folder that it made, which needs a sync.
pub fn write(root: io.Folder, run: Int, intent: Intent) -> Text {
  claim if succeeds { io.File.sync returned _ }

  root.make_folders(folder_of(run), mode: 0o700, durable: false)
  file = root.create_new("{folder_of(run)}/{file_name}", none)
  file.add(json.encode(intent))
  file.sync()
  folder_of(run)
}

// A run that has been undone leaves nothing for the next to finish.
pub fn withdraw(root: io.Folder, run: Int) { root.remove_tree(folder_of(run)) }

// Whether a path in `held`, the work folder, is a run's folder.
pub fn is_run_folder(held: Tree, path: Str) -> Bool {
  held.is_folder(path) and paths.run_number(paths.below_root(path)) is not none
}

// Returns the paths of the journals in `held`, oldest first.
pub fn paths_in(held: Tree) -> List<Text> {
  runs_in(held)
    .map(run => "/{paths.run_prefix}{run}/{file_name}")
    .filter(path => held.at(path) is some(:file(file)) and file.is_regular)
}

fn runs_in(held: Tree) -> List<Int> {
  held.names_at_top().filter_map(name => paths.run_number(name)).sorted()
}

// Returns a number that no run in `held` has.
pub fn next_run(held: Tree) -> Int {
  if runs_in(held).last() is some(last) { last + 1 } else { 0 }
}

// Returns what the whole journals say, oldest first.
pub fn read_all(root: io.Folder, held: Tree) -> List<Intent> {
  paths_in(held)
    .filter_map(path => json.try_decode<Intent>(try root.read("{work.folder}{path}").utf8()))
}
