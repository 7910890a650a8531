// What a run set out to do, for those that come after it if it's interrupted.
//
// Each run writes its own, in a folder of its own in the work folder, and never changes it. It's
// synced before the first step, so one that's torn belongs to a run that took none.
import io
import json
import ./layout { Intent }
import ./work_folder { on_disk }

// Returns the folder that it made, which needs a sync.
pub fn write(root: io.Folder, run: Int, intent: Intent) -> Text {
  claim if succeeds { io.File.sync returned _ }

  folder = on_disk(work_folder.run_folder(run))
  root.make_folders(folder, mode: 0o700, durable: false)
  file = root.create_new(on_disk(work_folder.journal(run)), none)
  file.add(json.encode(intent))
  file.sync()
  folder
}

// A run that has been undone leaves nothing for the next to finish.
pub fn withdraw(root: io.Folder, run: Int) {
  root.remove_tree(on_disk(work_folder.run_folder(run)))
}

// Returns what those of the `journals` that are whole say.
pub fn read_all(root: io.Folder, journals: [Text]) -> List<Intent> {
  journals.filter_map(path => json.try_decode<Intent>(try root.read(on_disk(path)).utf8()))
}
