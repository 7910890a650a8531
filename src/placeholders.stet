// In a folder such as /run, a dead link can't just be removed. The gap would make run-time links of
// those that go through it, and the run after an interruption would treat them as such. So until
// its name is filled, or they are gone, it's replaced with a placeholder: a link that stays dead
// whatever else moves.
import ./paths
import ./steps { Phase }
import ./tree { Entry }
import ./work_folder

// What a placeholder stands for, and when it's put in place.
pub table Placeholder | phase: Phase {
  dropped             | :clear
  pruned              | :prune
}

// A dropped link's placeholder points at itself, which is how the next run knows that it has lost.
// A pruned link hasn't lost to any rival, so its placeholder leads where no pair can put anything.
pub fn Placeholder.target(self, path: Str) -> Text {
  match self {
    :dropped => path
    :pruned => work_folder.full_path(work_folder.nowhere)
  }
}

pub fn is_needed_at(path: Str) -> Bool { paths.is_run_time(path) }

// Whether the `entry` at `path` is the placeholder of a link that was dropped.
pub fn is_for_dropped(path: Str, entry: Entry) -> Bool {
  entry is :link(target) and target == path and is_needed_at(path)
}

expect is_for_dropped("/run/a", :link(Placeholder.dropped.target("/run/a")))
expect not is_for_dropped("/run/a", :link(Placeholder.pruned.target("/run/a")))
expect not is_for_dropped("/bin/a", :link("/bin/a"))
