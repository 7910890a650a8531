// Checks that the work folder holds nothing but a conversion's own entries. The lock only keeps out
// other conversions, so a step, or the undoing of one, may take out what another program has just
// changed. That would be destroyed with the work folder.
import ./paths
import ./read_only
import ./steps { Steps }
import ./tree { Entry, Tree }
import ./work_folder

// Returns a path that another program has changed, if `held`, the work folder, shows one. Each slot
// has to hold just what its step takes out, or just what it brings.
pub fn changed_path(steps: Steps, before: Tree, take held: Tree, opened: Set<Text>) -> Text? {
  var staged = before, count: u64 = 0
  for phase in steps.by_phase {
    for step in phase {
      slot = work_folder.slot(count)
      count += 1
      changed = first_mismatch(staged, step.path, held, slot, opened)
      step.rehearse(edit staged)
      if changed is not none and first_mismatch(staged, step.path, held, slot, opened) is not none {
        return changed
      }

      held.remove(slot)
    }
  }

  work_folder.first_stray(held)
}

// Returns a path, from `path` down, where `staged` differs from what is `at` a place in `held`.
fn first_mismatch(staged: Tree, path: Str, held: Tree, at: Str, opened: Set<Text>) -> Text? {
  if not is_expected(held.at(at), staged.at(path), opened.has(path)) { return path }
  expected = try staged.folders.get(path)
  for name, _ in expected {
    below = first_mismatch(staged, paths.join(path, name), held, paths.join(at, name), opened)
    if below is not none { return below }
  }

  for name, _ in held.folders.get(at) else panic("both are folders") {
    if not expected.has(name) { return paths.join(path, name) }
  }

  none
}

fn is_expected(entry: read Entry?, expected: read Entry?, is_opened: Bool) -> Bool {
  if is_opened and entry is some(:folder(folder)) {
    expected == Entry.folder(read_only.closed(folder))
  } else {
    expected == entry
  }
}
