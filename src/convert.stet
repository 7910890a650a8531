// Carries out a plan on the disk, and checks the outcome there.
import io
import ./audit { Fault }
import ./fingerprints { Fingerprints }
import ./paths { below_root }
import ./plan { Plan }
import ./scan
import ./steps { Action }
import ./tree { Tree }
import ./work

// The disk isn't as the rehearsal said it would be.
pub data FailedCheck { faults: List<Fault> }

// A step whose items are waiting in its slot.
data Ready { path: Text, action: Action, slot: Text }

pub fn carry_out(root: io.Folder, plan: Plan, before: Tree, prints: Fingerprints) {
  claim if succeeds { check returned _ }

  if not plan.folds.is_empty() {
    for phase in prepare(root, plan) {
      for step in phase { step.apply(root) }
      sync(root, phase)
    }
  }

  check(root, before, prints)
  work.remove(root)
}

// Whatever needs room or special rights happens here, before the tree is touched.
fn prepare(root: io.Folder, plan: Plan) -> List<List<Ready>> {
  work.create(root)
  var phases = List<List<Ready>>(), unsynced: List<Text> = [work.folder], count = 0
  for steps in plan.steps.by_phase {
    var phase = List<Ready>()
    for step in steps {
      slot = work.slot(count)
      count += 1
      unsynced.append(work.prepare(root, step, slot))
      phase.push(Ready { path: step.path, action: step.action, slot })
    }

    if not phase.is_empty() { phases.push(phase) }
  }

  root.sync_all(unsynced)
  phases
}

fn Ready.apply(self, root: io.Folder) {
  match @action {
    :add => root.rename_new(@slot, below_root(@path), durable: false)
    :remove => root.rename_new(below_root(@path), @slot, durable: false)
    :replace => exchange(root, @slot, below_root(@path))
  }
}

fn exchange(root: io.Folder, slot: Str, path: Str) {
  if not root.swap(slot, path, durable: false) { fail root.error(path, :unsupported) }
}

fn sync(root: io.Folder, phase: [Ready]) {
  var folders = Set<Text>()
  folders.add(work.folder)
  for step in phase { folders.add(below_root(paths.parent(step.path))) }
  root.sync_all(folders.keys())
}

// Reads the whole tree again, and trusts nothing that the plan said.
fn check(root: io.Folder, before: Tree, prints: Fingerprints) {
  claim if succeeds { audit.faults returned [] }

  faults = audit.faults(before, scan.whole_tree(root).tree, prints)
  if not faults.is_empty() { fail FailedCheck { faults } }
}
