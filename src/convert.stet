// Carries out a plan on the disk, and checks the outcome there.
import file_details
import io
import ./audit { Fault }
import ./fingerprints { Fingerprints }
import ./goal { Goal }
import ./journal
import ./leftovers { Leftovers }
import ./paths { below_root }
import ./plan { Plan }
import ./read_only { Closed }
import ./scan
import ./slots
import ./steps { Action, Step }
import ./tree { Folder, Tree }
import ./work
import ./work_folder

pub type Cause = disk(io.Error) | failed_check(List<Fault>) | changed_meanwhile(path: Text)

// What a conversion that stopped has left behind.
pub table State    | message: Str {
  unchanged        | "the tree is as it was"
  set_aside        | "the conversion was undone, and what that took out is kept in /.foldroot-work"
  partly_done      | "the tree is partly converted, so run this again to finish"
  partly_set_aside | "the tree is partly converted, and what came out is kept in /.foldroot-work"
  untidy           | "the tree is converted and checked, but its work folder is still there"
}

pub data Stopped { cause: Cause, state: State }

// A step whose items are waiting in its slot. `inode` is the one that's there, if any.
data Ready { path: Text, action: Action, slot: Text, inode: Int? }

pub fn carry_out(
  root: io.Folder,
  plan: Plan,
  before: Tree,
  prints: Fingerprints,
  left: Leftovers? = none,
) {
  claim if succeeds {
    any check(_, goal, original, _) returned _ { goal == plan.goal and identical(original, before) }
  }

  // No step is taken once the check has begun, and a conversion that succeeds has undone none.
  claim before Ready.apply(_, _) { not check called }
  claim if succeeds { Ready.revert never called }

  // Once a step has been taken, nothing is destroyed unless it's been seen to be our own.
  claim before work.remove(_) {
    not Ready.apply called or last changed_meanwhile returned none
  }

  claim before work.remove_slots(_) {
    not Ready.apply called or last changed_meanwhile returned none
  }

  // The work folder is the only sign that a conversion was interrupted, so it stays until that's
  // over.
  claim before work.remove(_) { left is none or check returned _ }

  // Before any step, the journal says what this run has set out to do.
  claim before Ready.apply(_, _) {
    any journal.write(_, _, noted) returned _ { noted == plan.intent }
  }

  if left is some(found) {
    clear_leftovers(root, before, found) catch e {
      fail Stopped { cause: :disk(e), state: :unchanged }
    }
  }

  var phases = List<List<Ready>>()
  {
    if not plan.goal.folds.is_empty() or not plan.pruned.is_empty() {
      phases = prepare(root, plan, before, left?.next_run else 0)
    }

    for phase in phases {
      for step in phase { step.apply(root) }
      sync(root, phase)
    }

    check(root, plan.goal, before, prints)
    if not phases.is_empty() and changed_meanwhile(root, plan, before) is some(path) {
      fail Cause.changed_meanwhile(path)
    }
  } catch failure {
    cause: Cause = match failure {
      io.Error(e) => :disk(e)
      Cause(cause) => cause
    }

    fail Stopped { cause, state: back_out(root, plan, before, phases, cause, left) }
  }

  tidy_up(root) catch e { fail Stopped { cause: :disk(e), state: :untidy } }
}

fn tidy_up(root: io.Folder) {
  read_only.close(root)
  work.remove(root)
  read_only.close_root(root)
}

// A run that was killed may have left steps that aren't synced. They have to be, before we build on
// them or destroy what they took out.
fn clear_leftovers(root: io.Folder, before: Tree, left: Leftovers) {
  claim work.remove never called

  root.sync_all(before.folders.keys().map(path => "{below_root(path)}") + [work_folder.name])
  read_only.open_root(root)
  read_only.close(root)
  left.clear(root)
}

// Whatever needs room or special rights happens here, before the tree is touched.
fn prepare(root: io.Folder, plan: Plan, before: Tree, run: Int = 0) -> List<List<Ready>> {
  read_only.open_root(root)
  work.create(root)
  var phases = List<List<Ready>>(), unsynced: List<Text> = [work_folder.name], count: u64 = 0
  unsynced.push(journal.write(root, run, plan.intent))
  var to_open = Set<Closed>()
  for steps in plan.steps.by_phase {
    var phase = List<Ready>()
    for step in steps {
      slot = work_folder.on_disk(work_folder.slot(count))
      count += 1
      unsynced.append(work.prepare(root, step, slot))
      to_open.extend(closed_folders(step, slot, before))
      phase.push(Ready { path: step.path, action: step.action, slot, inode: inode_at(root, slot) })
    }

    if not phase.is_empty() { phases.push(phase) }
  }

  read_only.open(root, to_open.keys())
  root.sync_all(unsynced)
  phases
}

// A rename changes the folder that has the name, and any folder that it moves in or out.
fn closed_folders(step: Step, slot: Str, before: Tree) -> List<Closed> {
  var folders = List<Closed>()
  for path in [paths.parent(step.path), step.path] {
    if before.at(path) is some(:folder(Folder { access, .. })) and read_only.is_closed(access) {
      folders.push(Closed { path, at: below_root(path), access })
    }
  }

  if step.items.first()?.entry is some(:folder(Folder { access, .. }))
      and read_only.is_closed(access) {
    folders.push(Closed { path: step.path, at: slot, access })
  }

  folders
}

fn Ready.apply(self, root: io.Folder) {
  match @action {
    :add => root.rename_new(@slot, below_root(@path), durable: false)
    :remove => root.rename_new(below_root(@path), @slot, durable: false)
    :replace => exchange(root, @slot, below_root(@path))
  }
}

fn inode_at(root: io.Folder, path: Str) -> Int? { file_details.metadata_in(root, path)?.inode }

fn back_out(
  root: io.Folder,
  plan: Plan,
  before: Tree,
  phases: [List<Ready>],
  cause: Cause,
  left: Leftovers? = none,
) -> State {
  {
    state = undo_or_set_aside(root, plan, before, phases, cause)
    tidy_after_undo(root, state, left)
    state
  } catch e {
    log_failed_undo(e)
    :partly_done
  }
}

// Undoes what it can, and keeps the work folder if another program's files may be in it.
fn undo_or_set_aside(
  root: io.Folder,
  plan: Plan,
  before: Tree,
  phases: [List<Ready>],
  cause: Cause,
) -> State {
  if phases.is_empty() { return :unchanged }

  // If a check failed, another program is probably at work, and undoing may take its files out.
  if cause is not :disk(_) {
    work.keep(root)
    return if try_undo(root, phases) { :set_aside } else { :partly_set_aside }
  }

  // Another program can also make a step fail, by taking its name.
  is_undone = try_undo(root, phases)
  if changed_meanwhile(root, plan, before) is not none {
    work.keep(root)
    return if is_undone { :set_aside } else { :partly_set_aside }
  }

  if is_undone { :unchanged } else { :partly_done }
}

fn tidy_after_undo(root: io.Folder, state: State, left: Leftovers?) {
  // The run that finishes the job will tidy up, as it does after a kill.
  if state is :partly_done { return }

  read_only.close(root)
  if state is :unchanged {
    remove_own_work(root, left) catch e {
      Log.line("foldroot: couldn't remove the work folder: {e}")
    }
  }

  read_only.close_root(root)
}

fn remove_own_work(root: io.Folder, left: Leftovers?) {
  earlier = left else return work.remove(root)
  journal.withdraw(root, earlier.next_run)
  work.remove_slots(root)
}

// Returns whether every step was undone.
fn try_undo(root: io.Folder, phases: [List<Ready>]) -> Bool {
  undo(root, phases) catch e {
    log_failed_undo(e)
    return false
  }

  true
}

fn log_failed_undo(e: io.Error) { Log.line("foldroot: couldn't undo the conversion: {e}") }

// Wherever this stops, the tree is in a state that the conversion passed through on its way.
fn undo(root: io.Folder, phases: [List<Ready>]) {
  for phase in reverse phases {
    // The disk is asked, since a step that reported a failure may still have been taken.
    taken = phase.filter(step => inode_at(root, step.slot) != step.inode)
    for step in taken { step.revert(root) }
    if not taken.is_empty() { sync(root, taken) }
  }
}

fn Ready.revert(self, root: io.Folder) {
  match @action {
    :add => root.rename_new(below_root(@path), @slot, durable: false)
    :remove => root.rename_new(@slot, below_root(@path), durable: false)
    :replace => exchange(root, @slot, below_root(@path))
  }
}

fn exchange(root: io.Folder, slot: Str, path: Str) {
  if not root.swap(slot, path, durable: false) { fail root.error(path, :unsupported) }
}

fn sync(root: io.Folder, phase: [Ready]) {
  var folders = Set<Text>()
  folders.add(work_folder.name)
  for step in phase { folders.add(below_root(paths.parent(step.path))) }
  root.sync_all(folders.keys())
}

// Reads the whole tree again, and trusts none of the plan's steps.
fn check(root: io.Folder, goal: Goal, before: Tree, prints: Fingerprints) {
  claim if succeeds {
    any scan.whole_tree(_) returned scanned {
      audit.faults(before, scanned.tree, prints).is_empty()
        and goal.unmet(before, scanned.tree).is_empty()
        and goal.unpruned(scanned.tree).is_empty()
    }
  }

  after = scan.whole_tree(root).tree
  faults = audit.faults(before, after, prints) + goal.unmet(before, after) + goal.unpruned(after)
  if not faults.is_empty() { fail Cause.failed_check(faults) }
}

// Returns a path that another program has changed, if removing the work folder would lose that.
fn changed_meanwhile(root: io.Folder, plan: Plan, before: Tree) -> Text? {
  held = scan.held_for_work(root).tree
  slots.changed_path(plan.steps, before, held, read_only.listed(root))
}
