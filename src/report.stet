// The words of the report. Each line begins with one word that says what kind it is.
import ./convert { Stopped }
import ./escapes { escaped }
import ./evidence { Receipt, Verdict }
import ./findings { Blocker, Note }
import ./paths
import ./plan { Plan }
import ./prune { Pruned }
import ./tree { Tree }
import ./work_folder

fn shown(path: Str) -> Text { escaped(paths.absolute(path)) }

fn blocker_text(blocker: Blocker) -> Text {
  match blocker {
    :mount(path) => "{shown(path)} is a mount point"
    :work_folder_taken => "{work_folder.path} has to be looked through and removed first"
    :work_folder_reserved => "{work_folder.path} is reserved for the conversion"
    :only_copy(path) => "{shown(path)} has no copy in the tree, so move it out first"
    :interrupted => "the interrupted conversion has to be finished before a record is made"
    :unfinished(legacy) => "the interrupted conversion of {shown(legacy)} has to be finished first"
    :not_a_folder(path) => "{shown(path)} isn't a folder"
    :link_elsewhere(legacy, home) => "{shown(legacy)} is a link, but not to {shown(home)}"
    :into_itself(legacy) => "{shown(legacy)} would be folded into itself"
    :overlap(legacy, folder) if legacy == folder => "{shown(legacy)} is named in clashing pairs"
    :overlap(legacy, folder) => "{shown(legacy)} is inside {shown(folder)}, which a pair also names"
    :conflict(first, second, reason) => {
      "{shown(first)} and {shown(second)} want one name, but {reason.message}"
    }
    :would_break(fault) => "afterward, {shown(fault.path)} {fault.harm.message}"
    :unsure(folder, name) => {
      "{shown(folder)} depends on a dead link at {shown(name)}, so an interrupted run might not finish"
    }
    :on_repeat(later) => "a second run would find that {blocker_text(later)}"
  }
}

pub fn blocked(blockers: [Blocker]) -> List<Text> {
  var lines = blockers.map(blocker => "blocker: {blocker_text(blocker)}")
  lines.dedup()
  lines + ["blocked: {lines.size.with_noun("blocker", "blockers")}, and nothing was changed"]
}

fn note_line(note: Note) -> Text {
  match note {
    :absent(legacy) => "skip: {shown(legacy)} doesn't exist"
    :already_folded(legacy) => "skip: {shown(legacy)} is folded already"
    :untangled(link, kept) => "untangle: the link {shown(link)} gives way to {shown(kept)}"
    :duplicate(file, kept) => "duplicate: {shown(file)} is the same as {shown(kept)}"
    :dead_loser(link, target, kept) => {
      "drop: {shown(link)} -> {escaped(target)} leads nowhere, and gives way to {shown(kept)}"
    }
    :self_pointing(link, target) => {
      "drop: {shown(link)} -> {escaped(target)} leads nowhere, and would point at itself"
    }
    :retargeted(link, from, to) => "rewrite: {shown(link)} -> {escaped(from)} becomes {escaped(to)}"
  }
}

fn prune_lines(pruned: [Pruned]) -> List<Text> {
  pruned
    .map(link => (shown(link.path), escaped(link.target)))
    .sorted()
    .map(((path, target)) => "prune: {path} -> {target} leads nowhere")
}

fn plan_lines(plan: Plan) -> List<Text> {
  plan.goal.folds.map(fold => "fold: {shown(fold.legacy)} into {shown(fold.home)}")
    + plan.notes.map(note => note_line(note))
    + prune_lines(plan.pruned)
}

fn totals(plan: Plan, before: Tree) -> Text {
  folds = plan.goal.folds.size.with_noun("folder", "folders")
  moved = plan.moved.with_noun("entry", "entries")
  "{folds} folded, {moved} moved, {before.size().with_noun("old path", "old paths")} checked"
}

pub fn recorded(receipt: Receipt, file: Str) -> Text {
  outcome = if receipt.is_new {
    "{receipt.path_count.with_noun("old path")} written to"
  } else {
    receipt.path_count.with_noun("old path matches", "old paths match")
  }

  "record: {outcome} {escaped(file)}"
}

fn ending(record_line: Text?, last_line: Str) -> List<Text> {
  if record_line is some(line) { [line, last_line] } else { [last_line] }
}

pub fn rehearsed(plan: Plan, before: Tree, record_line: Text?) -> List<Text> {
  plan_lines(plan)
    + ending(record_line, "rehearsed: {totals(plan, before)}, and nothing was changed")
}

pub fn done(plan: Plan, before: Tree, record_line: Text?) -> List<Text> {
  plan_lines(plan) + ending(record_line, "done: {totals(plan, before)}")
}

pub fn stopped(stop: Stopped, pruned: [Pruned], record_line: Text?) -> List<Text> {
  causes: List<Text> = match stop.cause {
    :disk(e) => ["error: {escaped(e.unquoted())}"]
    :changed_meanwhile(path) => ["error: another program has changed {shown(path)}"]
    :failed_check(faults) => faults.map(fault => "error: {shown(fault.path)} {fault.harm.message}")
  }

  // The conversion stands, so no later run will find these links.
  gone = if stop.state is :untidy { prune_lines(pruned) } else { [] }
  causes + gone + ending(record_line, "failed: {stop.state.message}")
}

pub fn verdict_lines(verdict: Verdict) -> List<Text> {
  faults = verdict.differences
  if faults.is_empty() {
    return ["verified: {verdict.path_count.with_noun("old path")} checked"]
  }

  faults.map(fault => "differs: {shown(fault.path)} {fault.harm.message}")
    + ["unverified: {faults.size.with_noun("difference")}"]
}
