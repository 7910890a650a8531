// Plans a conversion in memory, and rehearses it there before anything may touch the disk.
part dead_links

import ./audit
import ./contests { Contest }
import ./draft { Draft }
import ./escapes { escaped }
import ./findings { Blocker, Findings, Note }
import ./fingerprints { Fingerprints }
import ./goal { Goal }
import ./layout { Intent, Interruption, Layout, Pair }
import ./links
import ./paths
import ./prune { Pruned }
import ./steps { Steps }
import ./tree { Entry, File, Tree }

// All that can be worked out without reading a file.
pub type Survey {
  pub readonly goal: Goal,
  layout: Layout,
  start: Draft,
  straightened: Tree,
  pub readonly contests: List<Contest>,
  found: Findings,
}
  claim contests.are_complete(@contests, @straightened, @layout)
  claim @goal.folds == @layout.folds

pub fn survey(
  before: Tree,
  pairs: [Pair],
  is_pruning: Bool = false,
  interruption: Interruption? = none,
) -> Survey {
  claim result.goal.pairs == pairs and result.goal.is_pruning == is_pruning
  claim identical(result.straightened, result.start.steps.rehearse(before))

  // Unless it's blocked, it folds each of an interrupted run's old folders that's still real.
  claim if result.found.blockers.is_empty() and interruption is some(earlier) {
    every intent in earlier.intents {
      every folder in intent.old_folders {
        if before.is_folder(folder) {
          any fold in result.goal.folds { fold.legacy == folder }
        }
      }
    }
  }

  var found = Findings {}
  laid_out = layout.of(before, pairs, edit found, interruption)

  // If a pair is refused, there's no telling which folders the command would leave real.
  if found.blockers.is_empty() {
    unfinished = laid_out.unfinished(before).sorted_by(folder => escaped(folder))
    found.blockers = unfinished.map(folder => :unfinished(folder))
  }

  start = draft.straightening(before, laid_out)
  straightened = start.steps.rehearse(before)
  Survey {
    goal: Goal { pairs, folds: laid_out.folds, is_pruning },
    contests: contests.all(straightened, laid_out),
    layout: laid_out,
    start,
    straightened,
    found,
  }
}

pub fn Survey.files_to_read(self) -> List<(Text, File)> {
  @contests.flat_map(contest => contest.files_to_read())
}

// Only `make` builds one, so whoever holds a Plan holds steps that passed their rehearsal.
pub type Plan {
  pub readonly goal: Goal,
  pub readonly intent: Intent,
  pub readonly steps: Steps,
  pub readonly notes: List<Note>,
  pub readonly pruned: List<Pruned>,
  pub readonly moved: Int,
}

pub data Blocked { blockers: List<Blocker> }

pub fn make(before: Tree, survey: Survey, prints: Fingerprints) -> Plan {
  claim if succeeds {
    every contest in survey.contests {
      contest.has_one_file(prints) and contest.has_one_destination(survey.layout)
    }
  }

  // No entry anywhere in the tree moves to a name that's wanted for a different file.
  claim if succeeds {
    every a: Text {
      every b: Text {
        not contests.clash(survey.straightened, survey.layout, prints, a, b)
      }
    }
  }

  claim if succeeds {
    audit.faults(before, result.steps.rehearse(before), prints).is_empty()
  }

  claim if succeeds {
    result.goal == survey.goal
      and survey.goal.unmet(before, result.steps.rehearse(before)).is_empty()
  }

  claim if succeeds {
    repeat_blockers(result.steps.rehearse(before), survey.goal.pairs).is_empty()
  }

  claim if succeeds {
    survey.goal.unpruned(result.steps.rehearse(before)).is_empty()
  }

  claim if succeeds { survey.found.blockers.is_empty() }
  claim if succeeds {
    every fold in survey.goal.folds { result.intent.old_folders.has(fold.legacy) }
  }

  claim if succeeds and not survey.goal.is_pruning { result.pruned.is_empty() }
  claim if succeeds {
    every link in result.pruned { link.was_dead(before) }
  }

  blockers = survey.found.blockers + survey.blocked_homes() + survey.conflicts(prints)
  if not blockers.is_empty() { fail Blocked { blockers } }

  // Only a converted tree shows which links would point at themselves, and dropping those changes
  // which others are dead. So the first draft keeps them all, the second drops them, and the third
  // prunes too. Each trial is as large as the tree, so it's freed before the next is made.
  var trial = survey.try_out(before, Set(), [])
  self_pointing = survey.self_pointing(trial.after)
  unsure = survey.unsure_pairs(trial.after, self_pointing)
  if not self_pointing.is_empty() {
    drop(trial)
    trial = survey.try_out(before, self_pointing, [])
  }

  pruned = if survey.goal.is_pruning {
    prune.choose(before, trial.after, survey.goal.pairs, survey.layout, survey.contests)
  } else {
    []
  }

  if not pruned.is_empty() {
    drop(trial)
    trial = survey.try_out(before, self_pointing, pruned)
  }

  Trial { draft: finished, after } = take trial
  faults = audit.faults(before, after, prints) + survey.goal.unmet(before, after)
  if not faults.is_empty() {
    fail Blocked { blockers: faults.map(fault => :would_break(fault)) }
  }

  // A run-time link has to stay even if it has become a prunable one, but a repeat would prune it.
  later = repeat_blockers(after, survey.goal.pairs)
    + survey.goal.unpruned(after).map(fault => Blocker.would_break(fault))
  if not later.is_empty() { fail Blocked { blockers: later } }
  if not unsure.is_empty() { fail Blocked { blockers: unsure } }

  Plan {
    goal: survey.goal,
    intent: survey.layout.intent(),
    steps: finished.steps,
    notes: survey.found.notes + finished.notes,
    pruned,
    moved: finished.moved,
  }
}

// A conversion can change what a skipped pair means, by moving a link or bringing one to life.
fn repeat_blockers(after: Tree, pairs: [Pair]) -> List<Blocker> {
  var found = Findings {}
  _ = layout.of(after, pairs, edit found)
  found.blockers.map(blocker => :on_repeat(blocker))
}

// A whole draft, and the tree that it would leave.
data Trial { draft: Draft, after: Tree }

fn Survey.try_out(self, before: Tree, self_pointing: Set<Text>, pruned: [Pruned]) -> Trial {
  claim identical(result.after, result.draft.steps.rehearse(before))

  var finished = @start
  pruned_paths = Set.of(pruned.map(link => link.path))
  finished.finish(@straightened, @layout, @contests, copy self_pointing, pruned_paths)
  after = finished.steps.rehearse(before)
  Trial { draft: finished, after }
}

fn Survey.conflicts(self, prints: Fingerprints) -> List<Blocker> {
  claim if result.is_empty() {
    every contest in @contests {
      contest.has_one_file(prints) and contest.has_one_destination(@layout)
    }
  }

  // Each conflict names two entries of the tree that want one name, and can't share it.
  claim every blocker in result {
    blocker is :conflict(first, second, _)
      and contests.rival_at(@straightened, first) is some(a)
      and contests.rival_at(@straightened, second) is some(b)
      and not contests.can_share(a, b, @layout, prints)
      and any contest in @contests {
        contests.wants(@layout, first, contest.path)
          and contests.wants(@layout, second, contest.path)
      }
  }

  @contests.filter_map(contest => contest.blocker(@layout, prints))
}

// One home can be inside another, where a file or a link may end up in its way.
fn Survey.blocked_homes(self) -> List<Blocker> {
  var blockers = List<Blocker>()
  for fold in @layout.folds {
    var folder = paths.parent(fold.home)
    while folder != paths.root {
      entry: Entry? = match @contests.first_where(contest => contest.path == folder) {
        some(contest) => contest.winner().entry
        none => @straightened.at(folder)
      }

      if entry is some(:file(_) | :link(_)) { blockers.push_unique(:not_a_folder(folder)) }
      folder = paths.parent(folder)
    }
  }

  blockers
}
