// Plans a conversion in memory, and rehearses it there before anything may touch the disk.
import ./audit
import ./contests { Contest }
import ./draft { Draft }
import ./escapes { escaped }
import ./findings { Blocker, Findings, Note }
import ./fingerprints { Fingerprints }
import ./goal { Goal }
import ./layout { Intent, Interruption, Layout, Pair }
import ./links
import ./paths
import ./prune { Pruned }
import ./steps { Steps }
import ./tree { Entry, File, Tree }

// All that can be worked out without reading a file.
pub type Survey {
  pub readonly goal: Goal,
  layout: Layout,
  start: Draft,
  straightened: Tree,
  pub readonly contests: List<Contest>,
  found: Findings,
}
  claim contests.are_complete(@contests, @straightened, @layout)
  claim @goal.folds == @layout.folds

pub fn survey(
  before: Tree,
  pairs: [Pair],
  is_pruning: Bool = false,
  interruption: Interruption? = none,
) -> Survey {
  claim result.goal.pairs == pairs and result.goal.is_pruning == is_pruning
  claim identical(result.straightened, result.start.steps.rehearse(before))

  // Unless it's blocked, it folds each of an interrupted run's old folders that's still real.
  claim if result.found.blockers.is_empty() and interruption is some(earlier) {
    every intent in earlier.intents {
      every folder in intent.old_folders {
        if before.is_folder(folder) {
          any fold in result.goal.folds { fold.legacy == folder }
        }
      }
    }
  }

  var found = Findings {}
  laid_out = layout.of(before, pairs, edit found, interruption)

  // If a pair is refused, there's no telling which folders the command would leave real.
  if found.blockers.is_empty() {
    unfinished = laid_out.unfinished(before).sorted_by(folder => escaped(folder))
    found.blockers = unfinished.map(folder => :unfinished(folder))
  }

  start = draft.straightening(before, laid_out)
  straightened = start.steps.rehearse(before)
  Survey {
    goal: Goal { pairs, folds: laid_out.folds, is_pruning },
    contests: contests.all(straightened, laid_out),
    layout: laid_out,
    start,
    straightened,
    found,
  }
}

pub fn Survey.files_to_read(self) -> List<(Text, File)> {
  @contests.flat_map(contest => contest.files_to_read())
}

// Only `make` builds one, so whoever holds a Plan holds steps that passed their rehearsal.
pub type Plan {
  pub readonly goal: Goal,
  pub readonly intent: Intent,
  pub readonly steps: Steps,
  pub readonly notes: List<Note>,
  pub readonly pruned: List<Pruned>,
  pub readonly moved: Int,
}

pub data Blocked { blockers: List<Blocker> }

pub fn make(before: Tree, survey: Survey, prints: Fingerprints) -> Plan {
  claim if succeeds {
    every contest in survey.contests {
      contest.has_one_file(prints) and contest.has_one_destination(survey.layout)
    }
  }

  // No entry anywhere in the tree moves to a name that's wanted for a different file.
  claim if succeeds {
    every a: Text {
      every b: Text {
        not contests.clash(survey.straightened, survey.layout, prints, a, b)
      }
    }
  }

  claim if succeeds {
    audit.faults(before, result.steps.rehearse(before), prints).is_empty()
  }

  claim if succeeds {
    result.goal == survey.goal
      and survey.goal.unmet(before, result.steps.rehearse(before)).is_empty()
  }

  claim if succeeds {
    repeat_blockers(result.steps.rehearse(before), survey.goal.pairs).is_empty()
  }

  claim if succeeds {
    survey.goal.unpruned(result.steps.rehearse(before)).is_empty()
  }

  claim if succeeds { survey.found.blockers.is_empty() }
  claim if succeeds {
    every fold in survey.goal.folds { result.intent.old_folders.has(fold.legacy) }
  }

  claim if succeeds and not survey.goal.is_pruning { result.pruned.is_empty() }
  claim if succeeds {
    every link in result.pruned { link.was_dead(before) }
  }

  blockers = survey.found.blockers + survey.blocked_homes() + survey.conflicts(prints)
  if not blockers.is_empty() { fail Blocked { blockers } }

  var finished = survey.draft(Set(), [])
  (self_pointing, unsure) = survey.loose_ends(finished.steps.rehearse(before))
  if not self_pointing.is_empty() { finished = survey.draft(self_pointing, []) }

  pruned = if survey.goal.is_pruning {
    unpruned = finished.steps.rehearse(before)
    prune.choose(before, unpruned, survey.goal.pairs, survey.layout, survey.contests)
  } else {
    []
  }

  if not pruned.is_empty() { finished = survey.draft(self_pointing, pruned) }

  after = finished.steps.rehearse(before)
  faults = audit.faults(before, after, prints) + survey.goal.unmet(before, after)
  if not faults.is_empty() {
    fail Blocked { blockers: faults.map(fault => :would_break(fault)) }
  }

  // A run-time link has to stay even if it has become a prunable one, but a repeat would prune it.
  later = repeat_blockers(after, survey.goal.pairs)
    + survey.goal.unpruned(after).map(fault => Blocker.would_break(fault))
  if not later.is_empty() { fail Blocked { blockers: later } }
  if not unsure.is_empty() { fail Blocked { blockers: unsure } }

  Plan {
    goal: survey.goal,
    intent: survey.layout.intent(),
    steps: finished.steps,
    notes: survey.found.notes + finished.notes,
    pruned,
    moved: finished.moved,
  }
}

// A conversion can change what a skipped pair means, by moving a link or bringing one to life.
fn repeat_blockers(after: Tree, pairs: [Pair]) -> List<Blocker> {
  var found = Findings {}
  _ = layout.of(after, pairs, edit found)
  found.blockers.map(blocker => :on_repeat(blocker))
}

// `plain` is the converted tree with all its dead links still in. It's as large as the
// tree itself, so all that's needed from it is taken at once.
fn Survey.loose_ends(self, plain: Tree) -> (Set<Text>, List<Blocker>) {
  self_pointing = @self_pointing(plain)
  (self_pointing, @unsure_pairs(plain, self_pointing))
}

// The run after an interruption may settle dead links in another way, which mustn't change what a
// skipped pair means.
fn Survey.unsure_pairs(self, plain: Tree, self_pointing: Set<Text>) -> List<Blocker> {
  if @layout.is_resumed() or @layout.folds.size == @goal.pairs.size { return [] }

  // It may pick another of several that want one name, or cut a detour out of one that's come to
  // life.
  var may_differ = Set<Text>()
  for contest in @contests {
    if contest.rivals.size > 1 and contest.winner().end.is_dead() { may_differ.add(contest.path) }
  }

  @straightened.each_below(paths.root, (path, entry) => {
    if not links.backs_up(entry) or @straightened.resolve(path).end.exists() { return }
    name = @layout.home_of(path)
    if plain.at(name) is some(kept) and links.backs_up(kept) { may_differ.add(name) }
  })

  // It may also keep part of a loop, or spare a link that seems to have been a run-time one. A link
  // that merely stays dead only matters to an old folder.
  var may_stay = may_differ.union(self_pointing)
  if @goal.is_pruning {
    may_stay.extend(prune.may_be_spared_later(plain, @goal.pairs))
  }

  @goal.pairs.filter_map(pair => {
    if plain.first_on_way(pair.legacy, may_stay) is some(name) { return :unsure(pair.legacy, name) }
    :unsure(pair.home, try plain.first_on_way(pair.home, may_differ))
  })
}

fn Survey.draft(self, self_pointing: Set<Text>, pruned: [Pruned]) -> Draft {
  var finished = @start
  pruned_paths = Set.of(pruned.map(link => link.path))
  finished.finish(@straightened, @layout, @contests, copy self_pointing, pruned_paths)
  finished
}

// A link that leads nowhere, such as /usr/bin/x -> /bin/x with no /bin/x, can come to point at
// itself. A loop that was there already, and that the conversion doesn't touch, is left alone.
fn Survey.self_pointing(self, after: Tree) -> Set<Text> {
  var looping = Set<Text>()
  after.each_below(paths.root, (path, entry) => {
    if entry is :link(_) and after.points_at_itself(path) { looping.add(path) }
  })

  arriving = Map.of_pairs(@contests.filter_map(contest => {
    if looping.has(contest.path) { (contest.path, contest.winner().end) } else { none }
  }))

  looping.retain(path => arriving.has(path) or not @straightened.points_at_itself(path))

  // A run-time link is spared if its destination leads to another link of the loop, which can go.
  looping.retain(path => {
    was = arriving.get(path) else @straightened.resolve(path).end
    audit.due_end(was, after) is not some(:loop_at(link)) or link == path
  })

  looping
}

fn Survey.conflicts(self, prints: Fingerprints) -> List<Blocker> {
  claim if result.is_empty() {
    every contest in @contests {
      contest.has_one_file(prints) and contest.has_one_destination(@layout)
    }
  }

  // Each conflict names two entries of the tree that want one name, and can't share it.
  claim every blocker in result {
    blocker is :conflict(first, second, _)
      and contests.rival_at(@straightened, first) is some(a)
      and contests.rival_at(@straightened, second) is some(b)
      and not contests.can_share(a, b, @layout, prints)
      and any contest in @contests {
        contests.wants(@layout, first, contest.path)
          and contests.wants(@layout, second, contest.path)
      }
  }

  @contests.filter_map(contest => contest.blocker(@layout, prints))
}

// One home can be inside another, where a file or a link may end up in its way.
fn Survey.blocked_homes(self) -> List<Blocker> {
  var blockers = List<Blocker>()
  for fold in @layout.folds {
    var folder = paths.parent(fold.home)
    while folder != paths.root {
      entry: Entry? = match @contests.first_where(contest => contest.path == folder) {
        some(contest) => contest.winner().entry
        none => @straightened.at(folder)
      }

      if entry is some(:file(_) | :link(_)) { blockers.push_unique(:not_a_folder(folder)) }
      folder = paths.parent(folder)
    }
  }

  blockers
}
