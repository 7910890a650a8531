// Finds the dead links that --prune clears out of the new folders.
import ./contests { Contest }
import ./layout { Layout, Pair }
import ./paths
import ./tree { Tree }

// A link that's pruned, as it was before the run.
pub data Pruned { path: Text, target: Text }

// It's a link with that target, and nobody could use it, even once the system was running.
pub spec fn Pruned.was_dead(self, before: Tree) -> Bool {
  before.at(@path) is some(:link(target))
    and target == @target
    and not before.resolve(@path).end.exists()
    and not before.resolve(@path).end.is_run_time()
}

// Returns the links that are prunable now, and still dead in a new folder of `unpruned`, the tree
// that the conversion would leave without --prune.
pub fn choose(
  before: Tree,
  unpruned: Tree,
  pairs: [Pair],
  layout: Layout,
  contests: [Contest],
) -> List<Pruned> {
  claim every link in result { link.was_dead(before) }

  origins = Map.of(contests, contest => (contest.path, contest.winner().path))

  // Midway, a dead link may come to stop where a skipped pair such as `run/a b` leads. That's no
  // reason to spare it if /run is moving, since a repeat wouldn't.
  sparing = pairs.filter(pair => not layout.is_resumed() or has_run_time_name(unpruned, pair))
  dead_links(unpruned, pairs).filter_map(dead => {
    // Halfway through a fold such as /run into /var/run, a run-time link can seem prunable.
    if layout.is_resumed() and not is_prunable(unpruned, pairs, dead) { return none }

    path = origins.get(dead) else dead
    some(:link(target)) = before.at(path) else return none
    if is_prunable(before, sparing, path) { Pruned { path, target } } else { none }
  })
}

// Returns the dead links that the run after an interruption might take for run-time links.
pub fn may_be_spared_later(unpruned: Tree, pairs: [Pair]) -> List<Text> {
  if pairs.any(pair => has_run_time_name(unpruned, pair)) {
    dead_links(unpruned, pairs)
  } else {
    []
  }
}

// There's a link at `path`, in a new folder, that works neither now nor at run time.
pub spec fn is_dead_in_home(staged: Tree, pairs: [Pair], path: Str) -> Bool {
  staged.at(path) is some(:link(_))
    and not staged.resolve(path).end.exists()
    and not staged.resolve(path).end.is_run_time()
    and is_in_home(staged, pairs, path)
}

pub fn dead_links(staged: Tree, pairs: [Pair]) -> List<Text> {
  claim every path: Text { result.has(path) == is_dead_in_home(staged, pairs, path) }

  staged.entry_paths().filter(path => {
    staged.at(path) is some(:link(_))
      and staged.resolve(path).end.is_dead()
      and is_in_home(staged, pairs, path)
  })
}

// Whether `path` is at any depth in a folder that a pair's new one leads to.
fn is_in_home(staged: Tree, pairs: [Pair], path: Str) -> Bool {
  claim result == any pair in pairs {
    staged.resolve(pair.home).end is :folder(home) and paths.is_within(path, home)
  }

  pairs.any(pair => folder_at(staged, pair.home) is some(home) and paths.is_within(path, home))
}

// Whether a link is dead, and can't be a run-time link that an earlier run of these pairs kept.
// Folding /run into /var/run makes dead links of those, and a repeat mustn't change anything.
pub fn is_prunable(staged: Tree, pairs: [Pair], link: Str) -> Bool {
  end = staged.resolve(link).end
  end.is_dead()
    and not (end is :missing(stop, _) and pairs.any(pair => was_run_time(staged, pair, stop)))
}

// Whether the pair's old folder is one that the running system fills, and leads to where `path` is.
fn was_run_time(staged: Tree, pair: Pair, path: Str) -> Bool {
  has_run_time_name(staged, pair)
    and folder_at(staged, pair.legacy) is some(folder)
    and paths.is_within(path, folder)
}

fn has_run_time_name(staged: Tree, pair: Pair) -> Bool {
  folder_at(staged, paths.parent(pair.legacy)) is some(parent)
    and paths.is_run_time(paths.join(parent, paths.name(pair.legacy)))
}

fn folder_at(staged: Tree, path: Str) -> Text? {
  if staged.resolve(path).end is :folder(real) { real } else { none }
}
