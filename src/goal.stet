// What a conversion has to achieve. The audit only says that no path came to harm, which is also
// true of a tree that was never touched.
import ./audit { Fault }
import ./layout { Fold, Pair }
import ./paths
import ./prune
import ./tree { Entry, Tree }

// The pairs as the user gave them, and the real folders that they were taken to mean.
pub data Goal { pairs: List<Pair>, folds: List<Fold>, is_pruning: Bool = false }

// Returns a fault for each old folder that isn't a link to its new one in `after`.
pub fn Goal.unmet(self, before: Tree, after: Tree) -> List<Fault> {
  claim if result.is_empty() {
    every fold in @folds {
      after.at(fold.legacy) is some(:link(_))
        and after.resolve(fold.legacy).end is :folder(reached)
        and reached == fold.home
    }
  }

  // This one holds even if a pair was left out of the folds.
  claim if result.is_empty() {
    every pair in @pairs { is_honored(before, after, pair) }
  }

  // No old folder is left as a real one, or made into one, whatever it was before.
  claim if result.is_empty() {
    every pair in @pairs {
      if after.resolve(paths.parent(pair.legacy)).end is :folder(folder) {
        after.entry(folder, paths.name(pair.legacy)) is none | some(:link(_))
      }
    }
  }

  var missed = @folds.filter(fold => not is_folded(after, fold)).map(fold => fold.legacy)
  if missed.is_empty() {
    missed = @pairs.filter(pair => not is_honored(before, after, pair)).map(pair => pair.legacy)
  }

  missed.map(path => Fault { path, harm: :not_folded })
}

// Returns a fault for each prunable link that's left in the new folders, if none should be.
pub fn Goal.unpruned(self, after: Tree) -> List<Fault> {
  claim if @is_pruning and result.is_empty() {
    every path: Text {
      not (prune.is_dead_in_home(after, @pairs, path) and prune.is_prunable(after, @pairs, path))
    }
  }

  if not @is_pruning { return [] }
  prune.dead_links(after, @pairs)
    .filter(link => prune.is_prunable(after, @pairs, link))
    .map(link => Fault { path: link, harm: :not_pruned })
}

fn is_folded(after: Tree, fold: Fold) -> Bool {
  after.at(fold.legacy) is some(:link(_)) and after.resolve(fold.legacy).end == :folder(fold.home)
}

fn is_honored(before: Tree, after: Tree, pair: Pair) -> Bool {
  claim if result and before.resolve(pair.legacy).end is :folder(_) {
    if after.resolve(pair.home).end.exists() {
      after.resolve(pair.legacy).end == after.resolve(pair.home).end
    } else {
      after.resolve(paths.parent(pair.legacy)).end is :folder(folder)
        and after.entry(folder, paths.name(pair.legacy)) is some(:link(_))
    }
  }

  // Whatever has an old folder's name afterward, even if nothing had it before, is such a link.
  claim if result and after.resolve(paths.parent(pair.legacy)).end is :folder(folder) {
    if after.entry(folder, paths.name(pair.legacy)) is some(entry) {
      entry is :link(_)
        and if after.resolve(pair.home).end.exists() {
          after.resolve(pair.legacy).end == after.resolve(pair.home).end
        }
    }
  }

  entry =
    last_entry(after, pair.legacy) else return before.resolve(pair.legacy).end is not :folder(_)

  // A new folder isn't made if it's missing, and a later pair sends its entries on.
  (legacy, home) = (after.resolve(pair.legacy).end, after.resolve(pair.home).end)
  entry is :link(_) and legacy is :folder(_) and (legacy == home or not home.exists())
}

// Returns the entry that a path names, following every link but the last.
fn last_entry(staged: Tree, path: Str) -> read Entry? {
  :folder(folder) = staged.resolve(paths.parent(path)).end else return none
  staged.entry(folder, paths.name(path))
}
