// Finds the broken links that --prune clears out of the new folders.
import ./layout { Fold }
import ./paths
import ./tree { Tree }

// A link that's pruned, as it was before the run.
pub data Pruned { path: Text, target: Text }

// Returns the dead links in the folders that the pairs' new folders lead to, at any depth.
pub fn dead_links(staged: Tree, pairs: [Fold]) -> List<Text> {
  homes = pairs.filter_map(pair => folder_at(staged, pair.home))
  staged.entry_paths().filter(path => {
    homes.any(home => paths.is_within(path, home))
      and staged.at(path) is some(:link(_))
      and staged.resolve(path).end.is_dead()
  })
}

// Whether a link is dead, and can't be a run-time link that an earlier run of these pairs kept.
// Folding /run into /var/run makes dead links of those, and a repeat mustn't change anything.
pub fn is_broken(staged: Tree, pairs: [Fold], link: Str) -> Bool {
  end = staged.resolve(link).end
  end.is_dead()
    and not (end is :missing(stop, _) and pairs.any(pair => was_run_time(staged, pair, stop)))
}

// Whether the pair's old folder is one that the running system fills, and leads to where `path` is.
fn was_run_time(staged: Tree, pair: Fold, path: Str) -> Bool {
  folder_at(staged, paths.parent(pair.legacy)) is some(parent)
    and paths.is_run_time(paths.join(parent, paths.name(pair.legacy)))
    and folder_at(staged, pair.legacy) is some(folder)
    and paths.is_within(path, folder)
}

fn folder_at(staged: Tree, path: Str) -> Text? {
  if staged.resolve(path).end is :folder(real) { real } else { none }
}
