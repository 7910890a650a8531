// Turns the contests' verdicts into steps. Nothing here is trusted: a plan checks the outcome.
import ./contests { Contest, Rival }
import ./findings { Note }
import ./layout { Layout }
import ./links
import ./paths
import ./steps { Action, Item, Phase, Step, Steps }
import ./tree { Access, Entry, Folder, Tree }
import ./work_folder

const nowhere: Text = work_folder.full_path(work_folder.nowhere)

pub type Draft {
  pub readonly steps: Steps = Steps {},
  pub readonly notes: List<Note> = [],
  pub readonly moved: Int = 0,
  // For each folder that doesn't exist yet, the step that brings it, which brings its entries too.
  new_folders: Map<Text, (Phase, Int)> = Map(),
}

// Returns the start of a draft, which only straightens links.
pub fn straightening(staged: Tree, layout: Layout) -> Draft {
  var draft = Draft {}
  staged.each_below(paths.root, (path, entry) => {
    :link(target) = entry else return
    straight = links.straightened(staged, layout, paths.parent(path), target) else return
    draft.notes.push(:retargeted(path, target, straight))
    draft.put(:straighten, :replace, Item { path, entry: :link(straight), origin: path })
  })

  draft
}

// Adds the other phases. `staged` is the tree with its links straightened, and no contest is
// blocked. `self_pointing` are the names to leave empty, as they would be called afterward.
// `pruned` are the links to remove, as they are called now.
pub fn Draft.finish(
  edit self,
  staged: Tree,
  layout: Layout,
  contests: [Contest],
  take self_pointing: Set<Text>,
  pruned: Set<Text>,
) {
  for contest in contests {
    if self_pointing.swap_remove(contest.path) {
      @part_dead_rivals(contest)
      for rival in contest.rivals { @remove_self_pointing(staged, rival.path) }
      continue
    }

    if pruned.has(contest.winner().path) {
      @vacate(contest)
      continue
    }

    if contest.winner().entry is :folder(folder) {
      @make_parents(staged, paths.parent(contest.path), folder.access)
    }

    @settle(staged, layout, contest)
  }

  for path in self_pointing { @remove_self_pointing(staged, path) }
  for path in pruned { @prune(layout, path) }
  @notes.retain(note => not (note is :retargeted(link, _, _) and pruned.has(link)))

  for fold in layout.folds {
    target = paths.relative(paths.parent(fold.legacy), fold.home)
    @put(:fold, :replace, Item { path: fold.legacy, entry: :link(target), origin: fold.legacy })
  }
}

// A missing folder such as /usr gets the usual mode, and the owner of what it's made for.
fn Draft.make_parents(edit self, staged: Tree, folder: Str, access: Access) {
  if staged.is_folder(folder) or @new_folders.has(folder) { return }
  @make_parents(staged, paths.parent(folder), access)
  @put(:add, :add, Item {
    path: folder,
    entry: :folder(Folder { access: Access { ..access, mode: 0o755 } }),
    origin: none,
  })
}

fn Draft.settle(edit self, staged: Tree, layout: Layout, contest: Contest) {
  winner = contest.winner()
  for rival in contest.rivals {
    if rival.path != winner.path { @dismiss(rival, winner) }
  }

  entry = settled_entry(staged, layout, contest)
  if winner.entry is :link(from) and entry is :link(to) and from != to {
    @notes.push(:retargeted(winner.path, from, to))
  }

  item = Item { path: contest.path, entry, origin: winner.path }
  if winner.path == contest.path {
    if entry != winner.entry { @put(:replace, :replace, item) }
    return
  }

  @moved += 1
  standing = contest.rivals[0]
  if standing.path != contest.path { return @put(:add, :add, item) }
  if standing.end.is_dead() {
    return @put(:add, if paths.is_run_time(item.path) { :replace } else { :add }, item)
  }

  // The link in the way may go through names that are replaced before it is, and so come to loop.
  // Pointed right at the winner, it needs none of them.
  if standing.hops > 1 and not are_different_folders(standing, winner) {
    @retarget(item.path, winner.path)
  }

  @put(:replace, :replace, item)
}

// A loser in a legacy folder goes with that folder. But a dead link is removed at once, or a new
// entry could bring it to life, and a second run would take it for a conflict. In a folder such as
// /run it becomes a placeholder, since a gap would make run-time links of those that go through it.
fn Draft.dismiss(edit self, loser: Rival, winner: Rival) {
  match loser.entry {
    :folder(_) => {}
    :file(_) => @notes.push(:duplicate(loser.path, winner.path))
    :link(_) if not loser.end.is_dead() => @notes.push(:untangled(loser.path, winner.path))
    :link(target) => {
      @notes.push(:dead_loser(loser.path, target, winner.path))
      if paths.is_run_time(loser.path) {
        @retarget(loser.path, loser.path)
      } else {
        @remove(:clear, loser.path)
      }
    }
  }
}

// Returns the winner's entry as it has to be at its new name.
fn settled_entry(staged: Tree, layout: Layout, contest: Contest) -> Entry {
  winner = contest.winner()
  :link(target) = winner.entry else return winner.entry

  // The rivals lead to folders that are being merged, and until the end only the home has it all.
  if winner.end is :folder(folder)
      and layout.moves(folder)
      and contest.rivals.any(rival => are_different_folders(rival, winner)) {
    return :link(paths.relative(paths.parent(contest.path), layout.home_of(folder)))
  }

  if winner.path == contest.path { return winner.entry }
  :link(links.moved(staged, layout, paths.parent(winner.path), target))
}

fn are_different_folders(a: Rival, b: Rival) -> Bool {
  a.end is :folder(first) and b.end is :folder(second) and first != second
}

// In folders such as /run, removing one dead link would make a run-time link of a rival that goes
// through it. So each becomes a placeholder first.
fn Draft.part_dead_rivals(edit self, contest: Contest) {
  dead = contest.rivals.filter(rival => rival.end.is_dead() and paths.is_run_time(rival.path))
  if dead.size < 2 { return }
  for rival in dead { @retarget(rival.path, rival.path) }
}

fn Draft.remove_self_pointing(edit self, staged: Tree, path: Str) {
  some(:link(target)) = staged.at(path) else panic("a link only wins against links")
  @notes.push(:self_pointing(path, target))

  // Its rivals may go through it, and mustn't lose their destination if it's removed first.
  end = staged.resolve(path).end
  if end.is_run_time() and end is :missing(_, destination) { @retarget(path, destination) }
  @remove(if end.is_run_time() or paths.is_run_time(path) { :unloop } else { :clear }, path)
}

// The winner is pruned, so nothing will come to take the place of a loser's placeholder.
fn Draft.vacate(edit self, contest: Contest) {
  winner = contest.winner()
  for rival in contest.rivals {
    if rival.path == winner.path { continue }
    @dismiss(rival, winner)
    if paths.is_run_time(rival.path) { @remove(:unloop, rival.path) }
  }
}

// A link is removed from where it is, before a new entry can make it seem alive to a second run. If
// it's in a folder such as /run, or bound for one, a gap would make run-time links of those that go
// through it. So until they are gone, it leads where no pair can put anything.
fn Draft.prune(edit self, layout: Layout, path: Str) {
  if paths.is_run_time(path) or paths.is_run_time(layout.home_of(path)) {
    @put(:prune, :replace, Item { path, entry: :link(nowhere), origin: path })
    @remove(:unloop, path)
  } else {
    @remove(:prune, path)
  }
}

fn Draft.retarget(edit self, path: Str, target: Str) {
  @put(:clear, :replace, Item { path, entry: :link(target), origin: path })
}

fn Draft.remove(edit self, phase: Phase, path: Str) {
  @steps.by_phase[Int(phase)].push(Step { path, action: :remove })
}

fn Draft.put(edit self, phase: Phase, action: Action, take item: Item) {
  place = @new_folders.get(paths.parent(item.path)) else {
    @steps.by_phase[Int(phase)].push(Step { path: item.path, action })
    (phase, @steps.by_phase[Int(phase)].size - 1)
  }

  if item.entry is :folder(_) { @new_folders[item.path] = place }
  @steps.by_phase[Int(place.0)][place.1].items.push(item)
}
