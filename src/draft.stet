// Turns the contests' verdicts into steps. Nothing here is trusted: a plan checks the outcome.
import ./contests { Contest, Rival }
import ./findings { Note }
import ./layout { Layout }
import ./links
import ./paths
import ./placeholders { Placeholder }
import ./steps { Action, Item, Phase, Step, Steps }
import ./tree { Access, Entry, Folder, Tree }

pub type Draft {
  pub readonly steps: Steps = Steps {},
  pub readonly notes: List<Note> = [],
  pub readonly moved: Int = 0,
  // For each folder that doesn't exist yet, the step that brings it, which brings its entries too.
  new_folders: Map<Text, (Phase, Int)> = Map(),
}

// Returns the start of a draft, which only straightens links.
pub fn straightening(staged: Tree, layout: Layout) -> Draft {
  var draft = Draft {}
  staged.each_below(paths.root, (path, entry) => {
    :link(target) = entry else return
    straight = links.straightened(staged, layout, paths.parent(path), target) else return
    draft.notes.push(:retargeted(path, target, straight))
    draft.put(:straighten, :replace, Item { path, entry: :link(straight), origin: path })
  })

  draft
}

// Adds the other phases. `staged` is the tree with its links straightened, and no contest is
// blocked. `self_pointing` are the names to leave empty, as they would be called afterward.
// `pruned` are the links to remove, as they are called now.
pub fn Draft.finish(
  edit self,
  staged: Tree,
  layout: Layout,
  contests: [Contest],
  take self_pointing: Set<Text>,
  pruned: Set<Text>,
) {
  for contest in contests {
    if self_pointing.swap_remove(contest.path) {
      @hold_places_of_dead_rivals(contest)
      for rival in contest.rivals { @remove_self_pointing(staged, rival.path) }
      continue
    }

    if pruned.has(contest.winner().path) {
      @vacate(contest)
      continue
    }

    if contest.winner().entry is :folder(folder) {
      @make_parents(staged, paths.parent(contest.path), folder.access)
    }

    @settle(staged, layout, contest)
  }

  for path in self_pointing { @remove_self_pointing(staged, path) }
  for path in pruned { @prune(layout, path) }
  @notes.retain(note => not (note is :retargeted(link, _, _) and pruned.has(link)))

  for fold in layout.folds {
    target = paths.relative(paths.parent(fold.legacy), fold.home)
    @put(:fold, :replace, Item { path: fold.legacy, entry: :link(target), origin: fold.legacy })
  }
}

// A missing folder such as /usr gets the usual mode, and the owner of what it's made for.
fn Draft.make_parents(edit self, staged: Tree, folder: Str, access: Access) {
  if staged.is_folder(folder) or @new_folders.has(folder) { return }
  @make_parents(staged, paths.parent(folder), access)
  @put(:add, :add, Item {
    path: folder,
    entry: :folder(Folder { access: Access { ..access, mode: 0o755 } }),
    origin: none,
  })
}

fn Draft.settle(edit self, staged: Tree, layout: Layout, contest: Contest) {
  winner = contest.winner()
  for rival in contest.rivals {
    if rival.path != winner.path { @dismiss(rival, winner) }
  }

  entry = settled_entry(staged, layout, contest)
  if winner.entry is :link(from) and entry is :link(to) and from != to {
    @notes.push(:retargeted(winner.path, from, to))
  }

  item = Item { path: contest.path, entry, origin: winner.path }
  if winner.path == contest.path {
    if entry != winner.entry { @put(:replace, :replace, item) }
    return
  }

  @moved += 1
  standing = contest.rivals[0]
  if standing.path != contest.path { return @put(:add, :add, item) }
  if standing.end.is_dead() {
    // It has been dismissed, which left a placeholder or a gap.
    return @put(:add, if placeholders.is_needed_at(item.path) { :replace } else { :add }, item)
  }

  // The link in the way may go through names that are replaced before it is, and so come to loop.
  // Pointed right at the winner, it needs none of them.
  if standing.hops > 1 and not are_different_folders(standing, winner) {
    @retarget(item.path, winner.path)
  }

  @put(:replace, :replace, item)
}

// A loser in a legacy folder goes with that folder. But a dead link is removed at once, or a new
// entry could bring it to life, and a second run would take it for a conflict.
fn Draft.dismiss(edit self, loser: Rival, winner: Rival) {
  match loser.entry {
    :folder(_) => {}
    :file(_) => @notes.push(:duplicate(loser.path, winner.path))
    :link(_) if not loser.end.is_dead() => @notes.push(:untangled(loser.path, winner.path))
    :link(target) => {
      @notes.push(:dead_loser(loser.path, target, winner.path))
      if placeholders.is_needed_at(loser.path) {
        @hold_place(:dropped, loser.path)
      } else {
        @remove(:clear, loser.path)
      }
    }
  }
}

// Returns the winner's entry as it has to be at its new name.
fn settled_entry(staged: Tree, layout: Layout, contest: Contest) -> Entry {
  winner = contest.winner()
  :link(target) = winner.entry else return winner.entry

  // The rivals lead to folders that are being merged, and until the end only the home has it all.
  if winner.end is :folder(folder)
      and layout.moves(folder)
      and contest.rivals.any(rival => are_different_folders(rival, winner)) {
    return :link(paths.relative(paths.parent(contest.path), layout.home_of(folder)))
  }

  if winner.path == contest.path { return winner.entry }
  :link(links.moved(staged, layout, paths.parent(winner.path), target))
}

fn are_different_folders(a: Rival, b: Rival) -> Bool {
  a.end is :folder(first) and b.end is :folder(second) and first != second
}

// These rivals will all be removed, in any order, and one may go through another.
fn Draft.hold_places_of_dead_rivals(edit self, contest: Contest) {
  dead =
    contest.rivals.filter(rival => rival.end.is_dead() and placeholders.is_needed_at(rival.path))
  if dead.size < 2 { return }
  for rival in dead { @hold_place(:dropped, rival.path) }
}

fn Draft.remove_self_pointing(edit self, staged: Tree, path: Str) {
  some(:link(target)) = staged.at(path) else panic("a link only wins against links")
  @notes.push(:self_pointing(path, target))

  // Its rivals may go through it, and mustn't lose their destination if it's removed first.
  end = staged.resolve(path).end
  if end.is_run_time() and end is :missing(_, destination) { @retarget(path, destination) }
  @remove(if end.is_run_time() or paths.is_run_time(path) { :unloop } else { :clear }, path)
}

// The winner is pruned, so nothing will come to take the place of a loser's placeholder.
fn Draft.vacate(edit self, contest: Contest) {
  winner = contest.winner()
  for rival in contest.rivals {
    if rival.path == winner.path { continue }
    @dismiss(rival, winner)
    if placeholders.is_needed_at(rival.path) { @remove(:unloop, rival.path) }
  }
}

// A link is removed from where it is, before a new entry can make it seem alive to a second run.
// One that's only bound for a folder such as /run needs a placeholder too.
fn Draft.prune(edit self, layout: Layout, path: Str) {
  if placeholders.is_needed_at(path) or placeholders.is_needed_at(layout.home_of(path)) {
    @hold_place(:pruned, path)
    @remove(:unloop, path)
  } else {
    @remove(:prune, path)
  }
}

fn Draft.hold_place(edit self, placeholder: Placeholder, path: Str) {
  entry = Entry.link(placeholder.target(path))
  @put(placeholder.phase, :replace, Item { path, entry, origin: path })
}

fn Draft.retarget(edit self, path: Str, target: Str) {
  @put(:clear, :replace, Item { path, entry: :link(target), origin: path })
}

fn Draft.remove(edit self, phase: Phase, path: Str) {
  @steps.by_phase[Int(phase)].push(Step { path, action: :remove })
}

fn Draft.put(edit self, phase: Phase, action: Action, take item: Item) {
  place = @new_folders.get(paths.parent(item.path)) else {
    @steps.by_phase[Int(phase)].push(Step { path: item.path, action })
    (phase, @steps.by_phase[Int(phase)].size - 1)
  }

  if item.entry is :folder(_) { @new_folders[item.path] = place }
  @steps.by_phase[Int(place.0)][place.1].items.push(item)
}
