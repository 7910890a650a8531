// What an interrupted run left in the work folder. That run never looked at what its steps took
// out, and others may have written there since, so it may hold the only copy of a file.
import file_details
import io
import ./escapes { escaped }
import ./fingerprints { Fingerprints }
import ./journal
import ./layout { Interruption }
import ./older_release
import ./paths
import ./plan { Blocked }
import ./scan
import ./tree { File, Tree }
import ./work_folder { full_path, on_disk }

// Only `inspect` builds one, so each file that's `held` has a copy in the tree. The `lists` are
// those of opened folders, which need none. Paths begin at the work folder.
pub type Leftovers {
  held: Tree,
  lists: List<Text>,
  pub readonly interruption: Interruption,
  pub readonly next_run: Int,
}

pub fn inspect(root: io.Folder, staged: Tree) -> Leftovers {
  claim never uses files except [files.read]
  claim if succeeds {
    last scan.fingerprints returned prints and every path: Text {
      if result.held.at(path) is some(:file(file)) { has_copy(staged, file, prints) }
    }
  }

  scanned = scan.held_for_work(root)
  if not scanned.blockers.is_empty() { fail Blocked { blockers: scanned.blockers } }

  var held = scanned.tree
  var own = work_folder.own_files(held)
  if older_release.draft_in_slot(root, held, staged) is some(slot) { own.lists.push(slot) }
  interruption = Interruption { intents: journal.read_all(root, own.journals) }
  for path in own.lists + own.journals { held.remove(path) }

  // A duplicate that a run took out has its copy's name, so the rest of the tree is seldom read.
  var lone =
    only_copies(held, staged, scan.fingerprints(root, files_to_read(held, staged, :namesakes)))
  if not lone.is_empty() {
    lone = only_copies(held, staged, scan.fingerprints(root, files_to_read(held, staged, :all)))
  }

  if not lone.is_empty() {
    in_order = lone.sorted_by(path => escaped(path))
    fail Blocked { blockers: in_order.map(path => :only_copy(full_path(path))) }
  }

  Leftovers { held, lists: own.lists, interruption, next_run: work_folder.next_run(held) }
}

// The file itself is somewhere in the tree, or a copy of it is.
spec fn has_copy(staged: Tree, file: File, prints: Fingerprints) -> Bool {
  any path: Text {
    staged.at(path) is some(:file(kept)) and prints.are_same(file, kept)
  }
}

fn only_copies(held: Tree, staged: Tree, prints: Fingerprints) -> List<Text> {
  claim every path: Text {
    result.has(path) == (held.at(path) is some(:file(file)) and not has_copy(staged, file, prints))
  }

  kept = Set.of(staged.entry_paths().filter_map(path => {
    if staged.at(path) is some(:file(file)) { prints.likeness(file) } else { none }
  }))

  held.entry_paths()
    .filter(path => held.at(path) is some(:file(file)) and not kept.has(prints.likeness(file)))
}

type Search = namesakes | all

// Most files in a slot are hard links to the tree's. The rest are compared with any that are alike.
fn files_to_read(held: Tree, staged: Tree, search: Search) -> List<(Text, File)> {
  var outside = staged.files().filter(((_, file)) => file.is_regular)
  linked = Set.of(outside.map(((_, file)) => file))
  unlinked = held.files().filter(((_, file)) => file.is_regular and not linked.has(file))
  if search is :namesakes {
    names = Set.of(unlinked.map(((path, _)) => paths.name(path)))
    outside.retain(((path, _)) => names.has(paths.name(path)))
  }

  alike(unlinked, outside).map(((path, file)) => (full_path(path), file)) + alike(outside, unlinked)
}

// Returns the `files` that have the size, mode and owner of one of the `others`.
fn alike(files: [(Text, File)], others: [(Text, File)]) -> List<(Text, File)> {
  kinds = Set.of(others.map(((_, file)) => (file.size, file.access)))
  files.filter(((_, file)) => kinds.has((file.size, file.access)))
}

// Removes what was inspected and nothing else, so this fails if a file has turned up since.
pub fn Leftovers.clear(self, root: io.Folder) {
  claim io.Folder.remove_tree never called

  // Only root can empty a read-only folder as it is.
  var found = List<Text>()
  @held.each_below(paths.root, (path, _) => if not work_folder.is_run_folder(@held, path) {
    found.push(path)
  })

  for path in found {
    if @held.is_folder(path) { file_details.set_metadata(root, on_disk(path), mode: 0o700) }
  }

  for path in reverse found {
    if file_at(root, on_disk(path)) is some(file) and @held.at(path) != :file(file) {
      fail root.error(on_disk(path), :changed)
    }

    root.remove(on_disk(path), durable: false)
  }

  for path in @lists { root.remove(on_disk(path), durable: false) }
  root.sync(work_folder.name)
}

fn file_at(root: io.Folder, at: Str) -> File? {
  details = try file_details.metadata_in(root, at)
  if details.kind is :folder | :link { none } else { scan.file_of(details) }
}
