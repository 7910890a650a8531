// Works out which real folders the user's pairs name, and where each one's entries finally go.
import json { Json }
import ./findings { Findings }
import ./paths
import ./tree { Tree }

// The folder `legacy` is to become a link to `home`.
pub data Fold { legacy: Text, home: Text }

// What a run set out to do. Its `old_folders` were real ones when it began.
pub data Intent { old_folders: List<Text> }

pub Intent is Json { is_saved = true }

// The folds that are left to do. Their paths have no links on the way, and no legacy folder is
// within another one, or within a home, or holds one. If `is_resumed`, an interrupted run may have
// begun them.
pub type Layout { pub readonly folds: List<Fold>, pub readonly is_resumed: Bool }

pub fn Layout.intent(self) -> Intent { Intent { old_folders: @folds.map(fold => fold.legacy) } }

// Returns the old folders of the `interrupted` runs that would be real after these folds.
pub fn Layout.unfinished(self, staged: Tree, interrupted: [Intent]) -> List<Text> {
  claim every intent in interrupted {
    every folder in intent.old_folders {
      if staged.is_folder(folder) {
        result.has(folder) or any fold in @folds { fold.legacy == folder }
      }
    }
  }

  interrupted.flat_map(intent => intent.old_folders).filter(folder => {
    if staged.is_folder(folder) {
      not @folds.any(fold => fold.legacy == folder)
    } else {
      @folds.any(fold => paths.is_within(fold.home, folder))
    }
  })
}

// Returns where `path` moves to, or none if it stays.
pub fn Layout.new_name(self, path: Str) -> Text? {
  claim (result is none) == every fold in @folds { not paths.is_within(path, fold.legacy) }
  claim if result is some(name) {
    any fold in @folds {
      paths.is_within(path, fold.legacy)
        and name.bytes == fold.home.bytes + path.bytes[fold.legacy.size..]
    }
  }

  fold = try fold_holding(@folds, path)
  paths.rebase(path, fold.legacy, fold.home)
}

// Returns where `path` is after the conversion.
pub fn Layout.home_of(self, path: Str) -> Text { @new_name(path) else path }

pub fn Layout.moves(self, path: Str) -> Bool { fold_holding(@folds, path) is not none }

// Whether `path` may be missing only because an interrupted run hadn't finished a merge.
pub fn Layout.is_half_merged(self, path: Str) -> Bool {
  claim if result { @is_resumed }

  @is_resumed and @folds.any(fold => {
    paths.is_within(path, fold.legacy)
      or paths.is_within(path, fold.home)
      or paths.is_within(fold.home, path)
  })
}

// Returns which of the folds moves `path`.
pub fn Layout.position_of(self, path: Str) -> Int {
  @folds.find_where(fold => paths.is_within(path, fold.legacy)) else panic("the path moves")
}

fn fold_holding(folds: [Fold], path: Str) -> read Fold? {
  folds.first_where(fold => paths.is_within(path, fold.legacy))
}

// A pair that can't be folded is left out, with a blocker.
pub fn of(staged: Tree, pairs: [Fold], edit found: Findings, is_resumed: Bool = false) -> Layout {
  var direct = List<Fold>(), linked = List<Fold>()
  for pair in pairs {
    if is_reserved(staged, pair.legacy) or is_reserved(staged, pair.home) {
      found.blockers.push_unique(:work_folder_reserved)
      continue
    }

    if has_dead_link(staged, paths.parent(pair.legacy)) {
      found.block(:not_a_folder(paths.parent(pair.legacy)))
      continue
    }

    path = locate(staged, pair.legacy) else {
      found.note(:absent(pair.legacy))
      continue
    }

    match staged.at(path) {
      none => {
        found.note(:absent(pair.legacy))

        // There's nothing to fold, but what another pair sends here still has to go on.
        if destination(staged, path, pair.home) is some(home) {
          direct.push(Fold { legacy: path, home })
        }
      }
      some(:file(_)) => found.block(:not_a_folder(pair.legacy))
      some(:link(_)) => linked.push(pair)
      some(:folder(_)) => match destination(staged, path, pair.home) {
        some(home) => direct.push(Fold { legacy: path, home })
        none => found.block(:not_a_folder(paths.parent(pair.home)))
      }
    }
  }

  var settled = List<Fold>()
  for fold in direct {
    match final_home(direct, fold.home) {
      some(home) => settled.push_unique(Fold { legacy: fold.legacy, home })
      none => found.block(:into_itself(fold.legacy))
    }
  }

  // A skipped pair fitted when the first run began, but its home may mean something else midway.
  if is_resumed { settled.retain(fold => staged.is_folder(fold.legacy)) }

  var layout = Layout { folds: [], is_resumed }
  for fold in settled {
    match overlapped(settled, fold) {
      some(folder) => found.block(:overlap(fold.legacy, folder))
      none => if staged.is_folder(fold.legacy) { layout.folds.push(fold) }
    }
  }

  for pair in linked {
    if is_folded(staged, direct, pair) {
      found.note(:already_folded(pair.legacy))
    } else {
      found.block(:link_elsewhere(pair.legacy, pair.home))
    }
  }

  layout
}

// The scan leaves the work folder out of the tree, so any path into it stops there.
fn is_reserved(staged: Tree, path: Str) -> Bool {
  staged.resolve(path).end is :missing(stop, _) and stop == paths.work_folder
}

// Whether one of the names in `path` is a link that leads nowhere. A conversion could bring that to
// life, and the path would then mean something else.
fn has_dead_link(staged: Tree, path: Str) -> Bool {
  var folder: Text = paths.root
  for name in paths.names(path) {
    end = staged.resolve(name, folder).end
    :folder(next) = end else return not end.exists() and staged.entry(folder, name) is not none
    folder = next
  }

  false
}

// Returns `path` with the links before its last name resolved. It needn't exist yet, but the result
// is none if something other than a folder is in the way.
fn locate(staged: Tree, path: Str) -> Text? {
  if path == paths.root { return path }
  parent = paths.parent(path)
  if staged.resolve(parent).end is :folder(real) { return paths.join(real, paths.name(path)) }

  missing = try locate(staged, parent)
  if staged.at(missing) is none { paths.join(missing, paths.name(path)) } else { none }
}

// A home that's a link to a folder means that folder, unless it points back at the legacy one. Then
// the two change places.
fn destination(staged: Tree, legacy: Str, home: Str) -> Text? {
  if staged.resolve(home).end is :folder(real) and real != legacy { return real }
  locate(staged, home)
}

// A home may be folded in its turn, as with sbin to usr/sbin, and usr/sbin to usr/bin. Returns none
// if that goes in a circle.
fn final_home(folds: [Fold], home: Str) -> Text? {
  var path: Text = home
  for _ in 0..=folds.size {
    fold = fold_holding(folds, path) else return path
    path = paths.rebase(path, fold.legacy, fold.home)
  }

  none
}

// Returns another of the named folders that holds this legacy folder.
fn overlapped(folds: [Fold], fold: Fold) -> Text? {
  for other in folds {
    if paths.is_within(fold.legacy, other.home) { return other.home }
    if other != fold and paths.is_within(fold.legacy, other.legacy) { return other.legacy }
  }

  none
}

fn is_folded(staged: Tree, folds: [Fold], pair: Fold) -> Bool {
  :folder(legacy) = staged.resolve(pair.legacy).end else return false
  if staged.resolve(pair.home).end == :folder(legacy) { return true }
  home = destination(staged, legacy, pair.home) else return false
  final_home(folds, legacy) == final_home(folds, home)
}
