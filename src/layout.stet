// Works out which real folders the user's pairs name, and where each one's entries finally go.
import json { Json }
import ./findings { Findings }
import ./paths
import ./tree { Tree }
import ./work_folder

// An OLD and a NEW as the user named them, which may be by way of links.
pub data Pair { legacy: Text, home: Text }

// The real folder `legacy` is to become a link to the real folder `home`.
pub data Fold { legacy: Text, home: Text }

// What a pair was taken to mean. A missing old folder has a fold too, if there's a place for both.
pub type Meaning = fold(Fold) | absent | folded

pub data Reading { pair: Pair, meaning: Meaning }

// What a run set out to do. Its `old_folders` were real ones when it began.
pub data Intent { old_folders: List<Text>, readings: List<Reading> = [] }

pub Intent is Json { is_saved = true }

// A conversion that earlier runs left unfinished. There's an intent for each of them that wrote a
// whole journal, oldest first. An older release wrote none.
pub data Interruption { intents: List<Intent> }

// The folds that are left to do. Their paths have no links on the way, and no legacy folder is
// within another one, or within a home, or holds one. After an `interruption`, they may have been
// begun already.
pub type Layout {
  pub readonly folds: List<Fold>,
  pub readonly interruption: Interruption?,
  readings: List<Reading>,
}

pub fn Layout.is_resumed(self) -> Bool { @interruption is not none }

pub fn Layout.intent(self) -> Intent {
  Intent { old_folders: @folds.map(fold => fold.legacy), readings: @readings }
}

// Returns the old folders of the interrupted runs that would be real after these folds.
pub fn Layout.unfinished(self, staged: Tree) -> List<Text> {
  claim if @interruption is some(earlier) {
    every intent in earlier.intents {
      every folder in intent.old_folders {
        if staged.is_folder(folder) {
          result.has(folder) or any fold in @folds { fold.legacy == folder }
        }
      }
    }
  }

  earlier = @interruption else return []
  earlier.intents.flat_map(intent => intent.old_folders).filter(folder => {
    if staged.is_folder(folder) {
      not @folds.any(fold => fold.legacy == folder)
    } else {
      @folds.any(fold => paths.is_within(fold.home, folder))
    }
  })
}

// Returns where `path` moves to, or none if it stays.
pub fn Layout.new_name(self, path: Str) -> Text? {
  claim (result is none) == every fold in @folds { not paths.is_within(path, fold.legacy) }
  claim if result is some(name) {
    any fold in @folds {
      paths.is_within(path, fold.legacy)
        and name.bytes == fold.home.bytes + path.bytes[fold.legacy.size..]
    }
  }

  fold = try fold_holding(@folds, path)
  paths.rebase(path, fold.legacy, fold.home)
}

// Returns where `path` is after the conversion.
pub fn Layout.home_of(self, path: Str) -> Text { @new_name(path) else path }

pub fn Layout.moves(self, path: Str) -> Bool { fold_holding(@folds, path) is not none }

// Whether `path` may be missing only because an interrupted run hadn't finished a merge.
pub fn Layout.is_half_merged(self, path: Str) -> Bool {
  claim if result { @is_resumed() }

  @is_resumed() and @folds.any(fold => {
    paths.is_within(path, fold.legacy)
      or paths.is_within(path, fold.home)
      or paths.is_within(fold.home, path)
  })
}

// Returns which of the folds moves `path`.
pub fn Layout.position_of(self, path: Str) -> Int {
  @folds.find_where(fold => paths.is_within(path, fold.legacy)) else panic("the path moves")
}

fn fold_holding(folds: [Fold], path: Str) -> read Fold? {
  folds.first_where(fold => paths.is_within(path, fold.legacy))
}

// A pair that can't be folded is left out, with a blocker.
pub fn of(
  staged: Tree,
  pairs: [Pair],
  edit found: Findings,
  interruption: Interruption? = none,
) -> Layout {
  claim identical(result.interruption, interruption)

  known = recalled(staged, pairs, interruption)
  var readings = read_pairs(staged, pairs, known, edit found)
  direct = readings.filter_map(reading => if reading.meaning is :fold(fold) { fold } else { none })
  var settled = follow_chains(edit readings, direct, edit found)

  // A skipped pair fitted when the first run began, and a fold that's done is out of the way.
  if interruption is not none { settled.retain(fold => staged.is_folder(fold.legacy)) }

  folds = without_overlaps(settled, edit found).filter(fold => staged.is_folder(fold.legacy))
  judge_folded_links(staged, readings, direct, known, edit found)
  Layout { folds, interruption, readings }
}

// Reads each pair by itself, unless its meaning is `known` from an interrupted run.
fn read_pairs(
  staged: Tree,
  pairs: [Pair],
  known: Map<Pair, Meaning>,
  edit found: Findings,
) -> List<Reading> {
  var readings = List<Reading>()
  for pair in pairs {
    meaning = known.get(pair) else meaning_of(staged, pair, edit found) else continue
    readings.push(Reading { pair, meaning })
    if meaning is :absent or (meaning is :fold(fold) and staged.at(fold.legacy) is none) {
      found.note(:absent(pair.legacy))
    }
  }

  readings
}

// Gives each reading its final home, and returns the folds that have one. The `direct` folds are
// what the pairs mean by themselves.
fn follow_chains(edit readings: [Reading], direct: [Fold], edit found: Findings) -> List<Fold> {
  var settled = List<Fold>()
  for edit reading in readings {
    if edit reading.meaning is :fold(fold) {
      fold.home = final_home(direct, fold.home) else {
        found.block(:into_itself(fold.legacy))
        continue
      }

      settled.push_unique(fold)
    }
  }

  settled
}

fn without_overlaps(folds: [Fold], edit found: Findings) -> List<Fold> {
  var apart = List<Fold>()
  for fold in folds {
    match overlapped(folds, fold) {
      some(folder) => found.block(:overlap(fold.legacy, folder))
      none => apart.push(fold)
    }
  }

  apart
}

// An old folder that's already a link has to lead to its new one.
fn judge_folded_links(
  staged: Tree,
  readings: [Reading],
  direct: [Fold],
  known: Map<Pair, Meaning>,
  edit found: Findings,
) {
  for Reading { pair, meaning } in readings {
    is_link =
      meaning is :folded or (meaning is :fold(fold) and staged.at(fold.legacy) is some(:link(_)))
    if not is_link { continue }
    if known.has(pair) or is_folded(staged, direct, pair) {
      found.note(:already_folded(pair.legacy))
    } else {
      found.block(:link_elsewhere(pair.legacy, pair.home))
    }
  }
}

// Midway through a conversion, a link on a pair's way may lead elsewhere or nowhere. So a command
// that has all the pairs of an interrupted run takes them to mean what they did when that began.
fn recalled(staged: Tree, pairs: [Pair], interruption: Interruption?) -> Map<Pair, Meaning> {
  earlier = interruption else return Map()
  named = Set.of(pairs)
  var known = Map<Pair, Meaning>()
  for intent in earlier.intents {
    if not intent.readings.all(reading => named.has(reading.pair)) { continue }
    for reading in intent.readings {
      if not known.has(reading.pair) and still_fits(staged, reading) {
        known[reading.pair] = reading.meaning
      }
    }
  }

  known
}

// Someone may have changed an old folder since, or the journal.
fn still_fits(staged: Tree, reading: Reading) -> Bool {
  :fold(fold) = reading.meaning else return not staged.is_folder(reading.pair.legacy)
  if not is_usable(fold.legacy) or not is_usable(fold.home) { return false }
  staged.at(fold.legacy) is none | some(:folder(_))
    or staged.resolve(fold.legacy).end == :folder(fold.home)
}

fn is_usable(path: Str) -> Bool {
  path.strip_prefix("/") is some(rest)
    and rest.split('/').all(name => name is not "" | "." | "..")
    and not paths.is_within(path, work_folder.path)
}

// Returns what a pair means by itself, or none if it's a blocker. If its old folder is a link, the
// caller has to see where that leads.
fn meaning_of(staged: Tree, pair: Pair, edit found: Findings) -> Meaning? {
  if is_reserved(staged, pair.legacy) or is_reserved(staged, pair.home) {
    found.blockers.push_unique(:work_folder_reserved)
    return none
  }

  if has_dead_link(staged, paths.parent(pair.legacy)) {
    found.block(:not_a_folder(paths.parent(pair.legacy)))
    return none
  }

  legacy = locate(staged, pair.legacy) else return :absent
  match (staged.at(legacy), destination(staged, legacy, pair.home)) {
    (some(:link(_)), _) => return :folded
    (some(:file(_)), _) => found.block(:not_a_folder(pair.legacy))
    (some(:folder(_)), none) => found.block(:not_a_folder(paths.parent(pair.home)))
    (none, none) => return :absent
    // Even if there's nothing to fold, what another pair sends here still has to go on.
    (_, some(home)) => return :fold(Fold { legacy, home })
  }

  none
}

// The scan leaves the work folder out of the tree, so any path into it stops there.
fn is_reserved(staged: Tree, path: Str) -> Bool {
  staged.resolve(path).end is :missing(stop, _) and stop == work_folder.path
}

// Whether one of the names in `path` is a link that leads nowhere. A conversion could bring that to
// life, and the path would then mean something else.
fn has_dead_link(staged: Tree, path: Str) -> Bool {
  var folder: Text = paths.root
  for name in paths.names(path) {
    end = staged.resolve(name, folder).end
    :folder(next) = end else return not end.exists() and staged.entry(folder, name) is not none
    folder = next
  }

  false
}

// Returns `path` with the links before its last name resolved. It needn't exist yet, but the result
// is none if something other than a folder is in the way.
fn locate(staged: Tree, path: Str) -> Text? {
  if path == paths.root { return path }
  parent = paths.parent(path)
  if staged.resolve(parent).end is :folder(real) { return paths.join(real, paths.name(path)) }

  missing = try locate(staged, parent)
  if staged.at(missing) is none { paths.join(missing, paths.name(path)) } else { none }
}

// A home that's a link to a folder means that folder, unless it points back at the legacy one. Then
// the two change places.
fn destination(staged: Tree, legacy: Str, home: Str) -> Text? {
  if staged.resolve(home).end is :folder(real) and real != legacy { return real }
  locate(staged, home)
}

// A home may be folded in its turn, as with sbin to usr/sbin, and usr/sbin to usr/bin. Returns none
// if that goes in a circle.
fn final_home(folds: [Fold], home: Str) -> Text? {
  var path: Text = home
  for _ in 0..=folds.size {
    fold = fold_holding(folds, path) else return path
    path = paths.rebase(path, fold.legacy, fold.home)
  }

  none
}

// Returns another of the named folders that holds this legacy folder.
fn overlapped(folds: [Fold], fold: Fold) -> Text? {
  for other in folds {
    if paths.is_within(fold.legacy, other.home) { return other.home }
    if other != fold and paths.is_within(fold.legacy, other.legacy) { return other.legacy }
  }

  none
}

fn is_folded(staged: Tree, folds: [Fold], pair: Pair) -> Bool {
  :folder(legacy) = staged.resolve(pair.legacy).end else return false
  if staged.resolve(pair.home).end == :folder(legacy) { return true }
  home = destination(staged, legacy, pair.home) else return false
  final_home(folds, legacy) == final_home(folds, home)
}
