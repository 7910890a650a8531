// A plain model of what a tree's paths reach, and of what should block its conversion. It only
// looks entries up, and shares nothing with the program's resolver, layout or contests.
import ./layout { Fold, Pair }
import ./tree { Tree }

pub type Reached = folder(path: Text) | file(inode: Int) | missing(destination: Text)

fn joined(names: [Text]) -> Text { names.map(name => "/{name}").join("") }

// As the kernel does, this splices each link's target into the names that are left. If it's
// lenient, a file may have a final slash, and a path may take more links than Linux allows.
pub fn reached(staged: Tree, path: Str, is_lenient: Bool = false) -> Reached? {
  var left: List<Text> = path.split('/').map(name => "{name}").reversed()
  var here = List<Text>(), hops = 0
  while left.pop() is some(name) {
    if name == ".." { _ = here.pop() }
    if name is "" | "." | ".." { continue }
    entry = staged.entry(joined(here), name) else {
      rest = left.reversed().filter(part => part is not "" | ".")
      return Reached.missing(joined(here + [name] + rest))
    }

    match entry {
      :folder(_) => here.push(name)
      :file(file) => {
        is_last = left.all(part => is_lenient and part is "" | ".")
        return if is_last { Reached.file(file.inode) } else { none }
      }
      :link(target) => {
        hops += 1
        if hops > (if is_lenient { 400 } else { 40 }) { return none }
        if target.starts_with("/") { here.clear() }
        for part in target.split('/').list().reversed() { left.push(part) }
      }
    }
  }

  Reached.folder(joined(here))
}

// Of all that's missing, only what the running system provides is worth leading to.
pub fn meaning(staged: Tree, path: Str) -> Reached? {
  end = try reached(staged, path)
  :missing(destination) = end else return end
  if ["/dev", "/proc", "/run", "/sys"].any(top => is_inside(destination, top)) { end } else { none }
}

// Every path of up to `depth` names that leads to a file or a run-time destination, and which one.
pub fn paths_to_keep(staged: Tree, depth: Int = 4, start: Str = "") -> List<(Text, Reached)> {
  var found = List<(Text, Reached)>()
  for name in ["a", "b", "c", "bin", "lib", "usr", "etc", "run"] {
    path = "{start}/{name}"
    end = meaning(staged, path) else continue
    match end {
      :file(_) | :missing(_) => found.push((path, end))
      :folder(_) => if depth > 1 { found.append(paths_to_keep(staged, depth - 1, path)) }
    }
  }

  found
}

fn is_inside(path: Str, folder: Str) -> Bool { "{path}/".starts_with("{folder}/") }

// Returns where `path` ends up, or none if it would never stop moving.
pub fn final_name(moves: [Fold], path: Str) -> Text? {
  var name: Text = path
  for _ in 0..10 {
    move = moves.first_where(move => is_inside(name, move.legacy)) else return name
    name = "{move.home}{name[move.legacy.size..]}"
  }

  none
}

// Returns the real folders that a random tangle's pairs mean, or none if they break a rule under
// "Pairs" in NOTES.md.
pub fn moves_of(staged: Tree, pairs: [Pair]) -> List<Fold>? {
  var moves = List<Fold>(), linked = List<Pair>()
  for pair in pairs {
    if staged.at(pair.legacy) is some(:link(_)) {
      linked.push(pair)
    } else {
      moves.push(Fold { legacy: pair.legacy, home: real_home(staged, pair) })
    }
  }

  for move in moves {
    home = try final_name(moves, move.home)
    if moves.any(other => is_inside(other.legacy, home)) { return none }
  }

  for pair in linked {
    some(:folder(target)) = reached(staged, pair.legacy) else return none
    if final_name(moves, target) != final_name(moves, real_home(staged, pair)) { return none }
  }

  moves
}

fn real_home(staged: Tree, pair: Pair) -> Text {
  if reached(staged, pair.home) is some(:folder(real)) and real != pair.legacy { return real }
  (parent, some(name)) = pair.home.cut_last('/') else panic("a path begins with a slash")
  if reached(staged, parent) is some(:folder(real)) { "{real}/{name}" } else { pair.home }
}

// A new folder may be missing, if a later pair has sent its entries on.
pub fn is_folded_or_missing(staged: Tree, pair: Pair) -> Bool {
  (parent, some(name)) = pair.legacy.cut_last('/') else panic("a path begins with a slash")
  some(:folder(real)) = reached(staged, parent) else return true
  entry = staged.entry(real, name) else return true
  (legacy, home) = (reached(staged, pair.legacy), reached(staged, pair.home))
  entry is :link(_)
    and legacy is some(:folder(_))
    and (home is none | some(:missing(_)) or home == legacy)
}

// A tree in memory never has the work folder, so a path stops there.
pub fn names_work_folder(staged: Tree, pair: Pair) -> Bool {
  [pair.legacy, pair.home].any(path => {
    reached(staged, path) is some(:missing(stop)) and is_inside(stop, "/.foldroot-work")
  })
}

// Whether a new folder would be below `name`, which a file or a link wants for itself.
pub fn is_in_the_way(staged: Tree, moves: [Fold], name: Str) -> Bool {
  moves.any(move => final_name(moves, move.home) is some(home) and home.starts_with("{name}/"))
    and staged.folders.any((folder, entries) => entries.any((last, entry) => {
      entry is not :folder(_) and final_name(moves, "{folder}/{last}") == name
    }))
}

// Returns every two entries that would end up with one name, but lead to different things.
pub fn clashes(staged: Tree, moves: [Fold]) -> List<(Text, Text)> {
  var live = List<(Text, Reached)>(), found = List<(Text, Text)>()
  for folder, entries in staged.folders {
    for name, _ in entries {
      path = "{folder}/{name}"
      live.push(
        (
          path,
          match meaning(staged, path) else continue {
            :file(inode) => :file(inode)
            :missing(destination) => :missing(destination)
            :folder(real) => :folder(final_name(moves, real) else panic("the moves make sense"))
          },
        )
      )
    }
  }

  for (a, a_end) in live {
    for (b, b_end) in live {
      if a_end != b_end and final_name(moves, a) == final_name(moves, b) { found.push((a, b)) }
    }
  }

  found
}

// Whether --prune removes the link at `path`, which is called `name` in the tree that's converted
// without it.
pub fn is_pruned(before: Tree, path: Str, converted: Tree, name: Str, pairs: [Pair]) -> Bool {
  pairs.any(pair => reached(converted, pair.home) is some(:folder(home)) and is_inside(name, home))
    and meaning(converted, name) is none
    and meaning(before, path) is none
}

// A recorded path that fails, and the real path of the entry that it names.
pub data Failure { path: Text, entry: Text, reason: Text }

// Every path of up to `depth` names that fails, apart from those below a folder that does. `start`
// gets to the real folder `was` in one tree, and to `now` in the other. As in a conversion, a path
// through links to folders is held to Linux's limit on links only one name at a time.
pub fn failures(
  recorded: Tree,
  staged: Tree,
  depth: Int,
  start: Str = "",
  was: Str = "",
  now: Str = "",
) -> List<Failure> {
  var found = List<Failure>()
  for name, _ in recorded.folders.get(was) else panic("it's a folder") {
    (path, entry) = ("{start}/{name}", "{was}/{name}")
    at: Text = if path == entry { path } else { "{now}/{name}" }
    if reason_for(recorded, entry, staged, at) is some(reason) {
      found.push(Failure { path, entry, reason })
    } else if depth > 1
        and reached(recorded, entry) is some(:folder(next_was))
        and reached(staged, at) is some(:folder(next_now)) {
      found.append(failures(recorded, staged, depth - 1, path, next_was, next_now))
    }
  }

  found
}

// Returns the first of the folders above an entry that fails, or else the entry if that does.
pub fn first_to_fail(recorded: Tree, staged: Tree, entry: Str) -> Text? {
  var path = ""
  for name in entry[1..].split('/') {
    path.add("/{name}")
    if reason_for(recorded, path, staged, path) is not none { return path }
  }

  none
}

// Whether a run-time link's destination now loops or goes through a file. The model can't tell one
// such dead end from another.
pub fn has_dead_destination(recorded: Tree, staged: Tree, path: Str) -> Bool {
  meaning(recorded, path) is some(:missing(destination))
    and reached(staged, destination, is_lenient: true) is none
}

// A file's inode stands for its bytes.
fn reason_for(recorded: Tree, entry: Str, staged: Tree, path: Str) -> Text? {
  match (try meaning(recorded, entry), reached(staged, path)) {
    (:missing(destination), _) => {
      apart = renumbered(staged)
      is_kept =
        reached(apart, path, is_lenient: true) == reached(apart, destination, is_lenient: true)
      if is_kept { none } else { "no longer leads where it would at run time" }
    }
    (_, none | some(:missing(_))) => "no longer reaches anything"
    (:folder(_), some(:folder(_))) => none
    (:file(was), some(:file(now))) if was != now => "reaches different bytes"
    (:file(_), some(:file(_))) => {
      is_replaced = is_link(staged, path) and not is_link(recorded, entry)
      if is_replaced { "is a link instead of a real file" } else { none }
    }
    else => "reaches something different"
  }
}

// Gives each file an inode of its own, since a run-time link has to lead to the very place.
fn renumbered(staged: Tree) -> Tree {
  var apart = copy staged
  for inode, (path, file) in staged.files() { apart.put(path, :file(tree.File { ..file, inode })) }
  apart
}

fn is_link(staged: Tree, path: Str) -> Bool {
  (parent, some(name)) = path.cut_last('/') else panic("a path begins with a slash")
  reached(staged, parent) is some(:folder(real)) and staged.entry(real, name) is some(:link(_))
}
