// Random trees whose links are tangled together.
import random
import ./paths
import ./sketch
import ./tree { Tree }

pub const pair_choices: List<Text> = [
  "bin usr/bin",
  "bin usr/bin, lib usr/lib",
  "lib usr/lib, bin usr/bin",
  "bin usr/bin, lib usr/bin",
  "bin usr/bin, lib usr/lib, usr/lib usr/bin",
  "bin usr/lib/a, lib usr/lib",
  "usr/bin bin",
]

const tops: List<Text> = ["/bin", "/lib", "/usr/bin", "/usr/lib", "/etc"]
const leaves: List<Text> = ["a", "b", "c"]

fn pick(edit rng: random.Rng, choices: [Text]) -> Text { choices[rng.below(choices.size)] }

// Up to three pairs of any names at all, most of which make no sense together.
pub fn random_pairs(edit rng: random.Rng) -> Text {
  var pairs = List<Text>()
  for _ in 0..rng.between(1, 3) {
    pairs.push("{random_name(edit rng)} {random_name(edit rng)}")
  }

  pairs.join(", ")
}

fn random_name(edit rng: random.Rng) -> Text {
  var name = pick(edit rng, if rng.chance(0.6) { tops } else { ["/a", "/b"] })
  while rng.chance(0.2) { name.add("/{pick(edit rng, leaves)}") }
  paths.below_root(name)
}

// One of the usual commands, with up to two more pairs. Its folders are often named through links.
pub fn random_linked_pairs(edit rng: random.Rng, staged: Tree) -> Text {
  var pairs: List<Text> = pick(edit rng, pair_choices).split_text(", ").map(pair => "{pair}")
  for _ in 0..rng.between(0, 2) {
    pairs.push("{random_name(edit rng)} {random_name(edit rng)}")
  }

  rng.shuffle(edit pairs)
  pairs
    .map(pair => pair.words().map(name => by_way_of_link(edit rng, staged, name)).join(" "))
    .join(", ")
}

// Returns the name as it is, or one that goes through a link, and often leads to the same folder.
fn by_way_of_link(edit rng: random.Rng, staged: Tree, name: Str) -> Text {
  var links = staged.entry_paths().filter(path => staged.at(path) is some(:link(_)))
  links += links.flat_map(link => leaves.map(leaf => "{link}/{leaf}"))
  same = links.filter(link => staged.resolve(link).end == staged.resolve(name).end)
  if not same.is_empty() and rng.chance(0.5) { return paths.below_root(pick(edit rng, same)) }
  if not links.is_empty() and rng.chance(0.2) { return paths.below_root(pick(edit rng, links)) }
  name
}

// A small tangle whose links are mostly rivals, and lead to each other or to the folders that
// merge.
pub fn random_linked_tree(edit rng: random.Rng) -> Tree {
  var staged = sketch.tree_of("bin/, etc/, lib/, usr/bin/, usr/lib/")
  for top in ["/usr/bin", "/usr/lib"] {
    if rng.chance(0.25) { staged.put(top, :link("../{paths.name(top)}")) }
  }

  favorites = [pick(edit rng, tops), pick(edit rng, tops)]
  for folder in tops + [paths.root] {
    for leaf, chance in Map.of_pairs([("a", 0.7), ("b", 0.2)]) {
      if not staged.is_folder(folder) or not rng.chance(chance) { continue }
      target = match rng.below(8) {
        0 | 1 => pick(edit rng, favorites)
        2 => pick(edit rng, tops)
        3 => "{pick(edit rng, tops)}/{pick(edit rng, ["b", "c", "a/b", ".."])}"
        else => "{pick(edit rng, tops)}/a"
      }

      staged.put(paths.join(folder, leaf), match rng.below(16) {
        0 => :folder(sketch.usual_folder)
        1 => :file(sketch.file_numbered(1))
        2 => :link(pick(edit rng, run_time_targets))
        else => :link(if rng.chance(0.5) { target } else { paths.relative(folder, target) })
      })
    }
  }

  staged
}

pub fn random_tree(edit rng: random.Rng) -> Tree {
  var staged = sketch.tree_of("usr/"), known = List<Text>()
  for top in tops {
    if top.starts_with("/usr") and rng.chance(0.15) {
      if rng.chance(0.5) { staged.put(top, :link("../{paths.name(top)}")) }
    } else {
      staged.put(top, :folder(sketch.usual_folder))
      known.push(top)
    }
  }

  for _ in 0..rng.between(2, 18) {
    folder = pick(edit rng, staged.folders.keys())
    path = paths.join(folder, pick(edit rng, leaves))
    if staged.at(path) is not none { continue }
    staged.put(path, match rng.below(8) {
      0 => :folder(sketch.usual_folder)
      1 | 2 => :file(sketch.file_numbered(rng.between(1, 3)))
      else => :link(random_target(edit rng, folder, known))
    })

    known.push(path)
  }

  staged
}

const run_time_targets: List<Text> = [
  "/dev/null", "/dev//./null", "/dev/zero", "/proc/1/../2", "/run", "/run/a", "/run/a/b", "/run/b",
  "/sys", "/system",
]

// A tangle in which most files have become links to things that aren't there before the system
// runs.
pub fn random_run_time_tree(edit rng: random.Rng) -> Tree {
  var staged = random_tree(edit rng)
  for top in ["/dev", "/run"] {
    if rng.chance(0.5) { staged.put(top, :folder(sketch.usual_folder)) }
  }

  favorite = pick(edit rng, run_time_targets)  // So that rivals often agree.
  for path in staged.entry_paths() {
    if staged.at(path) is not some(:file(_)) or rng.chance(0.2) { continue }
    target = if rng.chance(0.6) { favorite } else { pick(edit rng, run_time_targets) }
    start = pick(edit rng, ["", "/bin/..", paths.relative(paths.parent(path), paths.root)])
    staged.put(path, :link("{start}{target}"))
  }

  staged
}

// Removes or replaces up to three entries.
pub fn damaged(edit rng: random.Rng, take staged: Tree) -> Tree {
  known = staged.entry_paths()
  for _ in 0..rng.between(0, 3) {
    path = pick(edit rng, known)
    if not staged.is_folder(paths.parent(path)) { continue }
    match rng.below(5) {
      0 => staged.remove(path)
      1 => staged.put(path, :folder(sketch.usual_folder))
      2 => staged.put(path, :file(sketch.file_numbered(rng.between(1, 3))))
      else => staged.put(path, :link(random_target(edit rng, paths.parent(path), known)))
    }
  }

  staged
}

// Mostly something that exists, and often something recent, so that chains form.
fn random_target(edit rng: random.Rng, folder: Str, known: [Text]) -> Text {
  var target = pick(edit rng, if rng.chance(0.6) { known.last_items(3) } else { known })
  if rng.chance(0.5) { target = paths.relative(folder, target) }
  while rng.chance(0.25) {
    target = "{target}/{pick(edit rng, ["..", "..", "a", "b", "c", "bin", "etc", "."])}"
  }

  target
}
