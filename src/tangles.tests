// Random trees whose links are tangled together, and a plain model of what their paths reach.
import random
import ./paths
import ./sketch
import ./tree { Tree }

pub const pair_choices: List<Text> = [
  "bin usr/bin",
  "bin usr/bin, lib usr/lib",
  "lib usr/lib, bin usr/bin",
  "bin usr/bin, lib usr/bin",
  "bin usr/bin, lib usr/lib, usr/lib usr/bin",
  "bin usr/lib/a, lib usr/lib",
  "usr/bin bin",
]

const tops: List<Text> = ["/bin", "/lib", "/usr/bin", "/usr/lib", "/etc"]
const leaves: List<Text> = ["a", "b", "c"]

fn pick(edit rng: random.Rng, choices: [Text]) -> Text { choices[rng.below(choices.size)] }

pub fn random_tree(edit rng: random.Rng) -> Tree {
  var staged = sketch.tree_of("usr/"), known = List<Text>()
  for top in tops {
    if top.starts_with("/usr") and rng.chance(0.15) {
      if rng.chance(0.5) { staged.put(top, :link("../{paths.name(top)}")) }
    } else {
      staged.put(top, :folder(sketch.usual))
      known.push(top)
    }
  }

  for _ in 0..rng.between(2, 18) {
    folder = pick(edit rng, staged.folders.keys())
    path = paths.join(folder, pick(edit rng, leaves))
    if staged.at(path) is not none { continue }
    staged.put(path, match rng.below(8) {
      0 => :folder(sketch.usual)
      1 | 2 => :file(sketch.file_numbered(rng.between(1, 3)))
      else => :link(random_target(edit rng, folder, known))
    })

    known.push(path)
  }

  staged
}

// Mostly something that exists, and often something recent, so that chains form.
fn random_target(edit rng: random.Rng, folder: Str, known: [Text]) -> Text {
  var target = pick(edit rng, if rng.chance(0.6) { known.last_items(3) } else { known })
  if rng.chance(0.5) { target = paths.relative(folder, target) }
  while rng.chance(0.25) {
    target = "{target}/{pick(edit rng, ["..", "..", "a", "b", "c", "bin", "etc", "."])}"
  }

  target
}

// The model shares nothing with the program's resolver. As the kernel does, it splices each link's
// target into the names that are left. Returns the file's inode, if the path reaches a file.
pub fn reached_file(staged: Tree, path: Str) -> Int? {
  var left: List<Text> = path.split('/').map(name => "{name}").reversed()
  var here = List<Text>(), hops = 0
  while left.pop() is some(name) {
    if name == ".." { _ = here.pop() }
    if name is "" | "." | ".." { continue }
    match try staged.entry(here.map(part => "/{part}").join(""), name) {
      :folder(_) => here.push(name)
      :file(file) => return if left.is_empty() { file.inode } else { none }
      :link(target) => {
        hops += 1
        if hops > 40 { return none }
        if target.starts_with("/") { here.clear() }
        for part in target.split('/').list().reversed() { left.push(part) }
      }
    }
  }

  none
}

// Every path of up to `depth` names that reaches a file, with that file.
pub fn file_paths(staged: Tree, depth: Int = 4, start: Str = "") -> List<(Text, Int)> {
  var found = List<(Text, Int)>()
  for name in ["a", "b", "c", "bin", "lib", "usr", "etc"] {
    path = "{start}/{name}"
    if reached_file(staged, path) is some(inode) {
      found.push((path, inode))
    } else if depth > 1 and staged.resolve(path).end is :folder(_) {
      found.append(file_paths(staged, depth - 1, path))
    }
  }

  found
}
