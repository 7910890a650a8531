// Tests describe a tree by a sketch, with commas between its entries:
//
//     bin/ls = text, bin/sh -> dash, usr/bin/
//
// That's a file and its contents, a link and its target, and a folder. Parents are implied.
import system
import ./layout { Fold, Pair }
import ./paths
import ./tree { Access, File, Folder, Tree }

pub type Shape = folder | file(contents: Text) | link(target: Text)

pub fn parse(sketch: Str) -> List<(Text, Shape)> {
  var shapes = List<(Text, Shape)>()
  for item in sketch.split(',') {
    match item.words().list() {
      [] => {}
      [path] => shapes.push(("/{path.trim_suffix("/")}", :folder))
      [path, "=", contents] => shapes.push(("/{path}", :file(contents)))
      [path, "->", target] => shapes.push(("/{path}", :link(target)))
      else => panic("a bad sketch: {item}")
    }
  }

  shapes
}

pub const usual = Access { mode: 0o755, user: 0, group: 0 }
pub const usual_folder = Folder { access: usual }

pub fn file_numbered(inode: Int) -> File {
  File {
    device: 0,
    inode,
    is_regular: true,
    size: 1,
    modified: system.FileTime.from_seconds(0),
    access: usual,
  }
}

// In memory a file has no bytes, so its contents are a number, which is used as its inode.
pub fn tree_of(sketch: Str) -> Tree {
  var built = Tree.new()
  for (path, shape) in parse(sketch) {
    add_folders(edit built, paths.parent(path))
    match shape {
      :folder => add_folders(edit built, path)
      :file(contents) =>
        built.put(path, :file(file_numbered(contents.to_int() else panic("{contents}"))))
      :link(target) => built.put(path, :link(target))
    }
  }

  built
}

fn add_folders(edit built: Tree, path: Str) {
  if built.is_folder(path) { return }
  add_folders(edit built, paths.parent(path))
  built.put(path, :folder(usual_folder))
}

// The sketch of a tree, sorted by path. Only a folder that's empty is listed.
pub fn of(drawn: Tree) -> Text {
  var items = List<Text>()
  drawn.each_below(paths.root, (path, entry) => match entry {
    :folder(_) => if drawn.folders.get(path)?.size == 0 { items.push("{path[1..]}/") }
    :file(file) => items.push("{path[1..]} = {file.inode}")
    :link(target) => items.push("{path[1..]} -> {target}")
  })

  items.sorted().join(", ")
}

// Links called `{prefix}1` to `{prefix}{count}`. Each leads to the one before, and the first to
// `target`.
pub fn chain(prefix: Str, count: Int, target: Str) -> Text {
  var items: List<Text> = ["{prefix}1 -> {target}"]
  for n in 2..=count { items.push("{prefix}{n} -> /{prefix}{n - 1}") }
  items.join(", ")
}

// Reads pairs such as "bin usr/bin, lib usr/lib".
pub fn pairs_of(text: Str) -> List<Pair> {
  text.split(',').map(pair => {
    (legacy, home) = pair.trim().cut(' ')
    Pair { legacy: "/{legacy}", home: "/{home else panic("a bad pair: {pair}")}" }
  })
}

// Reads folds, which are written as pairs are.
pub fn folds_of(text: Str) -> List<Fold> {
  pairs_of(text).map(pair => Fold { legacy: pair.legacy, home: pair.home })
}
