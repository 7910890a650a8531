// A picture of the staged tree in memory, and how a path is resolved in it.
import system
import ./paths

// Linux gives up on a path after following this many links.
pub const max_hops = 40

pub data Access { mode: Int, user: Int, group: Int }

pub const set_group_id = 0o2000

// Anything but a folder or a link. Two are equal if they are one inode, unchanged, by any name.
pub data File {
  device: Int,
  inode: Int,
  is_regular: Bool,
  size: Int,
  modified: system.FileTime,
  access: Access,
}

// `acl` has the entries of its ACL, if it has one, apart from the owner's, which repeats the mode.
pub data Folder { access: Access, acl: List<u8> = [] }

pub type Entry = folder(Folder) | file(File) | link(target: Text)

// Each real folder's path, and the entries in it by name.
pub type Tree { pub readonly folders: Map<Text, Map<Text, Entry>> }

pub fn Tree.new() -> Tree { Tree { folders: Map.of_pairs([("", Map<Text, Entry>())]) } }

pub fn Tree.entry(self, folder: Str, name: Str) -> read Entry? {
  (try @folders.get(folder)).get(name)
}

// Returns the entry at a path, without following any link.
pub fn Tree.at(self, path: Str) -> read Entry? {
  (folder, name) = path.cut_last('/')
  @entry(folder, try name)
}

pub fn Tree.entry_paths(self) -> List<Text> {
  claim every path: Text {
    if @at(path) is not none { result.has(path) }
  }

  var found = List<Text>()
  for folder, entries in @folders {
    invariant every done, inside in @folders {
      _rest.has(done) or every name, _ in inside { found.has("{done}/{name}") }
    }

    found.append(entries.keys().map(name => paths.join(folder, name)))
  }

  found
}

// Returns each file with its path, once for each of its names.
pub fn Tree.files(self) -> List<(Text, File)> {
  var found = List<(Text, File)>()
  @each_below(paths.root, (path, entry) => if entry is :file(file) { found.push((path, file)) })
  found
}

pub fn Tree.names_at_top(self) -> List<Text> {
  (@folders.get(paths.root) else panic("the root is never removed")).keys()
}

pub fn Tree.is_folder(self, path: Str) -> Bool { @folders.has(path) }

pub fn Tree.size(self) -> Int { @folders.map((_, entries) => entries.size).sum() }

// Puts an entry in an existing folder, in place of whatever had its name.
pub fn Tree.put(edit self, path: Str, take entry: Entry) {
  @remove(path)
  if entry is :folder(_) { @folders[path] = Map() }
  edit siblings = @folders.get(paths.parent(path)) else panic("a folder comes before its entries")
  siblings[paths.name(path)] = entry
}

// Removes an entry and all that is below it.
pub fn Tree.remove(edit self, path: Str) {
  if edit @folders.get(paths.parent(path)) is some(siblings) {
    _ = siblings.swap_remove(paths.name(path))
  }

  inside = @folders.swap_remove(path) else return
  for name, _ in inside { @remove(paths.join(path, name)) }
}

// Calls `visit` with the path of each entry. A folder comes before what is in it.
pub fn Tree.each_below(self, folder: Str, visit: fn(Str, Entry)) {
  inside = @folders.get(folder) else return
  for name, entry in inside {
    path = paths.join(folder, name)
    visit(path, entry)
    if entry is :folder(_) { @each_below(path, visit) }
  }
}

// Where a path ends up. The paths in here have no links in them.
pub type End =
  | folder(path: Text)
  | file(path: Text, File)
  | missing(path: Text, destination: Text)  // That's `path` plus whatever was still to follow.
  | not_folder(file: Text)
  | too_many_links
  | loop_at(link: Text)  // The first link that was needed to resolve itself.

pub fn End.exists(self) -> Bool { self is :folder(_) | :file(_, _) }

pub fn End.is_run_time(self) -> Bool { self is :missing(path, _) and paths.is_run_time(path) }

// Whether it leads nowhere, even once the system is running.
pub fn End.is_dead(self) -> Bool { not @exists() and not @is_run_time() }

// `hops` counts the links that were followed, even if they led nowhere.
pub data Resolution { end: End, hops: Int }

// Resolves `path` from `folder` as Linux would if the staged tree were the root.
pub fn Tree.resolve(self, path: Str, folder: Str = paths.root) -> Resolution {
  var trail = Trail {}
  end = @walk(folder, path, edit trail)
  Resolution { end, hops: trail.hops }
}

pub fn Tree.points_at_itself(self, link: Str) -> Bool {
  @resolve(link).end is :loop_at(again) and again == link
}

// Returns the first of the `wanted` paths that's looked up in resolving `path`, even if it's
// missing.
pub fn Tree.first_on_way(
  self,
  path: Str,
  wanted: Set<Text>,
  folder: Str = paths.root,
  hops: Int = 0,
) -> Text? {
  var here: Text = if path.starts_with("/") { paths.root } else { folder }
  for name in path.split('/') {
    if wanted.has(paths.join(here, name)) { return paths.join(here, name) }
    if @entry(here, name) is some(:link(target)) and hops < max_hops {
      if @first_on_way(target, wanted, here, hops + 1) is some(found) { return found }
    }

    :folder(next) = @resolve(name, here).end else break
    here = next
  }

  none
}

// `open_links` are those whose targets are still being resolved.
type Trail { hops: Int = 0, open_links: List<Text> = [] }

fn Tree.walk(self, folder: Str, path: Str, edit trail: Trail) -> End {
  var end = End.folder(if path.starts_with("/") { paths.root } else { folder })
  for name in path.split('/') {
    match edit end {
      :folder(here) => end = @step(here, name, edit trail)
      :missing(_, destination) => if name is not "" | "." { destination.add("/{name}") }
      :file(file, _) => return :not_folder(file)  // Even a final slash asks for a folder.
      :not_folder(_) | :too_many_links | :loop_at(_) => return end
    }
  }

  end
}

fn Tree.step(self, folder: Str, name: Str, edit trail: Trail) -> End {
  if name is "" | "." { return :folder(folder) }
  if name == ".." { return :folder(paths.parent(folder)) }

  path = paths.join(folder, name)
  match @entry(folder, name) else return :missing(path, path) {
    :folder(_) => :folder(path)
    :file(file) => :file(path, file)
    :link(target) => {
      if trail.open_links.has(path) { return :loop_at(path) }
      if trail.hops == max_hops { return :too_many_links }
      trail.hops += 1
      trail.open_links.push(path)
      end = @walk(folder, target, edit trail)
      _ = trail.open_links.pop()
      end
    }
  }
}
