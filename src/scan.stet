// Reads the staged tree from the disk. Every call goes through the open root and follows no link,
// so nothing outside the tree is ever looked at.
import file_details
import io
import sha256 { Sha256 }
import system
import unix { FileInfo, Metadata }
import ./findings { Blocker }
import ./fingerprints { Digest, Fingerprints, Hash }
import ./paths
import ./read_only
import ./tree { Access, File, Folder, Tree }
import ./work_folder

// The tree is whole only if there are no blockers. It has the real modes of the `opened` folders,
// which a conversion has made writable for now. If it `has_leftovers`, it passed over a run's work
// folder, which `leftovers.inspect` reads.
pub data Scan {
  tree: Tree,
  blockers: List<Blocker> = [],
  opened: Set<Text> = Set(),
  has_leftovers: Bool = false,
}

// The whole tree is read, since a link anywhere in it may lead through a legacy folder.
pub fn whole_tree(root: io.Folder) -> Scan {
  var scan = Scan { tree: Tree.new() }
  scan.read_work_folder(root)
  scan.add_all(root, paths.root)
  scan
}

// Reads what the work folder holds, as a tree of its own.
pub fn held_for_work(root: io.Folder) -> Scan {
  var scan = Scan { tree: Tree.new() }
  scan.add_all(root.subfolder(work_folder.name), work_folder.path)
  scan
}

fn Scan.add_all(edit self, top: io.Folder, top_path: Str) {
  var waiting = List<Text>()
  top_mount = mount_of(top)
  @add_entries(top, paths.root, edit waiting)
  while waiting.pop() is some(path) {
    folder = top.subfolder(paths.below_root(path))

    // Entries can't be moved between mounts, and a bind mount can make one folder look like two.
    if mount_of(folder) == top_mount {
      @add_entries(folder, path, edit waiting)
    } else {
      @blockers.push(:mount("{top_path}{path}"))
    }
  }
}

fn Scan.add_entries(edit self, folder: io.Folder, folder_path: Str, edit subfolders: List<Text>) {
  for name in folder.list_names() {
    path = paths.join(folder_path, name)
    if path == work_folder.path { continue }

    details = file_details.metadata_in(folder, name) else fail folder.error(name, :changed)
    if details.kind is :folder { subfolders.push(path) }
    @tree.put(path, match details.kind {
      :folder => {
        found = Folder { access: access_of(details), acl: acl_of(folder.subfolder(name)) }
        :folder(if @opened.has(path) { read_only.closed(found) } else { found })
      }
      :link => :link(system.decode_file_name(file_details.link_target_in(folder, name)))
      else => :file(file_of(details))
    })
  }
}

fn Scan.read_work_folder(edit self, root: io.Folder) {
  details = file_details.metadata_in(root, work_folder.name) else return
  if is_left_by_a_run(root, details) {
    @has_leftovers = true
    @opened = read_only.listed(root)
  } else {
    @blockers.push(:work_folder_taken)
  }
}

// The next conversion removes the work folder, so it mustn't be something of the user's.
fn is_left_by_a_run(root: io.Folder, details: Metadata) -> Bool {
  if details.kind is not :folder { return false }
  folder = root.subfolder(work_folder.name)
  mount_of(folder) == mount_of(root)
    and folder.list_names().all(name => work_folder.may_be_cleared(name))
}

// An old kernel doesn't number its mounts, which leaves only the device to go by.
fn mount_of(folder: io.Folder) -> (Int, Int?) {
  mount: Int? = match FileInfo.id_of(folder.handle) {
    :ok(identity) => identity.mount
    :unsupported => none
    :failed(reason) => fail folder.error("", reason)
  }

  (file_details.metadata_of(folder).device, mount)
}

fn access_of(details: Metadata) -> Access {
  Access { mode: details.mode, user: details.user, group: details.group }
}

// Linux stores a version in 4 bytes, and then 8 for each entry. The owner's comes first.
const acl_owner_end = 12

// The owner's entry is left out, since opening a read-only folder changes it.
fn acl_of(folder: io.Folder) -> List<u8> {
  match FileInfo.get_attribute(folder.handle, "system.posix_acl_access") {
    :ok(stored) => stored.slice(acl_owner_end, stored.size) else fail folder.error("", :invalid)
    :failed(:missing | :unsupported) => []
    :failed(reason) => fail folder.error("", reason)
  }
}

pub fn file_of(details: Metadata) -> File {
  File {
    device: details.device,
    inode: details.inode,
    is_regular: details.kind is :file,
    size: details.size,
    modified: details.modified,
    access: access_of(details),
  }
}

pub fn fingerprints(root: io.Folder, files: [(Text, File)]) -> Fingerprints {
  var prints = Fingerprints {}
  for (path, file) in files {
    if not prints.digests.has(file) { prints.digests[file] = digest_of(root, path, file) }
  }

  prints
}

fn digest_of(root: io.Folder, path: Str, expected: File) -> Digest {
  // Opening a device or a pipe could set it going, or wait forever.
  claim if not expected.is_regular { io.Folder.open never called }

  at = paths.below_root(path)
  if not expected.is_regular {
    details = file_details.metadata_in(root, at) else fail root.error(at, :changed)
    if file_of(details) != expected { fail root.error(at, :changed) }
    return :special(details.kind, details.major, details.minor)
  }

  file = root.open(at)
  var contents = Sha256.new()
  file.read_with(chunk => contents.add(chunk))
  if file_of(file_details.metadata_of(file)) != expected { fail file.error(:changed) }
  :regular(contents.digest(), hash_of(attributes_of(file)))
}

// Each part is hashed by itself, so that none can run into the next.
fn hash_of(attributes: [(Text, List<u8>)]) -> Hash? {
  if attributes.is_empty() { return none }
  var whole = Sha256.new()
  for (name, value) in attributes {
    whole.add(sha256.sha256(system.raw_name_bytes(name)))
    whole.add(sha256.sha256(value))
  }

  whole.digest()
}

// Returns the extended attributes, sorted by name. They hold ACLs, capabilities and labels.
pub fn attributes_of(file: io.File) -> List<(Text, List<u8>)> {
  names = file_details.attributes(file) catch io.Error { reason: :unsupported, .. } { [] }
  var attributes = List<(Text, List<u8>)>()
  for raw in names.sorted() {
    name = raw.utf8() else fail file.error(:not_utf8)
    match FileInfo.get_attribute(file.handle, name) {
      :ok(value) => attributes.push((name, value))
      :failed(reason) => fail file.error(reason)
    }
  }

  attributes
}
