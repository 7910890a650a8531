// Makes, fills and removes the work folder. What a step takes out stays in its slot there, so
// nothing is destroyed until the folder is removed.
import file_details
import io
import system
import unix { FileControl }
import ./paths { below_root }
import ./scan
import ./steps { Item, Step }
import ./tree { Access, set_group_id }
import ./work_folder

const default_acl: Str = "system.posix_acl_default"

pub fn create(root: io.Folder) {
  root.make_folders(work_folder.name, mode: 0o700)

  // It may have been there already, and a default ACL from the root limits that mode.
  made = as_file(root, work_folder.name)
  file_details.set_metadata(made, mode: 0o700)

  // That ACL would pass to each folder that's built here. Setting an empty one removes it.
  if scan.attributes_of(made).any(((name, _)) => name == default_acl) {
    if FileControl.set_attribute(made.handle, default_acl, "") is :failed(reason) {
      fail made.error(reason)
    }
  }
}

fn as_file(root: io.Folder, path: Str) -> io.File {
  io.File.of(root.subfolder(path).into_handle(), root.name_of(path))
}

// Leaves a notice that blocks later runs, so that they can't remove the work folder.
pub fn keep(root: io.Folder) {
  root.save(
    work_folder.on_disk(work_folder.keep_notice),
    "Save what you need from this folder, and then remove it.\n",
  )
}

pub fn remove(root: io.Folder) {
  // An earlier run may have removed it, and been stopped before that was synced.
  if not root.exists(work_folder.name) { return root.sync() }

  make_writable(root)
  root.remove_tree(work_folder.name)
}

pub fn remove_slots(root: io.Folder) {
  make_writable(root)
  for name in root.list_names(work_folder.name) {
    if work_folder.slot_number(name) is not none {
      root.remove_tree("{work_folder.name}/{name}", durable: false)
    }
  }

  root.sync(work_folder.name)
}

// Only root can empty a read-only folder as it is.
fn make_writable(root: io.Folder) {
  _ = root.walk(work_folder.name, enter: below => {
    file_details.set_metadata(root, "{work_folder.name}/{below}", mode: 0o700)
    true
  })
}

// Builds a step's items in its slot, and returns the folders that it made, which need a sync.
pub fn prepare(root: io.Folder, step: Step, slot: Str) -> List<Text> {
  for item in step.items {
    at = paths.rebase(item.path, step.path, slot)
    match item.entry {
      :folder(_) => make_folder(root, at)
      :file(_) => file_details.make_hard_link_in(root, origin_of(item), at)
      :link(target) => make_link(root, at, target, origin_of(item))
    }
  }

  // A folder is finished after what's in it, since it may be read-only, and filling it sets its
  // time.
  var folders = List<Text>()
  for item in reverse step.items {
    :folder(made) = item.entry else continue
    at = paths.rebase(item.path, step.path, slot)
    if item.origin is some(origin) { copy_attributes_and_times(root, below_root(origin), at) }
    set_access(root, at, made.access)
    folders.push(at)
  }

  folders
}

fn origin_of(item: Item) -> Str {
  below_root(item.origin else panic("only a folder is made anew"))
}

// Given the whole path, `make_folders` would try to make every level, which is slow in a deep tree.
fn make_folder(root: io.Folder, at: Str) {
  root.with_parent(at, (parent, name) => parent.make_folders(name, mode: 0o700, durable: false))
}

fn make_link(root: io.Folder, at: Str, target: Str, origin: Str) {
  bytes = system.raw_name_bytes(target)
  details = file_details.metadata_in(root, origin) else fail root.error(origin, :changed)

  // A link that says the same as before is moved as a file is, and keeps all that it has.
  if details.kind is :link and file_details.link_target_in(root, origin) == bytes {
    return file_details.make_hard_link_in(root, origin, at)
  }

  // The target is meant for the staged system, so it may be absolute. We never follow it.
  root.with_parent(at, (parent, name) => {
    made = FileControl.any_link_in(bytes, parent.handle, system.raw_name_bytes(name))
    if made is :failed(reason) { fail reason }
  })

  file_details.set_metadata(
    root,
    at,
    modified: details.modified,
    accessed: details.accessed,
    user: details.user,
    group: details.group,
  )
}

fn copy_attributes_and_times(root: io.Folder, from: Str, to: Str) {
  original = as_file(root, from)
  made = root.subfolder(to)

  // An ACL goes last, since it sets the mode too, and a read-only folder takes no more attributes.
  attributes = scan.attributes_of(original).sorted_by(((name, _)) => name.starts_with("system."))
  for (name, value) in attributes {
    if FileControl.set_attribute(made.handle, name, value) is :failed(reason) {
      fail root.error(to, reason)
    }
  }

  details = file_details.metadata_of(original)
  file_details.set_metadata(made, modified: details.modified, accessed: details.accessed)
}

pub fn set_access(root: io.Folder, at: Str, access: Access) {
  file_details.set_metadata(root, at, mode: access.mode, user: access.user, group: access.group)

  // Linux leaves this bit out, with no error, for a user who isn't in the group.
  if (access.mode & set_group_id) != 0 and file_details.metadata_in(root, at)?.mode != access.mode {
    fail root.error(at, :denied)
  }
}
