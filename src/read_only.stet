// Only root can rename an entry of a read-only folder, or give such a folder a new parent. So a
// conversion opens those folders to their owners, and closes them again when it's over.
//
// They are first listed in the work folder, so that a run that was killed leaves no doubt about
// which modes are the real ones.
import file_details
import io
import ./paths { below_root }
import ./tree { Access, Folder, set_group_id }
import ./work
import ./work_folder

const owner_may_write = 0o200

// The list has a zero byte between its paths, since no name can hold one.
const list_path: Text = work_folder.on_disk(work_folder.opened_list)

// It's written under this name, where a later run will pass over it if it's torn.
const draft_path: Text = work_folder.on_disk(work_folder.opened_draft)

// A folder that belongs at `path` in the tree, and for now is `at` there or in a slot.
pub data Closed { path: Text, at: Text, access: Access }

pub fn is_closed(access: Access) -> Bool { (access.mode & owner_may_write) == 0 }

pub fn closed(take folder: Folder) -> Folder {
  folder.access.mode &= ~owner_may_write
  folder
}

pub fn open(root: io.Folder, folders: [Closed]) {
  if folders.is_empty() { return }

  draft = root.create_new(draft_path, none)
  draft.add(folders.map(folder => folder.path).join("\0"))
  draft.sync()
  root.rename_new(draft_path, list_path)

  for folder in folders {
    // If someone outside a folder's group sets its mode, its setgid bit is gone for good. So that's
    // tried on the work folder first.
    if (folder.access.mode & set_group_id) != 0 {
      user = file_details.metadata_of(draft).user
      trial = Access { mode: set_group_id | 0o700, user, group: folder.access.group }
      work.set_access(root, work_folder.name, trial)
    }

    file_details.set_metadata(root, folder.at, mode: folder.access.mode | owner_may_write)
  }
}

// Returns the paths of the folders that are really read-only, whatever their modes say now.
pub fn listed(root: io.Folder) -> Set<Text> {
  list = root.read_text(list_path) catch io.Error { reason: :missing, .. } { return Set() }
  Set.of(list.split('\0').map(path => "{path}"))
}

// Closes the folders that this run or an earlier one has opened.
pub fn close(root: io.Folder) {
  opened = listed(root)
  if opened.is_empty() { return }

  var unsynced = List<Text>()
  for path in opened {
    // It may not have arrived yet, or have gone with a legacy folder.
    at = below_root(path)
    found = file_details.metadata_in(root, at) catch io.Error { reason: :link, .. } { none }
    details = found else continue
    if details.kind is not :folder { continue }

    // One that wasn't opened is left alone, for the sake of its setgid bit.
    if (details.mode & owner_may_write) != 0 {
      file_details.set_metadata(root, at, mode: details.mode & ~owner_may_write)
    }

    unsynced.push(at)
  }

  root.sync_all(unsynced)
  root.remove(list_path)
}

// The root has to be opened before it can hold a list, so it's marked in its own mode instead, by
// the setuid and sticky bits. Neither has a use on a folder that only its owner can write in.
const root_mark = 0o5000 | owner_may_write
const special_and_write_bits = 0o7222

pub fn open_root(root: io.Folder) {
  mode = file_details.metadata_of(root).mode
  if (mode & special_and_write_bits) == 0 {
    file_details.set_metadata(root, mode: mode | root_mark)
  }
}

pub fn close_root(root: io.Folder) {
  mode = file_details.metadata_of(root).mode
  if (mode & special_and_write_bits) != root_mark { return }
  file_details.set_metadata(root, mode: mode & ~root_mark)
  root.sync()
}
