// Recognizes what only an older release of this program left in a work folder.
import file_details
import io
import ./paths
import ./read_only
import ./tree { Tree }
import ./work_folder

// Linux's PATH_MAX.
const usual_path_limit = 4096

// Returns the slot that seems to hold a draft of the list of opened folders, which used to be
// written in the slot after the last step's. It's a guess, since only its contents tell it from a
// user's file: for each read-only folder, up to two paths of names in folders that exist.
pub fn draft_in_slot(root: io.Folder, held: Tree, staged: Tree) -> Text? {
  names = held.names_at_top()
  if names.any(name => work_folder.slot_number(name) is none) { return none }

  last = try names.filter_map(name => work_folder.slot_number(name)).max()
  slot = work_folder.slot(last)
  some(:file(file)) = held.at(slot) else return none

  closed_count = staged.folders.count((path, _) => {
    staged.at(path) is some(:folder(folder)) and read_only.is_closed(folder.access)
  })

  if not file.is_regular or file.size >= closed_count * 2 * usual_path_limit { return none }

  // A file that a step brings has another name, and needn't be readable.
  at = work_folder.on_disk(slot)
  if file_details.metadata_in(root, at)?.links != 1 { return none }

  // A torn draft may end in the middle of a name, or in zeros.
  is_list = root.read(at).utf8_lossy().split('\0').all(path => {
    path.is_empty()
      or (path.starts_with("/") and not path.has('\n') and staged.is_folder(paths.parent(path)))
  })

  if is_list { slot } else { none }
}
