// Puts a sketch on the disk that the test provides, and reads one back.
import file_details
import io
import system
import unix { FileControl }
import ./paths
import ./sketch

pub fn write(drawn: Str) -> io.Folder {
  root = io.Folder.open_or_create("root")
  for (absolute, shape) in sketch.parse(drawn) {
    path = paths.below_root(absolute)
    if path.has('/') { root.make_folders(paths.parent(path)) }
    put(root, path, shape)
  }

  root.sync_tree()
  root
}

pub fn put(root: io.Folder, path: Str, shape: sketch.Shape) {
  match shape {
    :folder => root.make_folders(path)
    :file(contents) => root.save(path, contents)
    :link(target) => root.with_parent(path, (parent, name) => {
      if FileControl.any_link_in(target, parent.handle, name) is :failed(reason) { fail reason }
    })
  }
}

pub fn read() -> Text {
  root = io.Folder.open_to_read("root")
  var items = List<Text>()
  for entry in root.walk(enter: _ => true) {
    path = entry.name
    if entry.stat.kind is :link {
      items.push("{path} -> {system.decode_file_name(file_details.link_target_in(root, path))}")
    } else if entry.stat.kind is :file {
      items.push("{path} = {root.read_text(path)}")
    } else if root.list_names(path).is_empty() {
      items.push("{path}/")
    }
  }

  items.sorted().join(", ")
}

// Returns the folders whose mode is 555, sorted, apart from any in the work folder. The root is "".
pub fn read_only_folders() -> List<Text> {
  root = io.Folder.open_to_read("root")
  below = root.walk(enter: path => path != ".foldroot-work").map(entry => entry.name)
  (below + [""]).filter(path => file_details.metadata_in(root, path)?.mode == 0o555).sorted()
}
