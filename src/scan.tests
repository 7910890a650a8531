import system { FakeDisk }
import unix { FileControl }
import ./on_disk

with Fs, Disk, FileInfo, FileControl = FakeDisk.new()

fn file_at(staged: Tree, path: Str) -> File {
  some(:file(file)) = staged.at(path) else panic("no file at {path}")
  file
}

fn are_copies(root: io.Folder, a: Str, b: Str) -> Bool {
  staged = whole_tree(root).tree
  (first, second) = (file_at(staged, a), file_at(staged, b))
  fingerprints(root, [(a, first), (b, second)]).are_same(first, second)
}

test "links are recorded, and not followed" {
  scan = whole_tree(on_disk.write("bin/ls = text, etc -> /etc, up -> .."))
  expect scan.blockers == [] and scan.tree.folders.keys() == ["", "/bin"]
  expect scan.tree.at("/etc") == :link("/etc") and file_at(scan.tree, "/bin/ls").size == 4
}

test "a mount is a blocker" {
  root = on_disk.write("proc/, bin/")
  Fs.mount("root/proc")
  expect whole_tree(root).blockers == [:mount("/proc")]
}

test "what a run left in the work folder is passed over, but anything else there is a blocker" {
  scan = whole_tree(on_disk.write(".foldroot-work/step-0/ls = text"))
  expect scan.blockers == [] and scan.tree.at("/.foldroot-work") is none
  expect whole_tree(on_disk.write(".foldroot-work/mine = text")).blockers == [:work_folder_taken]
}

test "a file or a link that has the work folder's name is a blocker" {
  root = on_disk.write(each(".foldroot-work = text", ".foldroot-work -> empty, empty/"))
  expect whole_tree(root).blockers == [:work_folder_taken]
}

test "copies have the same bytes and the same extended attributes" {
  root = on_disk.write("a = one, b = one, c = two")
  expect are_copies(root, "/a", "/b") and not are_copies(root, "/a", "/c")

  expect FileControl.set_attribute(root.open_to_write("b").handle, "user.x", "y") == :done
  expect not are_copies(root, "/a", "/b")
}

test "the values of extended attributes count, and their order doesn't" {
  root = on_disk.write("a = one, b = one, c = one")
  for (file, name, value) in [
    ("a", "user.x", "1"),
    ("a", "user.y", "2"),
    ("b", "user.y", "2"),
    ("b", "user.x", "1"),
    ("c", "user.x", "2"),
    ("c", "user.y", "1"),
  ] {
    expect FileControl.set_attribute(root.open_to_write(file).handle, name, value) == :done
  }

  expect are_copies(root, "/a", "/b") and not are_copies(root, "/a", "/c")
}

test "a file that has changed since the scan gets no digest" {
  root = on_disk.write("a = one")
  scanned = file_at(whole_tree(root).tree, "/a")
  root.save("a", "other")
  expect fingerprints(root, [("/a", scanned)]) fails io.Error { reason: :changed, .. }
}

fn digest_at(root: io.Folder, path: Str) -> Digest {
  digest_of(root, path, file_at(whole_tree(root).tree, path))
}

test "a digest has the plain SHA-256 of the bytes, whatever the attributes" {
  root = on_disk.write("a = one")
  expect digest_at(root, "/a") == :regular(sha256.sha256("one"), none)

  expect FileControl.set_attribute(root.open_to_write("a").handle, "user.x", "") == :done
  expect digest_at(root, "/a") is :regular(bytes, some(_)) and bytes == sha256.sha256("one")
}

test "a pipe's digest is its kind" {
  root = on_disk.write("bin/")
  file_details.make_pipe("root/bin/p", 0o644)
  expect digest_at(root, "/bin/p") == :special(:pipe, 0, 0)
}
