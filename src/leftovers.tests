import system { FakeDisk }
import unix { FileControl, FileInfo }
import ./layout { Intent }
import ./on_disk as disk

with Fs, Disk, FileInfo, FileControl = FakeDisk.new()

fn inspected(root: io.Folder) -> Leftovers { inspect(root, scan.whole_tree(root).tree) }

fn expect_only_copy(root: io.Folder, path: Str) {
  expect inspected(root) fails Blocked { blockers: [:only_copy(found)] }
    and found == full_path(path)
}

test "a copy has the same mode, owner and attributes too" {
  root = disk.write(".foldroot-work/step-0 = same, etc/a = same")
  expect inspected(root) succeeds
  match each(0..3) {
    0 => file_details.set_metadata(root, "etc/a", mode: 0o700)
    1 => file_details.set_metadata(root, "etc/a", user: 7)
    else =>
      expect FileControl.set_attribute(root.open_to_write("etc/a").handle, "user.x", "") == :done
  }

  expect_only_copy(root, "/step-0")
}

test "a link to a file is no copy of it" {
  root = disk.write(".foldroot-work/step-0 = n, etc/a -> /.foldroot-work/step-0")
  expect_only_copy(root, "/step-0")
}

test "a pipe has no copy but itself" {
  root = disk.write(".foldroot-work/, etc/")
  file_details.make_pipe("root/etc/a", 0o644)
  file_details.make_pipe("root/.foldroot-work/step-0", 0o644)
  expect_only_copy(root, "/step-0")

  file_details.make_hard_link_in(root, ".foldroot-work/step-0", "etc/b")
  expect inspected(root) succeeds
}

test "files are sorted by their paths as they're printed" {
  root = disk.write(".foldroot-work/step-0/aZ = 1")
  root.save(".foldroot-work/step-0/a\t", "2")
  expect inspected(root) fails Blocked {
    blockers: [:only_copy("/.foldroot-work/step-0/aZ"), :only_copy("/.foldroot-work/step-0/a\t")],
  }
}

test "a mount in the work folder is a blocker, since its files aren't seen" {
  root = disk.write(".foldroot-work/step-0/m/")
  Fs.mount("root/.foldroot-work/step-0/m")
  expect inspected(root) fails Blocked { blockers: [:mount("/.foldroot-work/step-0/m")] }
}

test "a file that has changed since it was inspected isn't removed" {
  root = disk.write(".foldroot-work/step-0 {each("= same", "-> etc")}, etc/a = same")
  found = inspected(root)
  root.remove(".foldroot-work/step-0")
  root.save(".foldroot-work/step-0", "late")
  expect found.clear(root) fails io.Error { reason: :changed, .. }
  expect root.read_text(".foldroot-work/step-0") == "late"
}

fn with_read_only_folder() -> io.Folder {
  root = disk.write(".foldroot-work/step-1 -> usr/bin, bin/é/, usr/bin/")
  file_details.set_metadata(root, "bin/é", mode: 0o555)
  root
}

test "a list of opened folders doesn't count, wherever it's torn, even in an older run's slot" {
  root = with_read_only_folder()
  list = "/usr/bin/é\0/bin/é".bytes
  torn = concat([list[..each(0..=list.size)], each("", "\0\0")])
  root.save(".foldroot-work/{each("opened-folders.draft", "step-2")}", torn)
  inspected(root).clear(root)
  expect root.list_names(work_folder.name) == []
}

test "a file in a slot counts, unless an older run could have written it there as its list" {
  root = with_read_only_folder()
  (slot, contents) = each(("step-0", "/bin/é"), ("step-2", "n"), ("step-2", "/bin/é\n"))
  root.save(".foldroot-work/{slot}", contents)
  expect_only_copy(root, "/{slot}")
}

test "an empty file in the last slot counts if no run had a list left to write" {
  root = if each(false, true) { with_read_only_folder() } else { disk.write(".foldroot-work/") }
  if root.exists("bin") { root.save(".foldroot-work/opened-folders", "/bin/é") }
  root.save(".foldroot-work/step-2", "")
  expect_only_copy(root, "/step-2")
}

test "a file that a step brings isn't read, even in the last slot" {
  root = with_read_only_folder()
  root.save("bin/secret", "n")
  file_details.set_metadata(root, "bin/secret", mode: 0)
  file_details.make_hard_link_in(root, "bin/secret", ".foldroot-work/step-2")
  expect inspected(root) succeeds
}

test "a journal doesn't count and stays, and one that's torn says nothing" {
  root = disk.write(".foldroot-work/")
  intent = Intent { old_folders: ["/bin", system.decode_file_name([0x2f, 0xff, 0x0a])] }
  for run in [2, 10] { _ = journal.write(root, run, intent) }
  whole = root.read(".foldroot-work/run-10/journal")
  root.save(".foldroot-work/run-10/journal", concat([whole[..each(0..whole.size)], each("", "\0")]))

  inspected(root).clear(root)
  expect inspected(root).interruption.intents == [intent] and inspected(root).next_run == 11
}

test "a file beside a journal counts" {
  root = disk.write(".foldroot-work/run-0/n = n")
  _ = journal.write(root, 0, Intent { old_folders: [] })
  expect_only_copy(root, "/run-0/n")
}

test "no other file is read if each has a copy of its own name" {
  root = disk.write(".foldroot-work/step-0/a = same, etc/b = else, usr/bin/a = same")
  staged = scan.whole_tree(root).tree
  Fs.denied = ["root/etc/b"]
  expect inspect(root, staged) succeeds
}
