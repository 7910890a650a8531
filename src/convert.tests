import system { FakeDisk }
import unix { FileControl, FileInfo }
import ./on_disk
import ./sketch { pairs_of }

with Fs, Disk, FileInfo, FileControl = FakeDisk.new()

const no_prints = Fingerprints {}

fn plan_for(before: Tree, is_pruning: Bool = false) -> Plan {
  plan.make(before, plan.survey(before, pairs_of("bin usr/bin"), is_pruning: is_pruning), no_prints)
}

test "the check on the disk refuses a tree that was never converted" {
  root = on_disk.write("bin/a = 1, usr/bin/")
  before = scan.whole_tree(root).tree
  expect check(root, plan_for(before).goal, before, no_prints) fails Cause(:failed_check([
    Fault { path: "/bin", harm: :not_folded },
  ]))
}

test "the check on the disk refuses a converted tree that has lost a file" {
  root = on_disk.write("bin/a = 1, usr/bin/")
  before = scan.whole_tree(root).tree
  approved = plan_for(before)
  carry_out(root, approved, before, no_prints)
  expect check(root, approved.goal, before, no_prints) succeeds

  root.remove("usr/bin/a")
  expect check(root, approved.goal, before, no_prints) fails Cause(:failed_check([
    Fault { path: "/bin/a", harm: :lost },
  ]))
}

test "a conversion is undone if the disk only says that it made the link" {
  root = on_disk.write("bin/a = 1, usr/bin/")
  before = scan.whole_tree(root).tree
  FileControl.swap_in.answer_next(:done)
  expect carry_out(root, plan_for(before), before, no_prints) fails Stopped {
    cause: :failed_check([Fault { path: "/bin", harm: :not_folded }]),
    state: :set_aside,
  }

  expect scan.whole_tree(root).tree == before
}

test "a link that another program has made since the scan isn't destroyed" {
  root = on_disk.write("bin/a = 1, usr/bin/")
  before = scan.whole_tree(root).tree
  _ = on_disk.write("bin/late -> a")
  expect carry_out(root, plan_for(before), before, no_prints) fails Stopped {
    cause: :changed_meanwhile("/bin/late"),
    state: :set_aside,
  }

  expect scan.whole_tree(root).tree.at("/bin/late") == :link("a")
}

test "a link that another program has turned elsewhere since the scan isn't turned back" {
  root = on_disk.write("bin/bash = 1, bin/dash = 2, bin/sh -> dash, usr/bin/")
  before = scan.whole_tree(root).tree
  root.remove("bin/sh")
  _ = on_disk.write("bin/sh -> bash")
  expect carry_out(root, plan_for(before), before, no_prints) fails Stopped {
    cause: :changed_meanwhile("/bin/sh"),
    state: :set_aside,
  }

  expect scan.whole_tree(root).tree.at("/bin/sh") == :link("bash")
}

test "undoing a conversion doesn't destroy a file that another program has put in place" {
  root = on_disk.write("bin/a = 1, usr/bin/")
  before = scan.whole_tree(root).tree
  approved = plan_for(before)
  phases = prepare(root, approved, before)
  phases[0][0].apply(root)
  root.save("usr/bin/a", "late")
  expect back_out(root, approved, before, phases, :disk(root.error("bin", :full))) == :set_aside
  expect on_disk.read().contains(" = late")
}

test "an undo that can't finish keeps another program's file too, and closes its folders" {
  root = on_disk.write("bin/a = 1, bin/b = 2, usr/bin/b -> gone")
  for folder in ["bin", "usr/bin"] { file_details.set_metadata(root, folder, mode: 0o555) }
  before = scan.whole_tree(root).tree
  approved = plan_for(before)
  phases = prepare(root, approved, before)
  phases[0][0].apply(root)  // Removes the dead link.
  phases[1][0].apply(root)
  root.save("usr/bin/a", "first")
  root.save("usr/bin/b", "second")

  cause = Cause.disk(root.error("usr/bin/b", :exists))
  expect back_out(root, approved, before, phases, cause) == :partly_set_aside
  expect on_disk.read().contains(" = first") and root.read_text("usr/bin/b") == "second"
  expect on_disk.read_only_folders() == ["bin", "usr/bin"]
  expect scan.whole_tree(root).blockers == [:work_folder_taken]
}

test "a conversion that's set aside closes the folders that it opened" {
  root = on_disk.write("bin/d/, usr/bin/")
  closed: List<Text> = ["", "bin", "usr/bin"]
  for folder in closed { file_details.set_metadata(root, folder, mode: 0o555) }
  before = scan.whole_tree(root).tree
  root.save("bin/d/late", "late")
  expect carry_out(root, plan_for(before), before, no_prints) fails Stopped {
    cause: :changed_meanwhile("/bin/d/late"),
    state: :set_aside,
  }

  expect on_disk.read_only_folders() == closed
}

test "the check on the disk refuses a tree that still has a link that was to be pruned" {
  root = on_disk.write("usr/bin/a -> gone")
  before = scan.whole_tree(root).tree
  goal = plan_for(before, is_pruning: true).goal
  expect check(root, goal, before, no_prints) fails Cause(:failed_check([
    Fault { path: "/usr/bin/a", harm: :not_pruned },
  ]))
}

test "a file that another program has put in place of a dead link isn't pruned" {
  root = on_disk.write("usr/bin/a -> gone")
  before = scan.whole_tree(root).tree
  root.remove("usr/bin/a")
  root.save("usr/bin/a", "late")
  expect carry_out(root, plan_for(before, is_pruning: true), before, no_prints) fails Stopped {
    cause: :changed_meanwhile("/usr/bin/a"),
    state: :set_aside,
  }

  expect root.read_text("usr/bin/a") == "late"
}
