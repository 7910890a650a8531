import ./sketch { pairs_of, tree_of }
import ./fingerprints { Fingerprints }
import ./plan

// The steps add /usr/bin/a and /usr/bin/b, and then take out /bin.
fn changed(held: Str) -> Text? {
  before = tree_of("bin/a = 1, bin/b -> a, usr/bin/")
  approved = plan.make(before, plan.survey(before, pairs_of("bin usr/bin")), Fingerprints {})
  changed_path(approved.steps, before, tree_of(held), Set())
}

const taken_out = "step-2/a = 1, step-2/b -> a"

test "a slot holds what its step brings, or what it takes out" {
  expect changed(each(taken_out, "step-0 = 1, step-1 -> a, step-2 -> usr/bin")) is none
  expect changed("step-1 -> a, step-2 -> usr/bin, opened-folders = 9") is none
}

test "anything else in the work folder is another program's doing" {
  expect changed("step-2/a = 2, step-2/b -> a") == "/bin/a"
  expect changed("step-2/a = 1, step-2/b -> c") == "/bin/b"
  expect changed("step-2/a = 1") == "/bin/b"
  expect changed("{taken_out}, step-2/c/") == "/bin/c"
  expect changed("step-0 = 2, step-2 -> usr/bin") == "/usr/bin/a"
  expect changed("{taken_out}, step-3 = 2") == "/.foldroot-work/step-3"
}

fn folder_with(mode: Int) -> Entry {
  :folder(tree.Folder { access: tree.Access { ..sketch.usual, mode } })
}

test "a folder that was taken out may differ only in having been opened" {
  scanned = folder_with(0o555)
  expect is_expected(folder_with(0o755), scanned, true)
  expect not is_expected(folder_with(0o755), scanned, false)
  expect not is_expected(folder_with(0o700), scanned, true)
}
