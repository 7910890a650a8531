import ./sketch { tree_of }

test "a later run may clear away slots, journals and lists, but not a folder that's kept" {
  expect may_be_cleared(each("step-0", "run-12", "opened-folders", "opened-folders.draft"))
  expect not may_be_cleared(each("README", "pruned", "step-", "step-a", "run-", "journal"))
}

test "a run's own files are its journal, its list and that list's draft" {
  held = tree_of("""
    run-10/journal = 1, run-2/journal = 2, run-2/other = 3, step-0 = 4, opened-folders = 5,
    opened-folders.draft = 6
    """)
  expect own_files(held) == OwnFiles {
    journals: ["/run-2/journal", "/run-10/journal"],
    lists: ["/opened-folders", "/opened-folders.draft"],
  }
}

test "a folder or a link that has one of their names isn't" {
  held = tree_of("run-0/journal/, opened-folders/, opened-folders.draft -> a")
  expect own_files(held) == OwnFiles { journals: [], lists: [] }
}

test "once a run is prepared, a draft is a stray, like anything else that isn't its own" {
  own = "opened-folders = 1, run-0/journal = 2, run-1/"
  expect first_stray(tree_of(own)) is none

  stray = each("opened-folders.draft", "run-0/other", "run-2")
  expect first_stray(tree_of("{own}, {stray} = 3")) == "/.foldroot-work/{stray}"
}
