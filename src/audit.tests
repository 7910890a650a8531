import ./sketch { file_numbered, tree_of }

fn harms(before: Str, after: Str, prints: Fingerprints = Fingerprints {}) -> Text {
  faults(tree_of(before), tree_of(after), prints)
    .map(fault => "{fault.path} {fault.harm.name}")
    .join(", ")
}

test "a good conversion has no faults, even with endless paths" {
  expect harms(
    "bin/ls = 1, bin/X11 -> ., usr/bin/ls -> /bin/ls, gone -> nowhere",
    "bin -> usr/bin, usr/bin/ls = 1, usr/bin/X11 -> ., usr/bin/new = 2",
  ) == ""
}

test "each harm is found" {
  expect harms("a = 1", "") == "/a lost"
  expect harms("a = 1", "a -> a") == "/a lost"
  expect harms("a/", "") == "/a lost"
  expect harms("a = 1", "a = 2") == "/a changed"
  expect harms("a = 1", "a/") == "/a changed"
  expect harms("a/", "a = 1") == "/a changed"
  expect harms("a = 1", "a -> b, b = 1") == "/a replaced_by_link"
}

test "a path through a link to a folder is checked" {
  expect harms("a/x = 1, b/x = 2, now -> a", "a/x = 1, b/x = 2, now -> b") == "/now/x changed"
}

test "a copy stands in for a file only if their digests match" {
  var prints = Fingerprints {}
  for (inode, byte) in [(1, u8(7)), (2, u8(7)), (3, u8(8))] {
    prints.digests[file_numbered(inode)] = :regular([byte; 32], none)
  }

  expect harms("a = 1", "a = 2", prints) == ""
  expect harms("a = 1", "a = 3", prints) == "/a changed"
}

test "the link that replaces a folder can be one too many" {
  rest = "file = 1, {sketch.chain("link", 39, "file")}"
  expect harms("bin/a -> /link39, {rest}", "bin -> usr/bin, usr/bin/a -> /link39, {rest}")
    == "/bin/a lost"
}

test "a run-time link has to lead wherever its destination does" {
  after = each("", "a = 1", "a/", "a -> a", "a -> /run/b", "a -> /run/a/b", "a = 2, run/a = 1")
  expect harms("a -> /run/a", after) == "/a misdirected"
  expect harms("a -> /run/a", "a -> run/a, {each("", "run/", "run/a = 1", "run -> b, b/")}") == ""
  expect harms("a -> /run/a/", "a -> /run/a/, run/a = 1") == ""
  expect harms("b/a -> /run/a", "b -> run, run/") == ""
}

test "the link that replaces a folder can be one too many for a run-time link" {
  rest = sketch.chain("link", 39, "/dev/null")
  expect harms("bin/a -> /link39, {rest}", "bin -> usr/bin, usr/bin/a -> /link39, {rest}")
    == "/bin/a misdirected"
}
