import ./sketch { pairs_of, tree_of }

fn dead_in(drawn: Str, pairs: Str) -> Text {
  dead_links(tree_of(drawn), pairs_of(pairs)).sorted().join(" ")
}

test "a link is dead if it stops at a missing name or a file, loops, or takes too many links" {
  target = each("gone", "/devices/x", "/f/", "/f/x", "a", "/link40")
  drawn = "f = 1, new/d/a -> {target}, {sketch.chain("link", 40, "f")}"
  expect dead_in(drawn, "old new") == "/new/d/a"
}

test "a link that works, now or at run time, isn't dead" {
  target = each("/f", ".", "/link39", "/dev/null", "../mask")
  drawn = "f = 1, mask -> /dev/null, new/a -> {target}, {sketch.chain("link", 39, "f")}"
  expect dead_in(drawn, "old new") == ""
}

test "a new folder is followed if it's a link, but the links in it aren't" {
  drawn = "etc/a -> gone, new -> real, real/b -> gone, real/etc -> /etc, really/c -> gone"
  expect dead_in(drawn, "old new") == "/real/b"
}

test "a link in several new folders is found once" {
  expect dead_in("new/d/a -> gone", "a new, b new, c new/d") == "/new/d/a"
}

test "a new folder that leads to no folder has no dead links" {
  expect dead_in("old/a -> gone, {each("", "new = 1", "new -> gone")}", "old new") == ""
}

test "a link into a folded run-time folder is prunable, unless a pair names that folder as old" {
  staged = tree_of("a -> /run/a, b -> /var/b, run -> var/run, top -> /, var/run/")
  expect is_prunable(staged, pairs_of(each("bin usr/bin", "old run", "old var/run")), "/a")

  pairs = pairs_of(each("run var/run", "top/run var/run"))
  expect not is_prunable(staged, pairs, "/a") and is_prunable(staged, pairs, "/b")
}
