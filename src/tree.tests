import ./sketch { file_numbered, tree_of }

test "absolute links and .. stay inside the tree" {
  staged = tree_of("etc/passwd = 1, bin/a -> /etc/passwd, bin/b -> ../../../etc/passwd")
  for path in ["/bin/a", "/bin/b"] {
    expect staged.resolve(path)
      == Resolution { end: :file("/etc/passwd", file_numbered(1)), hops: 1 }
  }
}

test "a .. after a link leaves the folder that the link led to" {
  staged = tree_of("usr/bin/, bin -> usr/bin, up -> bin/..")
  expect staged.resolve("/up") == Resolution { end: :folder("/usr"), hops: 2 }
}

test "a file isn't a folder" {
  staged = tree_of("a = 1, b -> a/")
  expect staged.resolve(each("/a/", "/a/.", "/a/..", "/a/x", "/b")).end == :not_folder("/a")
}

test "a path stops at its first missing name, and keeps what was still to follow" {
  staged = tree_of("run/, var/run -> ../run/./a/, x -> var/run//b/..")
  expect staged.resolve("/c/..").end == :missing("/c", "/c/..")
  expect staged.resolve("/x/c/.").end == :missing("/run/a", "/run/a/b/../c")
}

test "only a name that's missing from /dev, /proc, /run or /sys may be there at run time" {
  staged = tree_of("run/file = 1, run/loop -> loop, run/out -> /gone")
  for path in ["/dev", "/dev/null", "/proc/1/..", "/run/a", "/sys/a/b"] {
    expect staged.resolve(path).end.is_run_time()
  }

  for path in [
    "/devices", "/usr/dev", "/gone/../dev", "/run/../a", "/run/file/a", "/run/loop", "/run/out",
  ] {
    expect staged.resolve(path).end.is_dead()
  }
}

test "a loop names the link that it comes back to" {
  staged = tree_of("a -> b, b -> c/x, c -> b, here -> .")
  expect staged.resolve("/a").end == :loop_at("/b")
  expect staged.resolve("/c").end == :loop_at("/c")
  expect staged.resolve("/here/here/here").end == :folder("")
}

test "forty links are followed, and no more" {
  staged = tree_of("file = 1, {sketch.chain("link", 41, "file")}")
  expect staged.resolve("/link40").end.exists()
  expect staged.resolve("/link41").end == :too_many_links
}

test "replacing a folder removes what was in it" {
  var staged = tree_of("lib/a/b = 1, lib64/c = 2")
  staged.put("/lib", :link("lib64"))
  expect sketch.of(staged) == "lib -> lib64, lib64/c = 2"
  expect not staged.is_folder("/lib/a")
}

test "a name is on a path's way if it's looked up, even inside a link, and even if it's missing" {
  staged = sketch.tree_of("a -> d/../b, b -> gone/x, d/e = 1, loop -> loop")
  for (path, name) in [("/a/z", "/d"), ("/a/z", "/b"), ("/a/z", "/gone"), ("/loop", "/loop")] {
    expect staged.first_on_way(path, Set<Text>.of([name])) == name
  }

  unvisited = Set<Text>.of(["/d/e", "/gone/x", "/z"])
  expect staged.first_on_way(each("/a/z", "/loop/z"), unvisited) is none
}
