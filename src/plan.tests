import ./audit { Fault }
import ./sketch { pairs_of, tree_of }

fn plan_for(before: Tree, pairs: Str) -> Plan {
  make(before, survey(before, pairs_of(pairs)), Fingerprints {})
}

// Returns the sketch of the converted tree. Every path has to work after each step on the way.
fn converted(drawn: Str, pairs: Str = "bin usr/bin") -> Text {
  before = tree_of(drawn)
  var staged = copy before
  for phase in plan_for(before, pairs).steps.by_phase {
    for step in phase {
      step.rehearse(edit staged)
      expect audit.faults(before, staged, Fingerprints {}) == []
    }
  }

  sketch.of(staged)
}

test "entries move, folders merge, and the legacy folder becomes a link" {
  expect converted("bin/a = 1, bin/d/b = 2, bin/e/f/c = 3, usr/bin/d/z = 4")
    == "bin -> usr/bin, usr/bin/a = 1, usr/bin/d/b = 2, usr/bin/d/z = 4, usr/bin/e/f/c = 3"
}

test "a missing home is made, with its parents" {
  expect converted("bin/a = 1") == "bin -> usr/bin, usr/bin/a = 1"
  expect converted("lib/a = 1, lib64/b = 2", "lib64 usr/lib/x/64, lib usr/lib")
    == "lib -> usr/lib, lib64 -> usr/lib/x/64, usr/lib/a = 1, usr/lib/x/64/b = 2"
}

test "entries that point at each other are untangled" {
  expect converted(
    each(
      "bin/a = 1, usr/bin/a -> /bin/a",
      "bin/a -> ../usr/bin/a, usr/bin/a = 1",
      "bin/a = 1, usr/bin/a -> gone",
    )
  ) == "bin -> usr/bin, usr/bin/a = 1"
}

test "links that cross over are untangled" {
  expect converted("f = 1, bin/a -> /f, bin/b -> /f, usr/bin/a -> /bin/b, usr/bin/b -> /bin/a")
    == "bin -> usr/bin, f = 1, usr/bin/a -> /f, usr/bin/b -> /f"
}

test "a folder takes the place of a link to it" {
  expect converted("bin/a = 1, usr/bin -> ../bin") == "bin -> usr/bin, usr/bin/a = 1"
  expect converted("f = 1, bin/d/a -> ../b, bin/b -> /f, usr/bin/b -> d/a, usr/bin/d -> /bin/d")
    == "bin -> usr/bin, f = 1, usr/bin/b -> /f, usr/bin/d/a -> ../b"
}

test "links to folders that merge can share a name" {
  expect converted("bin/X -> /bin, usr/bin/X -> Y, usr/bin/Y -> ., usr/bin/a = 1")
    == "bin -> usr/bin, usr/bin/X -> ., usr/bin/Y -> ., usr/bin/a = 1"
}

test "links are rewritten wherever they are, and keep their chains" {
  expect converted("bin/a -> ../etc/a, etc/a -> /bin/../f, f = 1")
    == "bin -> usr/bin, etc/a -> /f, f = 1, usr/bin/a -> ../../etc/a"
}

test "a link that would point at itself is removed" {
  expect converted(
    each(
      "bin/, usr/bin/a -> /bin/a",
      "bin/a -> /usr/bin/a, usr/bin/a -> /bin/a",
      "bin/a -> ../usr/bin/a",
      "bin/, usr/bin/a -> /bin/b, usr/bin/b -> /bin/a",
      "bin/, a -> /bin/a, usr/bin/a -> /a",
    )
  ) == "bin -> usr/bin, usr/bin/"
}

test "other dead links are kept" {
  expect converted("bin/a -> /run/a, usr/bin/a -> /bin/a, usr/bin/loop -> loop")
    == "bin -> usr/bin, usr/bin/a -> /run/a, usr/bin/loop -> loop"
}

test "several folders can go to one home" {
  expect converted(
    "bin/a = 1, sbin/a -> /bin/a, usr/sbin/a -> /sbin/a, usr/sbin/b = 2",
    "bin usr/bin, sbin usr/sbin, usr/sbin usr/bin",
  ) == "bin -> usr/bin, sbin -> usr/bin, usr/bin/a = 1, usr/bin/b = 2, usr/sbin -> bin"
}

test "every blocker is reported" {
  before = tree_of("bin/a = 1, bin/b/, usr/bin/a = 2, usr/bin/b = 3, lib = 4")
  expect plan_for(before, "bin usr/bin, lib usr/lib") fails Blocked {
    blockers: [
      :not_a_folder("/lib"),
      :conflict("/usr/bin/a", "/bin/a", :files),
      :conflict("/usr/bin/b", "/bin/b", :kinds),
    ],
  }
}

test "a file that moves into a home's way is a blocker" {
  expect plan_for(tree_of("lib/x = 1, lib64/"), "lib usr/lib, lib64 usr/lib/x/64") fails Blocked {
    blockers: [:not_a_folder("/usr/lib/x")],
  }
}

test "the rehearsal blocks a conversion that would break a path" {
  before = tree_of("bin/a -> /link39, file = 1, {sketch.chain("link", 39, "file")}")
  expect plan_for(before, "bin usr/bin") fails Blocked {
    blockers: [:would_break(Fault { path: "/bin/a", harm: :lost })],
  }
}
