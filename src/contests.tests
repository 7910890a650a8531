import ./findings { Findings }
import ./sketch { file_numbered, pairs_of, tree_of }
import ./tree { Access, Folder }

// The winner of /usr/bin/x, or the kind of conflict, when bin and sbin are folded into usr/bin.
fn verdict_on(staged: Tree, prints: Fingerprints = Fingerprints {}) -> Text {
  var found = Findings {}
  folds = layout.of(staged, pairs_of("bin usr/bin, sbin usr/bin"), edit found)
  contests = all(staged, folds)
  contest = contests.first_where(contest => contest.path == "/usr/bin/x") else panic("no contest")
  if contest.blocker(folds, prints) is some(:conflict(_, _, kind)) { return kind.name }
  contest.winner().path
}

fn verdict(drawn: Str) -> Text { verdict_on(tree_of(drawn)) }

test "a real entry beats a link to it, whichever side it's on" {
  expect verdict("bin/x = 1, usr/bin/x -> /bin/x") == "/bin/x"
  expect verdict("bin/x -> ../usr/bin/x, usr/bin/x = 1") == "/usr/bin/x"
  expect verdict("bin/x/, usr/bin/x -> /etc/x, etc/x -> /bin/x") == "/bin/x"
  expect verdict("sbin/x = 1, bin/x -> /sbin/x, usr/bin/x -> /bin/x") == "/sbin/x"
}

test "of two links, the one that needs the other loses" {
  expect verdict("f = 1, bin/x -> /f, usr/bin/x -> /bin/x") == "/bin/x"
  expect verdict("f = 1, bin/x -> /usr/bin/x, usr/bin/x -> /f") == "/usr/bin/x"
  expect verdict("bin/x -> /run/x, usr/bin/x -> /bin/x") == "/bin/x"
}

test "a tie goes to the entry that's in place" {
  expect verdict("bin/x = 1, usr/bin/x = 1") == "/usr/bin/x"
  expect verdict("bin/x -> ., usr/bin/x -> .") == "/usr/bin/x"
}

test "a tie between two legacy folders goes to the one that was named first" {
  expect verdict(each("bin/x = 1, sbin/x = 1", "sbin/x = 1, bin/x = 1")) == "/bin/x"
}

test "a link that leads nowhere gives way" {
  expect verdict("f = 1, g -> f, bin/x -> /g, usr/bin/x -> gone") == "/bin/x"
}

test "a run-time link shares a name only with a dead link, or one of its own destination" {
  rival = each(" = 1", "/", " -> /f", " -> .", " -> /dev/zero", " -> /dev/a/../null")
  expect verdict("f = 1, bin/x -> /dev/null, usr/bin/x{rival}") == "run_time"
  expect verdict("bin/x -> ../dev//./null, usr/bin/x -> /dev/null") == "/usr/bin/x"
  expect verdict("mask -> /dev/null, bin/x -> /mask, usr/bin/x -> {each("gone", "x")}") == "/bin/x"
}

test "different things can't share a name" {
  expect verdict("bin/x = 1, usr/bin/x = 2") == "files"
  expect verdict("bin/x = 1, sbin/x = 2") == "files"
  expect verdict("bin/x -> y, bin/y = 1, usr/bin/x = 2") == "files"
  expect verdict("bin/x/, usr/bin/x = 2") == "kinds"
  expect verdict("bin/x/, usr/bin/x -> /opt, opt/") == "folders"
}

test "copies can share a name, unless their modes differ" {
  var staged = tree_of("bin/x = 1, usr/bin/x = 2"), prints = Fingerprints {}
  setuid = File { ..file_numbered(2), access: Access { ..sketch.usual, mode: 0o4755 } }
  for file in [file_numbered(1), file_numbered(2), setuid] {
    prints.digests[file] = :regular([7; 32], none)
  }

  expect verdict_on(staged, prints) == "/usr/bin/x"

  staged.put("/usr/bin/x", :file(setuid))
  expect verdict_on(staged, prints) == "access"
}

test "a private folder isn't merged into a public one" {
  var staged = tree_of("bin/, usr/bin/x/")
  staged.put("/bin/x", :folder(Folder { access: Access { ..sketch.usual, mode: 0o700 } }))
  expect verdict_on(staged) == "access"

  staged.put("/bin/x", :folder(Folder { access: sketch.usual, acl: [1] }))
  expect verdict_on(staged) == "acls"
}
