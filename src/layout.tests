import ./sketch { folds_of, pairs_of, tree_of }

fn lay_out(drawn: Str, pairs: Str) -> (List<Fold>, Findings) {
  var found = Findings {}
  layout = of(tree_of(drawn), pairs_of(pairs), edit found)
  (layout.folds, found)
}

fn expect_folds(drawn: Str, pairs: Str, folds: Str) {
  expect lay_out(drawn, pairs) == (folds_of(folds), Findings {})
}

fn blockers(drawn: Str, pairs: Str) -> List<findings.Blocker> { lay_out(drawn, pairs).1.blockers }

test "a home needn't exist, and links on the way to it are followed" {
  expect_folds("bin/", "bin usr/bin", "bin usr/bin")
  expect_folds("bin/, usr -> /opt, opt/", "bin usr/x/bin", "bin opt/x/bin")
  expect_folds("lib64/, usr/lib/, usr/lib64 -> lib", "lib64 usr/lib64", "lib64 usr/lib")
}

test "a home that points back at the legacy folder is replaced" {
  expect_folds("bin/, usr/bin -> ../bin", "bin usr/bin", "bin usr/bin")
}

test "a home that is itself folded is followed, in any order" {
  drawn = "sbin/, usr/sbin/, lib/, lib64/"
  expect_folds(drawn, "sbin usr/sbin, usr/sbin usr/bin", "sbin usr/bin, usr/sbin usr/bin")
  expect_folds(drawn, "lib usr/lib, lib64 lib/64", "lib usr/lib, lib64 usr/lib/64")
  expect_folds(drawn, "lib usr/lib, lib usr/lib", "lib usr/lib")
}

test "there's nothing to do for a folder that's absent or already folded" {
  expect lay_out("bin -> usr/bin, usr/bin/", "bin usr/bin, lib usr/lib")
    == ([], Findings { notes: [:absent("/lib"), :already_folded("/bin")] })
  expect lay_out("lib/, lib64 -> lib", "lib usr/lib, lib64 usr/lib")
    == (folds_of("lib usr/lib"), Findings { notes: [:already_folded("/lib64")] })
}

test "a legacy folder is absent if a file is in its way, or a working link leads to no such folder" {
  drawn = each("opt = 1", "opt -> f, f = 1", "opt -> d, d/")
  expect lay_out(drawn, "opt/a/b usr/b") == ([], Findings { notes: [:absent("/opt/a/b")] })
}

test "an absent legacy folder isn't made just to be another pair's home" {
  pairs = "sbin usr/sbin, usr/sbin usr/bin"
  expect lay_out("sbin/", pairs).0 == folds_of("sbin usr/bin")
  expect blockers("sbin -> usr/bin, usr/bin/", pairs) == []
}

test "pairs that make no sense are blockers" {
  expect blockers("bin = 1", "bin usr/bin") == [:not_a_folder("/bin")]
  expect blockers("bin/, usr = 1", "bin usr/bin") == [:not_a_folder("/usr")]
  expect blockers("bin -> {each("opt", "gone", "f")}, opt/, f = 1, usr/bin/", "bin usr/bin")
    == [:link_elsewhere("/bin", "/usr/bin")]
  expect blockers("bin/", each("bin bin", "bin bin/x")) == [:into_itself("/bin")]
  expect blockers("bin/, usr -> .", "bin usr/bin") == [:into_itself("/bin")]
  expect blockers("a/, b/", "a b, b a") == [:into_itself("/a"), :into_itself("/b")]
  expect blockers("a/b/", "a x, a/b y") == [:overlap("/a/b", "/a")]
  expect blockers("a/b/", "a/b a") == [:overlap("/a/b", "/a")]
  expect blockers("a/", "a x, a y") == [:overlap("/a", "/a"), :overlap("/a", "/a")]
}

test "an interrupted run's old folder is unfinished if it stays real, moves, or is made again" {
  staged = tree_of("bin -> usr/bin, lib/, opt/sbin/, usr/bin/")
  interruption = Interruption { intents: [Intent { old_folders: ["/bin", "/lib", "/opt/sbin"] }] }
  (pairs, unfinished) = each(
    ("lib usr/lib, opt/sbin sbin", ""),
    ("lib usr/lib, opt usr/opt", "/opt/sbin"),
    ("usr/bin bin, opt/sbin sbin", "/bin /lib"),
  )
  var found = Findings {}
  expect of(staged, pairs_of(pairs), edit found, interruption).unfinished(staged).join(" ")
    == unfinished
}

// Lays `pairs` out on the tree `midway`, after a run of the `first` pairs on the tree `drawn`.
fn resumed(drawn: Str, first: Str, midway: Str, pairs: Str) -> (List<Fold>, Findings) {
  var unused = Findings {}, found = Findings {}
  intent = of(tree_of(drawn), pairs_of(first), edit unused).intent()
  layout = of(tree_of(midway), pairs_of(pairs), edit found, Interruption { intents: [intent] })
  (layout.folds, found)
}

test "an interrupted run's pairs keep their meanings, in any order and among others" {
  drawn = "a/, b/, c/, d/, done -> c, new -> c"
  midway = "a/, b -> c, c/, d/, done -> gone, gone -> done, new -> d"
  first = "a new, b new, done new, none new"
  notes: List<findings.Note> = [:absent("/none"), :already_folded("/b"), :already_folded("/done")]
  expect resumed(drawn, first, midway, first) == (folds_of("a c"), Findings { notes })
  expect resumed(drawn, first, midway, "d e, none new, b new, done new, a new")
    == (folds_of("d e, a c"), Findings { notes })
}

test "a command that lacks one of those pairs is read anew" {
  expect resumed("a/", "a b, b c", "a/, c/", "a b").0 == folds_of("a b")
}

test "so is a pair whose old folder has been changed since" {
  drawn = each("b/", "a/, b/", "a -> b, b/")
  expect resumed(drawn, "a b", "a/, b/", "a b") == (folds_of("a b"), Findings {})
  expect resumed("a/", "a b", "a = 1", "a b").1.blockers == [:not_a_folder("/a")]
  expect resumed("a/", "a b", "a -> c, b/, c/", "a b").1.blockers == [:link_elsewhere("/a", "/b")]
}

test "a journal is passed over if it names the work folder, or something that's no real path" {
  pairs = pairs_of("a b")
  odd: Text = each("/.foldroot-work/a", "../a", "", "//b", "/b/", "/b/..")
  meaning = Meaning.fold(each(Fold { legacy: "/a", home: odd }, Fold { legacy: odd, home: "/b" }))
  intent = Intent { old_folders: [], readings: [Reading { pair: pairs[0], meaning }] }
  var found = Findings {}
  expect of(tree_of("a/"), pairs, edit found, Interruption { intents: [intent] }).folds
    == folds_of("a b")
}
