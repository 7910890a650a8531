import ./sketch { folds_of, pairs_of, tree_of }

fn missed(goal: Goal, after: Str) -> List<Text> {
  goal.unmet(tree_of("bin/"), tree_of(after)).map(fault => fault.path)
}

const usual_pairs = pairs_of("bin usr/bin")
const usual_folds = folds_of("bin usr/bin")

test "an old folder has to be a link to its new one" {
  goal = Goal { pairs: usual_pairs, folds: usual_folds }
  expect missed(goal, "bin -> usr/bin, usr/bin/") == []

  after =
    each("bin/", "bin/, usr/bin -> ../bin", "usr/bin/", "bin -> usr/bin", "bin -> usr, usr/bin/")
  expect missed(goal, after) == ["/bin"]
}

test "a pair that was left out of the folds is noticed" {
  after = each("bin/", "bin/, usr/bin/", "bin -> usr, usr/bin/")
  expect missed(Goal { pairs: usual_pairs, folds: [] }, after) == ["/bin"]
}

test "a folder that was missing may stay so" {
  goal = Goal { pairs: pairs_of("bin sbin, sbin usr/bin, lib usr/lib"), folds: usual_folds }
  expect missed(goal, "bin -> usr/bin, usr/bin/") == []
}
