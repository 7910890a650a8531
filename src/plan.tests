import random
import ./audit { Fault }
import ./model
import ./report
import ./sketch { pairs_of, tree_of }
import ./tangles

fn plan_for(
  before: Tree,
  pairs: Str,
  is_pruning: Bool = false,
  interruption: Interruption? = none,
) -> Plan {
  make(before, survey(before, pairs_of(pairs), is_pruning, interruption), Fingerprints {})
}

// What the next run knows if this plan's run is interrupted.
fn Plan.interrupted(self) -> Interruption { Interruption { intents: [@intent] } }

const without_journal = Interruption { intents: [] }

fn Plan.final_name(self, path: Str) -> Text {
  model.final_name(@goal.folds, path) else panic("a plan's folds make sense")
}

// The tree that a run leaves if it stops after a step of this `phase`.
data Stop { staged: Tree, phase: Int, scene: Text }

// Returns a stop for each step.
fn stops_of(before: Tree, pairs: Str, taken: Steps) -> List<Stop> {
  var staged = copy before, stops = List<Stop>()
  for phase, in_phase in taken.by_phase {
    for step in in_phase {
      step.rehearse(edit staged)
      stops.push(Stop { staged, phase, scene: scene_of(before, pairs, staged) })
    }
  }

  stops
}

fn scene_of(before: Tree, pairs: Str, staged: Tree) -> Text {
  "{pairs} in {sketch.of(before)}, stopped at {sketch.of(staged)}"
}

// Shuffles each phase, since a power cut may keep any of its steps and lose the rest.
fn in_random_order(approved: Plan, edit rng: random.Rng) -> Steps {
  var shuffled = approved.steps
  for edit phase in shuffled.by_phase { rng.shuffle(edit phase) }
  shuffled
}

// Returns the sketch of the converted tree. Every path has to work after each step on the way.
fn converted(drawn: Str, pairs: Str = "bin usr/bin") -> Text {
  before = tree_of(drawn)
  approved = plan_for(before, pairs)
  for stop in stops_of(before, pairs, approved.steps) {
    expect audit.faults(before, stop.staged, Fingerprints {}) == []
  }

  sketch.of(approved.steps.rehearse(before))
}

test "entries move, folders merge, and the legacy folder becomes a link" {
  expect converted("bin/a = 1, bin/d/b = 2, bin/e/f/c = 3, usr/bin/d/z = 4")
    == "bin -> usr/bin, usr/bin/a = 1, usr/bin/d/b = 2, usr/bin/d/z = 4, usr/bin/e/f/c = 3"
}

test "a missing home is made, with its parents" {
  expect converted("bin/a = 1") == "bin -> usr/bin, usr/bin/a = 1"
  expect converted("lib/a = 1, lib64/b = 2", "lib64 usr/lib/x/64, lib usr/lib")
    == "lib -> usr/lib, lib64 -> usr/lib/x/64, usr/lib/a = 1, usr/lib/x/64/b = 2"
}

test "entries that point at each other are untangled" {
  expect converted(
    each(
      "bin/a = 1, usr/bin/a -> /bin/a",
      "bin/a -> ../usr/bin/a, usr/bin/a = 1",
      "bin/a = 1, usr/bin/a -> gone",
    )
  ) == "bin -> usr/bin, usr/bin/a = 1"
}

test "links that cross over are untangled" {
  expect converted("f = 1, bin/a -> /f, bin/b -> /f, usr/bin/a -> /bin/b, usr/bin/b -> /bin/a")
    == "bin -> usr/bin, f = 1, usr/bin/a -> /f, usr/bin/b -> /f"
}

test "a folder takes the place of a link to it" {
  expect converted("bin/a = 1, usr/bin -> ../bin") == "bin -> usr/bin, usr/bin/a = 1"
  expect converted("f = 1, bin/d/a -> ../b, bin/b -> /f, usr/bin/b -> d/a, usr/bin/d -> /bin/d")
    == "bin -> usr/bin, f = 1, usr/bin/b -> /f, usr/bin/d/a -> ../b"
}

test "links to folders that merge can share a name" {
  expect converted("bin/X -> /bin, usr/bin/X -> Y, usr/bin/Y -> ., usr/bin/a = 1")
    == "bin -> usr/bin, usr/bin/X -> ., usr/bin/Y -> ., usr/bin/a = 1"
}

test "a link in place is turned from a legacy folder to its home, if its rival led there" {
  expect converted("bin/b -> /usr/bin, lib/, usr/bin/b -> /lib", "bin usr/bin, lib usr/bin")
    == "bin -> usr/bin, lib -> usr/bin, usr/bin/b -> ."
}

test "links are rewritten wherever they are, and keep their chains" {
  expect converted("bin/a -> ../etc/a, etc/a -> /bin/../f, f = 1")
    == "bin -> usr/bin, etc/a -> /f, f = 1, usr/bin/a -> ../../etc/a"
}

test "a link that would point at itself is removed" {
  expect converted(
    each(
      "bin/, usr/bin/a -> /bin/a",
      "bin/a -> /usr/bin/a, usr/bin/a -> /bin/a",
      "bin/a -> ../usr/bin/a",
      "bin/, usr/bin/a -> /bin/b, usr/bin/b -> /bin/a",
      "bin/, a -> /bin/a, usr/bin/a -> /a",
    )
  ) == "bin -> usr/bin, usr/bin/"
}

test "other dead links are kept" {
  expect converted("bin/a -> /run/a, usr/bin/a -> /bin/a, usr/bin/loop -> loop")
    == "bin -> usr/bin, usr/bin/a -> /run/a, usr/bin/loop -> loop"
}

test "a link that arrives at its own run-time destination is removed, but not those on its way" {
  before = tree_of("etc/a -> /run/a, var/run/a -> {each("/run/a", "/etc/a")}")
  after = plan_for(before, "var/run run").steps.rehearse(before)
  expect sketch.of(after) == "etc/a -> /run/a, run/, var/run -> ../run"
}

test "a run-time link that would point at itself blocks, if removing it loses its destination" {
  expect plan_for(tree_of("var/run/a -> /run/a/b"), "var/run run") fails Blocked {
    blockers: [:would_break(Fault { path: "/var/run/a", harm: :misdirected })],
  }
}

test "several folders can go to one home" {
  expect converted(
    "bin/a = 1, sbin/a -> /bin/a, usr/sbin/a -> /sbin/a, usr/sbin/b = 2",
    "bin usr/bin, sbin usr/sbin, usr/sbin usr/bin",
  ) == "bin -> usr/bin, sbin -> usr/bin, usr/bin/a = 1, usr/bin/b = 2, usr/sbin -> bin"
}

test "every blocker is reported" {
  before = tree_of("bin/a = 1, bin/b/, usr/bin/a = 2, usr/bin/b = 3, lib = 4")
  expect plan_for(before, "bin usr/bin, lib usr/lib") fails Blocked {
    blockers: [
      :not_a_folder("/lib"),
      :conflict("/usr/bin/a", "/bin/a", :files),
      :conflict("/usr/bin/b", "/bin/b", :kinds),
    ],
  }
}

test "a file that moves into a home's way is a blocker" {
  expect plan_for(tree_of("lib/x = 1, lib64/"), "lib usr/lib, lib64 usr/lib/x/64") fails Blocked {
    blockers: [:not_a_folder("/usr/lib/x")],
  }
}

test "the rehearsal blocks a conversion that would break a path" {
  before = tree_of("bin/a -> /link39, file = 1, {sketch.chain("link", 39, "file")}")
  expect plan_for(before, "bin usr/bin") fails Blocked {
    blockers: [:would_break(Fault { path: "/bin/a", harm: :lost })],
  }
}

test "a missing old folder isn't made by one pair, and then left unfolded by its own" {
  before = tree_of("sbin/a = 1, opt -> gone")
  expect plan_for(before, "sbin usr/sbin, usr/sbin opt/bin") fails Blocked {
    blockers: [:would_break(Fault { path: "/usr/sbin", harm: :not_folded })],
  }
}

test "an old folder isn't called folded, and then made real by another pair" {
  before = tree_of("bin/a = 1, usr/bin -> ../bin")
  expect plan_for(before, "bin usr/bin, usr/bin bin") fails Blocked {
    blockers: [:would_break(Fault { path: "/usr/bin", harm: :not_folded })],
  }
}

// A tree is blocked for just what the model finds wrong with it, and every clash is reported.
fn expect_deserved(before: Tree, pairs: Str, blockers: [Blocker]) {
  scene = "{pairs} in {sketch.of(before)} has the blockers {blockers}"

  // The rehearsal is a safety net, which a tree this small should never need.
  if blockers.any(blocker => blocker is :would_break(_)) { panic("a bad draft: {scene}") }

  moves = model.moves_of(before, pairs_of(pairs)) else {
    if blockers.all(blocker => blocker is :conflict(_, _, _)) { panic("bad pairs passed: {scene}") }
    return
  }

  clashes = model.clashes(before, moves)
  var unreported = clashes.map(((path, _)) => model.final_name(moves, path))
  for blocker in blockers {
    if blocker is :not_a_folder(name) and model.is_in_the_way(before, moves, name) { continue }
    :conflict(first, second, _) = blocker else panic("good pairs were refused: {scene}")
    if not clashes.has((first, second)) { panic("{first} and {second} don't clash: {scene}") }
    unreported.retain(name => name != model.final_name(moves, first))
  }

  if not unreported.is_empty() { panic("some of {clashes} were missed: {scene}") }
}

fn check_tangle(before: Tree, pairs: Str, edit rng: random.Rng) {
  first = plan_for(before, pairs) catch Blocked { blockers } {
    expect not blockers.is_empty()
    return expect_deserved(before, pairs, blockers)
  }

  expect_deserved(before, pairs, [])
  check_steps(before, pairs, first, edit rng)
}

// Wherever a run stops, every path is kept, and a second run finishes without breaking one.
fn check_steps(before: Tree, pairs: Str, first: Plan, edit rng: random.Rng) {
  paths_to_keep = model.paths_to_keep(before)
  is_pruning = first.goal.is_pruning

  // These are the two exceptions under "During a conversion" in NOTES.md.
  folds_run =
    first.goal.folds.any(fold => paths.is_run_time(fold.legacy) or paths.is_run_time(fold.home))
  is_seamless = not folds_run and not has_crossed_folder_links(before, pairs)
  shuffled = in_random_order(first, edit rng)
  for Stop { staged, phase, scene } in stops_of(before, pairs, shuffled) {
    if is_seamless { expect_kept(before, paths_to_keep, staged, scene) }
    second = plan_for(staged, pairs, is_pruning, without_journal) catch _ {
      panic("a second run is blocked: {scene}")
    }

    // With these pairs, the first run's journal makes no difference.
    expect plan_for(staged, pairs, is_pruning, first.interrupted()).steps == second.steps

    finished = second.steps.rehearse(staged)
    expect first.goal.folds.all(fold => finished.at(fold.legacy) is some(:link(_)))

    // A destination with a `..` has been filled, and its link keeps the meaning that it has now.
    straighten = Int(steps.Phase.straighten)
    if folds_run and phase > straighten and not second.steps.by_phase[straighten].is_empty() {
      expect_kept(staged, model.paths_to_keep(staged), finished, "a second run of {scene}")
      continue
    }

    expect_kept(before, paths_to_keep, finished, "a second run of {scene}")
    expect audit.faults(before, finished, Fingerprints {}) == []
    expect audit.differences(before, finished, Fingerprints {}) == []
    expect_pruning_finished(first, phase, staged, finished, scene)
  }

  after = shuffled.rehearse(before)
  after.each_below(paths.root, (path, _) => {
    expect not after.points_at_itself(path) or before.points_at_itself(path)
  })
}

// A second run prunes what the `first` would have, which stopped at `staged`, in `phase`.
fn expect_pruning_finished(first: Plan, phase: Int, staged: Tree, finished: Tree, scene: Str) {
  for link in first.pruned {
    name = first.final_name(link.path)
    if finished.at(name) is none { continue }

    // These are the two cases at the end of "Pruning" in NOTES.md.
    is_alive = model.meaning(finished, name) is not none
    if is_alive and phase <= Int(steps.Phase.clear) { continue }

    is_like_run_time = staged.at(link.path) is not none
      and model.reached(finished, name) is some(:missing(stop))
      and first.goal.folds.any(
        fold => paths.is_run_time(fold.legacy) and paths.is_within(stop, fold.home)
      )
    if not is_like_run_time { panic("{name} is left by a second run of {scene}") }
  }
}

fn expect_kept(before: Tree, paths_to_keep: [(Text, model.Reached)], after: Tree, scene: Str) {
  for (path, was) in paths_to_keep {
    is_kept = match was {
      :missing(destination) => model.reached(after, path, is_lenient: true)
        == model.reached(after, destination, is_lenient: true)
      else => model.reached(after, path) == was
    }

    if not is_kept { panic("{path} is broken by {scene}") }
  }

  // Midway, a path through a link to a folder may reach a real file by way of a link to it.
  for fault in audit.faults(before, after, Fingerprints {}) {
    if fault.harm is not :replaced_by_link { panic("{fault.path} is broken by {scene}") }
  }
}

// A link in a home leads into a legacy folder, and its rival to another of the folders that merge
// with that one. Two such links can each need the other to be replaced first (see "During a
// conversion" in NOTES.md).
fn has_crossed_folder_links(before: Tree, pairs: Str) -> Bool {
  surveyed = survey(before, pairs_of(pairs))
  surveyed.contests.any(contest => {
    standing = contest.rivals[0]
    standing.path == contest.path
      and standing.end is :folder(folder)
      and surveyed.layout.moves(folder)
      and contest.rivals.any(rival => rival.end is :folder(other) and other != folder)
  })
}

test "in a random tangle, each step keeps every path, and a second run can finish" (seed: u64) {
  var rng = random.new(seed)
  for pairs in tangles.pair_choices { check_tangle(tangles.random_tree(edit rng), pairs, edit rng) }
}

test "the same goes for a tangle with run-time links" (seed: u64) {
  var rng = random.new(seed)
  for pairs in tangles.pair_choices {
    check_tangle(tangles.random_run_time_tree(edit rng), pairs, edit rng)
  }
}

test "a path follows its run-time destination, even if a pair fills or moves that" (seed: u64) {
  var rng = random.new(seed)
  for pairs in [
    "lib run",
    "run usr/lib",
    "bin usr/bin, etc run/a",
    "bin run, usr/bin run",
    "run dev",
  ] {
    // In the second tree, /run is as tangled as the rest.
    drawn = sketch.of(tangles.random_run_time_tree(edit rng))
    for before in [tree_of(drawn), tree_of(drawn.replace("lib", "run"))] {
      approved = plan_for(before, pairs) catch Blocked { .. } { continue }
      check_steps(before, pairs, approved, edit rng)
    }
  }
}

test "a second run isn't misled by links that only look dead, or run-time, midway" {
  var rng = random.new(u64(each(0..8)))
  before = tree_of(
    each(
      "bin/a -> /run/a, lib/a -> /bin/a, usr/lib/a -> gone",
      "bin/a -> /etc, etc/b -> /run/a/b, run/",
      "bin/a -> /run/a, etc/a -> /bin/a, usr/bin/a -> /etc/a",
      "bin/c -> ../run, run/b -> c/b/.., run/c -> /run/b",
      "bin/a -> /run/a, bin/b -> a, bin/c -> b, run/c -> /gone",
      "bin/a -> b, bin/b = 1, run/",
      "bin/a -> b/, bin/b = 1, run/",
      "bin/a = 1, lib/a -> /run/a, run/a -> /gone, usr/lib/a = 2",
    )
  )
  pairs = "bin run, usr/bin run, lib usr/lib"
  check_steps(before, pairs, plan_for(before, pairs), edit rng)
}

test "a real run-time conflict blocks, even after an interrupted run" {
  before = tree_of("bin/, lib/a -> /run/a, usr/lib/a = 1")
  (pairs, interruption) =
    each(("lib usr/lib", some(without_journal)), ("bin run, lib usr/lib", none))
  expect plan_for(before, pairs, interruption: interruption) fails Blocked {
    blockers: [:conflict("/usr/lib/a", "/lib/a", :run_time)],
  }

  expect plan_for(before, "bin run, lib usr/lib", interruption: without_journal) fails Blocked {
    blockers: [:would_break(Fault { path: "/lib/a", harm: :misdirected })],
  }
}

test "whatever the pairs, a plan leaves each old folder missing, or a link to its new one" (
  seed: u64,
) {
  var rng = random.new(seed)
  before = tangles.random_tree(edit rng)
  for _ in 0..100 {
    pairs = tangles.random_pairs(edit rng)
    approved = plan_for(before, pairs) catch Blocked { .. } { continue }
    after = approved.steps.rehearse(before)
    for pair in pairs_of(pairs) {
      if not model.is_folded_or_missing(after, pair) {
        panic("{pair.legacy} isn't folded by {pairs} in {sketch.of(before)}")
      }
    }
  }
}

test "whatever the pairs, the work folder stays free, and just those that lead there are refused" (
  seed: u64,
) {
  var rng = random.new(seed), before = tangles.random_tree(edit rng)
  before.put("/b", :link(each("/", "/.foldroot-work", "usr/../.foldroot-work/a")))
  for _ in 0..20 {
    pairs = tangles.random_pairs(edit rng).replace("a", ".foldroot-work")
    is_named = pairs_of(pairs).any(pair => model.names_work_folder(before, pair))
    approved = plan_for(before, pairs) catch Blocked { blockers } {
      refusals = report.blocked(blockers)
        .count(line => line.starts_with("blocker: /.foldroot-work is reserved"))
      expect refusals == if is_named { 1 } else { 0 }
      continue
    }

    expect approved.steps.rehearse(before).at("/.foldroot-work") is none
    expect not is_named
  }
}

// Wherever a run stops, the same command finishes it, and has nothing left to do after that.
fn expect_repeatable(before: Tree, pairs: Str, first: Plan) {
  is_pruning = first.goal.is_pruning
  expect plan_for(first.steps.rehearse(before), pairs, is_pruning: is_pruning).steps == Steps {}

  // An older release left no journal, and without one a pair's own path may fail midway.
  var interruptions: List<Interruption> = [first.interrupted()]
  if not has_crossed_folder_links(before, pairs) { interruptions.push(without_journal) }

  for Stop { staged, scene, .. } in stops_of(before, pairs, first.steps) {
    for interruption in interruptions {
      second = plan_for(staged, pairs, is_pruning, interruption) catch _ {
        panic("a second run is blocked: {scene}")
      }

      last = plan_for(second.steps.rehearse(staged), pairs, is_pruning: is_pruning) catch _ {
        panic("a repeat is blocked: {scene}")
      }

      expect last.steps == Steps {}
    }
  }
}

test "whatever the pairs, a command that has succeeded succeeds again, and changes nothing" (
  seed: u64,
) {
  var rng = random.new(seed)
  before = tangles.random_tree(edit rng)
  for _ in 0..100 {
    pairs = tangles.random_pairs(edit rng)
    expect_repeatable(before, pairs, plan_for(before, pairs) catch Blocked { .. } { continue })
  }
}

test "a skipped pair that only seems not to fit midway doesn't stop a second run" {
  (before, pairs) = (tree_of("lib/, usr/lib/a -> /usr"), "usr/lib lib, b lib/a")
  expect_repeatable(before, pairs, plan_for(before, pairs))
}

test "the model agrees that a file in a home's way is a blocker" {
  var rng = random.new(0)
  drawn = "bin/, lib/c/b/, usr/lib/a -> /lib/c/b, usr/lib/c = 1"
  check_tangle(tree_of(drawn), "bin usr/lib/a, lib usr/lib", edit rng)
}

test "every way for three entries to want one name gets the model's verdict" {
  shapes: List<Text> = [" = 1", " = 2", "/", "/b = 1", "/b = 2", " -> gone", " -> .", " -> /c"]
  links: List<Text> = [" -> /bin/a", " -> /lib/a", " -> /usr/bin/a", " -> /dev/null", " -> ../run"]
  var drawn = "c = 1", rng = random.new(0)
  for path in ["bin/a", "lib/a", "usr/bin/a"] { drawn.add(", {path}{each(shapes + links)}") }
  check_tangle(tree_of(drawn), "bin usr/bin, lib usr/bin", edit rng)
}

// Returns the sketch of the tree once it's converted with --prune.
fn pruned(drawn: Str, pairs: Str = "bin usr/bin") -> Text {
  var rng = random.new(u64(each(0..4)))
  before = tree_of(drawn)
  approved = plan_for(before, pairs, is_pruning: true)
  expect_pruned_as_modeled(before, pairs, approved)
  check_steps(before, pairs, approved, edit rng)
  expect_repeatable(before, pairs, approved)
  sketch.of(approved.steps.rehearse(before))
}

// The plan is the one without --prune, less just the links that it lists, which are the model's.
fn expect_pruned_as_modeled(before: Tree, pairs: Str, approved: Plan) {
  plain = plan_for(before, pairs)
  unpruned = plain.steps.rehearse(before)
  dropped = plain.notes.filter_map(note => match note {
    :untangled(link, _) | :dead_loser(link, _, _) | :self_pointing(link, _) => link
    else => none
  })

  var after = copy unpruned, notes = copy plain.notes, moved = plain.moved, listed = List<Pruned>()
  for path in before.entry_paths().sorted() {
    some(:link(target)) = before.at(path) else continue
    name = plain.final_name(path)
    if dropped.has(path) { continue }
    if not model.is_pruned(before, path, unpruned, name, pairs_of(pairs)) { continue }

    listed.push(Pruned { path, target })
    after.remove(name)
    notes.retain(note => note is not :retargeted(link, _, _) or link != path)
    if name != path { moved -= 1 }
  }

  expect approved.pruned.sorted_by(link => link.path) == listed and plain.pruned == []
  expect sketch.of(approved.steps.rehearse(before)) == sketch.of(after)
  expect approved.notes == notes and approved.moved == moved
}

test "dead links and loops are pruned, whether or not they move, and their folders stay" {
  expect pruned("bin/d/a -> ../../gone, etc/a -> gone, usr/bin/e/a -> a, usr/bin/e/b -> a")
    == "bin -> usr/bin, etc/a -> gone, usr/bin/d/, usr/bin/e/"
}

test "a link that the conversion brings to life isn't pruned" {
  expect pruned("bin/a = 1, bin/b -> c, usr/bin/c -> a")
    == "bin -> usr/bin, usr/bin/a = 1, usr/bin/b -> c, usr/bin/c -> a"
}

test "a run-time link isn't pruned, nor one that becomes one" {
  expect pruned("bin/a -> /dev/null, usr/bin/b -> a")
    == "bin -> usr/bin, usr/bin/a -> /dev/null, usr/bin/b -> a"
}

test "a run-time link isn't pruned with a dead link that arrives at its destination" {
  expect pruned("bin/a -> /gone, run/b -> a", "bin run") == "bin -> run, run/b -> a"
}

test "a run-time link isn't pruned if its destination moves, even by a repeat" {
  expect pruned(
    "run/a -> later, run/b -> /run/later, run/c -> /gone, var/run/d -> gone",
    "run var/run",
  ) == "run -> var/run, var/run/a -> later, var/run/b -> /run/later"
}

test "a second run doesn't prune a run-time link that went through a link that's been dropped" {
  expect pruned("run/, var/run/a -> /run/a, var/run/b -> a", "run var/run")
    == "run -> var/run, var/run/b -> a"
  expect pruned("bin/a -> /run/a, bin/b -> a, new/a -> /run/a, run/", "run new, bin new")
    == "bin -> new, new/b -> a, run -> new"
  expect pruned("bin/a -> /run/a, bin/b -> a, lib/a -> /run/a", "bin run, lib run")
    == "bin -> run, lib -> run, run/b -> a"
}

test "a second run isn't blocked by a dead link that stops where a file is about to arrive" {
  expect pruned("new/a -> /gone, run/a = 1, run/b -> /new/a/b", "run new")
    == "new/a = 1, run -> new"
}

test "pruning is blocked if a repeat would take a run-time link for a dead one" {
  before = tree_of("bin/a = 1, run/b -> a/b")
  expect plan_for(before, "bin run") succeeds
  expect plan_for(before, "bin run", is_pruning: true) fails Blocked {
    blockers: [:would_break(Fault { path: "/run/b", harm: :not_pruned })],
  }
}

test "dead links in a run-time folder don't become run-time links halfway through pruning" {
  drawn = each(
    "bin/a -> /gone, bin/b -> a, run/c -> /bin/b",
    "bin/, run/a -> b, run/b -> a, run/c -> a",
    "bin/a -> /gone, bin/b -> /gone, run/a -> /bin/b, run/b -> /gone",
  )
  expect pruned(drawn, "bin run") == "bin -> run, run/"
}

test "a link isn't pruned if dropping a loop makes it a run-time link" {
  drawn = "bin/c -> /c, bin/d -> /gone, c -> /run/a/b, run/a -> a, usr/bin/a -> /c"
  expect pruned(drawn, "bin run, usr/bin run")
    == "bin -> run, c -> /run/a/b, run/c -> /c, usr/bin -> ../run"
}

test "a second run prunes a chain that only reaches a run-time folder once it's converted" {
  drawn = "bin/a -> /usr/bin/b, bin/b -> /etc/c, etc/c -> /gone"
  expect pruned(drawn, "bin usr/bin, etc run") == "bin -> usr/bin, etc -> run, run/, usr/bin/"
}

test "a link that the conversion would break blocks it, and isn't pruned" {
  before = tree_of("bin/, file = 1, usr/bin/a -> /link39, {sketch.chain("link", 39, "bin")}")
  expect plan_for(before, "bin usr/bin", is_pruning: each(false, true)) fails Blocked {
    blockers: [:would_break(Fault { path: "/usr/bin/a", harm: :lost })],
  }
}

test "pruning can remove the link that would have blocked a repeat" {
  before = tree_of("bin/a -> gone, old -> usr/bin, usr/bin/, x -> gone")
  pairs = "old/a/b x/y, bin usr/bin"
  expect plan_for(before, pairs) fails Blocked { blockers: [:on_repeat(:not_a_folder("/old/a"))] }
  expect_repeatable(before, pairs, plan_for(before, pairs, is_pruning: true))
}

test "pruning can remove the link that would have arrived at a skipped old folder's name" {
  (before, pairs) = (tree_of("lib/b -> gone, f = 1"), "lib a, a/b f/c")
  expect plan_for(before, pairs) fails Blocked {
    blockers: [:would_break(Fault { path: "/a/b", harm: :not_folded })],
  }

  expect_repeatable(before, pairs, plan_for(before, pairs, is_pruning: true))
}

test "pruning is blocked if it would change a skipped pair, so that a repeat would refuse it" {
  (before, pairs) = (tree_of("new/a -> gone"), "old new, old new/a/b")
  expect plan_for(before, pairs) succeeds
  expect plan_for(before, pairs, is_pruning: true) fails Blocked {
    blockers: [:on_repeat(:overlap("/old", "/old")), ..],
  }
}

// Returns the plan with --prune, if there's one both with it and without. Pruning can change what a
// skipped pair means. Otherwise it changes no blocker, and adds one only for a run-time link.
fn pruning_plan(before: Tree, pairs: Str) -> Plan? {
  plain = plan_for(before, pairs) catch Blocked { blockers } {
    is_about_pairs = blockers.all(
      blocker => blocker is :on_repeat(_) | :would_break(Fault { harm: :not_folded, .. })
    )
    approved = plan_for(before, pairs, is_pruning: true) catch again {
      expect again.blockers == blockers or is_about_pairs
      return none
    }

    expect is_about_pairs
    expect_repeatable(before, pairs, approved)
    return none
  }

  plan_for(before, pairs, is_pruning: true) catch Blocked { blockers } {
    for blocker in blockers {
      if blocker is :on_repeat(_) { continue }
      :would_break(Fault { path: name, harm: :not_pruned }) = blocker else {
        scene = "{pairs} in {sketch.of(before)}: {report.blocked(blockers)}"
        panic("pruning blocks {scene}")
      }

      expect before.entry_paths().any(path => {
        before.resolve(path).end.is_run_time() and plain.final_name(path) == name
      })
    }

    return none
  }
}

test "in a random tangle, the model's links are pruned, wherever the first run stops" (seed: u64) {
  var rng = random.new(seed)
  for pairs in tangles.pair_choices
      + ["lib run", "run usr/lib", "bin run, usr/bin run", "bin usr/bin, etc run/a"] {
    var drawn = sketch.of(
      if rng.chance(0.5) {
        tangles.random_tree(edit rng)
      } else {
        tangles.random_run_time_tree(edit rng)
      }
    )
    if pairs.contains("run") and rng.chance(0.5) { drawn = drawn.replace("lib", "run") }

    before = tree_of(drawn)
    approved = pruning_plan(before, pairs) else continue
    expect_pruned_as_modeled(before, pairs, approved)
    check_steps(before, pairs, approved, edit rng)
  }
}

test "whatever the pairs, the model's links are pruned, and a repeat prunes no more" (seed: u64) {
  var rng = random.new(seed)
  before = tangles.random_tree(edit rng)
  for _ in 0..30 {
    pairs = tangles.random_pairs(edit rng)
    approved = pruning_plan(before, pairs) else continue
    expect_pruned_as_modeled(before, pairs, approved)
    expect_repeatable(before, pairs, approved)
  }
}

// Stops a run after each step, with each phase in a random order, and stops the next run somewhere
// too. Whichever run finishes has to fold just what the first set out to, and keep every path.
fn expect_finished(before: Tree, pairs: Str, first: Plan, edit rng: random.Rng) {
  for stop in stops_of(before, pairs, in_random_order(first, edit rng)) {
    var again = copy stop.staged, interruption = first.interrupted()
    for _ in 0..2 {
      scene = scene_of(before, pairs, again)
      next = plan_for(
        again, pairs, first.goal.is_pruning, interruption,
      ) catch Blocked { blockers } {
        panic("a later run is blocked: {scene}: {report.blocked(blockers)}")
      }

      if next.goal.folds != first.goal.folds.filter(fold => again.is_folder(fold.legacy)) {
        panic("a later run folds {next.goal.folds}: {scene}")
      }

      expect first.goal.unmet(before, next.steps.rehearse(again)) == []
      next_steps = in_random_order(next, edit rng).by_phase.flat_map(phase => copy phase)
      for taken in next_steps[..rng.between(0, next_steps.size)] { taken.rehearse(edit again) }
      interruption.intents.push(next.intent)
    }
  }
}

// Trees and pairs that were hard to finish. Random ones seldom come near them.
const hard_cases: List<(Text, Text)> = [
  (
    "bin/a -> ../usr/bin, lib/a -> ../bin/a, usr/bin/a -> /bin, usr/lib -> ../lib",
    "bin usr/lib/a, lib usr/lib",
  ),
  (
    "bin/a -> ../usr/bin, etc/a -> ../lib/a, lib/, usr/bin/, usr/lib/",
    "bin usr/bin, usr/lib bin/a, bin/a/a etc/a/a, lib bin/a",
  ),
  ("etc -> run/a, run/a -> ../usr/bin/c, usr/", "run usr/run, usr/bin run/a/a"),
  (
    "bin/a -> /usr/bin/a, run/a -> /bin/a, run/b -> ../bin, usr/bin -> ../bin",
    "run/b usr/bin, run usr/bin/b",
  ),
  (
    "bin/a -> /usr/bin/a, etc/, lib/a -> /bin/a, usr/bin/a -> /lib/a, usr/bin/b -> /etc",
    "usr/bin/b/a bin/a/a, lib etc, bin usr/bin",
  ),
  (
    "bin/a -> ../usr/bin, bin/b -> /usr/run/a, run -> usr/run, usr/bin/, usr/run/a -> ../bin/c",
    "usr/bin/a bin/b/b, usr/run bin/a, run usr/run",
  ),
  (
    "b -> ., run/b -> a, usr/bin/a -> ../../run, usr/lib -> run/b/../., usr/run/a -> /usr/bin/a",
    "run usr/run, b/c usr/lib",
  ),
]

fn check_finishing(before: Tree, pairs: Str, edit rng: random.Rng) {
  first = plan_for(before, pairs, is_pruning: rng.chance(0.4)) catch Blocked { .. } { return }
  expect_finished(before, pairs, first, edit rng)
}

test "whatever links the pairs are named through, a command that has begun can be finished" (
  seed: u64,
) {
  var rng = random.new(seed)
  for _ in 0..50 {
    drawn = tangles.random_linked_tree(edit rng)
    top = ["bin", "etc", "lib", "usr", "run"][rng.below(5)]
    pairs = tangles.random_linked_pairs(edit rng, drawn).replace(top, "run")
    check_finishing(tree_of(sketch.of(drawn).replace(top, "run")), pairs, edit rng)
  }

  for (drawn, pairs) in hard_cases {
    check_finishing(tree_of(drawn), pairs, edit rng)
    check_finishing(tangles.damaged(edit rng, tree_of(drawn)), pairs, edit rng)
    check_finishing(tree_of(drawn), "{pairs}, {tangles.random_pairs(edit rng)}", edit rng)
  }
}

test "a skipped pair is refused if the next run could make something else of a dead link on its way" {
  (drawn, pairs, folder, name) = each(
    // Either of two dead links may win, and one would come to life.
    ("bin/a -> b, usr/bin/a -> gone, usr/bin/b/", "old usr/bin/a", "/usr/bin/a", "/usr/bin/a"),
    // Half of a loop may stay.
    ("bin/a -> /l, f = 1, l -> /usr/bin/a", "usr/bin/a f/x", "/usr/bin/a", "/usr/bin/a"),
    // A link with a detour comes to life.
    ("bin/d/, l -> usr/bin/d/../d, usr/bin/", "old l", "/l", "/l"),
  )
  before = tree_of(drawn)
  expect plan_for(before, "bin usr/bin") succeeds
  expect plan_for(before, "bin usr/bin, {pairs}") fails Blocked { blockers }
    and blockers == [:unsure(folder, name)]
}

test "a skipped pair isn't refused for a dead link that comes to life, or is dropped, either way" {
  before = tree_of(
    each("lib/, usr/lib64 -> lib", "lib/, usr/lib64 -> ../usr/lib", "lib/64 -> /usr/lib/64")
  )
  pairs = "lib usr/lib, lib64 usr/lib64, lib32 usr/lib/64"
  expect_repeatable(before, pairs, plan_for(before, pairs))
}

test "a loop doesn't become a run-time link while it's being dropped from run-time folders" {
  var rng = random.new(u64(each(0..8)))
  before = tree_of(
    each("dev/shm/a -> /run/shm/a/b, run/shm/a -> a", "dev/shm/a -> a, run/shm/a -> /dev/shm/a/b")
  )
  pairs = "dev/shm run/shm"
  expect_finished(before, pairs, plan_for(before, pairs), edit rng)
}
