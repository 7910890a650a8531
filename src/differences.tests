import random
import sha256
import ./fingerprints { Digest }
import ./model
import ./plan { Blocked }
import ./record
import ./sketch { file_numbered, tree_of, usual }
import ./tangles
import ./tree { Access }

// Goes by way of a record's text, and has digests only for the files that are asked for.
fn verify(before: Tree, after: Tree, all: Fingerprints) -> List<Fault> {
  made = record.parse(record.text_of(before, all)) else panic("a new record is whole")
  wanted = files_to_read(made.tree, after)
  var read_anew = copy all
  read_anew.digests.retain((file, _) => wanted.has(file))
  made.judge(after, read_anew)
}

// Each file's bytes are its number.
fn verify_numbered(before: Tree, after: Tree) -> List<Fault> {
  digests = Map.of(before.files() + after.files(), ((_, file)) => {
    (file, Digest.regular(sha256.sha256("{file.inode}"), none))
  })

  verify(before, after, Fingerprints { digests })
}

fn listed(before: Str, after: Str) -> Text {
  verify_numbered(tree_of(before), tree_of(after))
    .map(fault => "{fault.path} {fault.harm.name}")
    .join(", ")
}

test "new entries, dead links and folding don't count" {
  expect listed(
    "bin/ls = 1, bin/X11 -> ., usr/bin/ls -> /bin/ls, gone -> nowhere, loop -> loop",
    "bin -> usr/bin, usr/bin/ls = 1, usr/bin/X11 -> ., usr/bin/new = 2, gone = 3",
  ) == ""
}

test "nothing is listed below a folder that fails" {
  expect listed("a/b/c = 1, a-b = 1, ab = 1", "") == "/a lost, /a-b lost, /ab lost"
  expect listed("a/b/c = 1", "a/b = 1") == "/a/b changed"
  expect listed("lib/d/a = 1, lib64 -> lib", "lib64/d/") == "/lib lost"
  expect listed("lib/d/a = 1, lib64 -> lib", "lib/d/a = 1, lib64/") == "/lib64/d lost"
}

test "an entry is listed by its own path, even if another is shorter" {
  expect listed("l -> usr/lib, usr/lib/a = 1", "l -> usr/lib, usr/lib/a = 2")
    == "/usr/lib/a other_bytes"
  expect listed("l -> usr/lib, usr/lib/a = 1", "l/a = 3, usr/lib/") == "/usr/lib/a lost"
}

test "if its own path passes, an entry is listed once, by a shortest path that fails" {
  before = "lib/a = 1, a/l -> /lib, y -> lib, z -> lib"
  expect listed(before, "lib/a = 1, a/l/, y/a = 2, z/") == "/y/a other_bytes"
  expect listed(before, "lib/a = 1, a/l/, y -> lib, z/a = 1") == "/a/l/a lost"
  expect listed(before, "lib/a = 1, a/l -> /y, y -> lib, z/a -> /lib/a") == "/z/a replaced_by_link"
}

test "a path that has come to need too many links fails, beside any other difference" {
  rest = sketch.chain("link", 39, "usr")
  expect listed("bin/d/a = 1, f = 1", "bin -> link39, usr/d -> e, usr/e/a = 2, {rest}")
    == "/bin/d lost, /f lost"
}

test "a copy of what's at a run-time link's destination won't do" {
  expect listed("a -> /run/a", "a = 1, run/a = 1") == "/a misdirected"
}

test "a run-time link has to share even its destination's dead end" {
  expect listed("a -> /run/a", "a -> /run/a, {each("run -> run", "run = 1")}") == ""
  expect listed("a -> /run/a", "a -> {each("a", "f", "f/a")}, f = 1, run -> run")
    == "/a misdirected"
  expect listed("a -> /run/a", "a -> /run/a, run -> a") == "/a misdirected"
}

test "as in a conversion, the links to folders in one path aren't added up" {
  // /bin/X/X/.../a takes twice as many links afterward, so twenty of them are too many.
  expect listed("bin/a = 1, bin/X -> /bin", "bin -> usr/bin, usr/bin/a = 1, usr/bin/X -> /bin")
    == ""
}

// Returns the reason for a file that has been replaced, by another or by a link to another.
fn reason(was: Digest, now: Digest, access: Access = usual, is_link: Bool = false) -> Harm? {
  old_file = File { ..file_numbered(1), is_regular: was is :regular(_, _) }
  file = File { ..file_numbered(2), is_regular: now is :regular(_, _), access }
  var before = Tree.new(), after = tree_of("a -> b")
  before.put("/a", :file(old_file))
  after.put(if is_link { "/b" } else { "/a" }, :file(file))
  all = Fingerprints { digests: Map.of_pairs([(old_file, was), (file, now)]) }
  verify(before, after, all).first()?.harm
}

test "the reason is the first that fits" {
  (plain, labeled) = (Digest.regular([1; 32], none), Digest.regular([1; 32], [9; 32]))
  (null, zero) = (Digest.special(:char_device, 1, 3), Digest.special(:char_device, 1, 5))
  other = each(
    Access { ..usual, mode: 0o4755 },
    Access { ..usual, user: 1 },
    Access { ..usual, group: 1 },
  )
  is_link = each(false, true)
  expect reason(plain, null, other, is_link) == :changed
  expect reason(null, plain, other, is_link) == :changed
  expect reason(null, zero, other, is_link) == :changed
  expect reason(null, :special(:block_device, 1, 3), other, is_link) == :changed
  expect reason(plain, :regular([2; 32], [9; 32]), other, is_link) == :other_bytes
  expect reason(plain, labeled, other, is_link) == :other_access
  expect reason(null, null, other, is_link) == :other_access
  expect reason(plain, labeled, usual, is_link) == :other_attributes
  expect reason(labeled, :regular([1; 32], [8; 32]), usual, is_link) == :other_attributes
  for same in [plain, labeled, null] {
    expect reason(same, same, usual, is_link) == if is_link { :replaced_by_link } else { none }
  }
}

test "only the files that old paths reach are read" {
  wanted = files_to_read(
    tree_of("a = 1, d/, mask -> /dev/null, dead -> gone, l -> e, e/b = 2"),
    tree_of("a = 4, d = 5, mask = 6, dead = 7, l/b = 8, e/b = 2, new = 9"),
  )
  expect wanted.map(file => file.inode).sorted() == [2, 4, 8]
}

const depth = 5

fn name_count(path: Str) -> Int { path.count("/") }

fn expect_as_modeled(before: Tree, after: Tree) {
  found = verify_numbered(before, after)
  scene = "{sketch.of(before)} became {sketch.of(after)}, which gave {found}"
  failures = model.failures(before, after, depth)
  for fault in found.filter(fault => name_count(fault.path) <= depth) {
    if model.has_dead_destination(before, after, fault.path) { continue }
    failure = failures.first_where(failure => failure.path == fault.path)
      else panic("{fault.path} passes: {scene}")
    if failure.reason != fault.harm.message { panic("expected {failure}: {scene}") }
  }

  for entry, ways in failures.group_by(failure => failure.entry) {
    if model.has_dead_destination(before, after, entry) { continue }
    best = ways.min_by(way => name_count(way.path)) else panic("a group isn't empty")
    lines = found.filter(fault => ways.any(way => way.path == fault.path))
    is_right = match model.first_to_fail(before, after, entry) {
      some(path) if path == entry => found.any(fault => fault.path == entry) and lines.size <= 1
      some(_) => lines.is_empty()
      none => lines is [line] and name_count(line.path) == name_count(best.path)
    }

    if not is_right { panic("{entry} is listed wrongly: {scene}") }
  }

  expect found.map(fault => fault.path).is_sorted()
}

test "a random tangle that's converted verifies, and once it's damaged, the model agrees" (
  seed: u64,
) {
  var rng = random.new(seed)
  for pairs in tangles.pair_choices {
    before = if rng.chance(0.5) {
      tangles.random_tree(edit rng)
    } else {
      tangles.random_run_time_tree(edit rng)
    }

    expect verify_numbered(before, before) == []
    expect_as_modeled(before, tangles.damaged(edit rng, before))

    survey = plan.survey(before, sketch.pairs_of(pairs))
    approved = plan.make(before, survey, Fingerprints {}) catch Blocked { .. } { continue }
    after = approved.steps.rehearse(before)
    expect verify_numbered(before, after) == []
    expect_as_modeled(before, tangles.damaged(edit rng, after))
  }
}
