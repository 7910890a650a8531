// Decides which entry gets a name that several want, and whether they can share it at all.
import ./findings { Blocker }
import ./fingerprints { Fingerprints }
import ./layout { Layout }
import ./placeholders
import ./tree { End, Entry, File, Tree }

// An entry as it is before the conversion, and where it leads.
pub data Rival { path: Text, entry: Entry, end: End, hops: Int }

// The entries that would all be at `path` afterward. Usually there's just one. If an entry is
// already there, it comes first.
pub data Contest { path: Text, rivals: List<Rival> } where not rivals.is_empty()

// The entry at `path` is called `name` already, or would be afterward.
pub spec fn wants(layout: Layout, path: Str, name: Str) -> Bool {
  path == name or (layout.new_name(path) is some(moved) and moved == name)
}

// The rivals are just the entries of the tree that want this name.
pub spec fn Contest.is_exact(self, staged: Tree, layout: Layout) -> Bool {
  (every path: Text {
    if rival_at(staged, path) is some(rival) and wants(layout, path, @path) { @rivals.has(rival) }
  })
    and every rival in @rivals {
      rival_at(staged, rival.path) == rival and wants(layout, rival.path, @path)
    }
}

// Each name that an entry moves to has a contest, which leaves out no rival.
pub spec fn are_complete(contests: [Contest], staged: Tree, layout: Layout) -> Bool {
  (every contest in contests { contest.is_exact(staged, layout) }) and every path: Text {
    if staged.at(path) is not none and layout.new_name(path) is some(name) {
      any contest in contests { contest.path == name }
    }
  }
}

// Returns a contest for each name that an entry moves to. A folder comes before what is in it.
pub fn all(staged: Tree, layout: Layout) -> List<Contest> {
  claim are_complete(result, staged, layout)

  var contests = List<Contest>()
  for name, arriving in arrivals(staged, layout) {
    contests.push(contest_for(staged, layout, name, arriving))
  }

  contests.sort_by(contest => contest.path[..])
  contests
}

// Returns the paths of the entries that move, by the names that they move to.
fn arrivals(staged: Tree, layout: Layout) -> Map<Text, List<Text>> {
  claim every path: Text {
    if staged.at(path) is not none and layout.new_name(path) is some(name) {
      result.get(name) is some(arriving) and arriving.has(path)
    }
  }

  claim every name, arriving in result {
    every path in arriving { layout.new_name(path) == name }
  }

  var by_name = Map<Text, List<Text>>()
  entry_paths = staged.entry_paths()
  for at, path in entry_paths {
    // Each path so far that moves is listed under its new name.
    invariant every done in entry_paths[..at] {
      if layout.new_name(done) is some(name) {
        by_name.get(name) is some(arriving) and arriving.has(done)
      }
    }

    if layout.new_name(path) is some(name) { by_name.get_or_insert(name, []).push(path) }
  }

  by_name
}

fn contest_for(staged: Tree, layout: Layout, name: Str, arriving: [Text]) -> Contest {
  proved require every path: Text {
    if staged.at(path) is not none and layout.new_name(path) == name { arriving.has(path) }
  }

  proved require every path in arriving { layout.new_name(path) == name }
  claim result.path == name and result.is_exact(staged, layout)

  // They are in the order of the pairs, since a tie goes to the first.
  var sources = arriving.sorted_by(path => layout.position_of(path))
  sources.insert(0, name)
  Contest { path: name, rivals: sources.filter_map(source => rival_at(staged, source)) }
}

pub fn rival_at(staged: Tree, path: Str) -> Rival? {
  claim (result is none) == (staged.at(path) is none)
  claim if result is some(rival) {
    rival.path == path and staged.at(path) == rival.entry and rival.end == staged.resolve(path).end
  }

  entry = try staged.at(path)
  resolution = staged.resolve(path)
  Rival { path, entry, end: resolution.end, hops: resolution.hops }
}

// A real entry beats a link, and a link that works, now or at run time, beats a dead one. After
// that, the one that goes through the fewest links wins, and then the one that's already in place.
//
// That untangles every chain at once. The winner only depends on entries that need fewer links than
// it does, and so do the winners of their names, so none can come to depend on itself.
pub fn Contest.winner(self) -> read Rival {
  claim @rivals.has(result)
  claim if result.entry is :link(_) {
    every rival in @rivals { rival.entry is :link(_) }
  }

  var best = 0
  for at, rival in @rivals {
    if rival.rank() < @rivals[best].rank() { best = at }
  }

  @rivals[best]
}

// An interrupted run leaves a placeholder for a link that has lost, so that has to lose again.
fn Rival.rank(self) -> (Bool, Bool, Bool, Int) {
  (@entry is :link(_), @end.is_dead(), placeholders.is_for_dropped(@path, @entry), @hops)
}

// Halfway through a fold such as /var/run into /run, a link and its own copy can seem to differ at
// run time. That mustn't stop the next run, so it's left to the rehearsal to say if they really do.
fn Rival.is_unsettled(self, layout: Layout) -> Bool {
  @end is :missing(path, _) and layout.is_half_merged(path)
}

// The files whose digests `blocker` needs. Those of different sizes differ without being read.
pub fn Contest.files_to_read(self) -> List<(Text, File)> {
  // Two copies are never taken for different files just because one wasn't read.
  claim every a in @rivals {
    every b in @rivals {
      if a.end is :file(path, file) and b.end is :file(_, other) {
        if file.is_regular and file != other and file.size == other.size {
          result.has((path, file))
        }
      }
    }
  }

  files =
    @rivals.filter_map(rival => if rival.end is :file(path, file) { (path, file) } else { none })
  files.filter(((_, file)) => {
    file.is_regular and files.any(((_, other)) => other != file and other.size == file.size)
  })
}

// The entry at `a` moves to a name that the one at `b` wants, and they lead to different files.
pub spec fn clash(staged: Tree, layout: Layout, prints: Fingerprints, a: Str, b: Str) -> Bool {
  layout.new_name(a) is some(name)
    and wants(layout, b, name)
    and rival_at(staged, a) is some(Rival { end: :file(_, first), .. })
    and rival_at(staged, b) is some(Rival { end: :file(_, second), .. })
    and not prints.are_same(first, second)
}

// No two of the rivals lead to different files.
pub spec fn Contest.has_one_file(self, prints: Fingerprints) -> Bool {
  every a in @rivals {
    every b in @rivals {
      if a.end is :file(_, first) and b.end is :file(_, second) { prints.are_same(first, second) }
    }
  }
}

// Each rival of a run-time link is dead, or has the same destination.
pub spec fn Contest.has_one_destination(self, layout: Layout) -> Bool {
  every a in @rivals {
    every b in @rivals {
      if a.end.is_run_time() and not a.is_unsettled(layout) and not b.is_unsettled(layout) {
        b.end.is_dead() or b.end == a.end
      }
    }
  }
}

// Two rivals can share a name if one is a dead link, or they lead to one file or its copies, or to
// folders that become one and, if both are real, have the same mode, owner and ACL, or to one
// run-time destination.
pub spec fn can_share(a: Rival, b: Rival, layout: Layout, prints: Fingerprints) -> Bool {
  if a.entry is :folder(first) and b.entry is :folder(second) and first != second { return false }
  match (a.end, b.end) {
    (:file(_, first), :file(_, second)) => prints.are_same(first, second)
    (:folder(first), :folder(second)) =>
      (layout.new_name(first) else first) == (layout.new_name(second) else second)
    (:file(_, _), :folder(_)) | (:folder(_), :file(_, _)) => false
    else => a.end.is_dead() or b.end.is_dead() or a.end == b.end
  }
}

// Returns why the rivals can't share the name, if they can't.
pub fn Contest.blocker(self, layout: Layout, prints: Fingerprints) -> Blocker? {
  claim if result is none { @has_one_file(prints) and @has_one_destination(layout) }
  claim if result is some(blocker) {
    blocker is :conflict(first, second, _) and any a in @rivals {
      any b in @rivals {
        a.path == first and b.path == second and not can_share(a, b, layout, prints)
      }
    }
  }

  for a in @rivals {
    for b in @rivals {
      if conflict_between(a, b, layout, prints) is some(reason) {
        return :conflict(a.path, b.path, reason)
      }
    }
  }

  none
}

fn conflict_between(
  a: Rival,
  b: Rival,
  layout: Layout,
  prints: Fingerprints,
) -> findings.ConflictReason? {
  if a.entry is :folder(first) and b.entry is :folder(second) and first != second {
    return if first.access == second.access { :acls } else { :access }
  }

  if a.end.is_dead() or b.end.is_dead() { return none }
  if a.is_unsettled(layout) or b.is_unsettled(layout) { return none }
  if a.end.is_run_time() or b.end.is_run_time() {
    return if a.end == b.end { none } else { :run_time }
  }

  if a.end is :file(_, first) and b.end is :file(_, second) {
    if prints.are_same(first, second) { return none }
    return if first.access == second.access { :files } else { :access }
  }

  if a.end is :folder(first) and b.end is :folder(second) {
    return if layout.home_of(first) == layout.home_of(second) { none } else { :folders }
  }

  :kinds
}
