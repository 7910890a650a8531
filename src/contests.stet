// Decides which entry gets a name that several want, and whether they can share it at all.
import ./findings { Blocker }
import ./fingerprints { Fingerprints }
import ./layout { Layout }
import ./tree { End, Entry, File, Tree }

// An entry as it is before the conversion, and where it leads.
pub data Rival { path: Text, entry: Entry, end: End, hops: Int }

// The entries that would all be at `path` afterward. Usually there's just one. If an entry is
// already there, it comes first.
pub data Contest { path: Text, rivals: List<Rival> } where not rivals.is_empty()

// Returns a contest for each name that an entry moves to. A folder comes before what is in it.
pub fn all(staged: Tree, layout: Layout) -> List<Contest> {
  var sources = Map<Text, List<Text>>()
  for fold in layout.folds {
    sources.get_or_insert(fold.home, []).push(fold.legacy)
    staged.each_below(fold.legacy, (path, _) => {
      sources.get_or_insert(layout.home_of(path), []).push(path)
    })
  }

  var contests = List<Contest>()
  for path, arriving in sources {
    rivals = ([path] + arriving).filter_map(source => rival_at(staged, source))
    contests.push(Contest { path, rivals })
  }

  contests.sort_by(contest => contest.path[..])
  contests
}

fn rival_at(staged: Tree, path: Str) -> Rival? {
  entry = try staged.at(path)
  resolution = staged.resolve(path)
  Rival { path, entry, end: resolution.end, hops: resolution.hops }
}

// A real entry beats a link, and a link that works beats one that doesn't. After that, the one that
// goes through the fewest links wins, and then the one that's already in place.
//
// That untangles every chain at once. The winner only depends on entries that need fewer links than
// it does, and so do the winners of their names, so none can come to depend on itself.
pub fn Contest.winner(self) -> read Rival {
  claim @rivals.has(result)
  claim if result.entry is :link(_) {
    every rival in @rivals { rival.entry is :link(_) }
  }

  var best = 0
  for at, rival in @rivals {
    if rival.rank() < @rivals[best].rank() { best = at }
  }

  @rivals[best]
}

fn Rival.rank(self) -> (Bool, Bool, Int) { (@entry is :link(_), not @end.exists(), @hops) }

// The files whose digests `blocker` needs. Those of different sizes differ without being read.
pub fn Contest.files_to_read(self) -> List<(Text, File)> {
  files =
    @rivals.filter_map(rival => if rival.end is :file(path, file) { (path, file) } else { none })
  files.filter(((_, file)) => {
    file.is_regular and files.any(((_, other)) => other != file and other.size == file.size)
  })
}

// No two of the rivals lead to different files.
pub spec fn Contest.has_one_file(self, prints: Fingerprints) -> Bool {
  every a in @rivals {
    every b in @rivals {
      if a.end is :file(_, first) and b.end is :file(_, second) { prints.are_same(first, second) }
    }
  }
}

// Returns why the rivals can't share the name, if they can't.
pub fn Contest.blocker(self, layout: Layout, prints: Fingerprints) -> Blocker? {
  claim if result is none { @has_one_file(prints) }

  for a in @rivals {
    for b in @rivals {
      if difference(a, b, layout, prints) is some(kind) { return :conflict(a.path, b.path, kind) }
    }
  }

  none
}

fn difference(a: Rival, b: Rival, layout: Layout, prints: Fingerprints) -> findings.Difference? {
  if a.entry is :folder(first) and b.entry is :folder(second) and first != second { return :access }
  if not a.end.exists() or not b.end.exists() { return none }

  if a.end is :file(_, first) and b.end is :file(_, second) {
    if prints.are_same(first, second) { return none }
    return if first.access == second.access { :files } else { :access }
  }

  if a.end is :folder(first) and b.end is :folder(second) {
    return if layout.home_of(first) == layout.home_of(second) { none } else { :folders }
  }

  :kinds
}
