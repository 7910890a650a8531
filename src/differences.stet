// Judges a tree against a recorded one. The rules are a conversion's, but a person reads the
// result, so each entry is listed at most once, and with the exact reason.
part of audit

// Returns the paths of `recorded` that fail in `staged`, in the order of a record's lines.
pub fn differences(recorded: Tree, staged: Tree, prints: Fingerprints) -> List<Fault> {
  claim if result.is_empty() {
    every names: [Text] {
      is_kept(last_route(recorded, "", names), last_route(staged, "", names), staged, prints)
    }
  }

  pairs = reachable_pairs(recorded, staged)
  own = own_faults(recorded, staged, pairs, prints)

  // The pairs with the shortest paths come first, so an entry's first fault is the one to keep.
  var by_entry = copy own
  for pair, via in pairs {
    invariant if by_entry.is_empty() {
      own.is_empty() and every done, _ in pairs {
        _rest.has(done) or is_sound(recorded, staged, pairs, done, prints)
      }
    }

    in_pair = faults_in(recorded, staged, pairs, pair, via, prints)
    for (entry, fault) in to_list(recorded, staged, pair, in_pair, own, prints) {
      if not by_entry.has(entry) { by_entry[entry] = fault }
    }
  }

  found = by_entry.values().sorted_by(fault => escaped(fault.path))
  if not found.is_empty() { return found }

  prove every names: [Text] {
    is_kept(last_route(recorded, "", names), last_route(staged, "", names), staged, prints)
  } by {
    sound_pairs_keep(recorded, staged, pairs, Counterparts { before: "", after: "" }, names, prints)
  }

  found
}

// Returns the files of `staged` whose digests `differences` needs. A new file is never among them.
pub fn files_to_read(recorded: Tree, staged: Tree) -> Set<File> {
  var wanted = Set<File>()
  for pair, _ in reachable_pairs(recorded, staged) {
    for name, _ in recorded.folders.get(pair.before) else panic("a pair is two folders") {
      some(Route { end: :file(_, was), .. }) = route_of(recorded, pair.before, name) else continue
      some(Route { end: :file(_, now), .. }) = route_of(staged, pair.after, name) else continue
      if was.is_regular == now.is_regular { wanted.add(now) }
    }
  }

  wanted
}

// Returns the faults of the entries' own paths, by path, apart from any below a folder that fails.
fn own_faults(
  recorded: Tree,
  staged: Tree,
  pairs: Map<Counterparts, Text>,
  prints: Fingerprints,
) -> Map<Text, Fault> {
  var found = Map<Text, Fault>()
  recorded.each_below(paths.root, (path, _) => {
    if is_below(path, found) { return }
    (was, now) = (whole_route(recorded, path), whole_route(staged, path))
    harm = harm_to(was, now, due_end(was.end, staged), pairs, prints) else return
    found[path] = Fault { path, harm: detailed(harm, was.end, now.end, prints) }
  })

  found
}

// Returns a pair's faults with their entries' own paths, apart from any below a folder that fails.
fn to_list(
  recorded: Tree,
  staged: Tree,
  pair: Counterparts,
  in_pair: [Fault],
  own: Map<Text, Fault>,
  prints: Fingerprints,
) -> List<(Text, Fault)> {
  claim if own.is_empty() { result.size == in_pair.size }

  var listed = List<(Text, Fault)>()
  for fault in in_pair {
    name = paths.name(fault.path)
    entry = paths.join(pair.before, name)
    if is_below(entry, own) or is_below(fault.path, own) { continue }
    (was, now) = (recorded.resolve(name, pair.before).end, staged.resolve(name, pair.after).end)
    listed.push((entry, Fault { ..fault, harm: detailed(fault.harm, was, now, prints) }))
  }

  listed
}

// Unlike `route_of`, this holds all of a path to Linux's limit on links.
fn whole_route(staged: Tree, path: Str) -> Route {
  is_link = staged.resolve(paths.parent(path)).end is :folder(folder)
    and staged.entry(folder, paths.name(path)) is some(:link(_))
  Route { end: staged.resolve(path).end, is_link }
}

fn is_below(path: Str, failed: Map<Text, Fault>) -> Bool {
  claim if failed.is_empty() { not result }

  var folder = paths.parent(path)
  while folder != paths.root and not failed.has(folder) { folder = paths.parent(folder) }
  folder != paths.root
}

// Says how two files differ, if they are of one kind.
fn detailed(harm: Harm, was: End, now: End, prints: Fingerprints) -> Harm {
  (:changed, :file(_, old_file), :file(_, file)) = (harm, was, now) else return harm
  match (prints.digests.get(old_file), prints.digests.get(file)) {
    (some(:regular(old_bytes, _)), some(:regular(bytes, _))) => {
      if old_bytes != bytes { return :other_bytes }
      if old_file.access != file.access { :other_access } else { :other_attributes }
    }
    (some(old_digest), some(digest)) if old_digest == digest => :other_access
    else => :changed
  }
}
