// Checks that every path of one tree reaches the same thing in another.
//
// A link to a folder can give a tree endlessly many paths, as X11 -> . does, so they can't be
// listed. But what the rest of a path reaches depends only on which folder it has got to in each
// tree, and there are few such pairs of folders. So we check each name in each pair.
part differences

import ./escapes { escaped }
import ./fingerprints { Fingerprints }
import ./paths
import ./tree { End, File, Tree }

pub table Harm     | message: Str {
  lost             | "no longer reaches anything"
  changed          | "reaches something different"
  other_bytes      | "reaches different bytes"
  other_access     | "has a different mode, owner or group"
  other_attributes | "has different extended attributes"
  replaced_by_link | "is a link instead of a real file"
  misdirected      | "no longer leads where it would at run time"
  not_folded       | "isn't a link to its new folder"
  not_pruned       | "leads nowhere, but can't be pruned"
}

pub data Fault { path: Text, harm: Harm }

// Returns the paths of `before` that have come to harm in `after`.
pub fn faults(before: Tree, after: Tree, prints: Fingerprints) -> List<Fault> {
  claim if result.is_empty() {
    every names: [Text] {
      is_kept(last_route(before, "", names), last_route(after, "", names), after, prints)
    }
  }

  var found = compare(before, after, prints)
  if not found.is_empty() { return found }

  // `compare` resolves one name at a time, but Linux limits the links in a whole path, and a folded
  // folder adds one to them.
  before.each_below(paths.root, (path, entry) => {
    if entry is not :link(_) { return }
    (was, now) = (before.resolve(path).end, after.resolve(path).end)
    if was.exists() and not now.exists() { found.push(Fault { path, harm: :lost }) }
    if due_end(was, after) is some(due) and not arrives(now, due) {
      found.push(Fault { path, harm: :misdirected })
    }
  })

  found
}

// Returns where a run-time link has to lead afterward. A conversion may fill or move its
// destination, so that's looked up again.
pub fn due_end(was: End, after: Tree) -> End? {
  claim (result is not none) == was.is_run_time()
  claim if result is some(end) {
    was is :missing(_, destination) and end == after.resolve(destination).end
  }

  :missing(_, destination) = was else return none
  if was.is_run_time() { after.resolve(destination).end } else { none }
}

// A final slash is no part of a destination, so a link that has one may stop at the file that's
// there.
fn arrives(now: End, due: End) -> Bool {
  now == due or (now is :not_folder(stop) and due is :file(path, _) and stop == path)
}

// Where one name in a folder leads.
data Route { end: End, is_link: Bool }

fn route_of(staged: Tree, folder: Str, name: Str) -> Route? {
  // Every entry has a route, and only a link's depends on the resolver.
  claim match staged.entry(folder, name) {
    none => result is none
    some(:file(file)) => result is some(route)
      and not route.is_link
      and route.end is :file(_, reached)
      and reached == file
    some(:folder(_)) => result is some(route)
      and not route.is_link
      and route.end is :folder(reached)
      and reached == "{folder}/{name}"
    some(:link(_)) =>
      result is some(route) and route.is_link and route.end == staged.resolve(name, folder).end
  }

  entry = try staged.entry(folder, name)
  end: End = match entry {
    :file(file) => :file(paths.join(folder, name), file)
    :folder(_) => :folder(paths.join(folder, name))
    :link(_) => staged.resolve(name, folder).end
  }

  Route { end, is_link: entry is :link(_) }
}

// The route of a name that has no entry. A link can be removed where that is its very destination.
fn vacant(path: Str) -> Route { Route { end: :missing(path, path), is_link: false } }

// The folders that one path gets to in the two trees.
data Counterparts { before: Text, after: Text }

// The route that is taken by the last of `names`, starting in `folder`.
spec fn last_route(staged: Tree, folder: Str, names: [Text]) -> Route? {
  first = try names.first()
  route = route_of(staged, folder, first) else vacant(paths.join(folder, first))
  if names.size == 1 { return route }
  if route.end is :folder(next) { last_route(staged, next, names[1..]) } else { none }
}

// If a path reached a file, it reaches the same one or a copy, and if it was a real file, it's not
// a link now. If it named a run-time link, it leads wherever that link's destination does.
spec fn is_kept(was: Route?, now: Route?, after: Tree, prints: Fingerprints) -> Bool {
  if was is some(old_route) and old_route.end is :file(_, old_file) {
    now is some(route)
      and route.end is :file(_, file)
      and prints.are_same(old_file, file)
      and (old_route.is_link or not route.is_link)
  } else if was is some(link) and link.is_link and due_end(link.end, after) is some(end) {
    now is some(route) and arrives(route.end, end)
  } else {
    true
  }
}

fn compare(before: Tree, after: Tree, prints: Fingerprints) -> List<Fault> {
  claim if result.is_empty() {
    every names: [Text] {
      is_kept(last_route(before, "", names), last_route(after, "", names), after, prints)
    }
  }

  pairs = reachable_pairs(before, after)
  var found = List<Fault>()
  for pair, via in pairs {
    found.append(faults_in(before, after, pairs, pair, via, prints))
  }

  if not found.is_empty() { return found }

  prove every names: [Text] {
    is_kept(last_route(before, "", names), last_route(after, "", names), after, prints)
  } by {
    sound_pairs_keep(before, after, pairs, Counterparts { before: "", after: "" }, names, prints)
  }

  found
}

// Returns each pair of folders that some path gets to, with the shortest such path.
fn reachable_pairs(before: Tree, after: Tree) -> Map<Counterparts, Text> {
  claim result.has(Counterparts { before: "", after: "" })

  top = Counterparts { before: paths.root, after: paths.root }
  var pairs = Map<Counterparts, Text>(), waiting = Deque<(Counterparts, Text)>()
  pairs[top] = paths.root
  waiting.push_back((top, paths.root))
  while waiting.pop_front() is some((pair, via)) {
    for name, entry in before.folders.get(pair.before) else continue {
      if entry is :file(_) { continue }
      some(Route { end: :folder(was), .. }) = route_of(before, pair.before, name) else continue
      some(Route { end: :folder(now), .. }) = route_of(after, pair.after, name) else continue
      next = Counterparts { before: was, after: now }
      if not pairs.has(next) {
        pairs[next] = paths.join(via, name)
        waiting.push_back((next, paths.join(via, name)))
      }
    }
  }

  pairs
}

fn faults_in(
  before: Tree,
  after: Tree,
  pairs: Map<Counterparts, Text>,
  pair: Counterparts,
  via: Str,
  prints: Fingerprints,
) -> List<Fault> {
  claim if result.is_empty() { is_sound(before, after, pairs, pair, prints) }

  var found = List<Fault>()
  by_name = before.folders.get(pair.before) else return found
  for name, _ in by_name {
    // Each name so far is unharmed. The prover takes far longer to find this by itself.
    invariant if found.is_empty() {
      every done, _ in by_name {
        _rest.has(done) or is_unharmed(before, after, pairs, pair, done, prints)
      }
    }

    was = route_of(before, pair.before, name) else continue
    now = route_of(after, pair.after, name) else vacant(paths.join(pair.after, name))
    if harm_to(was, now, due_end(was.end, after), pairs, prints) is some(harm) {
      found.push(Fault { path: paths.join(via, name), harm })
    }
  }

  found
}

fn harm_to(
  was: Route,
  route: Route,
  due: End?,
  pairs: Map<Counterparts, Text>,
  prints: Fingerprints,
) -> Harm? {
  if due is some(end) and not arrives(route.end, end) { return :misdirected }
  if not was.end.exists() { return none }
  if not route.end.exists() { return :lost }

  if was.end is :file(_, old_file) and route.end is :file(_, file) {
    if not prints.are_same(old_file, file) { return :changed }
    return if route.is_link and not was.is_link { :replaced_by_link } else { none }
  }

  if was.end is :folder(old_folder) and route.end is :folder(folder) {
    if pairs.has(Counterparts { before: old_folder, after: folder }) { return none }
  }

  :changed
}

// No name in this pair of folders comes to harm.
spec fn is_sound(
  before: Tree,
  after: Tree,
  pairs: Map<Counterparts, Text>,
  pair: Counterparts,
  prints: Fingerprints,
) -> Bool {
  by_name = before.folders.get(pair.before) else return true
  every name, _ in by_name { is_unharmed(before, after, pairs, pair, name, prints) }
}

spec fn is_unharmed(
  before: Tree,
  after: Tree,
  pairs: Map<Counterparts, Text>,
  pair: Counterparts,
  name: Str,
  prints: Fingerprints,
) -> Bool {
  was = route_of(before, pair.before, name) else return true
  now = route_of(after, pair.after, name) else vacant(paths.join(pair.after, name))
  harm_to(was, now, due_end(was.end, after), pairs, prints) is none
}

// From a sound pair, a name leads to another sound pair, so a path of any length is kept.
proof fn sound_pairs_keep(
  before: Tree,
  after: Tree,
  pairs: Map<Counterparts, Text>,
  pair: Counterparts,
  names: [Text],
  prints: Fingerprints,
) {
  require pairs.has(pair), every each, _ in pairs { is_sound(before, after, pairs, each, prints) }
  claim is_kept(
    last_route(before, pair.before, names),
    last_route(after, pair.after, names),
    after,
    prints,
  )

  if names.size > 1
      and route_of(before, pair.before, names[0]) is some(Route { end: :folder(was), .. })
      and route_of(after, pair.after, names[0]) is some(Route { end: :folder(now), .. }) {
    sound_pairs_keep(
      before,
      after,
      pairs,
      Counterparts { before: was, after: now },
      names[1..],
      prints,
    )
  }
}
