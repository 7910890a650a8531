// What a conversion would do to dead links. That only shows in the `plain` tree, which is the
// converted one with no loop dropped and no link pruned.
part of plan

// A link that leads nowhere, such as /usr/bin/x -> /bin/x with no /bin/x, can come to point at
// itself. A loop that was there already, and that the conversion doesn't touch, is left alone.
fn Survey.self_pointing(self, plain: Tree) -> Set<Text> {
  var looping = Set<Text>()
  plain.each_below(paths.root, (path, entry) => {
    if entry is :link(_) and plain.points_at_itself(path) { looping.add(path) }
  })

  arriving = Map.of_pairs(@contests.filter_map(contest => {
    if looping.has(contest.path) { (contest.path, contest.winner().end) } else { none }
  }))

  looping.retain(path => arriving.has(path) or not @straightened.points_at_itself(path))

  // A run-time link is spared if its destination leads to another link of the loop, which can go.
  looping.retain(path => {
    was = arriving.get(path) else @straightened.resolve(path).end
    audit.due_end(was, plain) is not some(:loop_at(link)) or link == path
  })

  looping
}

// The run after an interruption may settle dead links in another way, which mustn't change what a
// skipped pair means.
fn Survey.unsure_pairs(self, plain: Tree, self_pointing: Set<Text>) -> List<Blocker> {
  if @layout.is_resumed() or @layout.folds.size == @goal.pairs.size { return [] }

  // It may pick another of several that want one name, or cut a detour out of one that's come to
  // life.
  var may_differ = Set<Text>()
  for contest in @contests {
    if contest.rivals.size > 1 and contest.winner().end.is_dead() { may_differ.add(contest.path) }
  }

  @straightened.each_below(paths.root, (path, entry) => {
    if not links.backs_up(entry) or @straightened.resolve(path).end.exists() { return }
    name = @layout.home_of(path)
    if plain.at(name) is some(kept) and links.backs_up(kept) { may_differ.add(name) }
  })

  // It may also keep part of a loop, or spare a link that seems to have been a run-time one. A link
  // that merely stays dead only matters to an old folder.
  var may_stay = may_differ.union(self_pointing)
  if @goal.is_pruning {
    may_stay.extend(prune.may_be_spared_later(plain, @goal.pairs))
  }

  @goal.pairs.filter_map(pair => {
    if plain.first_on_way(pair.legacy, may_stay) is some(name) { return :unsure(pair.legacy, name) }
    :unsure(pair.home, try plain.first_on_way(pair.home, may_differ))
  })
}
