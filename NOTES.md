# Notes
There are no open questions about the spec. README.md explains the terms that are used here.

## Rules that must always hold
1. Every path that reached a file before reaches the same contents afterward. One that led to a
   run-time destination, such as /dev/null, leads afterward wherever that destination does.
2. A real file is never replaced by a link that pointed to it.
3. Two different files competing for one name block the conversion before anything moves.
4. A blocked run changes nothing. Nor does verifying, or a dry run, apart from making a new record.
5. Links are resolved inside the staged tree, and nothing outside it is read or changed, but the record.
6. However many runs are killed or fail, nothing is lost, and clearing away their work folder never
   destroys the only copy of a file. No new record is made of the half-converted tree, and the first
   command still finishes the job. It may be blocked as "After an interruption" says, and in two more cases:
   - A later command may send an interrupted run's OLD to another NEW, since that leaves no old folder
     real. What had reached the first NEW stays there, and once OLD is a link, the first command is blocked.
   - If a retry with more pairs is interrupted too, the first command would leave that run's old
     folders real, so it's blocked until the longer one has finished.
7. Success is reported only after the old paths have been checked on the disk, and each old folder
   has been seen there to be a link to its new one.
8. A command that has succeeded succeeds again, and changes nothing more.
9. A tree verifies only if every path that reached a file in the recorded tree reaches the same
   contents. A successful conversion always verifies against its own record.
10. A record is whole or absent, is never overwritten, and is safe on the disk before anything moves,
    so long as its folder can be read.
11. A run that converts and checks the tree names every link that it pruned, even if it can't remove
    its work folder. A dry run names the same ones.

## Other rules

### Paths
- A path that's typed with `..` isn't protected, nor one that already takes 40 links. A `..` that is
  stored in a link does count, and it's a blocker if a single link would go over 40.
- Neither converting nor verifying adds up the links in a path that goes through links to folders.
  With bin/X -> /bin, a path with twenty X's goes over Linux's 40 links once /bin is folded, and the
  tree still verifies. An entry's own path is held to the limit.
- Paths are sorted by their bytes as they're printed, with their escapes, so that `LC_ALL=C sort` agrees.

### Pairs
- Pairs may share a new folder, or form a chain, in any order. An old folder can't be inside another
  old folder or inside a new one, so such pairs take separate runs.
- An old folder that doesn't exist is skipped, and no link is made for it, but its pair still has to
  fit with the others. One that's already a link has to lead to its new folder. It's a blocker if
  another pair would make a real folder of either.
- An old folder that's named through a link that leads nowhere is a blocker. So is a pair that would
  be refused on the converted tree, even if its old folder is missing.
- An OLD or NEW that is /.foldroot-work or lies inside it, even by way of a link, is a blocker. Deeper
  in the tree, that name is ordinary. If the folder is there and has to be looked through, that's
  reported instead.
- The blocker for a pair that depends on a dead link comes last, if there's no other. A run that finds
  a work folder doesn't give it.
- A missing new folder is a copy of the old one. Its missing parents get mode 755 and the same owner.
- A new folder that's a link means the folder that it leads to, unless that's the old folder. Then
  the two change places.
- The link that replaces an old folder is relative, and belongs to that folder's owner.

### Entries that want one name
- Files are the same if their bytes, mode, owner, group and extended attributes are. Times don't count.
- Devices, pipes and sockets are moved, but two of them are never taken for copies.
- Of two links to the same thing, the one that goes through fewer links is kept. In a tie, and
  between two copies of a file, the entry that's already in the new folder is kept.
- When two folders merge, the new one keeps its other extended attributes, such as a label or a default
  ACL, which aren't compared. A folder doesn't merge with a link to some other folder.
- Links needn't keep their labels, nor folders their `chattr` flags.

### Links that lead nowhere
- A link is a run-time link if following it, through any other links, stops at a missing name that is
  /dev, /proc, /run or /sys, or is really inside one of them. Its *destination* is that path plus
  whatever was still to follow, with any `..`, but without `.` and extra slashes.
- A final slash is an extra one, so links to `/dev/null` and `/dev/null/` have one destination, and
  either may be kept, though the second won't open at run time.
- Two run-time links of one destination are links to the same thing. A dead link gives way to its
  rival, even to a run-time link.
- A link that would point at itself is dropped, unless a path would lose its run-time destination. Then
  it's kept if dropping the rest of its loop is enough, and otherwise it blocks.
- Other links that lead nowhere are moved and rewritten like the rest. A loop that the conversion
  neither makes nor moves is left alone.

### Pruning
- A link is judged in the tree that the conversion would leave without `--prune`. So one that leads to
  a dead link in /run is pruned with it, though the gap would have made it a run-time link. A dead link
  that the conversion makes a run-time link has been brought to life.
- A pair such as `run var/run` makes run-time links ordinary dead ones, and a repeat has to keep them
  too. So if an OLD is /dev, /proc, /run or /sys, or is inside one, and is folded already, a link that
  stops at a missing name in the folder that it leads to isn't pruned. If a repeat couldn't tell even
  by that, as when a file arrives at /run/a and a link leads to /run/a/b, `--prune` is blocked.
- A NEW that leads to no folder afterward has nothing pruned. If it's a dead link itself, it stays,
  unless it's inside another pair's new folder.
- If a dead link gives way to one that's then pruned, the first has a `drop:` line, and the second a
  `prune:` line.
- The pairs have to fit the tree as it is once it's pruned. So if a skipped pair is named through a
  pruned link, `--prune` can add a blocker, or remove one.
- A run that fails before the tree is checked lists no pruned links, and undoing it puts them back.
- A run that finishes an interrupted one lists the links with the targets that they had by then. It may
  keep a link that the first would have pruned, in two cases. It may pick another of several dead links
  that want one name, which comes to life. And if a pair moves a folder such as /run, it keeps those
  that would stop at a missing name in the new one, as a repeat does.

### Records
- A FILE that's a link means the record that it leads to. None is made through a link that leads nowhere.
- A FILE that's named through a link in the tree is refused, even if that leads out again.
- A record that has been edited isn't whole. Nor is a folder, a pipe or a device.
- FILE is looked at before the tree is, so a bad one exits with 2 even if something would block.
- The blocker for a new record of an interrupted conversion comes before the pairs are looked at.
- If another run makes FILE first, that's the record to match.
- A conversion that fails keeps its record, and its report has the `record:` line too.
- Verifying or matching reads a file only if it's reached by a path that reached a regular file before.
- Verifying passes over an interrupted run's work folder, and judges the tree as it stands.
- A "shortest path" to a difference has the fewest names. In a tie, it's the one that comes first, name
  by name, in the record's order.

### During a conversion
- Every path keeps working while a conversion is under way or interrupted, with two exceptions. If a
  link in a new folder leads into an old folder, and its rival leads to another of the folders that
  merge with that one, a path through it may fail until the conversion is finished. And if a pair
  fills or moves the folder of a run-time destination, a path may not lead there until then.
- A read-only folder that a conversion changes or moves is writable by its owner until the run is
  over. If the run is killed, the next one makes it read-only again, from a list in /.foldroot-work.
- A read-only ROOT is marked by its mode instead, so 555 is 5755 during a run. One that has a special
  bit, or that others can write in, isn't opened.

### After an interruption
- If a check on the disk fails, or another program has changed something that a step or its undoing
  takes out, the conversion is undone as far as it can be, and /.foldroot-work is kept, since that
  program's files may be in it. It blocks later runs until someone removes it.
- If something in an old folder can't be deleted, such as an immutable file, the tree is converted,
  but each run fails until someone removes /.foldroot-work.
- A leftover work folder stays until a run has finished the conversion, even if no step had been taken.
  So a run that finds one and fails says that "the tree is as it was", and that's still interrupted.
  Whoever removes the folder by hand removes the only sign of that.
- Its files are looked at only if nothing else has blocked the run before the pairs: a mount, a work
  folder that has to be looked through, or a new record. A mount inside it is a blocker too.
- A device, a pipe or a socket there is a file. Links and folders aren't, and are cleared away.
- If a file turns up there while it's being cleared, the run fails, and the next one is blocked.
- An older release's unfinished list of read-only folders is in the last slot, and is known by its
  contents. So a user's file there is taken for it, if the tree has a read-only folder, and the file
  is empty or holds nothing but paths into the tree, with zero bytes between them.
- Other pairs are blocked by an interrupted run's old folders, named by their real paths, from just
  before its first step. Those lines come before any conflicts, and are left out if a pair is refused.
  A run that's undone adds no such folders, and an older release's run names none.
- A command that has all of an interrupted run's pairs, in any order and among any others, takes them
  to mean the folders that they did then. A pair is read anew if someone has since changed what its OLD
  is. That run may point a link right at a new folder, where the first would have kept its way there.
- Any other command reads its pairs from the tree as it stands, and so does one that follows an older
  release's run. A pair that's named through a link may then block. Name the real folders instead, or
  leave it out if it's skipped.
- The next run sees no conflict in a run-time link whose missing name is in a folder that's being
  merged, or above a new one, since the first run may have left it so. It still blocks if rule 1 would
  be broken.
- If a pair fills a run-time destination with a `..` in it, the next run keeps the meaning that it had
  come to have by then, so finishing may give a tree that wouldn't verify. Rule 6 then clashes with
  rules 1 and 9. With `--record` that run is blocked, and without it the run finishes.
