# foldroot

foldroot merges the duplicate folders of a staged Linux system tree, as when /bin is folded into
/usr/bin. It moves the entries of each old folder into the new one, untangles the links that point at
each other, and replaces the old folder with a link. Every path that reached a file before reaches the
same contents afterward, and if two different files want one name, nothing moves at all.

It's meant for people who want evidence before they approve such a merge. They can rehearse it, keep a
record of every old path, and verify the converted tree against that record.

    foldroot [--dry-run] [--prune] [--record FILE] ROOT OLD NEW [OLD NEW...]
    foldroot --verify FILE ROOT

ROOT is the folder that holds the staged tree, and links are resolved as if it were the root. Each OLD
and NEW make a *pair*, and are named from the top of that tree.

## Converting a tree
Run these commands from the top of this project. They build the program, and stage a small tree in
which /usr/bin/ls is a link to /bin/ls, and /bin/vi is a link that climbs out of its folder.

    $ stet build -o tmp/foldroot
    $ mkdir -p tmp/stage/bin tmp/stage/usr/bin tmp/stage/etc
    $ echo ls > tmp/stage/bin/ls && ln -s /bin/ls tmp/stage/usr/bin/ls
    $ echo vi > tmp/stage/etc/vi && ln -s ../etc/vi tmp/stage/bin/vi

**First, make a dry run with a record.** It rehearses the conversion in memory, reports what would
happen, and writes down every old path. If it finds reasons not to convert, it prints a `blocker:` line
for each instead, and makes no record.

    $ tmp/foldroot --dry-run --record tmp/record tmp/stage bin usr/bin lib usr/lib
    fold: /bin into /usr/bin
    skip: /lib doesn't exist
    untangle: the link /usr/bin/ls gives way to /bin/ls
    rewrite: /bin/vi -> ../etc/vi becomes ../../etc/vi
    record: 8 old paths written to tmp/record
    rehearsed: 1 folder folded, 2 entries moved, 8 old paths checked, and nothing was changed

**Then convert the tree,** by the same command without `--dry-run`. The record exists now, so the
conversion goes ahead only if each path in it would still reach what it did.

    $ tmp/foldroot --record tmp/record tmp/stage bin usr/bin lib usr/lib
    fold: /bin into /usr/bin
    skip: /lib doesn't exist
    untangle: the link /usr/bin/ls gives way to /bin/ls
    rewrite: /bin/vi -> ../etc/vi becomes ../../etc/vi
    record: 8 old paths match tmp/record
    done: 1 folder folded, 2 entries moved, 8 old paths checked

**Last, verify it.** This reads the files anew, and compares them with the record.

    $ tmp/foldroot --verify tmp/record tmp/stage
    verified: 8 old paths checked

If a conversion is interrupted, run the same command again. Before you convert a real tree, read the
[limits](#limits), and see [what's proved](#whats-proved) and [what's only tested](#whats-only-tested).

| Exit code | Meaning |
|-|-|
| 0 | The tree is converted and checked, a dry run found no blocker, or the tree verifies. |
| 1 | There are blockers or differences, which are listed. Nothing was changed. |
| 2 | The command line is wrong, the tree can't be read, or FILE can't be used. Nothing was changed. |
| 3 | The conversion failed. It's undone if it can be, and the last line says how the tree was left. |
| 101 | The report couldn't be written, as to a full disk. The tree may have been converted all the same. |

The tree has to be on one file system that has hard links and can exchange two names, such as ext4,
with nothing mounted inside it. Run the program as root or as the tree's owner, from outside the old
folders, while nothing else writes there. An owner who isn't root can convert read-only folders too, but
has to be able to read every folder, and the files that compete for a name. If an entry would have to be
made for another user, or a group that they aren't in, the run fails and changes nothing.

## Links that lead nowhere
A link to something that's missing from /dev, /proc, /run or /sys is a *run-time link*, since it may
work once the system is running. A service that's masked by a link to /dev/null is one. Any other link
that leads nowhere, as in a loop, is a *dead* link.

Entries that want one name are *rivals*. A dead link gives way to its rival. If a run-time link has any
rival but a dead link or one of the same destination, the conversion is blocked.

## Limits
These limits are known and accepted. Read them before you convert a tree that matters.

**Files and folders**
- Hard links can be parted, so a path doesn't always keep its inode. If /bin/a and /bin/b are one file,
  and /usr/bin/a is a copy of it, they end up as two files.
- A folder that entries move into gets a new modification time, and so may a moved one after a killed
  `--prune`.
- A link that's rewritten loses its extended attributes, and a labeled tree, as for SELinux, needs
  relabeling afterward.
- The folders above NEW decide who can reach the moved files. They aren't compared with those above OLD.
- A ROOT of mode 5755 ends as 555, since that mode is how a run marks a read-only ROOT.

**Links**
- A link that would come to life can lose to a stale one. If /lib/libz.so and /usr/lib/libz.so are both
  dead, the second may be kept though only the first would work afterward. `--prune` then removes it.
- A link through /etc/alternatives loses to a direct link to the same file, so choosing another
  alternative no longer changes it.
- A stand-in file in the tree's /run or /dev makes the links to it ordinary ones, and not run-time
  links. So a link to /run/resolv.conf can give way to a plain copy of that file.
- A /run that's itself a link, say to var/run, can hide run-time links. A link to /run/a then counts
  as a dead one, so it gives way to any rival, isn't verified, and is removed by `--prune`.
- `--prune` also removes other links that only look dead. Those are links to missing names in /tmp or
  in a real /var/run, and the absolute links of a sysroot that's kept in a new folder.

**Records**
- A record approves the old paths, and not the pairs or the options. Any command that keeps those paths
  matches it.
- FILE's folder isn't synced if it can't be read. The run goes on, and it's then up to the file system
  whether the record survives a power cut.
- No record can be made if a file has an extended attribute whose name isn't UTF-8. Such a name can
  fail a conversion too.

**Runs**
- After a kill, part of a dead loop of links may stay, though it would have been dropped. A file that
  you delete before the next run may come back, if it had already reached its new folder.
- Runs on one tree take turns by a lock on ROOT, and a run waits for that lock in silence.
- A dry run can pass where the disk refuses the real one, as when a file has too many hard links, or
  the record can't be synced.
- Folders that are nested very deep, and paths of over 4,096 bytes, are far slower than others.

## Records
`--record FILE` goes with a conversion or a dry run, and writes the record before anything moves. If
FILE exists, it's taken for the record that was approved, and the conversion is blocked unless the tree,
as it would end up, verifies against it. FILE has to be outside ROOT, and is never overwritten. An
interrupted conversion has to be finished before a new record is made.

Making a record means reading every file. Make it and verify it as the same user, since only root can
see some attributes.

`--verify FILE ROOT` reads the files anew, and judges ROOT by a conversion's rules, whether it has
been converted, copied or upgraded since. New entries, links that were dead, the modes and owners of
folders, and whether anything was folded don't count. It prints `verified: 7 old paths checked`, or:

    differs: /bin/a reaches different bytes
    differs: /etc no longer reaches anything
    unverified: 2 differences

Nothing is listed below a folder that fails. An entry is listed once: by its own path if that fails,
and otherwise by a shortest path through links to folders that does.

A record is text, sorted bytewise, with tabs between the fields. It has no inodes or times, so a
faithful copy of a tree gives the same one.

| Line | Fields |
|-|-|
| The first | `# foldroot record 1` |
| A folder | path, `folder` |
| A link | path, `link`, target |
| A file | path, `file`, SHA-256, mode, owner, group, attributes |
| A device, pipe or socket | path, `special`, kind, mode, owner, group, major and minor device numbers |
| The last | `end`, the SHA-256 of all the lines above |

- In a path or a target, as in a report, `\xNN` stands for each byte of a backslash, a control
  character, anything else that's unsafe to print, or what isn't UTF-8.
- A mode is in octal, and an owner or group is a number. A kind is `char_device`, `block_device`,
  `pipe` or `socket`.
- The attributes are `-` if the file has no extended attributes. Otherwise they are one SHA-256, taken
  over the SHA-256 of each name and then of its value, in the order of the names.
- The last line shows that a record is whole, but it's no signature. Anyone who can write FILE can
  forge one, so keep it, or that line, somewhere safe.

## Pruning
With `--prune`, a conversion also removes the dead links that would still be dead in the converted tree.
That covers the folder that each NEW leads to afterward, at any depth, even if its pair is skipped.
Links to other folders aren't followed in search of more. It goes with `--dry-run` and `--record`.

A link that the conversion brings to life stays, and so does a folder that's left empty. So does a
run-time link, so a masked service stays masked. If a pair would leave one dead, by putting something
in its destination's way, the run is blocked.

Each pruned link gets one line, with its path and target as they were before the run:

    prune: /bin/old -> ../../opt/old leads nowhere

These lines are sorted by path, and come just before the `record:` line, or else the last one. A pruned
link counts as an old path, and is in a new record, but doesn't count as moved. A link that would be
dropped anyway keeps its `drop:` line instead. A run that converts the tree but can't remove its work
folder lists them too, after its `error:` line. A run that's killed, or leaves the tree partly converted,
lists nothing, and the next lists only what was left, so make a dry run first if you need the whole list.

## After a run that stops early
If a run is killed, loses power or can't be undone, it leaves its *work folder*, ROOT/.foldroot-work.
Run the same command again, which clears that away and finishes the job. The folder stays until then,
however many runs fail. Don't remove it by hand after a kill, since it tells the next run what was
under way, and which folders were read-only. NOTES.md has the few cases where that run is blocked.

A file in there blocks the run, even a dry one, unless it or a copy is also elsewhere in the tree. It
may be one that another program wrote during the first run. The program's own notes don't count.

    blocker: /.foldroot-work/step-1/n has no copy in the tree, so move it out first

A command with other pairs is blocked if it would leave one of the interrupted run's old folders real:

    blocker: the interrupted conversion of /bin has to be finished first

The work folder holds a journal of what each pair meant, so a pair keeps its meaning even if a link on
its way changes. But the next run may settle a dead link in another way than the first would have. So a
skipped pair that depends on one is refused before anything moves, and has to be left out:

    blocker: /usr/bin/a/x depends on a dead link at /usr/bin/a, so an interrupted run might not finish

Those are the pairs whose path, in the converted tree, would lead to or through one of these:
- For OLD or NEW, a name that only dead links want, if there are several.
- For OLD or NEW, a link that leads nowhere now, and has a `..` after a name.
- For OLD, a link that would be dropped for pointing at itself.
- For OLD, a link that would be pruned, if any pair's OLD is in /dev, /proc, /run or /sys.

## How it works
The whole conversion is planned and checked in memory first. The new entries are then prepared in
ROOT/.foldroot-work, and renamed into place. Nothing is deleted until the tree has been read again and
checked. Within the limits above, a file that moves keeps its inode, and a folder that moves keeps its
mode, owner, modification time and extended attributes.

A tree of a million entries took 20 seconds and 1 GB of memory. With a million small files, a record
added 8 seconds and 0.4 GB, and verifying took 10 seconds and 0.9 GB. Pruning 100,000 links from such a
tree took 13 seconds. NOTES.md has the finer rules.

To read the code, begin at `run` in src/main.stet, which goes through these stages.

| Stage | Its main modules in src/ |
|-|-|
| Reading the tree, and what an interrupted run left | `scan`, `tree`, `work_folder`, `leftovers` |
| Finding the real folders that the pairs mean | `layout` |
| Planning the steps | `plan`, `contests`, `draft`, `placeholders`, `prune` |
| Checking the outcome | `audit`, `goal` |
| Making or matching a record | `evidence`, `record` |
| Changing the disk | `convert`, `work`, `journal`, `read_only`, `slots` |

A module's tests are beside it. Those in src/main.tests and src/commands/ run whole commands on a
simulated machine, and the scripts in test/ run the built program on a real disk.

## What's proved
`stet prove` shows that the rules in this section hold for every input. The proofs are about the tree as
it was read into memory. They take as given where each link leads, which links are run-time links, and
each file's digest.

**The check** compares the tree before and after a conversion. If it passes:
- **No path has lost its file.** Every path that reached a file, through any number of links to folders,
  reaches that file or a copy with the same digest, mode, owner and group. No real file has become a link.
- **Each run-time link still leads to its destination,** with or without a final slash.
- **The old folders are links.** Each OLD is a link that leads where its NEW does. It may be missing
  only if it led to no folder before. It may lead elsewhere only if NEW doesn't exist, as when a later
  pair sends its entries on.
- **With `--prune`, no dead link is overlooked** in a folder that a NEW leads to, though some may be
  spared on purpose. Only those that may have been run-time links before a pair such as `run var/run`
  should be. Choosing which to spare is only tested.

The first two leave out paths that are typed with `..`, paths that end at a folder, and Linux's limit
on the links in a whole path.

**Planning** decides which entry gets a name that several want. These rules are proved for the real
folders that the pairs were taken to mean, once detours such as `/bin/../etc` have been cut out of links.
- **Different files block the conversion.** No plan is made if two entries want one name and lead to
  different files.
- **A run-time link's rivals agree with it.** No plan is made unless each is dead or has the same
  destination. After an interruption, links into half-merged folders are left to the check instead.
  That no others are is only tested.
- **A conflict is deserved.** It names two entries that want one name, and that are different files, a
  file and a folder, folders that don't merge, or a run-time link and a rival that disagrees with it.
  A working link counts as what it leads to. Real folders don't merge if their modes, owners, groups or
  ACLs differ.
- **A link is never picked over a real entry.**

**Running the program:**
- **Nothing is changed without a plan,** and a dry run writes nothing but a new record.
- **A leftover work folder is cleared only if each file that was found there has a copy in the tree,**
  apart from the program's own notes. Telling which are notes, choosing which files to read, and
  removing nothing but what was found are only tested.
- **An interrupted conversion isn't forgotten.** A run that finds its work folder makes no new record,
  and doesn't remove the folder until the tree has passed the check. It gets no plan unless it folds
  each old folder that's still real in the journals that it read. A run writes its own old folders in a
  journal, and syncs that file, before its first step. Reading a journal back is only tested.
- **Only dead links are listed for pruning,** each with the target that it had. Without `--prune`, none
  are. That just those links are removed, and only from the new folders, is only tested.
- **The record comes first.** With `--record`, nothing moves until a new record has been saved, or the
  one that's there has been matched and synced. A record is only ever written by the library's call
  that saves a whole file under a free name.
- **Verifying misses no file.** It exits with 0 only if the check's first two rules hold from the
  recorded tree to ROOT. Writing and reading the record's text, and giving each file its digest, are
  only tested.
- **Verifying changes nothing.** It only reads and takes a lock. Nothing that was found to be a device,
  a pipe or a socket is opened for its digest.

## What's checked on every run
That a plan keeps every path, folds every folder and prunes all that it should isn't proved. The check
above runs on its rehearsal, and again on the disk after the last step, and it's proved that a
conversion can't exit with 0 without passing both. It knows a file by its inode, size, time, mode and
owner, and reads only the files that compete for a name. It doesn't look at the modes or owners of
folders and links.

With `--record`, the rehearsed tree is verified against the record, and a new record's text is read
back for that before it's saved. It's proved that this has to pass first. The files aren't read again
after the conversion, so run `--verify` to see that on the disk.

The pairs are also tried on the rehearsed tree, and no plan is made if they would be refused there.

Before a run that has taken a step removes its work folder, it compares what's in there with what it
expected to take out, so as not to destroy another program's change. It's proved that the comparison
has to pass first. The comparison itself is only tested.

## What's only tested
`stet test --scripts` runs the tests. Nothing in this list is proved.
- Tests cover reading the tree, following a link, cutting out detours, finding the folders that the
  pairs mean, hashing files, and the words of the report.
- A tree with no conflict is converted, and the other blockers are deserved. For random tangles of
  links, a plain model works out which blockers there should be and what each path should reach. On a
  real disk, a script does so with the kernel's own `RESOLVE_IN_ROOT`, for trees with no run-time links.
- A path leads to its run-time destination if it goes on past a run-time link, or through a link to a
  real /run. A command that has succeeded succeeds again and changes nothing. Both are tried on random
  trees in memory.
- `--prune` removes just the links that it reports, spares those that come to life, and changes nothing
  else, and a dry run names the same ones. Random trees are compared with their conversion without it,
  by a plain model in memory, and by the kernel on a real disk.
- Folders and links get the right modes, owners and times, and folders get their ACLs and other
  attributes. On a real disk, the test with several owners is skipped unless it's run as root.
- The tree's owner needs no special rights on a real disk. If root runs that test, the program runs
  with all of root's capabilities dropped.
- A kill, a power cut or a failing disk loses nothing, and read-only folders are read-only again after
  a second run. That's tried on a simulated disk, apart from a few kills, and so are mounts, another
  program's writes, and two runs at once.
- The first command finishes the job after any number of kills and failures, and whatever links its
  pairs are named through. Random runs are stopped in memory and on a simulated disk, and a few on a
  real one, if strace works there.
- A record says what's described above, a damaged one is refused, and FILE has to be outside ROOT.
- Verifying lists the right differences, with the right reasons. A plain model works those out for random
  trees, once they've been converted and damaged. Devices are tried on a real disk if the test may make them.
- A record is whole or absent after a kill, a power cut or a failing disk, and is there if anything has
  moved. That's tried on a simulated disk.
- Nothing outside ROOT but FILE is touched, which the runtime also enforces.
