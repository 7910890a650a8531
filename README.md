# foldroot

Folds the legacy folders of a staged system tree into their new homes, as in a /usr merge. It moves
the entries, untangles those that point at each other, replaces each old folder with a link, and then
checks every old path. Links are resolved as if the staged tree were the root.

    foldroot [--dry-run] ROOT OLD NEW [OLD NEW...]

Build it with `stet build -o tmp/foldroot`, and try it:

    mkdir -p tmp/stage/bin tmp/stage/usr/bin tmp/stage/etc
    echo ls > tmp/stage/bin/ls && ln -s /bin/ls tmp/stage/usr/bin/ls
    echo vi > tmp/stage/etc/vi && ln -s ../etc/vi tmp/stage/bin/vi
    tmp/foldroot tmp/stage bin usr/bin lib usr/lib

That prints:

    fold: /bin into /usr/bin
    skip: /lib doesn't exist
    untangle: the link /usr/bin/ls gives way to /bin/ls
    rewrite: /bin/vi -> ../etc/vi becomes ../../etc/vi
    done: 1 folder folded, 2 entries moved, 8 old paths checked

`--dry-run` rehearses the conversion in memory, and gives the same report or the same blockers. It
doesn't find out whether the disk would allow the changes.

| Exit code | Meaning |
|-|-|
| 0 | The tree is converted and checked, or a dry run found no blocker. |
| 1 | There are blockers, which are listed. Nothing was changed. |
| 2 | The command line is wrong, or the tree can't be read. Nothing was changed. |
| 3 | The conversion failed. It's undone if it can be, and the last line says how the tree was left. |

A link to something that's missing from /dev, /proc, /run or /sys is a *run-time link*, since it may
work once the system is running. A service that's masked by a link to /dev/null is one. If it competes
for a name with anything but a dead link or one of the same destination, the conversion is blocked.

## Before you convert
- A labeled tree, as for SELinux, needs relabeling afterward.
- The folders above NEW decide who can reach the moved files. They aren't compared with those above OLD.
- A ROOT of mode 5755 ends as 555, since that mode is how a run marks a read-only ROOT.
- A file with a huge count of hard links, or an attribute name that isn't UTF-8, can fail a run.

## How it works
The whole conversion is planned and checked in memory first. The new entries are then prepared in
ROOT/.foldroot-work, and renamed into place. Nothing is deleted until the tree has been read again and
checked. A file keeps its inode, and a folder its mode, owner, modification time and extended
attributes. A link that's rewritten loses its extended attributes. If a run is killed or loses power,
run it again.

The tree has to be on one file system that has hard links and can exchange two names, such as ext4,
with nothing mounted inside it. Run it as root or as the tree's owner, from outside the old folders,
while nothing else writes there. An owner who isn't root can convert read-only folders too, but has to
be able to read every folder, and the files that compete for a name.
If an entry would have to be made for another user, or a group that they aren't in, the run fails and
changes nothing.

A tree of a million entries took 20 seconds and 1 GB of memory. Paths of over 4,096 bytes are far
slower. NOTES.md has the finer rules.

## What's proved
The proofs are about the tree as it was read into memory. They take as given where each link leads,
which links are run-time links, and each file's digest.
- **The check misses no path.** If it passes, every path that reached a file, however many links to
  folders it goes through, reaches that file or a copy with the same digest, mode, owner and group,
  and a real file hasn't become a link. Every path that named a run-time link leads wherever that
  link's destination does, final slash aside. Linux's limit on the links in a whole path is left out.
- **The check passes only a converted tree.** Each folder that the plan folds is a link to its new
  one. Each OLD is a link afterward, or is missing and led to no folder before. The link leads where
  NEW does, unless there's no NEW, as when a later pair sends its entries on.
- **Different files block the conversion.** No plan is made if any two entries of the tree would get
  one name and lead to different files. This is proved of the tree once detours such as `/bin/../etc`
  have been cut out of its links, and for the real folders that the pairs were taken to mean.
- **A run-time link's rivals agree with it.** In that same tree, no plan is made unless each is dead or
  has the same destination. After an interruption, destinations in the folders that are being merged
  are left to the check.
- **A conflict is deserved.** In that same tree, each conflict that's found names two entries that
  would get one name. They lead to different files, to a file and a folder, to folders that don't
  merge, or to a run-time destination and something else that isn't dead, or they are folders whose
  modes, owners, groups or ACLs differ.
- **A link is never picked over a real entry** that wants the same name.
- **Nothing is changed without a plan,** and nothing in a dry run.

## What's checked on every run
That a plan keeps every path and folds every folder isn't proved. The check above runs on its
rehearsal, and again on the disk after the last step, and it's proved that a conversion can't exit
with 0 without passing both. It knows a file by its inode, size, time, mode and owner, and reads only
the files that compete for a name. It doesn't look at the modes or owners of folders and links.

The pairs are also tried on the rehearsed tree, and no plan is made if they would be refused there.

Before a run that has taken a step removes its work folder, it compares what's in there with what it
expected to take out, so as not to destroy another program's change. It's proved that the comparison
has to pass first. The comparison itself is only tested.

## What's only tested
- Reading the tree, following a link, cutting out detours, finding the folders that the pairs mean,
  hashing files, and the words of the report.
- That a tree with no conflict is converted, and that the other blockers are deserved. For random
  tangles of links, a plain model works out which blockers there should be and what each path should
  reach. On a real disk, a script does so with the kernel's own `RESOLVE_IN_ROOT`, for trees with no
  run-time links.
- That a path leads to its run-time destination if it goes on past a run-time link, or through a link
  to a real /run, and that a command that has succeeded succeeds again and changes nothing. Those are
  tried on random trees in memory.
- That folders and links get the right modes, owners and times, and folders their ACLs and other
  attributes. On a real disk, the test with several owners is skipped unless it's run as root.
- That the tree's owner needs no special rights, on a real disk. If root runs that test, the program
  runs with all of root's capabilities dropped.
- That a kill, a power cut or a failing disk loses nothing, and that read-only folders are read-only
  again after a second run. That's on a simulated disk, apart from one kill, and so are mounts,
  another program's writes, and two runs at once.
- That nothing outside ROOT is touched, which the runtime also enforces.
