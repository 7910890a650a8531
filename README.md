# foldroot

Folds the legacy folders of a staged system tree into their new homes, as in a /usr merge. It moves
the entries, untangles those that point at each other, replaces each old folder with a link, and then
checks every old path. Links are resolved as if the staged tree were the root.

    foldroot [--dry-run] ROOT OLD NEW [OLD NEW...]

Build it with `stet build -o tmp/foldroot`, and try it:

    mkdir -p tmp/stage/bin tmp/stage/usr/bin tmp/stage/etc
    echo ls > tmp/stage/bin/ls && ln -s /bin/ls tmp/stage/usr/bin/ls
    echo vi > tmp/stage/etc/vi && ln -s ../etc/vi tmp/stage/bin/vi
    tmp/foldroot tmp/stage bin usr/bin lib usr/lib

That prints:

    fold: /bin into /usr/bin
    skip: /lib doesn't exist
    untangle: the link /usr/bin/ls gives way to /bin/ls
    rewrite: /bin/vi -> ../etc/vi becomes ../../etc/vi
    done: 1 folder folded, 2 entries moved, 8 old paths checked

`--dry-run` rehearses the conversion in memory, and gives the same report or the same blockers. It
doesn't find out whether the disk would allow the changes.

| Exit code | Meaning |
|-|-|
| 0 | The tree is converted and checked, or a dry run found no blocker. |
| 1 | There are blockers, which are listed. Nothing was changed. |
| 2 | The command line is wrong, or the tree can't be read. Nothing was changed. |
| 3 | The conversion failed. It's undone if it can be, and the last line says how the tree was left. |

## How it works
The whole conversion is planned and checked in memory first. The new entries are then prepared in
ROOT/.foldroot-work, and renamed into place. Nothing is deleted until the tree has been read again and
checked. A file keeps its inode, and a folder its mode, owner, times and extended attributes. If a run
is killed or loses power, run it again.

The tree has to be on one file system that has hard links and can exchange two names, such as ext4,
with nothing mounted inside it. Run it as root or as the tree's owner, while nothing else writes there.
A tree of a million entries took 25 seconds and 1.5 GB of memory. NOTES.md has the finer rules.

## What's proved
- **The check misses no path.** If it passes, every path that reached a file, however many links to
  folders it goes through, reaches that file or a copy with the same digest, mode and owner, and a
  real file hasn't become a link. This takes as given where each single name leads.
- **Different files block the conversion.** No plan is made if two of the entries found to compete
  for a name lead to different files. A link never wins a name from a real entry.
- **Nothing is changed without a plan,** and nothing in a dry run.

## What's checked on every run
That a plan keeps every path isn't proved. The check above runs on its rehearsal, and again on the
disk, and it's proved that a conversion can't succeed without passing both. It knows a file by its
inode, size, time, mode and owner, and reads only the files that compete for a name.

## What's only tested
- Reading the tree, resolving a name, finding the entries that compete, and hashing them.
- That a tree with no conflict is converted. Random tangles of links are compared with a plain model,
  and on a real disk with the kernel's own `RESOLVE_IN_ROOT`.
- That a kill, a power cut or a failing disk loses nothing, on a simulated disk, and that two runs at
  once take turns.
- That nothing outside ROOT is touched, which the runtime also enforces.
