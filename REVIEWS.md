# Reviews

## 2027-01-08, after `--prune`
I saw two small bugs, both after a kill. Neither loses a file, and NOTES.md knows of the first.

### What I tried
- About 48,000 random trees and pairs, half of which converted, judged by the kernel's own resolver:
  with and without `--prune`, dry, repeated, recorded and verified. Without root's rights, I also killed
  33,000 runs at a rename, gave 3,800 a failing system call, and ran each again. No path lost its file,
  even midway, no working link was pruned, and every second run finished.
- Odd names, times and owners, pipes and sockets, files of 5 GB, ROOT and FILE by way of links, records
  that were cut short or doubled, four runs at once, and another program's writes during a run.
- 2,000 pairs, 20,000 read-only folders and 100,000 conflicts, which each took under 20 seconds.
- I didn't try mounts or power cuts.

### Bugs
1. **After a kill, the same command can be blocked for good.** This is the third open question in
   NOTES.md. The example there finished after a kill at each of its renames, but this one doesn't:

       mkdir -p r/lib r/sbin r/usr/sbin
       ln -s ../lib r/usr/lib; ln -s ../sbin/a r/lib/a
       ln -s ../usr/sbin r/sbin/a; ln -s /sbin r/usr/sbin/a
       strace -f -o /dev/null -e inject=renameat2:signal=KILL:when=2 foldroot r sbin usr/lib/a lib usr/lib
       foldroot r sbin usr/lib/a lib usr/lib

   The second run should finish the job, by rule 6. Instead it exits with 1 each time, and leaves the
   tree half converted: `blocker: /usr/lib/a and /lib/a want one name, but they are different folders`.
   Nothing tells the user that `sbin usr/sbin lib usr/lib` would finish it.
2. **After a killed `--prune`, a moved folder loses its modification time.**

       mkdir -p r/lib/d r/lib/e r/usr/lib/d; touch r/lib/d/a r/lib/e/a; ln -s gone r/lib/e/l
       touch -d 2001-01-01 r/lib/e
       strace -f -o /dev/null -e inject=renameat2:signal=KILL:when=2 foldroot --prune r lib usr/lib
       foldroot --prune r lib usr/lib

   /usr/lib/e should be dated 2001, as it is without the kill, since README.md says that a folder keeps
   its time. It has the time of the killed run.

### For the owner to decide
I saw each of these. Those that the owner has decided already are left out.
- **A leftover work folder is deleted with no warning.** Another program wrote /bin/n during a run that
  was then killed. The next run destroyed that file, and exited with 0. So does a run that finds a
  user's own /.foldroot-work/step-1/notes, and `--prune` lists a link to that as leading nowhere.
- **If /run is a link to var/run, `--prune` removes links that would work at run time,** such as
  /lib/x -> /run/a, and that run's record still verifies. Even a link that `run var/run` kept is removed
  by a later `--prune r lib usr/lib`. The owner decided about such links before pruning existed.
- **Links can be pruned and never listed, even without a kill.** If the work folder can't be removed,
  as with an immutable duplicate in /bin, the run exits with 3, the links stay pruned, and neither it
  nor a later run names them. With the output on a full disk, the tree is converted and pruned, and the
  exit code is 101, which README.md doesn't list.
- **A kill can leave part of a loop that would have been dropped.** With /etc/b -> /bin/a and
  /usr/bin/a -> ../../etc/b, `bin usr/bin` drops both. After a kill between the two, /etc/b stays, dead.
- **A folder that others' entries move into gets a new time,** though README.md makes no exception.
- **A dry run can pass where the real run fails,** as with 33,000 hard links to one file in /bin on
  ext4. The real run is undone, and says only "the path or the operation is invalid".
- **One attribute name that isn't UTF-8,** on a file anywhere in the tree, means that no record can be made.
- **A run waits for the lock in silence.** A dry run holds it until its report has been read, so a long
  report in an unread pipe, as to a pager, stalls the real run.
- **1,500 nested folders** hadn't converted after 200 seconds, and took 37 to verify. 300 took one second.

### What's called proved
- The claim that the check passes no dead link shares `prune.is_broken` with the code, and that has no
  claim. If it spared too many links, the claims would still hold. So it is with `Rival.is_unsettled`,
  in the claim about a run-time link's rivals.
- The claims that no path is missed leave out paths that are typed with `..`, and those that end at a folder.

## 2027-01-08, a second look
I saw two more bugs. Both need a kill, and then a second run that fails. Neither loses a file.

### What I tried
- KILL, TERM, INT, one disk error and a lasting one, at each of the 2,000 file system calls of a run with
  `--prune --record`, read-only folders and ACLs, without root's rights. Each second run gave the right
  tree, though I didn't compare times.
- 16,600 random trees that convert, many with run-time links, and a third with `var/run run`. I stopped
  each in every phase, with any subset of that phase's renames made, as a power cut might leave it. Then
  I ran it again, with and without a failing run in between. No path that I checked lost its file,
  even midway, and every tree that finished verified. Nine didn't finish, which is bug 1.
- Odd spellings of ROOT and FILE, a record that's piped in or read-only, sticky folders, a planted work
  folder, one tree inside another, the program inside its tree, and nine kinds of damage for `--verify`.
- 100,000 each of duplicates, tangles, loops, chained links and links to folders. Each took under 15 seconds.
- I didn't try mounts, real power cuts or running as another user, and didn't check what's called proved.

### Bugs
1. **After a kill and a failed retry, the same command is blocked for good.**

       mkdir -p r/run/lock r/var/run r/var/lock; echo a > r/var/lock/a; ln -s ../lock/a r/var/run/b
       c='foldroot r var/run run var/lock run/lock'
       strace -f -o /dev/null -e inject=renameat2:signal=KILL:when=2 $c
       strace -f -o /dev/null -e inject=mkdirat:error=ENOSPC $c
       $c

   The last run should finish the job, by rule 6, as it does without the full disk in between. Instead
   it exits with 1 each time, and leaves the tree half converted, over a link that the first run made:
   `blocker: /run/b and /var/run/b want one name, but they may differ at run time`. A second kill
   (`mkdirat:signal=KILL`) does the same. Unlike in the last review's bug, no pair is named through a link.
2. **After a kill and a failed retry, the half-converted tree is recorded as the old one.**

       mkdir -p r/bin r/usr/bin; echo a > r/bin/a; echo b > r/bin/b; ln -s /bin/a r/usr/bin/a
       strace -f -o /dev/null -e inject=renameat2:signal=KILL:when=3 foldroot r bin usr/bin
       strace -f -o /dev/null -e inject=mkdirat:error=ENOSPC foldroot r bin usr/bin
       foldroot --dry-run --record rec r bin usr/bin

   The last run should be blocked, as it is right after the kill, since README.md says that an
   interrupted conversion has to be finished before a new record is made. Instead it exits with 0, with
   no warning. The record has /usr/bin/b, which wasn't an old path, and calls the link /usr/bin/a a
   file. It's the same if the run in between succeeds with other pairs, even ones that are all skipped.

### For the owner to decide
I saw each of these. Those that are decided, or listed above, are left out.
- **A link that would come to life can lose to one that's then pruned.** With /lib/libz.so -> libz.so.1,
  a stale /usr/lib/libz.so -> libz.so.0 and a real /usr/lib/libz.so.1, `--prune` leaves no libz.so.
  Without the stale link, it would work.
- **`--prune` removes links that only look dead:** those to a missing name in /tmp, or in a real
  /var/run or /var/lock, and the absolute links of a sysroot that's kept inside /usr/lib.
- **A link into /run or /dev isn't protected if the staged tree has a stand-in file there.**
  /lib/resolv.conf -> /run/resolv.conf gives way to a plain copy of it, and so misses what's written at boot.
- **A link through /etc/alternatives loses to a direct link** to the same file, so choosing another
  alternative would no longer change it.
- **Hard links can be parted.** If /bin/a and /bin/b are one file, and /usr/bin/a is a copy, they end up as two.
- **A file that's deleted after a kill comes back.** I removed /bin/a, and it was there after the next run.
- **A record approves no pairs or options.** One from a dry run of `bin usr/bin` also matches
  `--prune etc usr/etc`, though README.md says that the real run is "held to it".
- **FILE's folder isn't synced if it can't be read,** as with mode 333. The run goes on in silence,
  so rule 11 then depends on the file system.
- **A record on a disk that refuses a sync passes a dry run, but stops the real one** with 2.
  Read-only media may do that. I injected the error.
