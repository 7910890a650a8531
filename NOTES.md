# Notes

## Open questions about the spec
- **Does "every path" include one that is typed with `..`?** It can't: once /bin is a link to
  usr/bin, `/bin/../etc` means /usr/etc, whatever we do. So a path is a list of plain names. A `..`
  that is stored in a link does count, and such a link is rewritten where it has to be.
- **When are two files "different"?** We take them to be the same only if their bytes, mode, owner,
  group and extended attributes all match, so that a setuid bit or a capability is never gained or
  lost. Times don't count.

## Rules that must always hold
1. Every path that reached a file before reaches the same contents afterward.
2. A real file is never replaced by a link that pointed to it.
3. Two different files competing for one name block the conversion before anything moves.
4. A dry run, or a blocked one, changes nothing.
5. Links are resolved inside the staged tree, and nothing outside it is read or changed.
6. A run that fails or is interrupted loses nothing, and running it again finishes the job.
7. Success is reported only after the old paths have been checked on the disk.

## Other rules
- Every path keeps working while a conversion is under way or interrupted, with one exception. If a
  link in a new folder leads into an old folder, and its rival leads to another of the folders that
  merge with that one, a path through it may fail until the conversion is finished.
