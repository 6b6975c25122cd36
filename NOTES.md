# Notes

## Rules that must always hold
1. Every version that survives reads back exactly as I saved it, or as its source did if I restored
   it. That holds whatever is later saved, thinned, deleted or renamed, and on a disk that an
   earlier release wrote. A rename also keeps its number, time, lifetime, pin and origin. If the
   disk has damaged it or lost a write, I get an error and not the wrong bytes, whatever my files
   contain.
2. Version numbers under a name only rise, and are never reused, even after a delete or a rename.
3. Thinning never takes my newest version, one that I pinned, or the one that I'm restoring.
4. Thinning takes the shortest-lived eligible version first, and stops once my save, restore or
   rename fits and the thinning can be recorded. One that can't be done costs me no history, unless
   it met a dead block after it had thinned. It isn't then called full.
5. Opening my newest version takes the same few reads, however long the history grows.
6. A save stores only the blocks that I changed, and a restore never stores my data a second time.
7. A power cut never undoes a call that had returned. It never leaves half a version, a restored one
   without its origin, or a file that I was renaming under both of its names or neither, though the
   call may have done its thinning. There's one accepted limit: changes carry on with one dead copy
   of the superblock, and a power cut while the other is being written then loses the disk.
8. Saving unchanged bytes never shortens the time that they're credited with having stood.
9. An origin always gives the name that its source had when I restored it.
10. A change that succeeds never leaves anything unreadable because of a block that was already
    dead. A dead block in the directory or the journal stops all changes.
11. On a disk that's short, no pin, unpin or delete leaves me unable to make room by saving. On one
    that's only full, I may still pin my last eligible version.
12. No allowed names, in any order, crash a call.

## Other rules

Thinning
- A lifetime is fixed once it's given, and doesn't grow when the next version is thinned.
- A save is accepted even if the clock has gone backward. A lifetime that would be negative is zero,
  so a landmark can then be thinned early unless it's pinned.
- Of versions with equal lifetimes, the earliest saved is thinned first, by its own time and not its
  run's. After that it's the one whose name was first used, and then the lowest number. A renamed
  file keeps its place in that order, and the next drawing under its old name goes last.
- A version is thinned in its turn even if its neighbors share all of its blocks.
- A save or a restore never thins the version that it replaces, so what it adds has to fit beside
  that.

Room
- A block is shared only if the predecessor has the same bytes at the same offset. So inserting
  bytes rewrites the rest of the file. Blocks that an earlier release wrote are shared too.
- Saving or restoring to a name that has no file needs a few free blocks beyond its data (the
  directory's height plus two), in case the directory splits. It may thin to make that room even if
  no split follows.
- The first unchanged save of a run makes the name's entry 8 bytes longer, and an origin makes it 12
  longer. In the rare case that this splits the directory, the save or restore needs just the blocks
  that the split takes, and can thin or be `:full` for them.
- Pinning, unpinning and deleting work on a full disk, and never thin. Once I've pinned my last
  eligible version, saves are `:full` until I unpin or delete something.
- If an earlier release has made the directory 32 levels tall, any change that would split one of
  its blocks is `:full`.

Runs
- A save is unchanged if it has the same size and bytes as the name's newest version. It has its own
  time, and the version that it replaces gets a lifetime of zero.
- A run carries on through remounts, power cuts, pins, renames and the thinning of its earlier
  versions. A delete ends it, and going back to an older version's bytes starts a new one.
- On a disk from an earlier release, lifetimes stay as they were given, and each newest version that
  has no run recorded starts one at its own time.

Restores
- The target may be in use, new or deleted, and its new version isn't pinned. Files that share
  blocks are still pinned and deleted separately.
- For lifetimes and runs, a restore counts as a save of the source's bytes. If the target's newest
  version has those already, it's an unchanged save, and shares that version's blocks instead.
- A restored version's origin is always its own source, even if the restore is an unchanged save, or
  the source has an origin itself. Unchanged saves keep that origin, and other saves have none.
- An origin stays when its source is thinned or deleted, and doesn't protect the source from that.
- A restore fails with the first that applies of `:no_such_file`, `:no_such_version`, `:bad_name`
  for the target, `:damaged` and `:full`.

Renames
- A rename isn't a save, so the next save follows on from the newest version. The next drawing under
  the old name carries on from that name's last number.
- A file can take a name that's been used before if all of its surviving versions have higher
  numbers than that name's last, or if this file was the last to have it.
- A rename may thin the file that it's renaming, and lists what it took under the names from before.
- A rename only writes two directory entries, and doesn't read the file's data. So a damaged file
  can be renamed.
- A rename fails with the first that applies of `:no_such_file`, `:bad_name`, `:name_in_use`,
  `:numbers_used` and `:full`.

Disks that are short
- A disk is short when blocks that were held back have died, or a damaged index has read well again
  and taken them back. Thinning may then take several commits.
- The *way out* is an empty save that thinning could make room for.
  - Pinning an older version needs room to rewrite the journal and an entry, and has to leave a way
    out. Unpinning one that isn't pinned needs that room too.
  - Unpinning an older version needs room to rewrite the journal. Deleting a file that has older
    versions has to leave room for that and an entry. If there's no way out to lose, either only
    needs room for its own records.
  - Changing a newest version's pin, or deleting a file with one version, only needs its entry's.
- If thinning can't make up a shortfall, even an empty save is `:full` until something is deleted.

Damage and devices
- A block counts as damaged if it fails its checksum twice in a row.
- A block that loses a write in any way is treated as dead, and stops counting as free until the
  next mount. One that's given zeros to hold has lost nothing, and stays in use.
- If dead blocks leave a save, a restore or a rename without room, it thins further, and lists all
  that it took. If it then can't be done, it uses no number, and any `:damaged` has a dead block's
  address.
- If neither copy of the superblock keeps what's written, a change or a format fails with
  `:damaged`.
- A damaged index doesn't stop changes. The blocks under it are reused, so its version is then lost,
  even if it's pinned.
- If an index is damaged after the history has loaded, the first change that would remove its
  version fails with `:damaged`, and changes nothing. Trying again works.
- If an index was damaged when the history loaded, and has read well since, the first restore from
  its version fails with `:damaged`, and changes nothing. Trying again works if it's all still
  sound.
- If a damaged index reads well again, it gets back its blocks only if they're all still sound.
  Loading the history may have to read all data to find that out.
- A device may grow between mounts. One that has shrunk is refused as `:truncated`.
- Mounting rewrites a superblock that's torn, damaged or out of date. If that write fails, the disk
  still mounts, with one good copy.
