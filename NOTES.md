# Notes

## Open questions
- **Should changes stop once a copy of the superblock is dead?** They carry on, since the ticket
  says that one dead copy does no harm. But the other is overwritten in place, so a power cut during
  that one write then loses the disk, against rule 7. Only a third copy would avoid both, and the
  format has to stay the same.
- **Should a dead block in the directory or the journal stop all changes?** It does, as other damage
  there does, which the owner has accepted. That's more than "what was in it", but carrying on
  without those records could reuse a number, or the blocks of a pinned version.

## Rules that must always hold
1. Every version that survives reads back exactly as I saved it. If the disk has damaged it, I get
   an error and not the wrong bytes. That goes for a lost write too, whatever my files contain.
2. Version numbers under a name only rise, and are never reused, even after a delete or a rename.
3. Thinning never takes my newest version, or one that I pinned.
4. Thinning takes the shortest-lived eligible version first, and stops once my save, restore or
   rename fits and the thinning can be recorded. One that can't be done costs me no history, unless
   it met a dead block after it had thinned. It isn't then called full. A restore's source isn't
   eligible for that restore.
5. Opening my newest version takes the same few reads, however long the history grows, and however
   many restores lie behind it.
6. A save stores only the blocks that I changed.
7. A power cut never undoes a call that had returned, and never leaves half a version, or a restored
   one without its origin.
8. A disk that an earlier release wrote still reads as I saved it.
9. Saving unchanged bytes never shortens the time that they're credited with having stood.
10. A restored version reads back exactly as its source did, whatever is later saved, thinned or
    deleted, for as long as it survives.
11. A restore never stores my data a second time, and never costs me its source.
12. After a rename, each surviving version reads back exactly as before, under the new name, with
    its number, time, lifetime, pin and origin.
13. After a power cut, a file that I was renaming is whole under just one of its two names, except
    that the rename may have done its thinning.
14. An origin always gives the name that its source had when I restored it.
15. A change that succeeds never leaves anything unreadable because of a block that was already
    dead.
16. No pin, unpin or delete leaves me unable to make room by saving.
17. No allowed names, in any order, crash a call.

## Other rules
- A lifetime is fixed once it's given, and doesn't grow when the next version is thinned.
- A save is accepted even if the clock has gone backward. A lifetime that would be negative is zero,
  so a landmark can then be thinned early unless it's pinned.
- Thinning is per disk, so saving one file can thin another's history.
- A save or a restore never thins the version that it replaces, so what it adds has to fit beside
  that.
- A file can be deleted unless one of its versions is pinned.
- A damaged index doesn't stop changes. The blocks under it are reused, so its version is then lost,
  even if it's pinned.
- Of versions with equal lifetimes, the earliest saved is thinned first, by its own time and not its
  run's. After that it's the one whose name was first used, and then the lowest number. A renamed
  file keeps its place in that order, and the next drawing under its old name goes last.
- A block is shared only if the predecessor has the same bytes at the same offset. So inserting
  bytes rewrites the rest of the file.
- A version is thinned in its turn even if its neighbors share all of its blocks.
- Saving or restoring to a new or deleted name needs a few free blocks beyond its data (the
  directory's height plus two), in case the directory splits. It may thin to make that room even if
  no split follows. A name whose file was renamed counts as deleted for this.
- A rename needs twice the directory's height plus one free blocks, since it writes two entries.
  That's 3 on a disk with a few files, as for a new name. It may thin the file that it's renaming.
- A file can take a name that's been used before if all of its surviving versions have higher
  numbers than that name's last. It can also go back to a name of its own, if no other drawing has
  had that since, as each number then means what it did. Otherwise the rename fails with
  `:numbers_used`, which comes after a name in use and before a full disk.
- The next drawing under a renamed file's old name carries on from that name's last number.
- A rename doesn't read the file's data, so a damaged file can be renamed.
- The first unchanged save of a run makes the name's entry 8 bytes longer, and an origin makes it 12
  longer. In the rare case that this splits the directory, the save or restore needs just the blocks
  that the split takes, and can thin or be `:full` for them.
- A restored version's origin is always its own source, even if the restore is an unchanged save, or
  the source has an origin itself. So restoring the newest version over itself replaces its origin.
- Pinning, unpinning and deleting work on a full disk, and never thin. If it's full but not short, I
  can pin my last eligible version. Saves are then `:full` until I unpin or delete something.
- On a disk that's short, the *way out* is an empty save that thinning could make room for.
  - Pinning an older version needs room to rewrite the journal and an entry, and has to leave a way
    out. Unpinning one that isn't pinned needs that room too.
  - Unpinning an older version needs room to rewrite the journal. Deleting a file that has older
    versions has to leave room for that and an entry. If there's no way out to lose, either only
    needs room for its own records.
  - Changing a newest version's pin, or deleting a file with one version, only needs its entry's.
- If thinning can't make up a shortfall, even an empty save is `:full` until something is deleted.
- A block that loses a write in any way is treated as dead until the next mount. One that's given
  zeros to hold has lost nothing, and stays in use.
- If neither copy of the superblock keeps what's written, a change or a format fails with
  `:damaged`.
- If an earlier release has made the directory 32 levels tall, any change that would split one of
  its blocks is `:full`.
- If an index is damaged after the history has loaded, the first change that would remove its
  version fails with `:damaged`, and changes nothing. Trying again works.
- If an index was damaged when the history loaded, and has read well since, the first restore from
  its version fails with `:damaged`, and changes nothing. Trying again works if it's all still
  sound.
- If a damaged index reads well again, it gets back its blocks only if they're all still sound.
  Loading the history may have to read all data to find that out.
- A device may grow between mounts. One that has shrunk is refused as `:truncated`.
- Mounting rewrites a superblock that's torn, damaged or out of date. If that write fails, the disk
  still mounts, with one good copy.
