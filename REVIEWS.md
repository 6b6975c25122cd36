# Reviews

## 2027-01-08, an independent review

I read the spec, the code, its claims and its guards. I tried the README's example from another
project, the benchmark, odd names, the earliest and latest times, a disk's image saved as a file,
and 2,000 long names in descending order, and found nothing wrong there. The bugs all came from
devices that misbehave: damage that passes, damage while mounted, and damage after a power cut.

### Bugs, all since fixed

1. **After a power cut, one damaged block loses the disk, or reuses a number.** Save "gear", cut the
   power while the next save writes its superblocks, mount, and then damage block 0 or 1. Either
   copy should be enough, as README.md says. The next mount failed with `:not_formatted`. Or version
   2, which had been read, was silently gone, and the next save was given 2 again.
2. **An index block that's damaged for a while locks the whole volume.** Save a three-block "axle",
   damage its index, save "gear" twice, and undo the damage. Only the axle should be spoiled, as
   README.md says. Every change, and every read of any file's older version, failed with `:damaged`
   for good. On a full disk, `delete` could panic instead.
3. **One bad read destroys a pinned version.** Pin a three-block "axle", and have the device garble
   just one read of its index. The disk is sound, so the axle should still read. The next saves
   overwrote its data, and reported nothing.
4. **Damage while mounted costs other files their landmarks.** Fill a 25-block disk with an old
   eight-block "axle" and eight versions of "gear", a day apart. Damage the axle's index once the
   history is loaded, and save four blocks. Thinning the axle makes enough room, so it should stop
   there. It took four gears too.

### For the owner to decide

I tried each of these. They do what the code means to, but could hurt a user. (The owner has since
had the first two fixed, and accepted the rest.)

- **A lost write can give wrong bytes, if a file's pages end in their own CRC-32C.** All such pages
  have the same checksum. With a device that dropped one write, a read returned a deleted file's
  page and no error. Another checksum would cure it, but earlier releases couldn't read those disks.
- **Saving unchanged bytes ends a landmark.** A drawing that was autosaved unchanged each minute for
  an hour was thinned altogether, before drafts that stood for two minutes. Such a save could carry
  its predecessor's lifetime on instead.
- **A clock that steps back a minute gives a landmark no lifetime,** and it was thinned first.
- **A new name thins more than it needs.** An empty file on a full disk took three day-long
  versions, to make room for a split that didn't come.
- **The blocks under a damaged index are reused,** even if the version is pinned, so it's lost even
  if the damage passes. The alternative is to refuse all changes while any index is damaged.
- **A block that always fails to read is worse than one that reads wrongly.** In either superblock
  it stops the mount, and in an index it stops every change and hides all history. The package
  can't tell it from a passing fault.
- **The directory and the journal have no mirror,** so one damaged block there stops all changes for
  good.
- **Memory grows with the device, and not just the history.** The first save on an empty 1 TiB
  device took 1 GB.
