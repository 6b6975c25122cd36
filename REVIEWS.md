# Reviews

## 2027-01-08, an independent review

I read the spec, the code, its claims and its guards. I tried the README's example from another
project, the benchmark, odd names, the earliest and latest times, a disk's image saved as a file,
and 2,000 long names in descending order, and found nothing wrong there. The bugs all came from
devices that misbehave: damage that passes, damage while mounted, and damage after a power cut.

### Bugs, all since fixed

1. **After a power cut, one damaged block loses the disk, or reuses a number.** Save "gear", cut the
   power while the next save writes its superblocks, mount, and then damage block 0 or 1. Either
   copy should be enough, as README.md says. The next mount failed with `:not_formatted`. Or version
   2, which had been read, was silently gone, and the next save was given 2 again.
2. **An index block that's damaged for a while locks the whole volume.** Save a three-block "axle",
   damage its index, save "gear" twice, and undo the damage. Only the axle should be spoiled, as
   README.md says. Every change, and every read of any file's older version, failed with `:damaged`
   for good. On a full disk, `delete` could panic instead.
3. **One bad read destroys a pinned version.** Pin a three-block "axle", and have the device garble
   just one read of its index. The disk is sound, so the axle should still read. The next saves
   overwrote its data, and reported nothing.
4. **Damage while mounted costs other files their landmarks.** Fill a 25-block disk with an old
   eight-block "axle" and eight versions of "gear", a day apart. Damage the axle's index once the
   history is loaded, and save four blocks. Thinning the axle makes enough room, so it should stop
   there. It took four gears too.

### For the owner to decide

I tried each of these. They do what the code means to, but could hurt a user. (The owner has since
had the first two fixed, and accepted the rest.)

- **A lost write can give wrong bytes, if a file's pages end in their own CRC-32C.** All such pages
  have the same checksum. With a device that dropped one write, a read returned a deleted file's
  page and no error. Another checksum would cure it, but earlier releases couldn't read those disks.
- **Saving unchanged bytes ends a landmark.** A drawing that was autosaved unchanged each minute for
  an hour was thinned altogether, before drafts that stood for two minutes. Such a save could carry
  its predecessor's lifetime on instead.
- **A clock that steps back a minute gives a landmark no lifetime,** and it was thinned first.
- **A new name thins more than it needs.** An empty file on a full disk took three day-long
  versions, to make room for a split that didn't come.
- **The blocks under a damaged index are reused,** even if the version is pinned, so it's lost even
  if the damage passes. The alternative is to refuse all changes while any index is damaged.
- **A block that always fails to read is worse than one that reads wrongly.** In either superblock
  it stops the mount, and in an index it stops every change and hides all history. The package
  can't tell it from a passing fault.
- **The directory and the journal have no mirror,** so one damaged block there stops all changes for
  good.
- **Memory grows with the device, and not just the history.** The first save on an empty 1 TiB
  device took 1 GB.

## 2027-01-08, a second review, after restores and renames

I called the package from another project, and compared it with a model of my own over 6,000 random
runs of saves, restores, renames, pins and deletes. They had small disks, long names, many ties, a
clock that steps back, remounts and power cuts. In 9,000 more, index blocks were damaged and
sometimes recovered, and I compared only bytes, numbers, times and pins. I also tried odd names, a
disk's image saved as a file, and 200,000 renames of a file with 30,000 versions (2 s). I saw no
wrong bytes, reused number or panic, and nothing wrong on a disk that had never been damaged.

### Bug, since fixed

1. **Once damage to an index has passed, a sound disk can refuse every change for good.** It takes a
   narrow set of events, and loses no data. Times are in seconds, and the disk has 32 blocks.
   - Save "filler" as 13 blocks of "x" at 0, "axle" as "sketch" at 0, and "axle" as 9 blocks of "a"
     at 86,400. Delete "filler". Unmount, `damage(27)`, which is the axle's index, and mount.
   - For n from 1 to 830, save "24 teeth" at 86,400 + 60n, to "cam" if n is odd and otherwise to
     "gear". Unmount, `damage(27)` again to undo it, and mount. All 707 surviving versions read.
   - Now save an empty "gear". It should thin and succeed, as README.md says, since 704 versions are
     eligible. It fails with `:full`, and so does a save or a restore of any of the three files. Yet
     renaming "gear", which needs more room, thins and succeeds (tried on a copy).
   - Now pin and unpin "axle" 1 by turns. The 280th call fails with `:full`. From then on, so does
     every save, restore and rename, and deleting "cam" or "gear", even after a remount. "axle" is
     left pinned, so it can't be deleted either. Only growing the device got me out.

   NOTES.md warns that any change may be `:full` here, but only "until a save, a restore, a rename
   or a delete makes room". One of those should always be able to.

### For the owner to decide

I tried each of these. They do what NOTES.md says, but could hurt a user. (The owner has since
accepted them all.)

- **A mistaken rename spoils a part number, even if it's undone.** Rename "pinion", which has one
  version, to "P-1042" and straight back. Renaming the right drawing, with versions 1 to 50, to
  "P-1042" then fails with `:numbers_used`. That lasts until its version 1 is thinned, so for good
  if that's pinned. The same happens if I'd restored a drawing to its part number, as I did before
  renames, and delete that copy to rename it properly. The ticket doesn't list this failure. It's
  the open question in NOTES.md.
- **Names that are gone fill the disk for good, and cost landmarks.** On 64 blocks, I saved "gear"
  ten times, a day apart, and then saved and deleted empty files with names like
  "~lock.000001.tmp". After 3,681 of them the next was `:full`, and all nine landmarks had been
  thinned. With every file deleted, 4 blocks of 62 were free. Names left by renames stay too, and
  200,000 of them took opening the newest version from four reads to six.
- **A rename on a full disk costs a landmark, though it ends up using no more room.** With four
  ten-block versions a day apart on 51 blocks, it thinned one, and left 11 blocks free. The ticket
  asks for this, but there's no way to ask first what a rename would take.

## 2027-01-08, a third review, of other devices and earlier releases' disks

I called the package from another project, mostly through devices of my own. I found nothing wrong
in these:

- A `Device` over a real file.
- 9,000 random runs on a device with a write cache, where any read, write or flush could fail, often
  several in a row and during recovery. They also had torn writes, garbled reads, power cuts and a
  device that grew. I compared each call with the same call on a sound copy of the disk.
- 750 small, random disks, written by five earlier commits back to the first release. Each read as
  it was saved, and then took saves, restores, renames, pins and deletes, or refused them as full.
- A file of just over 4 GiB, which I saved, changed, cut short, restored, renamed and read back.

### Bug, since fixed

1. **One dead block under a file's data goes on to cost every file on the disk.** README.md tells a
   `Device` to return zeros for a block that's lost for good, so mine does that for one block,
   whatever is written to it. Times are in seconds, and the disk has 64 blocks.
   - Save "scrap" as "sketch" at 0 and "gear" as "24 teeth" at 60, and pin "gear" 1. Unmount, make
     block 2 dead, and mount. Reading "scrap" fails with `:damaged(2)`, as it should. Delete it.
     "gear" still reads.
   - Save "gear" as "24 teeth" at 120. That succeeds as version 2, with 56 blocks free.
   - Both versions of "gear" should read. README.md says that damage to a file's data "spoils only
     the versions that use that block", and a save that returns is durable. Instead both reads fail
     with `:damaged(2)`, and so do `names()` and the next save, even after a remount. There's no
     repair tool, so the pinned version is lost. If that save had been of a new "axle", it would
     have succeeded too, and left that version unreadable.

   It doesn't take a delete. On 256 blocks I pinned "axle", saved a three-block "gear" 400 times,
   and then killed one block. I tried each of the 251 whose loss still let the history load and the
   axle read. After 200 more saves of "gear", the axle was lost in 52 of those cases. After 1,000,
   it was lost in 147.

   The owner has accepted that damage to the directory loses its names. But the directory was sound
   when this block died, and in the first case the package had already reported the block as
   damaged. The tests miss it because writing to a block cures `SimulatedDisk.damage`.

### For the owner to decide

I tried each of these. They take an unusual caller, but could hurt a user. (The first has since been
fixed, and README.md now has a rule for the second.)

- **1,089 allowed names can make `save` panic.** They have to be chosen for it, so it matters only
  if strangers can name files. On 32,768 blocks, save empty files, with each name padded with "." to
  1,024 bytes. Start with a name of just 1,010 dots. Then for r from 0 to 31, and j from 0 to
  2r + 2, the name is "98" r times and then 99 - j, but padded to only 1,010 bytes if j is 1. The
  last save panics at layout/directory.stet:98, whose limit of 32 levels a comment calls "ample but
  not proved". Before that, those empty files take over 11,000 blocks.
- **Two programs that mount one disk lose saves without warning.** Nothing stops it if the `Device`
  is a file. With "gear" at version 1, both mounted and listed its versions. Each then saved it, and
  each was given version 2. Only the second's bytes were there afterward. A `Volume` is meant to own
  its device, but README.md doesn't tell a `Device`'s author to lock it.
