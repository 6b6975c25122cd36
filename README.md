# versionfs

A file system on simulated blocks, as a Stet package. Every save becomes a numbered version that
shares its unchanged blocks with the one before. When space runs short, the shortest-lived versions
are thinned first, which leaves the landmarks that ended each burst of work.

## Using it

Add this folder to your project with `stet add DIR local/versionfs`.

```stet
import local/versionfs { SimulatedDisk, Volume }

fn main() {
  var volume = Volume.format(SimulatedDisk.new(1024))  // 1,024 blocks of 4 KiB
  approved = volume.save("gear.dwg", "24 teeth", Clock.now())
  volume.pin("gear.dwg", approved.number)
  volume.save("gear.dwg", "25 teeth", Clock.now())

  volume = Volume.mount(volume.unmount())
  Console.print(volume.read("gear.dwg").utf8_lossy())     // 25 teeth
  Console.print(volume.read("gear.dwg", 1).utf8_lossy())  // 24 teeth

  volume.restore("gear.dwg", Clock.now(), number: 1)  // Go back to it, as version 3.
  volume.restore("gear.dwg", Clock.now(), target: "pinion.dwg")  // Start a new drawing from that.
  volume.rename("pinion.dwg", "P-1042.dwg")  // Its history goes with it.
}
```

demo/main.stet plays out a week of saves on a small disk: `stet build demo/main.stet -o tmp/demo && tmp/demo`.

| Call | What it does |
|-|-|
| `Volume.format(device)`, `Volume.mount(device)` | Start an empty file system, or open an existing one. |
| `unmount()` | Gives the device back. Every change is already durable when its call returns. |
| `save(name, bytes, now)` | Stores the next version. Returns its `number`, its `new_blocks` and what it `thinned`. |
| `restore(name, now, number, target)` | Gives `target` its next version, with the bytes of that version of `name`, and returns what `save` does. The number defaults to the newest, and the target to `name`. |
| `rename(name, new_name)` | Moves all of a file's versions to a name that no file has now. Returns what it thinned. |
| `origin(name)`, `origin(name, number)` | Return the `name` and `number` that a version was restored from, or none. |
| `read(name)`, `read(name, number)` | Return the bytes of the newest version, or of any that survives. |
| `read_range(name, number, offset, size)` | Returns part of a version. |
| `version(name)`, `version(name, number)`, `versions(name)` | Describe versions: number, size, time, lifetime and pin. |
| `pin(name, number)`, `unpin(name, number)` | Protect a version from thinning, or stop. |
| `delete(name)` | Removes all of a name's versions, unless one is pinned. Its numbers aren't reused. |
| `names()`, `free_blocks()` | List the files, and say how much room is left. |

They all fail with a `Problem` (problem.stet). Names are flat, and have 1 to 1,024 bytes.

A `SimulatedDisk` counts its `reads` and `writes`, and can lose power or be damaged on request. To
keep one, store its `image` and pass that to `from_image`. For other storage, implement `Device`
(disk/device.stet). A `DeviceFault` is taken to be passing, and fails the call that meets it. So if
a block is lost for good, return zeros for it, and it will count as dead.

**A disk is mounted by one program at a time.** If you write a `Device` for shared storage, such as
a file, it must lock that storage. Two programs that mount one disk can give out the same number,
and lose each other's saves.

## Thinning

A version's *lifetime* is how long its bytes stood before different ones were saved under that name.
When a save doesn't fit, the shortest-lived versions of any file are removed until it does. Newest
and pinned versions are never removed. If removing all the rest wouldn't be enough, the save fails
with `:full` and removes nothing. Dead blocks can change that, as described below.

Autosaving doesn't cost a drawing its place. A save is *unchanged* if it has the same size and bytes
as the name's newest version. It gets the next number and its own time, and stores no new blocks. A
version and the unchanged saves after it make a *run*.

- A version that an unchanged save replaces gets a lifetime of zero, since its bytes live on.
- When different bytes are saved, the run's last version gets the time since the run's first save.
- A run carries on through remounts, power cuts, pins, renames and the thinning of its earlier
  versions. A delete ends it, and going back to an older version's bytes starts a new one.
- If the newest version is too damaged to compare, the save counts as a change.
- On a disk from an earlier release, lifetimes stay as they were given, and each newest version
  starts a run at its own time.

## Restoring

A restore shares its source's blocks, so it stores no data, however large the file. The target may
be in use, new or deleted, and its new version isn't pinned. Files that share blocks are still
pinned and deleted separately, but damage to a block spoils every version that uses it.

- For lifetimes and runs, it counts as a save of the source's bytes. If the target's newest version
  has those already, it's an unchanged save, and shares that version's blocks instead.
- The new version's *origin* is its source. Unchanged saves keep it, and other saves have none. It
  stays when the source is thinned or deleted, and doesn't protect the source from that.
- It needs room only for its records, and a new or deleted name's headroom. It thins for that as a
  save does, but passes over its source.
- It reads all of the source first, 2 MiB at a time, to be sure that it's sound.
- It fails with the first that applies of `:no_such_file`, `:no_such_version`, `:bad_name` for the
  target, `:damaged` and `:full`. It then uses no number, and thins nothing unless it met a dead
  block.

## Renaming

Each surviving version keeps its number, bytes, time, lifetime, pin and origin. A rename isn't a
save, so the next save follows on from the newest version. It only writes two directory entries,
however large the file or long its history.

- The old name is free for another drawing, whose numbers carry on from where it stopped.
- Origins don't change. Each gives the name that its source had at the restore.
- Numbers under a name never fall and are never reused. So if the new name has been used before, the
  file's versions must all have higher numbers than its last, unless this file was the last to have
  it. A rename can therefore be undone, until another drawing takes the old name.
- It needs twice the directory's height plus one free blocks, which is 3 with a few files. It thins
  for those as a save does, and lists what it took under the names from before.
- It fails with the first that applies of `:no_such_file`, `:bad_name`, `:name_in_use`,
  `:numbers_used` and `:full`. It then thins nothing, and changes nothing.

Three limits come with names:

- A rename onto a name that has already used the file's numbers is refused, even if they were only
  used by a mistaken rename that was then undone. Nothing is ever renumbered.
- A name that's deleted or renamed keeps its room in the directory for good, to remember its last
  number. Enough of them can fill a disk.
- A rename on a full disk thins, though it may end up using no more room.

## Dead blocks, and disks that are short

A block is *dead* if it reads as zeros whatever is written to it. It costs what was in it when it
died, as damage would. Every block that's written is read back, so nothing more is lost to it.

- A change passes over a dead block, which stops counting as free until the next mount.
- If that leaves a save, a restore or a rename short, it thins further, and lists all that it took.
- A change that then can't be done uses no number. It fails with `:full` if it has thinned nothing,
  and otherwise with `:damaged` and the dead block's address. That thinning stays done.
- Everything works with one dead copy of the superblock. But a power cut while the other is being
  written then loses the disk.

A disk is *short* while `free_blocks` is negative. Blocks that were held back have died, or a
damaged index has read well again and taken them back. A save, a restore or a rename thins its way
out, in several commits if it has to, so a power cut may leave part of its thinning done. It only
takes more versions than usual if their removal can't be recorded otherwise. Until then, a pin, an
unpin or a delete fails with `:full` if it could use up that way out.

To know where they stand, thinning and any pin or delete of an older version first try the blocks
that are held back. That's up to two for every 88 versions, the first time after a mount, and a few
after that.

## On the disk

| Part | In layout/ | Blocks |
|-|-|-|
| A superblock, which commits each change | superblock.stet | 2, as it's mirrored |
| A B+ tree from each name to its newest version | directory.stet | 1 for the first 70 or 80 short names, with 1 more held back for each level. At most 1 for each name, however long |
| A journal of the older versions | journal.stet | 3 for every 88 versions, counting what's held back to compact it. One with an origin counts as two |
| A tree of each version's bytes | content.stet | Its changed blocks, and an index block for each group of 512 that has one. A one-block file has no index |

Finding the newest version takes one read for each level of the directory, and none in the journal.
So mounting a disk with a few files and reading a one-block file takes four reads, whether it has
one version or 200,000. The first call after a mount that changes something, or asks about older
versions, free space or a restored version's origin, loads the history. That reads the directory,
the journal and every index block, and takes up to 16 bytes of memory for each block of the device.

Every block is checksummed, and counts as damaged if it fails that check twice in a row. Damage to a
file's data or index spoils only the versions that use that block. If the journal is damaged, only
newest versions can be read. If the directory is, only the newest versions of the names in its other
blocks can. Either stops all changes, and there's no repair tool.

The checksum is this package's own, so it notices a lost write even in a file whose pages carry
checksums themselves. It has 32 bits, and misses about one bad block in two billion by pure chance.
It's no defense against forgery, of a disk or of a page that's built to match another's checksum, so
don't mount a disk that someone may have forged.

A disk from an earlier release mounts as it is, and new saves and restores share its blocks. Its
versions have no origin. Blocks from the first format, VERSNFS1, keep their CRC-32C, which can't
tell apart two pages that each end in their own CRC-32C. Every block that's written from now on has
the new checksum, so a VERSNFS1 release can't mount a disk once this one has changed it, and calls
it `:not_formatted`. A VERSNFS2 release without restores can use a disk until its first restore.
After that it reports each record with an origin as `:damaged`, and refuses all changes. A release
without renames does the same with the names that a rename has touched.

bench/main.stet needs about 2 GB of memory. On one core, it measured about 0.3 µs to read the newest
of 200,000 small versions, 5 µs to save a small file on a full disk, 60 µs to save a 1 MiB drawing
with one change, 30 ms to load a history of 200,000 versions, 0.25 s to restore a 1 GiB file, and
12 µs to rename one of 100,000 files.

## What's proved, and what's tested

The proofs are about the records that a volume keeps in memory once it has loaded its history: each
name's last number, its versions, and which blocks are in use. They hold for any `Device`, and for
calls that don't panic. They all rely on three things that are only tested:

- **That the disk agrees with those records.** That covers the bytes that `read` returns, and what
  comes back after a remount, a power cut, damage, a dead block or a device fault.
- **That a call succeeds when it should.** The proofs say what a call does if it succeeds, or if
  it's refused. So a short disk's way out is only tested.
- **That `Volume` passes each call on correctly.** Most rules are proved one layer below it, in
  ledger.stet.

### Proved

Numbers
- A save or a restore returns the new version's number, which is one more than the last under that
  name, even after a delete or a rename. No call lowers a name's last number.

Saves and lifetimes
- A save keeps the version that it replaces, and every other name's newest version.
- An unchanged save gives the version that it replaces a lifetime of zero, and carries its run on.
  Any other save gives it the time since its run began, or zero if that's negative, and starts a new
  run. **The proofs take "unchanged" to mean the same size and blocks. That this matches having the
  same bytes is only tested.**
- An unchanged save makes no difference to the lifetime that its run ends up with, whatever its
  time. Nor is a run's start moved by thinning, a pin, a rename or a change to another file.

Thinning, for a save, a restore or a rename
- Each older version, in any file, is either left as it was or removed. Only unpinned ones are
  removed, shortest-lived first, and of those the earliest saved. The rest of NOTES.md's order for
  ties is only tested.
- That order holds across all of a call's commits, if dead blocks or a short disk make it take
  several.
- It stops choosing versions once it reckons that there's room and that it can record them, and
  doesn't give up while it could take another. **That it takes no more than the call needs, and
  lists just what it took, is only tested.**
- A call that's refused, such as a save that's `:full`, changes no version and uses no number, even
  if it met dead blocks. Failing with `:damaged` or a device fault isn't a refusal.

Restores
- The rules for saves hold for a restore too, as a save to its target.
- The source is never thinned for it, and keeps its blocks, time, pin and origin. It also keeps its
  lifetime and its run, unless it's the version replaced.
- The new version has the given time and the source's size, and isn't pinned. It has no new blocks,
  but shares those of the source or of the version that it replaces. **That it shares the latter's
  just when they hold the same bytes, and that a damaged source can't be restored, are only
  tested.**
- The new version has the source as its origin. An unchanged save keeps the origin of the version
  that it replaces, and any other save has none. No later call changes a surviving version's origin.
  That `origin` reports it, under the right name, is only tested.

Renames
- The new name had no file. It gets the old name's newest version with its run, and every older one
  that wasn't thinned, each with its number, blocks, time, lifetime, pin and origin. It gets no
  others, and the old name is left with none.
- Other files only lose what's thinned.
- Every version that moves has a higher number than the new name's last, unless the records say
  that this same file was the last to have that name. **That another drawing is never taken for the
  same file, and which failure a rename gives, are only tested.**
- No call changes which name an origin refers to.

Pins and deletes
- `pin` pins the version that it names. No save, restore or delete removes a pinned version, or
  changes its blocks, time, pin or origin.
- Setting or clearing a pin adds or removes no version, and changes no other pin. A delete removes
  all of one name's versions, and no others.
- Neither changes a surviving version's blocks, time or origin. **That they leave lifetimes alone,
  and so the order of thinning, is only tested.**

Blocks
- A block that's counted as in use is never handed out again, until a commit has freed it, or the
  change that took it has started again. A commit that fails frees none.
- A change that starts again after meeting dead blocks leaves every other block's count as it was.
  **That dead blocks are noticed, and aren't used again, is only tested.**
- The allocator knows exactly how many blocks aren't counted as in use. `free_blocks` is that less
  what's held back, which is only tested.
- Each block that a save puts in a file is counted. **That the counts stay right through loading,
  thinning and deleting is only tested,** and exact read-back depends on it.

Names
- A split of a directory block leaves at least two entries in each half. **That the directory
  therefore stays in proportion, and that no names crash a call, are only tested.**

Reading
- `read(name)` doesn't load the history, and finding the newest version doesn't follow the journal.
- A version's record, a directory entry and a journal event each decode to what was encoded.

The compiler also checks that blocks are only written in three ways: as a superblock, as a block
that has just been allocated, and to try whether a free block is dead.

### Checked on every call

- Each block that a read uses has to match its checksum.
- Each block that a change writes has to read back, and so does one copy of the superblock.
- A change fails with `:damaged` unless the directory has the entry that the volume remembers for
  that name. Loading the history fails if two names have one id, or both hold one file, or if the
  journal has a version that isn't older than its file's last.

### Only tested

The prover can't follow calls through `Device`, so their number and order are all tested.

| What | Where |
|-|-|
| Every surviving version reads back as it was saved or restored, with its origin, through any renames. A save takes just its changed blocks, and none leaks. Whole volumes are compared with a plain list of versions, across remounts, with partial blocks, two levels of index and three of directory | tests/model.tests |
| The same for one file with three levels of index. Four levels, for files over 512 GiB, have never been run | test/deep_file.stet |
| The number of reads to open the newest version doesn't grow with the history | tests/saving.tests, tests/restoring.tests, tests/renaming.tests |
| After a power cut or a device fault at any step of a sample change, it has happened in full or not at all, except that a save, a restore or a rename may already have done its thinning | tests/faults.tests |
| The same while the journal is rewritten, or the directory splits | tests/restructuring.tests |
| One garbled read makes no difference to any of those changes | The same two files |
| Damage to an index spoils only the versions that use it, even if it comes while mounted, or later passes | tests/damage.tests, tests/faults.tests |
| Either copy of the superblock is enough once a call has returned, even after a power cut | layout/superblock.tests, tests/faults.tests |
| A lost write is noticed in files that checksum their own pages, sectors or records, in any of 13 ways | tests/lost_writes.tests |
| Runs get their lifetimes across remounts, power cuts, thinning and damage, and an autosave only makes room for a split of the directory that does come | tests/autosave.tests, tests/model.tests |
| A restore's failures come in order, it never shares blocks that are damaged or may be reused, and restored versions can be pinned and deleted on a full disk | tests/restoring.tests, tests/damage.tests, tests/pinning.tests |
| A rename's failures come in order, the room that it asks for is enough, and no name's numbers fall or stand for a second drawing | tests/renaming.tests, tests/restructuring.tests, tests/model.tests |
| With dead blocks, a change ends as it would on a disk without those that it has met, and spoils nothing more | tests/model.tests, tests/dead_blocks.tests |
| A short disk thins its way out, takes no more than it has to, and can't lose that way to a pin, an unpin or a delete | tests/shortfalls.tests, layout/forecast.tests |
| The directory stays in proportion to its names, and one that's already too tall refuses to grow | layout/directory.tests, tests/naming.tests |
| A stored disk of each format still reads as it was saved, can be saved to, and can have its files renamed. Old and new blocks mix, even after damage | tests/format.tests, tests/upgrading.tests, tests/damage.tests |

Run them all with `stet test --thorough --scripts`, which needs about 2 GB of memory.
