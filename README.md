# versionfs

versionfs is a Stet package for programs whose users save often, and later want the version that
they settled on. It's a file system on simulated blocks, in which every save becomes a numbered
version that shares its unchanged blocks with the one before. When space runs short, it removes the
versions that stood for the least time, which leaves those that ended each burst of work.

## Using it

Add this folder to your project with `stet add DIR local/versionfs`. This program saves a drawing
forty times on a small disk, and then goes back to the version that stood overnight.

```stet
import local/versionfs { SimulatedDisk, Volume }

fn main() {
  // A disk of 12 blocks only has room for five small versions.
  var volume = Volume.format(SimulatedDisk.new(12))

  // There's a draft every five minutes, but version 24 stands overnight.
  var now = Clock.now()
  for teeth in 1..=40 {
    volume.save("gear.dwg", "{teeth} teeth", now)
    now += if teeth == 24 { 16h } else { 5m }
  }

  volume = Volume.mount(volume.unmount())
  numbers = volume.versions("gear.dwg").map(version => version.number)
  Console.print("These versions survive: {numbers}")

  // Going back to the settled version gives it a new number.
  restored = volume.restore("gear.dwg", now, number: 24)
  Console.print("Version {restored.number} has {volume.read("gear.dwg").utf8_lossy()}.")
}
```

Version 24 has outlasted the drafts on both sides of it:

```text
These versions survive: [24, 37, 38, 39, 40]
Version 41 has 24 teeth.
```

| Call | What it does |
|-|-|
| `Volume.format(device)`, `Volume.mount(device)` | Start an empty file system, or open an existing one. |
| `unmount()` | Gives the device back. Every change is already durable when its call returns. |
| `save(name, bytes, now)` | Stores the next version. It returns the `number`, the count of `new_blocks` and what it `thinned`. |
| `read(name)`, `read(name, number)` | Return the bytes of the newest version, or of any that survives. |
| `read_range(name, number, offset, size)` | Returns part of a version. |
| `version(name)`, `version(name, number)`, `versions(name)` | Give a version's number, size, time, lifetime and pin. |
| `pin(name, number)`, `unpin(name, number)` | Protect a version from thinning, or stop protecting it. |
| `restore(name, now, number, target)` | Gives `target` its next version, with the bytes of that version of `name`, and stores no data. The number defaults to the newest, and the target to `name`. |
| `origin(name)`, `origin(name, number)` | Return the `name` and `number` that a version was restored from, or none. |
| `rename(name, new_name)` | Moves all of a file's versions to a name that has no file. It returns what it thinned. |
| `delete(name)` | Removes all of a file's versions, unless one is pinned. Its numbers aren't reused. |
| `names()`, `free_blocks()` | List the files, and say how many blocks are left for saves. |

Each call can fail with a `Problem`, and problem.stet explains them all.

A `SimulatedDisk` keeps its blocks of 4 KiB in memory, counts its `reads` and `writes`, and can lose
power or be damaged on request. To keep one, store its `image` and pass that to `from_image`. For
other storage, implement `Device` (disk/device.stet), and read the limits on devices below.

## Which versions are kept

A version's *lifetime* is how long its bytes stood before different ones were saved under that name.
When a save, a restore or a rename doesn't fit, the shortest-lived versions of any file are removed
until it does. This is called *thinning*, and it never takes a newest version or a pinned one. If
removing all the rest wouldn't be enough, the call fails with `:full` and removes nothing.

Autosaving doesn't cost a drawing its place. A save that changes nothing gets the next number, but
stores no data. A version and the unchanged saves after it make a *run*, and the run's last version
is credited with all of its time.

NOTES.md has the finer rules.

## Limits

### Names
- There are no folders, and a name has 1 to 1,024 bytes.
- A rename onto a name that has already used the file's numbers is refused, even if they were only
  used by a mistaken rename that was then undone. Nothing is ever renumbered. A rename can only be
  undone until another drawing takes the old name.
- A name that's deleted or renamed keeps its room for good, to remember its last number. Enough of
  them can fill a disk.
- A rename needs twice the directory's height plus one free blocks, which is 3 with a few files. On
  a full disk it thins for those, though it may end up using no more room.

### Devices
- **Only one program may mount a disk at a time,** so a `Device` for shared storage, such as a file,
  must lock it. Otherwise two programs can give out the same number, and lose each other's saves.
- A `DeviceFault` is taken to be passing, and fails the call that meets it. If a block is lost for
  good, return zeros for it. Such a block is *dead*, and changes pass over it once they've met it.
- A power cut never undoes a call that has returned, though the call that it stops may have done
  some or all of its thinning. **There's one exception.** Changes carry on with one dead copy of the
  superblock, and a power cut while the other is being written then loses the disk.

### Damage
- A block that's damaged or dead spoils every version that uses it, including restored versions in
  other files. If the newest version is too damaged to compare, an unchanged save counts as a
  change.
- **A damaged or dead block in the journal or the directory stops all changes, and there's no repair
  tool.** If it's in the journal, only newest versions can be read. If it's in the directory, only
  the newest versions of the names in its other blocks can.
- If dead blocks stop a call after it has thinned, it fails with `:damaged`, and that thinning stays
  done.
- Some blocks are held back for the package's own records. Losing those leaves a disk *short*, with
  a negative `free_blocks`, until a save, a restore or a rename thins its way out. That may take
  extra versions, if their removal can't be recorded otherwise. Until then a pin, an unpin or a
  delete fails with `:full` if it could use up the way out.
- Each block has a 32-bit checksum, which misses about one bad block in two billion. It's no defense
  against a forged disk, or a page that's built to match another's checksum, so don't mount a disk
  that someone may have forged.

### Earlier releases
- A disk from an earlier release mounts as it is. If that release had no restores, its versions have
  no origin. Blocks from the first format, VERSNFS1, keep their CRC-32C, which can't tell apart two
  pages that each end in their own CRC-32C.
- Once this release has changed a disk, a VERSNFS1 release calls it `:not_formatted`. A later
  release without restores reports each record with an origin as `:damaged`, and refuses all
  changes. One without renames does the same with the names that a rename has touched.

### Time, memory and room
- Mounting a disk with a few files and reading a one-block file takes four reads, however long its
  history is. Each further level of the directory adds one.
- The first call after a mount that changes something, or asks about older versions, free space or
  a restored version's origin, loads the history. That reads the directory, the journal and every
  index block, and takes up to 16 bytes of memory for each block of the device.
- A restore first reads all of its source, 2 MiB at a time, to be sure that it's sound.
- Thinning, and any pin or delete of an older version, first checks that the blocks held back aren't
  dead. It tries up to two for every 88 versions the first time after a mount, and a few after that.

| Part of the disk | In layout/ | Blocks that it takes |
|-|-|-|
| The superblock, which commits each change | superblock.stet | 2, as it's mirrored |
| The directory, a tree from each name to its newest version | directory.stet | 1 for the first 70 or 80 short names, and at most 1 for each name. 1 more is held back for each level |
| The journal of older versions | journal.stet | 3 for every 88 versions, counting what's held back. One with an origin counts as two |
| A version's bytes | content.stet | Its changed blocks, and an index block for each group of 512 that has one. A one-block file has no index |

On one core, bench/main.stet measured about 0.3 µs to read the newest of 200,000 small versions, and
30 ms to load that history. It took 5 µs to save a small file on a full disk, 60 µs to save a 1 MiB
drawing with one change, 0.25 s to restore a 1 GiB file, and 12 µs to rename one of 100,000 files.

## What is proved

The proofs are about the records that a volume keeps in memory once it has loaded its history. They
hold for any `Device`, and for calls that don't panic. They say what a call does when it succeeds or
is refused. Failing with `:damaged` or a device fault isn't a refusal.

- **Numbers only rise.** A save or a restore gets one more than the last number under that name,
  even after a delete or a rename. No call lowers a name's last number.
- **Thinning keeps its order.** It only removes older versions that aren't pinned, shortest-lived
  first and then earliest saved, even across several commits. It leaves the rest as they were. It
  stops once it reckons that there's room, and doesn't give up while it could take another.
- **A refusal costs nothing.** A call that's refused, as full or for any other reason, changes no
  version and uses no number.
- **A save keeps the version that it replaces.** If the two have the same size and blocks, the
  older gets a lifetime of zero and the run carries on. Otherwise it gets the time since its run
  began, or zero if that's negative. Unchanged saves make no difference to a run's time, and nor do
  thinning, pins, renames or changes to other files.
- **A restore keeps its source.** It follows the rules for a save, but stores no new blocks. The new
  version has the source's size, and shares the blocks of the source or of the version that it
  replaces. Its origin is the source, and no later call changes that.
- **A rename moves a whole file.** Each version that isn't thinned moves unchanged to a name that
  had no file, and other files only lose what's thinned. The numbers that move are higher than the
  new name's last, unless the records say that this file was the last to have that name.
- **Pins hold.** No save, restore or delete removes a pinned version. Setting or clearing a pin
  changes no other pin, and a delete removes one file's versions and no others. Neither changes a
  surviving version's blocks, time or origin.
- **A block that's counted as in use is never handed out,** until a commit has freed it or the
  change that took it has started again. Each block that a save puts in a file is counted.
- **Reading the newest version doesn't load the history,** or follow the journal.
- **Records decode to what was encoded,** and a split of the directory leaves at least two entries
  in each half.

A few things are checked on every call instead. A block that's read has to match its checksum, and
one that's written has to read back. A change fails with `:damaged` unless the directory has the
entry that the volume remembers, and loading fails if the records contradict each other.

## What is only tested

The proofs don't cover what's on the disk, or that a call succeeds when it should. Most of them are
made in the ledger, one layer below `Volume`, so they also rely on `Volume` passing each call on.
All of that is only tested, and so is the rest of this table.

| What is tested | Where, in tests/ |
|-|-|
| **Every surviving version reads back exactly,** with its origin, after any restores, renames and remounts. The counts of blocks stay right, a save takes only its changed blocks, and `free_blocks` is correct. | comparing.tests, against the model in model.tests |
| Thinning takes no more than it needs, lists what it took, and settles the remaining ties as NOTES.md says. Pins and deletes leave lifetimes alone. | comparing.tests, thinning.tests |
| **Opening the newest version takes the same few reads,** however long the history is. | saving.tests, restoring.tests, renaming.tests |
| A save or a restore shares all the blocks of the version that it replaces just when their bytes are the same. Runs last through remounts and power cuts. | autosave.tests, comparing.tests |
| A damaged source can't be restored, one file is never taken for another, and failures come in the right order. | restoring.tests, renaming.tests |
| After a power cut or a device fault, a change has happened in full or not at all, apart from its thinning. One garbled read makes no difference, and either copy of the superblock is enough. | faults.tests, restructuring.tests |
| Damage spoils only the versions that use that block, and a lost write is noticed. | damage.tests, lost_writes.tests |
| Dead blocks are noticed and passed over, and a short disk keeps its way out. | dead_blocks.tests, shortfalls.tests |
| No names crash a call, and the directory stays in proportion to them. | naming.tests |
| Disks from earlier releases still read, and take changes. | format.tests, upgrading.tests |

test/deep_file.stet also tries a file of just over 1 GiB, which has three levels of index. Files
over 512 GiB have four, and have never been run.

## Working on it

versionfs.stet has the public calls, and ledger.stet and its parts in ledger/ make the changes.
layout/ has the disk's format, and disk/ has the devices.

`stet prove --thorough` checks the proofs, and `stet test --thorough --scripts` runs all the tests.
The tests and the benchmark each need about 2 GB of memory. To watch a week of saves on a small
disk, run `stet run demo/main.stet`.
