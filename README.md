# versionfs

A file system on simulated blocks, as a Stet package. Every save becomes a numbered version that
shares its unchanged blocks with the one before. When space runs short, the shortest-lived versions
are thinned first, which leaves the landmarks that ended each burst of work.

## Using it

Add this folder to your project with `stet add DIR local/versionfs`.

```stet
import local/versionfs { SimulatedDisk, Volume }

fn main() {
  var volume = Volume.format(SimulatedDisk.new(1024))  // 1,024 blocks of 4 KiB
  approved = volume.save("gear.dwg", "24 teeth", Clock.now())
  volume.pin("gear.dwg", approved.number)
  volume.save("gear.dwg", "25 teeth", Clock.now())

  volume = Volume.mount(volume.unmount())
  Console.print(volume.read("gear.dwg").utf8_lossy())     // 25 teeth
  Console.print(volume.read("gear.dwg", 1).utf8_lossy())  // 24 teeth
}
```

demo/main.stet plays out a week of saves on a small disk: `stet build demo/main.stet -o tmp/demo && tmp/demo`.

| Call | What it does |
|-|-|
| `Volume.format(device)`, `Volume.mount(device)` | Start an empty file system, or open an existing one. |
| `unmount()` | Gives the device back. Every change is already durable when its call returns. |
| `save(name, bytes, now)` | Stores the next version. Returns its `number`, its `new_blocks` and what it `thinned`. |
| `read(name)`, `read(name, number)` | Return the bytes of the newest version, or of any that survives. |
| `read_range(name, number, offset, size)` | Returns part of a version. |
| `version(name)`, `version(name, number)`, `versions(name)` | Describe versions: number, size, time, lifetime and pin. |
| `pin(name, number)`, `unpin(name, number)` | Protect a version from thinning, or stop. |
| `delete(name)` | Removes all of a name's versions, unless one is pinned. Its numbers aren't reused. |
| `names()`, `free_blocks()` | List the files, and say how much room is left. |

They all fail with a `Problem` (problem.stet). Names are flat, and have 1 to 1,024 bytes.

A `SimulatedDisk` counts its `reads` and `writes`, and can lose power or be damaged on request. To
keep one, store its `image` and pass that to `from_image`. For other storage, implement `Device`
(disk/device.stet).

## Thinning

A version's *lifetime* is the time from its save to the next save under that name. When a save
doesn't fit, the shortest-lived versions of any file are removed until it does. Newest and pinned
versions are never removed. If removing all the rest wouldn't be enough, the save fails with `:full`
and removes nothing.

## On the disk

| Part | In layout/ | Blocks |
|-|-|-|
| A superblock, which commits each change | superblock.stet | 2, as it's mirrored |
| A B+ tree from each name to its newest version | directory.stet | 1 for the first 80 or so short names, with 1 more held back for each level |
| A journal of the older versions | journal.stet | 3 for every 88 versions, counting what's held back to compact it |
| A tree of each version's bytes | content.stet | Its changed blocks, and an index block for each group of 512 that has one. A one-block file has no index |

Finding the newest version takes one read for each level of the directory, and none in the journal.
So mounting a disk with a few files and reading a one-block file takes four reads, whether it has
one version or 200,000. The first call after a mount that changes something, or asks about older
versions or free space, loads the journal and reads every index block.

Every block is checksummed. Damage to a file's data or index spoils only the versions that use that
block. If the journal is damaged, only newest versions can be read. If the directory is, only the
newest versions of the names in its other blocks can. Either stops all changes, and there's no
repair tool. Checksums catch accidents, so don't mount a disk that someone may have forged.

bench/main.stet needs about 2 GB of memory. On one core, it measured about 0.3 µs to read the newest
of 200,000 small versions, 3 µs to save a small file on a full disk, 60 µs to save a 1 MiB drawing
with one change, and 30 ms to load a history of 200,000 versions.

## What's proved, and what's tested

Proved:
- Thinning chooses only among the versions in the history, never chooses a pinned one, and takes
  none before a shorter-lived one that's eligible. That the newest version is never in the history,
  and that thinning finds room when it can and then stops, are only tested.
- Adding, pinning or removing a version in the history leaves its other versions as they were.
- A lifetime is the time between the two saves that it's given, or zero if the clock went backward.
- A known name's next number is one more than the last in its directory entry, even after a delete.
  Finding and storing that entry are only tested.
- A version's record, a directory entry and a journal event each decode to what was encoded.

Checked on every call: each block that a read uses has to match its checksum.

Only tested:
- Every surviving version reads back as it was saved, numbers are never reused, and a save takes
  just its changed blocks. tests/model.tests compares whole volumes with a plain list of versions.
- The number of reads to open the newest version doesn't grow with the history.
- After a power cut or a device fault at any step of a sample workload, the change has happened in
  full or not at all, except that an interrupted save may already have done its thinning.
