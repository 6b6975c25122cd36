// Damage to the blocks of files, and above all to their indexes. Only the versions that use those
// blocks may suffer, whether or not the damage passes.

import random
import versionfs { Device, Saved, SimulatedDisk, Volume, block_size }
import ../layout/entry
import ../layout/superblock
import ./devices { damaged_after_loading }
import ./helpers { TestVolume, drawing, legacy_volume, new_volume, noon, remounted, with_damage }
import ./interrupting { Change, apply, contents }
import ./workload { block_count, disk_before, workload }

test "whichever block is damaged, a read gives the saved bytes or names that block" {
  var sound = Volume.mount(disk_before(workload.size))
  address = u32(each(0..block_count))
  var disk = copy sound.device
  disk.damage(address, each(0, 20, 4095))

  var volume = Volume.mount(disk)
  for held in contents(edit sound) {
    found = volume.read(held.version.name, held.version.number) catch problem {
      expect problem == :damaged(address)
      continue
    }

    expect found == held.bytes
  }
}

test "a version whose index is damaged doesn't stop saves, and is thinned in its turn" {
  var volume = new_volume(16)
  volume.save("gear", drawing("ab"), noon)
  var disk = volume.unmount()
  disk.damage(4)  // It comes after the superblocks and the data.

  volume = Volume.mount(disk)
  expect volume.read("gear") fails :damaged(4)
  later = [drawing("ab"), drawing("cd"), drawing("ef")]
  for bytes in later { volume.save("gear", bytes, noon) }
  volume = remounted(volume)
  expect contents(edit volume).map(held => held.bytes) == later
}

test "an index block that reads well again, after its blocks were reused, can't spoil other files" {
  var volume = new_volume(32)
  volume.save("axle", drawing("abc"), noon)
  var disk = volume.unmount()
  disk.damage(5)

  // The gear takes the blocks where the axle had its data.
  volume = Volume.mount(disk)
  volume.save("gear", drawing("xy"), noon)
  volume.save("gear", drawing("zy"), noon)
  disk = volume.unmount()
  disk.damage(5)

  volume = Volume.mount(disk)
  volume.save("cam", drawing("0123456789"), noon)
  expect volume.read("gear") == drawing("zy") and volume.read("gear", 1) == drawing("xy")
  expect volume.read("cam") == drawing("0123456789")
  expect volume.read("axle") fails :damaged(_)
}

test "an index block that reads well again, after its blocks were held back, can't cause a panic" {
  var volume = new_volume(32)
  volume.save("filler", drawing("x".repeat(11)), noon)
  volume.save("axle", drawing("abcdefghijkl"), noon)
  volume.delete("filler")
  var disk = volume.unmount()
  disk.damage(27)

  // The journal grows until the blocks that are held back for it take in all of the axle's data.
  volume = Volume.mount(disk)
  for _ in 0..700 { volume.save("gear", "", noon) }
  disk = volume.unmount()
  disk.damage(27)

  // Each of these adds to the journal, until it has no block to grow into.
  volume = Volume.mount(disk)
  for _ in 0..700 {
    volume.unpin("gear", 1) catch :full { break }
  }

  expect volume.unpin("gear", 1) fails :full
  expect volume.read("axle") == drawing("abcdefghijkl")
  expect volume.versions("gear").size == 700

  volume.delete("axle")
  expect volume.unpin("gear", 1) succeeds
}

test "damage to either level of a large file's index can pass without spoiling other files" {
  var volume = new_volume(530)
  volume.save("plan", drawing("a".repeat(514)), noon)
  var disk = volume.unmount()
  address: u32 = each(514, 517, 518)  // Each index block comes after what it leads to.
  disk.damage(address)

  volume = Volume.mount(disk)
  expect volume.read("plan") fails :damaged(address)
  volume.save("gear", drawing("xy"), noon)
  volume.save("gear", drawing("zy"), noon)
  disk = volume.unmount()
  disk.damage(address)

  volume = Volume.mount(disk)
  volume.delete("plan")
  volume.save("cam", drawing("b".repeat(500)), noon)
  expect volume.read("gear", 1) == drawing("xy") and volume.read("gear") == drawing("zy")
  var cold = remounted(volume)
  expect cold.free_blocks() == volume.free_blocks()
}

test "an index that's damaged while mounted doesn't cost another file its history" {
  var volume = new_volume(25)
  volume.save("axle", drawing("abcdefgh"), noon)
  volume.save("axle", "x", noon + 1m)
  for day in 0..8 { volume.save("gear", "day {day}", noon + 24h * day) }

  // The save that finds the damage may report it, and then has to be tried again.
  var rotting = damaged_after_loading(volume.unmount(), 10)
  change = Change.save("gear", "wxyz", noon + 24h * 8)
  thinned = apply(edit rotting, change) catch :damaged(10) { apply(edit rotting, change) }
  expect thinned.all(version => version.name == "axle")
  expect rotting.read("gear") == drawing("wxyz")
}

fn has_spoiled_version<D: Device>(edit volume: Volume<D>) -> Bool {
  _ = contents(edit volume) catch :damaged(_) { return true }
  false
}

test "whichever block of a file is damaged while mounted, its room comes back when it goes" {
  (position, address) = (each(1..workload.size), u32(each(0..block_count)))
  var disk = disk_before(position)
  var volume = damaged_after_loading(disk, address)

  // Damage to the directory or the journal stops all changes.
  disk.damage(address)
  var cold = Volume.mount(disk)
  _ = cold.free_blocks() catch :damaged(_) { return }

  for change in workload[position..] + [:delete("gear"), :delete("axle")] {
    _ = apply(edit volume, change) catch :damaged(_) { apply(edit volume, change) }
    if has_spoiled_version(edit volume) { continue }
    cold = Volume.mount(copy volume.device.disk)
    expect volume.free_blocks() == cold.free_blocks()
  }

  expect volume.names().is_empty()
}

// The rest of this file damages indexes at random, and sometimes lets the damage pass.

data Kept { name: Text, number: Int, bytes: List<u8>, is_spoiled: Bool = false }
data Damage { address: u32, block: List<u8> }

type Trial {
  volume: TestVolume,
  rng: random.Rng,
  letters: [u8; 2] = [0, 1],  // What the blocks of files are filled with.
  restores: Bool = false,
  kept: List<Kept> = [],
  damaged: List<Damage> = [],
}

// Versions often share their first blocks. They never share the last, so each has its own
// index, which only its restores share.
fn Trial.save(edit self, name: Str) {
  var bytes = List.filled(@rng.below(4) * block_size, @letters[@rng.below(2)])
  bytes.extend(@rng.bytes(16))
  saved = @volume.save(name, bytes, noon + 1m * @rng.below(9)) catch :full { return }
  @keep(name, bytes, saved)
}

// A restore that succeeds has to read back, even if its source had been spoiled for a while.
fn Trial.restore(edit self, target: Str) {
  source = copy (@rng.choice(@kept) else return)
  saved = @volume.restore(
    source.name,
    noon + 1m * @rng.below(9),
    source.number,
    target,
  ) catch problem {
    expect problem == :full or (problem is :damaged(_) and source.is_spoiled)
    return
  }

  @keep(target, source.bytes, saved)
}

fn Trial.keep(edit self, name: Str, bytes: [u8], saved: Saved) {
  @kept.retain(
    each => not saved.thinned.any(it => (it.name, it.number) == (each.name, each.number))
  )
  @kept.push(Kept { name, number: saved.number, bytes })
}

fn Trial.delete(edit self, name: Str) {
  @volume.delete(name) catch :no_such_file { return }
  @kept.retain(each => each.name != name)
}

// This changes no version, but it's a commit, so it needs the blocks that are held back.
fn Trial.unpin(edit self) {
  if @rng.choice(@kept) is some(kept) { @volume.unpin(kept.name, kept.number) }
}

fn Trial.damage_newest(edit self, name: Str) {
  newest = @kept.last_where(each => each.name == name) else return
  if newest.is_spoiled or newest.bytes.size <= block_size { return }
  for edit each in @kept {
    if each.bytes == newest.bytes { each.is_spoiled = true }
  }

  var disk: SimulatedDisk = copy @volume.device
  directory = superblock.load(edit disk).directory
  address = entry.find_newest(edit disk, directory, name).content.root.address
  disk.damage(address)
  @damaged.push(Damage { address, block: disk.image.chunk(address, block_size) })
  @volume = Volume.mount(disk)
}

fn Trial.undo_damage(edit self) {
  var disk: SimulatedDisk = copy @volume.device
  for each in @damaged.take() {
    if disk.image.chunk(each.address, block_size) == each.block { disk.damage(each.address) }
  }

  @volume = Volume.mount(disk)
}

fn Trial.check(edit self) {
  expect @volume.names().sum(name => @volume.versions(name).size) == @kept.size
  for each in @kept {
    found = @volume.read(each.name, each.number) catch :damaged(_) {
      expect each.is_spoiled
      continue
    }

    expect found == each.bytes
  }
}

fn Trial.run(edit self, steps: Size) {
  for _ in 0..steps {
    name = ["axle", "gear"][@rng.below(2)]
    match @rng.below(12) {
      0 | 1 => @damage_newest(name)
      2 | 3 => @undo_damage()
      4 => @delete(name)
      5 => @unpin()
      6 => @volume = remounted(@volume)
      7 | 8 if @restores => @restore(name)
      else => @save(name)
    }

    @check()
  }
}

test "damage to an index spoils only its own version, whether or not it passes" {
  seed = each(0..500)
  var trial = Trial { volume: new_volume(u32(14 + seed % 8)), rng: random.new(u64(seed)) }
  trial.run(150)
}

test "damage to an index that restores share spoils only the versions that use it" {
  seed = each(0..200)
  var trial = Trial {
    volume: new_volume(u32(14 + seed % 8)),
    rng: random.new(u64(seed)),
    restores: true,
  }

  trial.run(150)
}

test "damage to an earlier release's index spoils no new save that repeats its bytes" {
  volume = with_damage(legacy_volume(), 5)
  var trial = Trial {
    damaged: [Damage { address: 5, block: volume.device.image.chunk(5, block_size) }],
    volume,
    rng: random.new(u64(each(0..200))),
    letters: ['A', 'B'],
    restores: each(false, true),
    kept: [1, 2].map(number => {
      Kept { name: "gear", number, bytes: drawing("AAA"), is_spoiled: true }
    }),
  }

  trial.run(40)
}
