import versionfs { Device, DeviceFault, SimulatedDisk, Volume }
import ./devices { FlakyDisk, GarblingDisk, damaged_after_loading }
import ./helpers { drawing, new_volume, noon, remounted }
import ./interrupting {
  Change, apply, contents, cut_power_at_each_step, fail_each_call, garble_each_read,
}

// On a disk of this size, several of these saves have to thin.
const block_count: u32 = 23

const workload: List<Change> = [
  :save("gear", "abc", noon),
  :save("gear", "abd", noon + 1m),
  :pin("gear", 2),
  :save("axle", "x", noon + 3m),
  :save("gear", "efd", noon + 4m),
  :save("gear", "ghij", noon + 5m),
  :unpin("gear", 2),
  :save("axle", "xyz", noon + 7m),
  :save("gear", "klmnop", noon + 8m),
  :delete("axle"),
  :save("axle", "z", noon + 10m),
  :save("gear", "klmnop", noon + 11m),
  :save("gear", "klmnoq", noon + 12m),
]

fn disk_before(position: Int) -> SimulatedDisk {
  var volume = new_volume(block_count)
  for change in workload[..position] { apply(edit volume, change) }
  volume.unmount()
}

test "the workload thins" {
  var volume = new_volume(block_count)
  counts = workload.map(change => apply(edit volume, change).size)
  expect counts.count(count => count > 0) >= 2 and counts.any(count => count > 1)
}

test "the power can fail at any write or flush" {
  position = each(0..workload.size)
  seed = u64(16 * position + each(0..16))
  cut_power_at_each_step(disk_before(position), workload[position], seed)
}

test "a volume carries on after any one call to its device fails" {
  position = each(0..workload.size)
  fail_each_call(disk_before(position), workload[position])
}

test "a change isn't affected if any one of its reads is garbled" {
  position = each(0..workload.size)
  garble_each_read(disk_before(position), workload[position])
}

// These carry on from the workload. Among them are restores to a name that's new, deleted and in
// use, of an older version and the newest, and of bytes that the target has in other blocks.
const restores: List<Change> = [
  :restore("gear", 6, "cam", noon + 13m),
  :restore("gear", 6, "gear", noon + 14m),
  :save("gear", "klmnop", noon + 15m),
  :save("axle", "y", noon + 16m),
  :save("cam", "y", noon + 17m),
  :pin("cam", 1),
  :restore("axle", 4, "cam", noon + 18m),
  :delete("axle"),
  :restore("cam", 3, "axle", noon + 19m),
  :restore("gear", 9, "gear", noon + 20m),
  :delete("gear"),
]

test "a restore, and what follows it, can be interrupted in any of those ways" {
  position = each(0..restores.size)
  var volume = Volume.mount(disk_before(workload.size))
  for change in restores[..position] { apply(edit volume, change) }

  for seed in 0..8 {
    cut_power_at_each_step(volume.device, restores[position], u64(seed))
  }

  fail_each_call(volume.device, restores[position])
  garble_each_read(volume.device, restores[position])
}

test "some of those restores thin" {
  var volume = Volume.mount(disk_before(workload.size))
  thinning = restores.filter(change => apply(edit volume, change).size > 0)
  expect thinning.any(change => change is :restore(_, _, _, _))
}

// These carry on from the workload too. They rename to a name that's new, the file's own and
// deleted.
const renames: List<Change> = [
  :pin("gear", 7),
  :rename("gear", "cam"),
  :save("gear", "q", noon + 14m),
  :restore("cam", 7, "cam", noon + 15m),
  :rename("gear", "pinion"),
  :rename("pinion", "gear"),
  :delete("axle"),
  :rename("gear", "axle"),
  :delete("axle"),
]

test "a rename, and what follows it, can be interrupted in any of those ways" {
  position = each(0..renames.size)
  var volume = Volume.mount(disk_before(workload.size))
  for change in renames[..position] { apply(edit volume, change) }

  for seed in 0..8 {
    cut_power_at_each_step(volume.device, renames[position], u64(seed))
  }

  fail_each_call(volume.device, renames[position])
  garble_each_read(volume.device, renames[position])
}

test "some of those renames thin" {
  var volume = Volume.mount(disk_before(workload.size))
  thinning = renames.filter(change => apply(edit volume, change).size > 0)
  expect thinning.any(change => change is :rename(_, _))
}

test "a save that failed, but was then seen, isn't undone by a power cut" {
  var disk = disk_before(1)
  seed = u64(each(0..4))
  disk.cut_power_after(100, seed)  // This starts it tracking unflushed writes.
  var calm = Volume.mount(FlakyDisk { disk, calls_until_fault: 0 })
  apply(edit calm, workload[1])
  call_count = -calm.device.calls_until_fault

  var volume = Volume.mount(FlakyDisk { disk, calls_until_fault: each(4..=call_count) })
  expect apply(edit volume, workload[1]) fails :device_failed(_)
  seen = contents(edit volume)

  disk = volume.unmount().disk
  disk.cut_power_after(0, seed)
  expect disk.flush() fails DeviceFault { .. }
  disk.restore_power()
  var restarted = Volume.mount(disk)
  expect contents(edit restarted) == seen
}

test "whichever block is damaged, a read gives the saved bytes or names that block" {
  var sound = Volume.mount(disk_before(workload.size))
  address = u32(each(0..block_count))
  var disk = copy sound.device
  disk.damage(address, each(0, 20, 4095))

  var volume = Volume.mount(disk)
  for held in contents(edit sound) {
    found = volume.read(held.version.name, held.version.number) catch problem {
      expect problem == :damaged(address)
      continue
    }

    expect found == held.bytes
  }
}

test "a version whose index is damaged doesn't stop saves, and is thinned in its turn" {
  var volume = new_volume(16)
  volume.save("gear", drawing("ab"), noon)
  var disk = volume.unmount()
  disk.damage(4)  // It comes after the superblocks and the data.

  volume = Volume.mount(disk)
  expect volume.read("gear") fails :damaged(4)
  later = [drawing("ab"), drawing("cd"), drawing("ef")]
  for bytes in later { volume.save("gear", bytes, noon) }
  volume = remounted(volume)
  expect contents(edit volume).map(held => held.bytes) == later
}

test "an index block that reads well again, after its blocks were reused, can't spoil other files" {
  var volume = new_volume(32)
  volume.save("axle", drawing("abc"), noon)
  var disk = volume.unmount()
  disk.damage(5)

  // The gear takes the blocks where the axle had its data.
  volume = Volume.mount(disk)
  volume.save("gear", drawing("xy"), noon)
  volume.save("gear", drawing("zy"), noon)
  disk = volume.unmount()
  disk.damage(5)

  volume = Volume.mount(disk)
  volume.save("cam", drawing("0123456789"), noon)
  expect volume.read("gear") == drawing("zy") and volume.read("gear", 1) == drawing("xy")
  expect volume.read("cam") == drawing("0123456789")
  expect volume.read("axle") fails :damaged(_)
}

test "an index block that reads well again, after its blocks were held back, can't cause a panic" {
  var volume = new_volume(32)
  volume.save("filler", drawing("x".repeat(11)), noon)
  volume.save("axle", drawing("abcdefghijkl"), noon)
  volume.delete("filler")
  var disk = volume.unmount()
  disk.damage(27)

  // The journal grows until the blocks that are held back for it take in all of the axle's data.
  volume = Volume.mount(disk)
  for _ in 0..700 { volume.save("gear", "", noon) }
  disk = volume.unmount()
  disk.damage(27)

  // Each of these adds to the journal, until it has no block to grow into.
  volume = Volume.mount(disk)
  for _ in 0..700 {
    volume.unpin("gear", 1) catch :full { break }
  }

  expect volume.unpin("gear", 1) fails :full
  expect volume.read("axle") == drawing("abcdefghijkl")
  expect volume.versions("gear").size == 700

  volume.delete("axle")
  expect volume.unpin("gear", 1) succeeds
}

test "a version that survived a power cut also survives damage to one superblock" {
  var disk = disk_before(1)
  disk.cut_power_after(9, u64(each(0..4)))  // It fails while the second superblock is written.
  var volume = Volume.mount(disk)
  expect apply(edit volume, workload[1]) fails :device_failed(_)
  disk = volume.unmount()
  disk.restore_power()
  volume = Volume.mount(disk)
  expect volume.read("gear", 2) == drawing("abd")

  disk = volume.unmount()
  disk.damage(each(0, 1))
  volume = Volume.mount(disk)
  expect volume.save("gear", "", noon + 2m).number == 3
}

test "mounting only writes to mend a superblock, and works even if it can't" {
  var disk = disk_before(1)
  expect Volume.mount(copy disk).device.writes == disk.writes

  // The mending write, its check and its flush come after a flush and three reads.
  disk.damage(each(0, 1))
  var volume = Volume.mount(FlakyDisk { disk, calls_until_fault: each(5, 6, 7) })
  expect volume.device.calls_until_fault == 0
  expect volume.read("gear") == drawing("abc")
}

test "damage to either level of a large file's index can pass without spoiling other files" {
  var volume = new_volume(530)
  volume.save("plan", drawing("a".repeat(514)), noon)
  var disk = volume.unmount()
  address: u32 = each(514, 517, 518)  // Each index block comes after what it leads to.
  disk.damage(address)

  volume = Volume.mount(disk)
  expect volume.read("plan") fails :damaged(address)
  volume.save("gear", drawing("xy"), noon)
  volume.save("gear", drawing("zy"), noon)
  disk = volume.unmount()
  disk.damage(address)

  volume = Volume.mount(disk)
  volume.delete("plan")
  volume.save("cam", drawing("b".repeat(500)), noon)
  expect volume.read("gear", 1) == drawing("xy") and volume.read("gear") == drawing("zy")
  var cold = remounted(volume)
  expect cold.free_blocks() == volume.free_blocks()
}

test "one bad read of an index doesn't cost a pinned version" {
  var volume = new_volume(32)
  volume.save("axle", drawing("abc"), noon)
  volume.pin("axle", 1)

  // The superblocks and the directory are read before the index.
  var garbled = Volume.mount(GarblingDisk { disk: volume.unmount(), reads_until_garbled: 6 })
  garbled.save("gear", drawing("xy"), noon)
  expect garbled.read("axle") == drawing("abc")
}

test "one bad read of the only good superblock doesn't make a disk look unformatted" {
  var disk = disk_before(1)
  disk.damage(1)
  var volume = Volume.mount(GarblingDisk { disk, reads_until_garbled: 1 })
  expect volume.read("gear") == drawing("abc")
}

test "an index that's damaged while mounted doesn't cost another file its history" {
  var volume = new_volume(25)
  volume.save("axle", drawing("abcdefgh"), noon)
  volume.save("axle", "x", noon + 1m)
  for day in 0..8 { volume.save("gear", "day {day}", noon + 24h * day) }

  // The save that finds the damage may report it, and then has to be tried again.
  var rotting = damaged_after_loading(volume.unmount(), 10)
  change = Change.save("gear", "wxyz", noon + 24h * 8)
  thinned = apply(edit rotting, change) catch :damaged(10) { apply(edit rotting, change) }
  expect thinned.all(version => version.name == "axle")
  expect rotting.read("gear") == drawing("wxyz")
}

fn has_spoiled_version<D: Device>(edit volume: Volume<D>) -> Bool {
  _ = contents(edit volume) catch :damaged(_) { return true }
  false
}

test "whichever block of a file is damaged while mounted, its room comes back when it goes" {
  (position, address) = (each(1..workload.size), u32(each(0..block_count)))
  var disk = disk_before(position)
  var volume = damaged_after_loading(disk, address)

  // Damage to the directory or the journal stops all changes.
  disk.damage(address)
  var cold = Volume.mount(disk)
  _ = cold.free_blocks() catch :damaged(_) { return }

  for change in workload[position..] + [:delete("gear"), :delete("axle")] {
    _ = apply(edit volume, change) catch :damaged(_) { apply(edit volume, change) }
    if has_spoiled_version(edit volume) { continue }
    cold = Volume.mount(copy volume.device.disk)
    expect volume.free_blocks() == cold.free_blocks()
  }

  expect volume.names().is_empty()
}
