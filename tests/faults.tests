// Power cuts, calls to the device that fail, and reads that are garbled.

import versionfs { Device, DeviceFault, Volume }
import ./devices { FlakyDisk, GarblingDisk }
import ./helpers { drawing, new_volume, noon }
import ./interrupting {
  Change, apply, contents, cut_power_at_each_step, fail_each_call, garble_each_read, interrupt,
}
import ./workload { block_count, disk_before, workload }

test "some of the saves that are interrupted have to thin" {
  var volume = new_volume(block_count)
  counts = workload.map(change => apply(edit volume, change).size)
  expect counts.count(count => count > 0) >= 2 and counts.any(count => count > 1)
}

test "the power can fail at any write or flush" {
  position = each(0..workload.size)
  seed = u64(16 * position + each(0..16))
  cut_power_at_each_step(disk_before(position), workload[position], seed)
}

test "a volume carries on after any one call to its device fails" {
  position = each(0..workload.size)
  fail_each_call(disk_before(position), workload[position])
}

test "a change isn't affected if any one of its reads is garbled" {
  position = each(0..workload.size)
  garble_each_read(disk_before(position), workload[position])
}

// These carry on from the workload. Among them are restores to a name that's new, deleted and in
// use, of an older version and the newest, and of bytes that the target has in other blocks.
const restores: List<Change> = [
  :restore("gear", 6, "cam", noon + 13m),
  :restore("gear", 6, "gear", noon + 14m),
  :save("gear", "klmnop", noon + 15m),
  :save("axle", "y", noon + 16m),
  :save("cam", "y", noon + 17m),
  :pin("cam", 1),
  :restore("axle", 4, "cam", noon + 18m),
  :delete("axle"),
  :restore("cam", 3, "axle", noon + 19m),
  :restore("gear", 9, "gear", noon + 20m),
  :delete("gear"),
]

test "a restore, and what follows it, survives a power cut, a device fault or a garbled read" {
  position = each(0..restores.size)
  var volume = Volume.mount(disk_before(workload.size))
  for change in restores[..position] { apply(edit volume, change) }
  interrupt(volume, restores[position])
}

test "some of the restores that are interrupted have to thin" {
  var volume = Volume.mount(disk_before(workload.size))
  thinning = restores.filter(change => apply(edit volume, change).size > 0)
  expect thinning.any(change => change is :restore(_, _, _, _))
}

// These carry on from the workload too. They rename to a name that's new, the file's own and
// deleted.
const renames: List<Change> = [
  :pin("gear", 7),
  :rename("gear", "cam"),
  :save("gear", "q", noon + 14m),
  :restore("cam", 7, "cam", noon + 15m),
  :rename("gear", "pinion"),
  :rename("pinion", "gear"),
  :delete("axle"),
  :rename("gear", "axle"),
  :delete("axle"),
]

test "a rename, and what follows it, survives a power cut, a device fault or a garbled read" {
  position = each(0..renames.size)
  var volume = Volume.mount(disk_before(workload.size))
  for change in renames[..position] { apply(edit volume, change) }
  interrupt(volume, renames[position])
}

test "some of the renames that are interrupted have to thin" {
  var volume = Volume.mount(disk_before(workload.size))
  thinning = renames.filter(change => apply(edit volume, change).size > 0)
  expect thinning.any(change => change is :rename(_, _))
}

test "a save that failed, but was then seen, isn't undone by a power cut" {
  var disk = disk_before(1)
  seed = u64(each(0..4))
  disk.cut_power_after(100, seed)  // This starts it tracking unflushed writes.
  var calm = Volume.mount(FlakyDisk { disk, calls_until_fault: 0 })
  apply(edit calm, workload[1])
  call_count = -calm.device.calls_until_fault

  var volume = Volume.mount(FlakyDisk { disk, calls_until_fault: each(4..=call_count) })
  expect apply(edit volume, workload[1]) fails :device_failed(_)
  seen = contents(edit volume)

  disk = volume.unmount().disk
  disk.cut_power_after(0, seed)
  expect disk.flush() fails DeviceFault { .. }
  disk.restore_power()
  var restarted = Volume.mount(disk)
  expect contents(edit restarted) == seen
}

test "a version that survived a power cut also survives damage to one superblock" {
  var disk = disk_before(1)
  disk.cut_power_after(9, u64(each(0..4)))  // It fails while the second superblock is written.
  var volume = Volume.mount(disk)
  expect apply(edit volume, workload[1]) fails :device_failed(_)
  disk = volume.unmount()
  disk.restore_power()
  volume = Volume.mount(disk)
  expect volume.read("gear", 2) == drawing("abd")

  disk = volume.unmount()
  disk.damage(each(0, 1))
  volume = Volume.mount(disk)
  expect volume.save("gear", "", noon + 2m).number == 3
}

test "mounting only writes to mend a superblock, and works even if it can't" {
  var disk = disk_before(1)
  expect Volume.mount(copy disk).device.writes == disk.writes

  // The mending write, its check and its flush come after a flush and three reads.
  disk.damage(each(0, 1))
  var volume = Volume.mount(FlakyDisk { disk, calls_until_fault: each(5, 6, 7) })
  expect volume.device.calls_until_fault == 0
  expect volume.read("gear") == drawing("abc")
}

test "one bad read of an index doesn't cost a pinned version" {
  var volume = new_volume(32)
  volume.save("axle", drawing("abc"), noon)
  volume.pin("axle", 1)

  // The superblocks and the directory are read before the index.
  var garbled = Volume.mount(GarblingDisk { disk: volume.unmount(), reads_until_garbled: 6 })
  garbled.save("gear", drawing("xy"), noon)
  expect garbled.read("axle") == drawing("abc")
}

test "one bad read of the only good superblock doesn't make a disk look unformatted" {
  var disk = disk_before(1)
  disk.damage(1)
  var volume = Volume.mount(GarblingDisk { disk, reads_until_garbled: 1 })
  expect volume.read("gear") == drawing("abc")
}
