import random
import versionfs { Device, DeviceFault, SimulatedDisk, Version, Volume }
import ./helpers { drawing, new_volume, noon, remounted }

type Change = save(Text, Text) | pin(Text, Int) | unpin(Text, Int) | delete(Text)

// On a disk of this size, several of these saves have to thin.
const block_count: u32 = 23

const workload: List<Change> = [
  :save("gear", "abc"),
  :save("gear", "abd"),
  :pin("gear", 2),
  :save("axle", "x"),
  :save("gear", "efd"),
  :save("gear", "ghij"),
  :unpin("gear", 2),
  :save("axle", "xyz"),
  :save("gear", "klmnop"),
  :delete("axle"),
  :save("axle", "z"),
]

// Makes one of the workload's changes, and returns what it thinned.
fn apply<D: Device>(edit volume: Volume<D>, position: Int) -> ignorable List<Version> {
  match workload[position] {
    :save(name, letters) => return volume.save(name, drawing(letters), noon + 1m * position).thinned
    :pin(name, number) => volume.pin(name, number)
    :unpin(name, number) => volume.unpin(name, number)
    :delete(name) => volume.delete(name)
  }

  []
}

fn contents<D: Device>(edit volume: Volume<D>) -> List<(Version, List<u8>)> {
  versions = volume.names().flat_map(name => volume.versions(name))
  versions.map(version => (version, volume.read(version.name, version.number)))
}

fn disk_before(position: Int) -> SimulatedDisk {
  var volume = new_volume(block_count)
  for earlier in 0..position { apply(edit volume, earlier) }
  volume.unmount()
}

// An interrupted change has been done, or not done, or has only thinned. If it wasn't done, trying
// again has to end just as if nothing had gone wrong.
fn check_recovery<D: Device>(edit interrupted: Volume<D>, start: SimulatedDisk, position: Int) {
  var calm = Volume.mount(copy start)
  before = contents(edit calm)
  thinned = apply(edit calm, position)
  after = contents(edit calm)

  found = contents(edit interrupted)
  if found != after {
    expect found == before or found == before.filter(((version, _)) => not thinned.has(version))
    apply(edit interrupted, position)
    expect contents(edit interrupted) == after
  }

  expect interrupted.free_blocks() == calm.free_blocks()
}

test "the workload thins" {
  var volume = new_volume(block_count)
  counts = List.filled_by(workload.size, position => apply(edit volume, position).size)
  expect counts.count(count => count > 0) >= 2 and counts.any(count => count > 1)
}

test "the power can fail at any write or flush" {
  position = each(0..workload.size)
  var rng = random.stream(each(0..16), position)
  start = disk_before(position)
  var steps = 0
  loop {
    var disk = copy start
    disk.cut_power_after(1 + steps, rng.next())  // Mounting takes one step.
    var volume = Volume.mount(disk)
    finished = {
      apply(edit volume, position)
      true
    } catch :device_failed(_) {
      false
    }

    // If the change had returned, the power fails just after it.
    promised = if finished { some(contents(edit volume)) } else { none }
    disk = volume.unmount()
    expect disk.flush() fails DeviceFault { .. }

    disk.restore_power()
    volume = Volume.mount(disk)
    if finished {
      expect contents(edit volume) == promised
      return
    }

    check_recovery(edit volume, start, position)
    steps += 1
  }
}

// A device that fails one call, and then works again. A write that fails has still been done.
type FlakyDisk { disk: SimulatedDisk, calls_until_fault: Int }

fn FlakyDisk.count_call(edit self) {
  @calls_until_fault -= 1
  if @calls_until_fault == 0 { fail DeviceFault { reason: "a loose cable" } }
}

FlakyDisk is Device {
  fn block_count(self) -> u32 { @disk.block_count() }

  fn read_block(edit self, address: u32, edit block: [u8]) {
    @count_call()
    @disk.read_block(address, edit block)
  }

  fn write_block(edit self, address: u32, block: [u8]) {
    @disk.write_block(address, block)
    @count_call()
  }

  fn flush(edit self) {
    @count_call()
    @disk.flush()
  }
}

test "a volume carries on after any one call to its device fails" {
  position = each(0..workload.size)
  start = disk_before(position)
  var calls_until_fault = 4  // Mounting takes three calls.
  loop {
    var volume = Volume.mount(FlakyDisk { disk: start, calls_until_fault })
    _ = apply(edit volume, position) catch :device_failed(_) {
      check_recovery(edit volume, start, position)
      calls_until_fault += 1
      continue
    }

    expect volume.device.calls_until_fault > 0
    return
  }
}

test "a save that failed, but was then seen, isn't undone by a power cut" {
  var disk = disk_before(1)
  seed = u64(each(0..4))
  disk.cut_power_after(100, seed)  // This starts it tracking unflushed writes.
  var volume = Volume.mount(FlakyDisk { disk, calls_until_fault: each(4..=21) })
  expect apply(edit volume, 1) fails :device_failed(_)
  seen = contents(edit volume)

  disk = volume.unmount().disk
  disk.cut_power_after(0, seed)
  expect disk.flush() fails DeviceFault { .. }
  disk.restore_power()
  var restarted = Volume.mount(disk)
  expect contents(edit restarted) == seen
}

test "whichever block is damaged, a read gives the saved bytes or names that block" {
  var sound = Volume.mount(disk_before(workload.size))
  address = u32(each(0..block_count))
  var disk = copy sound.device
  disk.damage(address, each(0, 20, 4095))

  var volume = Volume.mount(disk)
  for (version, bytes) in contents(edit sound) {
    found = volume.read(version.name, version.number) catch problem {
      expect problem == :damaged(address)
      continue
    }

    expect found == bytes
  }
}

test "a version whose index is damaged doesn't stop saves, and is thinned in its turn" {
  var volume = new_volume(16)
  volume.save("gear", drawing("ab"), noon)
  var disk = volume.unmount()
  disk.damage(4)  // It comes after the superblocks and the data.

  volume = Volume.mount(disk)
  expect volume.read("gear") fails :damaged(4)
  later = [drawing("ab"), drawing("cd"), drawing("ef")]
  for bytes in later { volume.save("gear", bytes, noon) }
  volume = remounted(volume)
  expect contents(edit volume).map(((_, bytes)) => bytes) == later
}

test "an index block that reads well again, after its blocks were reused, can't spoil other files" {
  var volume = new_volume(32)
  volume.save("axle", drawing("abc"), noon)
  var disk = volume.unmount()
  disk.damage(5)

  // The gear takes the blocks where the axle had its data.
  volume = Volume.mount(disk)
  volume.save("gear", drawing("xy"), noon)
  volume.save("gear", drawing("zy"), noon)
  disk = volume.unmount()
  disk.damage(5)

  volume = Volume.mount(disk)
  expect volume.save("cam", drawing("0123456789"), noon) fails :damaged(_)
  expect volume.read("gear") == drawing("zy")
}
