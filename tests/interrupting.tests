// Interrupts a change at each of its steps, and checks what the volume holds afterward.

import random
import versionfs { Device, DeviceFault, Origin, SimulatedDisk, Version, Volume }
import ./devices { FlakyDisk, GarblingDisk }
import ./helpers { Shape, TestVolume, drawing, remounted, shape_of }

// A save has a name, the letters of its drawing, and a time. A restore has a name, a number, a
// target and a time.
pub type Change =
  | save(Text, Text, Moment)
  | restore(Text, Int, Text, Moment)
  | rename(Text, Text)
  | pin(Text, Int)
  | unpin(Text, Int)
  | delete(Text)

// Makes a change, and returns what it thinned.
pub fn apply<D: Device>(edit volume: Volume<D>, change: Change) -> ignorable List<Version> {
  match change {
    :save(name, letters, now) => return volume.save(name, drawing(letters), now).thinned
    :restore(name, number, target, now) => return volume.restore(name, now, number, target).thinned
    :rename(name, new_name) => return volume.rename(name, new_name)
    :pin(name, number) => volume.pin(name, number)
    :unpin(name, number) => volume.unpin(name, number)
    :delete(name) => volume.delete(name)
  }

  []
}

pub data Held { version: Version, bytes: List<u8>, origin: Origin? }

pub fn contents<D: Device>(edit volume: Volume<D>) -> List<Held> {
  versions = volume.names().flat_map(name => volume.versions(name))
  versions.map(version => {
    bytes = volume.read(version.name, version.number)
    Held { version, bytes, origin: volume.origin(version.name, version.number) }
  })
}

// An interrupted change has been done, or not done, or has only thinned. If it wasn't done, trying
// again has to end just as if nothing had gone wrong.
fn check_recovery<D: Device>(edit interrupted: Volume<D>, start: SimulatedDisk, change: Change) {
  var calm = Volume.mount(copy start)
  before = contents(edit calm)
  thinned = apply(edit calm, change)
  after = contents(edit calm)

  found = contents(edit interrupted)
  if found != after {
    expect found == before or found == before.filter(held => not thinned.has(held.version))
    apply(edit interrupted, change)
    expect contents(edit interrupted) == after
  }

  expect interrupted.free_blocks() == calm.free_blocks()
}

// Whatever a volume has shown its user, either copy of the superblock is enough to show it again.
fn check_mirrored(disk: SimulatedDisk, shown: [Held]) {
  for address in 0..2 {
    var damaged = copy disk
    damaged.damage(u32(address))
    var volume = Volume.mount(damaged)
    expect contents(edit volume) == shown
  }
}

// The seed decides which of the unflushed writes are kept, lost or torn.
pub fn cut_power_at_each_step(start: SimulatedDisk, change: Change, seed: u64) {
  var rng = random.new(seed), steps = 0
  loop {
    var disk = copy start
    disk.cut_power_after(1 + steps, rng.next())  // Mounting takes one step.
    var volume = Volume.mount(disk)
    finished = {
      apply(edit volume, change)
      true
    } catch :device_failed(_) {
      false
    }

    // If the change had returned, the power fails just after it.
    promised = if finished { some(contents(edit volume)) } else { none }
    disk = volume.unmount()
    expect disk.flush() fails DeviceFault { .. }

    disk.restore_power()
    volume = Volume.mount(disk)
    shown = contents(edit volume)
    check_mirrored(volume.device, shown)
    if finished {
      expect shown == promised
      return
    }

    check_recovery(edit volume, start, change)
    steps += 1
  }
}

pub fn fail_each_call(start: SimulatedDisk, change: Change) {
  var calls_until_fault = 4  // Mounting takes three calls.
  loop {
    var volume = Volume.mount(FlakyDisk { disk: start, calls_until_fault })
    _ = apply(edit volume, change) catch :device_failed(_) {
      shown = contents(edit volume)
      check_mirrored(volume.device.disk, shown)
      check_recovery(edit volume, start, change)
      calls_until_fault += 1
      continue
    }

    expect volume.device.calls_until_fault > 0
    return
  }
}

// A change has to end just as it would have, whichever one of its reads is garbled.
pub fn garble_each_read(start: SimulatedDisk, change: Change) {
  var calm = Volume.mount(copy start)
  thinned = apply(edit calm, change)
  read_count = calm.device.reads - start.reads
  after = contents(edit calm)

  for reads_until_garbled in 1..=read_count {
    var volume = Volume.mount(GarblingDisk { disk: start, reads_until_garbled })
    expect apply(edit volume, change) == thinned
    expect contents(edit volume) == after and volume.free_blocks() == calm.free_blocks()
  }
}

// Interrupts a change in every way, and returns the shape that it leaves if it isn't interrupted.
pub fn interrupt(volume: TestVolume, change: Change) -> ignorable Shape {
  for seed in 0..8 { cut_power_at_each_step(volume.device, change, u64(seed)) }
  fail_each_call(volume.device, change)
  garble_each_read(volume.device, change)

  var calm = remounted(volume)
  apply(edit calm, change)
  shape_of(calm)
}
