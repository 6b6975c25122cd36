// Disks that are short, because blocks that were held back have died, or an index has taken them
// back.

import random
import versionfs { Device, Problem, SimulatedDisk, Volume, block_size }
import ./devices { with_dead }
import ./desk { Desk }
import ./helpers { TestVolume, drawing, new_volume, noon, remounted, with_damage }
import ./interrupting { Change, apply, contents }

// Only the calls after the damage has passed may remount, as that changes which blocks are reused.
fn healed_desk() -> Desk {
  var desk = Desk { volume: with_dead(new_volume(32).unmount(), []), remounts: false }
  desk.save("filler", drawing("x".repeat(13)), 0)
  desk.save("axle", "sketch", 0)
  desk.save("axle", drawing("a".repeat(9)), 86_400)
  desk.open().delete("filler")

  desk.damage(27)
  expect desk.volume.read("axle") fails :damaged(27)
  for n in 1..=830 {
    desk.save(if n % 2 == 1 { "cam" } else { "gear" }, "24 teeth", 86_400 + 60 * n)
  }

  desk.damage(27)
  desk.remounts = each(false, true)
  expect desk.open().free_blocks() == -9
  desk
}

test "a save thins its way out of a shortfall, and takes no more than usual" {
  var desk = healed_desk()
  older = ["cam", "gear"]
    .flat_map(name => desk.open().versions(name))
    .filter(version => version.lifetime is not none)

  saved = desk.save("gear", "", 200_000)
  expect saved.number == 416
  expect saved.thinned == older.sorted_by(version => version.saved_at)[..265]
  expect desk.open().free_blocks() >= 0
  expect desk.open().read("axle", 1) == "sketch".bytes
  expect desk.open().read("axle", 2) == drawing("a".repeat(9))
}

test "a restore thins its way out of a shortfall" {
  var desk = healed_desk()
  expect desk.restore("axle", 1, none, 200_000).number == 3
  expect desk.open().read("axle") == "sketch".bytes
}

test "pins and unpins don't use up the way out" {
  var desk = healed_desk()
  for _ in 0..150 {
    desk.open().pin("axle", 1) catch :full {}
    desk.open().unpin("axle", 1) catch :full {}
  }

  expect desk.save("gear", "", 200_000).number == 416
  expect desk.open().unpin("axle", 1) succeeds
  expect desk.open().delete("cam") succeeds
}

// Hides a large "axle" at the end of a disk by damaging its index, and saves "gear" for as long as
// that leaves the axle alone. Then the damage passes. These shares of the saves are changed, and
// pinned.
fn short_volume(edit rng: random.Rng, changed_share: F64, pinned_share: F64) -> TestVolume {
  (block_count, axle_size) = (40 + rng.below(30), 4 + rng.below(6))
  index = u32(block_count - 5)
  var volume = new_volume(u32(block_count))
  volume.save("filler", drawing("x".repeat(index - axle_size - 4)), noon)
  volume.save("axle", drawing("a".repeat(axle_size)), noon)
  volume.delete("filler")
  volume = with_damage(volume, index)
  expect volume.read("axle") fails Problem.damaged(index)

  var revision = 0
  for _ in 0..100 {
    var next = remounted(volume)
    for _ in 0..20 {
      if rng.chance(changed_share) { revision += 1 }
      saved = next.save("gear", "{revision}", noon + 1m * revision) catch :full { break }
      if rng.chance(pinned_share) { next.pin("gear", saved.number) }
    }

    if next.device.image.chunk(index - axle_size, block_size) != drawing("a") { break }
    volume = next
  }

  with_damage(volume, index)
}

test "whatever the shortfall, a save, a restore or a rename thins its way out" {
  var rng = random.new(u64(each(0..12)))
  var volume = short_volume(edit rng, each(0.0, 0.02, 0.1), 0.01)
  expect volume.free_blocks() <= 0

  before = contents(edit volume)
  for change in [
    Change.save("gear", "", noon),
    :save("cam", "", noon),
    :restore("axle", 1, "gear", noon),
    :rename("axle", "cam"),
  ] {
    var trial = remounted(volume)
    thinned = apply(edit trial, change)
    expect trial.free_blocks() >= 0
    for held in before.filter(each => each.version.name == "gear") {
      found = trial.read("gear", held.version.number) catch :no_such_version {
        expect thinned.has(held.version) and not held.version.is_pinned
        continue
      }

      expect found == held.bytes
    }
  }
}

fn can_save<D: Device + Copy>(volume: Volume<D>) -> Bool {
  var trial = Volume.mount(copy volume.device)
  _ = trial.save("gear", "", noon) catch :full { return false }
  true
}

test "no pins or unpins leave a short disk unable to save" {
  var rng = random.new(u64(each(0..12)))
  var volume = short_volume(edit rng, each(0.0, 0.05), each(0.0, 0.3))
  pin_share = each(0.5, 1.0)
  could_save = can_save(volume)
  versions = volume.versions("gear")
  for step in 0..1500 {
    number = versions[step % versions.size].number
    change = if rng.chance(pin_share) { Change.pin("gear", number) } else { :unpin("gear", number) }
    _ = apply(edit volume, change) catch :full { continue }
  }

  expect can_save(volume) or not could_save
}

test "if everything on a short disk is pinned, unpinning or deleting makes a way out" {
  var rng = random.new(u64(each(0..12)))
  var volume = short_volume(edit rng, each(0.0, 0.05), 1.0)
  expect volume.free_blocks() < 0 and not can_save(volume)
  if each(true, false) {
    volume.delete("axle")
    expect volume.unpin("gear", 1) succeeds
  } else {
    for version in volume.versions("gear") {
      volume.unpin("gear", version.number) catch :full { break }
    }

    expect can_save(volume)
  }
}

test "a delete on a short disk is refused, or leaves a way out" {
  var rng = random.new(u64(each(0..12)))
  var volume = short_volume(edit rng, each(0.0, 0.05), each(0.0, 0.3))
  could_save = can_save(volume)
  volume.delete(each("axle", "gear")) catch :full | :pinned {}
  expect can_save(volume) or not could_save
}

// Returns a disk that's exactly full, with this many older versions of "gear" that each have a
// block. Its journal is padded to `slot_count`.
fn full_with_journal(older_count: Int, slot_count: Int) -> TestVolume {
  var volume = new_volume(u32(5 + older_count + 3 * older_count.ceil_div(88)))
  for i in 0..=older_count { volume.save("gear", "take {i + 1}", noon) }
  for _ in older_count..slot_count { volume.unpin("gear", 1) }
  expect volume.free_blocks() == 0 and volume.versions("gear").size == older_count + 1
  volume
}

// The blocks that nothing would miss, which on a full disk are those that are held back.
fn unused_blocks(disk: SimulatedDisk) -> List<u32> {
  addresses = List.filled_by(disk.block_count(), address => u32(address))
  addresses[2..].filter(address => {
    var trial = with_dead(disk, [address])
    _ = contents(edit trial) catch :damaged(_) { return false }
    true
  })
}

test "whichever of the blocks that are held back are dead, pins and unpins leave a way out" {
  volume = full_with_journal(3, each(3, 88, 100, 176))
  unused = unused_blocks(volume.device)
  alive = [unused[each(0..unused.size)], unused[each(0..unused.size)]]
  var short = with_dead(volume.device, unused.filter(it => not alive.has(it)))
  expect can_save(short)

  remounts = each(false, true)
  for step in 0..200 {
    if remounts { short = short.device.mounted_again() }
    change = if step % 7 < 4 { Change.pin("gear", 1 + step % 3) } else { :unpin("gear", 1) }
    _ = apply(edit short, change) catch :full { continue }
    expect can_save(short)
  }
}

test "a dead block doesn't stop the unpin that's the only way out" {
  var volume = full_with_journal(3, each(3, 85, 100, 173))
  for number in 1..=3 { volume.pin("gear", number) }
  unused = unused_blocks(volume.device)
  var short = with_dead(volume.device, [unused[each(0..unused.size)]])
  short.unpin("gear", 2)
  expect short.free_blocks() == -1
  expect short.save("gear", "", noon).thinned.map(version => version.number) == [2]
}

// Returns a full disk with two versions of "gear" and 200 of an empty "cam".
fn cluttered_desk() -> Desk {
  var desk = Desk(15)
  desk.save("cam", "", 0)
  desk.save_all("gear", [("take 1", 60), ("take 2", 120)])
  for _ in 0..199 { desk.save("cam", "", 1000) }
  expect desk.open().free_blocks() == 0
  desk
}

// Tries each way to kill five of the seven unused blocks. The disk then stays mounted, since a
// remount forgets the dead blocks, and a save that doesn't meet one has no reason to thin.
fn kill_five_unused(edit desk: Desk) {
  unused = unused_blocks(desk.volume.device.disk)
  expect unused.size == 7
  first = each(0..6)
  alive = [unused[first], unused[each(first + 1..7)]]
  desk.kill(unused.filter(address => not alive.has(address)))
  desk.remounts = false
}

// An empty save gets out of the shortfall, by thinning "cam" from its first version on.
fn take_way_out(edit desk: Desk) {
  saved = desk.save("cam", "", 2000)
  expect saved.number == 201 and not saved.thinned.is_empty()
  for i, version in saved.thinned { expect version.name == "cam" and version.number == i + 1 }
}

test "a delete that could use up the way out is refused, until a save has taken it" {
  var desk = cluttered_desk()
  kill_five_unused(edit desk)
  expect desk.open().delete("gear") fails :full
  for number in 1..=2 {
    expect desk.open().read("gear", number) == "take {number}".bytes
  }

  take_way_out(edit desk)
  expect desk.open().delete("gear") succeeds
}

test "an unpin that could use up the way out is refused, until a save has taken it" {
  var desk = cluttered_desk()
  desk.open().pin("gear", 1)
  kill_five_unused(edit desk)
  expect desk.open().unpin("gear", 1) fails :full
  take_way_out(edit desk)
  expect desk.open().unpin("gear", 1) succeeds
}

test "with one live block to spare, thinning takes several commits but no more versions" {
  volume = full_with_journal(260, each(260, 263, 264, 527, 528))
  unused = unused_blocks(volume.device)
  dead = unused[each(0, 1)..][..unused.size - 1]
  var short = with_dead(volume.device, dead)
  thinned = short.save("gear", "sold", noon).thinned
  expect thinned.map(version => version.number) == List.filled_by(dead.size + 1, i => i + 1)
  expect short.free_blocks() == 0
}

test "a power cut between a thinning's commits leaves a disk that gets out the same way" {
  volume = full_with_journal(260, each(263, 528))
  dead = unused_blocks(volume.device)[1..]
  var calm = with_dead(volume.device, dead)
  calm.save("gear", "sold", noon)

  var steps = 0
  loop {
    steps += 1
    var disk: SimulatedDisk = copy volume.device
    disk.cut_power_after(steps, u64(steps))
    var short = with_dead(disk, dead)
    saved = some(short.save("gear", "sold", noon)) catch :device_failed(_) { none }
    if saved is not none { return }

    disk = short.unmount().disk
    disk.restore_power()
    short = with_dead(disk, dead)
    if short.version("gear").number < 262 { short.save("gear", "sold", noon) }
    expect contents(edit short) == contents(edit calm)
  }
}

test "looking for dead blocks leaves those under a damaged index as they were" {
  var volume = new_volume(20)
  volume.save("filler", drawing("xxxxxxx"), noon)
  volume.save("axle", drawing("a\0b\0"), noon)
  volume.delete("filler")
  volume = with_damage(volume, 15)
  expect volume.read("axle") fails :damaged(15)

  for _ in 0..270 { volume.save("gear", "", noon) }
  volume.pin("gear", 1)
  volume = with_damage(volume, 15)
  expect volume.read("axle") == drawing("a\0b\0")
}
