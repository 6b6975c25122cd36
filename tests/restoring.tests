// Going back to a version, and starting a new drawing from one.

import versionfs { Saved, Volume }
import ./desk { Desk, full_desk, origin }
import ./devices { RottingDisk, damaged_after_loading }
import ./helpers { TestVolume, drawing, new_volume, noon, stored_volume, ten_blocks, with_damage }

// The answer from a restore that thinned nothing.
fn only_numbered(number: Int) -> Saved { Saved { number, new_blocks: 0, thinned: [] } }

test "going back works on a disk with no room to save the bytes again" {
  var desk = Desk(520), bytes = List.filled(1_000_000, u8('A'))
  desk.save("gear", bytes, 0)
  desk.open().pin("gear", 1)
  desk.save("gear", "B".repeat(1_000_000), 100)
  expect desk.save("gear", bytes, 160) fails :full

  expect desk.restore("gear", 1, none, 160) == only_numbered(3)
  expect desk.open().read("gear") == bytes
  expect not desk.open().version("gear").is_pinned
  expect desk.open().version("gear").saved_at == Moment.from_seconds(160)

  bytes[0] = 'X'
  expect desk.save("gear", bytes, 200).new_blocks == 2
  expect desk.origins("gear") == [none, none, origin("gear", 1), none]
  expect desk.lifetimes("gear") == [100, 60, 40, none]
}

test "a new drawing outlasts the file that it came from" {
  var desk = Desk()
  desk.save("gear", drawing("AAA"), 0)
  desk.save("gear", drawing("BBB"), 10)
  expect desk.restore("gear", 1, "pinion", 20) == only_numbered(1)
  desk.open().pin("pinion", 1)
  desk.open().delete("gear")

  for i in 0..40 { desk.save("axle", drawing([u8(i); 3]), 30 + i) }
  expect desk.numbers("axle").size < 40
  expect desk.open().read("pinion") == drawing("AAA")
  expect desk.open().origin("pinion") == origin("gear", 1)

  desk.open().unpin("pinion", 1)
  for name in ["pinion", "axle"] { desk.open().delete(name) }
  expect desk.open().free_blocks() == 60
}

test "restoring the newest version's bytes from other blocks carries on its run" {
  var desk = Desk()
  desk.save_all("gear", [("A", 0), ("B", 100), ("A", 110)])
  desk.restore("gear", 1, none, 200)
  desk.save("gear", "A", 260)
  desk.save("gear", "C", 500)
  expect desk.lifetimes("gear") == [100, 10, 0, 0, 390, none]
  expect desk.origins("gear") == [none, none, none, origin("gear", 1), origin("gear", 1), none]
}

test "a restore's target can be deleted or in use, and the source's run is left alone" {
  var desk = Desk()
  desk.save("gear", "A", 0)
  for seconds in [5, 6] { desk.save("axle", "X", seconds) }
  desk.open().delete("axle")
  expect desk.restore("gear", none, "axle", 50) == only_numbered(3)
  desk.save("cam", "Z", 60)
  expect desk.restore("axle", 3, "cam", 90) == only_numbered(2)
  desk.save("gear", "B", 300)

  expect desk.open().read("cam", 2) == "A".bytes
  expect desk.origins("cam") == [none, origin("axle", 3)]
  expect desk.origins("axle") == [origin("gear", 1)]
  expect desk.lifetimes("cam") == [30, none] and desk.lifetimes("gear") == [300, none]
}

test "thinning passes over a restore's source, though it's the shortest-lived" {
  var desk = full_desk("gear")
  expect desk.restore("gear", 2, "pinion", 500).thinned.map(version => version.number) == [3]
  expect desk.numbers("gear") == [1, 2, 4]
  expect desk.open().read("pinion") == ten_blocks("B")
}

test "thinning passes over a restore's source whose file has been renamed" {
  var desk = full_desk("draft")
  expect desk.rename("draft", "gear").map(version => version.number) == [2]
  saved = desk.save("gear", ten_blocks("E"), 500)
  expect saved.number == 5 and saved.thinned.is_empty() and desk.open().free_blocks() == 0
  expect desk.lifetimes("gear") == [300, 100, 90, none]

  longer_lived = desk.open().version("gear", 3)
  restored = desk.restore("gear", 4, "pinion", 600)
  expect restored.number == 1 and restored.thinned == [longer_lived]
  expect desk.open().read("pinion") == ten_blocks("D")
  expect desk.open().read("gear", 4) == ten_blocks("D")
  expect desk.open().origin("pinion") == origin("gear", 4)
}

test "a restore is refused sooner than thin its source" {
  var desk = full_desk("gear")
  for number in [1, 3] { desk.open().pin("gear", number) }
  expect desk.restore("gear", 2, "pinion", 500) fails :full
  expect desk.numbers("gear") == [1, 2, 3, 4] and desk.open().names() == ["gear"]
}

// Version 1 has its data in blocks 2 to 4, and version 2 has its own in 7 to 9.
fn damaged_desk(address: u32) -> Desk {
  var desk = Desk()
  desk.save("gear", drawing("AAA"), 0)
  desk.save("gear", drawing("BBB"), 60)
  desk.damage(address)
  desk
}

test "a restore from a damaged source is refused, and uses no number" {
  var desk = damaged_desk(4)
  expect desk.restore("gear", 1, none, 100) fails :damaged(4)
  expect desk.open().version("gear").number == 2
  expect desk.save("gear", "C", 120).number == 3
}

test "a sound version can be restored over a damaged one" {
  var desk = damaged_desk(each(7, 8, 9))
  expect desk.open().read("gear") fails :damaged(_)
  expect desk.restore("gear", 1, none, 100) == only_numbered(3)
  expect desk.open().read("gear") == drawing("AAA")
  expect desk.lifetimes("gear") == [60, 40, none]
}

test "a restore over a damaged version counts as a change, even if that had the same bytes" {
  var desk = Desk()
  for (name, seconds) in [("axle", 0), ("gear", 10), ("gear", 20)] {
    desk.save(name, drawing("AAA"), seconds)
  }

  desk.damage(each(7, 9, 10))  // The gear's data, and its index.
  desk.restore("axle", 1, "gear", 100)
  desk.save("gear", "B", 130)
  expect desk.open().read("gear", 3) == drawing("AAA")
  expect desk.lifetimes("gear") == [0, 90, 30, none]
}

test "damage to a shared block spoils both files, and a save over it has no origin" {
  var desk = Desk()
  desk.save("gear", drawing("AAA"), 0)
  desk.restore("gear", 1, "pinion", 10)
  desk.damage(3)
  expect desk.open().read(each("gear", "pinion")) fails :damaged(3)

  desk.save("pinion", drawing("AAA"), 20)
  expect desk.origins("pinion") == [origin("gear", 1), none]
}

test "a restore reports a bad name before damage, and that before a full disk" {
  var desk = full_desk("gear")
  for number in 1..=3 { desk.open().pin("gear", number) }
  desk.damage(2)
  expect desk.restore("gear", 1, "", 500) fails :bad_name
  expect desk.restore("gear", 1, "pinion", 500) fails :damaged(2)
}

test "a restore that finds its source's index damaged doesn't give its blocks away" {
  var volume = new_volume(32)
  volume.save("gear", drawing("abc"), noon)
  var rotting = damaged_after_loading(volume.unmount(), 5)
  expect rotting.restore("gear", noon, target: "pinion") fails :damaged(5)
  rotting.save("axle", drawing("xyz"), noon)

  volume = with_damage(Volume.mount(rotting.unmount().disk), 5)
  expect volume.read("gear") == drawing("abc")
}

// Returns a volume that wrote off an index as it loaded its history, just before the damage passed.
fn healed_after_loading(take volume: TestVolume, address: u32) -> Volume<RottingDisk> {
  damaged_after_loading(with_damage(volume, address).unmount(), address)
}

test "a restore doesn't share the blocks under an index that was damaged until just now" {
  var volume = new_volume(32)
  volume.save("gear", drawing("abc"), noon)
  var healed = healed_after_loading(volume, 5)
  expect healed.read("gear") == drawing("abc")

  // Trying again counts those blocks.
  expect healed.restore("gear", noon, target: "pinion") fails :damaged(5)
  expect healed.restore("gear", noon, target: "pinion") == only_numbered(1)
  healed.delete("gear")
  healed.save("axle", drawing("x".repeat(20)), noon)
  expect healed.read("pinion") == drawing("abc")
}

test "a restore doesn't share the replaced version's blocks, if its index has only just healed" {
  var volume = new_volume(32)
  for name in ["gear", "axle"] { volume.save(name, drawing("abc"), noon) }
  var healed = healed_after_loading(volume, 5)
  healed.restore("axle", noon, target: "gear")
  healed.save("cam", drawing("x".repeat(15)), noon)
  expect healed.read("gear") == drawing("abc")
}

test "a restore reports a missing file before a missing version, and that before a bad name" {
  var desk = Desk()
  desk.save("gear", "A", 0)
  expect desk.restore("axle", 1, "", 10) fails :no_such_file
  expect desk.restore("gear", 2, "", 10) fails :no_such_version
  expect desk.restore("gear", 1, "x".repeat(each(0, 1025)), 10) fails :bad_name

  (first, second) = ("x".repeat(1024), "y".repeat(1024))
  expect desk.restore("gear", 1, first, 10) == only_numbered(1)
  expect desk.restore(first, 1, second, 20) == only_numbered(1)
  expect desk.open().origin(second) == origin(first, 1)
}

// The last release without restores saved "gear" as "A" at 0 s and as "B" at 60 s, on 512 blocks.
const two_saves: [u8] = embed "golden/VERSNFS2-two-saves.disk.gz"

test "after a thousand restores on an earlier release's disk, the newest still takes four reads" {
  var desk = Desk.on(stored_volume(two_saves))
  expect desk.origins("gear") == [none, none]
  for i in 0..1000 {
    expect desk.restore("gear", 1 + i % 2, none, 100 + i) == only_numbered(3 + i)
  }

  expect desk.open().origin("gear", 1002) == origin("gear", 2)
  var cold = desk.volume.device.mounted_again()
  expect cold.read("gear") == "B".bytes
  expect cold.device.disk.reads - desk.volume.device.disk.reads == 4
}
