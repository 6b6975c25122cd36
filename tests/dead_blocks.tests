// A dead block should cost only what was in it when it died.

import versionfs { Saved, SimulatedDisk, Volume }
import ./desk { Desk, full_desk }
import ./devices { DeadDisk }
import ./helpers { drawing, noon, ten_blocks }
import ./interrupting { Change, apply }

fn with_dead_scrap_deleted() -> Desk {
  var desk = Desk()
  desk.save("scrap", "sketch", 0)
  desk.save("gear", "24 teeth", 60)
  desk.open().pin("gear", 1)
  desk.kill(desk.volume.device.holding("sketch"))
  expect desk.open().read("scrap") fails :damaged(2)
  desk.open().delete("scrap")
  desk
}

test "a dead block under a deleted file doesn't cost the directory" {
  var desk = with_dead_scrap_deleted()
  expect desk.save("gear", "24 teeth", 120) == Saved { number: 2, new_blocks: 0, thinned: [] }
  expect desk.volume.free_blocks() == 55
  for number in 1..=2 { expect desk.open().read("gear", number) == "24 teeth".bytes }
  expect desk.open().version("gear", 1).is_pinned and desk.open().names() == ["gear"]
  expect desk.save("gear", "25 teeth", 180).number == 3
  expect desk.open().read("gear") == "25 teeth".bytes
}

test "a dead block under a deleted file doesn't cost a new file" {
  var desk = with_dead_scrap_deleted()
  expect desk.save("axle", "shaft", 120) == Saved { number: 1, new_blocks: 1, thinned: [] }
  desk.restore("axle", none, "cam", 180)
  desk.rename("cam", "hub")
  desk.open().pin("hub", 1)
  for name in ["axle", "hub"] { expect desk.open().read(name) == "shaft".bytes }
  expect desk.open().read("gear") == "24 teeth".bytes
}

// Returns a full disk, on which some of version 2's blocks are dead.
fn with_dead_draft(dead_count: Size) -> Desk {
  var desk = full_desk("draft")
  desk.kill(desk.volume.device.holding("BBBB")[each(0, 4, 8)..][..dead_count])
  desk
}

test "a save that a dead block leaves short thins further, and lists all that it took" {
  var desk = with_dead_draft(1)
  saved = desk.save("draft", ten_blocks("E"), 500)
  expect saved.number == 5 and saved.thinned.map(version => version.number) == [2, 3]
  expect desk.numbers("draft") == [1, 4, 5]
  for (number, letter) in [(1, "A"), (4, "D"), (5, "E")] {
    expect desk.open().read("draft", number) == ten_blocks(letter)
  }
}

test "a save that dead blocks stop after it has thinned fails as damaged, and not as full" {
  var desk = with_dead_draft(2)
  for number in [1, 3] { desk.open().pin("draft", number) }
  expect desk.save("draft", ten_blocks("E"), 500) fails :damaged(_)
  expect desk.open().version("draft").number == 4
  for (number, letter) in [(1, "A"), (3, "C"), (4, "D")] {
    expect desk.open().read("draft", number) == ten_blocks(letter)
  }

  // This time there's nothing to thin.
  expect desk.save("draft", ten_blocks("E"), 510) fails :full
  expect desk.save("draft", "E", 520).number == 5
}

test "a dead block in the journal stops all changes, but the newest version still reads" {
  var desk = Desk()
  desk.save_all("gear", [("A", 0), ("B", 60)])
  desk.kill([6])
  expect desk.open().names() == ["gear"] and desk.open().read("gear") == "B".bytes

  expect desk.open().read("gear", 1) fails :damaged(6)
  expect desk.save("gear", "C", 120) fails :damaged(6)
  expect desk.restore("gear", each(none, 1), "cam", 120) fails :damaged(6)
  expect desk.rename("gear", "cam") fails :damaged(6)
  expect desk.open().pin("gear", 2) fails :damaged(6)
  expect desk.open().delete("gear") fails :damaged(6)
  expect desk.open().read("gear") == "B".bytes
}

test "a dead block that a save passes over counts as free again after a remount" {
  var desk = Desk()
  desk.kill([2])
  expect desk.save("gear", "24 teeth", 0) == Saved { number: 1, new_blocks: 1, thinned: [] }
  expect desk.volume.free_blocks() == 58
  desk.remount()
  expect desk.open().free_blocks() == 59 and desk.open().read("gear") == "24 teeth".bytes
}

test "a dead block can hold a block of zeros" {
  var desk = Desk()
  desk.kill([2])
  desk.save("gear", drawing([0]), 0)
  expect desk.volume.free_blocks() == 59 and desk.open().read("gear") == drawing([0])
}

fn numbered_gear(number: Int) -> List<u8> {
  digits = "{number}"
  concat([digits, drawing("ggg")[digits.size..]])
}

test "whichever block of a new disk is dead, every save succeeds and reads back" {
  var desk = Desk()
  desk.kill([u32(each(0..64))])
  desk.save("axle", "shaft", 0)
  desk.open().pin("axle", 1)
  for n in 1..=300 {
    expect desk.save("gear", numbered_gear(n), 60 * n).number == n
    expect desk.open().read("gear") == numbered_gear(n)
  }

  expect desk.open().read("axle") == "shaft".bytes
  for version in desk.open().versions("gear") {
    expect desk.open().read("gear", version.number) == numbered_gear(version.number)
  }
}

test "a disk can be formatted with one dead copy of the superblock, but not with two" {
  disk = SimulatedDisk.new(16)
  var volume = Volume.format(DeadDisk { disk, dead: Set.of([u32(each(0, 1))]) })
  volume.save("gear", "24 teeth", noon)
  expect volume.read("gear") == "24 teeth".bytes
  expect Volume.format(DeadDisk { disk, dead: Set.of([u32(0), 1]) }) fails :damaged(_)
}

const workload: List<Change> = [
  :save("gear", "abc", noon),
  :save("gear", "abd", noon + 1m),
  :pin("gear", 2),
  :save("axle", "x", noon + 3m),
  :save("gear", "efd", noon + 4m),
  :rename("axle", "cam"),
  :save("gear", "ghij", noon + 5m),
  :unpin("gear", 2),
  :save("cam", "xyz", noon + 7m),
  :save("gear", "ghij", noon + 8m),
  :restore("cam", 2, "axle", noon + 9m),
  :delete("cam"),
  :save("gear", "klmnop", noon + 10m),
  :save("gear", "q", noon + 11m),
]

fn spoiled_count(edit volume: Volume<DeadDisk>) -> Int {
  volume.names().flat_map(name => volume.versions(name)).count(version => {
    _ = volume.read(version.name, version.number) catch :damaged(_) { return true }
    false
  })
}

test "whichever block dies, and whenever, no later change spoils anything more" {
  var desk = Desk(26)
  position = each(0..workload.size)
  for change in workload[..position] { apply(edit desk.open(), change) }
  desk.kill([u32(each(0..26))])

  // If it held the directory or the journal, there are no more changes.
  var spoiled = spoiled_count(edit desk.open()) catch :damaged(_) { return }
  for change in workload[position..] {
    _ = apply(edit desk.open(), change) catch problem {
      expect change is :restore(_, _, _, _) and problem is :damaged(_) and spoiled > 0
      continue
    }

    if change is :save(name, letters, _) { expect desk.open().read(name) == drawing(letters) }
    expect spoiled_count(edit desk.open()) <= spoiled
    spoiled = spoiled_count(edit desk.open())
  }
}
