// A dead block should cost only what was in it when it died.

import versionfs { Problem, Saved, SimulatedDisk, Volume }
import ./devices { DeadDisk, with_dead }
import ./helpers { drawing, new_volume, noon }
import ./interrupting { Change, apply }

// Every answer has to be the same if the disk is remounted before each call.
data Bench { volume: Volume<DeadDisk>, remounts: Bool }

fn Bench.new(block_count: u32 = 64) -> Bench {
  volume = Volume.mount(DeadDisk { disk: new_volume(block_count).unmount() })
  Bench { volume, remounts: each(false, true) }
}

fn Bench.kill(edit self, addresses: [u32]) { @volume = with_dead(@volume.device, addresses) }

fn Bench.open(edit self) -> edit Volume<DeadDisk> fails Problem {
  if @remounts { @kill([]) }
  @volume
}

fn Bench.save(edit self, name: Str, bytes: [u8], seconds: Int) -> ignorable Saved {
  @open().save(name, bytes, Moment.from_seconds(seconds))
}

fn with_dead_scrap_deleted() -> Bench {
  var bench = Bench()
  bench.save("scrap", "sketch", 0)
  bench.save("gear", "24 teeth", 60)
  bench.open().pin("gear", 1)
  bench.kill(bench.volume.device.holding("sketch"))
  expect bench.open().read("scrap") fails :damaged(2)
  bench.open().delete("scrap")
  bench
}

test "a dead block under a deleted file doesn't cost the directory" {
  var bench = with_dead_scrap_deleted()
  expect bench.save("gear", "24 teeth", 120) == Saved { number: 2, new_blocks: 0, thinned: [] }
  expect bench.volume.free_blocks() == 55
  for number in 1..=2 { expect bench.open().read("gear", number) == "24 teeth".bytes }
  expect bench.open().version("gear", 1).is_pinned and bench.open().names() == ["gear"]
  expect bench.save("gear", "25 teeth", 180).number == 3
  expect bench.open().read("gear") == "25 teeth".bytes
}

test "nor does it cost a new file" {
  var bench = with_dead_scrap_deleted()
  expect bench.save("axle", "shaft", 120) == Saved { number: 1, new_blocks: 1, thinned: [] }
  bench.open().restore("axle", Moment.from_seconds(180), target: "cam")
  bench.open().rename("cam", "hub")
  bench.open().pin("hub", 1)
  for name in ["axle", "hub"] { expect bench.open().read(name) == "shaft".bytes }
  expect bench.open().read("gear") == "24 teeth".bytes
}

fn ten_blocks(letter: Str) -> List<u8> { drawing(letter.repeat(10)) }

// Returns a full disk, on which some of version 2's blocks are dead.
fn with_dead_draft(dead_count: Size) -> Bench {
  var bench = Bench(51)
  for (letter, seconds) in [("A", 0), ("B", 300), ("C", 310), ("D", 410)] {
    bench.save("draft", ten_blocks(letter), seconds)
  }

  expect bench.open().free_blocks() == 0
  bench.kill(bench.volume.device.holding("BBBB")[each(0, 4, 8)..][..dead_count])
  bench
}

test "a save that a dead block leaves short thins further, and lists all that it took" {
  var bench = with_dead_draft(1)
  saved = bench.save("draft", ten_blocks("E"), 500)
  expect saved.number == 5 and saved.thinned.map(version => version.number) == [2, 3]
  expect bench.open().versions("draft").map(version => version.number) == [1, 4, 5]
  for (number, letter) in [(1, "A"), (4, "D"), (5, "E")] {
    expect bench.open().read("draft", number) == ten_blocks(letter)
  }
}

test "if it can't, it has only done its thinning, and isn't called full" {
  var bench = with_dead_draft(2)
  for number in [1, 3] { bench.open().pin("draft", number) }
  expect bench.save("draft", ten_blocks("E"), 500) fails :damaged(_)
  expect bench.open().version("draft").number == 4
  for (number, letter) in [(1, "A"), (3, "C"), (4, "D")] {
    expect bench.open().read("draft", number) == ten_blocks(letter)
  }

  // This time there's nothing to thin.
  expect bench.save("draft", ten_blocks("E"), 510) fails :full
  expect bench.save("draft", "E", 520).number == 5
}

fn numbered_gear(number: Int) -> List<u8> {
  digits = "{number}"
  concat([digits, drawing("ggg")[digits.size..]])
}

test "whichever block of a new disk is dead, every save succeeds and reads back" {
  var bench = Bench()
  bench.kill([u32(each(0..64))])
  bench.save("axle", "shaft", 0)
  bench.open().pin("axle", 1)
  for n in 1..=300 {
    expect bench.save("gear", numbered_gear(n), 60 * n).number == n
    expect bench.open().read("gear") == numbered_gear(n)
  }

  expect bench.open().read("axle") == "shaft".bytes
  for version in bench.open().versions("gear") {
    expect bench.open().read("gear", version.number) == numbered_gear(version.number)
  }
}

test "a disk can be formatted with one dead copy of the superblock, but not with two" {
  disk = SimulatedDisk.new(16)
  var volume = Volume.format(DeadDisk { disk, dead: Set.of([u32(each(0, 1))]) })
  volume.save("gear", "24 teeth", noon)
  expect volume.read("gear") == "24 teeth".bytes
  expect Volume.format(DeadDisk { disk, dead: Set.of([u32(0), 1]) }) fails :damaged(_)
}

const workload: List<Change> = [
  :save("gear", "abc", noon),
  :save("gear", "abd", noon + 1m),
  :pin("gear", 2),
  :save("axle", "x", noon + 3m),
  :save("gear", "efd", noon + 4m),
  :rename("axle", "cam"),
  :save("gear", "ghij", noon + 5m),
  :unpin("gear", 2),
  :save("cam", "xyz", noon + 7m),
  :save("gear", "ghij", noon + 8m),
  :restore("cam", 2, "axle", noon + 9m),
  :delete("cam"),
  :save("gear", "klmnop", noon + 10m),
  :save("gear", "q", noon + 11m),
]

fn spoiled_count(edit volume: Volume<DeadDisk>) -> Int {
  volume.names().flat_map(name => volume.versions(name)).count(version => {
    _ = volume.read(version.name, version.number) catch :damaged(_) { return true }
    false
  })
}

test "whichever block dies, and whenever, no later change spoils anything more" {
  var bench = Bench(26)
  position = each(0..workload.size)
  for change in workload[..position] { apply(edit bench.open(), change) }
  bench.kill([u32(each(0..26))])

  // If it held the directory or the journal, there are no more changes.
  var spoiled = spoiled_count(edit bench.open()) catch :damaged(_) { return }
  for change in workload[position..] {
    _ = apply(edit bench.open(), change) catch problem {
      expect change is :restore(_, _, _, _) and problem is :damaged(_) and spoiled > 0
      continue
    }

    if change is :save(name, letters, _) { expect bench.open().read(name) == drawing(letters) }
    expect spoiled_count(edit bench.open()) <= spoiled
    spoiled = spoiled_count(edit bench.open())
  }
}
