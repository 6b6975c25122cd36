// Saves that change nothing.

import versionfs { SimulatedDisk, Volume }
import ./helpers {
  TestVolume, drawing, legacy_volume, new_volume, numbers, remounted, shape_of, with_damage,
}

fn at(seconds: Int) -> Moment { Moment.from_seconds(seconds) }

fn lifetimes(edit volume: TestVolume) -> List<Int?> {
  volume.versions("gear").map(version => version.lifetime?.seconds())
}

// Saves each text at its time, and returns how many new blocks each took.
fn save_all(edit volume: TestVolume, saves: [(Str, Int)], remounts: Bool) -> ignorable List<Int> {
  saves.map(((text, seconds)) => {
    saved = volume.save("gear", text, at(seconds))
    if remounts { volume = remounted(volume) }
    saved.new_blocks
  })
}

test "a drawing that's autosaved for an hour outlives drafts that stood for two minutes" {
  var volume = new_volume(12)
  remounts = each(false, true)
  save_all(edit volume, [("draft", 0)], remounts)
  for i in 0..60 { save_all(edit volume, [("final", 300 + 60 * i)], remounts) }
  for i in 0..10 {
    save_all(edit volume, [("try {i + 1}", 3900 + 120 * i)], remounts)
  }

  expect numbers(edit volume, "gear") == [1, 61, 69, 70, 71]
  expect lifetimes(edit volume) == [300, 3600, 120, 120, none]
  expect volume.read("gear", 61) == "final".bytes
}

test "an unchanged save has its own number and time, and leaves a pin where it was" {
  var volume = new_volume(64)
  volume.save("gear", "A", at(0))
  volume.pin("gear", 1)
  costs = save_all(edit volume, [("A", 60), ("A", 120), ("B", 3600)], each(false, true))

  expect costs == [0, 0, 1] and numbers(edit volume, "gear") == [1, 2, 3, 4]
  expect lifetimes(edit volume) == [0, 0, 3600, none]
  expect volume.versions("gear").map(version => version.is_pinned) == [true, false, false, false]
  expect volume.version("gear", 3).saved_at == at(120)
}

test "only the newest version's size and bytes make a save unchanged" {
  var volume = new_volume(64)
  saves = [("A", 0), ("B", 100), ("A", 110), ("A\0", 130), ("", 170), ("", 200), ("C", 250)]
  save_all(edit volume, saves, each(false, true))
  expect lifetimes(edit volume) == [100, 10, 20, 40, 0, 80, none]
}

test "a delete ends a run" {
  var volume = new_volume(64)
  remounts = each(false, true)
  save_all(edit volume, [("A", 0), ("A", 60)], remounts)
  volume.delete("gear")
  save_all(edit volume, [("A", 100), ("B", 130)], remounts)
  expect numbers(edit volume, "gear") == [3, 4] and lifetimes(edit volume) == [30, none]
}

test "a run is timed from its first save, wherever the clock went in between" {
  var volume = new_volume(64)
  saves = [("A", 100), ("A", 500), ("B", 400), ("B", 450), ("C", 300)]
  save_all(edit volume, saves, each(false, true))
  expect lifetimes(edit volume) == [0, 300, 0, 0, none]
}

test "on an earlier release's disk, lifetimes stay, and the newest version starts a run" {
  var volume = legacy_volume()
  same = "A".repeat(3 * 4096)
  changed = "B{same[1..]}"
  expect save_all(edit volume, [(same, 120), (changed, 600)], each(false, true)) == [0, 2]
  expect lifetimes(edit volume) == [60, 0, 540, none]
  for number in 1..=3 { expect volume.read("gear", number) == same.bytes }
  expect volume.read("gear", 4) == changed.bytes
}

test "a run carries on after all of its earlier versions are thinned" {
  var volume = new_volume(12)
  save_all(edit volume, [("A", 0), ("A", 60), ("A", 120)], false)
  expect volume.save("axle", drawing("ab"), at(130)).thinned.size == 2
  volume.delete("axle")

  volume = remounted(volume)
  volume.save("gear", "B", at(500))
  expect numbers(edit volume, "gear") == [3, 4] and lifetimes(edit volume) == [500, none]
}

test "a run carries on through a power cut at any step of an autosave" {
  var volume = new_volume(64)
  for i in 0..each(1, 2) { volume.save("gear", "A", at(60 * i)) }

  var disk: SimulatedDisk = volume.unmount()
  disk.cut_power_after(each(1..=7), u64(each(0..8)))
  volume = Volume.mount(disk)
  expect volume.save("gear", "A", at(120)) fails :device_failed(_)
  disk = volume.unmount()
  disk.restore_power()

  volume = Volume.mount(disk)
  last = volume.save("gear", "B", at(500)).number - 1
  expect lifetimes(edit volume) == List.filled(last - 1, some(0)) + [500, none]
}

test "the same bytes count as a change if the newest version is damaged" {
  var volume = new_volume(64)
  same = "A".repeat(5000)
  save_all(edit volume, [(same, 0), (same, 60)], false)
  volume = with_damage(volume, each(2, 3, 4))  // These are its data and its index.

  save_all(edit volume, [(same, 100), (same, 110), ("B", 130)], each(false, true))
  expect lifetimes(edit volume) == [0, 100, 0, 30, none]
  expect volume.read("gear", 3) == same.bytes
}

test "on a full disk, an autosave thins nothing, and its run can be pinned and deleted" {
  var volume = new_volume(10)
  save_all(edit volume, [("A", 0), ("B", 100), ("C", 200)], false)
  expect volume.free_blocks() == 0
  expect volume.save("gear", "C", at(300)).thinned.is_empty()
  volume.pin("gear", 4)
  volume.unpin("gear", 4)
  expect volume.delete("gear") succeeds
}

test "an autosave that splits the directory needs just the blocks that the split takes" {
  // These names fill the root, which needs a sibling and a parent, and one more block held back.
  names = ["a", "b", "c", "d"].map(letter => letter.repeat(983))
  spare = each(2, 3)
  var volume = new_volume(u32(7 + spare))
  for name in names { volume.save(name, "", at(0)) }
  volume.save(names[0], "", at(0))
  expect volume.free_blocks() == spare and shape_of(volume).directory_height == 1

  volume.pin(names[0], 1)
  if spare == 2 {
    expect volume.save(names[1], "", at(60)) fails :full
  } else {
    expect volume.save(names[1], "", at(60)).thinned.is_empty()
    expect volume.free_blocks() == 0 and shape_of(volume).directory_height == 2
  }
}

test "mounting and reading the newest version takes four reads during a run" {
  var volume = new_volume(64)
  for i in 0..200 { volume.save("gear", "A", at(60 * i)) }

  var cold = remounted(volume)
  expect cold.read("gear") == "A".bytes
  expect cold.device.reads - volume.device.reads == 4
}

// What can happen while a drawing stands. An autosave's clock may say anything.
type Interlude = autosave(i32) | pin | unpin | remount
type Interludes = List<Interlude> where it.size <= 6
type BlockCount = Int where 0 <= it <= 3
data Stand { saved_at: i32, blocks: BlockCount, interludes: Interludes }
type Stands = List<Stand> where it.size <= 6

// Saves a different drawing for each stand, and returns the time that each is credited with.
fn credits(stands: [Stand]) -> List<Int?> {
  var volume = new_volume(64), last_numbers = List<Int>()
  for i, stand in stands {
    bytes = drawing("x".repeat(stand.blocks)) + [u8(i)]
    var number = volume.save("gear", bytes, at(stand.saved_at)).number
    for interlude in stand.interludes {
      match interlude {
        :autosave(seconds) => number = volume.save("gear", bytes, at(seconds)).number
        :pin => volume.pin("gear", number)
        :unpin => volume.unpin("gear", number)
        :remount => volume = remounted(volume)
      }
    }

    last_numbers.push(number)
  }

  last_numbers.map(number => volume.version("gear", number).lifetime?.seconds())
}

test "a drawing gets the credit that it would have had if it were left alone" (stands: Stands) {
  expect credits(stands) == credits(stands.map(stand => Stand { ..stand, interludes: [] }))
}
