// Saves that change nothing.

import versionfs { SimulatedDisk, Volume }
import ./desk { Desk }
import ./helpers { drawing, legacy_volume, new_volume, remounted, shape_of }

fn at(seconds: Int) -> Moment { Moment.from_seconds(seconds) }

test "a drawing that's autosaved for an hour outlives drafts that stood for two minutes" {
  var desk = Desk(12)
  desk.save("gear", "draft", 0)
  for i in 0..60 { desk.save("gear", "final", 300 + 60 * i) }
  for i in 0..10 { desk.save("gear", "try {i + 1}", 3900 + 120 * i) }

  expect desk.numbers("gear") == [1, 61, 69, 70, 71]
  expect desk.lifetimes("gear") == [300, 3600, 120, 120, none]
  expect desk.open().read("gear", 61) == "final".bytes
}

test "an unchanged save has its own number and time, and leaves a pin where it was" {
  var desk = Desk()
  desk.save("gear", "A", 0)
  desk.open().pin("gear", 1)
  costs = desk.save_all("gear", [("A", 60), ("A", 120), ("B", 3600)])

  expect costs == [0, 0, 1] and desk.numbers("gear") == [1, 2, 3, 4]
  expect desk.lifetimes("gear") == [0, 0, 3600, none]
  pins = desk.open().versions("gear").map(version => version.is_pinned)
  expect pins == [true, false, false, false]
  expect desk.open().version("gear", 3).saved_at == at(120)
}

test "only the newest version's size and bytes make a save unchanged" {
  var desk = Desk()
  saves = [("A", 0), ("B", 100), ("A", 110), ("A\0", 130), ("", 170), ("", 200), ("C", 250)]
  desk.save_all("gear", saves)
  expect desk.lifetimes("gear") == [100, 10, 20, 40, 0, 80, none]
}

test "a delete ends a run" {
  var desk = Desk()
  desk.save_all("gear", [("A", 0), ("A", 60)])
  desk.open().delete("gear")
  desk.save_all("gear", [("A", 100), ("B", 130)])
  expect desk.numbers("gear") == [3, 4] and desk.lifetimes("gear") == [30, none]
}

test "a run is timed from its first save, wherever the clock went in between" {
  var desk = Desk()
  desk.save_all("gear", [("A", 100), ("A", 500), ("B", 400), ("B", 450), ("C", 300)])
  expect desk.lifetimes("gear") == [0, 300, 0, 0, none]
}

test "on an earlier release's disk, lifetimes stay, and the newest version starts a run" {
  var desk = Desk.on(legacy_volume())
  same = "A".repeat(3 * 4096)
  changed = "B{same[1..]}"
  expect desk.save_all("gear", [(same, 120), (changed, 600)]) == [0, 2]
  expect desk.lifetimes("gear") == [60, 0, 540, none]
  for number in 1..=3 { expect desk.open().read("gear", number) == same.bytes }
  expect desk.open().read("gear", 4) == changed.bytes
}

test "a run carries on after all of its earlier versions are thinned" {
  var desk = Desk(12)
  desk.save_all("gear", [("A", 0), ("A", 60), ("A", 120)])
  expect desk.save("axle", drawing("ab"), 130).thinned.size == 2
  desk.open().delete("axle")

  desk.remount()
  desk.save("gear", "B", 500)
  expect desk.numbers("gear") == [3, 4] and desk.lifetimes("gear") == [500, none]
}

test "a run carries on through a power cut at any step of an autosave" {
  var volume = new_volume(64)
  for i in 0..each(1, 2) { volume.save("gear", "A", at(60 * i)) }

  var disk: SimulatedDisk = volume.unmount()
  disk.cut_power_after(each(1..=7), u64(each(0..8)))
  volume = Volume.mount(disk)
  expect volume.save("gear", "A", at(120)) fails :device_failed(_)
  disk = volume.unmount()
  disk.restore_power()

  var desk = Desk.on(Volume.mount(disk))
  last = desk.save("gear", "B", 500).number - 1
  expect desk.lifetimes("gear") == List.filled(last - 1, some(0)) + [500, none]
}

test "the same bytes count as a change if the newest version is damaged" {
  var desk = Desk()
  same = "A".repeat(5000)
  desk.save_all("gear", [(same, 0), (same, 60)])
  desk.damage(each(2, 3, 4))  // These are its data and its index.

  desk.save_all("gear", [(same, 100), (same, 110), ("B", 130)])
  expect desk.lifetimes("gear") == [0, 100, 0, 30, none]
  expect desk.open().read("gear", 3) == same.bytes
}

test "on a full disk, an autosave thins nothing, and its run can be pinned and deleted" {
  var desk = Desk(10)
  desk.save_all("gear", [("A", 0), ("B", 100), ("C", 200)])
  expect desk.open().free_blocks() == 0
  expect desk.save("gear", "C", 300).thinned.is_empty()
  desk.open().pin("gear", 4)
  desk.open().unpin("gear", 4)
  expect desk.open().delete("gear") succeeds
}

test "an autosave that splits the directory needs just the blocks that the split takes" {
  // These names fill the root, which needs a sibling and a parent, and one more block held back.
  names = ["a", "b", "c", "d"].map(letter => letter.repeat(983))
  spare = each(2, 3)
  var volume = new_volume(u32(7 + spare))
  for name in names { volume.save(name, "", at(0)) }
  volume.save(names[0], "", at(0))
  expect volume.free_blocks() == spare and shape_of(volume).directory_height == 1

  volume.pin(names[0], 1)
  if spare == 2 {
    expect volume.save(names[1], "", at(60)) fails :full
  } else {
    expect volume.save(names[1], "", at(60)).thinned.is_empty()
    expect volume.free_blocks() == 0 and shape_of(volume).directory_height == 2
  }
}

test "mounting and reading the newest version takes four reads during a run" {
  var volume = new_volume(64)
  for i in 0..200 { volume.save("gear", "A", at(60 * i)) }

  var cold = remounted(volume)
  expect cold.read("gear") == "A".bytes
  expect cold.device.reads - volume.device.reads == 4
}

// What can happen while a drawing stands. An autosave's clock may say anything.
type Interlude = autosave(i32) | pin | unpin | remount
type Interludes = List<Interlude> where it.size <= 6
type BlockCount = Int where 0 <= it <= 3
data Stand { saved_at: i32, blocks: BlockCount, interludes: Interludes }
type Stands = List<Stand> where it.size <= 6

// Saves a different drawing for each stand, and returns the time that each is credited with.
fn credits(stands: [Stand]) -> List<Int?> {
  var volume = new_volume(64), last_numbers = List<Int>()
  for i, stand in stands {
    bytes = drawing("x".repeat(stand.blocks)) + [u8(i)]
    var number = volume.save("gear", bytes, at(stand.saved_at)).number
    for interlude in stand.interludes {
      match interlude {
        :autosave(seconds) => number = volume.save("gear", bytes, at(seconds)).number
        :pin => volume.pin("gear", number)
        :unpin => volume.unpin("gear", number)
        :remount => volume = remounted(volume)
      }
    }

    last_numbers.push(number)
  }

  last_numbers.map(number => volume.version("gear", number).lifetime?.seconds())
}

test "a drawing gets the credit that it would have had if it were left alone" (stands: Stands) {
  expect credits(stands) == credits(stands.map(stand => Stand { ..stand, interludes: [] }))
}
