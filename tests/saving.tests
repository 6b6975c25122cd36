import versionfs { SimulatedDisk, Version, Volume, block_size, max_name_size }
import ./desk { Desk }
import ./helpers { drawing, new_volume, noon, numbers, remounted }

test "each name has its own numbers, and every version reads back after a remount" {
  var volume = new_volume(32)
  expect volume.save("gear", "24 teeth", noon).number == 1
  expect volume.save("axle", "8 mm", noon).number == 1
  expect volume.save("gear", "", noon + 1m).number == 2

  volume = remounted(volume)
  expect volume.save("gear", "25 teeth", noon + 3m).number == 3
  expect volume.names() == ["axle", "gear"]
  expect volume.read("gear") == "25 teeth".bytes
  expect volume.read("gear", 1) == "24 teeth".bytes
  expect volume.read("gear", 2).is_empty()
  expect volume.versions("gear").map(version => version.lifetime) == [1m, 2m, none]
  expect volume.version("gear", 1)
    == Version { name: "gear", number: 1, size: 8, saved_at: noon, lifetime: 1m, is_pinned: false }
}

test "a save shares the blocks that didn't change" {
  var volume = new_volume(32)
  expect volume.save("gear", drawing("abcdefgh"), noon).new_blocks == 9
  expect volume.save("gear", drawing("abcdefgh"), noon).new_blocks == 0

  free_before = volume.free_blocks()
  expect volume.save("gear", drawing("abcXefgh"), noon).new_blocks == 2
  expect volume.free_blocks() == free_before - 2
}

test "mounting and reading the newest version takes four reads, however long the history is" {
  var volume = new_volume(1100)
  for number in 1..=1000 {
    volume.save("gear", "take {number}", noon + 1s * number)
    if not [1, 2, 10, 100, 1000].has(number) { continue }

    var cold = remounted(volume)
    expect cold.read("gear") == "take {number}".bytes
    expect cold.device.reads - volume.device.reads == 4
  }

  expect volume.versions("gear").size == 1000
}

test "a range stops at the end of the file" {
  var volume = new_volume(8)
  volume.save("gear", "24 teeth", noon)
  expect volume.read_range("gear", 1, 3, 2) == "te".bytes
  expect volume.read_range("gear", 1, 3, 1 << 56) == "teeth".bytes
  expect volume.read_range("gear", 1, each(8, 9, 1 << 56), 1 << 56).is_empty()
}

test "what was never saved isn't found" {
  var volume = new_volume(8)
  expect volume.read("gear") fails :no_such_file
  volume.save("gear", "24 teeth", noon)
  expect volume.versions(each("", "gea", "gears", "Gear")) fails :no_such_file
  expect volume.read("gear", each(-1, 0, 2)) fails :no_such_version
}

test "a name has to fit in the directory" {
  var volume = new_volume(8)
  expect volume.save("x".repeat(each(0, max_name_size + 1)), "", noon) fails :bad_name
  expect volume.save("x".repeat(max_name_size), "", noon).number == 1
}

test "names are measured, told apart and listed by their bytes" {
  var desk = Desk()
  longest = "é".repeat(512)
  expect desk.save(longest, "", 0).number == 1
  expect desk.save("{longest}x", "", 0) fails :bad_name
  for name in ["gear", "Gear"] { expect desk.save(name, "", 0).number == 1 }
  expect desk.open().names() == ["Gear", "gear", longest]
}

test "a save that doesn't fit writes nothing, and uses no number" {
  var volume = new_volume(10)
  volume.save("gear", "small", noon)
  writes_before = volume.device.writes
  expect volume.save("gear", drawing("abc"), noon) fails :full
  expect volume.device.writes == writes_before
  volume.save("gear", "small again", noon)
  expect numbers(edit volume, "gear") == [1, 2]
}

test "a disk has to be formatted, which empties it" {
  expect Volume.mount(SimulatedDisk.new(8)) fails :not_formatted
  expect Volume.format(SimulatedDisk.new(1)) fails :full

  var volume = new_volume(8)
  volume.save("gear", "24 teeth", noon)
  volume = remounted(Volume.format(volume.unmount()))
  expect volume.names().is_empty()
}

test "a disk can grow, but not shrink" {
  var volume = new_volume(8)
  volume.save("gear", "24 teeth", noon)
  image = volume.device.image

  var grown =
    Volume.mount(SimulatedDisk.from_image(image + drawing("xy")) else panic("whole blocks"))
  expect grown.free_blocks() == volume.free_blocks() + 2
  shrunk = SimulatedDisk.from_image(image[..7 * block_size]) else panic("whole blocks")
  expect Volume.mount(shrunk) fails :truncated
}
