import ./helpers { TestVolume, new_volume, noon, remounted }

fn stored_pins(volume: TestVolume) -> List<Bool> {
  var cold = remounted(volume)
  cold.versions("gear").map(version => version.is_pinned)
}

test "a pin stays with its version, and isn't passed on to the next" {
  var volume = new_volume(16)
  volume.save("gear", "first", noon)
  volume.pin("gear", 1)
  volume.save("gear", "second", noon)
  volume.save("gear", "third", noon)
  expect stored_pins(volume) == [true, false, false]

  volume.pin("gear", 2)
  volume.unpin("gear", 1)
  expect stored_pins(volume) == [false, true, false]
}

test "only a version that exists can be pinned" {
  var volume = new_volume(16)
  expect volume.pin("gear", 1) fails :no_such_file
  volume.save("gear", "first", noon)
  expect volume.pin("gear", each(0, 2)) fails :no_such_version
}

test "pins can be changed on a full disk" {
  var volume = new_volume(9)
  volume.save("gear", "first", noon)
  volume.save("gear", "second", noon)
  expect volume.free_blocks() == 0

  // This is enough to have the journal rewritten twice.
  number = each(1, 2)
  for _ in 0..200 {
    volume.pin("gear", number)
    volume.unpin("gear", number)
  }

  expect stored_pins(volume) == [false, false]
  expect volume.free_blocks() == 0
}

test "the pins of restored versions can be changed when their origins fill the journal's room" {
  var volume = new_volume(9)
  volume.save("gear", "first", noon)
  volume.save("gear", "second", noon)
  for _ in 0..44 { volume.restore("gear", noon, 1) }
  expect volume.free_blocks() == 0 and volume.versions("gear").size == 46

  number = each(3, 46)
  for _ in 0..100 {
    volume.pin("gear", number)
    volume.unpin("gear", number)
  }

  volume = remounted(volume)
  expect volume.origin("gear", number)?.number == 1 and volume.free_blocks() == 0
  expect volume.delete("gear") succeeds
}
