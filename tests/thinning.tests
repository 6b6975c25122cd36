import ./helpers { TestVolume, drawing, new_volume, noon, numbers, remounted }

// Returns a disk that's exactly full of one-block versions of "gear", saved at these minutes.
fn full_of_saves_at(minutes: [Int]) -> TestVolume {
  var volume = new_volume(u32(7 + minutes.size))
  for i, minute in minutes { volume.save("gear", "take {i + 1}", noon + 1m * minute) }
  expect volume.free_blocks() == 0 and volume.versions("gear").size == minutes.size
  volume
}

fn thinned_by_save(edit volume: TestVolume, bytes: [u8], day: Int) -> List<Int> {
  volume.save("gear", bytes, noon + 24h * day).thinned.map(version => version.number)
}

test "the version that ended each afternoon outlasts the thirty-nine before it" {
  var volume = new_volume(20)
  for day in 0..5 {
    for i in 1..=40 {
      volume.save("gear", "day {day}, take {i}", noon + 24h * day + 5m * i)
    }
  }

  for day in 0..5 {
    expect volume.read("gear", 40 * (day + 1)) == "day {day}, take 40".bytes
  }

  expect volume.read("gear", 39) fails :no_such_version
}

test "thinning takes the shortest-lived first, and no more than the save needs" {
  var volume = full_of_saves_at([0, 30, 32, 42, 43, 48])
  expect thinned_by_save(edit volume, drawing("ab"), 1) == [4, 2, 5]
  volume = remounted(volume)
  expect numbers(edit volume, "gear") == [1, 3, 6, 7]
}

test "a lifetime doesn't grow when the next version is thinned" {
  var volume = full_of_saves_at([0, 3, 5, 9])
  expect thinned_by_save(edit volume, "a", 1) == [2]
  volume = remounted(volume)
  expect thinned_by_save(edit volume, "b", 2) == [1]
}

test "versions that were saved at the same moment go oldest first" {
  var volume = full_of_saves_at([0, 0, 0, 0, 0])
  expect thinned_by_save(edit volume, drawing("ab"), 1) == [1, 2, 3]
}

test "a clock that jumps far ahead and back doesn't stop saves" {
  var volume = full_of_saves_at([0, 1_000_000_000, 10, 11])
  expect volume.version("gear", 2).lifetime == 0s
  expect thinned_by_save(edit volume, "a", 1) == [2]
}

test "a save fails sooner than take a pinned version or the newest" {
  var volume = full_of_saves_at([0, 1])
  volume.pin("gear", 1)
  expect thinned_by_save(edit volume, "a", 1) fails :full
  volume.unpin("gear", 1)
  expect thinned_by_save(edit volume, "a", 1) == [1]
}

test "a save that can't fit costs no history" {
  var volume = full_of_saves_at([0, 1, 2, 3])
  image = volume.device.image
  expect thinned_by_save(edit volume, drawing("abc"), 1) fails :full
  expect volume.device.image == image
  expect thinned_by_save(edit volume, drawing("ab"), 1) == [1, 2, 3]
}

test "one file's save can thin another's history" {
  var volume = full_of_saves_at([0, 1, 2, 3, 4, 9])
  thinned = volume.save("axle", "8 mm", noon + 1h).thinned
  expect thinned.map(version => "{version.name} {version.number}")
    == ["gear 1", "gear 2", "gear 3", "gear 4"]
}

test "saves that change nothing are thinned once their records fill the disk" {
  var volume = new_volume(8)
  for number in 1..=300 {
    expect volume.save("gear", "same", noon + 1s * number).number == number
  }

  expect numbers(edit volume, "gear") == List.filled_by(89, i => 212 + i)
}

test "a directory can split and deepen on a disk that's always full" {
  var volume = new_volume(u32(each(60..70))), names = List<Text>()
  for i in 0..80 { volume.save("gear", "take {i}", noon) }
  loop {
    name = names.size.zero_pad(1024)
    _ = volume.save(name, "", noon) catch :full { break }
    names.push(name)
    expect volume.free_blocks() >= 0
  }

  expect names.size > 40
  for name in names {
    volume.pin(name, 1)
    volume.unpin(name, 1)
    volume.delete(name)
  }

  var cold = remounted(volume)
  expect cold.free_blocks() == volume.free_blocks()
  expect cold.names() == ["gear"] and cold.read("gear") == "take 79".bytes
}
