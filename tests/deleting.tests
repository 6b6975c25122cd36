import ./helpers { drawing, new_volume, noon, numbers, remounted }

test "a deleted file gives back its blocks, but not its numbers" {
  var volume = new_volume(20)
  volume.save("gear", "", noon)
  free_when_empty = volume.free_blocks()
  volume.save("gear", drawing("abc"), noon)
  volume.save("gear", drawing("abd"), noon)

  volume.delete("gear")
  expect volume.free_blocks() == free_when_empty
  expect volume.names().is_empty()
  expect volume.read("gear", 2) fails :no_such_file
  expect volume.delete("gear") fails :no_such_file

  volume = remounted(volume)
  volume.save("gear", "again", noon)
  expect numbers(edit volume, "gear") == [4]
}

test "a file with a pinned version can't be deleted" {
  var volume = new_volume(20)
  volume.save("gear", "first", noon)
  volume.save("gear", "second", noon)
  volume.pin("gear", each(1, 2))
  expect volume.delete("gear") fails :pinned
  expect numbers(edit volume, "gear") == [1, 2]
}

// A deleted name's entry is short. These names fit in one block only while one of them is deleted.
test "a deleted name that's saved again has room to split the directory" {
  names = ["a", "b", "c", "d"].map(letter => letter.repeat(985))
  var volume = new_volume(7)
  volume.save(names[0], "", noon)
  volume.delete(names[0])
  for name in names[1..] { volume.save(name, "", noon) }

  expect volume.free_blocks() == 3
  expect volume.save(names[0], drawing(each("xy", "x")), noon) fails :full
  expect volume.save(names[0], "", noon).number == 2
  expect volume.free_blocks() == 0 and volume.names() == names
}
