// Names that are chosen to make the directory tall.

import ./helpers { new_volume, noon, remounted }

fn awkward_names() -> List<Text> {
  var names: List<Text> = [".".repeat(1010)]
  for r in 0..32 {
    for j in 0..=2 * r + 2 {
      names.push(("98".repeat(r) + "{99 - j}").pad_end(if j == 1 { 1010 } else { 1024 }, '.'))
    }
  }

  names
}

test "1,089 long names in an awkward order are all saved, in room that's in proportion to them" {
  var volume = new_volume(32_768)
  names = awkward_names()
  for name in names { expect volume.save(name, "", noon).number == 1 }

  volume = remounted(volume)
  expect names.size == 1089 and volume.names() == names.sorted()
  for name in names { expect volume.read(name).is_empty() }
  expect volume.free_blocks() >= 30_000
}
