// Carries on from a disk that an earlier release wrote, so that old and new blocks mix.

import ../layout/blocks
import ./helpers { drawing, legacy_volume, remounted, with_damage }

test "an old index can read well again after its blocks were rewritten with the same bytes" {
  (name, letters) = (each("axle", "gear"), each("A", "AAA", "AB"))
  var volume = with_damage(legacy_volume(), 5)
  number = volume.save(name, drawing(letters), Moment.from_seconds(120)).number
  volume = with_damage(volume, 5)

  // Block 2 now has a pointer with each kind of checksum, and these saves share it through either.
  for each_name in [name, "gear"] {
    volume.save(each_name, drawing("AAC"), Moment.from_seconds(180))
  }

  volume = remounted(volume)
  expect volume.read(name, number) == drawing(letters)
  expect volume.read("gear") == drawing("AAC")

  // The other saves put something else in the old index's blocks.
  if letters == "AAA" { expect volume.read("gear", 1) == drawing("AAA") }

  for each_name in volume.names() { volume.delete(each_name) }
  expect volume.free_blocks() == 64 - 4
}

test "a save on an old disk gives every block that it writes the new checksum" {
  var volume = legacy_volume()
  before = copy volume.device.image
  expect volume.save("gear", drawing("ABA"), Moment.from_seconds(120)).new_blocks == 2

  // The pointers to those blocks are in the superblock, the directory and the index.
  image = volume.device.image
  written =
    List.filled_by(62, i => 2 + i).filter(at => image.chunk(at, 4096) != before.chunk(at, 4096))
  expect written.size == 4
  for address in written {
    checksum = blocks.checksum(image.chunk(address, 4096))
    expect image.contains(concat([u32(address).le_bytes(), checksum.le_bytes()]))
  }
}

test "a restore knows the same bytes under either kind of checksum" {
  var volume = legacy_volume()
  volume.save("axle", drawing("AAA"), Moment.from_seconds(60))
  (source, target) = each(("gear", "axle"), ("axle", "gear"))
  number = volume.restore(source, Moment.from_seconds(120), target: target).number
  volume.save(target, "B", Moment.from_seconds(600))
  expect volume.version(target, number - 1).lifetime == 0s
  expect volume.version(target, number).lifetime == 540s
  expect volume.read(target, number) == drawing("AAA")
}
