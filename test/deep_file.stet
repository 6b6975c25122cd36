// Takes a file to just over 1 GiB, where it needs a third level of index blocks, and back. This is
// a script because it needs about 2 GB of memory.

import versionfs { Device, SimulatedDisk, Volume, block_size }

const gibibyte = 1 << 30
const piece_size = 1_000_003  // Pieces of this size start at many offsets in a block.

fn verify(what: Str, holds: Bool) {
  if not holds { panic("it isn't true that {what}") }
}

fn reads_as(edit volume: Volume<SimulatedDisk>, number: Int, bytes: [u8]) -> Bool {
  for offset in 0..bytes.size by piece_size {
    piece = volume.read_range("plant", number, offset, piece_size)
    if piece != bytes[offset..].first_items(piece_size) { return false }
  }

  volume.version("plant", number).size == bytes.size
}

fn main() {
  var bytes = List.filled(gibibyte + 1, u8(7))
  for at in 0..gibibyte by block_size { bytes.store_le32(at, u32(at)) }

  // Beyond the first version, there's room for the overhead and for eight blocks of changes.
  first_cost = 512 * 512 + 512 + 1
  var volume = Volume.format(SimulatedDisk.new(u32(first_cost + 7 + 8)))
  start = Moment.epoch()
  first = volume.save("plant", bytes[..gibibyte], start)
  verify("1 GiB fills two levels", first.new_blocks == first_cost)

  grown = volume.save("plant", bytes, start + 1h)
  verify("one more byte takes a block at each level", grown.new_blocks == 4)

  bytes[gibibyte / 2] ^= 1
  changed = volume.save("plant", bytes, start + 1h + 1m)
  verify("so does one changed byte", changed.new_blocks == 4 and changed.thinned.is_empty())

  volume = Volume.mount(volume.unmount())
  reads_before = volume.device.reads
  verify("the last byte reads back", volume.read_range("plant", 3, gibibyte, 9) == [7])
  verify("that reads the directory and each level", volume.device.reads - reads_before == 5)
  verify("a mount counts the same blocks", volume.free_blocks() == 0)
  verify("the changed version reads back", reads_as(edit volume, 3, bytes))

  shrunk = volume.save("plant", bytes[..gibibyte], start + 3h)
  verify("losing a level takes nothing", shrunk.new_blocks == 0)

  // Version 2 is the shortest-lived, and its root is the only block that's its own.
  thinned = volume.save("plant", "sold", start + 5h).thinned.map(version => version.number)
  verify("thinning frees just that root", thinned == [2] and volume.free_blocks() == 0)

  volume = Volume.mount(volume.unmount())
  verify("the version after it is unharmed", reads_as(edit volume, 3, bytes))
  verify("so is the one that shrank", reads_as(edit volume, 4, bytes[..gibibyte]))
  bytes[gibibyte / 2] ^= 1
  verify("so is the first", reads_as(edit volume, 1, bytes[..gibibyte]))

  restored = volume.restore("plant", start + 6h, 3)
  verify("a restore takes nothing", restored.new_blocks == 0 and restored.thinned.is_empty())
  volume = Volume.mount(volume.unmount())
  bytes[gibibyte / 2] ^= 1
  verify("it reads as its source", reads_as(edit volume, restored.number, bytes))

  volume.rename("plant", "works")
  volume = Volume.mount(volume.unmount())
  verify("a rename moves it", volume.names() == ["works"])
  volume.rename("works", "plant")
  verify("it reads the same afterward", reads_as(edit volume, restored.number, bytes))

  volume.delete("plant")
  verify("deleting frees every block", volume.free_blocks() == volume.device.block_count() - 4)
}
