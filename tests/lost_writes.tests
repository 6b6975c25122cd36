// A device that silently loses a write leaves the block as it was, which may be another file's.

import crc
import versionfs { Device, SimulatedDisk, Volume, block_size }
import ./helpers { TestVolume, new_volume, noon, stored_volume }

// The last release that used CRC-32C left these, by `with_deleted(page('A', seal))`.
const deleted_crc32c: [u8] = embed "golden/VERSNFS1-deleted-crc32c.disk.gz"
const deleted_crc32: [u8] = embed "golden/VERSNFS1-deleted-crc32.disk.gz"

// A way for a file format to checksum its own pages.
type Seal = crc32c | crc32

fn Seal.of(self, body: [u8]) -> List<u8> {
  match self {
    :crc32c => crc.crc32c(0, body).le_bytes().list()
    :crc32 => crc.crc32(0, body).le_bytes().list()
  }
}

fn page(letter: u8, seal: Seal) -> List<u8> {
  body = List.filled(block_size - 4, letter)
  body + seal.of(body)
}

fn with_deleted(bytes: [u8]) -> TestVolume {
  var volume = new_volume(16)
  volume.save("old", bytes, noon)
  volume.delete("old")
  volume
}

// Saves a file, and checks that losing the write of any one of its blocks is noticed.
fn lose_each_write(take volume: TestVolume, name: Str, bytes: [u8]) {
  before = copy volume.device.image
  saved = volume.save(name, bytes, noon)
  expect volume.read(name) == bytes

  var lost = 0
  for address in 2..volume.device.block_count() {
    stale = before.chunk(address, block_size)
    if volume.device.image.chunk(address, block_size) == stale { continue }

    var disk: SimulatedDisk = copy volume.device
    disk.write_block(address, stale)
    var cold = Volume.mount(disk)
    expect cold.read(name) fails :damaged(_)
    lost += 1
  }

  // The directory's one block was written too.
  expect lost == saved.new_blocks + 1
}

test "a lost write doesn't bring back a deleted page that ends in its own checksum" {
  seal = each(Seal.crc32c, Seal.crc32)
  lose_each_write(with_deleted(page('A', seal)), "new", page('B', seal))
}

test "nor does it if an earlier release wrote that page" {
  (seal, compressed) = each((Seal.crc32c, deleted_crc32c), (Seal.crc32, deleted_crc32))
  volume = stored_volume(compressed)
  expect volume.device.image.chunk(2, block_size) == page('A', seal)
  lose_each_write(volume, "new", page('B', seal))
}
