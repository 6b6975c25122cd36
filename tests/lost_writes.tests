// A device that silently loses a write leaves the block as it was, which may be another file's.

import crc
import fnv
import random
import sha256
import versionfs { Device, SimulatedDisk, Volume, block_size }
import xxh
import ../layout/blocks
import ./helpers { TestVolume, new_volume, noon, stored_volume }

// The last release that used CRC-32C left these, by `with_deleted(page('A', seal))`.
const deleted_crc32c: [u8] = embed "golden/VERSNFS1-deleted-crc32c.disk.gz"
const deleted_crc32: [u8] = embed "golden/VERSNFS1-deleted-crc32.disk.gz"

const arc = crc.Crc.of(0xa001)
const bzip2 = crc.HighCrc.of(0x04c1_1db7, 32)
const nvme = crc.Crc64.of(0x9a6c_9329_ac4b_c9b5)

// A way for a file format to checksum its own pages. `ours` is whichever this package uses, as in
// a file that holds one of its disks.
type Seal =
  | crc32c
  | crc32
  | crc32_bzip2
  | crc16
  | crc64
  | crc64_nvme
  | xxh32
  | xxh64
  | fnv
  | sha256
  | sum
  | parity
  | ours

fn Seal.of(self, body: [u8]) -> List<u8> {
  match self {
    :crc32c => crc.crc32c(0, body).le_bytes().list()
    :crc32 => crc.crc32(0, body).le_bytes().list()
    :crc32_bzip2 => (~bzip2.update_raw(~u32(0), body)).be_bytes().list()
    :crc16 => u16.wrap(arc.update_raw(0, body)).le_bytes().list()
    :crc64 => crc.crc64(0, body).le_bytes().list()
    :crc64_nvme => (~nvme.update_raw(~u64(0), body)).le_bytes().list()
    :xxh32 => xxh.xxh32(body).le_bytes().list()
    :xxh64 => xxh.xxh64(body).le_bytes().list()
    :fnv => fnv.hash_32(body).le_bytes().list()
    :sha256 => sha256.sha256(body).list()
    :sum => [u8.wrap(-body.sum(byte => Int(byte)))]
    :parity => {
      var parity: u8 = 0
      for byte in body { parity ^= byte }
      [parity]
    }
    :ours => blocks.checksum(body).le_bytes().list()
  }
}

fn page(letter: u8, seal: Seal) -> List<u8> {
  body = List.filled(block_size - 4, letter)
  body + seal.of(body)
}

fn with_deleted(bytes: [u8]) -> TestVolume {
  var volume = new_volume(16)
  volume.save("old", bytes, noon)
  volume.delete("old")
  volume
}

// Saves a file, and checks that losing the write of any one of its blocks is noticed.
fn lose_each_write(take volume: TestVolume, name: Str, bytes: [u8]) {
  before = copy volume.device.image
  saved = volume.save(name, bytes, noon)
  expect volume.read(name) == bytes

  var lost = 0
  for address in 2..volume.device.block_count() {
    stale = before.chunk(address, block_size)
    if volume.device.image.chunk(address, block_size) == stale { continue }

    var disk: SimulatedDisk = copy volume.device
    disk.write_block(address, stale)
    var cold = Volume.mount(disk)
    expect cold.read(name) fails :damaged(_)
    lost += 1
  }

  // The directory's one block was written too.
  expect lost == saved.new_blocks + 1
}

test "a lost write doesn't bring back a deleted page that ends in its own checksum" {
  seal = each(Seal.crc32c, Seal.crc32)
  lose_each_write(with_deleted(page('A', seal)), "new", page('B', seal))
}

test "a lost write doesn't bring back a self-checksummed page that an earlier release wrote" {
  (seal, compressed) = each((Seal.crc32c, deleted_crc32c), (Seal.crc32, deleted_crc32))
  volume = stored_volume(compressed)
  expect volume.device.image.chunk(2, block_size) == page('A', seal)
  lose_each_write(volume, "new", page('B', seal))
}

// Returns records of random bytes, which each end in their own checksum.
fn sealed_records(edit rng: random.Rng, seal: Seal, record_size: Size, count: Size) -> List<u8> {
  var bytes = List<u8>()
  for _ in 0..count {
    body = rng.bytes(record_size - seal.of([]).size)
    bytes.extend(body + seal.of(body))
  }

  bytes
}

test "a lost write is noticed, however a file checksums its own pages, sectors or records" {
  (seal, record_size) = (each(Seal.all), each(4096, 512, 100))
  var rng = random.new(u64(record_size))
  for file_size in [4096, 9000] {
    count = file_size / record_size
    deleted = sealed_records(edit rng, seal, record_size, count)
    lose_each_write(
      with_deleted(deleted),
      "new",
      sealed_records(edit rng, seal, record_size, count),
    )
  }
}

test "a lost write is noticed if it would have changed only one self-checksummed record" {
  (seal, record_size) = (each(Seal.all), each(512, 100, 40))
  var rng = random.new(u64(record_size))
  deleted = sealed_records(edit rng, seal, record_size, block_size / record_size)
  var bytes = copy deleted
  bytes.chunk(rng.below(block_size / record_size), record_size)
    .copy_from(sealed_records(edit rng, seal, record_size, 1))

  lose_each_write(with_deleted(deleted), "new", bytes)
}
