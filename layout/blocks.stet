// Every call to the device goes through here. A pointer carries its block's checksum, so a block
// that has rotted, or whose write was lost, is noticed when it's read.

import crc
import splitmix
import ../disk/device { Device, block_size }
import ../problem { Problem }

// The blocks before this one hold the copies of the superblock.
pub const first_address: u32 = 2

pub const pointer_size = 8

pub data Pointer { address: u32, checksum: u32 }

// Stands for an empty structure, which has no blocks. It's stored as zeros.
pub const nowhere = Pointer { address: 0, checksum: 0 }

pub fn Pointer.load(bytes: [u8], at: Size) -> Pointer {
  require at + pointer_size <= bytes.size

  Pointer { address: bytes.load_le32(at), checksum: bytes.load_le32(at + 4) }
}

pub fn Pointer.store(self, edit bytes: [u8], at: Size) {
  require at + pointer_size <= bytes.size

  bytes.store_le32(at, @address)
  bytes.store_le32(at + 4, @checksum)
}

pub fn blank() -> List<u8> { List.filled(block_size, u8(0)) }

// A primitive polynomial that was drawn at random, so that no file format has a reason to use it.
const private_crc = crc.Crc64.of(0xa405_b2bc_5e63_a482)

// The checksum of every block that's written. No well-known CRC would do, since it gives one value
// for all pages that end in that CRC of themselves. The scrambling keeps the same from being true
// of pages that end in this checksum. xxHash would serve too, but takes five times as long.
pub fn checksum(bytes: [u8]) -> u32 { u32.wrap(splitmix.mix(private_crc.update_raw(~0, bytes))) }

// What the releases that wrote VERSNFS1 used. Their blocks keep it for as long as they're shared.
pub fn legacy_checksum(bytes: [u8]) -> u32 { crc.crc32c(0, bytes) }

// A pointer has no bit to spare for saying which kind of checksum it has, so either is accepted.
// The wrong kind only matches by chance.
pub fn has_checksum(bytes: [u8], expected: u32) -> Bool {
  checksum(bytes) == expected or legacy_checksum(bytes) == expected
}

// Reads a block, and fails unless it's the one that the pointer was made for.
pub fn read_into(edit device: any Device, pointer: Pointer, edit block: [u8]) {
  claim if succeeds { has_checksum(block, pointer.checksum) }

  if not first_address <= pointer.address < device.block_count() {
    fail Problem.damaged(pointer.address)
  }

  is_intact = read_expecting(
    edit device,
    pointer.address,
    edit block,
    bytes => has_checksum(bytes, pointer.checksum),
  )

  if not is_intact { fail Problem.damaged(pointer.address) }
}

pub fn read(edit device: any Device, pointer: Pointer) -> List<u8> {
  var block = blank()
  read_into(edit device, pointer, edit block)
  block
}

// Whether a block is still the one that the pointer was made for.
pub fn is_sound(edit device: any Device, pointer: Pointer) -> Bool {
  _ = read(edit device, pointer) catch :damaged(_) { return false }
  true
}

// Reads a block, and returns whether it's as expected. One that isn't gets a second read, since
// taking a bad read for damage can cost a version.
pub inline fn read_expecting(
  edit device: any Device,
  address: u32,
  edit block: [u8],
  is_expected: fn([u8]) -> Bool,
) -> Bool {
  read_unchecked(edit device, address, edit block)
  if is_expected(block) { return true }
  read_unchecked(edit device, address, edit block)
  is_expected(block)
}

fn read_unchecked(edit device: any Device, address: u32, edit block: [u8]) {
  device.read_block(address, edit block) catch fault { fail Problem.device_failed(fault) }
}

// Writes a block, and returns whether it reads back. A dead one doesn't.
pub fn write(edit device: any Device, address: u32, block: [u8]) -> Bool {
  device.write_block(address, block) catch fault { fail Problem.device_failed(fault) }
  var kept = [u8(0); block_size]
  read_expecting(edit device, address, edit kept, bytes => bytes == block)
}

// Whether a block reads as zeros, as a dead one does.
pub fn is_blank(edit device: any Device, address: u32) -> Bool {
  var block = blank()
  read_expecting(edit device, address, edit block, bytes => bytes.all(byte => byte == 0))
}

// Whether a free block is dead. It's left as it was, since a damaged index may still lead to it.
pub fn is_dead(edit device: any Device, address: u32) -> Bool {
  if not is_blank(edit device, address) { return false }
  if not write(edit device, address, List.filled(block_size, u8(0xff))) { return true }
  not write(edit device, address, blank())
}

pub fn flush(edit device: any Device) {
  device.flush() catch fault { fail Problem.device_failed(fault) }
}
