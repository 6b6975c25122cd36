// The superblock leads to everything else, and is the only block that's overwritten in place. A
// change takes effect when its superblock is written. Blocks 0 and 1 each hold a copy, so that one
// can be torn or damaged without losing a change that had finished.

import ../disk/device { Device, block_size }
import ../problem { Problem }
import ./blocks { Pointer, first_address }
import ./directory { Directory, Height }
import ./journal { Journal }

const magic = "VERSNFS2"
const legacy_magic = "VERSNFS1"  // Such a disk is read as it is, with nothing to convert.
const checksum_offset = block_size - 4

pub type Superblock {
  pub readonly directory: Directory = Directory {},
  pub readonly journal: Journal = Journal {},
  sequence: u64 = 0,
  block_count: u32 = 0,  // The device's size when this was written.

  // The copy that this was read from. The other may not have been mended, so this one is
  // overwritten last.
  sound_copy: u32 = 0,
}

pub fn format(edit device: any Device) -> Superblock {
  if device.block_count() < first_address { fail Problem.full }
  Superblock {}.commit(edit device, Directory {}, Journal {})
}

// Returns the latest copy, and mends the other if it's torn, damaged or out of date.
pub fn load(edit device: any Device) -> Superblock {
  if device.block_count() < first_address { fail Problem.not_formatted }

  // A commit that failed may have left a copy unflushed. Nothing can be built on that while a power
  // cut could still take it back.
  blocks.flush(edit device)

  var copies = List<Superblock>(), block = blocks.blank()
  for address in 0..first_address {
    _ = blocks.read_expecting(edit device, address, edit block, is_sound)
    if decode(block, address) is some(found) { copies.push(found) }
  }

  latest = copies.max_by(found => found.sequence) else fail Problem.not_formatted

  // A device may grow. One that shrank has lost data, or the blocks that were held back.
  if device.block_count() < latest.block_count { fail Problem.truncated }

  if copies.count(found => found.sequence == latest.sequence) < first_address {
    // A device that can't be written can still be read, and the next load tries again.
    _ = write_copy(edit device, 1 - latest.sound_copy, latest.encode()) catch :device_failed(_) {
      false
    }
  }

  latest
}

// Makes a directory and a journal the current ones, both at once.
pub fn Superblock.commit(
  self,
  edit device: any Device,
  directory: Directory,
  journal: Journal,
) -> Superblock {
  next = Superblock {
    ..self,
    directory,
    journal,
    sequence: @sequence + 1,
    block_count: device.block_count(),
  }

  block = next.encode()

  // Their blocks have to be durable before anything points to them.
  blocks.flush(edit device)
  is_first_kept = write_copy(edit device, 1 - @sound_copy, block)
  is_second_kept = write_copy(edit device, @sound_copy, block)
  if not is_first_kept and not is_second_kept { fail Problem.damaged(@sound_copy) }
  next
}

// Returns false if that copy is dead.
fn write_copy(edit device: any Device, address: u32, block: [u8]) -> Bool {
  require address < first_address

  is_kept = blocks.write(edit device, address, block)
  blocks.flush(edit device)
  is_kept
}

fn Superblock.encode(self) -> List<u8> {
  var block = blocks.blank()
  block[..8].copy_from(magic)
  block.store_le64(8, @sequence)
  @directory.root.store(edit block, 16)
  block.store_le64(24, u64(@directory.height))
  @journal.last.store(edit block, 32)
  block.store_le64(40, u64(@journal.slot_count))
  block.store_le32(48, @block_count)
  block.store_le32(checksum_offset, blocks.checksum(block[..checksum_offset]))
  block
}

fn is_sound(block: [u8]) -> Bool {
  (block.starts_with(magic) or block.starts_with(legacy_magic))
    and blocks.has_checksum(block[..checksum_offset], block.load_le32(checksum_offset))
}

fn decode(block: [u8], address: u32) -> Superblock? {
  require block.size == block_size

  if not is_sound(block) { return none }

  height = try Height.of(try block.le_i64(24))
  slot_count = try Size.of(try block.le_i64(40))
  Superblock {
    directory: Directory { root: Pointer.load(block, 16), height },
    journal: Journal { last: Pointer.load(block, 32), slot_count },
    sequence: block.load_le64(8),
    block_count: block.load_le32(48),
    sound_copy: address,
  }
}
