// What the file system needs of the storage beneath it.

pub const block_size = 4096

// A device couldn't do what it was asked. A write that fails may have been done in part.
pub data DeviceFault { reason: Text }

// Numbered blocks of `block_size` bytes.
//
// A read sees the latest write. If the power fails, each block that was written since the last
// flush may hold anything, and the other blocks must be unharmed. A block that's lost for good
// should read as zeros.
//
// A disk is mounted by one program at a time, so a device for shared storage must lock it.
pub trait Device: Owned {
  block_count(self) -> u32

  read_block(edit self, address: u32, edit block: [u8]) fails DeviceFault
    require block.size == block_size

  write_block(edit self, address: u32, block: [u8]) fails DeviceFault
    require block.size == block_size

  flush(edit self) fails DeviceFault
}
