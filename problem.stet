// The one type that the file system's calls fail with.

import ./disk/device { DeviceFault }

pub type Problem =
  | not_formatted  // Neither copy of the superblock is sound.
  | full           // The save wouldn't fit, even with every eligible version thinned.
  | damaged(u32)   // The block at this address doesn't hold what was written to it.
  | device_failed(DeviceFault)

Problem is Shown {
  fn text(self) -> Text {
    match self {
      :not_formatted => "the disk isn't formatted, or both of its superblocks are damaged"
      :full => "the disk is full"
      :damaged(address) => "block {address} is damaged"
      :device_failed(fault) => "the device failed: {fault.reason}"
    }
  }
}
