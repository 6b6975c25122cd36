// The one type that the file system's calls fail with.

import ./disk/device { DeviceFault }

pub type Problem =
  | full          // The save wouldn't fit, even with every eligible version thinned.
  | damaged(u32)  // The block at this address doesn't hold what was written to it.
  | device_failed(DeviceFault)

Problem is Shown {
  fn text(self) -> Text {
    match self {
      :full => "the disk is full"
      :damaged(address) => "block {address} is damaged"
      :device_failed(fault) => "the device failed: {fault.reason}"
    }
  }
}
