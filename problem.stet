// The one type that the file system's calls fail with.

import ./disk/device { DeviceFault }
import ./layout/directory { max_name_size }

pub type Problem =
  | bad_name
  | no_such_file
  | no_such_version  // It was never saved, or it's gone.
  | name_in_use      // A file can't be renamed to a name that a file has now, even its own.
  | numbers_used     // Nor to one whose numbers would then fall, or be given to a second drawing.
  | pinned           // A file can't be deleted while one of its versions is pinned.

  // The change wouldn't fit, even with every eligible version thinned. Or it's a pin, an unpin or a
  // delete that a short disk has no room for, or it would split a directory that's too tall.
  | full
  | not_formatted               // Neither copy of the superblock is sound.
  | truncated                   // The device has fewer blocks than it used to.
  | damaged(u32)                // The block at this address doesn't hold what was written to it.
  | device_failed(DeviceFault)  // A change may or may not have taken effect.

// Whether the request was turned down before anything had changed.
pub table Problem.is_refusal(self) -> Bool {
  :bad_name         => true
  :no_such_file     => true
  :no_such_version  => true
  :name_in_use      => true
  :numbers_used     => true
  :pinned           => true
  :full             => true
  :not_formatted    => false
  :truncated        => false
  :damaged(_)       => false
  :device_failed(_) => false
}

Problem is Shown {
  fn text(self) -> Text {
    match self {
      :bad_name => "a name must have 1 to {max_name_size} bytes"
      :no_such_file => "there's no such file"
      :no_such_version => "there's no such version"
      :name_in_use => "a file already has that name"
      :numbers_used => "that name's version numbers have already reached this file's"
      :pinned => "a version of the file is pinned"
      :full => "the disk is full"
      :not_formatted => "the disk isn't formatted, or both of its superblocks are damaged"
      :truncated => "the end of the disk is missing"
      :damaged(address) => "block {address} is damaged"
      :device_failed(fault) => "the device failed: {fault.reason}"
    }
  }
}
