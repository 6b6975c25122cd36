// A run of changes on a small disk, for tests to interrupt or damage at each position.

import versionfs { SimulatedDisk }
import ./helpers { new_volume, noon }
import ./interrupting { Change, apply }

// On a disk of this size, several of these saves have to thin.
pub const block_count: u32 = 23

pub const workload: List<Change> = [
  :save("gear", "abc", noon),
  :save("gear", "abd", noon + 1m),
  :pin("gear", 2),
  :save("axle", "x", noon + 3m),
  :save("gear", "efd", noon + 4m),
  :save("gear", "ghij", noon + 5m),
  :unpin("gear", 2),
  :save("axle", "xyz", noon + 7m),
  :save("gear", "klmnop", noon + 8m),
  :delete("axle"),
  :save("axle", "z", noon + 10m),
  :save("gear", "klmnop", noon + 11m),
  :save("gear", "klmnoq", noon + 12m),
]

// Returns the disk with the changes before this position made.
pub fn disk_before(position: Int) -> SimulatedDisk {
  var volume = new_volume(block_count)
  for change in workload[..position] { apply(edit volume, change) }
  volume.unmount()
}
