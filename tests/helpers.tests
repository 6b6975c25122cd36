import gzip
import versionfs { Device, SimulatedDisk, Volume, block_size }
import ../layout/entry { Entry }
import ../layout/superblock

pub type TestVolume = Volume<SimulatedDisk>

pub const noon = Moment.from_seconds(1_799_409_600)

pub fn new_volume(block_count: u32) -> TestVolume { Volume.format(SimulatedDisk.new(block_count)) }

// Returns a volume on a copy of the disk, which knows only what's stored there.
pub fn remounted(volume: TestVolume) -> TestVolume { Volume.mount(copy volume.device) }

// Mounts one of the disks in golden/.
pub fn stored_volume(compressed: [u8]) -> TestVolume {
  image = gzip.decompress(compressed)
  Volume.mount(SimulatedDisk.from_image(image) else panic("a stored disk has whole blocks"))
}

const autosaved: [u8] = embed "golden/VERSNFS1-autosaved.disk.gz"

// The last release that used CRC-32C saved `drawing("AAA")` as "gear" at 0 s and at 60 s, on a disk
// of 64 blocks. The data is in blocks 2 to 4, and the index in block 5.
pub fn legacy_volume() -> TestVolume { stored_volume(autosaved) }

// Damages a block while the disk is unmounted, or undoes that.
pub fn with_damage(take volume: TestVolume, address: u32) -> TestVolume {
  var disk: SimulatedDisk = volume.unmount()
  disk.damage(address)
  Volume.mount(disk)
}

// Returns a file with one block for each letter, filled with that letter.
pub fn drawing(letters: [u8]) -> List<u8> {
  letters.flat_map(letter => List.filled(block_size, letter))
}

pub fn ten_blocks(letter: Str) -> List<u8> { drawing(letter.repeat(10)) }

// Only three names of this size fit in a leaf.
pub fn long_name(position: Int) -> Text { position.zero_pad(985) }

pub fn numbers(edit volume: TestVolume, name: Str) -> List<Int> {
  volume.versions(name).map(version => version.number)
}

// What the package's users can't see of a disk.
pub data Shape { journal_slots: Int, directory_blocks: Int, directory_height: Int }

pub fn shape_of<D: Device + Copy>(volume: Volume<D>) -> Shape {
  var disk = copy volume.device
  current = superblock.load(edit disk)
  Shape {
    journal_slots: current.journal.slot_count,
    directory_blocks: current.directory.each(edit disk, Entry.decode, (_, _) => {}).size,
    directory_height: current.directory.height,
  }
}
