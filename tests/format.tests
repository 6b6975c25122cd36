// Guards the disk format. golden/VERSNFS1.disk.gz is what `write_sample` left on a disk in the
// format's first release. People have disks like those in golden/, so never write one again to make
// a test pass.

import versionfs { Origin, SimulatedDisk, Version, Volume, block_size }
import ./helpers { drawing, remounted, stored_volume }
import ./interrupting { Held, contents }

const first_sample: [u8] = embed "golden/VERSNFS1.disk.gz"

// The first VERSNFS2 release saved `drawing("ABA")` as "gear" on a `legacy_volume`, at 120 s and at
// 180 s. So it has both kinds of checksum, and a run that's still going.
const second_sample: [u8] = embed "golden/VERSNFS2.disk.gz"

// The first release with restores took VERSNFS2-two-saves.disk.gz, and restored "gear" 1 to
// "pinion" at 100 s. Then it restored that to "axle" 50 times, a second apart from 200 s on. So
// there's an entry with an origin, one that also has a run, and an origin that crosses a block of
// the journal.
const origins_sample: [u8] = embed "golden/VERSNFS2-origins.disk.gz"

// The first release with renames took that disk, and renamed "axle" to "shaft" and "gear" to
// "wheel". It restored "wheel" 2 to "gear" at 300 s, renamed "pinion" to "scrap", and deleted that.
// So there are live, deleted and renamed entries with trailers.
const renames_sample: [u8] = embed "golden/VERSNFS2-renames.disk.gz"

const start = Moment.from_ms(-1_234_567)  // This is before 1970, so it's stored as negative.

// These give the first sample's directory its second level.
const filler_names: List<Text> = ["v", "w", "x", "y", "z"].map(letter => letter.repeat(1000))

// The plan needs two levels of index. Each of its blocks starts with its own position.
fn plan(revision: u8) -> List<u8> {
  var bytes = List.filled(513 * block_size + 3, u8(0))
  for position in 0..=513 { bytes.store_le16(position * block_size, u16(position)) }
  bytes[bytes.size - 1] = revision
  bytes
}

// This has every part of the format: a directory of two levels, live and deleted entries, pins, a
// journal of two blocks with both kinds of event, and files with no, one and two levels of index.
fn write_sample() -> Volume<SimulatedDisk> {
  var volume = Volume.format(SimulatedDisk.new(560))
  for name in filler_names { volume.save(name, "", start) }
  for revision in 1..=2 {
    volume.save("plan", plan(u8(revision)), start + 1h * revision)
  }

  for number in 1..=90 {
    volume.save("gear", "{number / 30} teeth", start + 1s * (number * number))
  }

  for number in 1..=3 { volume.save("scrap", "take {number}", start) }
  volume.save("écrou", "M8".repeat(3000), start)
  volume.pin("gear", 2)
  volume.pin("plan", 2)
  volume.delete("scrap")
  volume
}

fn expect_version(
  edit volume: Volume<SimulatedDisk>,
  name: Str,
  number: Int,
  bytes: [u8],
  saved_at: Moment,
  lifetime: Duration? = none,
  is_pinned: Bool = false,
) {
  expected = Version { name, number, size: bytes.size, saved_at, lifetime, is_pinned }
  expect volume.version(name, number) == expected
  expect volume.read(name, number) == bytes
}

// The gear changes at every thirtieth save. The first release didn't know that the rest make runs.
fn gear_lifetime(number: Int, has_runs: Bool) -> Duration? {
  if number == 90 { return none }
  if not has_runs { return 1s * (2 * number + 1) }
  if number % 30 != 29 { return 0s }
  1s * ((number + 1).pow(2) - max(number - 29, 1).pow(2))
}

test "a disk from the first release reads as it was saved, and so does one from today" {
  has_runs = each(false, true)
  var volume = if not has_runs { stored_volume(first_sample) } else { remounted(write_sample()) }

  names: List<Text> = ["gear", "plan"] + filler_names + ["écrou"]
  expect volume.names() == names
  expect names.map(name => volume.versions(name).size) == [90, 2, 1, 1, 1, 1, 1, 1]
  expect volume.free_blocks() == 20

  for name in filler_names { expect_version(edit volume, name, 1, "", start) }
  expect_version(edit volume, "plan", 1, plan(1), start + 1h, 1h)
  expect_version(edit volume, "plan", 2, plan(2), start + 2h, is_pinned: true)
  expect_version(edit volume, "écrou", 1, "M8".repeat(3000), start)
  for number in 1..=90 {
    saved_at = start + 1s * (number * number)
    lifetime = gear_lifetime(number, has_runs)
    bytes = "{number / 30} teeth"
    expect_version(edit volume, "gear", number, bytes, saved_at, lifetime, number == 2)
  }
}

test "work carries on from where the first release's disk left off" {
  var volume = stored_volume(first_sample)
  expect volume.save("scrap", "", start).number == 4
  expect volume.save("plan", plan(2), start).new_blocks == 0

  // These versions share their data, so room only comes when the journal is a block shorter.
  saved = volume.save("gear", drawing("x".repeat(volume.free_blocks())), start)
  expect saved.number == 91
  expect saved.thinned.map(version => version.number) == [1, 3, 4, 5]
  volume = remounted(volume)
  expect volume.read("plan", 1) == plan(1)
}

test "either copy of the first release's superblock is enough, and remembers the disk's size" {
  var disk = stored_volume(first_sample).unmount()
  disk.damage(each(0, 1))
  shrunk = SimulatedDisk.from_image(disk.image[..559 * block_size]) else panic("whole blocks")
  expect Volume.mount(shrunk) fails :truncated

  var volume = Volume.mount(disk)
  expect volume.read("gear") == "3 teeth".bytes
}

test "a disk from the second format's first release reads as it was saved, and its run goes on" {
  var volume = stored_volume(second_sample)
  volume.save("gear", "", Moment.from_seconds(600))
  for i, (letters, seconds, lifetime) in [
    ("AAA", 0, 60s),
    ("AAA", 60, 60s),
    ("ABA", 120, 0s),
    ("ABA", 180, 480s),
  ] {
    saved_at = Moment.from_seconds(seconds)
    expect_version(edit volume, "gear", i + 1, drawing(letters), saved_at, lifetime)
  }
}

test "a disk from the first release with restores has its origins, and its run goes on" {
  var volume = stored_volume(origins_sample)
  volume.save("axle", "", Moment.from_seconds(600))
  expect_version(edit volume, "pinion", 1, "A", Moment.from_seconds(100))
  expect volume.origin("pinion") == Origin { name: "gear", number: 1 }
  for number in 1..=50 {
    lifetime = if number == 50 { 400s } else { 0s }
    expect_version(edit volume, "axle", number, "A", Moment.from_seconds(199 + number), lifetime)
    expect volume.origin("axle", number) == Origin { name: "pinion", number: 1 }
  }
}

test "every file on each earlier release's disk can be renamed" {
  var volume = stored_volume([first_sample, second_sample, origins_sample][each(0..3)])
  before = contents(edit volume)
  for name in volume.names() { expect volume.rename(name, "new {name}").is_empty() }

  volume = remounted(volume)
  expect contents(edit volume) == before.map(held => {
    Held { ..held, version: Version { ..held.version, name: "new {held.version.name}" } }
  })
}

test "a disk from the first release with renames has its files, origins and numbers" {
  var volume = stored_volume(renames_sample)
  expect volume.names() == ["gear", "shaft", "wheel"]
  expect_version(edit volume, "wheel", 1, "A", Moment.epoch(), 60s)
  expect_version(edit volume, "gear", 3, "B", Moment.from_seconds(300))
  expect volume.origin("gear") == Origin { name: "wheel", number: 2 }
  expect volume.origin("shaft", each(1, 50)) == Origin { name: "pinion", number: 1 }
  expect volume.save(each("pinion", "scrap"), "", start).number == 2

  expect volume.rename("wheel", "axle") fails :numbers_used
  volume.rename("shaft", "axle")
  volume.save("axle", "", Moment.from_seconds(600))
  expect_version(edit volume, "axle", 50, "A", Moment.from_seconds(249), 400s)
}
