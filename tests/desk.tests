// A volume for the tests that tell a story, which give their times in seconds.

import versionfs { Origin, Problem, Saved, Version, Volume }
import ./devices { DeadDisk, with_dead }
import ./helpers { TestVolume, new_volume, ten_blocks }

// A test that uses one runs twice, since every answer has to be the same if the disk is remounted
// before each call.
pub data Desk { volume: Volume<DeadDisk>, remounts: Bool }

pub fn Desk.new(block_count: u32 = 64) -> Desk { Desk.on(new_volume(block_count)) }

// Carries on from what another volume has stored.
pub fn Desk.on(volume: TestVolume) -> Desk {
  Desk { volume: with_dead(volume.device, []), remounts: each(false, true) }
}

// Returns a disk that four versions of a file fill exactly. Version 2 is the shortest-lived, and
// then version 3.
pub fn full_desk(name: Str) -> Desk {
  var desk = Desk(51)
  for (letter, seconds) in [("A", 0), ("B", 300), ("C", 310), ("D", 410)] {
    desk.save(name, ten_blocks(letter), seconds)
  }

  expect desk.open().free_blocks() == 0
  desk
}

pub fn Desk.open(edit self) -> edit Volume<DeadDisk> fails Problem {
  if @remounts { @remount() }
  @volume
}

pub fn Desk.remount(edit self) { @volume = @volume.device.mounted_again() }

// Makes blocks dead while the disk is unmounted.
pub fn Desk.kill(edit self, addresses: [u32]) {
  @volume = with_dead(@volume.device.disk, @volume.device.dead.keys() + addresses)
}

// Damages a block while the disk is unmounted, or undoes that.
pub fn Desk.damage(edit self, address: u32) {
  var disk = copy @volume.device.disk
  disk.damage(address)
  @volume = with_dead(disk, @volume.device.dead.keys())
}

pub fn Desk.save(edit self, name: Str, bytes: [u8], seconds: Int) -> ignorable Saved {
  @open().save(name, bytes, Moment.from_seconds(seconds))
}

// Saves each text at its time, and returns how many new blocks each took.
pub fn Desk.save_all(edit self, name: Str, saves: [(Str, Int)]) -> ignorable List<Int> {
  saves.map(((text, seconds)) => @save(name, text, seconds).new_blocks)
}

pub fn Desk.restore(
  edit self,
  name: Str,
  number: Int?,
  target: Str?,
  seconds: Int,
) -> ignorable Saved {
  @open().restore(name, Moment.from_seconds(seconds), number, target)
}

pub fn Desk.rename(edit self, name: Str, new_name: Str) -> ignorable List<Version> {
  @open().rename(name, new_name)
}

pub fn Desk.numbers(edit self, name: Str) -> List<Int> {
  @open().versions(name).map(version => version.number)
}

pub fn Desk.lifetimes(edit self, name: Str) -> List<Int?> {
  @open().versions(name).map(version => version.lifetime?.seconds())
}

pub fn Desk.origins(edit self, name: Str) -> List<Origin?> {
  @numbers(name).map(number => @open().origin(name, number))
}

pub fn origin(name: Str, number: Int) -> Origin? { Origin { name, number } }
