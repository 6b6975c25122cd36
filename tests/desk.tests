// A volume for the cases in tickets, which give their times in seconds.

import versionfs { Origin, Problem, Saved, Version }
import ./helpers { TestVolume, new_volume, remounted }

// Every answer has to be the same if the disk is remounted before each call.
pub data Desk { volume: TestVolume, remounts: Bool }

pub fn Desk.new(block_count: u32 = 64) -> Desk {
  Desk { volume: new_volume(block_count), remounts: each(false, true) }
}

pub fn Desk.open(edit self) -> edit TestVolume fails Problem {
  if @remounts { @volume = remounted(@volume) }
  @volume
}

pub fn Desk.save(edit self, name: Str, bytes: [u8], seconds: Int) -> ignorable Saved {
  @open().save(name, bytes, Moment.from_seconds(seconds))
}

pub fn Desk.restore(
  edit self,
  name: Str,
  number: Int?,
  target: Str?,
  seconds: Int,
) -> ignorable Saved {
  @open().restore(name, Moment.from_seconds(seconds), number, target)
}

pub fn Desk.rename(edit self, name: Str, new_name: Str) -> ignorable List<Version> {
  @open().rename(name, new_name)
}

pub fn Desk.numbers(edit self, name: Str) -> List<Int> {
  @open().versions(name).map(version => version.number)
}

pub fn Desk.lifetimes(edit self, name: Str) -> List<Int?> {
  @open().versions(name).map(version => version.lifetime?.seconds())
}

pub fn Desk.origins(edit self, name: Str) -> List<Origin?> {
  @numbers(name).map(number => @open().origin(name, number))
}

pub fn origin(name: Str, number: Int) -> Origin? { Origin { name, number } }
