// An engineer saves a drawing forty times each afternoon for a week, on a disk that's too small to
// keep them all. The versions that ended each afternoon survive, as does the one that was pinned.

import random
import versionfs { SimulatedDisk, Version, Volume, block_size }

const name = "gearbox.dwg"
const days = ["Monday", "Tuesday", "Wednesday", "Thursday", "Friday"]
const monday_afternoon = Moment.from_seconds(1_799_067_600)

fn main() {
  var volume = Volume.format(SimulatedDisk.new(96))
  var rng = random.new(7)
  var drawing = rng.bytes(16 * block_size)

  for day, day_name in days {
    var now = monday_afternoon + 24h * day, new_blocks = 0, thinned = 0
    for _ in 0..40 {
      drawing[rng.below(8 * block_size)] +%= 1
      saved = volume.save(name, drawing, now)
      if saved.number == 13 { volume.pin(name, 13) }  // This one went to the machine shop.

      new_blocks += saved.new_blocks
      thinned += saved.thinned.size
      now += 1m * rng.between(1, 9)
    }

    reads = reads_to_open_newest(volume.device)
    Console.print("{day_name}: 40 saves wrote {new_blocks} blocks and thinned {thinned} versions.")
    Console.print("  Finding the newest on a cold disk takes {reads} reads.")
  }

  Console.print("\nWhat survives:")
  for version in volume.versions(name) { Console.print("  {describe(version)}") }
}

fn reads_to_open_newest(disk: SimulatedDisk) -> Int {
  var cold = Volume.mount(copy disk)
  _ = cold.version(name)
  cold.device.reads - disk.reads
}

fn describe(version: Version) -> Text {
  standing: Text = match version.lifetime {
    none => "is the newest"
    some(long) if long >= 1h => "stood for {(long / 1h).with_noun("hour", "hours")}"
    some(short) => "stood for {(short / 1m).with_noun("minute", "minutes")}"
  }

  "version {version.number} {standing}{if version.is_pinned { ", and is pinned" } else { "" }}"
}
