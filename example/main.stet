// README.md shows this program, and what it prints.

import versionfs { SimulatedDisk, Volume }

fn main() {
  // A disk of 12 blocks only has room for five small versions.
  var volume = Volume.format(SimulatedDisk.new(12))

  // There's a draft every five minutes, but version 24 stands overnight.
  var now = Clock.now()
  for teeth in 1..=40 {
    volume.save("gear.dwg", "{teeth} teeth", now)
    now += if teeth == 24 { 16h } else { 5m }
  }

  volume = Volume.mount(volume.unmount())
  numbers = volume.versions("gear.dwg").map(version => version.number)
  Console.print("These versions survive: {numbers}")

  // Going back to the settled version gives it a new number.
  restored = volume.restore("gear.dwg", now, number: 24)
  Console.print("Version {restored.number} has {volume.read("gear.dwg").utf8_lossy()}.")
}
