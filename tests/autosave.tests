// Saves that change nothing.

import ./helpers { TestVolume, drawing, legacy_volume, new_volume, numbers, remounted }

fn at(seconds: Int) -> Moment { Moment.from_seconds(seconds) }

fn lifetimes(edit volume: TestVolume) -> List<Int?> {
  volume.versions("gear").map(version => version.lifetime?.seconds())
}

// Saves each text at its time, and returns how many new blocks each took.
fn save_all(edit volume: TestVolume, saves: [(Str, Int)], remounts: Bool) -> ignorable List<Int> {
  saves.map(((text, seconds)) => {
    saved = volume.save("gear", text, at(seconds))
    if remounts { volume = remounted(volume) }
    saved.new_blocks
  })
}

test "a drawing that's autosaved for an hour outlives drafts that stood for two minutes" {
  var volume = new_volume(12)
  remounts = each(false, true)
  save_all(edit volume, [("draft", 0)], remounts)
  for i in 0..60 { save_all(edit volume, [("final", 300 + 60 * i)], remounts) }
  for i in 0..10 {
    save_all(edit volume, [("try {i + 1}", 3900 + 120 * i)], remounts)
  }

  expect numbers(edit volume, "gear") == [1, 61, 69, 70, 71]
  expect lifetimes(edit volume) == [300, 3600, 120, 120, none]
  expect volume.read("gear", 61) == "final".bytes
}

test "an unchanged save has its own number and time, and leaves a pin where it was" {
  var volume = new_volume(64)
  volume.save("gear", "A", at(0))
  volume.pin("gear", 1)
  costs = save_all(edit volume, [("A", 60), ("A", 120), ("B", 3600)], each(false, true))

  expect costs == [0, 0, 1] and numbers(edit volume, "gear") == [1, 2, 3, 4]
  expect lifetimes(edit volume) == [0, 0, 3600, none]
  expect volume.versions("gear").map(version => version.is_pinned) == [true, false, false, false]
  expect volume.version("gear", 3).saved_at == at(120)
}

test "only the newest version's size and bytes make a save unchanged" {
  var volume = new_volume(64)
  saves = [("A", 0), ("B", 100), ("A", 110), ("A\0", 130), ("", 170), ("", 200), ("C", 250)]
  save_all(edit volume, saves, each(false, true))
  expect lifetimes(edit volume) == [100, 10, 20, 40, 0, 80, none]
}

test "a delete ends a run" {
  var volume = new_volume(64)
  remounts = each(false, true)
  save_all(edit volume, [("A", 0), ("A", 60)], remounts)
  volume.delete("gear")
  save_all(edit volume, [("A", 100), ("B", 130)], remounts)
  expect numbers(edit volume, "gear") == [3, 4] and lifetimes(edit volume) == [30, none]
}

test "a run is timed from its first save, wherever the clock went in between" {
  var volume = new_volume(64)
  saves = [("A", 100), ("A", 500), ("B", 400), ("B", 450), ("C", 300)]
  save_all(edit volume, saves, each(false, true))
  expect lifetimes(edit volume) == [0, 300, 0, 0, none]
}

test "on an earlier release's disk, lifetimes stay, and the newest version starts a run" {
  var volume = legacy_volume()
  same = "A".repeat(3 * 4096)
  changed = "B{same[1..]}"
  expect save_all(edit volume, [(same, 120), (changed, 600)], each(false, true)) == [0, 2]
  expect lifetimes(edit volume) == [60, 0, 540, none]
  for number in 1..=3 { expect volume.read("gear", number) == same.bytes }
  expect volume.read("gear", 4) == changed.bytes
}

// What can happen while a drawing stands. An autosave's clock may say anything.
type Interlude = autosave(i32) | pin | unpin | remount
type Interludes = List<Interlude> where it.size <= 6
type BlockCount = Int where 0 <= it <= 3
data Stand { saved_at: i32, blocks: BlockCount, interludes: Interludes }
type Stands = List<Stand> where it.size <= 6

// Saves a different drawing for each stand, and returns the time that each is credited with.
fn credits(stands: [Stand]) -> List<Int?> {
  var volume = new_volume(64), last_numbers = List<Int>()
  for i, stand in stands {
    bytes = drawing("x".repeat(stand.blocks)) + [u8(i)]
    var number = volume.save("gear", bytes, at(stand.saved_at)).number
    for interlude in stand.interludes {
      match interlude {
        :autosave(seconds) => number = volume.save("gear", bytes, at(seconds)).number
        :pin => volume.pin("gear", number)
        :unpin => volume.unpin("gear", number)
        :remount => volume = remounted(volume)
      }
    }

    last_numbers.push(number)
  }

  last_numbers.map(number => volume.version("gear", number).lifetime?.seconds())
}

test "a drawing gets the credit that it would have had if it were left alone" (stands: Stands) {
  expect credits(stands) == credits(stands.map(stand => Stand { ..stand, interludes: [] }))
}
