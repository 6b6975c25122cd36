// Renaming a drawing, with its history.

import versionfs { Volume }
import ./desk { Desk, full_desk, origin }
import ./devices { damaged_after_loading }
import ./helpers { drawing, long_name, new_volume, noon, remounted, stored_volume }
import ./interrupting { contents }

test "a renamed file keeps its versions and its pin, and the next save follows on" {
  var desk = Desk()
  desk.save_all("draft", [("A", 0), ("B", 100), ("C", 130)])
  desk.open().pin("draft", 1)
  expect desk.open().free_blocks() == 54
  expect desk.rename("draft", "gear").is_empty()
  expect desk.open().free_blocks() == 54

  expect desk.open().names() == ["gear"]
  expect desk.open().read("draft", each(none, 1, 3)) fails :no_such_file
  for i, text in ["A", "B", "C"] { expect desk.open().read("gear", i + 1) == text.bytes }
  expect desk.open().versions("gear").map(version => version.is_pinned) == [true, false, false]
  expect desk.save("gear", "D", 200).number == 4
  expect desk.lifetimes("gear") == [100, 30, 70, none]
}

test "a rename doesn't end a run" {
  var desk = Desk()
  for seconds in [0, 60] { desk.save("draft", "A", seconds) }
  desk.rename("draft", "gear")
  saved = desk.save("gear", "A", 120)
  expect saved.number == 3 and saved.new_blocks == 0
  desk.save("gear", "B", 500)
  expect desk.lifetimes("gear") == [0, 0, 500, none]
}

test "an origin gives the name that its source had at the restore" {
  var desk = Desk()
  desk.save("draft", "A", 0)
  desk.save("draft", "B", 10)
  desk.restore("draft", 1, none, 20)
  desk.restore("draft", 2, "pinion", 30)
  desk.rename("draft", "gear")
  expect desk.origins("gear") == [none, none, origin("draft", 1)]
  expect desk.origins("pinion") == [origin("draft", 2)]
  expect desk.restore("gear", 2, none, 40).number == 4
  expect desk.open().origin("gear", 4) == origin("gear", 2)

  // That still holds when the old name has another drawing, and both move again.
  desk.restore("gear", 1, "draft", 50)
  desk.restore("draft", 4, none, 60)
  desk.rename("gear", "axle")
  desk.rename("draft", "cam")
  expect desk.origins("axle") == [none, none, origin("draft", 1), origin("gear", 2)]
  expect desk.origins("cam") == [origin("gear", 1), origin("draft", 4)]
}

test "a rename reports a missing file before a bad name, and refuses a name in use" {
  var desk = Desk()
  desk.save("gear", "A", 0)
  desk.save("axle", "B", 10)
  before = contents(edit desk.open())
  expect desk.rename("cam", "") fails :no_such_file
  expect desk.rename("gear", "x".repeat(each(0, 1025))) fails :bad_name
  expect desk.rename("gear", each("axle", "gear")) fails :name_in_use
  expect contents(edit desk.open()) == before

  desk.rename("gear", "x".repeat(1024))
  expect desk.open().read("x".repeat(1024)) == "A".bytes
}

test "a rename thins for its records, and reports that under the old name" {
  var desk = full_desk("draft")
  shortest_lived = desk.open().version("draft", 2)
  expect desk.rename("draft", "gear") == [shortest_lived]
  expect desk.numbers("gear") == [1, 3, 4]

  // From then on, it's thinned under the new one.
  next = desk.open().version("gear", 3)
  expect desk.save("draft", drawing("x".repeat(10)), 500).thinned == [next]
}

test "a rename that can't fit changes nothing" {
  var desk = full_desk("draft")
  for number in 1..=3 { desk.open().pin("draft", number) }
  expect desk.rename("draft", "") fails :bad_name
  expect desk.rename("draft", "draft") fails :name_in_use
  expect desk.rename("draft", "gear") fails :full
  expect desk.numbers("draft") == [1, 2, 3, 4] and desk.open().names() == ["draft"]
}

test "a renamed file's old name can have another drawing, whose numbers carry on" {
  var desk = Desk()
  for seconds in [0, 60] { desk.save("draft", "A", seconds) }
  desk.rename("draft", "gear")
  expect desk.save("draft", "A", 100).number == 3
  desk.save("draft", "X", 110)
  desk.save("gear", "B", 200)
  expect desk.numbers("draft") == [3, 4] and desk.lifetimes("draft") == [10, none]
  expect desk.open().read("draft", 1) fails :no_such_version

  desk.open().delete("draft")
  expect desk.lifetimes("gear") == [0, 200, none]
  expect desk.open().read("gear", 2) == "A".bytes
}

// Leaves "draft" with versions 3 and 4, and "gear" with no file but with this last number.
fn desk_with_used_name(last_number: Int) -> Desk {
  var desk = Desk()
  for seconds in 0..last_number { desk.save("gear", "X", seconds) }
  if each(true, false) { desk.open().delete("gear") } else { desk.rename("gear", "scrap") }

  for seconds in [10, 20] { desk.save("draft", "Y", seconds) }
  desk.open().delete("draft")
  desk.save("draft", "A", 30)
  desk.save("draft", "B", 40)
  desk
}

test "a file can take a used name whose numbers are all below its own" {
  var desk = desk_with_used_name(each(1, 2))
  desk.rename("draft", "gear")
  expect desk.numbers("gear") == [3, 4] and desk.open().read("gear", 3) == "A".bytes
  expect desk.save("gear", "C", 50).number == 5
}

test "a rename never reuses a name's numbers, or lowers them" {
  last_number = each(3, 4, 5)
  var desk = desk_with_used_name(last_number)
  before = contents(edit desk.open())
  expect desk.rename("draft", "gear") fails :numbers_used
  expect contents(edit desk.open()) == before
  expect desk.save("gear", "C", 50).number == last_number + 1
}

test "a rename to a name that has used its numbers thins nothing, and isn't called full" {
  var desk = full_desk("draft")
  desk.restore("draft", 4, "gear", 500)
  desk.open().delete("gear")
  desk.save("axle", drawing("x".repeat(7)), 510)
  desk.save("axle", drawing("y".repeat(2)), 520)
  expect desk.open().free_blocks() == 0
  if each(true, false) {
    for held in contents(edit desk.open()) {
      desk.open().pin(held.version.name, held.version.number)
    }
  }

  before = contents(edit desk.open())
  expect desk.rename("draft", "gear") fails :numbers_used
  expect contents(edit desk.open()) == before
}

test "a file can go back to a name of its own, however far it has gone" {
  var desk = Desk()
  desk.save_all("draft", [("A", 0), ("B", 10)])
  desk.rename("draft", "gaer")
  desk.rename("gaer", "gear")
  desk.save("gaer", "X", 20)
  if each(true, false) { desk.save("gear", "C", 30) }

  kept = desk.numbers("gear")
  desk.rename("gear", "draft")
  expect desk.numbers("draft") == kept and desk.open().read("draft", 1) == "A".bytes
  desk.rename("draft", "gear")
  expect desk.save("gear", "D", 40).number == kept.size + 1
}

test "a file can't go back to a name of its own once another drawing has had it" {
  var desk = Desk()
  desk.save("draft", "A", 0)
  desk.rename("draft", "gear")
  desk.save("draft", "X", 10)
  if each(true, false) { desk.open().delete("draft") } else { desk.rename("draft", "axle") }

  for seconds in 20..23 { desk.save("gear", "B", seconds) }
  expect desk.rename("gear", "draft") fails :numbers_used
}

test "a name that a mistaken rename has used can't be renamed to, but can be restored to" {
  var desk = Desk()
  desk.save_all("draft", [("A", 0), ("B", 60)])
  desk.save("pinion", "P", 120)
  desk.rename("pinion", "P-1042")
  desk.rename("P-1042", "pinion")
  expect desk.rename("draft", "P-1042") fails :numbers_used

  expect desk.restore("draft", none, "P-1042", 180).number == 2
  expect desk.open().read("P-1042", 2) == "B".bytes
  expect desk.open().origin("P-1042", 2) == origin("draft", 2)
}

test "a damaged file can be renamed, and reads again if the damage passes" {
  var desk = Desk()
  desk.save("draft", drawing("ABC"), 0)
  desk.damage(3)
  desk.rename("draft", "gear")
  expect desk.open().read("gear") fails :damaged(3)
  desk.damage(3)
  expect desk.open().read("gear") == drawing("ABC")
}

test "a rename that meets damage in either name's part of the directory writes nothing" {
  names = List.filled_by(6, long_name)
  var volume = new_volume(20)
  for name in names[..5] { volume.save(name, "", noon) }
  for i in 0..16 { volume.save(names[0], "take {i}", noon) }
  expect volume.free_blocks() == 0

  // The rename would thin. Its names are in different leaves, under one root.
  var refusals = 0
  for address in u32(2)..20 {
    var rotting = damaged_after_loading(volume.device, address)
    listed = rotting.names() catch :damaged(_) { [] }
    if not listed.is_empty() { continue }
    expect rotting.rename(names[0], names[5]) fails :damaged(_)
    expect rotting.device.disk.writes == volume.device.writes
    refusals += 1
  }

  expect refusals == 3
}

// The last release without renames saved "draft" 1,000 times, a second apart, on 2,000 blocks. Each
// version is its own number in digits.
const thousand_saves: [u8] = embed "golden/VERSNFS2-thousand-saves.disk.gz"

test "a long history from an earlier release is renamed, and its newest still takes four reads" {
  var volume = stored_volume(thousand_saves)
  expect volume.rename("draft", "gear").is_empty()
  expect volume.device.writes == 4  // One for each entry, and the superblock's copies.

  remounts = each(false, true)
  for number in 1..=1000 {
    if remounts { volume = Volume.mount(volume.unmount()) }
    expect volume.read("gear", number) == "{number}".bytes
  }

  var cold = remounted(volume)
  expect cold.read("gear") == "1000".bytes
  expect cold.device.reads - volume.device.reads == 4
}
