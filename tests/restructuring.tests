// Interrupts the rare changes that replace many blocks at once: those that rewrite the journal, and
// those that split the directory. Each case checks that its change really does that.

import ./helpers { TestVolume, drawing, long_name, new_volume, noon, shape_of }
import ./interrupting { Change, apply, interrupt }

// Returns a full disk with two versions of "axle" and more of "gear", whose journal has been padded
// to this many events. The first two gears have a block each. A journal block holds 88 events.
fn with_journal(block_count: u32, gears: Int, event_count: Int) -> TestVolume {
  var volume = new_volume(block_count)

  // Its lifetime will be zero, so only this puts it last to thin.
  volume.save("axle", "", noon + 1h)
  for i in 0..gears {
    apply(edit volume, :save("gear", ["a", "b", ""][min(i, 2)], noon))
  }

  volume.save("axle", "", noon + 1h)
  for _ in gears..event_count { volume.unpin("gear", 1) }
  expect shape_of(volume).journal_slots == event_count and volume.free_blocks() == 0
  volume
}

test "a pin, a save or a delete can be interrupted while it rewrites the journal" {
  (change, versions_left) =
    each((Change.pin("gear", 2), 3), (Change.save("gear", "", noon), 4), (Change.delete("axle"), 2))

  expect interrupt(with_journal(9, 3, 176), change).journal_slots == versions_left
}

test "a save that thins can be interrupted while either of its commits rewrites the journal" {
  expect interrupt(with_journal(9, 3, each(175, 176)), :save("gear", "c", noon)).journal_slots == 3
}

test "a rewrite can be interrupted when the new journal has several blocks" {
  expect interrupt(with_journal(12, 90, 352), :pin("gear", 2)).journal_slots == 90
}

test "a save can be interrupted while it splits the root, a leaf, or both" {
  (name_count, added_blocks, added_levels) = each((3, 2, 1), (5, 1, 0), (11, 3, 1))
  var volume = new_volume(20)
  for position in 0..name_count { volume.save(long_name(position), "", noon) }

  // The rest of the disk is history, so the save also has to thin.
  for i in 0..16 { volume.save(long_name(0), "take {i}", noon) }

  expect volume.free_blocks() == 0

  before = shape_of(volume)
  after = interrupt(volume, :save(long_name(name_count), "x", noon))
  expect after.directory_blocks - before.directory_blocks == added_blocks
  expect after.directory_height - before.directory_height == added_levels
}

test "a save can be interrupted while a deleted name's return splits the directory" {
  var volume = new_volume(8)
  volume.save(long_name(0), "", noon)
  volume.delete(long_name(0))
  for position in 1..4 { volume.save(long_name(position), "", noon) }

  expect shape_of(volume).directory_height == 1
  expect interrupt(volume, :save(long_name(0), "x", noon)).directory_height == 2
}

test "an autosave can be interrupted while the start of its run splits the directory" {
  var volume = new_volume(10)
  for position in 0..4 { volume.save(position.zero_pad(983), "", noon) }

  expect shape_of(volume).directory_height == 1
  expect interrupt(volume, :save("0".repeat(983), "", noon + 1m)).directory_height == 2
}

test "a restore can be interrupted while it rewrites the journal, or its origin crosses a block" {
  (slots_before, slots_after) = each((86, 89), (174, 6))
  var volume = with_journal(9, 3, slots_before)
  volume.restore("gear", noon, 1)
  expect interrupt(volume, :restore("gear", 2, "gear", noon)).journal_slots == slots_after
}

test "a restore can be interrupted while its origin splits the directory" {
  var volume = new_volume(10)
  for position in 0..4 { volume.save(position.zero_pad(983), "", noon) }

  change = Change.restore(1.zero_pad(983), 1, 0.zero_pad(983), noon)
  expect shape_of(volume).directory_height == 1
  expect interrupt(volume, change).directory_height == 2
}

test "a rename can be interrupted while it splits the directory, with no block to spare" {
  (name_count, needed, added_blocks, added_levels) = each((3, 3, 2, 1), (5, 5, 1, 0), (11, 5, 3, 1))

  // The old entry shrinks, so the new name has to be longer to overfill a leaf that has both.
  change = Change.rename(long_name(0), long_name(name_count).pad_end(1024))
  volume = with_long_names(name_count, needed)
  before = shape_of(volume)
  after = interrupt(volume, change)
  expect after.directory_blocks - before.directory_blocks == added_blocks
  expect after.directory_height - before.directory_height == added_levels
}

test "a new name's headroom isn't enough for a rename that splits two levels" {
  var volume = with_long_names(11, 4)
  expect volume.rename(long_name(0), long_name(11)) fails :full
  expect volume.save(long_name(11), "", noon).number == 1
}

// Returns a disk with just this many blocks free. It has no journal, since the blocks that are held
// back for one could hide a shortfall.
fn with_long_names(name_count: Int, free_blocks: Int) -> TestVolume {
  var roomy = new_volume(32)
  for position in 0..name_count { roomy.save(long_name(position), "", noon) }

  var volume = new_volume(32)
  volume.save(long_name(0), drawing("x".repeat(roomy.free_blocks() - free_blocks - 1)), noon)
  for position in 1..name_count { volume.save(long_name(position), "", noon) }
  expect volume.free_blocks() == free_blocks
  volume
}
