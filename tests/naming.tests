// Names that are chosen to make the directory tall.

import versionfs { SimulatedDisk, Volume, block_size, max_name_size }
import ../layout/blocks { Pointer }
import ../layout/content
import ../layout/directory { Directory }
import ../layout/entry { Entry, Newest }
import ../layout/record { Record }
import ../layout/space { OutOfRoom, Space }
import ../layout/superblock
import ./helpers { TestVolume, drawing, new_volume, noon, remounted, shape_of }
import ./interrupting { Change, apply }

fn awkward_names() -> List<Text> {
  var names: List<Text> = [".".repeat(1010)]
  for r in 0..32 {
    for j in 0..=2 * r + 2 {
      names.push(("98".repeat(r) + "{99 - j}").pad_end(if j == 1 { 1010 } else { 1024 }, '.'))
    }
  }

  names
}

test "1,089 long names in an awkward order are all saved, in room that's in proportion to them" {
  var volume = new_volume(32_768)
  names = awkward_names()
  for name in names { expect volume.save(name, "", noon).number == 1 }

  volume = remounted(volume)
  expect names.size == 1089 and volume.names() == names.sorted()
  for name in names { expect volume.read(name).is_empty() }
  expect volume.free_blocks() >= 30_000
}

// Lays out a directory by hand, as earlier releases could leave it. A real one is too large to
// keep.
type Builder { disk: SimulatedDisk, space: Space, name_count: u32 = 0 }

fn longest_name(position: Int) -> Text { position.zero_pad(max_name_size) }

// A full node has three slots, of which the last leads to another full node. The rest have one.
fn Builder.node(edit self, height: Int, is_full: Bool) -> Pointer
    fails versionfs.Problem | OutOfRoom {
  count = if is_full { 3 } else { 1 }
  var block: List<u8> = [u8(count), 0]
  for position in 1..=count {
    id = @name_count
    var value = List.filled(8, u8(0))
    if height > 1 {
      @node(height - 1, position == 3).store(edit value, 0)
    } else {
      record = Record { file: id, number: 1, saved_at: noon, content: content.empty }
      value = Entry.live(Newest { name_id: id, record, run_started_at: noon }).bytes()
      @name_count += 1
    }

    block.extend(concat([[0, 4, u8(value.size)], longest_name(id), value]))
  }

  block.grow_to(block_size, 0)
  @space.store(edit @disk, block)
}

// It has 65 names. One more at the end would split every level, and add a thirty-third.
fn tallest_volume() -> TestVolume {
  var builder = Builder { disk: SimulatedDisk.new(1200), space: Space.new(1200) }
  tallest = Directory { root: builder.node(32, true), height: 32 }
  formatted = superblock.format(edit builder.disk)
  _ = formatted.commit(edit builder.disk, tallest, formatted.journal)
  Volume.mount(builder.disk)
}

test "a directory that's as tall as it can be refuses to grow, and thins nothing for that" {
  var volume = tallest_volume()
  for letter in "abcdefgh".bytes { volume.save(longest_name(0), drawing([letter; 30]), noon) }

  image = volume.device.image
  change = each(
    Change.save(longest_name(99), "x", noon),
    Change.restore(longest_name(1), 1, longest_name(99), noon),
    Change.rename(longest_name(each(1, 64)), longest_name(99)),
  )

  expect apply(edit volume, change) fails :full
  expect volume.device.image == image
}

test "a directory that's as tall as it can be still takes the changes that split nothing" {
  var volume = tallest_volume()
  for change in [
    Change.save(longest_name(64), "x", noon),
    :save(longest_name(64), "x", noon + 1m),
    :restore(longest_name(64), 2, "gear", noon),
    :rename(longest_name(64), "axle"),
    :pin("axle", 1),
    :delete(longest_name(63)),
  ] {
    apply(edit volume, change)
  }

  expect volume.read("gear") == drawing("x") and volume.read("axle", 2) == drawing("x")
  expect volume.names().size == 65 and shape_of(volume).directory_height == 32
}
