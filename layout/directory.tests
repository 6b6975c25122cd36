import random
import ../disk/simulated { SimulatedDisk }

fn as_text(value: [u8]) -> Text? { value.utf8() }

// Puts each name in a tree and in a Map, checks that they agree, and returns the tree's height.
fn compare_with_map(names: [Text]) -> Height {
  var disk = SimulatedDisk.new(400), space = Space.new(400)
  var directory = Directory {}, model = Map<Text, Text>()
  for step, name in names {
    value = "{step}".pad_end(name.size % 256 + 250).first_bytes(255)
    most_writes = if model.has(name) { Int(directory.height) } else { 2 * directory.height + 1 }
    writes_before = disk.writes
    expect directory.find(edit disk, name, as_text) == model.get(name)

    (free_before, height_before) = (space.free_count, directory.height)
    growth = directory.growth(edit disk, name, value)
    directory = directory.put(edit disk, edit space, name, value)
    space.settle()
    expect growth
      == Growth { blocks: free_before - space.free_count, levels: directory.height - height_before }

    model[name] = value
    expect disk.writes - writes_before <= most_writes
  }

  for name, value in model {
    reads_before = disk.reads
    expect directory.find(edit disk, name, as_text) == value
    expect disk.reads - reads_before == directory.height
  }

  var listed = List<(Text, Text)>()
  nodes = directory.each(edit disk, as_text, (name, value) => listed.push((name, value)))
  expect listed == model.into_list().sorted()
  expect nodes.size + space.free_count == 398

  // Every node but the root leads to two or more of something, so the tree is in proportion.
  for pointer in nodes.filter(each => each != directory.root) {
    expect parse(blocks.read(edit disk, pointer), pointer).size >= 2
  }

  expect nodes.size <= listed.size and 2.pow(directory.height) <= 2 * max(listed.size, 1)
  directory.height
}

test "a directory agrees with a Map, for names of every length" (keys: List<u8>) {
  _ = compare_with_map(keys.map(key => "{key}".pad_end(Int(key) * 397 % max_name_size + 1)))
}

test "the longest names make a deep tree, in whatever order they come" {
  stride = each(1, 99, 37)
  names = List.filled_by(100, i => (i * stride % 100).zero_pad(max_name_size))
  expect compare_with_map(names + names) >= 4
}

test "the tree stays in proportion to its names, whatever their lengths and order" {
  var rng = random.new(u64(each(0..40)))
  least_size = each(3, 700, 1000)
  names = List.filled_by(150, i => "{i}".pad_end(least_size + rng.below(1025 - least_size)))
  for ordered in [names, names.sorted(), names.sorted().reversed()] {
    _ = compare_with_map(ordered)
  }
}

test "a malformed node is refused, even with the right checksum" {
  var disk = SimulatedDisk.new(3), space = Space.new(3), block = blocks.blank()
  block.store_le32(0, each(0, 0xffff, 0x0800_0001, 1))
  directory = Directory { root: space.store(edit disk, block), height: 2 }
  expect directory.find(edit disk, "a", as_text) fails :damaged(2)
}
