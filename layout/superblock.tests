import ../disk/simulated { SimulatedDisk }

// These tests tell commits apart by their journal's count of slots.
fn commit_count(edit disk: SimulatedDisk, slot_count: Size) {
  _ = load(edit disk).commit(edit disk, Directory {}, Journal { slot_count })
}

fn formatted() -> SimulatedDisk {
  var disk = SimulatedDisk.new(2)
  _ = format(edit disk)
  disk
}

test "a commit survives damage to either copy" (directory: Directory, journal: Journal) {
  var disk = formatted()
  _ = load(edit disk).commit(edit disk, directory, journal)
  disk.damage(each(0, 1), 100)
  loaded = load(edit disk)
  expect (loaded.directory, loaded.journal) == (directory, journal)
}

test "a blank disk has no superblock" {
  var disk = SimulatedDisk.new(each(0, 1, 2))
  expect load(edit disk) fails :not_formatted
}

test "a second power cut can't undo what survived the first" {
  (first_steps, second_steps) = (each(0..5), each(0..5))
  for seed in 0..256 {
    var disk = formatted()
    disk.cut_power_after(first_steps, u64(seed / 16))
    expect commit_count(edit disk, 1) fails :device_failed(_)
    disk.restore_power()
    survivor = load(edit disk).journal.slot_count

    disk.cut_power_after(second_steps, u64(seed % 16))
    expect commit_count(edit disk, 2) fails :device_failed(_)
    disk.restore_power()
    expect [survivor, 2].has(load(edit disk).journal.slot_count)
  }
}

test "both copies are durable by the time a commit returns" {
  for seed in 0..16 {
    var disk = formatted()
    disk.cut_power_after(100, u64(seed))  // This starts it tracking unflushed writes.
    commit_count(edit disk, 1)
    disk.cut_power_after(0, u64(seed))
    expect disk.flush() fails _
    disk.restore_power()

    disk.damage(u32(seed % 2))
    expect load(edit disk).journal.slot_count == 1
  }
}

test "the later copy wins if the other missed a write" {
  var disk = formatted()
  stale = copy disk.image[..block_size]
  commit_count(edit disk, 1)
  disk.write_block(each(0, 1), stale)
  expect load(edit disk).journal.slot_count == 1
}

// tests/format.tests can't see the sequence, since its disk's copies agree.
test "the sequence stays where the first release put it" {
  expect Superblock { sequence: 0x0201 }.encode()[8..16] == [1, 2, 0, 0, 0, 0, 0, 0]
}
