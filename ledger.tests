// These disks have sound checksums, and could only come from a mistake in this package.

import ./disk/simulated { SimulatedDisk }

fn with_one_save() -> (Ledger, SimulatedDisk) {
  var disk = SimulatedDisk.new(16)
  _ = superblock.format(edit disk)
  var ledger = Ledger.load(edit disk)
  _ = ledger.save(edit disk, "gear", "24 teeth", Moment.epoch())
  (ledger, disk)
}

fn empty_record(file: u32, number: Int) -> Record {
  Record { file, number, saved_at: Moment.epoch(), content: content.empty }
}

test "a journal is refused if it would let thinning take the newest version" {
  var (ledger, disk) = with_one_save()
  record = each(empty_record(0, 1), empty_record(0, 2), empty_record(1, 1))
  events = [Event.put(Superseded { record, lifetime: 0s })]
  recorded = ledger.superblock.journal.record(edit disk, edit ledger.space, History.new(), events)
  _ = ledger.superblock.commit(edit disk, ledger.superblock.directory, recorded)
  expect Ledger.load(edit disk) fails :damaged(_)
}

test "a directory is refused if two names have one file, or one id" {
  var (ledger, disk) = with_one_save()
  (name_id, file): (u32, u32) = each((0, 0), (1, 0), (0, 1))
  newest = Newest { name_id, record: empty_record(file, 1), run_started_at: Moment.epoch() }
  value = Entry.live(newest).bytes()
  updated = ledger.superblock.directory.put(edit disk, edit ledger.space, "axle", value)
  _ = ledger.superblock.commit(edit disk, updated, ledger.superblock.journal)
  expect Ledger.load(edit disk) fails :damaged(_)
}

test "a save fails if the directory has lost its name's entry" {
  var (ledger, disk) = with_one_save()
  ledger.superblock = ledger.superblock.commit(edit disk, Directory {}, ledger.superblock.journal)
  expect ledger.save(edit disk, "gear", "25 teeth", Moment.epoch()) fails :damaged(_)
}
