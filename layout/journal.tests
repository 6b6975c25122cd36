import ../disk/simulated { SimulatedDisk }
import ./content

// Each batch puts or removes a run of versions, which can span several blocks.
data Batch { is_put: Bool, first: u8, count: u8 }
type Batches = List<Batch> where it.size <= 16

fn Batch.events(self) -> List<Event> {
  List.filled_by(@count, i => {
    number = @first + i + 1
    record = Record { file: 7, number, saved_at: Moment.epoch(), content: content.empty }
    if @is_put { Event.put(Superseded { record, lifetime: 1s * i }) } else { :remove((7, number)) }
  })
}

// Records batches on a disk that has no more than the journal's allowance.
fn record_and_replay(batches: [Batch]) {
  var disk = SimulatedDisk.new(20), journal = Journal {}, history = History.new()
  for batch in batches {
    var expected = copy history
    for event in batch.events() { expected.apply(event) }

    var space = Space.new(20)
    for pointer in journal.chain(edit disk) { space.refer(pointer) }
    room = allowance(max(history.count(), expected.count()))
    while space.free_count + journal.block_count() > room { _ = space.allocate(0) }

    writes = disk.writes + journal.blocks_to_record(batch.count, expected.count())
    journal = journal.record(edit disk, edit space, edit history, batch.events())
    expect disk.writes == writes
    space.settle()
    expect space.free_count + journal.block_count() == room
    expect journal.replay(edit disk).all() == expected.all()
  }
}

test "a journal replays to its history, within its allowance" (batches: Batches) {
  record_and_replay(batches)
}

test "a journal is rewritten when its blocks are exactly full, and when it empties" {
  count = u8(slots_per_block + each(-1, 0, 1))
  put = Batch { is_put: true, first: 0, count }
  record_and_replay([put, put, Batch { ..put, count: 1 }, put, put, Batch { ..put, is_put: false }])
}

test "an unknown event counts as damage" {
  var disk = SimulatedDisk.new(3), space = Space.new(3)
  journal = Journal { last: space.store(edit disk, blocks.blank()), slot_count: 1 }
  expect journal.replay(edit disk) fails :damaged(2)
}
