import ../disk/simulated { SimulatedDisk }
import ./content

// Each batch puts or removes a run of versions, which can span several blocks. With a
// `source`, two versions in three have an origin.
data Batch { is_put: Bool, first: u8, count: u8, source: u32? = none }
type Batches = List<Batch> where it.size <= 16

fn Batch.events(self) -> List<Event> {
  List.filled_by(@count, i => {
    number = @first + i + 1
    origin = if i % 3 == 0 { none } else { @source.map(file => (file, i)) }
    record = Record { file: 7, number, saved_at: Moment.epoch(), content: content.empty, origin }
    if @is_put { Event.put(Superseded { record, lifetime: 1s * i }) } else { :remove((7, number)) }
  })
}

// Records batches on a disk that has no more than the journal's allowance.
fn record_and_replay(batches: [Batch]) {
  var disk = SimulatedDisk.new(38), journal = Journal {}, history = History.new()
  for batch in batches {
    var expected = copy history
    for event in batch.events() { expected.apply(event) }

    var space = Space.new(38)
    for pointer in journal.chain(edit disk) { space.refer(pointer) }
    room = allowance(max(history.slots, expected.slots))
    while space.free_count + journal.block_count() > room { _ = space.allocate(0) }

    new_slots = batch.events().sum(event => event.slots())
    writes = disk.writes + journal.blocks_to_record(new_slots, expected.slots, space.free_count)
    journal = journal.record(edit disk, edit space, history, batch.events())
    history.apply_all(batch.events())
    expect disk.writes == writes
    space.settle()
    expect space.free_count + journal.block_count() == room
    expect journal.replay(edit disk).all() == expected.all()
  }
}

test "a journal replays to its history, within its allowance" (batches: Batches) {
  record_and_replay(batches)
}

test "a journal is rewritten when its blocks are exactly full, and when it empties" {
  count = u8(slots_per_block + each(-1, 0, 1))
  put = Batch { is_put: true, first: 0, count }
  record_and_replay([put, put, Batch { ..put, count: 1 }, put, put, Batch { ..put, is_put: false }])
}

test "a journal that has room to be rewritten keeps that room, and one that hasn't is appended to" {
  var disk = SimulatedDisk.new(12), space = Space.new(12), history = History.new()
  events = Batch { is_put: true, first: 0, count: 100 }.events()
  var journal = Journal {}.record(edit disk, edit space, history, events)
  history.apply_all(events)
  has_room = each(true, false)
  while space.free_count > if has_room { 2 } else { 1 } { _ = space.allocate(0) }

  for _ in 0..77 {
    journal = journal.record(edit disk, edit space, history, events[..1])
    space.settle()
  }

  expect (journal.slot_count, space.free_count) == if has_room { (100, 2) } else { (177, 0) }
  expect journal.replay(edit disk).all() == history.all()
}

test "an unknown event counts as damage" {
  var disk = SimulatedDisk.new(3), space = Space.new(3)
  journal = Journal { last: space.store(edit disk, blocks.blank()), slot_count: 1 }
  expect journal.replay(edit disk) fails :damaged(2)
}

test "an origin can be in the block after its version" {
  plain = Batch { is_put: true, first: 0, count: u8(slots_per_block - each(1, 2, 3)) }
  record_and_replay([plain, Batch { is_put: true, first: 100, count: 3, source: 9 }])
}

test "a journal that ends between a version and its origin counts as damaged" {
  var disk = SimulatedDisk.new(3), space = Space.new(3)
  events = Batch { is_put: true, first: 0, count: 2, source: 9 }.events()
  whole = Journal {}.append(edit disk, edit space, events)
  expect whole.slot_count == 3
  expect Journal { ..whole, slot_count: 2 }.replay(edit disk) fails :damaged(2)
}
