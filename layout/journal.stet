// The history is stored as a journal of events, in a chain of blocks. Each block points to the one
// before it, and all but the last are full. When the journal is mostly stale, it's replaced by one
// that has a single event for each version.

import ../disk/device { Device, block_size }
import ../history { Event, History, Superseded }
import ../problem { Problem }
import ./blocks { Pointer, nowhere, pointer_size }
import ./record { Record, record_size }
import ./space { Space }

// An event is a tag, and then a record and a lifetime, or else an id.
const put_tag: u8 = 1
const remove_tag: u8 = 2
const lifetime_offset = 1 + record_size
const event_size = lifetime_offset + 8
const events_per_block = (block_size - pointer_size) / event_size

pub data Journal { last: Pointer = nowhere, event_count: Size = 0 }

fn blocks_for(event_count: Size) -> Int { event_count.ceil_div(events_per_block) }

pub fn Journal.block_count(self) -> Int { blocks_for(@event_count) }

// The most blocks that the journal of this many versions needs at once. It may grow to twice its
// least size, and its replacement is written before it's freed.
pub fn allowance(version_count: Size) -> Int { 3 * blocks_for(version_count) }

// Returns the pointers to the journal's blocks, oldest first.
pub fn Journal.chain(self, edit device: any Device) -> List<Pointer> {
  var chain = List<Pointer>(), pointer = @last
  for _ in 0..@block_count() {
    chain.push(pointer)
    pointer = Pointer.load(blocks.read(edit device, pointer), 0)
  }

  chain.reversed()
}

pub fn Journal.replay(self, edit device: any Device) -> History {
  var history = History.new()
  for position, pointer in @chain(edit device) {
    block = blocks.read(edit device, pointer)
    for slot in 0..min(events_per_block, @event_count - position * events_per_block) {
      bytes = block[pointer_size..].chunk(slot, event_size)
      history.apply(decode(bytes) else fail Problem.damaged(pointer.address))
    }
  }

  history
}

// Applies events to this journal's history, and returns a journal of the result. The blocks that
// the new journal doesn't use are released.
pub fn Journal.record(
  self,
  edit device: any Device,
  edit space: Space,
  edit history: History,
  events: [Event],
) -> Journal {
  claim history.is_after(old history, events)

  if events.is_empty() { return self }
  for event in events { history.apply(event) }

  if @can_append(events.size, history.count()) { return @append(edit device, edit space, events) }

  for pointer in @chain(edit device) { space.release(pointer.address) }
  Journal {}.append(edit device, edit space, history.all().map(version => Event.put(version)))
}

// How many blocks `record` writes for this many events, if they leave this many versions.
pub fn Journal.blocks_to_record(self, event_count: Size, version_count: Size) -> Int {
  if event_count == 0 { return 0 }
  if not @can_append(event_count, version_count) { return blocks_for(version_count) }
  blocks_for(@event_count % events_per_block + event_count)
}

fn Journal.can_append(self, event_count: Size, version_count: Size) -> Bool {
  blocks_for(@event_count + event_count) <= 2 * blocks_for(version_count)
}

fn Journal.append(self, edit device: any Device, edit space: Space, events: [Event]) -> Journal {
  var last = @last, done = 0
  while done < events.size {
    first_slot = (@event_count + done) % events_per_block
    var block = blocks.blank()
    if first_slot == 0 {
      last.store(edit block, 0)
    } else {
      // The last block has room. It's copied, since a write in place could be torn.
      blocks.read_into(edit device, last, edit block)
      space.release(last.address)
    }

    count = min(events_per_block - first_slot, events.size - done)
    for i in 0..count {
      block[pointer_size..].chunk(first_slot + i, event_size).copy_from(encode(events[done + i]))
    }

    last = space.store(edit device, block)
    done += count
  }

  Journal { last, event_count: @event_count + events.size }
}

fn encode(event: Event) -> [u8; event_size] {
  claim decode(result) == event

  var bytes = [u8(0); event_size]
  match event {
    :put(version) => {
      bytes[0] = put_tag
      bytes[1..lifetime_offset].copy_from(version.record.bytes())
      bytes.store_le64(lifetime_offset, u64.wrap(version.lifetime.micros()))
    }
    :remove((file, number)) => {
      bytes[0] = remove_tag
      bytes.store_le32(1, file)
      bytes.store_le64(5, u64.wrap(number))
    }
  }

  bytes
}

fn decode(bytes: [u8]) -> Event? {
  require bytes.size == event_size

  if bytes[0] == remove_tag { return :remove((bytes.load_le32(1), try bytes.le_i64(5))) }
  if bytes[0] != put_tag { return none }
  :put(Superseded {
    record: try Record.decode(bytes[1..lifetime_offset]),
    lifetime: try Duration.checked_from_micros(try bytes.le_i64(lifetime_offset)),
  })
}
