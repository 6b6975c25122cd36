// The history is stored as a journal of events, in a chain of blocks. Each block points to the one
// before it, and all but the last are full. When the journal is mostly stale, it's replaced by one
// that has a single event for each version.

import ../disk/device { Device, block_size }
import ../history { Event, History, Superseded }
import ../problem { Problem }
import ./blocks { Pointer, nowhere, pointer_size }
import ./record { Record, decode_numbered_id, encode_numbered_id, numbered_id_size, record_size }
import ./space { Space }

// An event takes a slot. It's a tag, and then a record and a lifetime, or else an id. A version
// with an origin has that in a second slot, which may be in the next block.
const put_tag: u8 = 1
const remove_tag: u8 = 2
const put_with_origin_tag: u8 = 3
const lifetime_offset = 1 + record_size
const slot_size = lifetime_offset + 8
const slots_per_block = (block_size - pointer_size) / slot_size

pub data Journal { last: Pointer = nowhere, slot_count: Size = 0 }

pub fn blocks_for(slot_count: Size) -> Int { slot_count.ceil_div(slots_per_block) }

pub fn Journal.block_count(self) -> Int { blocks_for(@slot_count) }

// An append leaves these blocks as they are, and writes all that follow.
pub fn Journal.full_blocks(self) -> Int { @slot_count / slots_per_block }

// What it would be like after an append.
pub fn Journal.grown_by(self, new_slots: Size) -> Journal {
  Journal { ..self, slot_count: @slot_count + new_slots }
}

// Whether it's due to be replaced, if its versions take this many slots.
pub fn Journal.is_overgrown(self, live_slots: Size) -> Bool {
  @block_count() > 2 * blocks_for(live_slots)
}

// The most blocks that the journal needs at once, if its versions take this many slots. It may grow
// to twice its least size, and its replacement is written before it's freed.
pub fn allowance(live_slots: Size) -> Int { 3 * blocks_for(live_slots) }

// Returns the pointers to the journal's blocks, oldest first.
pub fn Journal.chain(self, edit device: any Device) -> List<Pointer> {
  var chain = List<Pointer>(), pointer = @last
  for _ in 0..@block_count() {
    chain.push(pointer)
    pointer = Pointer.load(blocks.read(edit device, pointer), 0)
  }

  chain.reversed()
}

pub fn Journal.replay(self, edit device: any Device) -> History {
  var history = History.new(), bytes = List<u8>()
  for position, pointer in @chain(edit device) {
    block = blocks.read(edit device, pointer)
    for slot in 0..min(slots_per_block, @slot_count - position * slots_per_block) {
      bytes.extend(block[pointer_size..].chunk(slot, slot_size))
      if bytes[0] == put_with_origin_tag and bytes.size == slot_size { continue }
      history.apply(decode(bytes) else fail Problem.damaged(pointer.address))
      bytes.clear()
    }
  }

  if not bytes.is_empty() { fail Problem.damaged(@last.address) }
  history
}

// Returns a journal of what this one's history would be after some events, which each name a
// different version. The blocks that the new journal doesn't use are released.
pub fn Journal.record(
  self,
  edit device: any Device,
  edit space: Space,
  history: History,
  events: [Event],
) -> Journal {
  claim space.has_only_added_since(old space)
  claim if fails Problem(problem) { not problem.is_refusal() }

  new_slots = events.sum(event => event.slots())
  if not @should_rewrite(new_slots, history.slots_after(events), space.free_count) {
    return @append(edit device, edit space, events)
  }

  var after = copy history
  after.apply_all(events)
  for pointer in @chain(edit device) { space.release(pointer.address) }
  Journal {}.append(edit device, edit space, after.all().map(version => Event.put(version)))
}

// How many blocks `record` writes for events that take `new_slots`, if the versions that they leave
// take `live_slots`.
pub fn Journal.blocks_to_record(self, new_slots: Size, live_slots: Size, free_count: Int) -> Int {
  if @should_rewrite(new_slots, live_slots, free_count) { return blocks_for(live_slots) }
  if new_slots == 0 { 0 } else { @grown_by(new_slots).block_count() - @full_blocks() }
}

// It's usually rewritten when it would be overgrown. On a disk that's short, that has to come
// sooner if an append would leave no room for it, and has to wait if there's none now.
pub fn Journal.should_rewrite(self, new_slots: Size, live_slots: Size, free_count: Int) -> Bool {
  grown = @grown_by(new_slots)
  to_spare = free_count - blocks_for(live_slots)
  to_spare >= 0
    and (grown.is_overgrown(live_slots) or grown.block_count() - @block_count() > to_spare)
}

fn Journal.append(self, edit device: any Device, edit space: Space, events: [Event]) -> Journal {
  var bytes = List<u8>()
  for event in events { bytes.extend(encode(event)[..event.slots() * slot_size]) }

  new_slots = bytes.size / slot_size
  var last = @last, done = 0
  while done < new_slots {
    first_slot = (@slot_count + done) % slots_per_block
    var block = blocks.blank()
    if first_slot == 0 {
      last.store(edit block, 0)
    } else {
      // The last block has room. It's copied, since a write in place could be torn.
      blocks.read_into(edit device, last, edit block)
      space.release(last.address)
    }

    count = min(slots_per_block - first_slot, new_slots - done)
    part = bytes[done * slot_size..(done + count) * slot_size]
    block[pointer_size + first_slot * slot_size..][..part.size].copy_from(part)

    last = space.store(edit device, block)
    done += count
  }

  Journal { last, slot_count: @slot_count + new_slots }
}

// Returns two slots, of which most events only need the first.
fn encode(event: Event) -> [u8; 2 * slot_size] {
  claim decode(result[..event.slots() * slot_size]) == event

  var bytes = [u8(0); 2 * slot_size]
  match event {
    :put(version) => {
      bytes[0] = put_tag
      bytes[1..lifetime_offset].copy_from(version.record.bytes())
      bytes.store_le64(lifetime_offset, u64.wrap(version.lifetime.micros()))
      if version.record.origin is some(origin) {
        bytes[0] = put_with_origin_tag
        bytes[slot_size..slot_size + numbered_id_size].copy_from(encode_numbered_id(origin))
      }
    }
    :remove(id) => {
      bytes[0] = remove_tag
      bytes[1..1 + numbered_id_size].copy_from(encode_numbered_id(id))
    }
  }

  bytes
}

// Reads an event from just the slots that it takes.
fn decode(bytes: [u8]) -> Event? {
  require bytes.size >= slot_size

  if bytes[0] == remove_tag { return :remove(try decode_numbered_id(bytes[1..])) }
  if bytes[0] != put_tag and bytes[0] != put_with_origin_tag { return none }
  :put(Superseded {
    record: try Record.decode(bytes[1..lifetime_offset], decode_numbered_id(bytes[slot_size..])),
    lifetime: try Duration.checked_from_micros(try bytes.le_i64(lifetime_offset)),
  })
}
