// A copy-on-write B+ tree from names to short values. Names are never removed from it.
//
// A node is a 16-bit count and then that many slots, in order of name. A slot is a 16-bit name
// size, an 8-bit value size, the name and the value. In a branch, the value points to a child, and
// the name is the least that belongs there.

import cursor
import ../disk/device { Device, block_size }
import ../problem { Problem }
import ./blocks { Pointer, nowhere, pointer_size }
import ./space { OutOfRoom, Space }

// With longer names, half of an overfull node might not fit in a block.
pub const max_name_size = 1024

// With two or more children for each branch, a taller tree wouldn't fit on any device. But earlier
// releases could leave a branch with one.
const max_height = 32

pub type Height = Int where 0 <= it <= max_height

// `height` is the number of blocks from the root to any leaf, and is 0 while there are no names.
pub data Directory { root: Pointer = nowhere, height: Height = 0 }

data Slot { name: [u8], value: [u8] } where name.size <= max_name_size and value.size <= 255

// A node as it was written, which is two nodes if it overflowed.
data Written { first: [u8; pointer_size], second: Sibling? }
data Sibling { least_name: List<u8>, link: [u8; pointer_size] }

// Returns a name's value as `decode` reads it. A value that it refuses counts as damage.
pub fn Directory.find<T: Owned>(
  self,
  edit device: any Device,
  name: Str,
  decode: fn([u8]) -> T?,
) -> T? {
  var pointer = @root
  for level in reverse 0..@height {
    block = blocks.read(edit device, pointer)
    slots = parse(block, pointer)
    slot = slots[position_for(slots, name)]
    if level > 0 {
      pointer = slot.child(pointer)
    } else if slot.name == name.bytes {
      return decode(slot.value) else fail Problem.damaged(pointer.address)
    }
  }

  none
}

// Visits every name in order, and returns the pointers to the tree's blocks.
pub fn Directory.each<T: Owned>(
  self,
  edit device: any Device,
  decode: fn([u8]) -> T?,
  visit: fn(Str, T) fails Problem,
) -> ignorable List<Pointer> {
  var nodes = List<Pointer>(), row: List<Pointer> = [@root]
  for level in reverse 0..@height {
    for pointer in row.take() {
      nodes.push(pointer)
      block = blocks.read(edit device, pointer)
      for slot in parse(block, pointer) {
        if level > 0 {
          row.push(slot.child(pointer))
        } else {
          name = slot.name.utf8() else fail Problem.damaged(pointer.address)
          visit(name, decode(slot.value) else fail Problem.damaged(pointer.address))
        }
      }
    }
  }

  nodes
}

// Returns the tree with a name's value set, and releases the blocks that it no longer uses.
// Replacing a value with one that's no longer writes `height` blocks. Any other change may also
// split each of those, and add a root.
pub fn Directory.put(
  self,
  edit device: any Device,
  edit space: Space,
  name: Str,
  value: [u8],
) -> Directory {
  require 1 <= name.size <= max_name_size, value.size <= 255

  claim space.has_only_added_since(old space)
  claim if fails Problem(problem) { not problem.is_refusal() }

  slot = Slot { name: name.bytes, value }
  if @height == 0 {
    return Directory { root: space.store(edit device, encode([slot])), height: 1 }
  }

  written = put_below(edit device, edit space, @root, @height, slot)
  second = written.second else return Directory { ..self, root: Pointer.load(written.first, 0) }
  halves = [Slot { name: [], value: written.first }, second.slot()]
  Directory { root: space.store(edit device, encode(halves)), height: @height + 1 }
}

fn put_below(
  edit device: any Device,
  edit space: Space,
  pointer: Pointer,
  height: Height,
  slot: Slot,
) -> Written fails Problem | OutOfRoom {
  claim space.has_only_added_since(old space)
  claim if fails Problem(problem) { not problem.is_refusal() }

  block = blocks.read(edit device, pointer)
  var slots = parse(block, pointer)
  space.release(pointer.address)

  if height <= 1 {
    return write_node(edit device, edit space, with_slot(slots, slot))
  }

  at = position_for(slots, slot.name)

  // allow(may-not-terminate): each call lowers `height`, which is at most 32.
  child = put_below(edit device, edit space, slots[at].child(pointer), height - 1, slot)
  slots[at].value = child.first
  if child.second is some(second) { slots.insert(at + 1, second.slot()) }
  write_node(edit device, edit space, slots)
}

pub data Growth { blocks: Int, levels: Int }

// Works out what `put` would add to the tree, without writing anything.
pub fn Directory.growth(self, edit device: any Device, name: Str, value: [u8]) -> Growth {
  if @height == 0 { return Growth { blocks: 1, levels: 1 } }

  var splits = 0
  slot = Slot { name: name.bytes, value }
  levels = Int(split_below(edit device, @root, @height, slot, edit splits) is not none)
  Growth { blocks: splits + levels, levels }
}

// Whether a value would split a node, while the tree has no room for the level that could follow.
pub fn Directory.is_too_tall_for(self, edit device: any Device, name: Str, value: [u8]) -> Bool {
  @height == max_height and @growth(edit device, name, value).blocks > 0
}

// Counts the nodes that `put_below` would split, and returns the sibling that this one would get.
fn split_below(
  edit device: any Device,
  pointer: Pointer,
  height: Height,
  slot: Slot,
  edit splits: Int,
) -> Sibling? fails Problem {
  claim if fails problem { not problem.is_refusal() }

  block = blocks.read(edit device, pointer)
  slots = parse(block, pointer)
  if height <= 1 { return sibling_of(with_slot(slots, slot), edit splits) }

  at = position_for(slots, slot.name)

  // allow(may-not-terminate): each call lowers `height`, which is at most 32.
  second = try split_below(edit device, slots[at].child(pointer), height - 1, slot, edit splits)
  sibling_of(slots[..=at] + [second.slot()] + slots[at + 1..], edit splits)
}

fn sibling_of(slots: [Slot], edit splits: Int) -> Sibling? {
  middle = try split_point(slots)
  splits += 1
  Sibling { least_name: slots[middle].name, link: [0; pointer_size] }
}

// Returns a leaf's slots with this one added, or in place of the one that has its name.
fn with_slot(take slots: List<Slot>, slot: Slot) -> List<Slot> {
  at = slots.partition_point(other => other.name < slot.name)
  if slots.get(at)?.name == slot.name { slots[at] = slot } else { slots.insert(at, slot) }
  slots
}

// Returns where a node's second half starts, or none if it all fits in one block.
fn split_point(slots: [Slot]) -> Int? {
  // Halves with one slot each would let the tree grow a level without holding any more names.
  claim if result is some(middle) { 2 <= middle <= slots.size - 2 }

  total = slots.sum(slot => slot.size())
  if 2 + total <= block_size { return none }

  var middle = 0, first_half = 0
  while first_half < total / 2 {
    first_half += slots[middle].size()
    middle += 1
  }

  min(middle, slots.size - 2)
}

fn write_node(edit device: any Device, edit space: Space, slots: [Slot]) -> Written {
  middle = split_point(slots)
    else return Written { first: write_linked(edit device, edit space, slots), second: none }

  first = write_linked(edit device, edit space, slots[..middle])
  link = write_linked(edit device, edit space, slots[middle..])
  Written { first, second: Sibling { least_name: slots[middle].name, link } }
}

// Writes a node, and returns the value that its parent's slot should have.
fn write_linked(edit device: any Device, edit space: Space, slots: [Slot]) -> [u8; pointer_size] {
  var link = [u8(0); pointer_size]
  space.store(edit device, encode(slots)).store(edit link, 0)
  link
}

// Returns the last slot whose name isn't after this one, or else the first slot.
fn position_for(slots: [Slot], name: [u8]) -> Int {
  slots[1..].partition_point(slot => slot.name <= name)
}

fn Sibling.slot(self) -> Slot { Slot { name: @least_name, value: @link } }

fn Slot.size(self) -> Int { 3 + @name.size + @value.size }

fn Slot.child(self, branch: Pointer) -> Pointer {
  if @value.size != pointer_size { fail Problem.damaged(branch.address) }
  Pointer.load(@value, 0)
}

fn encode(slots: [Slot]) -> List<u8> {
  var block = List<u8>()
  block.reserve(block_size)
  block.put_le16(u16(slots.size))
  for slot in slots {
    block.put_le16(u16(slot.name.size))
    block.push(u8(slot.value.size))
    block.extend(slot.name)
    block.extend(slot.value)
  }

  block.grow_to(block_size, 0)
  block
}

// Returns a node's slots, of which there's at least one.
fn parse(block: [u8], pointer: Pointer) -> List<Slot> {
  var input = cursor.new(block), slots = List<Slot>()
  {
    for _ in 0..input.le16() {
      name_size = input.le16()
      value_size = input.u8()
      if name_size > max_name_size { fail Problem.damaged(pointer.address) }
      slots.push(Slot { name: input.bytes(name_size), value: input.bytes(value_size) })
    }
  } catch cursor.Error(_) {
    fail Problem.damaged(pointer.address)
  }

  if slots.is_empty() { fail Problem.damaged(pointer.address) }
  slots
}
