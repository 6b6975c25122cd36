// A version's bytes are a tree of blocks. Level 0 holds the data, and an index block at each level
// above holds up to 512 pointers. Both are padded with zeros. Any subtree that's the same as the
// predecessor's, at the same offset, is shared with it.

import ../disk/device { Device, block_size }
import ../problem { Problem }
import ./blocks { Pointer, nowhere, pointer_size }
import ./space { OutOfRoom, Space }

const fanout = block_size / pointer_size

// No file is larger than a device, which has fewer than 2^32 blocks. Four levels cover that.
pub type FileSize = Int where 0 <= it <= block_size << 32
type Level = Int where 0 <= it <= 4

pub data Content { size: FileSize, root: Pointer }

pub const empty = Content { size: 0, root: nowhere }

data Subtree { pointer: Pointer, level: Level }

// How many bytes a full subtree holds.
fn span(level: Level) -> Size { block_size * fanout.pow(level) }

fn level_for(size: FileSize) -> Level {
  var level: Level = 0
  while span(level) < size { level += 1 }
  level
}

fn Content.tree(self) -> Subtree? {
  if @size == 0 { none } else { Subtree { pointer: @root, level: level_for(@size) } }
}

fn Subtree.child(self, index_block: [u8], slot: Size) -> Subtree {
  Subtree { pointer: Pointer.load(index_block, slot * pointer_size), level: @level - 1 }
}

// An index block that's been written off counts as having no children.
fn Subtree.children(self, edit device: any Device, space: Space) -> List<Subtree> {
  if @level == 0 or space.is_written_off(@pointer.address) { return [] }
  block = blocks.read(edit device, @pointer)
  var children = List<Subtree>()
  for slot in 0..fanout {
    child = @child(block, slot)
    if child.pointer == nowhere { break }
    children.push(child)
  }

  children
}

// Nothing under a damaged index block can be shared.
fn Subtree.children_to_share(self, edit device: any Device, space: Space) -> List<Subtree> {
  @children(edit device, space) catch :damaged(_) { [] }
}

// Returns the bytes in start..end, and reads only the blocks that lead to them.
pub fn Content.read(self, edit device: any Device, start: Size, end: Size) -> List<u8> {
  require start <= end <= @size

  if @size > Int(device.block_count()) * block_size { fail Problem.damaged(@root.address) }

  var out = List.filled(end - start, u8(0))
  if start < end and @tree() is some(tree) { tree.read_into(edit device, start, edit out) }
  out
}

fn Subtree.read_into(self, edit device: any Device, start: Size, edit out: [u8]) fails Problem {
  if @level == 0 and out.size == block_size {
    return blocks.read_into(edit device, @pointer, edit out)
  }

  block = blocks.read(edit device, @pointer)
  if @level == 0 { return out.copy_from(block[start..start + out.size]) }

  child_span = span(@level - 1)
  var done = 0
  while done < out.size {
    decreases out.size - done

    offset = (start + done) % child_span
    end = min(done + child_span - offset, out.size)

    // allow(may-not-terminate): each call is a level lower, and there are at most five levels.
    @child(block, (start + done) / child_span).read_into(edit device, offset, edit out[done..end])
    done = end
  }
}

// Fails unless all of the bytes can be read. It only holds a piece of them at a time.
pub fn Content.check_readable(self, edit device: any Device) {
  for start in 0..@size by span(1) { _ = @read(edit device, start, min(start + span(1), @size)) }
}

// Fails if one of its index blocks has been written off. The blocks under that may read well, but
// nothing stops them from being reused.
pub fn Content.check_counted(self, edit device: any Device, space: Space) {
  var pending = [self].filter_map(each => each.tree())
  while pending.pop() is some(tree) {
    if space.is_written_off(tree.pointer.address) { fail Problem.damaged(tree.pointer.address) }
    if tree.level > 1 { pending.append(tree.children(edit device, space)) }
  }
}

// Whether it has the same size and bytes as content that has passed both of those checks. As in a
// draft, what's damaged or written off counts as different.
pub fn Content.has_bytes_of(self, edit device: any Device, space: Space, sound: Content) -> Bool {
  claim if succeeds and result { @size == sound.size }
  claim if succeeds and self == sound { result }

  if @size != sound.size { return false }
  (some(own), some(other)) = (@tree(), sound.tree()) else return true
  own.has_bytes_of(edit device, space, other)
}

fn Subtree.has_bytes_of(self, edit device: any Device, space: Space, sound: Subtree) -> Bool
    fails Problem {
  claim if fails problem { not problem.is_refusal() }
  claim if succeeds and self == sound { result }

  if self == sound { return true }

  // The checksums can't settle it, as the same bytes can have one of each kind.
  if @level == 0 {
    block = blocks.read(edit device, @pointer) catch :damaged(_) { return false }
    return block == blocks.read(edit device, sound.pointer)
  }

  own = @children_to_share(edit device, space)
  others = sound.children(edit device, space)
  if own.size != others.size { return false }
  for slot, child in own {
    // allow(may-not-terminate): each call is a level lower, and there are at most five levels.
    if not child.has_bytes_of(edit device, space, others[slot]) { return false }
  }

  true
}

// Counts a version's use of its blocks. A damaged index block is written off, since failing here
// would let one spoiled version stop every later save.
pub fn Content.refer(self, edit device: any Device, edit space: Space) {
  claim space.keeps_blocks_of(old space)
  claim if succeeds and @size > 0 { space.counts_more_than(old space, @root) }

  @walk(
    edit device,
    edit space,
    (edit disk, edit counts, pointer) => {
      counts.reconcile(edit disk, pointer)
      counts.refer(pointer)
    },
    (edit counts, address) => counts.write_off(address),
  )
}

// Gives up a version's use of its blocks. It fails if an index block has been damaged since they
// were counted, as only counting afresh can then free the blocks under it.
pub fn Content.release(self, edit device: any Device, edit space: Space) {
  claim space.has_references_of(old space) and space.dead() == (old space).dead()
  claim if succeeds and @size > 0 {
    space.releases(@root.address) > (old space).releases(@root.address)
  }

  claim if fails problem { not problem.is_refusal() }

  @walk(
    edit device,
    edit space,
    (edit _, edit counts, pointer) => counts.release(pointer.address),
    (edit _, address) => fail Problem.damaged(address),
  )
}

// Visits the root, and the children of each block for which `visit` returns true.
fn Content.walk<D: Device>(
  self,
  edit device: D,
  edit space: Space,
  visit: fn(edit D, edit Space, Pointer) -> Bool fails Problem,
  on_damage: fn(edit Space, u32) fails Problem,
) {
  root = @tree() else return
  if not visit(edit device, edit space, root.pointer) { return }
  var pending: List<Subtree> = [root]
  while pending.pop() is some(tree) {
    children = tree.children(edit device, space) catch :damaged(address) {
      on_damage(edit space, address)
      continue
    }

    for child in children {
      if visit(edit device, edit space, child.pointer) { pending.push(child) }
    }
  }
}

// Writes off each index block that points to a block which no longer holds what it should. That's
// how to tell one whose blocks were reused while it was damaged. This reads all of the files' data.
pub fn write_off_stale_indexes(edit device: any Device, edit space: Space, contents: [Content]) {
  var pending = contents.filter_map(each => each.tree()), sound = Set<Pointer>()
  while pending.pop() is some(tree) {
    children = tree.children(edit device, space) catch :damaged(address) {
      space.write_off(address)
      continue
    }

    unchecked = children.filter(child => not sound.has(child.pointer))
    if unchecked.all(child => blocks.is_sound(edit device, child.pointer)) {
      sound.extend(unchecked.map(child => child.pointer))
      pending.append(unchecked)
    } else {
      space.write_off(tree.pointer.address)
    }
  }
}

// What a save would write. It's worked out first, so that exactly that much room can be made.
pub type Draft { size: FileSize, root: Node }

type Node = shared(Pointer) | fresh([u8], u32) | index(List<Node>)

pub fn Draft.new(
  edit device: any Device,
  space: Space,
  bytes: [u8],
  predecessor: Content,
) -> Draft {
  size = FileSize.of(bytes.size) else fail Problem.full
  if size == 0 { return Draft { size, root: :shared(nowhere) } }

  var scratch = blocks.blank()
  before = predecessor.tree()
  Draft { size, root: draft(edit device, space, edit scratch, bytes, level_for(size), before) }
}

// A draft of what's on the disk already.
pub fn Draft.sharing(content: Content) -> Draft {
  claim result.shared_content() == content and result.new_blocks() == 0

  Draft { size: content.size, root: :shared(content.root) }
}

// `before` is the predecessor's subtree at the same offset. It has a different level only if the
// file has grown or shrunk by one.
fn draft(
  edit device: any Device,
  space: Space,
  edit scratch: [u8],
  bytes: [u8],
  level: Level,
  before: Subtree?,
) -> Node fails Problem {
  from bytes

  claim if fails problem { not problem.is_refusal() }

  if before is some(taller) and taller.level > level {
    first = taller.children_to_share(edit device, space).first()

    // allow(may-not-terminate): each call lowers `level` or the level of `before`.
    return draft(edit device, space, edit scratch, bytes, level, first)
  }

  if level == 0 { return draft_data(edit device, edit scratch, bytes, before) }

  earlier: List<Subtree> = match before {
    some(same) if same.level == level => same.children_to_share(edit device, space)
    some(shorter) => [shorter]
    none => []
  }

  var children = List<Node>()
  for part in bytes.chunks(span(level - 1)) {
    counterpart = earlier.get(children.size)
    children.push(draft(edit device, space, edit scratch, part, level - 1, counterpart))
  }

  is_unchanged = children.size == earlier.size and children.all(child => child is :shared(_))
  if is_unchanged and before is some(same) and same.level == level { return :shared(same.pointer) }
  :index(children)
}

fn draft_data(edit device: any Device, edit scratch: [u8], bytes: [u8], before: Subtree?) -> Node {
  from bytes

  whole: [u8] = if bytes.size == block_size { bytes } else { padded(bytes) }
  checksum = blocks.checksum(whole)

  // Different bytes can have the same checksum, so that only says which blocks to compare.
  if before?.pointer is some(pointer)
      and (pointer.checksum == checksum or pointer.checksum == blocks.legacy_checksum(whole))
      and blocks.read_expecting(edit device, pointer.address, edit scratch, it => it == whole) {
    return :shared(pointer)
  }

  :fresh(bytes, checksum)
}

fn padded(bytes: [u8]) -> List<u8> {
  var block = blocks.blank()
  block[..bytes.size].copy_from(bytes)
  block
}

pub fn Draft.new_blocks(self) -> Int { @root.new_blocks() }

// Returns what `write` would, if that's all on the disk already.
pub fn Draft.shared_content(self) -> Content? {
  if @root is :shared(root) { Content { size: @size, root } } else { none }
}

fn Node.new_blocks(self) -> Int {
  match self {
    :shared(_) => 0
    :fresh(_, _) => 1
    :index(children) => 1 + children.sum(child => child.new_blocks())
  }
}

// The predecessor mustn't have been released since the draft was made.
pub fn Draft.write(self, edit device: any Device, edit space: Space) -> Content {
  require @new_blocks() <= space.free_count

  claim space.has_only_added_since(old space)
  claim if fails Problem(problem) { not problem.is_refusal() }
  claim if succeeds {
    result.size == @size and (@size == 0 or space.counts_more_than(old space, result.root))
  }

  claim if succeeds and @shared_content() is some(shared) { result == shared }

  if @size == 0 { return @shared_content() else empty }
  Content { size: @size, root: @root.write(edit device, edit space) }
}

fn Node.write(self, edit device: any Device, edit space: Space) -> Pointer
    fails Problem | OutOfRoom {
  // Each pointer that goes into an index block has been counted, whether it's new or shared.
  claim space.keeps_blocks_of(old space) and space.has_only_added_since(old space)
  claim if succeeds { space.counts_more_than(old space, result) }
  claim if succeeds and self is :shared(pointer) { result == pointer }
  claim if fails Problem(problem) { not problem.is_refusal() }

  match self {
    :shared(pointer) => {
      space.share(pointer)
      pointer
    }
    :fresh(bytes, checksum) => {
      space.store_with_checksum(
        edit device,
        if bytes.size == block_size { bytes } else { padded(bytes) },
        checksum,
      )
    }
    :index(children) => {
      var block = blocks.blank()
      for slot, child in children {
        child.write(edit device, edit space).store(edit block, slot * pointer_size)
      }

      space.store(edit device, block)
    }
  }
}
