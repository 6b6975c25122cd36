// A volume as a plain list of versions, which shares none of the package's code. comparing.tests
// runs the two side by side. The model is told how large the directory is, since
// layout/directory.tests checks that.

import versionfs { Origin, Problem, Version }
import ./helpers { Shape, drawing }

// A file has a block for each letter, and may have some bytes trimmed from its last one.
pub type Trim = Int where 0 <= it < 4096
pub data File { letters: List<u8>, trim: Trim = 0 }

fn File.size(self) -> Int { max(4096 * @letters.size - @trim, 0) }

pub fn File.bytes(self) -> List<u8> {
  var bytes = drawing(@letters)
  bytes.truncate(@size())
  bytes
}

// Describes each block as a run of one letter, followed by zeros.
fn File.runs(self) -> List<(u8, Int)> {
  List.filled_by(@letters.size, i => {
    (@letters[i], if @letters[i] == 0 { 0 } else { min(@size() - 4096 * i, 4096) })
  })
}

// A data block has a span of 1, and an index block leads to 512 times as much as the level below.
pub data Place { span: Int, first: Int }

// Tells one file from another, whatever their names. Files are numbered as they're first saved.
pub type Identity = Int

// A block is known by its place in the file, and the version that wrote it.
pub data Block { identity: Identity, place: Place, written_by: Int }

pub data Kept {
  version: Version,
  identity: Identity,
  file: File,
  blocks: Map<Place, Block>,
  origin: Origin?,
}

pub data Model {
  block_count: Int,
  dead_count: Int = 0,  // The dead blocks that have been met since the mount.
  shape: Shape,
  kept: List<Kept> = [],
  save_counts: Map<Text, Int> = Map(),  // A renamed file brings its count with it.
  identity_count: Int = 0,
  identities: Map<Text, Identity> = Map(),    // The file that each name has, or deleted.
  renamed_from: Map<Text, Identity> = Map(),  // The file that left each name, until another comes.
  run_starts: Map<Text, Moment> = Map(),      // When each name's newest bytes were first saved.
}

pub type Call =
  | save(Text, File, Moment)
  | restore(Text, Int?, Text?, Moment)
  | rename(Text, Text)
  | set_pinned(Text, Int, Bool)
  | delete(Text)

pub type Outcome = done | saved(Int, Int, List<Version>) | renamed(List<Version>) | refused(Problem)

// The overhead is as README.md gives it.
pub fn Model.free_blocks(self) -> Int {
  in_files = Set.of(@kept.flat_map(each => each.blocks.values())).size
  older = @kept.filter(each => each.version.lifetime is not none)
  slots = older.size + older.count(each => each.origin is not none)
  in_directory = @shape.directory_blocks + @shape.directory_height
  @block_count - @dead_count - 2 - in_directory - 3 * slots.ceil_div(88) - in_files
}

// A block is shared if the predecessor has one in its place, which leads to the same data.
fn blocks_of(
  identity: Identity,
  number: Int,
  runs: [(u8, Int)],
  predecessor: Kept?,
) -> Map<Place, Block> {
  runs_before = predecessor?.file.runs() else []
  var blocks = Map<Place, Block>()
  for span in [1, 512, 512 * 512] {
    for first in 0..runs.size by span {
      place = Place { span, first }
      blocks[place] = Block { identity, place, written_by: number }
      if predecessor?.blocks.get(place) is some(earlier)
          and runs_before[first..].first_items(span) == runs[first..].first_items(span) {
        blocks[place] = earlier
      }
    }

    if runs.size <= span { break }
  }

  blocks
}

// The versions that are neither newest nor pinned, shortest-lived first. NOTES.md settles ties.
pub fn Model.eligible(self) -> List<Version> {
  older = @kept.filter(each => each.version.lifetime is not none and not each.version.is_pinned)
  ranked = older.sorted_by(each => {
    (each.version.lifetime else 0s, each.version.saved_at, each.identity, each.version.number)
  })

  ranked.map(each => each.version)
}

pub fn Model.newest_file(self, name: Str) -> File? {
  @kept.last_where(each => each.version.name == name)?.file
}

// Removes one victim after another until `headroom` blocks are free, and returns those that it
// took. Returns none if all of them aren't enough.
fn Model.thin(edit self, victims: [Version], headroom: Int) -> List<Version>? {
  var thinned = List<Version>()
  while @free_blocks() < headroom {
    victim = try victims.get(thinned.size)
    @kept.retain(each => each.version != victim)
    thinned.push(victim)
  }

  thinned
}

// `roomy` is the shape that the directory would have afterward, on a disk with room to spare.
pub fn Model.answer(edit self, call: Call, roomy: Shape) -> Outcome {
  match call {
    :save(name, file, now) => @save(name, file, now, roomy)
    :restore(name, number, target, now) => @restore(name, number, target else name, now, roomy)
    :rename(name, new_name) => @rename(name, new_name)
    :set_pinned(name, number, is_pinned) => @set_pinned(name, number, is_pinned)
    :delete(name) => @delete(name)
  }
}

// A restore is a save of its `source`'s file.
fn Model.save(
  edit self,
  name: Str,
  file: File,
  now: Moment,
  roomy: Shape,
  source: Kept? = none,
) -> Outcome {
  var next = copy self, predecessor: Kept? = none
  is_unchanged = @newest_file(name)?.bytes() == file.bytes()
  for edit each in next.kept {
    if each.version.name == name and each.version.lifetime is none {
      each.version.lifetime = if is_unchanged { 0s } else { max(now - @run_starts[name], 0s) }
      predecessor = each
    }
  }

  if not is_unchanged { next.run_starts[name] = now }
  next.save_counts.increment(name)
  number = next.save_counts[name]
  if not @identities.has(name) {
    next.identities[name] = @identity_count
    next.identity_count += 1
    _ = next.renamed_from.swap_remove(name)
  }

  identity = next.identities[name]
  var blocks = blocks_of(identity, number, file.runs(), predecessor)
  var origin = if is_unchanged { predecessor?.origin } else { none }
  if source is some(restored) {
    origin = Origin { name: restored.version.name, number: restored.version.number }
    if not is_unchanged { blocks = restored.blocks }
  }

  size = file.size()
  version = Version { name, number, size, saved_at: now, lifetime: none, is_pinned: false }
  next.kept.push(Kept { version, identity, file, blocks, origin })

  headroom = if predecessor is none { @shape.directory_height + 2 } else { 0 }
  if predecessor is not none { next.shape = roomy }
  victims = @eligible().filter(each => each != source?.version)
  thinned = next.thin(victims, headroom) else return :refused(:full)
  self = next
  :saved(
    number,
    blocks.count((_, block) => (block.identity, block.written_by) == (identity, number)),
    thinned,
  )
}

fn Model.restore(
  edit self,
  name: Str,
  number: Int?,
  target: Str,
  now: Moment,
  roomy: Shape,
) -> Outcome {
  own = @kept.filter(each => each.version.name == name)
  if own.is_empty() { return :refused(:no_such_file) }
  found = own.last_where(each => number is none or each.version.number == number)
  source = found else return :refused(:no_such_version)
  @save(target, source.file, now, roomy, source)
}

fn Model.rename(edit self, name: Str, new_name: Str) -> Outcome {
  oldest = @kept.first_where(each => each.version.name == name) else return :refused(:no_such_file)
  if @newest_file(new_name) is not none { return :refused(:name_in_use) }
  if oldest.version.number <= (@save_counts.get(new_name) else 0)
      and @renamed_from.get(new_name) != oldest.identity {
    return :refused(:numbers_used)
  }

  var next = copy self
  thinned = next.thin(@eligible(), 2 * @shape.directory_height + 1) else return :refused(:full)
  for edit each in next.kept {
    if each.version.name == name { each.version.name = new_name }
  }

  next.save_counts[new_name] = @save_counts[name]
  next.run_starts[new_name] = @run_starts[name]
  next.identities[new_name] = oldest.identity
  next.renamed_from[name] = oldest.identity
  _ = next.identities.swap_remove(name)
  _ = next.renamed_from.swap_remove(new_name)
  self = next
  :renamed(thinned)
}

fn Model.set_pinned(edit self, name: Str, number: Int, is_pinned: Bool) -> Outcome {
  if not @kept.any(each => each.version.name == name) { return :refused(:no_such_file) }
  at = @kept.find_where(each => each.version.name == name and each.version.number == number)
  @kept[at else return :refused(:no_such_version)].version.is_pinned = is_pinned
  :done
}

fn Model.delete(edit self, name: Str) -> Outcome {
  own = @kept.filter(each => each.version.name == name)
  if own.is_empty() { return :refused(:no_such_file) }
  if own.any(each => each.version.is_pinned) { return :refused(:pinned) }
  @kept.retain(each => each.version.name != name)
  :done
}
