// Compares a volume with a plain list of versions, which shares none of the package's code. It's
// told how large the directory is, since layout/directory.tests checks that.

import random
import versionfs { Origin, Problem, Saved, SimulatedDisk, Version, Volume }
import ./devices { DeadDisk, with_dead }
import ./helpers { Shape, TestVolume, drawing, new_volume, noon, shape_of }

// A file has a block for each letter, and may lack the end of its last one.
type Shortfall = Int where 0 <= it < 4096
data File { letters: List<u8>, shortfall: Shortfall = 0 }

fn File.size(self) -> Int { max(4096 * @letters.size - @shortfall, 0) }

fn File.bytes(self) -> List<u8> {
  var bytes = drawing(@letters)
  bytes.truncate(@size())
  bytes
}

// Describes each block as a run of one letter, followed by zeros.
fn File.runs(self) -> List<(u8, Int)> {
  List.filled_by(@letters.size, i => {
    (@letters[i], if @letters[i] == 0 { 0 } else { min(@size() - 4096 * i, 4096) })
  })
}

// A data block has a span of 1, and an index block leads to 512 times as much as the level below.
data Place { span: Int, first: Int }

// A block is known by its place in the file, and the version that wrote it.
data Block { file: Int, place: Place, written_by: Int }
data Kept { version: Version, drawing: Int, file: File, blocks: Map<Place, Block>, origin: Origin? }

type Model {
  block_count: Int,
  dead_count: Int = 0,  // The dead blocks that have been met since the mount.
  shape: Shape,
  kept: List<Kept> = [],
  save_counts: Map<Text, Int> = Map(),  // A renamed file brings its count with it.
  drawing_count: Int = 0,
  drawings: Map<Text, Int> = Map(),  // What each name has, or deleted. They're numbered in order.
  renamed_from: Map<Text, Int> = Map(),  // The drawing that left each name, until another comes.
  run_starts: Map<Text, Moment> = Map(),  // When each name's newest bytes were first saved.
}

type Outcome = done | saved(Int, Int, List<Version>) | renamed(List<Version>) | refused(Problem)

// The overhead is as README.md gives it.
fn Model.free_blocks(self) -> Int {
  in_files = Set.of(@kept.flat_map(each => each.blocks.values())).size
  older = @kept.filter(each => each.version.lifetime is not none)
  slots = older.size + older.count(each => each.origin is not none)
  in_directory = @shape.directory_blocks + @shape.directory_height
  @block_count - @dead_count - 2 - in_directory - 3 * slots.ceil_div(88) - in_files
}

// A block is shared if the predecessor has one in its place, which leads to the same data.
fn blocks_of(file: Int, number: Int, runs: [(u8, Int)], predecessor: Kept?) -> Map<Place, Block> {
  runs_before = predecessor?.file.runs() else []
  var blocks = Map<Place, Block>()
  for span in [1, 512, 512 * 512] {
    for first in 0..runs.size by span {
      place = Place { span, first }
      blocks[place] = Block { file, place, written_by: number }
      if predecessor?.blocks.get(place) is some(earlier)
          and runs_before[first..].first_items(span) == runs[first..].first_items(span) {
        blocks[place] = earlier
      }
    }

    if runs.size <= span { break }
  }

  blocks
}

// The versions that are neither newest nor pinned, shortest-lived first. NOTES.md settles ties.
fn Model.eligible(self) -> List<Version> {
  older = @kept.filter(each => each.version.lifetime is not none and not each.version.is_pinned)
  ranked = older.sorted_by(each => {
    (each.version.lifetime else 0s, each.version.saved_at, each.drawing, each.version.number)
  })

  ranked.map(each => each.version)
}

fn Model.newest_file(self, name: Str) -> File? {
  @kept.last_where(each => each.version.name == name)?.file
}

// `roomy` is the shape that the directory would have afterward, on a disk with room to spare. A
// restore is a save of its `source`'s file.
fn Model.save(
  edit self,
  name: Str,
  file: File,
  now: Moment,
  roomy: Shape,
  source: Kept? = none,
) -> Outcome {
  var next = copy self, predecessor: Kept? = none
  is_unchanged = @newest_file(name)?.bytes() == file.bytes()
  for edit each in next.kept {
    if each.version.name == name and each.version.lifetime is none {
      each.version.lifetime = if is_unchanged { 0s } else { max(now - @run_starts[name], 0s) }
      predecessor = each
    }
  }

  if not is_unchanged { next.run_starts[name] = now }
  next.save_counts.increment(name)
  number = next.save_counts[name]
  if not @drawings.has(name) {
    next.drawings[name] = @drawing_count
    next.drawing_count += 1
    _ = next.renamed_from.swap_remove(name)
  }

  id = next.drawings[name]
  var blocks = blocks_of(id, number, file.runs(), predecessor)
  var origin = if is_unchanged { predecessor?.origin } else { none }
  if source is some(restored) {
    origin = Origin { name: restored.version.name, number: restored.version.number }
    if not is_unchanged { blocks = restored.blocks }
  }

  size = file.size()
  version = Version { name, number, size, saved_at: now, lifetime: none, is_pinned: false }
  next.kept.push(Kept { version, drawing: id, file, blocks, origin })

  headroom = if predecessor is none { @shape.directory_height + 2 } else { 0 }
  if predecessor is not none { next.shape = roomy }
  var thinned = List<Version>()
  for victim in @eligible().filter(each => each != source?.version) {
    if next.free_blocks() >= headroom { break }
    next.kept.retain(each => each.version != victim)
    thinned.push(victim)
  }

  if next.free_blocks() < headroom { return :refused(:full) }
  self = next
  :saved(
    number,
    blocks.count((_, block) => (block.file, block.written_by) == (id, number)),
    thinned,
  )
}

fn Model.restore(
  edit self,
  name: Str,
  number: Int?,
  target: Str,
  now: Moment,
  roomy: Shape,
) -> Outcome {
  own = @kept.filter(each => each.version.name == name)
  if own.is_empty() { return :refused(:no_such_file) }
  found = own.last_where(each => number is none or each.version.number == number)
  source = found else return :refused(:no_such_version)
  @save(target, source.file, now, roomy, source)
}

fn Model.rename(edit self, name: Str, new_name: Str) -> Outcome {
  oldest = @kept.first_where(each => each.version.name == name) else return :refused(:no_such_file)
  if @newest_file(new_name) is not none { return :refused(:name_in_use) }
  if oldest.version.number <= (@save_counts.get(new_name) else 0)
      and @renamed_from.get(new_name) != oldest.drawing {
    return :refused(:numbers_used)
  }

  headroom = 2 * @shape.directory_height + 1
  var next = copy self, thinned = List<Version>()
  for victim in @eligible() {
    if next.free_blocks() >= headroom { break }
    next.kept.retain(each => each.version != victim)
    thinned.push(victim)
  }

  if next.free_blocks() < headroom { return :refused(:full) }
  for edit each in next.kept {
    if each.version.name == name { each.version.name = new_name }
  }

  next.save_counts[new_name] = @save_counts[name]
  next.run_starts[new_name] = @run_starts[name]
  next.drawings[new_name] = oldest.drawing
  next.renamed_from[name] = oldest.drawing
  _ = next.drawings.swap_remove(name)
  _ = next.renamed_from.swap_remove(new_name)
  self = next
  :renamed(thinned)
}

fn Model.set_pinned(edit self, name: Str, number: Int, is_pinned: Bool) -> Outcome {
  if not @kept.any(each => each.version.name == name) { return :refused(:no_such_file) }
  at = @kept.find_where(each => each.version.name == name and each.version.number == number)
  @kept[at else return :refused(:no_such_version)].version.is_pinned = is_pinned
  :done
}

fn Model.delete(edit self, name: Str) -> Outcome {
  own = @kept.filter(each => each.version.name == name)
  if own.is_empty() { return :refused(:no_such_file) }
  if own.any(each => each.version.is_pinned) { return :refused(:pinned) }
  @kept.retain(each => each.version.name != name)
  :done
}

type Minutes = Int where -1 <= it <= 6
type SavesAgo = Int where 0 <= it <= 4

type Step =
  | save(Text, File, Minutes)
  | autosave(Text, Minutes)  // Saves the newest version's bytes again.
  | restore(Text, SavesAgo?, Text?, Minutes)
  | rename(Text, Text)
  | set_pinned(Text, SavesAgo, Bool)
  | delete(Text)
  | remount

type Pair {
  volume: Volume<DeadDisk>,
  model: Model,
  now: Moment = noon,
  meanings: Map<(Text, Int), Int> = Map(),  // The drawing that each name and number has stood for.
  highest: Map<Text, Int> = Map(),
}

fn Pair.take_step(edit self, step: Step) {
  match step {
    :save(name, file, minutes) => {
      @now += 1m * minutes
      is_unchanged = @model.newest_file(name)?.bytes() == file.bytes()
      roomy = if is_unchanged {
        @shape_with_room((edit volume) => volume.save(name, file.bytes(), @now))
      } else {
        @model.shape
      }

      actual = outcome_of(@volume.save(name, file.bytes(), @now)) catch problem {
        :refused(problem)
      }

      expect @reconciled(actual) == @model.save(name, file, @now, roomy)
    }
    :restore(name, saves_ago, target, minutes) => {
      @now += 1m * minutes
      number = saves_ago.map(ago => (@model.save_counts.get(name) else 0) - ago)
      roomy = @shape_with_room((edit volume) => volume.restore(name, @now, number, target))
      actual = outcome_of(@volume.restore(name, @now, number, target)) catch problem {
        :refused(problem)
      }

      source = (Text(name), number else 0)
      expect @reconciled(actual, source)
        == @model.restore(name, number, target else name, @now, roomy)
    }
    :autosave(name, minutes) => {
      if @model.newest_file(name) is some(file) { @take_step(:save(name, file, minutes)) }
    }
    :rename(name, new_name) => {
      actual = Outcome.renamed(@volume.rename(name, new_name)) catch problem { :refused(problem) }
      expect @reconciled(actual) == @model.rename(name, new_name)
    }
    :set_pinned(name, saves_ago, is_pinned) => {
      number = (@model.save_counts.get(name) else 0) - saves_ago
      actual = {
        if is_pinned { @volume.pin(name, number) } else { @volume.unpin(name, number) }
        Outcome.done
      } catch problem {
        :refused(problem)
      }

      expect @is_excused(actual) or actual == @model.set_pinned(name, number, is_pinned)
    }
    :delete(name) => {
      actual = {
        @volume.delete(name)
        Outcome.done
      } catch problem {
        :refused(problem)
      }

      expect @is_excused(actual) or actual == @model.delete(name)
    }
    :remount => @volume = @volume.device.mounted_again()
  }

  @model.dead_count = @volume.device.met.size
  @model.shape = shape_of(@volume)
}

// A change has to end as if it had known all along of the dead blocks that it met. But one that
// can't be done may have thinned, and then fails as damaged and not as full.
fn Pair.reconciled(edit self, actual: Outcome, spared: (Text, Int)? = none) -> Outcome {
  @model.dead_count = @volume.device.met.size
  :refused(:damaged(address)) = actual else return actual

  listed = @volume.names().flat_map(name => @volume.versions(name))
  eligible = @model.eligible().filter(version => (version.name, version.number) != spared)
  thinned = eligible.first_items(@model.kept.size - listed.size)
  expect @volume.device.met.has(address) and not thinned.is_empty()
  @model.kept.retain(each => not thinned.has(each.version))
  :refused(:full)
}

// A pin, an unpin or a delete may be refused on a disk that dead blocks have left short.
fn Pair.is_excused(edit self, actual: Outcome) -> Bool {
  @model.dead_count = @volume.device.met.size
  actual == :refused(:full) and @model.free_blocks() < 0
}

fn outcome_of(saved: Saved) -> Outcome { :saved(saved.number, saved.new_blocks, saved.thinned) }

// Tries a change on a larger copy of the disk, to see whether it splits the directory.
fn Pair.shape_with_room(self, change: fn(edit TestVolume) -> Saved fails Problem) -> Shape {
  larger = SimulatedDisk.from_image(@volume.device.disk.image + drawing([0; 16]))
  var volume = Volume.mount(larger else panic("whole blocks"))
  _ = change(edit volume) catch :no_such_file | :no_such_version {}
  shape_of(volume)
}

fn Pair.check(edit self) {
  listed = @volume.names().flat_map(name => @volume.versions(name))
  expect listed == @model.kept.map(each => each.version).sorted_by(version => version.name)
  expect -@model.dead_count <= @volume.free_blocks() == @model.free_blocks()
  for each in @model.kept {
    (name, number, bytes) = (each.version.name, each.version.number, each.file.bytes())
    expect @volume.read(name, number) == bytes
    expect @volume.origin(name, number) == each.origin

    offset = bytes.size * (number % 4) / 3
    expect @volume.read_range(name, number, offset, 5000)
      == bytes[min(offset, bytes.size)..].first_items(5000)
  }
}

// Whatever the rule for renames says, a name's numbers mustn't fall, or stand for a second drawing.
fn Pair.check_numbers(edit self) {
  for each in @model.kept {
    (name, number) = (each.version.name, each.version.number)
    if not @meanings.has((name, number)) { expect number > (@highest.get(name) else 0) }
    expect @meanings.get_or_insert((name, number), each.drawing) == each.drawing
    @highest[name] = max(@highest.get(name) else 0, number)
    if each.version.lifetime is none { expect number == @highest[name] }
  }
}

// Returns the model as it was after the last step.
fn compare(block_count: u32, steps: [Step], dead: [u32] = []) -> Model {
  volume = with_dead(new_volume(block_count).unmount(), dead)
  var pair = Pair { model: Model { block_count, shape: shape_of(volume) }, volume }
  for step in steps {
    pair.take_step(step)
    pair.check()
    pair.check_numbers()
  }

  // If any block's count of references is still off, emptying the disk leaks it or panics.
  last = copy pair.model
  for each in last.kept {
    pair.volume.unpin(each.version.name, each.version.number) catch :full {
      expect pair.is_excused(:refused(:full))
      continue
    }

    _ = pair.model.set_pinned(each.version.name, each.version.number, false)
  }

  for name, _ in last.save_counts { pair.take_step(:delete(name)) }
  pair.check()
  last
}

// With so few names and letters, generated steps often meet.
type Name = axle | cam | gear
type Letter = u8 where it <= 2
type Letters = List<Letter> where it.size <= 5
type SmallDisk = u32 where 2 <= it <= 32

type SmallStep =
  | save(Name, Letters, Shortfall, Minutes)
  | autosave(Name, Minutes)
  | restore(Name, SavesAgo?, Name?, Minutes)
  | rename(Name, Name)
  | set_pinned(Name, SavesAgo, Bool)
  | delete(Name)
  | remount

fn SmallStep.step(self) -> Step {
  match self {
    :save(file, letters, shortfall, minutes) => {
      :save(file.name, File { letters: letters.map(letter => u8(letter)), shortfall }, minutes)
    }
    :autosave(file, minutes) => :autosave(file.name, minutes)
    :restore(file, saves_ago, target, minutes) => {
      :restore(file.name, saves_ago, target.map(each => Text(each.name)), minutes)
    }
    :rename(file, new_name) => :rename(file.name, new_name.name)
    :set_pinned(file, saves_ago, is_pinned) => :set_pinned(file.name, saves_ago, is_pinned)
    :delete(file) => :delete(file.name)
    :remount => :remount
  }
}

test "a volume agrees with a plain list of versions" (
  block_count: SmallDisk,
  steps: List<SmallStep>,
) {
  model = compare(block_count, steps.map(each => each.step()))
  expect model.shape.directory_blocks == min(model.save_counts.size, 1)
}

// Of every 50 steps, about `deletes` are deletes, and most of the rest are saves. Autosaves come
// on top of those.
fn random_steps(
  seed: Size,
  count: Size,
  names: [Text],
  deletes: Int,
  next_file: fn(edit random.Rng) -> File,
) -> List<Step> {
  var rng = random.new(u64(seed))
  steps = List.filled_by(count, _ => {
    name = names[rng.below(names.size)]
    match rng.below(50) {
      0..=2 => Step.remount
      3..=11 => :set_pinned(name, rng.below(5), rng.chance(0.15))
      roll if roll < 12 + deletes => :delete(name)
      else => :save(name, next_file(edit rng), rng.below(8) - 1)
    }
  })

  steps.flat_map(step => {
    autosave = Step.autosave(names[rng.below(names.size)], rng.below(8) - 1)
    if rng.chance(0.3) { [step, autosave] } else { [step] }
  })
}

// Follows about this share of the steps with a restore.
fn with_restores(steps: [Step], names: [Text], share: F64) -> List<Step> {
  var rng = random.new(u64(steps.size))
  steps.flat_map(step => {
    target = if rng.chance(0.5) { some(names[rng.below(names.size)]) } else { none }
    saves_ago = SavesAgo.of(rng.below(6))
    restore = Step.restore(names[rng.below(names.size)], saves_ago, target, rng.below(8) - 1)
    if rng.chance(share) { [step, restore] } else { [step] }
  })
}

// Follows about this share of the steps with a rename, and some of those with its undoing.
fn with_renames(steps: [Step], names: [Text], share: F64) -> List<Step> {
  var rng = random.new(u64(steps.size))
  steps.flat_map(step => {
    (name, new_name) = (names[rng.below(names.size)], names[rng.below(names.size)])
    var followed: List<Step> = [step]
    if rng.chance(share) {
      followed.push(:rename(name, new_name))
      if rng.chance(0.3) { followed.push(:rename(new_name, name)) }
    }

    followed
  })
}

fn random_shortfall(edit rng: random.Rng) -> Shortfall {
  [0, 0, 1, 4095, rng.below(4096)][rng.below(5)]
}

fn random_file(edit rng: random.Rng, most_blocks: Size) -> File {
  letters = List.filled_by(rng.below(most_blocks + 1), _ => u8(rng.below(2)))
  File { letters, shortfall: random_shortfall(edit rng) }
}

test "a volume agrees with the model after a long run that's mostly saves" {
  names: List<Text> = ["axle", "cam", "gear"]
  steps = random_steps(each(0..4), 500, names, 1, (edit rng) => random_file(edit rng, 5))
  expect compare(each(24, 60), with_restores(steps, names, each(0.0, 0.5))).shape.directory_blocks
    == 1
}

test "a volume agrees with the model while long names deepen the directory of a full disk" {
  // Four slots with these names just overfill a block, unless one of them is deleted.
  names = List.filled_by(24, i => i.zero_pad(985))
  steps = random_steps(each(0..4), 300, names, 10, (edit rng) => random_file(edit rng, 2))
  expect compare(each(32, 48), with_restores(steps, names, each(0.0, 0.5))).shape.directory_height
    == 3
}

test "a volume agrees with the model while autosaves split the directory of a full disk" {
  // Four slots with these names fill a block, and have no room for the start of a run.
  names = List.filled_by(16, i => i.zero_pad(983))
  steps = random_steps(each(0..4), 200, names, 2, (edit rng) => random_file(edit rng, 1))
  expect compare(each(20, 28), steps).shape.directory_height >= 2
}

test "a volume agrees with the model while origins split the directory of a full disk" {
  // Four slots with these names fit in a block, but not once two have an origin.
  names = List.filled_by(16, i => i.zero_pad(978))
  steps = random_steps(each(0..4), 150, names, 2, (edit rng) => random_file(edit rng, 1))
  expect compare(each(20, 28), with_restores(steps, names, 0.8)).shape.directory_height >= 2
}

test "a volume agrees with the model while origins fill the journal of a full disk" {
  names: List<Text> = ["axle", "gear"]
  steps = random_steps(each(0..4), 200, names, 0, (edit rng) => random_file(edit rng, 0))
  model = compare(each(8, 11), with_restores(steps, names, 0.8))
  expect model.kept.count(each => each.origin is not none) >= 40
  expect model.kept.size < model.save_counts.values().sum()
}

test "a volume agrees with the model while files are renamed among used names on a full disk" {
  names = List.filled_by(8, i => "part {i}")
  steps = random_steps(each(0..4), 200, names[..3], 4, (edit rng) => random_file(edit rng, 2))
  model = compare(each(20, 40), with_renames(with_restores(steps, names[..3], 0.3), names, 0.8))
  expect model.drawing_count > 6
}

test "a volume agrees with the model while renames deepen the directory of a full disk" {
  names = List.filled_by(24, i => i.zero_pad(980))
  steps = random_steps(each(0..4), 150, names[..8], 6, (edit rng) => random_file(edit rng, 1))
  model = compare(each(28, 40), with_renames(with_restores(steps, names[..8], 0.3), names, 0.8))
  expect model.drawing_count > 8 and model.shape.directory_height == 3
}

test "a volume agrees with the model whichever blocks are dead, from one to a third of the disk" {
  seed = each(0..60)
  var rng = random.new(u64(seed))
  block_count = 14 + rng.below(24)
  dead =
    List.filled_by([1, 2, 3, block_count / 3][seed % 4], _ => u32(1 + rng.below(block_count - 1)))
  names = List.filled_by(6, i => i.zero_pad([1, 980][seed / 4 % 2]))
  steps = random_steps(seed, 120, names[..3], 2, (edit draws) => random_file(edit draws, 4))
  _ = compare(
    u32(block_count),
    with_renames(with_restores(steps, names[..3], 0.3), names, 0.2),
    dead,
  )
}

test "a volume agrees with the model while a file grows and shrinks across two levels of index" {
  var letters = List.filled(1030, u8(1))
  steps = random_steps(each(0..4), 40, ["plan"], 1, (edit rng) => {
    letters[[0, 511, 512, 1023, 1024, rng.below(1030)][rng.below(6)]] = u8(rng.below(3))
    size = [1, 2, 511, 512, 513, 513, 1024, 1025, 1025, 1030][rng.below(10)]
    File { letters: letters[..size], shortfall: random_shortfall(edit rng) }
  })

  // Some versions were thinned.
  model = compare(1600, with_restores(steps, ["plan"], each(0.0, 0.4)))
  expect model.kept.size < model.save_counts["plan"]
}
