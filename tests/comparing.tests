// Takes a volume and the model through the same steps, and compares them after each one.

import random
import versionfs { Device, Saved, SimulatedDisk, Volume }
import ./devices { DeadDisk, with_dead }
import ./helpers { Shape, drawing, long_name, new_volume, noon, shape_of }
import ./model { Call, File, Identity, Model, Outcome, Trim }

type Minutes = Int where -1 <= it <= 6
type SavesAgo = Int where 0 <= it <= 4

type Step =
  | save(Text, File, Minutes)
  | autosave(Text, Minutes)  // Saves the newest version's bytes again.
  | restore(Text, SavesAgo?, Text?, Minutes)
  | rename(Text, Text)
  | set_pinned(Text, SavesAgo, Bool)
  | delete(Text)
  | remount

type Pair {
  volume: Volume<DeadDisk>,
  model: Model,
  now: Moment = noon,
  meanings: Map<(Text, Int), Identity> = Map(),  // The file that each name and number has meant.
  highest: Map<Text, Int> = Map(),
}

fn Pair.take_step(edit self, step: Step) {
  match step {
    :save(name, file, minutes) => @make(:save(name, file, @time_after(minutes)))
    :autosave(name, minutes) => {
      if @model.newest_file(name) is some(file) { @take_step(:save(name, file, minutes)) }
    }
    :restore(name, saves_ago, target, minutes) => {
      number = saves_ago.map(ago => @number_from(name, ago))
      @make(:restore(name, number, target, @time_after(minutes)))
    }
    :rename(name, new_name) => @make(:rename(name, new_name))
    :set_pinned(name, saves_ago, is_pinned) => {
      @make(:set_pinned(name, @number_from(name, saves_ago), is_pinned))
    }
    :delete(name) => @make(:delete(name))
    :remount => {
      @volume = @volume.device.mounted_again()
      @model.dead_count = 0
    }
  }

  @model.shape = shape_of(@volume)
}

fn Pair.time_after(edit self, minutes: Minutes) -> Moment {
  @now += 1m * minutes
  @now
}

fn Pair.number_from(self, name: Str, saves_ago: SavesAgo) -> Int {
  (@model.save_counts.get(name) else 0) - saves_ago
}

// Makes a call on both. It has to end as if it had known all along of the dead blocks that it met,
// but for two exceptions.
fn Pair.make(edit self, call: Call) {
  roomy = @shape_with_room(call)
  var actual = answer(edit @volume, call)
  @model.dead_count = @volume.device.met.size

  if call is :set_pinned(_, _, _) | :delete(_) {
    // These may be refused on a disk that dead blocks have left short.
    if actual == :refused(:full) and @model.free_blocks() < 0 { return }
  } else if actual is :refused(:damaged(address)) {
    // Any other that can't be done may have thinned, and then fails as damaged and not as full.
    expect @volume.device.met.has(address)
    @follow_thinning(call)
    actual = :refused(:full)
  }

  expect actual == @model.answer(call, roomy)
}

fn answer<D: Device>(edit volume: Volume<D>, call: Call) -> Outcome {
  {
    match call {
      :save(name, file, now) => return outcome_of(volume.save(name, file.bytes(), now))
      :restore(name, number, target, now) => {
        return outcome_of(volume.restore(name, now, number, target))
      }
      :rename(name, new_name) => return :renamed(volume.rename(name, new_name))
      :set_pinned(name, number, true) => volume.pin(name, number)
      :set_pinned(name, number, false) => volume.unpin(name, number)
      :delete(name) => volume.delete(name)
    }
  } catch problem {
    return :refused(problem)
  }

  :done
}

fn outcome_of(saved: Saved) -> Outcome { :saved(saved.number, saved.new_blocks, saved.thinned) }

// Thins the model by as many versions as a failed call has cost the volume, which has to be some.
fn Pair.follow_thinning(edit self, call: Call) {
  var eligible = @model.eligible()
  if call is :restore(name, number, _, _) {
    eligible.retain(version => not (version.name == name and version.number == number))
  }

  listed = @volume.names().flat_map(name => @volume.versions(name))
  thinned = eligible.first_items(@model.kept.size - listed.size)
  expect not thinned.is_empty()
  @model.kept.retain(each => not thinned.has(each.version))
}

// A restore or an unchanged save can lengthen its entry, so it's tried on a larger copy of the
// disk, to see whether it splits the directory.
fn Pair.shape_with_room(self, call: Call) -> Shape {
  is_unchanged = call is :save(name, file, _) and @model.newest_file(name)?.bytes() == file.bytes()
  if not is_unchanged and call is not :restore(_, _, _, _) { return @model.shape }

  larger = SimulatedDisk.from_image(@volume.device.disk.image + drawing([0; 16]))
  var volume = Volume.mount(larger else panic("whole blocks"))
  expect answer(edit volume, call) is :saved(_, _, _) | :refused(:no_such_file | :no_such_version)
  shape_of(volume)
}

fn Pair.check(edit self) {
  listed = @volume.names().flat_map(name => @volume.versions(name))
  expect listed == @model.kept.map(each => each.version).sorted_by(version => version.name)
  expect -@model.dead_count <= @volume.free_blocks() == @model.free_blocks()
  for each in @model.kept {
    (name, number, bytes) = (each.version.name, each.version.number, each.file.bytes())
    expect @volume.read(name, number) == bytes
    expect @volume.origin(name, number) == each.origin

    offset = bytes.size * (number % 4) / 3
    expect @volume.read_range(name, number, offset, 5000)
      == bytes[min(offset, bytes.size)..].first_items(5000)
  }
}

// Whatever the rule for renames says, a name's numbers mustn't fall, or stand for a second file.
fn Pair.check_numbers(edit self) {
  for each in @model.kept {
    (name, number) = (each.version.name, each.version.number)
    if not @meanings.has((name, number)) { expect number > (@highest.get(name) else 0) }
    expect @meanings.get_or_insert((name, number), each.identity) == each.identity
    @highest[name] = max(@highest.get(name) else 0, number)
    if each.version.lifetime is none { expect number == @highest[name] }
  }
}

// Returns the model as it was after the last step.
fn compare(block_count: u32, steps: [Step], dead: [u32] = []) -> Model {
  volume = with_dead(new_volume(block_count).unmount(), dead)
  var pair = Pair { model: Model { block_count, shape: shape_of(volume) }, volume }
  for step in steps {
    pair.take_step(step)
    pair.check()
    pair.check_numbers()
  }

  // If any block's count of references is still off, emptying the disk leaks it or panics.
  last = copy pair.model
  for each in last.kept {
    pair.make(:set_pinned(each.version.name, each.version.number, false))
  }

  for name, _ in last.save_counts { pair.take_step(:delete(name)) }
  pair.check()
  last
}

// With so few names and letters, generated steps often meet.
type Name = axle | cam | gear
type Letter = u8 where it <= 2
type Letters = List<Letter> where it.size <= 5
type SmallDisk = u32 where 2 <= it <= 32

type SmallStep =
  | save(Name, Letters, Trim, Minutes)
  | autosave(Name, Minutes)
  | restore(Name, SavesAgo?, Name?, Minutes)
  | rename(Name, Name)
  | set_pinned(Name, SavesAgo, Bool)
  | delete(Name)
  | remount

fn SmallStep.step(self) -> Step {
  match self {
    :save(file, letters, trim, minutes) => {
      :save(file.name, File { letters: letters.map(letter => u8(letter)), trim }, minutes)
    }
    :autosave(file, minutes) => :autosave(file.name, minutes)
    :restore(file, saves_ago, target, minutes) => {
      :restore(file.name, saves_ago, target.map(each => Text(each.name)), minutes)
    }
    :rename(file, new_name) => :rename(file.name, new_name.name)
    :set_pinned(file, saves_ago, is_pinned) => :set_pinned(file.name, saves_ago, is_pinned)
    :delete(file) => :delete(file.name)
    :remount => :remount
  }
}

test "a volume agrees with a plain list of versions" (
  block_count: SmallDisk,
  steps: List<SmallStep>,
) {
  model = compare(block_count, steps.map(each => each.step()))
  expect model.shape.directory_blocks == min(model.save_counts.size, 1)
}

// Of every 50 steps, about `deletes` are deletes, and most of the rest are saves. Autosaves come
// on top of those.
fn random_steps(
  seed: Size,
  count: Size,
  names: [Text],
  deletes: Int,
  next_file: fn(edit random.Rng) -> File,
) -> List<Step> {
  var rng = random.new(u64(seed))
  steps = List.filled_by(count, _ => {
    name = names[rng.below(names.size)]
    match rng.below(50) {
      0..=2 => Step.remount
      3..=11 => :set_pinned(name, rng.below(5), rng.chance(0.15))
      roll if roll < 12 + deletes => :delete(name)
      else => :save(name, next_file(edit rng), rng.below(8) - 1)
    }
  })

  steps.flat_map(step => {
    autosave = Step.autosave(names[rng.below(names.size)], rng.below(8) - 1)
    if rng.chance(0.3) { [step, autosave] } else { [step] }
  })
}

// Follows about this share of the steps with a restore.
fn with_restores(steps: [Step], names: [Text], share: F64) -> List<Step> {
  var rng = random.new(u64(steps.size))
  steps.flat_map(step => {
    target = if rng.chance(0.5) { some(names[rng.below(names.size)]) } else { none }
    saves_ago = SavesAgo.of(rng.below(6))
    restore = Step.restore(names[rng.below(names.size)], saves_ago, target, rng.below(8) - 1)
    if rng.chance(share) { [step, restore] } else { [step] }
  })
}

// Follows about this share of the steps with a rename, and some of those with its undoing.
fn with_renames(steps: [Step], names: [Text], share: F64) -> List<Step> {
  var rng = random.new(u64(steps.size))
  steps.flat_map(step => {
    (name, new_name) = (names[rng.below(names.size)], names[rng.below(names.size)])
    var followed: List<Step> = [step]
    if rng.chance(share) {
      followed.push(:rename(name, new_name))
      if rng.chance(0.3) { followed.push(:rename(new_name, name)) }
    }

    followed
  })
}

fn random_trim(edit rng: random.Rng) -> Trim { [0, 0, 1, 4095, rng.below(4096)][rng.below(5)] }

fn random_file(edit rng: random.Rng, most_blocks: Size) -> File {
  letters = List.filled_by(rng.below(most_blocks + 1), _ => u8(rng.below(2)))
  File { letters, trim: random_trim(edit rng) }
}

test "a volume agrees with the model after a long run that's mostly saves" {
  names: List<Text> = ["axle", "cam", "gear"]
  steps = random_steps(each(0..4), 500, names, 1, (edit rng) => random_file(edit rng, 5))
  expect compare(each(24, 60), with_restores(steps, names, each(0.0, 0.5))).shape.directory_blocks
    == 1
}

test "a volume agrees with the model while long names deepen the directory of a full disk" {
  // Four slots with these names just overfill a block, unless one of them is deleted.
  names = List.filled_by(24, long_name)
  steps = random_steps(each(0..4), 300, names, 10, (edit rng) => random_file(edit rng, 2))
  expect compare(each(32, 48), with_restores(steps, names, each(0.0, 0.5))).shape.directory_height
    == 3
}

test "a volume agrees with the model while autosaves split the directory of a full disk" {
  // Four slots with these names fill a block, and have no room for the start of a run.
  names = List.filled_by(16, i => i.zero_pad(983))
  steps = random_steps(each(0..4), 200, names, 2, (edit rng) => random_file(edit rng, 1))
  expect compare(each(20, 28), steps).shape.directory_height >= 2
}

test "a volume agrees with the model while origins split the directory of a full disk" {
  // Four slots with these names fit in a block, but not once two have an origin.
  names = List.filled_by(16, i => i.zero_pad(978))
  steps = random_steps(each(0..4), 150, names, 2, (edit rng) => random_file(edit rng, 1))
  expect compare(each(20, 28), with_restores(steps, names, 0.8)).shape.directory_height >= 2
}

test "a volume agrees with the model while origins fill the journal of a full disk" {
  names: List<Text> = ["axle", "gear"]
  steps = random_steps(each(0..4), 200, names, 0, (edit rng) => random_file(edit rng, 0))
  model = compare(each(8, 11), with_restores(steps, names, 0.8))
  expect model.kept.count(each => each.origin is not none) >= 40
  expect model.kept.size < model.save_counts.values().sum()
}

test "a volume agrees with the model while files are renamed among used names on a full disk" {
  names = List.filled_by(8, i => "part {i}")
  steps = random_steps(each(0..4), 200, names[..3], 4, (edit rng) => random_file(edit rng, 2))
  model = compare(each(20, 40), with_renames(with_restores(steps, names[..3], 0.3), names, 0.8))
  expect model.identity_count > 6
}

test "a volume agrees with the model while renames deepen the directory of a full disk" {
  names = List.filled_by(24, i => i.zero_pad(980))
  steps = random_steps(each(0..4), 150, names[..8], 6, (edit rng) => random_file(edit rng, 1))
  model = compare(each(28, 40), with_renames(with_restores(steps, names[..8], 0.3), names, 0.8))
  expect model.identity_count > 8 and model.shape.directory_height == 3
}

test "a volume agrees with the model whichever blocks are dead, from one to a third of the disk" {
  seed = each(0..60)
  var rng = random.new(u64(seed))
  block_count = 14 + rng.below(24)
  dead =
    List.filled_by([1, 2, 3, block_count / 3][seed % 4], _ => u32(1 + rng.below(block_count - 1)))
  names = List.filled_by(6, i => i.zero_pad([1, 980][seed / 4 % 2]))
  steps = random_steps(seed, 120, names[..3], 2, (edit draws) => random_file(edit draws, 4))
  _ = compare(
    u32(block_count),
    with_renames(with_restores(steps, names[..3], 0.3), names, 0.2),
    dead,
  )
}

test "a volume agrees with the model while a file grows and shrinks across two levels of index" {
  var letters = List.filled(1030, u8(1))
  steps = random_steps(each(0..4), 40, ["plan"], 1, (edit rng) => {
    letters[[0, 511, 512, 1023, 1024, rng.below(1030)][rng.below(6)]] = u8(rng.below(3))
    size = [1, 2, 511, 512, 513, 513, 1024, 1025, 1025, 1030][rng.below(10)]
    File { letters: letters[..size], trim: random_trim(edit rng) }
  })

  // Some versions were thinned.
  model = compare(1600, with_restores(steps, ["plan"], each(0.0, 0.4)))
  expect model.kept.size < model.save_counts["plan"]
}
