// Compares a volume with a plain list of versions, which shares none of the package's code.

import random
import versionfs { Problem, Version }
import ./helpers { TestVolume, drawing, new_volume, noon, remounted }

// A block is known by its place in the file (-1 for the index), and the version that wrote it.
data Block { name: Text, place: Int, written_by: Int }
data Kept { version: Version, letters: List<u8>, blocks: List<Block> }

type Model { block_count: Int, kept: List<Kept> = [], save_counts: Map<Text, Int> = Map() }
type Outcome = done | saved(Int, Int, List<Version>) | refused(Problem)

// The overhead is as README.md gives it, for a directory that fits in one block.
fn Model.free_blocks(self) -> Int {
  in_files = Set.of(@kept.flat_map(each => each.blocks)).size
  older = @kept.count(each => each.version.lifetime is not none)
  @block_count
    - 2
    - (if @save_counts.is_empty() { 0 } else { 2 })
    - 3 * older.ceil_div(88)
    - in_files
}

fn blocks_of(name: Str, number: Int, letters: [u8], predecessor: Kept?) -> List<Block> {
  if predecessor is some(same) and same.letters == letters { return same.blocks }

  var blocks = List<Block>()
  for place, letter in letters {
    if predecessor is some(before) and before.letters.get(place) == letter {
      blocks.push(before.blocks[place])
    } else {
      blocks.push(Block { name, place, written_by: number })
    }
  }

  if letters.size > 1 { blocks.push(Block { name, place: -1, written_by: number }) }
  blocks
}

// The versions that are neither newest nor pinned, shortest-lived first. NOTES.md settles ties.
fn Model.eligible(self) -> List<Version> {
  versions = @kept.map(each => each.version)
  versions.filter(each => each.lifetime is not none and not each.is_pinned).sorted_by(each => {
    (each.lifetime else 0s, each.saved_at, @save_counts.position(each.name) else 0, each.number)
  })
}

fn Model.save(edit self, name: Str, letters: [u8], now: Moment) -> Outcome {
  var next = copy self, predecessor: Kept? = none
  for edit each in next.kept {
    if each.version.name == name and each.version.lifetime is none {
      each.version.lifetime = max(now - each.version.saved_at, 0s)
      predecessor = each
    }
  }

  next.save_counts.increment(name)
  number = next.save_counts[name]
  blocks = blocks_of(name, number, letters, predecessor)
  size = 4096 * letters.size
  version = Version { name, number, size, saved_at: now, lifetime: none, is_pinned: false }
  next.kept.push(Kept { version, letters, blocks })

  headroom = if predecessor is none and not @save_counts.is_empty() { 3 } else { 0 }
  var thinned = List<Version>()
  for victim in @eligible() {
    if next.free_blocks() >= headroom { break }
    next.kept.retain(each => each.version != victim)
    thinned.push(victim)
  }

  if next.free_blocks() < headroom { return :refused(:full) }
  self = next
  :saved(number, blocks.count(block => block.written_by == number), thinned)
}

fn Model.set_pinned(edit self, name: Str, number: Int, is_pinned: Bool) -> Outcome {
  if not @kept.any(each => each.version.name == name) { return :refused(:no_such_file) }
  at = @kept.find_where(each => each.version.name == name and each.version.number == number)
  @kept[at else return :refused(:no_such_version)].version.is_pinned = is_pinned
  :done
}

fn Model.delete(edit self, name: Str) -> Outcome {
  own = @kept.filter(each => each.version.name == name)
  if own.is_empty() { return :refused(:no_such_file) }
  if own.any(each => each.version.is_pinned) { return :refused(:pinned) }
  @kept.retain(each => each.version.name != name)
  :done
}

type Name = axle | cam | gear
type Letter = u8 where it <= 2
type Letters = List<Letter> where it.size <= 5
type Minutes = Int where -1 <= it <= 6
type SavesAgo = Int where 0 <= it <= 4
type Step = save(Name, Letters, Minutes) | set_pinned(Name, SavesAgo, Bool) | delete(Name) | remount

type Pair { volume: TestVolume, model: Model, now: Moment = noon }

fn Pair.take_step(edit self, step: Step) {
  match step {
    :save(file, letters, minutes) => {
      @now += 1m * minutes
      actual = {
        saved = @volume.save(file.name, drawing(letters), @now)
        Outcome.saved(saved.number, saved.new_blocks, saved.thinned)
      } catch problem {
        :refused(problem)
      }

      expect actual == @model.save(file.name, letters, @now)
    }
    :set_pinned(file, saves_ago, is_pinned) => {
      number = (@model.save_counts.get(file.name) else 0) - saves_ago
      actual = {
        if is_pinned { @volume.pin(file.name, number) } else { @volume.unpin(file.name, number) }
        Outcome.done
      } catch problem {
        :refused(problem)
      }

      expect actual == @model.set_pinned(file.name, number, is_pinned)
    }
    :delete(file) => {
      actual = {
        @volume.delete(file.name)
        Outcome.done
      } catch problem {
        :refused(problem)
      }

      expect actual == @model.delete(file.name)
    }
    :remount => @volume = remounted(@volume)
  }
}

fn compare(block_count: u32, steps: [Step]) {
  var pair = Pair { volume: new_volume(block_count), model: Model { block_count } }
  for step in steps {
    pair.take_step(step)

    listed = pair.volume.names().flat_map(name => pair.volume.versions(name))
    expect listed == pair.model.kept.map(each => each.version).sorted_by(version => version.name)
    expect pair.volume.free_blocks() == pair.model.free_blocks()
    for each in pair.model.kept {
      expect pair.volume.read(each.version.name, each.version.number) == drawing(each.letters)
    }
  }
}

type SmallDisk = u32 where 2 <= it <= 32

test "a volume agrees with a plain list of versions" (block_count: SmallDisk, steps: List<Step>) {
  compare(block_count, steps)
}

test "it still agrees after a long run that's mostly saves" {
  var rng = random.new(each(0..4))
  steps = List.filled_by(500, _ => {
    file = Name.all[rng.below(3)]
    match rng.below(50) {
      0 => Step.delete(file)
      1..=3 => :remount
      4..=12 => :set_pinned(file, rng.below(5), rng.chance(0.15))
      else => :save(file, List.filled_by(rng.below(6), _ => Letter(rng.below(2))), rng.below(8) - 1)
    }
  })

  compare(each(24, 60), steps)
}
