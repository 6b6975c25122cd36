// Damages the index blocks of files at random, and sometimes lets the damage pass. Only the
// versions that use those blocks may suffer.

import random
import versionfs { Saved, SimulatedDisk, Volume, block_size }
import ../layout/entry
import ../layout/superblock
import ./helpers { TestVolume, drawing, legacy_volume, new_volume, noon, remounted, with_damage }

data Kept { name: Text, number: Int, bytes: List<u8>, is_spoiled: Bool = false }
data Damage { address: u32, block: List<u8> }

type Trial {
  volume: TestVolume,
  rng: random.Rng,
  letters: [u8; 2] = [0, 1],  // What the blocks of files are filled with.
  restores: Bool = false,
  kept: List<Kept> = [],
  damaged: List<Damage> = [],
}

// Versions often share their first blocks. They never share the last, so each has its own
// index, which only its restores share.
fn Trial.save(edit self, name: Str) {
  var bytes = List.filled(@rng.below(4) * block_size, @letters[@rng.below(2)])
  bytes.extend(@rng.bytes(16))
  saved = @volume.save(name, bytes, noon + 1m * @rng.below(9)) catch :full { return }
  @keep(name, bytes, saved)
}

// A restore that succeeds has to read back, even if its source had been spoiled for a while.
fn Trial.restore(edit self, target: Str) {
  source = copy (@rng.choice(@kept) else return)
  saved = @volume.restore(
    source.name,
    noon + 1m * @rng.below(9),
    source.number,
    target,
  ) catch problem {
    expect problem == :full or (problem is :damaged(_) and source.is_spoiled)
    return
  }

  @keep(target, source.bytes, saved)
}

fn Trial.keep(edit self, name: Str, bytes: [u8], saved: Saved) {
  @kept.retain(
    each => not saved.thinned.any(it => (it.name, it.number) == (each.name, each.number))
  )
  @kept.push(Kept { name, number: saved.number, bytes })
}

fn Trial.delete(edit self, name: Str) {
  @volume.delete(name) catch :no_such_file { return }
  @kept.retain(each => each.name != name)
}

// This changes no version, but it's a commit, so it needs the blocks that are held back.
fn Trial.unpin(edit self) {
  if @rng.choice(@kept) is some(kept) { @volume.unpin(kept.name, kept.number) }
}

fn Trial.damage_newest(edit self, name: Str) {
  newest = @kept.last_where(each => each.name == name) else return
  if newest.is_spoiled or newest.bytes.size <= block_size { return }
  for edit each in @kept {
    if each.bytes == newest.bytes { each.is_spoiled = true }
  }

  var disk: SimulatedDisk = copy @volume.device
  directory = superblock.load(edit disk).directory
  address = entry.find_newest(edit disk, directory, name).content.root.address
  disk.damage(address)
  @damaged.push(Damage { address, block: disk.image.chunk(address, block_size) })
  @volume = Volume.mount(disk)
}

fn Trial.undo_damage(edit self) {
  var disk: SimulatedDisk = copy @volume.device
  for each in @damaged.take() {
    if disk.image.chunk(each.address, block_size) == each.block { disk.damage(each.address) }
  }

  @volume = Volume.mount(disk)
}

fn Trial.check(edit self) {
  expect @volume.names().sum(name => @volume.versions(name).size) == @kept.size
  for each in @kept {
    found = @volume.read(each.name, each.number) catch :damaged(_) {
      expect each.is_spoiled
      continue
    }

    expect found == each.bytes
  }
}

fn Trial.run(edit self, steps: Size) {
  for _ in 0..steps {
    name = ["axle", "gear"][@rng.below(2)]
    match @rng.below(12) {
      0 | 1 => @damage_newest(name)
      2 | 3 => @undo_damage()
      4 => @delete(name)
      5 => @unpin()
      6 => @volume = remounted(@volume)
      7 | 8 if @restores => @restore(name)
      else => @save(name)
    }

    @check()
  }
}

test "damage to an index spoils only its own version, whether or not it passes" {
  seed = each(0..500)
  var trial = Trial { volume: new_volume(u32(14 + seed % 8)), rng: random.new(u64(seed)) }
  trial.run(150)
}

test "the same goes for an index that restores share" {
  seed = each(0..200)
  var trial = Trial {
    volume: new_volume(u32(14 + seed % 8)),
    rng: random.new(u64(seed)),
    restores: true,
  }

  trial.run(150)
}

test "the same goes for an earlier release's index, while new saves repeat its bytes" {
  volume = with_damage(legacy_volume(), 5)
  var trial = Trial {
    damaged: [Damage { address: 5, block: volume.device.image.chunk(5, block_size) }],
    volume,
    rng: random.new(u64(each(0..200))),
    letters: ['A', 'B'],
    restores: each(false, true),
    kept: [1, 2].map(number => {
      Kept { name: "gear", number, bytes: drawing("AAA"), is_spoiled: true }
    }),
  }

  trial.run(40)
}
