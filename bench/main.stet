// Times the file system at sizes that are too large for its tests, and checks what it reads back.

import random
import versionfs { SimulatedDisk, Volume, block_size }

fn main() {
  long_history()
  thinning("1 MiB drawing", 1 << 20, 4096, 20_000)
  thinning("small file", 100, 100_000, 500_000)
  many_names()
  deep_file()
}

fn timed(label: Str, count: Int, work: fn(Int) fails versionfs.Problem) {
  start = Clock.monotonic()
  for i in 0..count { work(i) }
  micros = F64((Clock.monotonic() - start).micros()) / F64(count)
  Console.print("{label.pad_end(56)}{micros.to_fixed(1).pad_start(10)} us")
}

fn verify(holds: Bool) {
  if not holds { panic("the file system gave a wrong answer") }
}

fn long_history() {
  count = 200_000
  var volume = Volume.format(SimulatedDisk.new(210_000))
  timed("save, on the way to {count} versions", count, i => {
    volume.save("gear", "take {i + 1}", Moment.from_seconds(i))
  })

  reads_before = volume.device.reads
  volume = Volume.mount(volume.unmount())
  verify(volume.read("gear") == "take {count}".bytes and volume.device.reads - reads_before == 4)

  timed("read the newest of those", count, _ => _ = volume.read("gear"))
  timed("read the oldest, which loads the history", 1, _ => {
    verify(volume.read("gear", 1) == "take 1".bytes)
  })

  timed("rename them all", 1, _ => verify(volume.rename("gear", "cam").is_empty()))
  timed("rename them back", 1, _ => verify(volume.rename("cam", "gear").is_empty()))
}

fn thinning(label: Str, size: Size, block_count: u32, saves: Int) {
  var volume = Volume.format(SimulatedDisk.new(block_count)), rng = random.new(1)
  var bytes = rng.bytes(size), now = Moment.epoch(), thinned = 0
  timed("save a {label}, mostly on a full disk", saves, _ => {
    bytes[rng.below(size)] +%= 1
    now += 1s * rng.below(600)
    thinned += volume.save("gear", bytes, now).thinned.size
  })

  volume = Volume.mount(volume.unmount())
  verify(thinned > saves / 2 and volume.versions("gear").size == saves - thinned)
  verify(volume.read("gear") == bytes)
}

fn many_names() {
  count = 100_000
  var volume = Volume.format(SimulatedDisk.new(110_000))
  timed("save, on the way to {count} names", count, i => {
    volume.save("parts/{i}.dwg", "part {i}", Moment.epoch())
  })

  timed("read one of those", count, i => verify(volume.read("parts/{i}.dwg") == "part {i}".bytes))
  timed("rename one of those", count, i => { volume.rename("parts/{i}.dwg", "approved/{i}.dwg") })
  verify(volume.names().size == count)
}

// A file of just over 1 GiB needs a third level of index blocks.
fn deep_file() {
  var volume = Volume.format(SimulatedDisk.new(263_000))
  var bytes = List.filled((1 << 30) + block_size, u8(0))
  for at in 0..bytes.size by block_size { bytes.store_le32(at, u32(at)) }
  timed("save a 1 GiB file", 1, _ => { volume.save("plant", bytes, Moment.epoch()) })

  bytes[bytes.size / 2] ^= 1
  timed("save it with one byte changed", 1, _ => {
    verify(volume.save("plant", bytes, Moment.epoch()).new_blocks == 4)
  })

  timed("save it unchanged", 1, _ => {
    verify(volume.save("plant", bytes, Moment.epoch() + 1m).new_blocks == 0)
  })

  timed("restore its first version", 1, _ => {
    verify(volume.restore("plant", Moment.epoch() + 2m, 1).new_blocks == 0)
  })

  timed("read 1 MiB of it", bytes.size.ceil_div(1 << 20), i => {
    verify(volume.read_range("plant", 2, i << 20, 1 << 20) == bytes.chunk_up_to(i, 1 << 20))
  })
}
