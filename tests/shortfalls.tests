// Disks that are short, because an index has taken back blocks that were being held back.

import ./desk { Desk }
import ./helpers { drawing, with_damage }

fn healed_desk() -> Desk {
  var desk = Desk(32)
  desk.save("filler", drawing("x".repeat(13)), 0)
  desk.save("axle", "sketch", 0)
  desk.save("axle", drawing("a".repeat(9)), 86_400)
  desk.open().delete("filler")

  desk.volume = with_damage(desk.volume, 27)
  expect desk.volume.read("axle") fails :damaged(27)
  for n in 1..=830 {
    desk.save(if n % 2 == 1 { "cam" } else { "gear" }, "24 teeth", 86_400 + 60 * n)
  }

  desk.volume = with_damage(desk.volume, 27)
  expect desk.open().free_blocks() == -9
  desk
}

test "a save thins its way out of a shortfall, and takes no more than usual" {
  var desk = healed_desk()
  older = ["cam", "gear"]
    .flat_map(name => desk.open().versions(name))
    .filter(version => version.lifetime is not none)

  saved = desk.save("gear", "", 200_000)
  expect saved.number == 416
  expect saved.thinned == older.sorted_by(version => version.saved_at)[..265]
  expect desk.open().free_blocks() >= 0
  expect desk.open().read("axle", 1) == "sketch".bytes
  expect desk.open().read("axle", 2) == drawing("a".repeat(9))
}

test "so does a restore" {
  var desk = healed_desk()
  expect desk.restore("axle", 1, none, 200_000).number == 3
  expect desk.open().read("axle") == "sketch".bytes
}

test "pins and unpins don't use up the way out" {
  var desk = healed_desk()
  for _ in 0..150 {
    desk.open().pin("axle", 1) catch :full {}
    desk.open().unpin("axle", 1) catch :full {}
  }

  expect desk.save("gear", "", 200_000).number == 416
  expect desk.open().unpin("axle", 1) succeeds
  expect desk.open().delete("cam") succeeds
}
