import random

// Each removal is of a version that takes one slot, and frees this many blocks.
data Case { slot_count: Size, live_slots: Size, free_count: Int, gains: List<Int> }

fn Case.forecast(self) -> Forecast {
  var forecast = Forecast.new(Journal { slot_count: @slot_count }, @live_slots, @free_count)
  var freed = 0
  for gain in @gains {
    freed += gain
    forecast.remove(1, freed)
  }

  forecast
}

// Tries every way of dividing the removals into appends, with or without a rewrite at the end.
fn Case.can_be_recorded(self) -> Bool {
  least_blocks = (@live_slots - @gains.size).ceil_div(88)
  var stages: List<(Int, Int)> = [(@slot_count, @free_count)], freed = 0
  for i, gain in @gains {
    (end, before) = (@slot_count + i + 1, @slot_count.ceil_div(88))
    freed += gain
    if stages.any(((slots, free)) => (slots % 88 + end - slots).ceil_div(88) <= free) {
      stages.push((end, @free_count + freed + before - end.ceil_div(88)))
    }
  }

  end = @slot_count + @gains.size
  stages.any(((slots, free)) => {
    free >= least_blocks or (slots == end and end.ceil_div(88) <= 2 * least_blocks)
  })
}

// Makes the commits as the journal would, and returns how many there were.
fn Case.record(edit self) -> Int {
  var commits = 0
  while not @gains.is_empty() or Journal { slot_count: @slot_count }.is_overgrown(@live_slots) {
    forecast = @forecast()
    count = forecast.first_commit()
    before = Journal { slot_count: @slot_count }
    @live_slots -= count
    expect forecast.is_recordable() and commits < 100
    expect before.blocks_to_record(count, @live_slots, @free_count) <= @free_count

    is_rewritten = before.should_rewrite(count, @live_slots, @free_count)
    @slot_count = if is_rewritten { @live_slots } else { @slot_count + count }
    @free_count += @gains[..count].sum() + before.block_count() - blocks_for(@slot_count)
    @gains.remove_range(0, count)
    commits += 1
  }

  commits
}

test "removals are recordable just when some commits could do it, and the first leads there" {
  var rng = random.new(1), commit_counts = Set<Int>()
  for _ in 0..5000 {
    live_slots = rng.below(1000)
    (share, most) = ([0.0, 0.005, 0.02, 1.0][rng.below(4)], [2, 9][rng.below(2)])
    var case = Case {
      slot_count: (live_slots + rng.below(live_slots + 100)).round_up([1, 88][rng.below(2)]),
      live_slots,
      free_count: rng.below(6),
      gains: List.filled_by(rng.below(live_slots + 1), _ => {
        if rng.chance(share) { rng.below(most) } else { 0 }
      }),
    }

    expect case.forecast().is_recordable() == case.can_be_recorded()
    if case.can_be_recorded() { commit_counts.add(case.record()) }
  }

  expect [1, 2, 3, 4].all(count => commit_counts.has(count))
}
