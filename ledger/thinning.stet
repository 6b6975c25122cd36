// Removes older versions until a change fits.

part of ledger

// What a change has done so far to make room.
data Thinning { taken: List<Version> = [], has_committed: Bool = false }

// Thinning is needed if the change doesn't fit. It's also needed if a power cut between its commits
// left the journal overgrown, since there may be no room to rewrite that as part of the change.
fn Ledger.needs_thinning(self, need: Need) -> Bool {
  not @has_free_blocks_for(need) or @superblock.journal.is_overgrown(@history.slots)
}

// Thins the history until there's room. If no amount of thinning would do, no more is thinned.
fn Ledger.make_room(
  edit self,
  edit device: any Device,
  need: Need,
  edit thinning: Thinning,
  start: ProofOnly<Ledger>,
) {
  proved require @has_only_thinned(start, need.spared, thinning)

  claim identical(@catalog, old @catalog)
    and @history.is_only_thinned_from(start.history, need.spared)
  claim if succeeds { @has_only_thinned(start, need.spared, thinning) }
  claim if fails problem and problem.is_refusal() { @is_unchanged_from(start) }
  claim if not (old self).needs_thinning(need) { succeeds and identical(self, old self) }

  // This ends, since each pass removes versions, rewrites an overgrown journal or finds a dead
  // block.
  while @needs_thinning(need) {
    invariant @has_only_thinned(start, need.spared, thinning) and identical(@catalog, old @catalog)

    chosen = @release_next_commit(edit device, need) else {
      if not thinning.has_committed { fail Problem.full }
      fail Problem.damaged(@space.dead().last() else panic("only a dead block upsets a forecast"))
    }

    if @find_dead(edit device) {
      @space.cancel_releases()
      continue
    }

    // The removal is a commit of its own, since no block can be reused while a superblock leads
    // to it.
    spec before = @history
    is_committed = @try_commit(edit device, :update(Update { removed: chosen })) catch problem {
      proof thinned_twice(start.history, before, @history, need.spared)
      fail problem
    }

    proof thinned_twice(start.history, before, @history, need.spared)
    if is_committed {
      thinning.has_committed = true
      thinning.taken.append(chosen.map(version => @describe(version)))
    }
  }
}

fn Ledger.describe(self, version: Superseded) -> Version {
  name = @catalog.name_of_file(version.record.file) else panic("every version's file has a name")
  describe(name, version.record, version.lifetime)
}

// Releases the versions that thinning removes in its next commit. Returns none if thinning can't
// make room.
fn Ledger.release_next_commit(edit self, edit device: any Device, need: Need) -> List<Superseded>? {
  claim @is_only_releasing_since(old self)
  claim if fails problem { not problem.is_refusal() }
  claim if succeeds {
    match result {
      some(chosen) => @history.starts_thinning_with(chosen, need.spared)
      none => @is_taken_back_to(old self)
    }
  }

  plan = @release_until_room(edit device, need, none)
  if not @thins_enough(plan, need) {
    @space.cancel_releases()
    return none
  }

  count = plan.forecast.first_commit()
  if count == plan.chosen.size { return plan.chosen }
  @space.cancel_releases()
  @release_until_room(edit device, need, count).chosen
}

// The versions that have been released so far, and the slots that they take.
data Plan { chosen: List<Superseded>, freed_slots: Size, forecast: Forecast }

// Whether removing those versions would make room, and could be recorded.
fn Ledger.thins_enough(self, plan: Plan, need: Need) -> Bool {
  @has_free_blocks_for(need, plan.freed_slots) and plan.forecast.is_recordable()
}

// Releases the blocks of one version after another, until that's enough or it has taken `most`.
fn Ledger.release_until_room(edit self, edit device: any Device, need: Need, most: Size?) -> Plan {
  claim @is_only_releasing_since(old self)
  claim if fails problem { not problem.is_refusal() }
  claim if succeeds { @history.starts_thinning_with(result.chosen, need.spared) }

  // It only gives up when no eligible version is left.
  claim if succeeds and most is none and not @thins_enough(result, need) {
    every id: VersionId {
      if @history.get(id) is some(version) {
        version.record.is_pinned or id == need.spared or result.chosen.has(version)
      }
    }
  }

  forecast = Forecast.new(@superblock.journal, @history.slots, @space.free_count)
  var plan = Plan { chosen: [], freed_slots: 0, forecast }
  while not @thins_enough(plan, need)
      and plan.chosen.size != most
      and @history.next_to_thin(plan.chosen.last(), need.spared) is some(version) {
    // What has been chosen is always the start of the order of thinning.
    invariant @is_only_releasing_since(old self)
      and @history.starts_thinning_with(plan.chosen, need.spared)

    @release_one(edit device, need, version, edit plan)
  }

  plan
}

fn Ledger.release_one(
  edit self,
  edit device: any Device,
  need: Need,
  version: Superseded,
  edit plan: Plan,
) {
  // Thinning stops once the change fits, and the removals can be recorded.
  proved require plan.freed_slots == slots_of(plan.chosen) and not @thins_enough(plan, need)

  claim @is_only_releasing_since(old self)
  claim if fails problem { not problem.is_refusal() }
  claim if succeeds {
    plan.chosen == old plan.chosen + [version] and plan.freed_slots == slots_of(plan.chosen)
  }

  version.record.content.release(edit device, edit @space)
  plan.chosen.push(version)
  plan.freed_slots += version.record.slots()
  plan.forecast.remove(version.record.slots(), @space.freeing_count)
}
