// Works out whether thinning can be recorded, without writing anything.
//
// The blocks that thinning frees can't be used until it's committed, and the commit needs blocks
// for the journal. Those are usually held back. On a disk that's short, it may take several
// commits, each of which appends as many removals as fit, and frees blocks for the next.

import ./journal { Journal, blocks_for }

// How things would stand with the first `count` removals appended and committed.
data Stage { count: Size, journal: Journal, free_count: Int }

// The most blocks that the journal could have after one more append.
fn Stage.reach(self) -> Int { @journal.full_blocks() + @free_count }

fn Stage.leads_to(self, later: Stage) -> Bool {
  later.count == @count or later.journal.block_count() <= @reach()
}

pub type Forecast {
  live_slots: Size,
  start: Stage,
  latest: Stage,
  roomiest: Stage,  // Of the stages that appends can get to, this has the most free blocks,
  farthest: Stage,  // and this has the longest reach.
  next: Stage,      // This has the longest reach of those that one append can get to.
}

pub fn Forecast.new(journal: Journal, live_slots: Size, free_count: Int) -> Forecast {
  start = Stage { count: 0, journal, free_count }
  Forecast { live_slots, start, latest: start, roomiest: start, farthest: start, next: start }
}

// Adds the removal of a version that takes `slots`. All of them so far free `freed_blocks`.
pub fn Forecast.remove(edit self, slots: Size, freed_blocks: Int) {
  grown = @latest.journal.grown_by(1)
  growth = grown.block_count() - @start.journal.block_count()
  free_count = @start.free_count + freed_blocks - growth
  @latest = Stage { count: @latest.count + 1, journal: grown, free_count }
  @live_slots -= slots

  if not @farthest.leads_to(@latest) { return }
  if free_count > @roomiest.free_count { @roomiest = @latest }
  if @latest.reach() >= @farthest.reach() { @farthest = @latest }
  if @start.leads_to(@latest) { @next = @farthest }
}

// Whether the removals can all be committed, and leave a journal that isn't overgrown.
pub fn Forecast.is_recordable(self) -> Bool { @can_append() or @can_rewrite_at(@roomiest) }

// How many of the removals go in the first of those commits. It's all of them if that can be done.
pub fn Forecast.first_commit(self) -> Size {
  if @can_rewrite_at(@start) { return @latest.count }
  goal = if @can_append() { @latest } else { @roomiest }
  if @start.leads_to(goal) { goal.count } else { @next.count }
}

fn Forecast.can_append(self) -> Bool {
  @farthest.leads_to(@latest) and not @latest.journal.is_overgrown(@live_slots)
}

fn Forecast.can_rewrite_at(self, stage: Stage) -> Bool {
  stage.free_count >= blocks_for(@live_slots)
}
