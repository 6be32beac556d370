// Watches a search, and now and then sends a crowd out from it, which may show early that the
// design is over the limit. When it does so only decides how soon that's known, and changes no
// answer.
import ./crowd { Crowd }
import ./shape_limit { ShapeCount }
import ./spin { Spin }
import ./wavefront { Wavefront }

// The first walk waits until the search has found the limit divided by this. A walk costs more the
// higher its goal, so it's wasted on a design that's far within the limit, while waiting longer
// wastes more of the search on one that's over. The number isn't critical, but 16 slows README.md's
// surveys of the 4x4x4 and the Megaminx by about a tenth.
const first_walk_divisor = 128

// To count up to a high limit, a crowd has to clear megabytes, and most designs are far below it.
// So it first counts up to this, as a *trial*, and only aims at the limit if the design has more.
const trial_goal = 500_000

// A design that passes the trial is counted again from nothing. So there's only a trial where its
// goal is under a quarter of the limit, and that waste is small.
const trial_pays_above = 4 * trial_goal

// A lookout can be used for one design after another, and keeps its memory.
pub type Lookout {
  pub readonly crowd: Crowd = Crowd.new(),
  limit: Size = 0,
  // What the crowd is counting up to, which is the trial's goal or the limit.
  goal: Size = 0,
  // The crowd waits until the search has found this many shapes.
  next_walk: Size = 0,
}

pub fn Lookout.new() -> Lookout { Lookout {} }

pub fn Lookout.restart(edit self, limit: ShapeCount) {
  (@limit, @next_walk) = (limit, limit / first_walk_divisor)
  @aim_at(if limit > trial_pays_above { trial_goal } else { limit })
}

// Looks at a search's latest level. If it returns false, the design may still be over the limit.
pub fn Lookout.sees_too_many(edit self, spins: [Spin], wave: Wavefront) -> Bool {
  if wave.level_size < crowd.walker_count or wave.shapes.size < @next_walk { return false }

  // A bottleneck may hold the crowd back, so it sets out again each time the search has doubled.
  @next_walk = 2 * wave.shapes.size
  @walk_from(spins, wave)
  if @goal < @limit and max(@crowd.total, wave.shapes.size) > @goal {
    @aim_at(@limit)
    @walk_from(spins, wave)
  }

  @crowd.total > @limit
}

// A count can't be carried over to another goal, so this starts it again.
fn Lookout.aim_at(edit self, goal: Size) {
  @goal = goal
  @crowd.restart()
}

fn Lookout.walk_from(edit self, spins: [Spin], wave: Wavefront) {
  @crowd.count(spins, wave.shapes.masks(), wave.shapes.width, @goal)
}
