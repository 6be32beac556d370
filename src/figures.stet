// What a survey knows of a design, and how it ranks designs.

// `cut_off` is that of the worst bottleneck.
pub data Figures { shapes: u32, farthest: u32, bottlenecks: u32 = 0, cut_off: u32 = 0 }

pub type Ranking = farthest | shapes | bottlenecks | cutoff

// Smaller is better.
pub type Rank = (Int, Int, Int)

// Ties go to the design that has the farthest shape, and then to the smaller atlas.
pub fn Figures.rank(self, ranking: Ranking) -> Rank {
  score = match ranking {
    :farthest => @farthest
    :shapes => @shapes
    :bottlenecks => @bottlenecks
    :cutoff => @cut_off
  }

  (-Int(score), -Int(@farthest), @shapes)
}

// What's known of a design that's alive. Its bottlenecks stay at 0 until they're counted, and until
// it `has_farthest`, that figure may be too high. So its rank is never worse than the true one.
pub data Estimate { figures: Figures, has_farthest: Bool, has_bottlenecks: Bool }

pub fn Estimate.is_exact(self) -> Bool { @has_farthest and @has_bottlenecks }

// Adds what's known from another estimate of the same design.
fn Estimate.improve(edit self, other: Estimate) {
  farthest = min(@figures.farthest, other.figures.farthest)
  if other.has_bottlenecks { (@figures, @has_bottlenecks) = (other.figures, true) }
  @figures.farthest = farthest
  @has_farthest |= other.has_farthest
}

pub type Outcome = unknown | dead | too_large | alive(Estimate)

// Takes in the outcome of a shape of the same atlas, which is so many turns away. No shape can be
// farther than by way of that one, or than there are shapes.
pub fn Outcome.learn(edit self, other: Outcome, distance: Size) {
  :alive(theirs) = other else {
    self = other
    return
  }

  farthest = u32(min(Int(theirs.figures.farthest) + distance, theirs.figures.shapes))
  figures = Figures { ..theirs.figures, farthest }
  estimate = Estimate { ..theirs, figures, has_farthest: distance == 0 }
  if edit self is :alive(known) { known.improve(estimate) } else { self = :alive(estimate) }
}
