// Explores a design to its end, or gives up on it as soon as it's known to be over the limit.
import ./bottlenecks
import ./crowd { Crowd }
import ./explorer { Explorer, Keeps }
import ./figures { Figures }
import ./reach
import ./shape_limit { ShapeLimit, TooManyShapes }
import ./spin { Spin }
import ./turn_table { TurnTable, are_reversible }
import ./wavefront { Wavefront }

// To count up to a high limit, a crowd has to clear megabytes, and most designs are far below it.
// So it only does that for a design that has more shapes than this.
const trial_goal = 500_000

// A scout can be used for one design after another, and keeps its memory.
pub type Scout { pub readonly explorer: Explorer, crowd: Crowd }

pub fn Scout.new(width: Size, turn_count: Size) -> Scout {
  Scout { explorer: Explorer.new(width, turn_count), crowd: Crowd.new() }
}

// Leaves the explorer at the design's last level.
pub fn Scout.explore(
  edit self,
  tables: [TurnTable],
  spins: [Spin],
  bonds: [u64],
  limit: ShapeLimit,
  keeps: Keeps,
  show_level: fn(Wavefront),
) {
  proved require are_reversible(tables, bonds.size)
  claim if succeeds { reach.is_atlas(tables, bonds, @explorer.wave.shapes.all) }

  @explorer.restart(tables, bonds, keeps)
  @crowd.restart()

  // The crowd sets out from the wavefront each time that has doubled, since a bottleneck may have
  // held it back before.
  most = limit.shapes()
  var next_walk = most / 128, goal = if most > 4 * trial_goal { trial_goal } else { most }
  loop {
    invariant @explorer.is_from(tables, bonds, keeps)

    show_level(@explorer.wave)
    has_advanced = @explorer.advance(tables, limit)
    proof if not has_advanced { @explorer.wave.search.whole_is_atlas(tables) }
    if not has_advanced { return }
    if @explorer.wave.level_size < crowd.walker_count or @explorer.wave.shapes.size < next_walk {
      continue
    }

    @crowd.count(spins, @explorer.wave.shapes.masks(), bonds.size, goal)
    if goal < most and max(@crowd.total, @explorer.wave.shapes.size) > goal {
      goal = most
      @crowd.restart()
      @crowd.count(spins, @explorer.wave.shapes.masks(), bonds.size, goal)
    }

    if @crowd.total > most { fail TooManyShapes { limit } }
    next_walk = 2 * @explorer.wave.shapes.size
  }
}

// The figures of the design that it has explored. It needs the links to count bottlenecks.
pub fn Scout.figures(self, counts_bottlenecks: Bool) -> Figures {
  var figures = Figures {
    shapes: u32(@explorer.wave.shapes.size),
    farthest: u32(@explorer.wave.distance),
  }

  if counts_bottlenecks {
    for bottleneck in bottlenecks.find(@explorer.tree) {
      figures.bottlenecks += 1
      figures.cut_off = max(figures.cut_off, u32(bottleneck.cut_off))
    }
  }

  figures
}
