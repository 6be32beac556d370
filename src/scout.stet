// Explores a design to its end, or gives up on it as soon as it's known to be over the limit.
import ./bottlenecks
import ./explorer { Explorer, Keeps }
import ./figures { Figures }
import ./lookout { Lookout }
import ./reach
import ./shape_limit { ShapeLimit, TooManyShapes }
import ./spin { Spin }
import ./turn_table { TurnTable, are_reversible }
import ./wavefront { Wavefront }

// A scout can be used for one design after another, and keeps its memory.
pub type Scout { pub readonly explorer: Explorer, lookout: Lookout }

pub fn Scout.new(width: Size, turn_count: Size) -> Scout {
  Scout { explorer: Explorer.new(width, turn_count), lookout: Lookout.new() }
}

// Leaves the explorer at the design's last level.
pub fn Scout.explore(
  edit self,
  tables: [TurnTable],
  spins: [Spin],
  bonds: [u64],
  limit: ShapeLimit,
  keeps: Keeps,
  show_level: fn(Wavefront),
) {
  proved require are_reversible(tables, bonds.size)
  claim if succeeds { reach.is_atlas(tables, bonds, @explorer.wave.shapes.all) }

  @explorer.restart(tables, bonds, keeps)
  @lookout.restart(limit.shapes())
  show_level(@explorer.wave)
  while @explorer.advance(tables, limit) {
    if @lookout.sees_too_many(spins, @explorer.wave) { fail TooManyShapes { limit } }
    show_level(@explorer.wave)
  }

  proof @explorer.wave.search.whole_is_atlas(tables)
}

// The figures of the design that it has explored, with its bottlenecks left at 0.
pub fn Scout.level_figures(self) -> Figures {
  Figures { shapes: u32(@explorer.wave.shapes.size), farthest: u32(@explorer.wave.distance) }
}

// The same with its bottlenecks, so it has to have kept the links.
pub fn Scout.all_figures(self) -> Figures {
  var figures = @level_figures()
  for bottleneck in bottlenecks.find(@explorer.tree) {
    figures.bottlenecks += 1
    figures.cut_off = max(figures.cut_off, u32(bottleneck.cut_off))
  }

  figures
}
