// Finds every shape that a design can reach, and the turns between them. A shape is a pattern of
// bonds.
//
// Only one of each turn and its reverse is tried. Repeating a turn always comes back around, so
// that reaches every shape with half of the lookups, and the reverse links are filled in for free.
import ./graph { Graph }
import ./puzzle { Puzzle }
import ./shape_set { ShapeSet }
import ./turn_table { TurnTable }

// Shapes are tried this many at a time, so that each stage is a short loop of its own.
const batch_size = 256

// A shape's number has to fit in a u32, even in the batch that goes over the limit.
pub const most_shapes = (1 << 32) - 2 * batch_size
pub type ShapeLimit = Int where 1 <= it <= most_shapes

pub data TooManyShapes { limit: Int }

// An atlas can be used for one design after another, and keeps its memory.
pub type Atlas { pub readonly shapes: ShapeSet, pub readonly graph: Graph }

pub fn Atlas.new(puzzle: Puzzle) -> Atlas {
  Atlas {
    shapes: ShapeSet.new(puzzle.width()),
    graph: Graph { shape_count: 0, turn_count: puzzle.turns.size, links: [] },
  }
}

// Replaces the atlas with that of the design that starts with these bonds.
pub fn Atlas.explore(edit self, tables: [TurnTable], start: [u64], limit: ShapeLimit) {
  // The common widths get code of their own.
  match start.size {
    1 => @explore_with_width(1, tables, start, limit)
    2 => @explore_with_width(2, tables, start, limit)
    else => @explore_with_width(start.size, tables, start, limit)
  }
}

inline fn Atlas.explore_with_width(
  edit self,
  width: Size,
  tables: [TurnTable],
  start: [u64],
  limit: ShapeLimit,
) {
  var sources = [u32(0); batch_size], targets = [u32(0); batch_size]
  var before = List.filled(batch_size * width, u64(0)), after = copy before
  @shapes.clear()
  @graph.clear()
  @shapes.add_all(width, start, edit targets[..1])
  @graph.grow_to(1)

  var done: Size = 0
  while done < @shapes.size {
    end = min(@shapes.size, done + batch_size)
    for turn, table in tables {
      if table.reverse < turn { continue }

      // Every shape is written to the batch, but only kept if the turn may change it. Which those
      // are is too hard to predict for a branch.
      var count: Size = 0
      for shape in done..end {
        bonds = @shapes.masks_in(width, shape, shape + 1)[..width]
        sources[count] = u32(shape)
        for k in 0..width { before[count * width + k] = bonds[k] }
        count += Int(table.permits(bonds) & table.disturbs(bonds))
      }

      table.move_all(width, before[..count * width], edit after[..count * width])
      @shapes.add_all(width, after, edit targets[..count])
      if @shapes.size > limit { fail TooManyShapes { limit } }
      @graph.grow_to(@shapes.size)
      for i in 0..count { @graph.link(sources[i], turn, targets[i], table.reverse) }
    }

    done = end
  }
}

// A design is dead if no turn is possible.
pub fn is_dead(tables: [TurnTable], bonds: [u64]) -> Bool {
  not tables.any(table => table.permits(bonds))
}

// Returns the number of shapes in which a turn is possible.
pub fn Atlas.count_permitting(self, table: TurnTable) -> Size {
  var count: Size = 0
  for shape in 0..@shapes.size { count += Int(table.permits(@shapes.mask(shape))) }
  count
}
