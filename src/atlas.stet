// Finds every shape that a design can reach, and the turns between them. A shape is a pattern of
// bonds.
//
// Only one of each turn and its reverse is tried. Repeating a turn always comes back around, so
// that reaches every shape with half of the lookups, and the reverse links are filled in for free.
import ./batch { Batch }
import ./graph { Graph }
import ./puzzle { Puzzle }
import ./shape_set { ShapeSet }
import ./turn_table { TurnTable }

// Shapes are tried this many at a time, so that each stage is a short loop of its own.
const batch_size = 256

// A shape's number has to fit in a u32, even in the batch that goes over the limit.
pub const most_shapes = (1 << 32) - 2 * batch_size
pub type ShapeLimit = Int where 1 <= it <= most_shapes

pub data TooManyShapes { limit: Int }

// An atlas can be used for one design after another, and keeps its memory.
pub type Atlas { pub readonly shapes: ShapeSet, pub readonly graph: Graph }

pub fn Atlas.new(puzzle: Puzzle) -> Atlas {
  Atlas {
    shapes: ShapeSet.new(puzzle.width()),
    graph: Graph { shape_count: 0, turn_count: puzzle.turns.size, links: [] },
  }
}

// Replaces the atlas with that of the design that starts with these bonds.
pub fn Atlas.explore(edit self, tables: [TurnTable], start: [u64], limit: ShapeLimit) {
  var sources = [u32(0); batch_size], targets = [u32(0); batch_size]
  var before = Batch.new(start.size), after = Batch.new(start.size)
  @shapes.restart(start)
  @graph.clear()
  @graph.grow_to(1)

  var done: Size = 0
  while done < @shapes.size {
    end = min(@shapes.size, done + batch_size)
    for turn, table in tables {
      if table.reverse < turn { continue }

      var count: Size = 0
      for shape in done..end {
        bonds = @shapes.mask(shape)
        sources[count] = u32(shape)
        count += Int(table.permits(bonds) & table.disturbs(bonds))
      }

      before.gather(@shapes.masks(), sources[..count])
      table.move_all(before, edit after)
      @shapes.add_all(after, edit targets)
      if @shapes.size > limit { fail TooManyShapes { limit } }
      @graph.grow_to(@shapes.size)
      for i in 0..count { @graph.link(sources[i], turn, targets[i], table.reverse) }
    }

    done = end
  }
}

// A design is dead if no turn is possible.
pub fn is_dead(tables: [TurnTable], bonds: [u64]) -> Bool {
  not tables.any(table => table.permits(bonds))
}

// Returns the number of shapes in which a turn is possible.
pub fn Atlas.count_permitting(self, table: TurnTable) -> Size {
  var count: Size = 0
  for shape in 0..@shapes.size { count += Int(table.permits(@shapes.mask(shape))) }
  count
}
