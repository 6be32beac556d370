// The shapes of an atlas and the turns between them, with the masks left out.
import ./reach
import ./turn_table { TurnTable }

// Shapes are numbered from 0, which is the starting shape, or home.
pub type Shape = Size
pub const home = 0

// `links` has a row for each shape, with the shape that each turn leads to. A jammed turn links a
// shape to itself, so searches need no case for it. Every link has one that leads back.
pub data Graph { shape_count: Size, turn_count: Size, links: List<u32> }

pub inline fn Graph.links_from(self, shape: Shape) -> [u32] {
  claim result.size == @turn_count
  claim every turn in 0..@turn_count { result[turn] == @after(shape, turn) }

  @links.chunk(shape, @turn_count)
}

// Returns a graph that has just the starting shape.
pub fn Graph.of_home(turn_count: Size) -> Graph {
  Graph { shape_count: 1, turn_count, links: List.filled(turn_count, u32(home)) }
}

// Adds shapes that are linked only to themselves.
pub fn Graph.grow_to(edit self, shape_count: Size) {
  proved require @links.size == @shape_count * @turn_count and @shape_count <= shape_count
  claim @shape_count == shape_count
    and @turn_count == old @turn_count
    and @links.size == shape_count * @turn_count
  claim every shape in 0..shape_count {
    every turn in 0..@turn_count {
      @after(shape, turn)
        == if shape < old @shape_count { (old self).after(shape, turn) } else { shape }
    }
  }

  for added in @shape_count..shape_count { @links.grow_by(@turn_count, u32(added)) }

  @shape_count = shape_count
}

// Records a turn, and the turn that undoes it.
pub inline fn Graph.link(edit self, from: u32, turn: Size, to: u32, reverse: Size) {
  proved require turn < @turn_count and reverse < @turn_count
  claim (@shape_count, @turn_count, @links.size) == old (@shape_count, @turn_count, @links.size)
  claim every shape in 0..@shape_count {
    every other in 0..@turn_count {
      @after(shape, other)
        == if shape == to and other == reverse {
          Int(from)
        } else if shape == from and other == turn {
          Int(to)
        } else {
          (old self).after(shape, other)
        }
    }
  }

  @links[Int(from) * @turn_count + turn] = to
  @links[Int(to) * @turn_count + reverse] = from
}

// Records one turn from some shapes to others, of which there are now `shape_count`.
pub fn Graph.link_all(
  edit self,
  tables: [TurnTable],
  shapes: ProofOnly<List<List<u64>>>,
  shape_count: Size,
  turn: Size,
  sources: [u32],
  targets: [u32],
) {
  proved require @is_draft(tables, shapes)
    and shape_count == shapes.size
    and sources.size == targets.size
  proved require every i, source in sources { are_linked(tables, shapes, source, turn, targets[i]) }
  claim @is_draft(tables, shapes) and @shape_count == shape_count
  claim every i, source in sources { @has_both_ways(tables, shapes, source, turn, targets[i]) }
  claim @keeps_links_of(old self, tables, shapes)

  @grow_to(shape_count)
  back = tables[turn].reverse
  for i, target in targets { @link(sources[i], turn, target, back) }
}

// The shape that a turn leads to.
pub spec fn Graph.after(self, shape: Int, turn: Int) -> Int {
  claim result >= 0

  Int(@links.get(shape * @turn_count + turn) else 0)
}

// The shape that a route leads to.
pub spec fn Graph.walk(self, start: Int, route: [Size]) -> Int {
  last = route.last() else return start
  @after(@walk(start, route[..route.size - 1]), last)
}

pub spec fn Graph.is_route(self, route: [Size]) -> Bool {
  every turn in route { turn < @turn_count }
}

// Every link leads to a shape that has a link back.
pub spec fn Graph.is_reversible(self) -> Bool {
  every shape in 0..@shape_count {
    every turn in 0..@turn_count {
      @after(shape, turn) < @shape_count
        and any back in 0..@turn_count { @after(@after(shape, turn), back) == shape }
    }
  }
}

// It has a row for each of these shapes. A permitted turn leads where it really does, and a jammed
// one leads nowhere.
pub spec fn Graph.is_map_of(self, tables: [TurnTable], shapes: [List<u64>]) -> Bool {
  @shape_count == shapes.size and @turn_count == tables.size and every shape, bonds in shapes {
    every turn, table in tables {
      if table.allows(bonds) {
        @has_link(tables, shapes, shape, turn)
      } else {
        @after(shape, turn) == shape
      }
    }
  }
}

// It has rows for the first few of these shapes, and what's filled in is right.
pub spec fn Graph.is_draft(self, tables: [TurnTable], shapes: [List<u64>]) -> Bool {
  @shape_count <= shapes.size
    and @turn_count == tables.size
    and @links.size == @shape_count * @turn_count
    and every shape in 0..@shape_count {
      every turn in 0..@turn_count {
        @after(shape, turn) == shape or @has_link(tables, shapes, shape, turn)
      }
    }
}

pub spec fn Graph.has_link(
  self,
  tables: [TurnTable],
  shapes: [List<u64>],
  shape: Int,
  turn: Int,
) -> Bool {
  0 <= shape < @shape_count <= shapes.size
    and @after(shape, turn) < @shape_count
    and reach.is_link(tables, shapes[shape], turn, shapes[@after(shape, turn)])
}

pub spec fn Graph.has_both_ways(
  self,
  tables: [TurnTable],
  shapes: [List<u64>],
  from: Int,
  turn: Int,
  to: Int,
) -> Bool {
  are_linked(tables, shapes, from, turn, to)
    and @has_link(tables, shapes, from, turn)
    and @has_link(tables, shapes, to, tables[turn].reverse)
}

pub spec fn Graph.keeps_links_of(
  self,
  before: Graph,
  tables: [TurnTable],
  shapes: [List<u64>],
) -> Bool {
  every shape in 0..before.shape_count {
    every turn in 0..tables.size {
      @has_link(tables, shapes, shape, turn) or not before.has_link(tables, shapes, shape, turn)
    }
  }
}

// A turn leads from one shape to another, and its reverse leads back.
pub spec fn are_linked(
  tables: [TurnTable],
  shapes: [List<u64>],
  from: Int,
  turn: Int,
  to: Int,
) -> Bool {
  0 <= from < shapes.size
    and 0 <= to < shapes.size
    and reach.is_link(tables, shapes[from], turn, shapes[to])
    and reach.is_link(tables, shapes[to], tables[turn].reverse, shapes[from])
}

pub proof fn Graph.map_is_reversible(self, tables: [TurnTable], shapes: [List<u64>], width: Int) {
  require @is_map_of(tables, shapes),
    reach.are_different(shapes),
    turn_table.are_reversible(tables, width)
  require every shape in shapes { shape.size == width }
  claim @is_reversible()

  prove every shape, bonds in shapes {
    every turn, table in tables {
      @after(@after(shape, turn), if table.allows(bonds) { table.reverse } else { turn }) == shape
    }
  } by {
    if table.allows(bonds) {
      reach.link_leads_back(tables, bonds, turn, table.after(bonds))
    }
  }
}
