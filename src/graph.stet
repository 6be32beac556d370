// The shapes of an atlas and the turns between them, with the masks left out.

// Shapes are numbered from 0, which is the starting shape, or home.
pub type Shape = Size
pub const home = 0

// `links` has a row for each shape, with the shape that each turn leads to. A jammed turn links a
// shape to itself, so searches need no case for it. Every link has one that leads back.
pub data Graph { shape_count: Size, turn_count: Size, links: List<u32> }

pub inline fn Graph.links_from(self, shape: Shape) -> [u32] {
  claim result.size == @turn_count
  claim every turn in 0..@turn_count { result[turn] == @after(shape, turn) }

  @links.chunk(shape, @turn_count)
}

pub fn Graph.clear(edit self) {
  @shape_count = 0
  @links.clear()
}

// Adds shapes that are linked only to themselves.
pub fn Graph.grow_to(edit self, shape_count: Size) {
  for shape in @shape_count..shape_count { @links.grow_by(@turn_count, u32(shape)) }
  @shape_count = shape_count
}

// Records a turn, and the turn that undoes it.
pub inline fn Graph.link(edit self, from: u32, turn: Size, to: u32, reverse: Size) {
  @links[Int(from) * @turn_count + turn] = to
  @links[Int(to) * @turn_count + reverse] = from
}

// The shape that a turn leads to.
pub spec fn Graph.after(self, shape: Int, turn: Int) -> Int {
  Int(@links.get(shape * @turn_count + turn) else 0)
}

// The shape that a route leads to.
pub spec fn Graph.walk(self, start: Int, route: [Size]) -> Int {
  last = route.last() else return start
  @after(@walk(start, route[..route.size - 1]), last)
}

pub spec fn Graph.is_route(self, route: [Size]) -> Bool {
  every turn in route { turn < @turn_count }
}

// Every link leads to a shape that has a link back.
pub spec fn Graph.is_reversible(self) -> Bool {
  every shape in 0..@shape_count {
    every turn in 0..@turn_count {
      @after(shape, turn) < @shape_count
        and any back in 0..@turn_count { @after(@after(shape, turn), back) == shape }
    }
  }
}
