// Spreads out from a shape, one turn at a time. A *level* is all the shapes at one distance from
// the start.
//
// A turn that has been made is crossed off in reverse at the shape that it led to. So each link is
// followed just once, none leads to an earlier level, and only two levels have to be remembered.
import masks
import cpu/simd512
import ./atlas { ShapeLimit, TooManyShapes }
import ./batch { Batch }
import ./shape_set { ShapeSet }
import ./turn_table { Permitting, TurnTable }

// A wavefront can be used for one design after another, and keeps its memory.
pub type Wavefront {
  // It has counted every shape up to this level, and remembers those that are in it.
  pub readonly shapes: ShapeSet,
  pub readonly distance: Size = 0,
  // For each 8 turns, a byte for each shape, with a bit for each turn that's crossed off there.
  crossed_off: List<List<u8>>,
  // For each turn that comes before its reverse, the shapes that permit it, a batch at a time.
  // They're of the level that it last advanced from.
  pub readonly permitting: List<List<Permitting>>,
  sources: List<u32> = [],
  targets: batch.Numbers = [0; batch.capacity],
  before: Batch,
  after: Batch,
}

pub fn Wavefront.new(width: Size, turn_count: Size) -> Wavefront {
  Wavefront {
    shapes: ShapeSet.new(width),
    crossed_off: List.filled(turn_count.ceil_div(8), List<u8>()),
    permitting: List.filled(turn_count, List<Permitting>()),
    before: Batch.new(width),
    after: Batch.new(width),
  }
}

pub fn Wavefront.restart(edit self, start: [u64]) {
  @shapes.restart(start)
  @distance = 0
  for edit marks in @crossed_off { marks.clear() }
}

pub fn Wavefront.level_size(self) -> Size { @shapes.size - @shapes.oldest }

// Moves on to the next level, or returns false and stays at this one if it's the last.
pub fn Wavefront.advance(edit self, tables: [TurnTable], limit: ShapeLimit) -> Bool {
  @advance_showing(tables, limit, (_, _, _) => {})
}

// The same, and shows the links that it follows, a few at a time, as a turn with its sources and
// targets. Those are positions, with this level's shapes first, and then the next's as they're
// found. Each new shape is first found by the reverse of the first turn that leads back from it.
pub fn Wavefront.advance_showing(
  edit self,
  tables: [TurnTable],
  limit: ShapeLimit,
  show: fn(Size, [u32], [u32]),
) -> Bool {
  level_size = @level_size()
  @test_turns(tables)
  @sources.grow_to(level_size + 64, 0)
  for edit marks in @crossed_off { marks.grow_to(level_size.round_up(batch.capacity), 0) }

  for back, table in tables {
    turn = table.reverse
    count = list_sources(
      @permitting[min(turn, back)],
      @crossed_off[turn / 8],
      u8(1) << (turn % 8),
      edit @sources,
    )

    for at in 0..count by batch.capacity {
      sources = @sources[at..min(at + batch.capacity, count)]
      @before.gather(@shapes.masks(), sources)
      @shapes.prefetch_masks(@sources[at + sources.size..count].first_items(batch.capacity))
      tables[turn].move_all(@before, edit @after)
      @shapes.add_all(@after, edit @targets)
      if @shapes.size > limit { fail TooManyShapes { limit } }

      targets = @targets[..sources.size]
      @crossed_off[back / 8].grow_to(@shapes.size - @shapes.oldest, 0)
      edit marks = @crossed_off[back / 8][..]
      for target in targets { marks[target] |= u8(1) << (back % 8) }
      show(turn, sources, targets)
    }
  }

  if @level_size() == level_size { return false }
  @shapes.forget_before(@shapes.oldest + level_size)
  for edit marks in @crossed_off { marks.remove_range(0, level_size) }
  @distance += 1
  true
}

fn Wavefront.test_turns(edit self, tables: [TurnTable]) {
  for edit batches in @permitting { batches.clear() }
  for words in @shapes.masks().chunks(batch.capacity * @shapes.width) {
    @before.load(words)
    for turn, table in tables {
      if turn <= table.reverse { @permitting[turn].push(table.test_all(@before)) }
    }
  }
}

// Lists the shapes that a turn moves, and where its bit isn't crossed off. Returns how many.
simd fn list_sources(
  permitting: [Permitting],
  crossed_off: [u8],
  bit: u8,
  edit sources: [u32],
) -> Size {
  simd512.enable()
  var count: Size = 0
  for number, shapes in permitting {
    marks = crossed_off.chunk(number, batch.capacity)[..batch.capacity]
    for part, word in shapes.moving {
      open = word & masks.bitmask_x64(k => marks[64 * part + k] & bit == 0)
      if open == 0 { continue }
      count = batch.list_bits(open, u32(number * batch.capacity + 64 * part), edit sources, count)
    }
  }

  count
}
