// Spreads out from a shape, one turn at a time. A *level* is all the shapes at one distance from
// the start.
//
// A turn that has been made is crossed off in reverse at the shape that it led to. So each link is
// followed just once, none leads to an earlier level, and only two levels have to be remembered.
part proofs/wavefront

import masks
import cpu/simd512
import ./batch { Batch }
import ./mask
import ./search { Search }
import ./shape_limit { ShapeLimit, TooManyShapes }
import ./shape_set { ShapeSet }
import ./turn_table { Permitting, TurnTable, are_reversible }

// A wavefront can be used for one design after another, and keeps its memory.
pub type Wavefront {
  // It has counted every shape up to this level, and remembers those that are in it.
  pub readonly shapes: ShapeSet,
  pub readonly distance: Size = 0,
  pub readonly level_size: Size = 1,
  // For each 8 turns, a byte for each shape, with a bit for each turn that's crossed off there.
  crossed_off: List<List<u8>>,
  // For each turn that comes before its reverse, the shapes that permit it, a batch at a time.
  // They're of the level that it last advanced from.
  pub readonly permitting: List<List<Permitting>>,
  // Turns are made in the order of their reverses. This one has `source_count` shapes to be made
  // at, and the latest batch of them was `sources[run_start..run_end]`.
  pub readonly turn: Size = 0,
  turns_begun: Size = 0,
  sources: List<u32> = [],
  source_count: Size = 0,
  run_start: Size = 0,
  run_end: Size = 0,
  targets: batch.Numbers = [0; batch.capacity],
  before: Batch,
  after: Batch,
  pub readonly search: ProofOnly<Search> = proof_only(Search.new([])),
}
  claim @before.planes.size == @shapes.width and @after.planes.size == @shapes.width

pub fn Wavefront.new(width: Size, turn_count: Size) -> Wavefront {
  Wavefront {
    shapes: ShapeSet.new(width),
    crossed_off: List.filled(turn_count.ceil_div(8), List<u8>()),
    permitting: List.filled(turn_count, List<Permitting>()),
    before: Batch.new(width),
    after: Batch.new(width),
  }
}

pub fn Wavefront.restart(edit self, tables: [TurnTable], start: [u64]) {
  proved require are_reversible(tables, start.size)
  claim @is_ready(tables) and @search == Search.new(start)

  @shapes.restart(start)
  (@distance, @level_size) = (0, 1)
  for edit marks in @crossed_off { marks.clear() }
  @search = proof_only(Search.new(start))
  proof search.search_starts_sound(tables, start)
}

// Moves on to the next level, or returns false and stays at this one if it's the last.
pub fn Wavefront.advance(edit self, tables: [TurnTable], limit: ShapeLimit) -> Bool {
  proved require @is_ready(tables)
  claim @search.start() == (old @search).start()
  claim if succeeds { @is_ready(tables) and (result or @search.is_whole(tables)) }
  claim if succeeds { @distance == old @distance + Int(result) }
  claim if fails { @is_over(tables, limit.shapes()) }

  @begin_level(tables)
  while @follow_run(tables, limit) {}

  @end_level(tables)
}

// An advance can also be taken in steps, to see the links that it follows. This is the first.
pub fn Wavefront.begin_level(edit self, tables: [TurnTable]) {
  proved require @is_ready(tables)
  claim @is_midway(tables) and @search == old @search
  claim are_tests_of(@permitting, tables, @search)

  test_turns(tables, @shapes, edit @before, edit @permitting)
  @sources.grow_to(@level_size + 64, 0)
  for edit marks in @crossed_off { marks.grow_to(@level_size.round_up(batch.capacity), 0) }
  (@turns_begun, @source_count, @run_end) = (0, 0, 0)
}

// Follows a *run* of links, which `turn` makes from `run_sources` to `run_targets`, or returns
// false if the level has none left. Each new shape is first found by the reverse of the first turn
// that leads back from it.
pub inline fn Wavefront.follow_run(edit self, tables: [TurnTable], limit: ShapeLimit) -> Bool {
  proved require @is_midway(tables)
  claim @search.start() == (old @search).start() and @permitting == old @permitting
  claim if succeeds { @is_midway(tables) }
  claim if succeeds and result { @has_just_extended(old @search) }
  claim if succeeds and not result {
    @search == old @search and @search.has_followed_all(tables, @search.end)
  }

  claim if fails { @is_over(tables, limit.shapes()) }

  while @run_end == @source_count {
    if @turns_begun == tables.size { return false }
    @begin_turn(tables)
  }

  @make_turn(tables)
  if @shapes.size > limit.shapes() { fail TooManyShapes { limit } }
  true
}

// These are positions, with this level's shapes first, and then the next's as they're found.
pub inline fn Wavefront.run_sources(self) -> [u32] { @sources[@run_start..@run_end] }
pub inline fn Wavefront.run_targets(self) -> [u32] { @targets[..@run_end - @run_start] }

// The last step of an advance, which returns what that does.
pub fn Wavefront.end_level(edit self, tables: [TurnTable]) -> Bool {
  proved require @is_midway(tables) and @search.has_followed_all(tables, @search.end)
  claim @is_ready(tables) and @permitting == old @permitting
  claim if result {
    @search == (old @search).next_level()
  } else {
    @search == old @search and @search.is_whole(tables)
  }

  next_size = @shapes.size - @shapes.oldest - @level_size
  if next_size == 0 { return false }
  @shapes.forget_before(@shapes.oldest + @level_size)
  spec both_levels = @crossed_off
  for edit marks in @crossed_off { marks.remove_range(0, @level_size) }
  proof @search.next_level_is_sound(tables)
  proof marks_move_on(both_levels, @crossed_off, tables, @search)
  (@distance, @level_size) = (@distance + 1, next_size)
  @search = proof_only(@search.next_level())
  true
}

fn test_turns(
  tables: [TurnTable],
  shapes: ShapeSet,
  edit scratch: Batch,
  edit permitting: [List<Permitting>],
) {
  proved require scratch.planes.size == shapes.width and shapes.width > 0
  claim scratch.planes.size == shapes.width
  claim are_tested(permitting, tables, shapes.all[shapes.oldest..], shapes.size - shapes.oldest)

  spec level = shapes.all[shapes.oldest..]
  for edit batches in permitting { batches.clear() }
  for number in 0..(shapes.size - shapes.oldest).ceil_div(batch.capacity) {
    invariant are_tested(permitting, tables, level, min(number * batch.capacity, level.size))

    shapes.load(number * batch.capacity, edit scratch)
    spec earlier = permitting
    for turn, table in tables {
      invariant every other in 0..permitting.size {
        if other < turn and other <= tables[other].reverse {
          is_test_of(
            permitting[other],
            tables[other],
            level,
            number * batch.capacity + scratch.size,
          )
        } else {
          permitting[other] == earlier[other]
        }
      }

      invariant every other in 0..turn { other < permitting.size or other > tables[other].reverse }

      if turn <= table.reverse { permitting[turn].push(table.test_all(scratch)) }
    }
  }
}

// Lists the shapes of the level that the next turn has to be made at.
inline fn Wavefront.begin_turn(edit self, tables: [TurnTable]) {
  proved require @is_midway(tables) and @search.has_made(tables, @turns_begun)
  claim @is_midway(tables) and @search == old @search and @permitting == old @permitting

  back = @turns_begun
  turn = tables[back].reverse
  @source_count = list_sources(
    @permitting[min(turn, back)],
    @crossed_off[turn / 8],
    u8(1) << (turn % 8),
    edit @sources,
  )

  proof sources_are_open(@permitting, @crossed_off, tables, @search, turn, @sources, @source_count)
  (@turn, @turns_begun, @run_end) = (turn, back + 1, 0)
}

// Makes the turn at the next batch of those shapes.
fn Wavefront.make_turn(edit self, tables: [TurnTable]) {
  proved require @is_midway(tables) and @run_end != @source_count
  claim @is_midway(tables) and @has_just_extended(old @search) and @permitting == old @permitting

  (@run_start, @run_end) = (@run_end, min(@run_end + batch.capacity, @source_count))
  sources = @sources[@run_start..@run_end]
  @before.gather(@shapes.masks(), sources)
  @shapes.prefetch_masks(@sources[@run_end..@source_count].first_items(batch.capacity))
  tables[@turn].move_all(@before, edit @after)
  @shapes.add_all(@after, edit @targets)

  targets = @targets[..sources.size]
  back = @turns_begun - 1
  spec (earlier, unmarked) = (@search, @crossed_off)
  cross_off(edit @crossed_off[back / 8], @shapes.size - @shapes.oldest, targets, back % 8)
  @search = proof_only(@search.extended(@shapes.all, @turn, sources, targets))
  proof {
    run_extends(earlier, tables, old @shapes, @shapes, @after, @turn, sources, @targets)
    marks_follow_links(unmarked, @crossed_off, tables, earlier, @search, @turn, sources, targets)
    work_goes_on(
      earlier, @search, tables, @permitting, back, @sources, @run_start, @run_end, @source_count,
      targets,
    )
  }
}

// Sets a bit at each target. There are now `count` shapes.
inline fn cross_off(edit marks: List<u8>, count: Size, targets: [u32], bit: Int) {
  claim every position: Size {
    every k in 0..8 {
      has_mark(marks, position, k)
        == (has_mark(old marks, position, k)
          or (k == bit and any target in targets { target == position }))
    }
  }

  marks.grow_to(count, 0)
  edit bytes = marks[..]
  for target in targets { bytes[target] |= u8(1) << bit }
}

// Lists the shapes that a turn moves, and where its bit isn't crossed off. Returns how many.
simd fn list_sources(
  permitting: [Permitting],
  crossed_off: [u8],
  bit: u8,
  edit sources: [u32],
) -> Size {
  claim are_open(sources, result, permitting, crossed_off, bit, permitting.size * batch.capacity)

  simd512.enable()
  var count: Size = 0
  for number, shapes in permitting {
    invariant are_open(sources, count, permitting, crossed_off, bit, number * batch.capacity)

    marks = crossed_off.chunk(number, batch.capacity)[..batch.capacity]
    for part, word in shapes.moving {
      invariant are_open(
        sources,
        count,
        permitting,
        crossed_off,
        bit,
        number * batch.capacity + 64 * part,
      )

      open = word & masks.bitmask_x64(k => marks[64 * part + k] & bit == 0)
      spec first = number * batch.capacity + 64 * part
      prove every position in first..first + 64 {
        has_bit(open, position - first) == is_open(permitting, crossed_off, bit, position)
      }

      if open == 0 { continue }
      count = batch.list_bits(open, u32(number * batch.capacity + 64 * part), edit sources, count)
    }
  }

  count
}

// It's between two advances. It has just the shapes of its search, and remembers those of one
// level.
pub spec fn Wavefront.is_ready(self, tables: [TurnTable]) -> Bool {
  @keeps_up(tables) and @search.end == @shapes.size
}

// It's between two steps of an advance.
pub spec fn Wavefront.is_midway(self, tables: [TurnTable]) -> Bool {
  @keeps_up(tables)
    and are_tests_of(@permitting, tables, @search)
    and @turns_begun <= tables.size
    and @run_end <= @source_count
    and if @turns_begun == 0 {
      @source_count == 0 and @search.has_made(tables, 0)
    } else {
      @turn == tables[@turns_begun - 1].reverse
        and @search.has_made(tables, @turns_begun - 1)
        and is_to_do(@search, tables, @turn, @sources, @run_end, @source_count)
    }
}

// It has found more different shapes than the limit, and each of them can be reached.
pub spec fn Wavefront.is_over(self, tables: [TurnTable], limit: Int) -> Bool {
  @search.is_sound(tables) and @search.shapes.size > limit
}

pub spec fn Wavefront.has_just_extended(self, before: Search) -> Bool {
  @run_start <= @run_end <= @sources.size
    and @run_end - @run_start <= batch.capacity
    and @search.extends(
      before,
      @turn,
      @sources[@run_start..@run_end],
      @targets[..@run_end - @run_start],
    )
}
