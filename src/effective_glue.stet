// Finds the neighbors that no sequence of permitted turns can separate, whether or not they're
// glued.
//
// It starts by supposing that all of them stay together, and carries that mask from each shape to
// those that were found from it. A pair is struck out if a turn cuts it. It isn't enough to look at
// each shape once, since a route can come back to a shape with other pieces at a seam. So a pair is
// also struck out if a crossing brings it a pair that isn't in the mask. Then it starts again,
// until the mask gets through the whole tree.
part proofs/effective_glue

import ./batch { Batch }
import ./mask { Mask }
import ./puzzle { Puzzle }
import ./reach { is_permitted }
import ./tree { Run, Tree }
import ./turn_table { TurnTable, are_reversible }

// A sweep goes on until it has met this many pairs, or to the end of the level where it met one.
// Most of them are the same few, seen from different shapes.
const most_faults = 256

// Seams of a shape whose pairs can be separated.
type Fault { shape: Size, seams: Mask }

type Sweep {
  width: Size,
  // The mask at each shape of one level, and then at those of the next so far.
  masks: List<u64> = [],
  faults: List<Fault> = [],
  before: Batch,
  after: Batch,
  // The mask at every shape so far.
  all: ProofOnly<List<List<u64>>> = proof_only([]),
}
  claim @width > 0 and @before.planes.size == @width and @after.planes.size == @width

// Returns the seams of the starting shape whose two pieces always stay together. The tree has to
// have its idle turns.
pub fn find(puzzle: Puzzle, tables: [TurnTable], tree: Tree, bonds: [u64]) -> Mask {
  require bonds.size == puzzle.width()
  proved require tree.is_whole(tables, bonds)

  // No turn of any route that the glue permits would cut a bond on one of these seams.
  claim result.size == bonds.size and every route: List<Size> {
    if is_permitted(tables, bonds, route) { is_permitted(tables, result, route) }
  }

  width = puzzle.width()
  var together = puzzle.mask_of(puzzle.all_seams())
  var sweep = Sweep { width, before: Batch.new(width), after: Batch.new(width) }
  while together != bonds {
    invariant together.size == width and sweep.width == width

    if sweep.carry(tables, tree, together) {
      prove every route: List<Size> {
        if is_permitted(tables, bonds, route) { is_permitted(tables, together, route) }
      } by {
        masks_follow_route(tree, tables, sweep.all, 0, route)
      }

      return together
    }

    for fault in sweep.faults {
      var seams = fault.seams
      for turn in tree.route_back(tables, fault.shape) { seams = tables[turn].carried(seams) }
      together = mask.without(together, seams)
    }
  }

  together
}

// Returns whether the mask gets through the whole tree. If it doesn't, there are faults.
fn Sweep.carry(edit self, tables: [TurnTable], tree: Tree, together: [u64]) -> Bool {
  proved require tree.is_sound(tables)
    and together.size == @width
    and tree.search.start().size == @width
  claim @width == old @width
  claim if result {
    @all.first() == together and gets_through(@all, tables, tree, tree.runs.size)
  }

  @faults.clear()
  @masks.clear()
  @masks.extend(together)
  @all = proof_only([together])
  for number, level in tree.levels {
    spec first_run = tree.first_run_of(number)

    invariant @width == old @width
      and @all.first() == together
      and @all.size == tree.first_shape_from(first_run)
    invariant mask.are_end_to_end(@masks, @width, @all, tree.first_shape_of(number))
      and gets_through(@all, tables, tree, first_run)

    proof tree.level_is_laid_out(tables, number)
    var is_faultless = true
    for i, run in tree.runs_from(number) {
      invariant @width == old @width
        and @all.first() == together
        and @all.size == tree.first_shape_from(level.first_run + i)
      invariant mask.are_end_to_end(@masks, @width, @all, level.first)
      invariant if is_faultless { gets_through(@all, tables, tree, level.first_run + i) }

      spec earlier = @all
      if not @follow(tables, tree, run) { is_faultless = false }
      proof if is_faultless {
        through_one_more(earlier, @all, tables, tree, level.first_run + i)
      }

      if @faults.size >= most_faults { return false }
    }

    if not is_faultless { return false }
    @masks.remove_range(0, level.size * @width)
  }

  true
}

// Carries the masks along a run's links, and returns whether it met no fault.
fn Sweep.follow(edit self, tables: [TurnTable], tree: Tree, run: Run) -> Bool {
  proved require are_reversible(tables, @width)
    and run.level < tree.levels.size
    and @all.size == run.start.shapes
  proved require mask.are_end_to_end(@masks, @width, @all, tree.levels[run.level].first)
  claim @width == old @width and @all.size == run.end.shapes and (old @all).is_prefix_of(@all)
  claim mask.are_end_to_end(@masks, @width, @all, tree.levels[run.level].first)
  claim if result { gets_along(@all, tables, tree, run) }

  (table, first) = (tables[run.turn], tree.levels[run.level].first)
  parents = tree.parents[run.start.shapes..run.end.shapes]
  are_parents_uncut = @turn(table, first, parents)
  @keep_turned(first)

  sources = tree.sources[run.start.crossings..run.end.crossings]
  targets = tree.targets[run.start.crossings..run.end.crossings]
  are_sources_uncut = @turn(table, first, sources)
  @before.gather(@masks, targets)
  if @before.is_like(@after) { return are_parents_uncut and are_sources_uncut }

  for i, target in targets {
    missing = mask.without(@before.mask(i), @after.mask(i))
    if not mask.is_empty(missing) {
      @faults.push(Fault { shape: first + target, seams: missing })
    }
  }

  false
}

// Makes a turn on the masks at these positions, and notes the pairs that it cuts. Returns whether
// it cut none.
fn Sweep.turn(edit self, table: TurnTable, first: Size, sources: [u32]) -> Bool {
  proved require table.cut.size == @width and mask.are_end_to_end(@masks, @width, @all, first)
  claim @width == old @width
    and @masks == old @masks
    and @all == old @all
    and @after.size == sources.size
  claim every i, source in sources {
    first + source < @all.size
      and @all[first + source].size == @width
      and @after.at(i) == table.after(@all[first + source])
      and (table.allows(@all[first + source]) or not result)
  }

  @before.gather(@masks, sources)
  table.move_all(@before, edit @after)
  if not @before.overlaps(table.cut) { return true }

  for i, source in sources {
    together = @before.mask(i)
    if table.permits(together) { continue }
    kept = mask.without(together, table.cut)
    @faults.push(Fault { shape: first + source, seams: mask.without(together, kept) })
  }

  false
}

// Keeps the masks that were just turned, as those of the next shapes.
inline fn Sweep.keep_turned(edit self, first: Size) {
  proved require mask.are_end_to_end(@masks, @width, @all, first)
  claim mask.are_end_to_end(@masks, @width, @all, first) and @width == old @width
  claim @all.size == old @all.size + old @after.size and (old @all).is_prefix_of(@all)
  claim every n in old @all.size..@all.size { @all[n] == (old @after).at(n - old @all.size) }

  stored = @masks.size
  @masks.grow_by(@after.size * @width, 0)
  @after.copy_to(edit @masks[stored..])
  @all = proof_only(@all + range_list(0, @after.size).map(i => @after.at(i)))
}
