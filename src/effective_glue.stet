// Finds the neighbors that no sequence of permitted turns can separate, whether or not they're
// glued.
//
// It starts by supposing that all of them stay together, and carries that mask from each shape to
// those that were found from it. A pair is struck out if a turn cuts it. It isn't enough to look at
// each shape once, since a route can come back to a shape with other pieces at a seam. So a pair is
// also struck out if a crossing brings it a pair that isn't in the mask. Then it starts again,
// until the mask gets through the whole tree.
import ./batch { Batch }
import ./mask { Mask }
import ./puzzle { Puzzle }
import ./tree { Run, Tree }
import ./turn_table { TurnTable }

// A sweep goes on until it has met this many pairs, or to the end of the level where it met one.
// Most of them are the same few, seen from different shapes.
const most_faults = 256

// Seams of a shape whose pairs can be separated.
type Fault { shape: Size, seams: Mask }

type Sweep {
  width: Size,
  // The mask at each shape of one level, and then at those of the next so far.
  masks: List<u64> = [],
  faults: List<Fault> = [],
  before: Batch,
  after: Batch,
}

// Returns the seams of the starting shape whose two pieces always stay together. The tree has to
// have its idle turns.
pub fn find(puzzle: Puzzle, tables: [TurnTable], tree: Tree, bonds: [u64]) -> Mask {
  proved require tree.is_whole(tables, bonds)

  width = puzzle.width()
  var together = puzzle.mask_of(List.filled_by(puzzle.seams.size, seam => seam))
  var sweep = Sweep { width, before: Batch.new(width), after: Batch.new(width) }
  while together != bonds {
    sweep.carry(tables, tree, together)
    if sweep.faults.is_empty() { break }
    for fault in sweep.faults {
      var seams = fault.seams
      for turn in tree.route_back(tables, fault.shape) { seams = tables[turn].carried(seams) }
      together = mask.without(together, seams)
    }
  }

  together
}

fn Sweep.carry(edit self, tables: [TurnTable], tree: Tree, together: [u64]) {
  @faults.clear()
  @masks.clear()
  @masks.extend(together)
  for number, level in tree.levels {
    for run in tree.runs_from(number) {
      @follow(tables[run.turn], tree, run)
      if @faults.size >= most_faults { return }
    }

    if not @faults.is_empty() { return }
    @masks.remove_range(0, level.size * @width)
  }
}

fn Sweep.follow(edit self, table: TurnTable, tree: Tree, run: Run) {
  first = tree.levels[run.level].first
  @turn(table, first, tree.parents[run.start.shapes..run.end.shapes])
  stored = @masks.size
  @masks.grow_by(@after.size * @width, 0)
  @after.copy_to(edit @masks[stored..])

  @turn(table, first, tree.sources[run.start.crossings..run.end.crossings])
  targets = tree.targets[run.start.crossings..run.end.crossings]
  @before.gather(@masks, targets)
  if @before.is_like(@after) { return }
  for i, target in targets {
    missing = mask.without(@before.mask(i), @after.mask(i))
    if not mask.is_empty(missing) {
      @faults.push(Fault { shape: first + target, seams: missing })
    }
  }
}

// Makes a turn on the masks at these positions, and notes the pairs that it cuts.
fn Sweep.turn(edit self, table: TurnTable, first: Size, sources: [u32]) {
  @before.gather(@masks, sources)
  table.move_all(@before, edit @after)
  if not @before.overlaps(table.cut) { return }
  for i, source in sources {
    together = @before.mask(i)
    if table.permits(together) { continue }
    kept = mask.without(together, table.cut)
    @faults.push(Fault { shape: first + source, seams: mask.without(together, kept) })
  }
}
