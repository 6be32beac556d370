import random
import ./description { Design }
import ./made_up
import ./mask
import ./model { Pattern }
import ./program
import ./puzzle { Turn }
import ./samples

// Returns what a crowd counts with this goal, after setting out twice from a design's first shapes.
fn counted(design: Design, shapes: [u64], goal: Size) -> Size {
  (spins, width) = (spin.spins_for(design.puzzle), design.puzzle.width())
  var crowd = Crowd.new()
  crowd.count(spins, design.puzzle.mask_of([0]), width, goal)  // This must leave nothing behind.
  crowd.restart()
  for _ in 0..2 {
    crowd.count(spins, shapes.first_items(walker_count * width), width, goal)
  }

  crowd.total
}

fn expect_no_more_than_there_are(design: Design) {
  shapes = program.atlas_of(design).shapes

  // This goal leaves the hashes so sparse that a cell that's counted twice would show.
  expect 1 <= counted(design, shapes.masks(), 100 * shapes.size) <= shapes.size
}

test "a crowd never counts more shapes than there are, on any puzzle" (seed: u32) {
  expect_no_more_than_there_are(made_up.any_design(seed))
}

test "a crowd never counts more shapes than there are, where dials leave some shapes the same" {
  expect_no_more_than_there_are(
    description.parse(
      each(
        samples.cube3() + "glue UF+UFR UB+UBL",
        samples.cube3() + "glue U+UF U+UB D+DF FR+UFR",
        samples.cube4() + "glue Ufr+Ufl Ubr+Ubl",
        samples.megaminx() + "glue A+AB+AC+AD+AE+AF L+KL GH+GHL",
        samples.ring(150) + "glue p63+p64+p65+p66+p67+p68 p148+p149",
        "pieces a b c d e f x y\nturn T (a b c d e f)\nturn S (x y)\nneighbors a+b\nglue a+b d+e",
      )
    )
  )
}

test "a crowd counts most of a design's shapes" {
  design = description.parse(samples.cube3() + "glue UF+UFR DB+DBL UL+UBL")
  shapes = program.atlas_of(design).shapes
  expect counted(design, shapes.masks(), shapes.size * 2 / 3) > shapes.size * 2 / 3
}

test "a crowd never counts more shapes than there are, on larger puzzles" (seed: u32) {
  expect_no_more_than_there_are(made_up.larger_design(seed, 50, 3000))
}

// A total can be within the limit by luck, where missed cells make up for some that are counted
// twice. So the tests below look at each thing that the count takes for granted.

// The walkers are in the order of their fingerprints.
fn Crowd.walker_shapes(self, width: Size) -> List<List<u64>> {
  List.filled_by(walker_count, walker => {
    seams = List<Size>.filled_by(@walkers.size, seam => seam)
    mask.of(width, seams.filter(seam => (@walkers[seam][walker % 16] >> (walker / 16)) & 1 == 1))
  })
}

test "walkers only come to shapes that can be reached" (seed: u32) {
  design = made_up.larger_design(seed, 50, 3000)
  (shapes, width) = (program.atlas_of(design).shapes, design.puzzle.width())
  var crowd = Crowd.new(), rng = random.new(seed)
  crowd.start_at(shapes.masks().first_items(3 * width), width)
  expect Set.of(crowd.walker_shapes(width)) == Set.of([0, 1, 2].map(n => shapes.mask(n).list()))

  crowd.wander(spin.spins_for(design.puzzle), 5, edit rng)
  expect crowd.walker_shapes(width).all(bonds => shapes.find(bonds) is not none)
}

// The patterns that these turns alone lead to.
fn cell_of(start: Pattern, dials: [Turn]) -> List<Pattern> {
  var cell: List<Pattern> = [start], done = 0
  while done < cell.size {
    for dial in dials {
      if model.after(cell[done], dial) is some(next) { cell.push_unique(next) }
    }

    done += 1
  }

  cell
}

// The turn that a spin was made from.
fn turn_of(design: Design, dial: Spin) -> Turn {
  puzzle = design.puzzle
  puzzle.turns.first_where(turn => {
    after = List.filled_by(puzzle.seams.size, seam => puzzle.seam_after(seam, turn))
    after.count(target => target is none) == dial.cut.size
      and dial.cut.all(seam => after[seam] is none)
      and List.filled_by(after.size, seam => after[seam] != seam).count(differs => differs)
        == dial.cut.size + dial.moved.size
      and dial.moved.map(seam => u32(after[seam] else 0)) == dial.repeats[0]
  }) else panic("a spin comes from a turn")
}

fn expect_honest_cells(design: Design) {
  (puzzle, width, explored) = (design.puzzle, design.puzzle.width(), program.atlas_of(design))
  spins = spin.spins_for(puzzle)
  var crowd = Crowd.new(), fingerprints = Map<Pattern, u32>()
  crowd.start_at(explored.shapes.masks(), width)
  crowd.dials = crowd.pick_dials(spins)
  for some_shapes in explored.shapes.masks().chunks(walker_count * width) {
    crowd.start_at(some_shapes, width)
    found = crowd.fingerprints(spins)
    for walker, bonds in crowd.walker_shapes(width) {
      fingerprints[program.pattern_of(puzzle, bonds)] = found[walker / 16][walker % 16]
    }
  }

  expect fingerprints.size == explored.shapes.size
  (dials, sizes) =
    (crowd.dials.map(dial => turn_of(design, spins[dial])), cell_sizes(spins, crowd.dials))
  var seen = Set<Pattern>()
  for pattern, fingerprint in fingerprints {
    if seen.has(pattern) { continue }
    cell = cell_of(pattern, dials)
    seen.extend(cell)
    expect cell.all(other => fingerprints.get(other) == fingerprint)
    expect sizes[fingerprint % (1 << most_dials)] <= cell.size
  }
}

test "a cell has one fingerprint, and counts for no more shapes than it has" (seed: u32) {
  expect_honest_cells(made_up.any_design(seed))
  expect_honest_cells(made_up.larger_design(seed, 50, 1000))
}

test "a cell has one fingerprint, and counts for no more than it has, on the supplied puzzles" {
  expect_honest_cells(
    description.parse(
      each(
        samples.cube3() + "glue U+UF U+UB D+DF FR+UFR",
        samples.cube4() + "glue Ufr+Ufl Ubr+Ubl",
        samples.megaminx() + "glue A+AB+AC+AD+AE+AF L+KL GH+GHL",
      )
    )
  )
}
