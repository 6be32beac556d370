// Makes up puzzles and designs for the tests, at random.
import random
import ./atlas { Atlas }
import ./description { Design }
import ./mask { Mask }
import ./model
import ./program
import ./puzzle { Puzzle }
import ./shape_limit { ShapeCount, TooManyShapes }

// Returns so many bonds, on any of a puzzle's seams.
pub fn glue(puzzle: Puzzle, count: Size, edit rng: random.Rng) -> Mask {
  puzzle.mask_of(rng.sample(puzzle.all_seams(), count))
}

// Makes up a puzzle of six pieces, and copies its turns and neighbors by a rearrangement, over and
// over, so that it has symmetries. Sometimes one more turn spoils some, or repeats another.
pub fn symmetric_puzzle(seed: u32) -> Puzzle {
  var rng = random.new(seed)
  all = List<Size>.filled_by(6, place => place)
  var moved = rng.sample(all, rng.between(2, 4)), pair = rng.sample(all, 2)
  (next, split) = (rng.sample(all, 6), rng.between(1, moved.size))
  var text = "pieces p0 p1 p2 p3 p4 p5\n"
  for turn in 0..rng.between(6, 7) {
    if turn == 6 and rng.chance(0.5) { moved = rng.sample(all, moved.size) }
    cycles = moved.chunks(split).map(cycle => "({cycle.map(place => "p{place}").join(" ")})")
    line = "{cycles.join(" ")}\nneighbors p{pair[0]}+p{pair[1]}\n"
    if turn == 6 or not text.contains(line) { text.add("turn T{turn} {line}") }
    (moved, pair) = (moved.map(place => next[place]), pair.map(place => next[place]))
  }

  (description.parse(text) catch mistake { panic("{mistake.message}") }).puzzle
}

// Most made-up designs are dead or have very few shapes, so this passes over most of those.
pub fn any_design(seed: u32) -> Design {
  var rng = random.new(seed)
  loop {
    design = small_design(edit rng)
    shapes = model.distances(design.puzzle, program.pattern_of(design.puzzle, design.bonds)).size
    if shapes > 3 or rng.chance(0.05) { return design }
  }
}

// Makes up a puzzle of up to seven pieces, with cycles of any length, and glues some of them.
fn small_design(edit rng: random.Rng) -> Design {
  names = List.filled_by(rng.between(4, 7), i => "p{i}")
  var text = "pieces {names.join(" ")}\n"
  for turn in 0..rng.between(1, 4) {
    moved = rng.sample(names, rng.between(1, 4))
    text.add("turn T{turn} ({moved[0]}")
    for name in moved[1..] {
      text.add(if rng.chance(0.2) { ") ({name}" } else { " {name}" })
    }

    text.add(")\n")
  }

  pairs = List.filled_by(5, _ => rng.sample(names, 2).join("+"))
  text.add("neighbors {pairs.join(" ")}\nglue {pairs[..rng.between(0, 3)].join(" ")}\n")
  description.parse(text) catch mistake { panic("{mistake.message}") }
}

// Returns a design of a larger made-up puzzle, which has between `least` and `most` shapes.
pub fn larger_design(seed: u32, least: Size, most: ShapeCount) -> Design {
  var rng = random.new(seed)
  loop {
    design = wheels_design(edit rng)
    found = Atlas.of(design, :given(most)) catch TooManyShapes(_) { continue }
    if found.shapes.size >= least { return design }
  }
}

// Makes up a puzzle of up to 50 pieces, in a few wheels. A wheel's turns move up to all ten of its
// pieces, and leave the other wheels alone, but some more turns take pieces from anywhere. Glue is
// sometimes repeated around a cycle, so that a turn gives a shape again before it has come around.
fn wheels_design(edit rng: random.Rng) -> Design {
  var names = List<Text>(), turns = List<List<List<Text>>>(), pairs = List<Text>()
  for wheel in 0..rng.between(2, 5) {
    pieces = List.filled_by(rng.between(4, 10), i => "w{wheel}p{i}")
    names.extend(pieces)
    cycles = dealt_cycles(edit rng, pieces)
    turns.push(cycles)
    if rng.chance(0.4) { turns.push(dealt_cycles(edit rng, rng.sample(pieces, 4))) }

    for _ in 0..rng.between(1, 2) { pairs.push(rng.sample(pieces, 2).join("+")) }
    if cycles.size > 1 and rng.chance(0.5) {
      for i in 0..min(cycles[0].size, cycles[1].size) by rng.between(2, 3) {
        pairs.push("{cycles[0][i]}+{cycles[1][i]}")
      }
    }
  }

  for _ in 0..rng.below(3) {
    turns.push(dealt_cycles(edit rng, rng.sample(names, rng.between(2, 8))))
  }

  var text = "pieces {names.join(" ")}\nneighbors {pairs.join(" ")}\nglue {pairs.join(" ")}\n"
  for number, cycles in turns {
    text.add("turn T{number} {cycles.map(cycle => "({cycle.join(" ")})").join(" ")}\n")
  }

  description.parse(text) catch mistake { panic("{mistake.message}") }
}

// Deals the pieces into cycles of one length. Those that are left over either spin on the spot or
// make a shorter cycle, which takes the turn longer to come around.
fn dealt_cycles(edit rng: random.Rng, pieces: [Text]) -> List<List<Text>> {
  length = rng.between(2, min(pieces.size, 7))
  var cycles = List<List<Text>>()
  for cycle in rng.sample(pieces, pieces.size).chunks(length) {
    if cycle.size == length or rng.chance(0.3) {
      cycles.push(cycle)
    } else {
      for piece in cycle { cycles.push([piece]) }
    }
  }

  cycles
}
