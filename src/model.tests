// A slow and obvious model of a glued puzzle, for the tests to compare with. It follows the pieces
// themselves, and takes nothing from the program but the cycles that were read.
import random
import ./atlas { Atlas }
import ./description { Design }
import ./explorer
import ./mask
import ./puzzle { Puzzle, Turn }
import ./shape_limit { ShapeCount, TooManyShapes }
import ./tree { Tree }
import ./turn_table

// The glued pairs of places, in order.
pub type Pattern = List<(Size, Size)>

pub fn pattern_of(puzzle: Puzzle, bonds: [u64]) -> Pattern {
  mask.seams(bonds).map(seam => (puzzle.seams[seam].low, puzzle.seams[seam].high))
}

pub fn patterns_in(puzzle: Puzzle, atlas: Atlas) -> List<Pattern> {
  List.filled_by(atlas.shapes.size, shape => pattern_of(puzzle, atlas.shapes.mask(shape)))
}

pub fn separates(turn: Turn, a: Size, b: Size) -> Bool {
  [a, b].count(place => turn.destinations[place] is not none) == 1
}

pub fn pair_after(turn: Turn, a: Size, b: Size) -> (Size, Size) {
  (x, y) = (turn.destinations[a] else a, turn.destinations[b] else b)
  if x < y { (x, y) } else { (y, x) }
}

pub fn after(pattern: Pattern, turn: Turn) -> Pattern? {
  if pattern.any(((a, b)) => separates(turn, a, b)) { return none }
  pattern.map(((a, b)) => pair_after(turn, a, b)).sorted()
}

// Makes the turns of a printed route, or returns none if one is unknown or jammed.
pub fn follow(puzzle: Puzzle, start: Pattern, route: Str) -> Pattern? {
  var pattern = start
  for name in single_turns(puzzle, route) {
    pattern = try after(pattern, try puzzle.turns.first_where(turn => turn.name == name))
  }

  pattern
}

// Returns the name of each turn in a printed route, where a pair is two turns.
pub fn single_turns(puzzle: Puzzle, route: Str) -> List<Text> {
  var names = List<Text>()
  for word in route.words() {
    match puzzle.turns.first_where(turn => short_form(puzzle, turn) == "{word}") {
      some(turn) => names.grow_by(2, turn.name)
      none => names.push(word)
    }
  }

  names
}

// Writes a route a turn at a time. A turn joins the word before it, if that's the same turn alone.
pub fn written(puzzle: Puzzle, route: [Size]) -> Text {
  var words = List<Text>()
  for number in route {
    turn = puzzle.turns[number]
    if words.last() == turn.name and short_form(puzzle, turn) is some(pair) {
      words[words.size - 1] = pair
    } else {
      words.push(turn.name)
    }
  }

  words.join(" ")
}

// Returns the word for a turn that's made twice, or none if another turn has taken that name.
fn short_form(puzzle: Puzzle, turn: Turn) -> Text? {
  doubled = turn.name.replace("'", "") + "2"
  if puzzle.turns.any(other => other.name == doubled) { return none }
  if turn.name.has('\'') { "{doubled}'" } else { doubled }
}

// Returns every pattern that can be reached, with the fewest turns that it takes.
pub fn distances(puzzle: Puzzle, start: Pattern) -> Map<Pattern, Int> {
  var found = Map.of_pairs([(start, 0)]), waiting = Deque<(Pattern, Int)>()
  waiting.push_back((start, 0))
  while waiting.pop_front() is some((pattern, distance)) {
    for turn in puzzle.turns {
      if after(pattern, turn) is some(next) and not found.has(next) {
        found[next] = distance + 1
        waiting.push_back((next, distance + 1))
      }
    }
  }

  found
}

// Returns the pairs of pieces that some permitted turn separates in some reachable arrangement. An
// arrangement gives the place of each piece, and `glue` is the pairs of pieces that are glued.
pub fn separable_pieces(puzzle: Puzzle, glue: Pattern) -> Set<(Size, Size)> {
  start = List<Size>.filled_by(puzzle.pieces.size, piece => piece)
  var seen = Set.of([start]), waiting: List<List<Size>> = [start], parted = Set<(Size, Size)>()
  while waiting.pop() is some(places) {
    for turn in puzzle.turns {
      if glue.any(((a, b)) => separates(turn, places[a], places[b])) { continue }
      for b in 0..places.size {
        for a in 0..b {
          if separates(turn, places[a], places[b]) { parted.add((a, b)) }
        }
      }

      next = places.map(place => turn.destinations[place] else place)
      if seen.add(next) { waiting.push(next) }
    }
  }

  parted
}

pub fn full_glue(puzzle: Puzzle, glue: Pattern) -> Pattern {
  parted = separable_pieces(puzzle, glue)
  puzzle.seams.map(seam => (seam.low, seam.high)).filter(pair => not parted.has(pair))
}

// Returns where each place goes, in each rearrangement that takes seams to seams and turns to
// turns. It tries them all, so it's only for a handful of pieces.
pub fn symmetries(puzzle: Puzzle) -> List<List<Size>> {
  var orders: List<List<Size>> = [[]]
  all = List<Size>.filled_by(puzzle.pieces.size, place => place)
  for _ in all {
    orders = orders.flat_map(order => all.filter(p => not order.has(p)).map(p => order + [p]))
  }

  seams = puzzle.seams.map(seam => (seam.low, seam.high))
  orders.filter(places => {
    image(seams, places) == seams and puzzle.turns.all(turn => {
      puzzle.turns.any(other => {
        all.all(p => other.destinations[places[p]] == turn.destinations[p].map(to => places[to]))
      })
    })
  })
}

pub fn image(pattern: Pattern, places: [Size]) -> Pattern {
  pairs = pattern.map(((a, b)) => (places[a], places[b]))
  pairs.map(((a, b)) => if a < b { (a, b) } else { (b, a) }).sorted()
}

// Returns the fewest turns from a pattern to any of the ends, and of those the first in the order
// that the turns were described.
pub fn first_route(puzzle: Puzzle, start: Pattern, ends: [Pattern]) -> List<Size>? {
  var seen = Set.of([start]), waiting = Deque<(Pattern, List<Size>)>()
  waiting.push_back((start, []))
  while waiting.pop_front() is some((pattern, route)) {
    if ends.has(pattern) { return route }
    for number, turn in puzzle.turns {
      if after(pattern, turn) is some(next) and seen.add(next) {
        waiting.push_back((next, route + [number]))
      }
    }
  }

  none
}

// Makes up a puzzle of six pieces, and copies its turns and neighbors by a rearrangement, over and
// over, so that it has symmetries. Sometimes one more turn spoils some, or repeats another.
pub fn symmetric_puzzle(seed: u32) -> Puzzle {
  var rng = random.new(seed)
  all = List<Size>.filled_by(6, place => place)
  var moved = rng.sample(all, rng.between(2, 4)), pair = rng.sample(all, 2)
  (next, split) = (rng.sample(all, 6), rng.between(1, moved.size))
  var text = "pieces p0 p1 p2 p3 p4 p5\n"
  for turn in 0..rng.between(6, 7) {
    if turn == 6 and rng.chance(0.5) { moved = rng.sample(all, moved.size) }
    cycles = moved.chunks(split).map(cycle => "({cycle.map(place => "p{place}").join(" ")})")
    line = "{cycles.join(" ")}\nneighbors p{pair[0]}+p{pair[1]}\n"
    if turn == 6 or not text.contains(line) { text.add("turn T{turn} {line}") }
    (moved, pair) = (moved.map(place => next[place]), pair.map(place => next[place]))
  }

  (description.parse(text) catch mistake { panic("{mistake.message}") }).puzzle
}

// Most made-up designs are dead or have very few shapes, so this passes over most of those.
pub fn random_design(seed: u32) -> Design {
  var rng = random.new(seed)
  loop {
    design = made_up_design(edit rng)
    shapes = distances(design.puzzle, pattern_of(design.puzzle, design.bonds)).size
    if shapes > 3 or rng.chance(0.05) { return design }
  }
}

// Makes up a puzzle of up to seven pieces, with cycles of any length, and glues some of them.
fn made_up_design(edit rng: random.Rng) -> Design {
  names = List.filled_by(rng.between(4, 7), i => "p{i}")
  var text = "pieces {names.join(" ")}\n"
  for turn in 0..rng.between(1, 4) {
    moved = rng.sample(names, rng.between(1, 4))
    text.add("turn T{turn} ({moved[0]}")
    for name in moved[1..] {
      text.add(if rng.chance(0.2) { ") ({name}" } else { " {name}" })
    }

    text.add(")\n")
  }

  pairs = List.filled_by(5, _ => rng.sample(names, 2).join("+"))
  text.add("neighbors {pairs.join(" ")}\nglue {pairs[..rng.between(0, 3)].join(" ")}\n")
  description.parse(text) catch mistake { panic("{mistake.message}") }
}

// Returns a design of a larger made-up puzzle, which has between `least` and `most` shapes.
pub fn larger_design(seed: u32, least: Size, most: ShapeCount) -> Design {
  var rng = random.new(seed)
  loop {
    design = made_up_wheels(edit rng)
    found = Atlas.of(design, :given(most)) catch TooManyShapes(_) { continue }
    if found.shapes.size >= least { return design }
  }
}

// Makes up a puzzle of up to 50 pieces, in a few wheels. A wheel's turns move up to all ten of its
// pieces, and leave the other wheels alone, but some more turns take pieces from anywhere. Glue is
// sometimes repeated around a cycle, so that a turn gives a shape again before it has come around.
fn made_up_wheels(edit rng: random.Rng) -> Design {
  var names = List<Text>(), turns = List<List<List<Text>>>(), pairs = List<Text>()
  for wheel in 0..rng.between(2, 5) {
    pieces = List.filled_by(rng.between(4, 10), i => "w{wheel}p{i}")
    names.extend(pieces)
    cycles = made_up_cycles(edit rng, pieces)
    turns.push(cycles)
    if rng.chance(0.4) { turns.push(made_up_cycles(edit rng, rng.sample(pieces, 4))) }

    for _ in 0..rng.between(1, 2) { pairs.push(rng.sample(pieces, 2).join("+")) }
    if cycles.size > 1 and rng.chance(0.5) {
      for i in 0..min(cycles[0].size, cycles[1].size) by rng.between(2, 3) {
        pairs.push("{cycles[0][i]}+{cycles[1][i]}")
      }
    }
  }

  for _ in 0..rng.below(3) {
    turns.push(made_up_cycles(edit rng, rng.sample(names, rng.between(2, 8))))
  }

  var text = "pieces {names.join(" ")}\nneighbors {pairs.join(" ")}\nglue {pairs.join(" ")}\n"
  for number, cycles in turns {
    text.add("turn T{number} {cycles.map(cycle => "({cycle.join(" ")})").join(" ")}\n")
  }

  description.parse(text) catch mistake { panic("{mistake.message}") }
}

// Deals the pieces into cycles of one length. Those that are left over either spin on the spot or
// make a shorter cycle, which takes the turn longer to come around.
fn made_up_cycles(edit rng: random.Rng, pieces: [Text]) -> List<List<Text>> {
  length = rng.between(2, min(pieces.size, 7))
  var cycles = List<List<Text>>()
  for cycle in rng.sample(pieces, pieces.size).chunks(length) {
    if cycle.size == length or rng.chance(0.3) {
      cycles.push(cycle)
    } else {
      for piece in cycle { cycles.push([piece]) }
    }
  }

  cycles
}

// This is the program's atlas, and no part of the model.
pub fn explored(design: Design) -> Atlas { Atlas.of(design, :unlimited) }

// And this is the program's tree.
pub fn tree_of(design: Design) -> Tree {
  explorer.whole_tree(turn_table.tables_for(design.puzzle), design.bonds, :unlimited)
}
