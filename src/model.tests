// A slow and obvious model of a glued puzzle, for the tests to compare with. It follows the pieces
// themselves, and takes nothing from the program but the cycles and seams that were read.
import ./puzzle { Puzzle, Turn }

// The glued pairs of places, in order.
pub type Pattern = List<(Size, Size)>

pub fn neighbors(puzzle: Puzzle) -> Pattern { puzzle.seams.map(seam => (seam.low, seam.high)) }

pub fn separates(turn: Turn, a: Size, b: Size) -> Bool {
  [a, b].count(place => turn.destinations[place] is not none) == 1
}

pub fn pair_after(turn: Turn, a: Size, b: Size) -> (Size, Size) {
  (x, y) = (turn.destinations[a] else a, turn.destinations[b] else b)
  if x < y { (x, y) } else { (y, x) }
}

pub fn after(pattern: Pattern, turn: Turn) -> Pattern? {
  if pattern.any(((a, b)) => separates(turn, a, b)) { return none }
  pattern.map(((a, b)) => pair_after(turn, a, b)).sorted()
}

// Makes the turns of a printed route, or returns none if one is unknown or jammed.
pub fn follow(puzzle: Puzzle, start: Pattern, route: Str) -> Pattern? {
  var pattern = start
  for name in single_turns(puzzle, route) {
    pattern = try after(pattern, try puzzle.turns.first_where(turn => turn.name == name))
  }

  pattern
}

// Returns the name of each turn in a printed route, where a pair is two turns.
pub fn single_turns(puzzle: Puzzle, route: Str) -> List<Text> {
  var names = List<Text>()
  for word in route.words() {
    match puzzle.turns.first_where(turn => short_form(puzzle, turn) == "{word}") {
      some(turn) => names.grow_by(2, turn.name)
      none => names.push(word)
    }
  }

  names
}

// Writes a route a turn at a time. A turn joins the word before it, if that's the same turn alone.
pub fn written(puzzle: Puzzle, route: [Size]) -> Text {
  var words = List<Text>()
  for number in route {
    turn = puzzle.turns[number]
    if words.last() == turn.name and short_form(puzzle, turn) is some(pair) {
      words[words.size - 1] = pair
    } else {
      words.push(turn.name)
    }
  }

  words.join(" ")
}

// Returns the word for a turn that's made twice, or none if another turn has taken that name.
fn short_form(puzzle: Puzzle, turn: Turn) -> Text? {
  doubled = turn.name.replace("'", "") + "2"
  if puzzle.turns.any(other => other.name == doubled) { return none }
  if turn.name.has('\'') { "{doubled}'" } else { doubled }
}

// Returns every pattern that can be reached, with the fewest turns that it takes.
pub fn distances(puzzle: Puzzle, start: Pattern) -> Map<Pattern, Int> {
  var found = Map.of_pairs([(start, 0)]), waiting = Deque<(Pattern, Int)>()
  waiting.push_back((start, 0))
  while waiting.pop_front() is some((pattern, distance)) {
    for turn in puzzle.turns {
      if after(pattern, turn) is some(next) and not found.has(next) {
        found[next] = distance + 1
        waiting.push_back((next, distance + 1))
      }
    }
  }

  found
}

// Returns the pairs of pieces that some permitted turn separates in some reachable arrangement. An
// arrangement gives the place of each piece, and `glue` is the pairs of pieces that are glued.
pub fn separable_pieces(puzzle: Puzzle, glue: Pattern) -> Set<(Size, Size)> {
  start = List<Size>.filled_by(puzzle.pieces.size, piece => piece)
  var seen = Set.of([start]), waiting: List<List<Size>> = [start], parted = Set<(Size, Size)>()
  while waiting.pop() is some(places) {
    for turn in puzzle.turns {
      if glue.any(((a, b)) => separates(turn, places[a], places[b])) { continue }
      for b in 0..places.size {
        for a in 0..b {
          if separates(turn, places[a], places[b]) { parted.add((a, b)) }
        }
      }

      next = places.map(place => turn.destinations[place] else place)
      if seen.add(next) { waiting.push(next) }
    }
  }

  parted
}

pub fn full_glue(puzzle: Puzzle, glue: Pattern) -> Pattern {
  parted = separable_pieces(puzzle, glue)
  neighbors(puzzle).filter(pair => not parted.has(pair))
}

// Returns where each place goes, in each rearrangement that takes seams to seams and turns to
// turns. It tries them all, so it's only for a handful of pieces.
pub fn symmetries(puzzle: Puzzle) -> List<List<Size>> {
  var orders: List<List<Size>> = [[]]
  all = List<Size>.filled_by(puzzle.pieces.size, place => place)
  for _ in all {
    orders = orders.flat_map(order => all.filter(p => not order.has(p)).map(p => order + [p]))
  }

  seams = neighbors(puzzle)
  orders.filter(places => {
    image(seams, places) == seams and puzzle.turns.all(turn => {
      puzzle.turns.any(other => {
        all.all(p => other.destinations[places[p]] == turn.destinations[p].map(to => places[to]))
      })
    })
  })
}

pub fn image(pattern: Pattern, places: [Size]) -> Pattern {
  pairs = pattern.map(((a, b)) => (places[a], places[b]))
  pairs.map(((a, b)) => if a < b { (a, b) } else { (b, a) }).sorted()
}

// Returns the fewest turns from a pattern to any of the ends, and of those the first in the order
// that the turns were described.
pub fn first_route(puzzle: Puzzle, start: Pattern, ends: [Pattern]) -> List<Size>? {
  var seen = Set.of([start]), waiting = Deque<(Pattern, List<Size>)>()
  waiting.push_back((start, []))
  while waiting.pop_front() is some((pattern, route)) {
    if ends.has(pattern) { return route }
    for number, turn in puzzle.turns {
      if after(pattern, turn) is some(next) and seen.add(next) {
        waiting.push_back((next, route + [number]))
      }
    }
  }

  none
}
