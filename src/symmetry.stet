// Finds a puzzle's rotations and reflections. A *symmetry* rearranges the seams so that each turn
// becomes a turn. Designs that it takes to each other have atlases that are just alike, so a survey
// only has to explore one of them. Missing a symmetry costs time, and changes no answer.
import ./puzzle { Place, Puzzle }

pub const most_symmetries = 256

// The search gives up after about this many simple steps, which take a few milliseconds, as some
// puzzles have a vast number of dead ends.
const most_steps = 2_000_000

// Where each seam goes.
pub type Symmetry = List<Size>

// It tries to put each piece in some place, so that neighbors stay neighbors.
type Search {
  puzzle: read Puzzle,
  neighbors: List<List<Place>>,
  // The pieces that have neighbors. Each comes after one of those, if any order allows it.
  order: List<Place>,
  places: List<Place?>,
  is_taken: List<Bool>,
}

// Returns some of the puzzle's symmetries, and first the one that moves nothing.
pub fn find(puzzle: Puzzle) -> List<Symmetry> {
  seams = Symmetry.filled_by(puzzle.seams.size, seam => seam)
  turns = Set.of(puzzle.turns.map(turn => seams.map(seam => puzzle.seam_after(seam, turn))))
  var found = Set.of([seams]), search = Search.new(puzzle)
  if search.order.is_empty() { return found.keys() }

  // For each piece that's placed or being placed, the places that are left to try.
  var untried: List<List<Place>> = [search.places_for(search.order[0])]
  var steps = 0
  while not untried.is_empty() and found.size < most_symmetries and steps < most_steps {
    (depth, piece) = (untried.size - 1, search.order[untried.size - 1])
    if search.places[piece].take() is some(left) { search.is_taken[left] = false }
    place = untried[depth].pop() else {
      untried.pop()
      continue
    }

    (search.places[piece], search.is_taken[place]) = (place, true)
    if search.order.get(depth + 1) is some(next) {
      places = search.places_for(next)
      steps += 1 + places.size + search.neighbors[next].size.pow(2)
      untried.push(places)
      continue
    }

    steps += seams.size * turns.size
    if search.seams_after() is some(symmetry) and keeps_turns(symmetry, turns) {
      found.add(symmetry)
    }
  }

  found.keys()
}

fn Search.new(puzzle: Puzzle) -> Search {
  count = puzzle.pieces.size
  var neighbors = List.filled(count, List<Place>())
  for seam in puzzle.seams {
    neighbors[seam.low].push(seam.high)
    neighbors[seam.high].push(seam.low)
  }

  var order = List<Place>(), is_listed = List.filled(count, false), done = 0
  for first in 0..count {
    if neighbors[first].is_empty() or replace(edit is_listed[first], true) { continue }
    order.push(first)
    while order.get(done) is some(piece) {
      done += 1
      for next in neighbors[piece] {
        if not replace(edit is_listed[next], true) { order.push(next) }
      }
    }
  }

  places = List<Place?>.filled(count, none)
  Search { puzzle, neighbors, order, places, is_taken: List.filled(count, false) }
}

// The free places that are beside all of a piece's neighbors that have been placed.
fn Search.places_for(self, piece: Place) -> List<Place> {
  beside = @neighbors[piece].filter_map(neighbor => @places[neighbor])
  candidates = if beside.is_empty() { @order[..] } else { @neighbors[beside[0]][..] }
  candidates.filter(place => {
    not @is_taken[place]
      and @neighbors[place].size == @neighbors[piece].size
      and beside.all(other => @neighbors[other].has(place))
  })
}

fn Search.seams_after(self) -> Symmetry? {
  var symmetry = Symmetry()
  for seam in @puzzle.seams {
    symmetry.push(try @puzzle.seam_between(try @places[seam.low], try @places[seam.high]))
  }

  symmetry
}

// `turns` has where each turn takes each seam, or none where it cuts it.
fn keeps_turns(symmetry: [Size], turns: Set<List<Size?>>) -> Bool {
  var image = List<Size?>.filled(symmetry.size, none)
  for turn in turns {
    for seam, target in turn { image[symmetry[seam]] = target.map(other => symmetry[other]) }
    if not turns.has(image) { return false }
  }

  true
}
