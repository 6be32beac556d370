// A quick search for ways to rotate and reflect a puzzle, which may miss some. A *likeness*
// rearranges the seams so that each turn does to them what some turn does. Designs that it takes to
// each other have atlases that are just alike, so a survey only has to explore one of them. Missing
// a likeness costs time, and changes no answer.
//
// Every symmetry gives a likeness. But a likeness needn't fit what the turns do to the pieces, so
// it doesn't show that two designs are the same puzzle.
import ./puzzle { Place, Puzzle }

pub const most_likenesses = 256

// The search gives up after about this many simple steps, which take a few milliseconds, as some
// puzzles have a vast number of dead ends.
const most_steps = 2_000_000

// Where each seam goes.
pub type Likeness = List<Size>

// The places that some of the pieces have been put in so far, such that neighbors stay neighbors.
type Placement {
  puzzle: read Puzzle,
  neighbors: List<List<Place>>,
  // The pieces that have neighbors. Each comes after one of those, if any order allows it.
  order: List<Place>,
  places: List<Place?>,
  is_taken: List<Bool>,
}

// Returns some of the puzzle's likenesses, and first the one that moves nothing.
pub fn find(puzzle: Puzzle) -> List<Likeness> {
  seams = puzzle.all_seams()
  turns = Set.of(puzzle.turns.map(turn => seams.map(seam => puzzle.seam_after(seam, turn))))
  var found = Set.of([seams]), placement = Placement.new(puzzle)
  if placement.order.is_empty() { return found.keys() }

  // For each piece that's placed or being placed, the places that are left to try.
  var untried: List<List<Place>> = [placement.places_for(placement.order[0])]
  var steps = 0
  while not untried.is_empty() and found.size < most_likenesses and steps < most_steps {
    (depth, piece) = (untried.size - 1, placement.order[untried.size - 1])
    if placement.places[piece].take() is some(left) { placement.is_taken[left] = false }
    place = untried[depth].pop() else {
      untried.pop()
      continue
    }

    (placement.places[piece], placement.is_taken[place]) = (place, true)
    if placement.order.get(depth + 1) is some(next) {
      places = placement.places_for(next)
      steps += 1 + places.size + placement.neighbors[next].size.pow(2)
      untried.push(places)
      continue
    }

    steps += seams.size * turns.size
    if placement.seams_after() is some(likeness) and keeps_turns(likeness, turns) {
      found.add(likeness)
    }
  }

  found.keys()
}

fn Placement.new(puzzle: Puzzle) -> Placement {
  count = puzzle.pieces.size
  var neighbors = List.filled(count, List<Place>())
  for seam in puzzle.seams {
    neighbors[seam.low].push(seam.high)
    neighbors[seam.high].push(seam.low)
  }

  var order = List<Place>(), is_listed = List.filled(count, false), done = 0
  for first in 0..count {
    if neighbors[first].is_empty() or replace(edit is_listed[first], true) { continue }
    order.push(first)
    while order.get(done) is some(piece) {
      done += 1
      for next in neighbors[piece] {
        if not replace(edit is_listed[next], true) { order.push(next) }
      }
    }
  }

  places = List<Place?>.filled(count, none)
  Placement { puzzle, neighbors, order, places, is_taken: List.filled(count, false) }
}

// The free places that are beside all of a piece's neighbors that have been placed.
fn Placement.places_for(self, piece: Place) -> List<Place> {
  beside = @neighbors[piece].filter_map(neighbor => @places[neighbor])
  candidates = if beside.is_empty() { @order[..] } else { @neighbors[beside[0]][..] }
  candidates.filter(place => {
    not @is_taken[place]
      and @neighbors[place].size == @neighbors[piece].size
      and beside.all(other => @neighbors[other].has(place))
  })
}

fn Placement.seams_after(self) -> Likeness? {
  var likeness = Likeness()
  for seam in @puzzle.seams {
    likeness.push(try @puzzle.seam_between(try @places[seam.low], try @places[seam.high]))
  }

  likeness
}

// `turns` has where each turn takes each seam, or none where it cuts it.
fn keeps_turns(likeness: [Size], turns: Set<List<Size?>>) -> Bool {
  var image = List<Size?>.filled(likeness.size, none)
  for turn in turns {
    for seam, target in turn { image[likeness[seam]] = target.map(other => likeness[other]) }
    if not turns.has(image) { return false }
  }

  true
}
