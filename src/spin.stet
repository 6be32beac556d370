// A turn and its repeats as permutations of seams, for code that keeps each seam apart.
import ./mask { Mask }
import ./puzzle { Puzzle, Turn }

const most_repeats = 5

pub data Spin {
  cut: List<u32>,
  moved: List<u32>,
  // For the turn made once, twice and so on, where each of `moved` goes.
  repeats: List<List<u32>>,
  // Whether one more repeat puts every seam back.
  comes_around: Bool,
  // The seams that the turn cuts or moves.
  touched: Mask,
}

// Returns a spin for one of each turn and its reverse, if it moves any seam.
pub fn spins_for(puzzle: Puzzle) -> List<Spin> {
  var spins = List<Spin>()
  for number, turn in puzzle.turns {
    if turn.reverse < number { continue }
    spin = Spin.new(puzzle, turn)
    if not spin.moved.is_empty() { spins.push(spin) }
  }

  spins
}

fn Spin.new(puzzle: Puzzle, turn: Turn) -> Spin {
  var cut = List<u32>(), moved = List<u32>()
  var targets = List<u32>.filled_by(puzzle.seams.size, seam => u32(seam))
  for seam, edit target in targets {
    match puzzle.seam_after(seam, turn) {
      none => cut.push(u32(seam))
      some(after) => target = u32(after)
    }

    if target != seam { moved.push(u32(seam)) }
  }

  var repeats = List<List<u32>>(), places = moved.map(seam => targets[seam])
  while places != moved and repeats.size < most_repeats {
    repeats.push(places)
    places = places.map(seam => targets[seam])
  }

  touched = puzzle.mask_of((cut + moved).map(seam => Size(seam)))
  Spin { cut, moved, repeats, comes_around: places == moved, touched }
}

// Whether neither turn can change what the other does, or whether it's permitted.
pub fn Spin.is_apart_from(self, other: Spin) -> Bool {
  not @moved.any(seam => mask.has(other.touched, seam))
    and not other.moved.any(seam => mask.has(@touched, seam))
}

// The most repeats that any turn needs to put every seam back, or none if that's more than a few.
pub fn longest_period(spins: [Spin]) -> Size? {
  if not spins.all(spin => spin.comes_around) { return none }
  (spins.map(spin => spin.repeats.size).max() else 0) + 1
}
