// A puzzle without its glue: the pieces, the turns, and the seams where glue can go.
import ./mask { Mask }

// A place for a piece, which has the name of the piece that starts there.
pub type Place = Size

// Two neighboring places. A bond is glue on a seam.
pub data Seam { low: Place, high: Place } where low < high

pub data Turn {
  name: Text,
  // Where the turn takes the piece in each place, or none if it leaves that piece behind. A piece
  // that spins on the spot, like a cube's center, goes to its own place.
  destinations: List<Place?>,
  // The number of the turn that undoes this one, which may be its own.
  reverse: Size,
}

pub type Puzzle {
  pub readonly pieces: List<Text>,
  pub readonly turns: List<Turn>,
  pub readonly seams: List<Seam>,
  seam_numbers: Map<Seam, Size>,
}

pub fn Seam.between(a: Place, b: Place) -> Seam { Seam { low: min(a, b), high: max(a, b) } }

// Returns the turn, followed by its reverse unless it's its own. `number` is the first one's.
pub fn with_reverse(name: Str, destinations: [Place?], number: Size) -> List<Turn> {
  var origins = List<Place?>.filled(destinations.size, none)
  for place, destination in destinations {
    if destination is some(there) { origins[there] = place }
  }

  if origins == destinations { return [Turn { name, destinations, reverse: number }] }
  [
    Turn { name, destinations, reverse: number + 1 },
    Turn { name: "{name}'", destinations: origins, reverse: number },
  ]
}

// A turn cuts a seam if it takes the piece on one side and leaves the other.
pub fn Turn.cuts(self, seam: Seam) -> Bool {
  (@destinations[seam.low] is none) != (@destinations[seam.high] is none)
}

// Returns where the two pieces at a seam are after the turn, or none if it separates them.
pub fn Turn.carry(self, seam: Seam) -> Seam? {
  match (@destinations[seam.low], @destinations[seam.high]) {
    (some(a), some(b)) => Seam.between(a, b)
    (none, none) => seam
    else => none
  }
}

// Pieces that turn together stay neighbors, so the seams are `neighbors` and every pair of places
// that the turns can carry them to.
pub fn Puzzle.new(take pieces: List<Text>, take turns: List<Turn>, neighbors: [Seam]) -> Puzzle {
  var found = Set.of(neighbors), waiting = found.keys()
  while waiting.pop() is some(seam) {
    for turn in turns {
      if turn.carry(seam) is some(carried) and found.add(carried) { waiting.push(carried) }
    }
  }

  seams = found.keys().sorted_by(seam => (seam.low, seam.high))
  var seam_numbers = Map<Seam, Size>()
  for number, seam in seams { seam_numbers[seam] = number }
  Puzzle { pieces, turns, seams, seam_numbers }
}

// The number of words in each of this puzzle's masks.
pub fn Puzzle.width(self) -> Size { max(@seams.size.ceil_div(64), 1) }

pub fn Puzzle.mask_of(self, seams: [Size]) -> Mask { mask.of(@width(), seams) }

// Returns the number of the seam between two places, or none if they aren't neighbors.
pub fn Puzzle.seam_between(self, a: Place, b: Place) -> Size? {
  if a == b { none } else { @seam_numbers.get(Seam.between(a, b)) }
}

// Returns the seam that a turn carries this one to, or none if it cuts it.
pub fn Puzzle.seam_after(self, seam: Size, turn: Turn) -> Size? {
  carried = try turn.carry(@seams[seam])
  @seam_numbers.get(carried) else panic("the seams include all that turns lead to")
}
