// A puzzle without its glue: the pieces, the turns, and the seams where glue can go.
import ./mask { Mask }

// A place for a piece, which has the name of the piece that starts there.
pub type Place = Size

// Two neighboring places. A bond is glue on a seam.
pub data Seam { low: Place, high: Place } where low < high

pub data Turn {
  name: Text,
  // Where the turn takes the piece in each place, or none if it leaves that piece behind. A piece
  // that spins on the spot, like a cube's center, goes to its own place.
  destinations: List<Place?>,
  // The number of the turn that undoes this one, which may be its own.
  reverse: Size,
}

pub type Puzzle {
  pub readonly pieces: List<Text>,
  pub readonly turns: List<Turn>,
  pub readonly seams: List<Seam>,
  seam_numbers: Map<Seam, Size>,
}
  claim can_be_undone(@turns)
  // Each seam has one number.
  claim every number, seam in @seams { @seam_numbers.get(seam) == number }
  claim every seam, number in @seam_numbers { @seams.get(number) == seam }

pub fn Seam.between(a: Place, b: Place) -> Seam { Seam { low: min(a, b), high: max(a, b) } }

// Returns the turn, followed by its reverse unless it's its own. `number` is the first one's.
pub fn with_reverse(name: Str, destinations: [Place?], number: Size) -> List<Turn> {
  proved require is_rearrangement(destinations)
  claim 1 <= result.size <= 2 and result[0].destinations == destinations
  claim every i, turn in result {
    turn.reverse == number + result.size - 1 - i and result[result.size - 1 - i].undoes(turn)
  }

  var origins = List<Place?>.filled(destinations.size, none)
  for place, destination in destinations {
    invariant every there, origin in origins {
      if origin is some(here) { here < place and destinations[here] == there }
    }

    invariant every here in 0..place {
      if destinations[here] is some(there) { origins[there] == here }
    }

    if destination is some(there) { origins[there] = place }
  }

  if origins == destinations { return [Turn { name, destinations, reverse: number }] }
  [
    Turn { name, destinations, reverse: number + 1 },
    Turn { name: "{name}'", destinations: origins, reverse: number },
  ]
}

// A turn cuts a seam if it takes the piece on one side and leaves the other.
pub fn Turn.cuts(self, seam: Seam) -> Bool {
  (@destinations[seam.low] is none) != (@destinations[seam.high] is none)
}

// Returns where the two pieces at a seam are after the turn, or none if it separates them.
pub fn Turn.carry(self, seam: Seam) -> Seam? {
  match (@destinations[seam.low], @destinations[seam.high]) {
    (some(a), some(b)) => Seam.between(a, b)
    (none, none) => seam
    else => none
  }
}

// Pieces that turn together stay neighbors, so the seams are `neighbors` and every pair of places
// that the turns can carry them to.
pub fn Puzzle.new(take pieces: List<Text>, take turns: List<Turn>, neighbors: [Seam]) -> Puzzle {
  proved require can_be_undone(turns)

  var found = Set.of(neighbors), waiting = found.keys()
  while waiting.pop() is some(seam) {
    for turn in turns {
      if turn.carry(seam) is some(carried) and found.add(carried) { waiting.push(carried) }
    }
  }

  seams = found.keys().sorted_by(seam => (seam.low, seam.high))
  var seam_numbers = Map<Seam, Size>()
  prove every j in 0..seams.size {
    every i in 0..j { seams[i] != seams[j] }
  }

  for number, seam in seams {
    invariant every i in 0..number { seam_numbers.get(seams[i]) == i }
    invariant every known, i in seam_numbers { seams.get(i) == known }

    seam_numbers[seam] = number
  }

  Puzzle { pieces, turns, seams, seam_numbers }
}

// The number of words in each of this puzzle's masks.
pub fn Puzzle.width(self) -> Size { max(@seams.size.ceil_div(64), 1) }

// The number of each seam, in order.
pub fn Puzzle.all_seams(self) -> List<Size> { List<Size>.filled_by(@seams.size, seam => seam) }

pub fn Puzzle.mask_of(self, seams: [Size]) -> Mask { mask.of(@width(), seams) }

// Returns the number of the seam between two places, or none if they aren't neighbors.
pub fn Puzzle.seam_between(self, a: Place, b: Place) -> Size? {
  if a == b { none } else { @seam_numbers.get(Seam.between(a, b)) }
}

// Returns the seam that a turn carries this one to, or none if it cuts it.
pub fn Puzzle.seam_after(self, seam: Size, turn: Turn) -> Size? {
  claim (result is none) == @separates(turn, seam)
  claim if result is some(target) { @carries(turn, seam, target) }

  carried = try turn.carry(@seams[seam])
  @seam_numbers.get(carried) else panic("the seams include all that turns lead to")
}

// What a turn does to the pieces, for claims.
pub spec fn Turn.takes(self, place: Int) -> Bool {
  0 <= place < @destinations.size and @destinations[place] is not none
}

pub spec fn Turn.place_after(self, place: Int) -> Int {
  if 0 <= place < @destinations.size and @destinations[place] is some(there) {
    there
  } else {
    place
  }
}

// Whether a turn takes one of the two pieces at a seam and leaves the other.
pub spec fn Puzzle.separates(self, turn: Turn, seam: Int) -> Bool {
  0 <= seam < @seams.size and turn.takes(@seams[seam].low) != turn.takes(@seams[seam].high)
}

// Whether a turn keeps the two pieces at one seam together, and puts them at another.
pub spec fn Puzzle.carries(self, turn: Turn, from: Int, to: Int) -> Bool {
  if not (0 <= from < @seams.size and 0 <= to < @seams.size) { return false }
  (a, b) = (turn.place_after(@seams[from].low), turn.place_after(@seams[from].high))
  not @separates(turn, from) and @seams[to].low == min(a, b) and @seams[to].high == max(a, b)
}

// The pieces that are taken fill just the places that they leave.
pub spec fn is_rearrangement(destinations: [Place?]) -> Bool {
  every place, destination in destinations {
    if destination is some(there) {
      there < destinations.size
        and destinations[there] is not none
        and (every other in 0..destinations.size { other == place or destinations[other] != there })
        and (any origin in 0..destinations.size { destinations[origin] == place })
    }
  }
}

// It takes the same pieces as the other turn, and puts each one back.
pub spec fn Turn.undoes(self, other: Turn) -> Bool {
  every place: Place {
    @takes(place) == other.takes(place) and @place_after(other.place_after(place)) == place
  }
}

pub spec fn can_be_undone(turns: [Turn]) -> Bool {
  every number, turn in turns {
    turn.reverse < turns.size
      and turns[turn.reverse].reverse == number
      and turns[turn.reverse].undoes(turn)
  }
}

// A turn's reverse cuts the same seams, and takes each of the others back.
pub proof fn Puzzle.seams_come_back(self, turn: Turn, back: Turn) {
  require back.undoes(turn)
  claim every seam in 0..@seams.size { @separates(back, seam) == @separates(turn, seam) }
  claim every from in 0..@seams.size {
    every to in 0..@seams.size {
      if @carries(turn, from, to) {
        not @separates(back, to)
          and every last in 0..@seams.size { not @carries(back, to, last) or last == from }
      }
    }
  }
}
