// A turn as it acts on masks: one test says whether it's permitted, and a few lookups move the
// bonds.
import ./mask { Mask }
import ./puzzle { Puzzle, Turn }

type Shift = Int where 0 <= it <= 56

// For each value of one byte of a mask, the bonds that it turns into in one word of the result.
// Only the bytes and words that a turn connects get a lookup, so tables stay small on wide masks.
type Lookup { source_word: Size, shift: Shift, target_word: Size, images: [u64; 256] }

pub type TurnTable {
  pub readonly reverse: Size,
  cut: Mask,    // the seams that have one piece in the turn
  still: Mask,  // the seams that have neither
  lookups: List<Lookup>,
}

// Returns a table for each of the puzzle's turns.
pub fn tables_for(puzzle: Puzzle) -> List<TurnTable> {
  claim result.size == puzzle.turns.size
  claim every number, table in result { table.is_for(puzzle, puzzle.turns[number]) }

  puzzle.turns.map(turn => TurnTable.new(puzzle, turn))
}

fn TurnTable.new(puzzle: Puzzle, turn: Turn) -> TurnTable {
  claim result.is_for(puzzle, turn)

  var table = TurnTable {
    reverse: turn.reverse,
    cut: mask.empty(puzzle.width()),
    still: mask.empty(puzzle.width()),
    lookups: [],
  }

  for seam in 0..puzzle.seams.size {
    invariant every other in 0..64 * puzzle.width() {
      mask.holds(table.cut, other) == (other < seam and separates(puzzle, turn, other))
    }

    match puzzle.seam_after(seam, turn) {
      none => mask.add(edit table.cut, seam)
      some(target) if target == seam => mask.add(edit table.still, seam)
      some(target) => add_move(edit table.lookups, seam, target)
    }
  }

  table
}

fn add_move(edit lookups: List<Lookup>, source: Size, target: Size) {
  (source_word, shift, target_word) = (source / 64, source % 64 / 8 * 8, target / 64)
  index = lookups.find_where(lookup => {
    (lookup.source_word, lookup.shift, lookup.target_word) == (source_word, shift, target_word)
  }) else lookups.size

  if index == lookups.size {
    lookups.push(Lookup { source_word, shift, target_word, images: [0; 256] })
  }

  for byte, edit image in lookups[index].images {
    if (byte >> (source % 8)) & 1 == 1 { image |= u64(1) << (target % 64) }
  }
}

// Whether the turn can be made without cutting any of these bonds.
pub inline fn TurnTable.permits(self, bonds: [u64]) -> Bool {
  claim result
    == every seam in 0..64 * bonds.size { not (mask.holds(bonds, seam) and mask.holds(@cut, seam)) }

  not mask.overlap(bonds, @cut)
}

// Whether any of these bonds is on a seam that the turn doesn't leave alone.
pub inline fn TurnTable.disturbs(self, bonds: [u64]) -> Bool {
  var disturbed: u64 = 0
  for k, word in bonds { disturbed |= word & ~@still[k] }
  disturbed != 0
}

// Makes the turn on many masks, each of which has to permit it. Going through all of them for one
// lookup at a time keeps that lookup in the cache, and leaves no branch to predict.
pub inline fn TurnTable.move_all(self, width: Size, before: [u64], edit after: [u64]) {
  require width > 0, after.size == before.size

  count = before.size / width
  for i in 0..count {
    for k in 0..width { after[i * width + k] = before[i * width + k] & @still[k] }
  }

  for lookup in @lookups {
    (source, shift, target) = (lookup.source_word, lookup.shift, lookup.target_word)
    for i in 0..count {
      after[i * width + target] |= lookup.images[u8.wrap(before[i * width + source] >> shift)]
    }
  }
}

// Returns the bonds after the turn, or none if it isn't permitted.
pub fn TurnTable.moved(self, bonds: [u64]) -> Mask? {
  if not @permits(bonds) { return none }
  var after = List.filled(bonds.size, u64(0))
  @move_all(bonds.size, bonds, edit after)
  after
}

// Whether a turn takes one of the two pieces at a seam and leaves the other.
spec fn separates(puzzle: Puzzle, turn: Turn, seam: Int) -> Bool {
  0 <= seam < puzzle.seams.size
    and takes(turn, puzzle.seams[seam].low) != takes(turn, puzzle.seams[seam].high)
}

spec fn takes(turn: Turn, place: Size) -> Bool {
  place < turn.destinations.size and turn.destinations[place] is not none
}

spec fn TurnTable.is_for(self, puzzle: Puzzle, turn: Turn) -> Bool {
  @cut.size == puzzle.width()
    and every seam in 0..64 * @cut.size { mask.holds(@cut, seam) == separates(puzzle, turn, seam) }
}

// No permitted turn separates glued pieces, and no turn is refused unless it would.
pub proof fn permits_exactly_the_safe_turns(
  table: TurnTable,
  puzzle: Puzzle,
  turn: Turn,
  bonds: [u64],
) {
  require table.is_for(puzzle, turn), bonds.size == puzzle.width()
  claim table.permits(bonds) == every seam in 0..puzzle.seams.size {
    not (mask.holds(bonds, seam) and separates(puzzle, turn, seam))
  }
}
