// A turn as it acts on masks: one test says whether it's permitted, and a few rotations move the
// bonds.
import masks
import cpu/simd512
import ./batch { Batch, Choice, lanes }
import ./mask { Mask }
import ./puzzle { Puzzle, Turn }

type Distance = Int where 0 <= it < 64

// The permutation of seams is tabled by how far it moves them. These `bits` of a word of the result
// come from one word of the mask, rotated by one distance.
type Shift { source_word: Size, distance: Distance, bits: u64 }

pub type TurnTable {
  pub readonly reverse: Size,
  pub readonly cut: Mask,     // the seams that have one piece in the turn
  pub readonly still: Mask,   // the seams that it leaves where they are
  shifts: List<List<Shift>>,  // for each word of the result
}

// Returns a table for each of the puzzle's turns.
pub fn tables_for(puzzle: Puzzle) -> List<TurnTable> {
  claim result.size == puzzle.turns.size
  claim every number, table in result { table.is_for(puzzle, puzzle.turns[number]) }

  puzzle.turns.map(turn => TurnTable.new(puzzle, turn))
}

fn TurnTable.new(puzzle: Puzzle, turn: Turn) -> TurnTable {
  claim result.is_for(puzzle, turn)

  var table = TurnTable {
    reverse: turn.reverse,
    cut: mask.empty(puzzle.width()),
    still: mask.empty(puzzle.width()),
    shifts: List.filled(puzzle.width(), List<Shift>()),
  }

  for seam in 0..puzzle.seams.size {
    invariant every other in 0..64 * puzzle.width() {
      mask.holds(table.cut, other) == (other < seam and separates(puzzle, turn, other))
    }

    match puzzle.seam_after(seam, turn) {
      none => mask.add(edit table.cut, seam)
      some(target) => {
        if target == seam { mask.add(edit table.still, seam) }
        add_move(edit table.shifts[target / 64], seam, target)
      }
    }
  }

  table
}

fn add_move(edit shifts: List<Shift>, source: Size, target: Size) {
  (source_word, distance) = (source / 64, (target - source).floor_mod(64))
  index = shifts.find_where(shift => (shift.source_word, shift.distance) == (source_word, distance))
    else shifts.size

  if index == shifts.size { shifts.push(Shift { source_word, distance, bits: 0 }) }
  shifts[index].bits |= u64(1) << (target % 64)
}

// Whether the turn can be made without cutting any of these bonds.
pub inline fn TurnTable.permits(self, bonds: [u64]) -> Bool {
  claim result
    == every seam in 0..64 * bonds.size { not (mask.holds(bonds, seam) and mask.holds(@cut, seam)) }

  not mask.overlap(bonds, @cut)
}

// The masks of a batch that permit a turn. It leaves every bond of the `idle` ones where it is.
pub data Permitting { moving: Choice, idle: Choice }

pub simd fn TurnTable.test_all(self, bonds: Batch) -> Permitting {
  simd512.enable()
  var found = Permitting { moving: [0; batch.capacity / 64], idle: [0; batch.capacity / 64] }
  batch.with_width(bonds.planes.size, width => {
    (planes, cut_seams, still_seams) = (bonds.planes[..width], @cut[..width], @still[..width])
    for block in 0..bonds.size.ceil_div(64) {
      var permitted: u64 = 0, idle: u64 = 0
      for part in 0..4 {
        var cut = [u64(0); 16], disturbed = [u64(0); 16]
        for w in 0..width {
          for k in 0..16 {
            cut[k] |= planes[w][64 * block + 16 * part + k] & cut_seams[w]
            disturbed[k] |= planes[w][64 * block + 16 * part + k] & ~still_seams[w]
          }
        }

        permitted |= u64(masks.bitmask_x16(k => cut[k] == 0)) << (16 * part)
        idle |= u64(masks.bitmask_x16(k => disturbed[k] == 0)) << (16 * part)
      }

      permitted &= batch.places_in(block, bonds.size)
      (found.moving[block], found.idle[block]) = (permitted & ~idle, permitted & idle)
    }
  })

  found
}

// Makes the turn on each mask of a batch. A bond that it would cut is left out.
pub simd fn TurnTable.move_all(self, before: Batch, edit after: Batch) {
  simd512.enable()
  after.size = before.size
  for word, shifts in @shifts {
    edit target = after.planes[word]
    for block in 0..before.size.ceil_div(lanes) {
      var moved = [u64(0); lanes]
      for shift in shifts {
        source = before.planes[shift.source_word]
        for k in 0..lanes {
          moved[k] |= source[block * lanes + k].rotate_left(shift.distance) & shift.bits
        }
      }

      for k in 0..lanes { target[block * lanes + k] = moved[k] }
    }
  }
}

// Returns the bonds after the turn, or none if it isn't permitted.
pub fn TurnTable.moved(self, bonds: [u64]) -> Mask? {
  if @permits(bonds) { @carried(bonds) } else { none }
}

// Returns where the turn takes these seams, leaving out those that it cuts.
pub fn TurnTable.carried(self, bonds: [u64]) -> Mask {
  @shifts.map(shifts => {
    var moved: u64 = 0
    for shift in shifts {
      moved |= bonds[shift.source_word].rotate_left(shift.distance) & shift.bits
    }

    moved
  })
}

// Whether a turn takes one of the two pieces at a seam and leaves the other.
spec fn separates(puzzle: Puzzle, turn: Turn, seam: Int) -> Bool {
  0 <= seam < puzzle.seams.size
    and takes(turn, puzzle.seams[seam].low) != takes(turn, puzzle.seams[seam].high)
}

spec fn takes(turn: Turn, place: Size) -> Bool {
  place < turn.destinations.size and turn.destinations[place] is not none
}

spec fn TurnTable.is_for(self, puzzle: Puzzle, turn: Turn) -> Bool {
  @cut.size == puzzle.width()
    and every seam in 0..64 * @cut.size { mask.holds(@cut, seam) == separates(puzzle, turn, seam) }
}

// No permitted turn separates glued pieces, and no turn is refused unless it would.
pub proof fn permits_exactly_the_safe_turns(
  table: TurnTable,
  puzzle: Puzzle,
  turn: Turn,
  bonds: [u64],
) {
  require table.is_for(puzzle, turn), bonds.size == puzzle.width()
  claim table.permits(bonds) == every seam in 0..puzzle.seams.size {
    not (mask.holds(bonds, seam) and separates(puzzle, turn, seam))
  }
}
