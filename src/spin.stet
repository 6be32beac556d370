// A turn and its repeats as permutations of seams, for code that keeps each seam apart.
import ./mask { Mask }
import ./puzzle { Puzzle, Turn }
import ./reach
import ./turn_table { TurnTable }

const most_repeats = 5

pub type Spin {
  pub readonly cut: List<u32>,
  pub readonly moved: List<u32>,
  // For the turn made once, twice and so on, where each of `moved` goes.
  pub readonly repeats: List<List<u32>>,
  // Whether one more repeat puts every seam back.
  pub readonly comes_around: Bool,
  // The seams that the turn cuts or moves.
  touched: Mask,
}
  claim every places in @repeats { places.size == @moved.size and are_different(places) }

// Returns a spin for one of each turn and its reverse, if it moves any seam.
pub fn spins_for(puzzle: Puzzle) -> List<Spin> {
  claim cover(result, puzzle, puzzle.turns.size)
  claim every spin in result {
    any turn in puzzle.turns { spin.is_for(puzzle, turn) }
  }

  var spins = List<Spin>()
  for number, turn in puzzle.turns {
    if turn.reverse < number { continue }
    spin = Spin.new(puzzle, turn)
    if not spin.moved.is_empty() { spins.push(spin) }
  }

  spins
}

fn Spin.new(puzzle: Puzzle, turn: Turn) -> Spin {
  proved require turn.reverse < puzzle.turns.size and puzzle.turns[turn.reverse].undoes(turn)
  claim result.is_for(puzzle, turn)

  var cut = List<u32>(), moved = List<u32>()
  var targets = List<u32>.filled_by(puzzle.seams.size, seam => u32(seam))
  for seam, edit target in targets {
    invariant every other in 0..targets.size {
      if other >= seam or puzzle.separates(turn, other) {
        targets[other] == other
      } else {
        puzzle.carries(turn, other, targets[other])
      }
    }

    invariant every other: u32 {
      cut.has(other) == (other < seam and puzzle.separates(turn, other))
    }

    invariant every other: u32 {
      moved.has(other) == (other < seam and targets[other] != other)
    }

    invariant are_different(moved)

    match puzzle.seam_after(seam, turn) {
      none => cut.push(u32(seam))
      some(after) => target = u32(after)
    }

    if target != seam { moved.push(u32(seam)) }
  }

  proof puzzle.seams_come_back(turn, puzzle.turns[turn.reverse])
  prove every seam, target in targets {
    target < targets.size and puzzle.separates(turn, target) == puzzle.separates(turn, seam)
  }

  prove are_different(targets)

  var repeats = List<List<u32>>(), places = moved.map(seam => targets[seam])
  while places != moved and repeats.size < most_repeats {
    invariant are_different(places)
      and places.size == moved.size
      and carries_each(puzzle, turn, repeats.last() else moved, places)

    repeats.push(places)
    places = places.map(seam => targets[seam])
  }

  touched = puzzle.mask_of((cut + moved).map(seam => Size(seam)))
  Spin { cut, moved, repeats, comes_around: places == moved, touched }
}

// Whether neither turn can change what the other does, or whether it's permitted.
pub fn Spin.is_apart_from(self, other: Spin) -> Bool {
  not @moved.any(seam => mask.has(other.touched, seam))
    and not other.moved.any(seam => mask.has(@touched, seam))
}

// The most repeats that any turn needs to put every seam back, or none if that's more than a few.
pub fn longest_period(spins: [Spin]) -> Size? {
  claim if result is some(period) {
    period >= 1 and every spin in spins { spin.comes_around and spin.repeats.size < period }
  }

  if not spins.all(spin => spin.comes_around) { return none }
  (spins.map(spin => spin.repeats.size).max() else 0) + 1
}

// It cuts just the seams whose pieces the turn separates, and moves the others as their pieces go.
pub spec fn Spin.is_for(self, puzzle: Puzzle, turn: Turn) -> Bool {
  if puzzle.seams.size > 1 << 32 { return false }
  if @comes_around and not carries_each(puzzle, turn, @repeats.last() else @moved, @moved) {
    return false
  }

  every seam: u32 {
    @cut.has(seam) == puzzle.separates(turn, seam)
      and @moved.has(seam)
        == (seam < puzzle.seams.size
          and not puzzle.separates(turn, seam)
          and not puzzle.carries(turn, seam, seam))
  }
    and every r, places in @repeats {
      carries_each(puzzle, turn, if r == 0 { @moved } else { @repeats[r - 1] }, places)
    }
}

// Of the first few turns, each that comes before its reverse has a spin, or moves no seam.
pub spec fn cover(spins: [Spin], puzzle: Puzzle, turn_count: Int) -> Bool {
  every number, turn in puzzle.turns {
    number >= turn_count
      or turn.reverse < number
      or (any spin in spins { spin.is_for(puzzle, turn) })
      or every seam in 0..puzzle.seams.size {
        puzzle.separates(turn, seam) or puzzle.carries(turn, seam, seam)
      }
  }
}

spec fn carries_each(puzzle: Puzzle, turn: Turn, from: [u32], to: [u32]) -> Bool {
  from.size == to.size and every i, seam in from { puzzle.carries(turn, seam, to[i]) }
}

spec fn are_different(seams: [u32]) -> Bool {
  every j in 0..seams.size {
    every i in 0..j { seams[i] != seams[j] }
  }
}

pub proof fn longest_is_period(puzzle: Puzzle, tables: [TurnTable], spins: [Spin], period: Int) {
  require tables.size == puzzle.turns.size, turn_table.are_reversible(tables, puzzle.width())
  require every number, table in tables { table.is_for(puzzle, puzzle.turns[number]) }
  require cover(spins, puzzle, puzzle.turns.size), period >= 1
  require every spin in spins { spin.comes_around and spin.repeats.size < period }
  claim reach.is_period(tables, puzzle.width(), period)

  prove every number, table in tables {
    table.reverse < number
      or any count in 1..period + 1 { reach.comes_around(table, puzzle.width(), count) }
  } by {
    turn = puzzle.turns[number]
    if spins.first_where(spin => spin.is_for(puzzle, turn)) is some(spin) {
      prove every seam in 0..64 * puzzle.width() {
        table.target_after(seam, spin.repeats.size + 1) == seam
      } by {
        seam_comes_around(puzzle, turn, table, spin, seam)
      }

      reach.seams_bring_bonds_around(tables, number, puzzle.width(), spin.repeats.size + 1)
    } else {
      prove every seam in 0..64 * puzzle.width() { table.target_after(seam, 1) == seam } by {
        turn_table.still_seam_stays(table, puzzle, turn, seam, 1)
      }

      reach.seams_bring_bonds_around(tables, number, puzzle.width(), 1)
    }
  }
}

proof fn seam_comes_around(puzzle: Puzzle, turn: Turn, table: TurnTable, spin: Spin, seam: Int) {
  require table.is_for(puzzle, turn),
    spin.is_for(puzzle, turn),
    spin.comes_around,
    0 <= seam < 64 * puzzle.width()
  claim table.target_after(seam, spin.repeats.size + 1) == seam

  if spin.moved.find_where(moved => moved == seam) is some(i) {
    prove every r in 0..spin.repeats.size + 1 {
      table.target_after(seam, r) == if r == 0 { seam } else { Int(spin.repeats[r - 1][i]) }
    }
  } else {
    turn_table.still_seam_stays(table, puzzle, turn, seam, spin.repeats.size + 1)
  }
}
