// A turn as it acts on masks: one test says whether it's permitted, and a few rotations move the
// bonds.
part proofs/turn_table

import masks
import cpu/simd512
import ./batch { Batch, Choice, lanes }
import ./mask { Mask }
import ./puzzle { Puzzle, Turn }

type Distance = Int where 0 <= it < 64

// The permutation of seams is tabled by how far it moves them. These `bits` of a word of the result
// come from one word of the mask, rotated by one distance.
type Shift { source_word: Size, distance: Distance, bits: u64 }

pub type TurnTable {
  pub readonly reverse: Size,
  pub readonly cut: Mask,         // the seams that have one piece in the turn
  pub readonly still: Mask,       // the seams that it leaves where they are
  shifts: List<List<Shift>>,      // for each word of the result
  targets: ProofOnly<List<Int>>,  // where each seam goes, or -1 if it's cut
}
  claim @shifts.size == @cut.size

// Returns a table for each of the puzzle's turns.
pub fn tables_for(puzzle: Puzzle) -> List<TurnTable> {
  claim result.size == puzzle.turns.size
  claim every number, table in result { table.is_for(puzzle, puzzle.turns[number]) }
  claim are_reversible(result, puzzle.width())

  tables = puzzle.turns.map(turn => TurnTable.new(puzzle, turn))
  proof puzzle_tables_are_reversible(tables, puzzle)
  tables
}

// The spare bits at the end of a mask are seams that no turn touches.
fn TurnTable.new(puzzle: Puzzle, turn: Turn) -> TurnTable {
  claim result.is_for(puzzle, turn)

  width = puzzle.width()
  var cut = mask.empty(width), still = mask.empty(width)
  var shifts = List.filled(width, List<Shift>())
  spec var targets: [Int] = []
  for seam in 0..64 * width {
    invariant cut.size == width
      and still.size == width
      and shifts.size == width
      and targets.size == seam
    invariant every other in 0..64 * width {
      mask.holds(cut, other) == (other < seam and puzzle.separates(turn, other))
    }

    invariant every other in 0..64 * width {
      mask.holds(still, other) == (other < seam and targets[other] == other)
    }

    invariant are_shifts_for(shifts, targets)

    after = if seam < puzzle.seams.size { puzzle.seam_after(seam, turn) } else { seam }
    spec targets = targets + [if after is some(target) { target } else { -1 }]
    match after {
      none => mask.add(edit cut, seam)
      some(target) => {
        if target == seam { mask.add(edit still, seam) }
        add_move(edit shifts[target / 64], seam, target)
      }
    }
  }

  TurnTable { reverse: turn.reverse, cut, still, shifts, targets: proof_only(targets) }
}

fn add_move(edit shifts: List<Shift>, source: Size, target: Size) {
  claim every from: Size {
    every bit in 0..64 {
      feeds(shifts, from, bit)
        == (feeds(old shifts, from, bit) or (from == source and bit == target % 64))
    }
  }

  (source_word, distance) = (source / 64, (target - source).floor_mod(64))
  index = shifts.find_where(shift => (shift.source_word, shift.distance) == (source_word, distance))
    else shifts.size

  if index == shifts.size { shifts.push(Shift { source_word, distance, bits: 0 }) }
  shifts[index].bits |= u64(1) << (target % 64)
}

// Whether the turn can be made without cutting any of these bonds.
pub inline fn TurnTable.permits(self, bonds: [u64]) -> Bool {
  claim result == @allows(bonds)

  not mask.overlap(bonds, @cut)
}

// The masks of a batch that permit a turn. It leaves every bond of the `idle` ones where it is.
pub data Permitting { moving: Choice, idle: Choice }

// A design is dead if no turn is possible.
pub fn is_dead(tables: [TurnTable], bonds: [u64]) -> Bool {
  claim result == every table in tables { not table.allows(bonds) }

  not tables.any(table => table.permits(bonds))
}

pub simd fn TurnTable.test_all(self, bonds: Batch) -> Permitting {
  claim @is_tested(bonds, result, batch.capacity)

  simd512.enable()
  var found = Permitting { moving: [0; batch.capacity / 64], idle: [0; batch.capacity / 64] }
  batch.with_width(bonds.planes.size, width => {
    (planes, cut_seams, still_seams) = (bonds.planes[..width], @cut[..width], @still[..width])
    for block in 0..bonds.size.ceil_div(64) {
      invariant @is_tested(bonds, found, 64 * block)

      var permitted: u64 = 0, idle: u64 = 0
      for part in 0..4 {
        invariant every k in 0..64 {
          has_bit(permitted, k)
            == (k < 16 * part
              and every w in 0..width { planes[w][64 * block + k] & cut_seams[w] == 0 })
        }

        invariant every k in 0..64 {
          has_bit(idle, k)
            == (k < 16 * part
              and every w in 0..width { planes[w][64 * block + k] & ~still_seams[w] == 0 })
        }

        var cut = [u64(0); 16], disturbed = [u64(0); 16]
        for w in 0..width {
          invariant every k in 0..16 {
            (cut[k] == 0)
              == every v in 0..w { planes[v][64 * block + 16 * part + k] & cut_seams[v] == 0 }
          }

          invariant every k in 0..16 {
            (disturbed[k] == 0)
              == every v in 0..w { planes[v][64 * block + 16 * part + k] & ~still_seams[v] == 0 }
          }

          for k in 0..16 {
            cut[k] |= planes[w][64 * block + 16 * part + k] & cut_seams[w]
            disturbed[k] |= planes[w][64 * block + 16 * part + k] & ~still_seams[w]
          }
        }

        permitted |= u64(masks.bitmask_x16(k => cut[k] == 0)) << (16 * part)
        idle |= u64(masks.bitmask_x16(k => disturbed[k] == 0)) << (16 * part)
      }

      prove every k in 0..64 {
        has_bit(permitted, k) == @allows(bonds.at(64 * block + k))
          and has_bit(idle, k) == @ignores(bonds.at(64 * block + k))
      } by {
        test_by_words(self, bonds.at(64 * block + k))
      }

      permitted &= batch.places_in(block, bonds.size)
      (found.moving[block], found.idle[block]) = (permitted & ~idle, permitted & idle)
    }
  })

  found
}

// Makes the turn on each mask of a batch. A bond that it would cut is left out.
pub simd fn TurnTable.move_all(self, before: Batch, edit after: Batch) {
  claim after.size == before.size and after.planes.size == old after.planes.size
  claim if after.planes.size == @cut.size {
    every i in 0..before.size { after.at(i) == @after(before.at(i)) }
  }

  simd512.enable()
  after.size = before.size
  for word, shifts in @shifts {
    invariant every w in 0..word {
      every i in 0..before.size { after.planes[w][i] == shifted(@shifts[w], before.at(i)) }
    }

    edit target = after.planes[word]
    for block in 0..before.size.ceil_div(lanes) {
      var moved = [u64(0); lanes]
      for done, shift in shifts {
        invariant every k in 0..lanes {
          moved[k] == shifted(shifts[..done], before.at(block * lanes + k))
        }

        source = before.planes[shift.source_word]
        for k in 0..lanes {
          moved[k] |= source[block * lanes + k].rotate_left(shift.distance) & shift.bits
        }
      }

      for k in 0..lanes { target[block * lanes + k] = moved[k] }
    }
  }
}

// Returns the bonds after the turn, or none if it isn't permitted.
pub fn TurnTable.moved(self, bonds: [u64]) -> Mask? {
  claim (result is not none) == @allows(bonds)
  claim if result is some(moved) { moved == @after(bonds) }

  if @permits(bonds) { @carried(bonds) } else { none }
}

// Returns where the turn takes these seams, leaving out those that it cuts.
pub fn TurnTable.carried(self, bonds: [u64]) -> Mask {
  claim result == @after(bonds)

  @shifts.map(shifts => {
    var moved: u64 = 0
    for done, shift in shifts {
      invariant moved == shifted(shifts[..done], bonds)

      moved |= bonds[shift.source_word].rotate_left(shift.distance) & shift.bits
    }

    moved
  })
}

// Whether none of these bonds is on a seam that the turn cuts.
pub spec fn TurnTable.allows(self, bonds: [u64]) -> Bool {
  opaque
  every seam in 0..64 * bonds.size { not (mask.holds(bonds, seam) and mask.holds(@cut, seam)) }
}

// Whether all of these bonds are on seams that the turn leaves where they are.
pub spec fn TurnTable.ignores(self, bonds: [u64]) -> Bool {
  opaque
  every seam in 0..64 * bonds.size { not mask.holds(bonds, seam) or mask.holds(@still, seam) }
}

// Whether the first so many masks of a batch, and no others, have been sorted by what the turn
// does.
pub spec fn TurnTable.is_tested(self, bonds: Batch, found: Permitting, count: Int) -> Bool {
  every i in 0..batch.capacity {
    is_allowed = i < count and i < bonds.size and @allows(bonds.at(i))
    mask.holds(found.moving, i) == (is_allowed and not @ignores(bonds.at(i)))
      and mask.holds(found.idle, i) == (is_allowed and @ignores(bonds.at(i)))
  }
}

// The bonds after the turn. `bonds_go_with_their_pieces` says what this is.
pub spec fn TurnTable.after(self, bonds: [u64]) -> [u64] {
  opaque

  claim result.size == @cut.size

  @shifts.map(shifts => shifted(shifts, bonds))
}

spec fn shifted(shifts: [Shift], bonds: [u64]) -> u64 {
  shift = shifts.last() else return 0
  word = bonds.get(shift.source_word) else 0
  shifted(shifts[..shifts.size - 1], bonds) | (word.rotate_left(shift.distance) & shift.bits)
}

// Whether some shift takes a seam to this bit of its word.
spec fn feeds(shifts: [Shift], source: Int, bit: Int) -> Bool {
  any shift in shifts { has_bit(shift.bits, bit) and shift.source_of(bit) == source }
}

spec fn Shift.source_of(self, bit: Int) -> Int {
  64 * @source_word + if bit >= @distance { bit - @distance } else { bit - @distance + 64 }
}

spec fn are_shifts_for(shifts: [List<Shift>], targets: [Int]) -> Bool {
  every w in 0..shifts.size {
    every source: Size {
      every bit in 0..64 {
        feeds(shifts[w], source, bit) == (source < targets.size and targets[source] == 64 * w + bit)
      }
    }
  }
}

spec fn is_target(puzzle: Puzzle, turn: Turn, seam: Int, target: Int) -> Bool {
  if seam >= puzzle.seams.size { return target == seam }
  if puzzle.separates(turn, seam) { target == -1 } else { puzzle.carries(turn, seam, target) }
}

pub spec fn TurnTable.is_for(self, puzzle: Puzzle, turn: Turn) -> Bool {
  @reverse == turn.reverse
    and @cut.size == puzzle.width()
    and @still.size == @cut.size
    and @targets.size == 64 * @cut.size
    and are_shifts_for(@shifts, @targets)
    and every seam, target in @targets {
      is_target(puzzle, turn, seam, target)
        and mask.holds(@cut, seam) == puzzle.separates(turn, seam)
        and mask.holds(@still, seam) == (target == seam)
    }
}

// The tables are for masks of this width, and each has a reverse that puts every seam back. The
// searches need to know no more about the puzzle than this.
pub spec fn are_reversible(tables: [TurnTable], width: Int) -> Bool {
  opaque

  claim if result {
    1 <= width <= 1 << 48 and every number, table in tables {
      table.cut.size == width
        and table.reverse < tables.size
        and tables[table.reverse].reverse == number
    }
  }

  1 <= width <= 1 << 48 and every number, table in tables {
    table.has_width(width)
      and table.reverse < tables.size
      and tables[table.reverse].reverse == number
      and tables[table.reverse].undoes(table)
  }
}

spec fn TurnTable.has_width(self, width: Int) -> Bool {
  @cut.size == width
    and @targets.size == 64 * width
    and are_shifts_for(@shifts, @targets)
    and every seam, target in @targets {
      -1 <= target < 64 * width
        and mask.holds(@cut, seam) == (target == -1)
        and mask.holds(@still, seam) == (target == seam)
    }
}

spec fn TurnTable.undoes(self, other: TurnTable) -> Bool {
  @targets.size == other.targets.size and every seam, target in other.targets {
    if target == -1 { @targets[seam] == -1 } else { @targets.get(target) == seam }
  }
}

// No permitted turn separates glued pieces, and no turn is refused unless it would.
pub proof fn permits_exactly_the_safe_turns(
  table: TurnTable,
  puzzle: Puzzle,
  turn: Turn,
  bonds: [u64],
) {
  require table.is_for(puzzle, turn), bonds.size == puzzle.width()
  claim table.permits(bonds) == every seam in 0..puzzle.seams.size {
    not (mask.holds(bonds, seam) and puzzle.separates(turn, seam))
  }
}

// After a turn, a seam has a bond exactly if the two pieces that came there were glued.
pub proof fn bonds_go_with_their_pieces(
  table: TurnTable,
  puzzle: Puzzle,
  turn: Turn,
  bonds: [u64],
) {
  require table.is_for(puzzle, turn), bonds.size == puzzle.width()
  claim every to in 0..puzzle.seams.size {
    mask.holds(table.after(bonds), to) == any from in 0..puzzle.seams.size {
      mask.holds(bonds, from) and puzzle.carries(turn, from, to)
    }
  }

  bonds_go_to_targets(table, bonds)
}

// A permitted turn never changes the number of bonds.
pub proof fn turn_keeps_bond_count(tables: [TurnTable], turn: Int, bonds: [u64]) {
  require are_reversible(tables, bonds.size), 0 <= turn < tables.size, tables[turn].allows(bonds)
  claim mask.count(tables[turn].after(bonds)) == mask.count(bonds)

  reverse_undoes_turn(tables, turn, bonds)
  turn_loses_no_bond(tables, turn, bonds)
}

// A turn that some bonds permit is permitted by any part of them, which goes along with the rest.
pub proof fn part_goes_along(tables: [TurnTable], turn: Int, bonds: [u64], part: [u64]) {
  require are_reversible(tables, bonds.size), 0 <= turn < tables.size, tables[turn].allows(bonds)
  require part.size == bonds.size, mask.is_part_of(part, bonds)
  claim tables[turn].allows(part)
  claim mask.is_part_of(tables[turn].after(part), tables[turn].after(bonds))

  bonds_go_to_targets(tables[turn], bonds)
  bonds_go_to_targets(tables[turn], part)
}

// Two sets of bonds permit a turn together if each does, and it moves each as it would alone.
pub proof fn union_goes_along(tables: [TurnTable], turn: Int, both: [u64], a: [u64], b: [u64]) {
  require are_reversible(tables, both.size), 0 <= turn < tables.size, mask.is_union(both, a, b)

  spec table = tables[turn]
  claim table.allows(both) == (table.allows(a) and table.allows(b))
  claim mask.is_union(table.after(both), table.after(a), table.after(b))

  bonds_go_to_targets(table, both)
  bonds_go_to_targets(table, a)
  bonds_go_to_targets(table, b)
}

// After a permitted turn, its reverse is permitted, and brings the bonds back.
pub proof fn reverse_undoes_turn(tables: [TurnTable], turn: Int, bonds: [u64]) {
  require are_reversible(tables, bonds.size), 0 <= turn < tables.size, tables[turn].allows(bonds)

  spec back = tables[tables[turn].reverse]
  claim back.allows(tables[turn].after(bonds)) and back.after(tables[turn].after(bonds)) == bonds

  table_is_undone(tables[turn], back, bonds)
}

// A turn and its reverse pass the same tests, so a search only has to test one of them.
pub proof fn reverse_tests_alike(tables: [TurnTable], turn: Int, bonds: [u64]) {
  require are_reversible(tables, bonds.size), 0 <= turn < tables.size

  spec back = tables[tables[turn].reverse]
  claim back.allows(bonds) == tables[turn].allows(bonds)
  claim back.ignores(bonds) == tables[turn].ignores(bonds)
}

pub proof fn idle_turn_changes_nothing(tables: [TurnTable], turn: Int, bonds: [u64]) {
  require are_reversible(tables, bonds.size), 0 <= turn < tables.size, tables[turn].ignores(bonds)
  claim tables[turn].after(bonds) == bonds

  bonds_go_to_targets(tables[turn], bonds)
  mask.same_seams_are_equal(tables[turn].after(bonds), bonds)
}

// Where a seam is after so many repeats of the turn. One that's cut is left where it is.
pub spec fn TurnTable.target_after(self, seam: Int, count: Int) -> Int {
  if count <= 0 { return seam }
  last = @target_after(seam, count - 1)
  if @targets.get(last) is some(target) and target >= 0 { target } else { last }
}

pub proof fn still_seam_stays(table: TurnTable, puzzle: Puzzle, turn: Turn, seam: Int, count: Int) {
  require table.is_for(puzzle, turn), 0 <= seam < 64 * puzzle.width()
  require seam >= puzzle.seams.size
    or puzzle.separates(turn, seam)
    or puzzle.carries(turn, seam, seam)
  claim table.target_after(seam, count) == seam
}

// A permitted turn takes what's at each seam to that seam's target.
pub proof fn seam_follows_turn(
  tables: [TurnTable],
  turn: Int,
  bonds: [u64],
  seam: Int,
  count: Int,
) {
  require are_reversible(tables, bonds.size),
    0 <= turn < tables.size,
    tables[turn].allows(bonds),
    count >= 0

  spec here = tables[turn].target_after(seam, count)
  spec there = tables[turn].target_after(seam, count + 1)

  require 0 <= here < 64 * bonds.size

  claim 0 <= there < 64 * bonds.size
    and mask.holds(tables[turn].after(bonds), there) == mask.holds(bonds, here)

  bonds_go_to_targets(tables[turn], bonds)
}
