// Lemmas about the tables of turns.
part of turn_table

proof fn test_by_words(table: TurnTable, bonds: [u64]) {
  claim if bonds.size <= table.cut.size {
    table.allows(bonds) == every w in 0..bonds.size { bonds[w] & table.cut[w] == 0 }
  }

  claim if bonds.size <= table.still.size {
    table.ignores(bonds) == every w in 0..bonds.size { bonds[w] & ~table.still[w] == 0 }
  }
}

proof fn rotation_moves_bits(word: u64, distance: Distance, bit: Int) {
  require 0 <= bit < 64
  claim has_bit(word.rotate_left(distance), bit)
    == has_bit(word, if bit >= distance { bit - distance } else { bit - distance + 64 })
}

proof fn shifts_move_bits(shifts: [Shift], bonds: [u64], bit: Int) {
  require 0 <= bit < 64
  claim has_bit(shifted(shifts, bonds), bit) == any shift in shifts {
    has_bit(shift.bits, bit) and mask.holds(bonds, shift.source_of(bit))
  }

  if shifts.last() is some(shift) {
    shifts_move_bits(shifts[..shifts.size - 1], bonds, bit)
    rotation_moves_bits(bonds.get(shift.source_word) else 0, shift.distance, bit)
  }
}

proof fn bonds_go_to_targets(table: TurnTable, bonds: [u64]) {
  require are_shifts_for(table.shifts, table.targets), table.targets.size == 64 * bonds.size
  require bonds.size == table.cut.size, table.targets.size <= 1 << 56
  claim every to in 0..64 * bonds.size {
    mask.holds(table.after(bonds), to)
      == any from in 0..64 * bonds.size { mask.holds(bonds, from) and table.targets[from] == to }
  } by {
    shifts_move_bits(table.shifts[to / 64], bonds, to % 64)
  }
}

proof fn puzzle_tables_are_reversible(tables: [TurnTable], puzzle: Puzzle) {
  require tables.size == puzzle.turns.size
  require every number, table in tables { table.is_for(puzzle, puzzle.turns[number]) }
  claim are_reversible(tables, puzzle.width())
}

proof fn table_is_undone(table: TurnTable, back: TurnTable, bonds: [u64]) {
  require table.has_width(bonds.size), back.has_width(bonds.size), bonds.size <= 1 << 48
  require back.undoes(table), table.undoes(back), table.allows(bonds)
  claim back.allows(table.after(bonds)) and back.after(table.after(bonds)) == bonds

  bonds_go_to_targets(table, bonds)
  bonds_go_to_targets(back, table.after(bonds))
  mask.same_seams_are_equal(back.after(table.after(bonds)), bonds)
}

proof fn turn_loses_no_bond(tables: [TurnTable], turn: Int, bonds: [u64]) {
  require are_reversible(tables, bonds.size), 0 <= turn < tables.size, tables[turn].allows(bonds)
  claim mask.count(bonds) <= mask.count(tables[turn].after(bonds))

  table = tables[turn]
  bonds_go_to_targets(table, bonds)
  before = mask.seams_below(bonds, 64 * bonds.size)
  after = mask.seams_below(table.after(bonds), 64 * bonds.size)
  prove every seam in before {
    0 <= seam < 64 * bonds.size
      and mask.holds(bonds, seam)
      and table.targets[seam] >= 0
      and tables[table.reverse].targets[table.targets[seam]] == seam
  }

  prove every seam in before { after.has(table.targets.get(seam) else -1) } by {
    prove range_list(0, 64 * bonds.size)[table.targets[seam]] == table.targets[seam]
  }

  pigeonhole(before, seam => table.targets.get(seam) else -1, after)
}
