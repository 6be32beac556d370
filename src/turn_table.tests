import ./description
import ./made_up
import ./model
import ./program
import ./samples

// Whether any of these bonds is on a seam that the turn doesn't leave alone.
fn disturbs(table: TurnTable, bonds: [u64]) -> Bool {
  not mask.seams(bonds).all(seam => mask.has(table.still, seam))
}

fn expect_turns_match_model(puzzle: Puzzle, tables: [TurnTable], bonds: Mask) {
  for number, table in tables {
    moved = table.moved(bonds)
    expected = model.after(program.pattern_of(puzzle, bonds), puzzle.turns[number])
    expect moved.map(after => program.pattern_of(puzzle, after)) == expected
    if moved is some(after) {
      expect mask.seams(after).size == mask.seams(bonds).size
      expect tables[table.reverse].moved(after) == bonds
      expect disturbs(table, bonds) or after == bonds
    }
  }
}

test "each bond by itself is cut or carried as its pieces are" {
  puzzle = description.parse(each(samples.cube3(), samples.cube4(), samples.megaminx())).puzzle
  tables = tables_for(puzzle)
  for seam in 0..puzzle.seams.size {
    expect_turns_match_model(puzzle, tables, puzzle.mask_of([seam]))
  }
}

test "many bonds on a mask of two words go where their pieces go" (numbers: List<u8>) {
  puzzle = description.parse(samples.megaminx()).puzzle
  bonds = puzzle.mask_of(numbers.map(n => Size(n) % puzzle.seams.size))
  expect_turns_match_model(puzzle, tables_for(puzzle), bonds)
}

test "bonds go where their pieces go on any puzzle" (seed: u32) {
  design = made_up.any_design(seed)
  expect_turns_match_model(design.puzzle, tables_for(design.puzzle), design.bonds)
}

test "a batch moves as its masks do one by one" (numbers: List<u8>) {
  puzzle = description.parse(each(samples.cube3(), samples.cube4(), samples.ring(150))).puzzle
  for table in tables_for(puzzle) {
    masks = numbers.first_items(batch.capacity)
      .map(n => puzzle.mask_of([Size(n) % puzzle.seams.size, Size(n) * 7 % puzzle.seams.size]))
      .filter(bonds => table.permits(bonds))
    var before = Batch.new(puzzle.width()), after = Batch.new(puzzle.width())
    var moved = masks.flatten()
    before.gather(moved, List.filled_by(masks.size, i => u32(i)))
    table.move_all(before, edit after)
    after.copy_to(edit moved)
    expect moved == masks.filter_map(bonds => table.moved(bonds)).flatten()
  }
}

test "a batch permits a turn where its masks do one by one" (size: u8, step: u8) {
  puzzle = description.parse(each(samples.cube3(), samples.cube4(), samples.ring(150))).puzzle
  masks = List.filled_by(batch.capacity, n => puzzle.mask_of([
    n % puzzle.seams.size,
    n * Size(step) % puzzle.seams.size,
  ]))

  // The full batch leaves masks past the end of the shorter one, which mustn't be chosen.
  var bonds = Batch.new(puzzle.width())
  for count in [batch.capacity, Size(size)] {
    bonds.load(masks[..count].flatten())
    for table in tables_for(puzzle) {
      found = table.test_all(bonds)
      for i, one in masks {
        is_permitted = i < count and table.permits(one)
        expect mask.has(found.moving, i) == (is_permitted and disturbs(table, one))
        expect mask.has(found.idle, i) == (is_permitted and not disturbs(table, one))
      }
    }
  }
}
