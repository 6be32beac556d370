import ./description { Design }
import ./made_up
import ./program
import ./samples
import ./spin

// The plain version keeps every shape, and moves them one at a time.
fn plain_order(tables: [TurnTable], start: Mask) -> List<Mask> {
  var order: List<Mask> = [start], seen = Set.of(order), done = 0
  while done < order.size {
    end = min(order.size, done + 256)
    for turn, table in tables {
      if table.reverse < turn { continue }
      for shape in done..end {
        if table.moved(order[shape]) is some(next) and seen.add(next) { order.push(next) }
      }
    }

    done = end
  }

  order
}

fn expect_plain_order(design: Design, hash_bits: batch.HashBits) {
  tables = turn_table.tables_for(design.puzzle)
  order = plain_order(tables, design.bonds)
  expect program.atlas_of(design).shapes.masks() == order.flatten()

  period = spin.longest_period(spin.spins_for(design.puzzle))
  numbering = Numbering.new(tables, design.bonds, :given(order.size), period, hash_bits)
  expect numbering.numbers_of(tables, order) == List.filled_by(order.size, number => number)
}

// Hashes of two bits nearly always clash, so the numbering is done again.
test "shapes have the plain version's numbers, on any puzzle" (seed: u32) {
  expect_plain_order(made_up.any_design(seed), each(2, 32))
}

test "shapes have the plain version's numbers, over many batches" {
  text = each(
    samples.cube3() + "glue UF+UFR DB+DBL UL+UBL",
    samples.megaminx() + "glue AB+ABC KL+JKL L+GL",
    samples.ring(150) + "glue p63+p64+p65+p66+p67+p68 p148+p149",
  )

  expect_plain_order(description.parse(text), each(2, 32))
}
