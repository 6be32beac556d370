// Sorts a survey's live gluings by the puzzle that they are, and measures each by its full glue.
import parallel
import ./atlas { TooManyShapes, most_shapes }
import ./exact_symmetry
import ./figures { Figures, Ranking }
import ./full_glue
import ./mask { Mask }
import ./puzzle { Puzzle }
import ./scout { Scout }
import ./signature { Freest }
import ./spin { Spin }
import ./symmetry { Symmetry }
import ./turn_table { TurnTable }

// One puzzle. Its figures are those of the gluing that it shows, which was number `position` of
// those that were added, and `count` is of all its gluings.
pub data Row { figures: Figures, count: Size, bonds: Mask, position: Size }

pub type Census {
  puzzle: Puzzle,
  tables: List<TurnTable>,
  spins: List<Spin>,
  symmetries: List<Symmetry>,
  // Each puzzle, by its signature.
  rows: Map<Mask, Row> = Map(),
  added: Size = 0,
}
  claim turn_table.are_reversible(@tables, @puzzle.width())

type Identity { signature: Mask, figures: Figures }

pub fn Census.new(puzzle: Puzzle) -> Census {
  symmetries = exact_symmetry.find(puzzle)
  Census {
    puzzle,
    tables: turn_table.tables_for(puzzle),
    spins: spin.spins_for(puzzle),
    symmetries,
  }
}

pub fn Census.puzzle_count(self) -> Size { @rows.size }

// Counts more gluings, whose masks lie end to end in the order that they were tried.
pub fn Census.add(edit self, gluings: [u64]) {
  each_gluing = gluings.chunks(@puzzle.width()).list()
  for i, found in parallel.map(each_gluing, bonds => @identify(bonds)) {
    first = Row { figures: found.figures, count: 0, bonds: each_gluing[i], position: @added }
    edit row = @rows.get_or_insert(found.signature, first)
    if found.figures.farthest > row.figures.farthest { row = Row { ..first, count: row.count } }
    row.count += 1
    @added += 1
  }
}

// Returns the top few puzzles, each with its gluing's full glue.
pub fn Census.best(self, ranking: Ranking, top: Int) -> List<Row> {
  ranked = @rows.values().sorted_by(row => (row.figures.rank(ranking), row.position))
  parallel.map(ranked.first_items(top), row => {
    Row { ..row, bonds: full_glue.of(@puzzle, @tables, row.bonds, most_shapes) }
  }) catch TooManyShapes(_) {
    panic("a live gluing is within the limit")
  }
}

fn Census.identify(self, bonds: [u64]) -> Identity {
  var scout = Scout.new(bonds.size, @tables.size), freest = Freest.new(@tables, bonds.size)
  {
    full = full_glue.of(@puzzle, @tables, bonds, most_shapes)
    scout.explore(@tables, @spins, full, most_shapes, true, wave => {
      freest.look_at(wave.shapes.masks())
    })
  } catch TooManyShapes(_) {
    panic("a live gluing is within the limit")
  }

  Identity { signature: freest.signature(@symmetries), figures: scout.figures(true) }
}
