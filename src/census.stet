// Sorts a survey's live gluings by the puzzle that they are, and measures each by its full glue.
import parallel
import ./figures { Figures, Ranking }
import ./identifier { Identifier }
import ./mask { Mask }
import ./puzzle { Puzzle }
import ./shape_set { ShapeSet }
import ./standards { Numbered }

// One puzzle. Its figures are those of the gluing that it shows, which was number `position` of
// those that were added, and `count` is of all its gluings.
pub data Row { figures: Figures, count: Size, bonds: Mask, position: Size }

// `puzzle` is the number of a signature.
type Finding { puzzle: Size, figures: Figures }

pub type Census {
  identifier: Identifier,
  signatures: ShapeSet,
  rows: Map<Size, Row> = Map(),
  added: Size = 0,
  // What was found for each standard design. Past `most_remembered` of them, it starts again.
  standards: ShapeSet,
  findings: List<Finding?> = [],
  most_remembered: Size,
}

pub fn Census.new(puzzle: Puzzle, most_remembered: Size) -> Census {
  Census {
    identifier: Identifier.new(puzzle),
    signatures: ShapeSet.new(puzzle.width()),
    standards: ShapeSet.new(puzzle.width()),
    most_remembered,
  }
}

pub fn Census.puzzle_count(self) -> Size { @rows.size }

// Counts more gluings, whose masks lie end to end in the order that they were tried.
pub fn Census.add(edit self, gluings: [u64]) {
  for i, number in @look_up(gluings) {
    Finding { puzzle, figures } =
      @findings[number] else panic("every standard design is identified")
    bonds = gluings.chunk(i, @standards.width)
    edit row =
      @rows.get_or_insert_by(puzzle, () => Row { figures, count: 0, bonds, position: @added })
    if figures.farthest > row.figures.farthest {
      row = Row { figures, count: row.count, bonds, position: @added }
    }

    row.count += 1
    @added += 1
  }
}

// Returns the number of each gluing's finding, and makes those that it lacks.
fn Census.look_up(edit self, gluings: [u64]) -> List<u32> {
  if @findings.size > @most_remembered {
    @standards = ShapeSet.new(@standards.width)
    @findings.clear()
  }

  Numbered { numbers, fresh } = standards.number(edit @standards, @identifier.mirror, gluings)
  @findings.grow_to(@standards.size, none)
  for i, found in @identifier.identify(fresh) {
    puzzle = @signatures.add(found.signature)
    @findings[fresh.numbers[i]] = Finding { puzzle, figures: found.figures }
  }

  numbers
}

// Returns the top few puzzles, each with its gluing's full glue.
pub fn Census.best(self, ranking: Ranking, top: Int) -> List<Row> {
  ranked = @rows.values().sorted_by(row => (row.figures.rank(ranking), row.position))
  parallel.map(ranked.first_items(top), row => Row {
    ..row,
    bonds: @identifier.full_glue(row.bonds),
  })
}
