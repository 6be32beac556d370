import ./description { Design }
import ./model
import ./samples

fn surveyed(design: Design, bond_count: Size, ranking: Ranking) -> Survey {
  var survey = Survey.new(design.puzzle, Settings { ranking, top: 3, limit: atlas.most_shapes })
  survey.try_every(Gluings.new(design, bond_count))
  survey
}

test "a survey's figures are the model's" (seed: u32) {
  puzzle = model.random_design(seed).puzzle
  design = Design { puzzle, bonds: puzzle.mask_of([]) }
  var dead = 0, expected = Map<(Int, Int), Int>()
  for seam in puzzle.seams {
    start: model.Pattern = [(seam.low, seam.high)]
    distances = model.distances(puzzle, start).values()
    if puzzle.turns.all(turn => model.after(start, turn) is none) {
      dead += 1
    } else {
      expected.increment((distances.size, distances.sorted()[distances.size - 1]))
    }
  }

  survey = surveyed(design, 1, :farthest)
  var found = Map<(Int, Int), Int>()
  for figures, group in survey.alive {
    found.get_or_insert((figures.shapes, figures.farthest), 0) += group.count
  }

  expect survey.dead.count == dead and found == expected
}

test "each ranking puts its own figure first" {
  design = description.parse(samples.ring(7))
  expect surveyed(design, 2, :farthest).ranked().is_sorted_by(figures => -figures.farthest)
  expect surveyed(design, 2, :shapes).ranked().is_sorted_by(figures => -figures.shapes)
  expect surveyed(design, 2, :bottlenecks).ranked().is_sorted_by(figures => -figures.bottlenecks)
  expect surveyed(design, 2, :cutoff).ranked().is_sorted_by(figures => -figures.cut_off)
}

test "no gluing is lost between rounds" {
  // All of the 17,296 ways to leave three of a cube's seams free are dead, so this is quick.
  survey = surveyed(description.parse(samples.cube3()), 45, :farthest)
  expect survey.dead.count == 17_296 and survey.dead.examples.size == 3
}

test "climbing from one gluing finds the best, and counts none twice" (seed: Int) {
  design = description.parse(samples.ring(7))
  whole = surveyed(design, 2, :farthest)
  var climbed = Survey.new(design.puzzle, whole.settings)
  climbed.try_sample(Gluings.new(design, 2), 1, seed, 1000)
  expect climbed.ranked()[0] == whole.ranked()[0]
  for figures, group in climbed.alive { expect group.count <= whole.group_with(figures).count }
}
