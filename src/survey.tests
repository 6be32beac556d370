import random
import ./atlas { Atlas }
import ./atlas_distances
import ./description { Design }
import ./full_glue
import ./made_up
import ./model
import ./plain_bottlenecks
import ./program
import ./sameness
import ./samples
import ./shape_limit { TooManyShapes }
import ./symmetry
import ./turn_table

fn surveyed(design: Design, bond_count: Size, ranking: Ranking) -> Survey {
  var survey = Survey.new(design.puzzle, Settings { ranking, top: 1000, limit: :unlimited })
  survey.try_every(Gluings.new(design, bond_count))
  survey
}

test "a survey's figures are the model's" (seed: u32) {
  puzzle = made_up.any_design(seed).puzzle
  design = Design { puzzle, bonds: puzzle.mask_of([]) }
  var dead = 0, expected = Map<(Int, Int), Int>()
  for seam in puzzle.seams {
    start: model.Pattern = [(seam.low, seam.high)]
    distances = model.distances(puzzle, start).values()
    if puzzle.turns.all(turn => model.after(start, turn) is none) {
      dead += 1
    } else {
      expected.increment((distances.size, distances.sorted()[distances.size - 1]))
    }
  }

  survey = surveyed(design, 1, :farthest)
  var found = Map<(Int, Int), Int>()
  for figures, group in survey.alive {
    found.get_or_insert((figures.shapes, figures.farthest), 0) += group.count
  }

  expect survey.dead.count == dead and found == expected
}

test "each ranking puts its own figure first" {
  design = description.parse(samples.ring(7))
  expect surveyed(design, 2, :farthest).ranked().is_sorted_by(figures => -Int(figures.farthest))
  expect surveyed(design, 2, :shapes).ranked().is_sorted_by(figures => -Int(figures.shapes))
  expect surveyed(design, 2, :bottlenecks)
    .ranked()
    .is_sorted_by(figures => -Int(figures.bottlenecks))
  expect surveyed(design, 2, :cutoff).ranked().is_sorted_by(figures => -Int(figures.cut_off))
}

test "no gluing is lost between rounds" {
  // All of the 17,296 ways to leave three of a cube's seams free are dead, so this is quick.
  design = description.parse(samples.cube3())
  round_size = each(1000, 17_296 / 2, 17_296, 1 << 18)
  settings = Settings { ranking: :farthest, top: 3, limit: :unlimited, round_size }
  var survey = Survey.new(design.puzzle, settings)
  survey.try_every(Gluings.new(design, 45))
  expect survey.dead.count == 17_296 and survey.dead.examples.size == 3
}

test "climbing from one gluing finds the best, and counts none twice" (seed: Int) {
  design = description.parse(samples.ring(7))
  whole = surveyed(design, 2, :farthest)
  var climbed = Survey.new(design.puzzle, Settings { ..whole.settings, climbs: 1000 })
  climbed.try_sample(Gluings.new(design, 2), 1, seed)
  expect climbed.ranked()[0] == whole.ranked()[0]
  for figures, group in climbed.alive { expect group.count <= whole.group_with(figures).count }
}

// The plain version maps every gluing in full, one after another, and keeps them all.
fn Survey.plain_try(edit self, gluings: [Mask]) {
  tables = turn_table.tables_for(@puzzle)
  var explored = Atlas.new(@puzzle)
  for bonds in gluings {
    if turn_table.is_dead(tables, bonds) {
      @dead.add(bonds, @settings.top)
      continue
    }

    explored.explore(tables, bonds, @settings.limit) catch TooManyShapes(_) {
      @too_large.add(bonds, @settings.top)
      continue
    }

    @alive_count += 1
    @alive.get_or_insert(plain_figures(explored), Group {}).add(bonds, 1)
  }
}

fn plain_figures(explored: Atlas) -> Figures {
  found = plain_bottlenecks.find(explored.graph)
  Figures {
    shapes: u32(explored.shapes.size),
    farthest: atlas_distances.of(explored.graph).max() else 0,
    bottlenecks: u32(found.size),
    cut_off: found.map(bottleneck => u32(bottleneck.cut_off)).max() else 0,
  }
}

// Returns what it prints, and the gluings in the order that it tried them.
fn plain_survey(
  puzzle: Puzzle,
  settings: Settings,
  gluings: Gluings,
  count: Int,
) -> (Text, List<Mask>) {
  var survey = Survey.new(puzzle, settings), tried = List<Mask>(), taken = List<Figures>()
  if not gluings.outnumber(count) {
    gluings.each(bonds => tried.push(bonds))
    survey.plain_try(tried)
    return (survey.summary(), tried)
  }

  tried = gluings.sample(count, 1).masks().chunks(puzzle.width()).map(bonds => bonds.list())
  survey.plain_try(tried)
  for _ in 0..settings.climbs {
    best = survey.ranked().first_where(figures => not taken.has(figures)) else break
    taken.push(best)
    fresh = gluings.near(survey.group_with(best).examples[0]).filter(bonds => not tried.has(bonds))
    tried.extend(fresh)
    survey.plain_try(fresh)
  }

  (survey.summary(), tried)
}

fn expect_plain_survey(design: Design, bond_count: Size, count: Int, settings: Settings) {
  gluings = Gluings.new(design, bond_count)
  (expected, _) = plain_survey(design.puzzle, settings, gluings, count)

  // These surveys are too small to look for lookalikes unless they're told to.
  for has_mirror in [false, true] {
    var survey = Survey.new(design.puzzle, settings)
    if has_mirror { survey.judge.expect_lookalikes(design.puzzle) }
    survey.try_sample(gluings, count, 1)
    expect survey.summary() == expected
  }
}

// The ranges that a survey is drawn from.
type Ranges { most_top: Int, limit_chance: F64, most_bonds: Int }

// Draws a survey of a design, and checks it twice: as it is, and with next to no memory.
fn check_drawn_survey<E>(
  design: Design,
  seed: u32,
  ranges: Ranges,
  check: fn(Design, Size, Int, Settings) fails E,
) {
  var rng = random.new(seed)
  free = design.puzzle.seams.size - mask.seams(design.bonds).size
  settings = Settings {
    ranking: Ranking.all[rng.below(Ranking.all.size)],
    top: rng.between(1, ranges.most_top),
    limit: if rng.chance(ranges.limit_chance) { :given(rng.between(1, 30)) } else { :unlimited },
    climbs: rng.between(0, 6),
  }

  (bond_count, count) = (min(rng.between(0, ranges.most_bonds), free), rng.between(1, 60))
  check(design, bond_count, count, settings)

  forgetful = Settings { ..settings, round_size: rng.between(1, 8), most_remembered: rng.below(8) }
  check(design, bond_count, count, forgetful)
}

test "a survey says what the plain version does, on any puzzle" (seed: u32) {
  ranges = Ranges { most_top: 4, limit_chance: 0.5, most_bonds: 3 }
  check_drawn_survey(made_up.any_design(seed), seed, ranges, expect_plain_survey)
}

test "a survey says what the plain version does, on the supplied puzzles" {
  (text, bond_count, count) = each(
    (samples.cube3(), 1, 48),
    (samples.cube3() + "glue U+UF+UR+UFR D+DB+DL+DBL", 2, 60),
    (samples.cube4(), 20, 40),
    (samples.megaminx(), 30, 40),
  )

  settings = Settings { ranking: each(Ranking.all), top: 2, limit: :given(300) }
  expect_plain_survey(description.parse(text), bond_count, count, settings)
}

test "the limit is exact for a design that's large enough for a crowd" {
  design = description.parse(samples.megaminx() + "glue AB+ABC KL+JKL DE+DEG")
  size = program.atlas_of(design).shapes.size
  limit = each(size / 2, size - 1, size)
  var survey =
    Survey.new(design.puzzle, Settings { ranking: :farthest, top: 1, limit: :given(limit) })
  survey.try_every(Gluings.new(design, 0))
  expect survey.too_large.count == Int(limit < size)
}

test "a survey says what the plain version does, where many gluings share an atlas" {
  (text, bond_count, count) =
    each((samples.cube3(), 2, 150), (samples.ring(9), 3, 84), (samples.ring(70), 2, 12))

  settings = Settings {
    ranking: each(Ranking.all),
    top: 4,
    limit: :given(each(100, 3000)),
    climbs: 0,
  }

  expect_plain_survey(description.parse(text), bond_count, count, settings)
}

test "a survey says what the plain version does, where the judge forgets between rounds" {
  (text, bond_count, count) = each((samples.cube3(), 2, 150), (samples.ring(9), 3, 84))
  (round_size, most_remembered) = each((7, 0), (7, 12), (40, 20))
  settings = Settings {
    ranking: each(Ranking.all),
    top: 4,
    limit: :given(500),
    climbs: 2,
    round_size,
    most_remembered,
  }

  expect_plain_survey(description.parse(text), bond_count, count, settings)
}

// The full glue of a puzzle's gluings, with their figures and their positions among those tried.
type Member { full: Mask, figures: Figures, position: Size }

// The plain version of --distinct maps each live gluing's full glue, and asks of each puzzle so far
// whether it's the same, as `same` does.
fn plain_puzzles(puzzle: Puzzle, tried: [Mask], limit: ShapeLimit) -> List<List<Member>> {
  (tables, symmetries) = (turn_table.tables_for(puzzle), symmetry.find(puzzle))
  var puzzles = List<List<Member>>()
  for position, bonds in tried {
    if turn_table.is_dead(tables, bonds) { continue }
    full = full_glue.of(puzzle, tables, bonds, limit) catch TooManyShapes(_) { continue }
    figures = plain_figures(program.atlas_of(Design { puzzle, bonds: full }))
    number = puzzles.find_where(members => {
      sameness.route(tables, symmetries, full, members[0].full) is not none
    }) else puzzles.size

    puzzles.grow_to(number + 1, [])
    puzzles[number].push(Member { full, figures, position })
  }

  puzzles
}

fn expect_plain_puzzles(design: Design, bond_count: Size, count: Int, settings: Settings) {
  (puzzle, gluings) = (design.puzzle, Gluings.new(design, bond_count))
  (usual, tried) = plain_survey(puzzle, settings, gluings, count)
  puzzles = plain_puzzles(puzzle, tried, settings.limit)
  var shown = puzzles.map(members => {
    (members.sorted_by(one => (-Int(one.figures.farthest), one.position))[0], members.size)
  })

  shown.sort_by(((one, _)) => (one.figures.rank(settings.ranking), one.position))
  var rows: List<List<Text>> = [["Shapes", "Farthest", "Bottlenecks", "Cut off", "Alike", "Glue"]]
  for (one, alike) in shown.first_items(settings.top) {
    Figures { shapes, farthest, bottlenecks, cut_off } = one.figures
    numbers = [shapes, farthest, bottlenecks, cut_off, u32(alike)].map(n => Int(n).with_commas())
    rows.push(numbers + [notation.glue_text(puzzle, one.full)])
  }

  // Only the second line and the rows differ from what's printed without --distinct.
  var expected = usual.trim_end().split_text("\n\n").map(section => "{section}")
  expected[0].add("\n{puzzles.size.with_noun("different puzzle")}")
  if not puzzles.is_empty() {
    expected[1] =
      unicode.format_table(rows, [:right, :right, :right, :right, :right, :left]).trim_end()
  }

  var survey = Survey.new(puzzle, Settings { ..settings, is_distinct: true })
  survey.try_sample(gluings, count, 1)
  expect survey.summary() == "{expected.join("\n\n")}\n"
}

test "gluings count as one puzzle exactly when they're the same, on any puzzle" (seed: u32) {
  var design = made_up.any_design(seed)
  if each(false, true) {
    puzzle = made_up.symmetric_puzzle(seed)
    design = Design { puzzle, bonds: puzzle.mask_of([]) }
  }

  ranges = Ranges { most_top: 8, limit_chance: 0.3, most_bonds: 4 }
  check_drawn_survey(design, seed, ranges, expect_plain_puzzles)
}

test "gluings count as one puzzle exactly when they're the same, on larger puzzles" {
  (text, bond_count, count) = each(
    (samples.cube3(), 2, 150),
    (samples.cube3(), 11, 40),
    (samples.cube3() + "glue U+UF+UR D+DB+DL", 2, 200),
    (samples.cube4(), 20, 40),
    (samples.megaminx(), 30, 40),
    (samples.ring(9), 3, 84),
    (samples.ring(70), 1, 70),
  )

  settings = Settings { ranking: each(Ranking.all), top: 6, limit: :given(600) }
  expect_plain_puzzles(description.parse(text), bond_count, count, settings)
}

test "every puzzle has its row, in order, where the census forgets between rounds" {
  (round_size, most_remembered) = each((7, 0), (40, 20), (1000, 1000))
  settings = Settings {
    ranking: :farthest,
    top: 1000,
    limit: :given(40),
    climbs: 1,
    round_size,
    most_remembered,
  }

  expect_plain_puzzles(description.parse(samples.cube3()), 10, 600, settings)
}

// No turn moves a bond here, so the judge's mirror swaps a+b with c+d. But only a+b can be turned
// over, so no symmetry does.
test "gluings that only look alike on the seams are different puzzles" {
  design = description.parse("""
    pieces a b c d
    turn A (a)
    turn B (b)
    turn C (c)
    turn D (d)
    turn Over (a b)
    neighbors a+b c+d
    """)

  settings = Settings { ranking: :farthest, top: 2, limit: :given(1), is_distinct: true }
  var survey = Survey.new(design.puzzle, settings)
  survey.judge.expect_lookalikes(design.puzzle)
  survey.try_every(Gluings.new(design, 1))
  expect survey.summary().lines()[1] == "2 different puzzles"
}

test "gluings count as one puzzle though there are more symmetries than a mirror holds" {
  design = description.parse(samples.star(7))
  expect symmetry.find(design.puzzle).size == 5040
  settings = Settings { ranking: :farthest, top: 3, limit: :given(10) }
  expect_plain_puzzles(design, each(0..=7), 100, settings)
}
