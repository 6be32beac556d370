import ./model

test "the route that home prints restores the pattern in the fewest turns" (seed: u32) {
  design = model.larger_design(seed, 10, 300)
  (puzzle, shapes) = (design.puzzle, model.explored(design).shapes)
  start = model.pattern_of(puzzle, design.bonds)
  distances = model.distances(puzzle, start)
  for number in [1, shapes.size / 2, shapes.size - 1] {
    pattern = model.pattern_of(puzzle, shapes.mask(number))
    (count, turns) = home(design, shapes.mask(number), none).lines()[1].cut_text(" home: ")
    route = turns else ""
    expect model.follow(puzzle, pattern, route) == start
    expect route.words().count() == distances.get(pattern)
    expect count == route.words().count().with_noun("turn")
  }
}
