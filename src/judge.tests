import ./description
import ./samples

test "a judge forgets its outcomes once it has too many, and then measures them again" {
  puzzle = description.parse(samples.cube3()).puzzle
  designs = List<Size>.filled_by(47, seam => seam + 1).flat_map(seam => puzzle.mask_of([0, seam]))
  var judge = Judge.new(puzzle, :farthest, 100, :unlimited, 10)
  judge.expect_lookalikes(puzzle)

  // It remembers a few designs from one call to the next.
  _ = judge.measure(designs[..4])
  remembered = judge.outcomes.size
  _ = judge.measure(designs[..1])
  expect judge.outcomes.size == remembered > 1

  first_time = judge.measure(designs).map(number => judge.outcome(number))
  expect judge.outcomes.size > 10

  last = judge.measure(designs[46..])
  expect judge.outcomes.size == 1 and judge.standards.size == 1
  expect last.map(number => judge.outcome(number)) == first_time[46..]
  expect judge.measure(designs).map(number => judge.outcome(number)) == first_time
}
