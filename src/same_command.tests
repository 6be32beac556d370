import random
import ./made_up
import ./model { Pattern }
import ./program
import ./puzzle { Puzzle }

test "same says what the model does, on any puzzle" (seed: u32) {
  var rng = random.new(seed)
  puzzle = if each(true, false) {
    made_up.symmetric_puzzle(seed)
  } else {
    made_up.any_design(seed).puzzle
  }

  designs = List.filled_by(
    4,
    _ => made_up.glue(puzzle, min(rng.between(1, 2), puzzle.seams.size), edit rng),
  )
  full = designs.map(bonds => model.full_glue(puzzle, program.pattern_of(puzzle, bonds)))
  symmetries = model.symmetries(puzzle)
  for i, bonds in designs {
    for j, other in designs {
      images = symmetries.map(places => model.image(full[j], places))
      lines = answer(Design { puzzle, bonds }, other, :unlimited).lines().map(line => "{line}")
      expect lines.size == 3
      expect program.printed_pattern(puzzle, lines[0].trim_prefix("Design: ")) == full[i]
      expect program.printed_pattern(puzzle, lines[1].trim_prefix("Other: ")) == full[j]
      expect lines[2] == verdict_for(puzzle, model.first_route(puzzle, full[i], images))
    }
  }
}

fn verdict_for(puzzle: Puzzle, route: List<Size>?) -> Text {
  turns = route else return "Different puzzles"
  match turns.size {
    0 => "Same puzzle, with no turns"
    1 => "Same puzzle, after 1 turn: {model.written(puzzle, turns)}"
    else => "Same puzzle, after {turns.size} turns: {model.written(puzzle, turns)}"
  }
}
