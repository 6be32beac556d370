// atlas PUZZLE
//
// Reads the command line and the puzzle's file, and prints the answer.
import cli
import io
import system
import ./description
import ./notation { Mistake }

// Maps the turns that remain possible when pieces of a twisting puzzle are glued together.
data Options {
  puzzle: cli.File,
  glue: List<Text>,  // more glue than the file has, as in "a+b c+d+e"
}

Options is cli.Cli { puzzle as "PUZZLE", glue as "-g --glue BLOCKS" }

fn run(options: Options) {
  var design = description.parse(io.read_text(options.puzzle.path()))
  for blocks in options.glue { notation.add_glue(edit design.bonds, design.puzzle, blocks) }
  puzzle = design.puzzle
  Console.print("{puzzle.pieces.size} pieces, {puzzle.turns.size} turns, {puzzle.seams.size} seams")
  Console.print(notation.glue_text(puzzle, design.bonds))
}

fn complain(exit_code: u8, message: Str) -> u8 {
  io.report(exit_code, "atlas: {system.unquoted_line(message)}")
}

fn main() -> u8 {
  options = cli.read<Options>("atlas") catch e { return cli.report(e) }
  run(options) catch failure {
    return match failure {
      io.Error(error) => complain(2, "{error}")
      Mistake(mistake) => complain(2, mistake.message)
    }
  }

  0
}
