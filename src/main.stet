// atlas COMMAND PUZZLE [OPTIONS]
//
// Reads the command line and the puzzle's file, and prints the answer. It exits with 1 if the
// question has no answer, and with 2 for a mistake in the command line or the file.
import cli
import io
import system
import ./atlas { TooManyShapes }
import ./description { Design }
import ./notation { Mistake }
import ./report { Report }

// Maps the turns that remain possible when pieces of a twisting puzzle are glued together.
data Options {
  command: Command,
  glue: List<Text>,               // more glue than the file has, as in "a+b c+d+e"
  max_shapes: atlas.ShapeLimit?,  // give up on a design that has more shapes than this
}

type Command =
  | map(puzzle: cli.File, MapOptions)  // report on one design

data MapOptions {
  top: Count = 3,  // how many shapes of each kind to show
}

type Count = Size where it >= 1, "has to be at least 1"

MapOptions is cli.Cli
Options is cli.Cli { command as "COMMAND", glue as "-g --glue BLOCKS" }

fn read_design(file: cli.File, more_glue: [Text]) -> Design {
  var design = description.parse(io.read_text(file.path()))
  for blocks in more_glue { notation.add_glue(edit design.bonds, design.puzzle, blocks) }
  design
}

fn run(options: Options) {
  limit = options.max_shapes else atlas.most_shapes
  match options.command {
    :map(file, map) => print(Report.new(read_design(file, options.glue), limit).summary(map.top))
  }
}

fn print(text: Str) { io.with_stdout(add => add(text)) }

fn complain(exit_code: u8, message: Str) -> u8 {
  io.report(exit_code, "atlas: {system.unquoted_line(message)}")
}

fn main() -> u8 {
  options = cli.read<Options>("atlas") catch e { return cli.report(e) }
  run(options) catch failure {
    return match failure {
      io.Error(error) => complain(2, "{error}")
      Mistake(mistake) => complain(2, mistake.message)
      TooManyShapes(e) => complain(1, "the design has more than {e.limit.with_noun("shape")}")
    }
  }

  0
}
