// atlas COMMAND PUZZLE [OPTIONS]
//
// Reads the command line and the puzzle's file, and prints the answer. It exits with 1 if the
// question has no answer, and with 2 for a mistake in the command line or the file.
import cli
import io
import system
import ./atlas { Atlas }
import ./description { Design }
import ./figures { Ranking }
import ./gluings { Gluings }
import ./home_command { NoRoute }
import ./list_command
import ./map_command
import ./mask { Mask }
import ./notation { Mistake }
import ./puzzle { Puzzle }
import ./same_command
import ./scramble { Jam }
import ./shape_limit { ShapeCount, ShapeLimit, TooManyShapes }
import ./survey { Survey }
import ./symmetry { OverLimit }

// Maps the turns that remain possible when pieces of a twisting puzzle are glued together.
data Options {
  command: Command,
  glue: List<cli.AnyText>,  // more glue than the file has, as in "a+b c+d+e"
  // give up past this many shapes (10000000 by default, except for home)
  max_shapes: ShapeCount?,
}

type Command =
  | map(puzzle: cli.File, MapOptions)        // report on one design
  | home(puzzle: cli.File, HomeOptions)      // find a shortest route back to the starting shape
  | same(puzzle: cli.File, SameOptions)      // tell whether two designs are the same puzzle
  | list(puzzle: cli.File)                   // print every shape, and where each turn leads
  | survey(puzzle: cli.File, SurveyOptions)  // rank the ways to add some bonds

data MapOptions {
  top: Count = 3,  // how many shapes of each kind to show
}

data HomeOptions {
  after: List<cli.AnyText>,  // the turns that were made from the start, as in "U R' F2"
  shape: List<cli.AnyText>,  // where all of the glue is now, as in "a+b c+d+e"
} where after.is_empty() != shape.is_empty(), "give either --after or --shape"

data SameOptions {
  other: List<cli.AnyText>,  // all of the other design's glue, as in "a+b c+d+e"; required
} where not other.is_empty(), "--other is required"

data SurveyOptions {
  bonds: Size,  // how many bonds to add
  sample: Count?,  // try this many gluings at random, and not all of them
  seed: Int = 1,  // another seed picks another sample
  climb: Size = 0,  // after a sample, try moving each bond of the best design, this many times
  rank: Ranking = :farthest,  // what to rank designs by
  distinct: Bool,  // count the different puzzles, and give each one row, by its full glue
  top: Count = 10,  // how many designs of each kind to show
} where climb == 0 or sample is not none, "--climb needs --sample"

type Count = Int where it >= 1

MapOptions is cli.Cli
SurveyOptions is cli.Cli { rank as "--rank" }
HomeOptions is cli.Cli { after as "--after TURNS", shape as "--shape BLOCKS" }
SameOptions is cli.Cli { other as "--other BLOCKS" }
Options is cli.Cli { command as "COMMAND", glue as "-g --glue BLOCKS" }

// `home` seldom sees much of an atlas, so it only has a limit if it's given one.
fn Options.limit(self) -> ShapeLimit {
  if @max_shapes is some(count) { return :given(count) }
  if @command is :home(_, _) { :unlimited } else { :by_default }
}

fn read_design(file: cli.File, more_glue: [cli.AnyText]) -> Design {
  var design = description.parse(io.read_text(file.path()))
  for blocks in more_glue {
    notation.add_glue(edit design.bonds, design.puzzle, blocks.text())
  }

  design
}

fn current_bonds(design: Design, home: HomeOptions) -> Mask {
  if not home.after.is_empty() {
    turns = home.after.map(value => value.text()).join(" ")
    return scramble.bonds_after(design, notation.parse_route(design.puzzle, turns))
  }

  read_shape(design.puzzle, home.shape)
}

fn read_shape(puzzle: Puzzle, values: [cli.AnyText]) -> Mask {
  var bonds = puzzle.mask_of([])
  for blocks in values { notation.add_glue(edit bonds, puzzle, blocks.text()) }
  bonds
}

fn run_survey(design: Design, options: SurveyOptions, limit: ShapeLimit) -> Text {
  gluings = Gluings.new(design, options.bonds)
  settings = survey.Settings {
    ranking: options.rank,
    top: options.top,
    limit,
    climbs: options.climb,
    is_distinct: options.distinct,
  }

  var results = Survey.new(design.puzzle, settings)
  match options.sample {
    some(count) => results.try_sample(gluings, count, options.seed)
    none => results.try_every(gluings)
  }

  results.summary()
}

fn run(options: Options) {
  limit = options.limit()
  match options.command {
    :map(file, map) => print(map_command.answer(read_design(file, options.glue), limit, map.top))
    :home(file, home) => {
      design = read_design(file, options.glue)
      bonds = current_bonds(design, home)
      print(home_command.answer(design, bonds, limit))
    }
    :same(file, same) => {
      design = read_design(file, options.glue)
      print(same_command.answer(design, read_shape(design.puzzle, same.other), limit))
    }
    :list(file) => {
      design = read_design(file, options.glue)
      explored = Atlas.of(design, limit)
      io.with_stdout(add => list_command.write_answer(design.puzzle, explored, add))
    }
    :survey(file, wanted) => print(run_survey(read_design(file, options.glue), wanted, limit))
  }
}

fn print(text: Str) { io.with_stdout(add => add(text)) }

fn complain(exit_code: u8, message: Str) -> u8 {
  io.report(exit_code, "atlas: {system.unquoted_line(message)}")
}

fn main() -> u8 {
  options = cli.read<Options>("atlas") catch e { return cli.report(e) }
  run(options) catch failure {
    return match failure {
      io.Error(error) => complain(2, "{error}")
      Mistake(mistake) => complain(2, mistake.message)
      Jam(jam) => complain(1, jam.reason)
      NoRoute(no_route) => complain(1, no_route.reason)
      TooManyShapes(too_many) => complain(1, too_many.message())
      OverLimit(reason) => complain(1, reason.message())
    }
  }

  0
}
