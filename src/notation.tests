import ./description
import ./model
import ./samples

// Reads glue for the two squares, and writes it again.
fn rewritten(text: Str) -> Text {
  var design = description.parse(samples.squares)
  add_glue(edit design.bonds, design.puzzle, text) catch mistake { return mistake.message }
  glue_text(design.puzzle, design.bonds)
}

test rewritten {
  ""                => "(no glue)"
  "f+c  b+a a+b"    => "a+b c+f"
  "c+a+b"           => "a+b+c"
  "a+b b+e e+d d+a" => "a+b+d+e"
  "a+b b+e e+d"     => "a+b b+e d+e"
  "a+c"             => "a+c isn't a block of two or more neighboring pieces"
  "a+d+c+f"         => "a+d+c+f isn't a block of two or more neighboring pieces"
  "a+b+a"           => "a+b+a isn't a block of two or more neighboring pieces"
  "a"               => "a isn't a block of two or more neighboring pieces"
  "a+"              => "there's no piece named \"\""
}

test "any glue reads back as it was written" (seams: List<u8>) {
  puzzle = description.parse(samples.cube4()).puzzle
  bonds = puzzle.mask_of(seams.map(n => Size(n) % puzzle.seams.size))
  var again = puzzle.mask_of([])
  add_glue(edit again, puzzle, glue_text(puzzle, bonds))
  expect again == bonds
}

// Reads a route, and writes it again.
fn route_rewritten(text: Str) -> Text {
  puzzle = description.parse("pieces a b c\nturn T (a b c)\nturn S (a b)\nturn S2 (b c)").puzzle
  route = parse_route(puzzle, text) catch mistake { return mistake.message }
  route_text(puzzle, route)
}

test route_rewritten {
  ""          => ""
  "T  T' S"   => "T T' S"
  "S'"        => "S"
  "T2 S2"     => "T2 S2"
  "S S S2 S2" => "S S S22"
  "T X"       => "there's no turn named \"X\""
  "'"         => "there's no turn named \"'\""
  "T2' T'2"   => "T2' T2'"
  "2'"        => "there's no turn named \"2'\""
  "X2'"       => "there's no turn named \"X2'\""
  "T'2'"      => "there's no turn named \"T'2'\""
}

test "turns that are next to each other pair off from the left" {
  puzzle = description.parse(samples.cube4()).puzzle
  (turns, expected) = each(
    ("U U", "U2"),
    ("Uw Uw", "Uw2"),
    ("L' L'", "L2'"),
    ("U U U", "U2 U"),
    ("U U U U", "U2 U2"),
    ("U D U", "U D U"),
    ("U U' U' U' U", "U U2' U' U"),
    ("U Uw u", "U Uw u"),
    ("U' F L F' U U R U' D' B B D D B", "U' F L F' U2 R U' D' B2 D2 B"),
  )

  expect route_text(puzzle, parse_route(puzzle, turns)) == expected
}

// These names can be taken for each other's doubles. Each is left out, or is a turn that undoes
// itself, or is one that doesn't.
fn each_confusing_puzzle() -> (Puzzle, List<Text>) {
  var text = "pieces a b c\nturn S (a b c)\n", names: List<Text> = ["S"]
  for name in ["T", "T2", "T22", "2"] {
    cycle = each("", "(a b)", "(a b c)")
    if cycle.is_empty() { continue }
    text.add("turn {name} {cycle}\n")
    names.push(name)
  }

  (description.parse(text).puzzle, names)
}

test "' undoes any turn or double turn, in as many turns, whatever the turns are named" {
  (puzzle, names) = each_confusing_puzzle()
  for turn, described in puzzle.turns {
    (name, back) = (described.name, described.reverse)
    if not names.has(name) { continue }
    expect parse_route(puzzle, "{name} {name}' {name}'2") == [turn, back, back, back]
    if not names.has("{name}2") {
      expect parse_route(puzzle, "{name}2 {name}2'") == [turn, turn, back, back]
    }
  }
}

test "a route reads back as the same turns, whatever the turns are named" {
  (puzzle, _) = each_confusing_puzzle()
  for first in 0..puzzle.turns.size {
    for second in 0..puzzle.turns.size {
      for length in 0..=5 {
        route = List<Size>.filled(length, first) + [second, second, first]
        text = route_text(puzzle, route)
        expect parse_route(puzzle, text) == route
        expect text == model.written(puzzle, route)
      }
    }
  }
}
