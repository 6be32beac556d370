// Reads and writes glue and routes as the user does. a+b is one bond, and a+b+c is a block, in
// which every two neighbors are bonded.
import unicode
import ./mask { Mask }
import ./puzzle { Place, Puzzle }

// Something wrong in what the user wrote.
pub data Mistake { message: Text }

pub fn unknown_piece(name: Str) -> Mistake {
  Mistake { message: "there's no piece named \"{name}\"" }
}

// No name has parentheses, so this can't be taken for blocks.
const no_glue = "(no glue)"

// Reads blocks with spaces between them, or `no_glue` by itself, and adds their bonds to a mask.
pub fn add_glue(edit bonds: Mask, puzzle: Puzzle, text: Str) {
  if unicode.trim(text) == no_glue { return }
  for word in unicode.words(text) {
    block = word.split('+').map(name => place_of(puzzle, name))
    seams = seams_inside(puzzle, block)
    if blocks(puzzle, seams) != [block.sorted()] {
      fail Mistake { message: "{word} isn't a block of two or more neighboring pieces" }
    }

    for seam in seams { mask.add(edit bonds, seam) }
  }
}

// Writes bonds so that `add_glue` reads exactly those. A block that lacks any of its inner bonds
// is written one bond at a time.
pub fn glue_text(puzzle: Puzzle, bonds: [u64]) -> Text {
  var words = List<Text>()
  for block in blocks(puzzle, mask.seams(bonds)) {
    inside = seams_inside(puzzle, block)
    bonded = inside.filter(seam => mask.has(bonds, seam))
    if bonded == inside {
      words.push(block_text(puzzle, block))
    } else {
      words.append(bonded.map(seam => seam_text(puzzle, seam)))
    }
  }

  if words.is_empty() { no_glue } else { words.join(" ") }
}

pub fn seam_text(puzzle: Puzzle, seam: Size) -> Text {
  block_text(puzzle, [puzzle.seams[seam].low, puzzle.seams[seam].high])
}

pub fn block_text(puzzle: Puzzle, block: [Place]) -> Text {
  block.map(place => puzzle.pieces[place]).join("+")
}

// Reads turns with spaces between them. T' undoes T, T2 is T twice unless a turn has that name, and
// T2' undoes T2.
pub fn parse_route(puzzle: Puzzle, text: Str) -> List<Size> {
  var route = List<Size>()
  for word in unicode.words(text) {
    if turn_named(puzzle, word) is some(turn) {
      route.push(turn)
    } else if doubled_turn(puzzle, word) is some(turn) {
      route.grow_by(2, turn)
    } else {
      fail Mistake { message: "there's no turn named \"{word}\"" }
    }
  }

  route
}

fn turn_named(puzzle: Puzzle, word: Str) -> Size? {
  name = word.trim_suffix("'")
  turn = try puzzle.turns.find_where(turn => turn.name == name)
  if name == word { turn } else { puzzle.turns[turn].reverse }
}

// Returns the turn that T2, T'2 or T2' makes twice.
fn doubled_turn(puzzle: Puzzle, word: Str) -> Size? {
  if word.strip_suffix("2'") is some(name) and not name.ends_with("'") {
    return turn_named(puzzle, "{name}'")
  }

  turn_named(puzzle, try word.strip_suffix("2"))
}

// Writes turns so that `parse_route` reads exactly those. A run of one turn pairs off from the
// left, so T T T is written T2 T.
pub fn route_text(puzzle: Puzzle, route: [Size]) -> Text {
  var words = List<Text>()
  for run in route.chunks_by(turn => turn) {
    name = puzzle.turns[run[0]].name
    for turns in run.chunks(2) {
      words.push(if turns.size == 2 { double_text(puzzle, name) } else { name })
    }
  }

  words.join(" ")
}

// Writes T twice as T2, and T' twice as T2', unless that would be read as a turn named T2.
fn double_text(puzzle: Puzzle, name: Str) -> Text {
  word = if name.strip_suffix("'") is some(forward) { "{forward}2'" } else { "{name}2" }
  if turn_named(puzzle, word) is none { word } else { "{name} {name}" }
}

// Returns the groups of two or more places that these seams join, in the order of the pieces.
pub fn blocks(puzzle: Puzzle, seams: [Size]) -> List<List<Place>> {
  // Each place is labeled with the first place in its group.
  var labels = List.filled_by(puzzle.pieces.size, place => place)
  for number in seams {
    (a, b) = (labels[puzzle.seams[number].low], labels[puzzle.seams[number].high])
    for edit label in labels {
      if label == max(a, b) { label = min(a, b) }
    }
  }

  var groups = List.filled(labels.size, List<Place>())
  for place, label in labels { groups[label].push(place) }
  groups.filter(group => group.size > 1)
}

fn place_of(puzzle: Puzzle, name: Str) -> Place {
  puzzle.pieces.find_where(piece => piece == name) else fail unknown_piece(name)
}

fn seams_inside(puzzle: Puzzle, block: [Place]) -> List<Size> {
  var seams = List<Size>()
  for i, place in block {
    for earlier in block[..i] {
      if puzzle.seam_between(earlier, place) is some(seam) { seams.push(seam) }
    }
  }

  seams.sorted()
}
