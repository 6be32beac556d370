// Reads the description of a puzzle. README.md gives the format.
import unicode
import ./mask { Mask }
import ./notation { Mistake }
import ./puzzle { Place, Puzzle, Seam, Turn }

// A puzzle, and the glue that it starts with.
pub data Design { puzzle: Puzzle, bonds: Mask } where bonds.size == puzzle.width()

// What the lines so far have said.
type Draft {
  places: Map<Text, Place> = Map(),
  turns: List<Turn> = [],
  neighbors: List<Seam> = [],
  // Each block of glue and its line's number. These wait until all the seams are known.
  glue: List<(Text, Int)> = [],
}
  claim puzzle.can_be_undone(@turns)

pub fn parse(text: Str) -> Design {
  var draft = Draft {}
  for index, line in text.trim_prefix("\u{feff}").lines() {
    draft.add_line(line, index + 1) catch mistake { fail on_line(index + 1, mistake) }
  }

  if draft.turns.is_empty() { fail Mistake { message: "the puzzle has no turns" } }
  puzzle = Puzzle.new(draft.places.keys(), draft.turns, draft.neighbors)
  var bonds = puzzle.mask_of([])
  for (block, number) in draft.glue {
    notation.add_glue(edit bonds, puzzle, block) catch mistake { fail on_line(number, mistake) }
  }

  Design { puzzle, bonds }
}

fn on_line(number: Int, mistake: Mistake) -> Mistake {
  Mistake { message: "line {number}: {mistake.message}" }
}

fn Draft.add_line(edit self, line: Str, number: Int) {
  (statement, _) = line.cut('#')
  words = unicode.words(statement.replace("(", " ( ").replace(")", " ) ")).map(word => "{word}")
  keyword = words.first() else return
  match keyword {
    "pieces" => for name in words[1..] { @add_piece(name) }
    "turn" => @add_turn(words[1..])
    "neighbors" => for pair in words[1..] { @add_neighbors(pair) }
    "glue" => for block in words[1..] { @glue.push((block, number)) }
    else => fail Mistake {
      message: "expected pieces, turn, neighbors or glue, but found {keyword}",
    }
  }
}

fn check_name(name: Str) {
  if name.chars.any(c => c is '(' | ')' | '+' | '\'' or c.is_unsafe_to_print()) {
    fail Mistake { message: "{name} can't be a name, which has no ( ) + ' or control characters" }
  }
}

fn Draft.add_piece(edit self, name: Str) {
  check_name(name)
  if not @turns.is_empty() {
    fail Mistake { message: "list all the pieces before the turns" }
  }

  if @places.has(name) {
    fail Mistake { message: "there are two pieces named {name}" }
  }

  @places[name] = @places.size
}

fn Draft.place(self, name: Str) -> Place {
  @places.get(name) else fail notation.unknown_piece(name)
}

fn Draft.add_turn(edit self, words: [Text]) {
  if words.size < 2 {
    fail Mistake { message: "a turn needs a name and cycles, as in T (a b c)" }
  }

  name = words[0]
  check_name(name)
  if @turns.any(turn => turn.name == name) {
    fail Mistake { message: "there are two turns named {name}" }
  }

  var destinations = List<Place?>.filled(@places.size, none)
  for cycle in @cycles(words[1..]) {
    invariant puzzle.is_rearrangement(destinations)

    spec before = destinations
    for i, place in cycle {
      invariant every j in 0..i {
        cycle[j] < before.size
          and before[cycle[j]] is none
          and destinations[cycle[j]] == cycle[if j + 1 == cycle.size { 0 } else { j + 1 }]
      }

      invariant every j in 0..i {
        every k in 0..j { cycle[k] != cycle[j] }
      }

      invariant every other in 0..before.size {
        destinations[other] == before[other] or any j in 0..i { cycle[j] == other }
      }

      if destinations[place] is not none {
        fail Mistake { message: "turn {name} moves {@places.keys()[place]} twice" }
      }

      destinations[place] = cycle[(i + 1) % cycle.size]
    }

    prove every j in 0..cycle.size {
      destinations[cycle[if j == 0 { cycle.size - 1 } else { j - 1 }]] == cycle[j]
    }
  }

  @turns.append(puzzle.with_reverse(name, destinations, @turns.size))
}

fn Draft.cycles(self, words: [Text]) -> List<List<Place>> {
  var cycles = List<List<Place>>(), rest = words
  while not rest.is_empty() {
    end = rest.find_where(word => word == ")") else fail bad_cycle()
    if rest[0] != "(" or end < 2 { fail bad_cycle() }
    cycles.push(rest[1..end].map(name => @place(name)))
    rest = rest[end + 1..]
  }

  cycles
}

fn bad_cycle() -> Mistake {
  Mistake { message: "a cycle is one or more pieces in parentheses, as in (a b c)" }
}

fn Draft.add_neighbors(edit self, pair: Str) {
  places = pair.split('+').map(name => @place(name))
  if places.size != 2 or places[0] == places[1] {
    fail Mistake { message: "expected two different pieces, as in a+b, but found {pair}" }
  }

  @neighbors.push(Seam.between(places[0], places[1]))
}
