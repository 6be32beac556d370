// Compares the supplied puzzles with the real ones. A real puzzle is a solid that's cut into
// layers, and its twists are worked out from the names of its pieces. They owe nothing to the turns
// in its description, which the other tests take on trust.
import random
import ./description
import ./effective_glue
import ./explorer
import ./made_up
import ./mask { Mask }
import ./model { Pattern }
import ./program
import ./puzzle { Place, Puzzle, Turn }
import ./shape_limit { TooManyShapes }
import ./turn_table

const supplied = embed "../puzzles/"

// `layers` has the letter that each layer's pieces share, and a dash for a layer that has none.
// One step around the axis takes each face in a ring to the next.
type Axis { layers: Text, rings: List<Text> }

fn axes_of(file: Str) -> List<Axis> {
  axes: List<(Text, Text)> = match file {
    "cube3.txt" => [("U-D", "FLBR"), ("R-L", "UBDF"), ("F-B", "URDL")]
    "cube4.txt" => [("UudD", "FLBR flbr"), ("RrlL", "UBDF ubdf"), ("FfbB", "URDL urdl")]
    "megaminx.txt" => [
      ("A-L", "FEDCB KJIHG"),
      ("B-G", "ACJIF LHEDK"),
      ("C-H", "ADKJB LIFEG"),
      ("D-I", "AEGKC LJBFH"),
      ("E-J", "AFHGD LKCBI"),
      ("F-K", "ABIHE LGDCJ"),
    ]
    else => panic("give the axes of the real puzzle for {file}")
  }

  axes.map(((layers, rings)) => Axis { layers, rings: rings.words().map(ring => "{ring}") })
}

fn Axis.layer_of(self, piece: Str) -> u8 {
  @layers.bytes.first_where(letter => piece.bytes.has(letter)) else '-'
}

fn Axis.next_face(self, face: u8) -> u8 {
  for ring in @rings {
    if ring.find(face) is some(i) { return ring[(i + 1) % ring.size] }
  }

  face
}

// Returns the place that one step around the axis takes a piece to.
fn Axis.place_after(self, pieces: [Text], piece: Str) -> Size {
  letters = piece.bytes.map(face => @next_face(face)).sorted()
  pieces.find_where(other => other.bytes.sorted() == letters) else panic("{piece} has no place")
}

// Any of an axis's layers can be turned as one body, while the others are held.
fn real_twists(file: Str, pieces: [Text]) -> List<Turn> {
  var twists = List<Turn>()
  for axis in axes_of(file) {
    places = pieces.map(piece => axis.place_after(pieces, piece))
    for bits in 1..(1 << axis.layers.size) - 1 {
      var name = ""
      for i, layer in axis.layers.bytes {
        if (bits >> i) & 1 == 1 { name.push_char(Char(layer)) }
      }

      destinations = List<Place?>.filled_by(pieces.size, i => {
        if name.bytes.has(axis.layer_of(pieces[i])) { places[i] } else { none }
      })

      twists.append(puzzle.with_reverse(name, destinations, twists.size))
    }
  }

  twists
}

// Returns a supplied puzzle as it's described, and the twists of the real one.
fn each_supplied() -> (Puzzle, List<Turn>) {
  (file, text) = supplied[each(0..supplied.size)]
  described = description.parse(text.utf8_lossy()).puzzle
  (described, real_twists(file, described.pieces))
}

test "every turn of a supplied puzzle is a twist of the real one" {
  (described, twists) = each_supplied()
  unreal = described.turns.filter(turn => {
    not twists.any(twist => twist.destinations == turn.destinations)
  })

  expect unreal.map(turn => turn.name) == []
}

// Taking glue away never jams a turn, so the most glue that each twist allows stands for every
// design that can be twisted.
test "a supplied puzzle is never called dead while the real one can be twisted" {
  (described, twists) = each_supplied()
  tables = turn_table.tables_for(described)
  called_dead = twists.filter(twist => {
    var bonds = described.mask_of([])
    for number, seam in described.seams {
      if not model.separates(twist, seam.low, seam.high) { mask.add(edit bonds, number) }
    }

    turn_table.is_dead(tables, bonds)
  })

  expect called_dead.map(twist => twist.name) == []
}

// Returns the glue of a design that's alive and has few shapes, and what's effectively glued in it.
fn random_glue(described: Puzzle, seed: u32) -> (Mask, Mask) {
  tables = turn_table.tables_for(described)
  var rng = random.new(seed)
  loop {
    bonds = made_up.glue(described, rng.between(2, described.seams.size / 3), edit rng)
    if turn_table.is_dead(tables, bonds) { continue }
    explored = explorer.whole_tree(tables, bonds, :given(100)) catch TooManyShapes(_) { continue }
    return (bonds, effective_glue.find(described, tables, explored, bonds))
  }
}

// Whether some twists that the glue permits separate any of these pairs of pieces.
fn can_separate(twists: [Turn], glue: Pattern, pairs: Pattern) -> Bool {
  var seen = Set.of([(glue, pairs)]), waiting = Deque<(Pattern, Pattern)>()
  waiting.push_back((glue, pairs))
  while waiting.pop_front() is some((glue_now, pairs_now)) {
    for twist in twists {
      next_glue = model.after(glue_now, twist) else continue
      next_pairs = model.after(pairs_now, twist) else return true
      if seen.add((next_glue, next_pairs)) { waiting.push_back((next_glue, next_pairs)) }
    }
  }

  false
}

test "no twists of the real puzzle separate pieces that are effectively glued" (seed: u32) {
  (described, twists) = each_supplied()
  (bonds, together) = random_glue(described, seed)
  (glue, pairs) = (program.pattern_of(described, bonds), program.pattern_of(described, together))
  expect not can_separate(twists, glue, pairs)
}
