import ./description
import ./samples

fn differ_on(text: Str, first: Str, second: Str) -> Bool {
  (one, other) = (description.parse("{text}glue {first}"), description.parse("{text}glue {second}"))
  differs(one.puzzle, turn_table.tables_for(one.puzzle), one.bonds, other.bonds)
}

fn differ_on_a_cube(first: Str, second: Str) -> Bool { differ_on(samples.cube3(), first, second) }

test differ_on_a_cube {
  "", ""                                     => false
  "U+UF DF+DFR", "U+UB BL+DBL"               => false
  "U+UF", "F+UF"                             => true
  "UF+UFR UB+UBL", "UF+UFR+UR"               => true
  "UF+UFR+UR", "UFL+UF+UFR"                  => true
  "U+UF+UB DF+DFR+DR", "U+UF+UR DB+DBL+DL"   => true
  "U+UF U+UB DF+DFR", "U+UF DB+DBL DF+DFR"   => true
  "UF+UFR UB+UBL D+DB", "UF+UFR UB+UBL B+DB" => true
}

test "a block that has too many poses is passed over, and the next is still looked at" {
  // The first turns put nine pieces in any order, so a chain of six has 30,240 poses.
  text = """
    pieces a b c d e f g h i x y z
    turn T (a b c d e f g h i)
    turn S (a b) (c) (d) (e) (f) (g) (h) (i)
    turn W (x y)
    neighbors a+b x+y y+z

    """
  (chain, moved) = ("a+b b+c c+d d+e e+f", "b+c c+d d+e e+f f+g")
  expect not differ_on(text, chain, moved)
  expect differ_on(text, "{chain} x+y", "{moved} y+z")
}
