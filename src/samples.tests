// The puzzles that the tests share.

const cube3_bytes: [u8] = embed "../puzzles/cube3.txt"
const cube4_bytes: [u8] = embed "../puzzles/cube4.txt"
const megaminx_bytes: [u8] = embed "../puzzles/megaminx.txt"

pub fn cube3() -> Text { cube3_bytes.utf8_lossy() }
pub fn cube4() -> Text { cube4_bytes.utf8_lossy() }
pub fn megaminx() -> Text { megaminx_bytes.utf8_lossy() }

// Meffert's Bicube, which is known to have 440 shapes.
pub fn bicube() -> Text {
  cube3() + "glue UF+UFL UR+UBR FR+DFR UB+UBL DR+DBR FL+DFL DB+DBL U+UL R+BR F+DF B+BL D+DL+L"
}

// This has 726 shapes, and 184 of them are bottlenecks.
pub fn winding_cube() -> Text {
  cube3() + "glue U+UL D+DL+DFL B+UB+BL UR+UBR DF+DR+DFR FR+UFR FL+UFL"
}

// Two overlapping squares, which is small enough to work out by hand:
//
//   a b c
//   d e f
pub const squares = """
  pieces a b c d e f
  turn L (a b e d)
  turn R (b c f e)
  neighbors a+b

  """

// A ring of pieces p0, p1 and so on. T turns all of it, and H flips the first four over.
pub fn ring(size: Size) -> Text {
  names = List.filled_by(size, i => "p{i}").join(" ")
  "pieces {names}\nturn T ({names})\nturn H (p0 p3) (p1 p2)\nneighbors p0+p1\n"
}
