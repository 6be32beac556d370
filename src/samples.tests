// The puzzles that the tests share.

const cube3_bytes: [u8] = embed "../puzzles/cube3.txt"
const cube4_bytes: [u8] = embed "../puzzles/cube4.txt"
const megaminx_bytes: [u8] = embed "../puzzles/megaminx.txt"

pub fn cube3() -> Text { cube3_bytes.utf8_lossy() }
pub fn cube4() -> Text { cube4_bytes.utf8_lossy() }
pub fn megaminx() -> Text { megaminx_bytes.utf8_lossy() }

// Meffert's Bicube, which is known to have 440 shapes.
pub fn bicube() -> Text {
  cube3() + "glue UF+UFL UR+UBR FR+DFR UB+UBL DR+DBR FL+DFL DB+DBL U+UL R+BR F+DF B+BL D+DL+L"
}

// This has 726 shapes, and 184 of them are bottlenecks.
pub fn winding_cube() -> Text {
  cube3() + "glue U+UL D+DL+DFL B+UB+BL UR+UBR DF+DR+DFR FR+UFR FL+UFL"
}

// Two overlapping squares, which is small enough to work out by hand:
//
//   a b c
//   d e f
pub const squares = """
  pieces a b c d e f
  turn L (a b e d)
  turn R (b c f e)
  neighbors a+b

  """

// The two squares, with names that look like options.
pub const dashed = """
  pieces -a --b -h d e f
  turn -L (-a --b e d)
  turn --help (--b -h f e)
  neighbors -a+--b
  """

// Any graph is the atlas of some design: shape n has a bond on the nth pair of pieces, and each
// link is a turn that swaps two pairs.
pub fn with_links(links: [(Int, Int)], home: Int) -> Text {
  last = links.map(((x, y)) => max(x, y)).max() else home
  var text = "pieces {List.filled_by(last + 1, n => "a{n} b{n}").join(" ")}\nneighbors a0+b0\n"
  for turn, (x, y) in links {
    if x != y { text.add("turn T{turn} (a{x} a{y}) (b{x} b{y})\n") }
  }

  text + "glue a{home}+b{home}\n"
}

// Home is a hub, and its spokes are joined in a chain, so there's a way around every shape. The
// chain's links are described from the last spoke back to the second, and then the first is joined
// to the last, which by then is as far as it can be from its group's leader.
pub fn chained_hub(spokes: Size) -> Text {
  var links = List<(Int, Int)>.filled_by(spokes, i => (0, i + 1))
  for spoke in reverse 2..spokes { links.push((spoke + 1, spoke)) }
  with_links(links + [(spokes, 1)], 0)
}

// The names p0, p1 and so on, with spaces between them.
pub fn numbered(count: Size) -> Text { List.filled_by(count, i => "p{i}").join(" ") }

// A ring of these pieces, with the first two glued. T turns all of it.
pub fn glued_ring(names: Str) -> Text {
  bond = names.words().list()[..2].join("+")
  "pieces {names}\nturn T ({names})\nneighbors {bond}\nglue {bond}\n"
}

// A ring of pieces p0, p1 and so on. T turns all of it, and H flips the first four over.
pub fn ring(size: Size) -> Text {
  names = numbered(size)
  "pieces {names}\nturn T ({names})\nturn H (p0 p3) (p1 p2)\nneighbors p0+p1\n"
}

// Each point touches the hub, and spins by itself. So any order of the points is a symmetry.
pub fn star(points: Size) -> Text {
  var text = "pieces hub {numbered(points)}\n"
  for i in 0..points { text.add("turn T{i} (p{i})\nneighbors hub+p{i}\n") }
  text
}
