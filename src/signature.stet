// Picks one shape to stand for a puzzle. Two designs get the same *signature* exactly when they're
// the same puzzle, so a survey never has to compare them in pairs.
//
// It's the first image of any of the freest shapes that the full glue can reach. Turns and
// symmetries lead from the design to it, so no other puzzle can have it. And it doesn't depend on
// where they start, so all of this puzzle's designs do.
import ./mask { Mask }
import ./symmetry { Symmetry }
import ./turn_table { TurnTable }

// The freest shapes that it has been shown. Only these are worth trying every symmetry on.
pub type Freest {
  width: Size,
  // The seams that each turn cuts. Turns that cut the same ones count once, since a turn that's
  // described twice may have an image that isn't.
  cuts: List<u64>,
  most_permitted: Int = 0,
  shapes: List<u64> = [],
}

pub fn Freest.new(tables: [TurnTable], width: Size) -> Freest {
  Freest { width, cuts: Set.of(tables.map(table => table.cut)).keys().flatten() }
}

// Takes in some shapes, whose masks lie end to end.
pub fn Freest.look_at(edit self, shapes: [u64]) {
  for shape in shapes.chunks(@width) {
    var permitted = 0
    for cut in @cuts.chunks(@width) { permitted += Int(not mask.overlap(shape, cut)) }
    if permitted < @most_permitted { continue }
    if permitted > replace(edit @most_permitted, permitted) { @shapes.clear() }
    @shapes.extend(shape)
  }
}

// It has to have been shown a whole atlas, and needs all of the puzzle's symmetries.
pub fn Freest.signature(self, symmetries: [Symmetry]) -> Mask {
  var first = @shapes[..@width].list()
  for shape in @shapes.chunks(@width) {
    for symmetry in symmetries { keep_first(edit first, shape, symmetry) }
  }

  first
}

// Of two masks, the first has a bond on the first seam where they differ. This reads the symmetry
// backward, which gives the image under its inverse, so that it can stop at that seam.
fn keep_first(edit first: [u64], shape: [u64], symmetry: Symmetry) {
  var seam = 0
  while seam < symmetry.size and mask.has(shape, symmetry[seam]) == mask.has(first, seam) {
    seam += 1
  }

  if seam == symmetry.size or mask.has(first, seam) { return }
  for edit word in first { word = 0 }
  for target, source in symmetry {
    if mask.has(shape, source) { mask.add(edit first, target) }
  }
}
