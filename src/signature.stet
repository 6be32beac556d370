// Picks one shape to stand for a puzzle. Two designs get the same *signature* exactly when they're
// the same puzzle, so a survey never has to compare them in pairs.
//
// It's an image of one of the freest shapes that the full glue can reach. Turns and
// symmetries lead from the design to it, so no other puzzle can have it. And which one is picked
// doesn't depend on where they start, so all of this puzzle's designs do.
import ./batch
import ./mask { Mask }
import ./symmetry { Symmetry }
import ./turn_table { TurnTable }

// The freest shapes that it has been shown. Only these are worth trying every symmetry on.
pub type Freest {
  width: Size,
  // The seams that each turn cuts. Turns that cut the same ones count once, since a turn that's
  // described twice may have an image that isn't.
  cuts: List<u64>,
  most_permitted: Int = 0,
  shapes: List<u64> = [],
}

pub fn Freest.new(tables: [TurnTable], width: Size) -> Freest {
  Freest { width, cuts: Set.of(tables.map(table => table.cut)).keys().flatten() }
}

// Takes in some shapes, whose masks lie end to end.
pub fn Freest.look_at(edit self, shapes: [u64]) {
  batch.with_width(@width, width => {
    for i in 0..shapes.size / width {
      shape = shapes.chunk(i, width)[..width]
      var permitted = 0
      for k in 0..@cuts.size / width {
        permitted += Int(not mask.overlap(shape, @cuts.chunk(k, width)[..width]))
      }

      if permitted < @most_permitted { continue }
      if permitted > replace(edit @most_permitted, permitted) { @shapes.clear() }
      @shapes.extend(shape)
    }
  })
}

// It has to have been shown a whole atlas, and needs all of the puzzle's symmetries.
pub fn Freest.signature(self, symmetries: [Symmetry]) -> Mask {
  // Heavy glue leaves bonds that all of the shapes share, and those rule out most symmetries.
  var common = @shapes[..@width].list()
  for shape in @shapes.chunks(@width) {
    for k, word in shape { common[k] &= word }
  }

  first_common = first_image(common, @width, symmetries)
  kept = symmetries.filter(symmetry => difference(first_common, common, symmetry) is none)
  first_image(@shapes, @width, kept)
}

// Of two masks, the first has a bond on the first seam where they differ.
fn first_image(shapes: [u64], width: Size, symmetries: [Symmetry]) -> Mask {
  var first = mask.empty(width)
  for shape in shapes.chunks(width) {
    for symmetry in symmetries {
      seam = difference(first, shape, symmetry) else continue
      if mask.has(first, seam) { continue }
      for edit word in first { word = 0 }
      for target, source in symmetry {
        if mask.has(shape, source) { mask.add(edit first, target) }
      }
    }
  }

  first
}

// Returns the first seam where some bonds differ from a shape's image. It reads the symmetry
// backward, which gives the image under its inverse, so that it can stop there.
inline fn difference(bonds: [u64], shape: [u64], symmetry: Symmetry) -> Size? {
  for target, source in symmetry {
    if mask.has(shape, source) != mask.has(bonds, target) { return target }
  }

  none
}
