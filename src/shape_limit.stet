// How many shapes a search may find before it gives up, and what it says then.
import ./batch

// A shape's number has to fit in a u32, even in the batch that goes over the limit.
const most_shapes = (1 << 32) - 2 * batch.capacity
pub type ShapeCount = Int where 1 <= it <= most_shapes

// Keeps a lightly glued design from filling the memory.
const default_shapes = 10_000_000

// Even an `unlimited` search gives up if it runs out of numbers for its shapes.
pub type ShapeLimit = given(ShapeCount) | by_default | unlimited

pub fn ShapeLimit.shapes(self) -> ShapeCount {
  // Other claims speak of the limit through this.
  claim if self is :given(count) { result == count } else { result >= 10_000_000 }

  match self {
    :given(count) => count
    :by_default => default_shapes
    :unlimited => most_shapes
  }
}

pub data TooManyShapes { limit: ShapeLimit }

pub fn TooManyShapes.message(self) -> Text {
  hint = if @limit is :by_default { "; --max-shapes raises the limit" } else { "" }
  "the design has more than {@limit.shapes().with_noun("shape")}{hint}"
}
