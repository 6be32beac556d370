// A few hundred masks, laid out for vector code: plane w has word w of each of them.
import cpu/simd512

pub const capacity = 256

// Vector loops take this many masks at a time, so they may run past a batch's end. What they find
// there is left over from earlier batches, and nothing uses what they make of it.
pub const lanes = 32

pub type Count = Int where 0 <= it <= capacity
pub type Plane = [u64; capacity]
pub type Hashes = [u32; capacity]

pub data Batch { size: Count, planes: List<Plane> }

pub fn Batch.new(width: Size) -> Batch {
  Batch { size: 0, planes: List.filled(width, [u64(0); capacity]) }
}

// Calls `work` with the width as a constant if it's a common one, so that those get code of their
// own, with no loops over words.
pub inline fn with_width(width: Size, work: fn(Size)) {
  match width {
    1 => work(1)
    2 => work(2)
    else => work(width)
  }
}

// Fills the batch with the chosen ones of these masks, which lie end to end.
pub fn Batch.gather(edit self, masks: [u64], chosen: [u32]) {
  require chosen.size <= capacity

  @size = chosen.size
  with_width(@planes.size, width => {
    edit planes = @planes[..width]
    for i, number in chosen {
      for w, word in masks.chunk(Int(number), width)[..width] { planes[w][i] = word }
    }
  })
}

// Writes the batch's masks end to end.
pub fn Batch.copy_to(self, edit masks: [u64]) {
  with_width(@planes.size, width => {
    planes = @planes[..width]
    edit out = masks[..@size * width]
    for i in 0..@size {
      for w in 0..width { out[i * width + w] = planes[w][i] }
    }
  })
}

pub simd fn Batch.hash(self, edit hashes: Hashes) {
  simd512.enable()
  for block in 0..@size.ceil_div(lanes) {
    var mixed = [u64(0); lanes]
    for plane in @planes {
      for k in 0..lanes { mixed[k] = mix(mixed[k], plane[block * lanes + k]) }
    }

    for k in 0..lanes { hashes[block * lanes + k] = u32(mixed[k] >> 32) }
  }
}

// The hash that a batch gives this mask.
pub inline fn hash_of(mask: [u64]) -> u32 {
  var mixed: u64 = 0
  for word in mask { mixed = mix(mixed, word) }
  u32(mixed >> 32)
}

// A product only carries bits upward, so the word's upper half is folded into its lower first.
inline fn mix(mixed: u64, word: u64) -> u64 {
  both = mixed ^ word
  (both ^ (both >> 32)) *% 0xd6e8_feb8_6659_fd93
}
