// A few hundred masks, laid out for vector code: plane w has word w of each of them.
import masks as bitmasks
import cpu/simd512

pub const capacity = 256

// Vector loops take this many masks at a time, so they may run past a batch's end. What they find
// there is left over from earlier batches, and nothing uses what they make of it.
pub const lanes = 32

// A set of a batch's masks, such as those that permit a turn, has a word for each 64 of them.
pub type Choice = [u64; capacity / 64]

pub type Count = Int where 0 <= it <= capacity
pub type HashBits = Int where 1 <= it <= 32
pub type Plane = [u64; capacity]
pub type Numbers = [u32; capacity]

pub data Batch { size: Count, planes: List<Plane> }

// One of the masks, for claims.
pub spec fn Batch.at(self, i: Int) -> [u64] {
  opaque

  claim result.size == @planes.size
  claim if 0 <= i < capacity {
    every w, word in result { word == @planes[w][i] }
  }

  @planes.map(plane => plane.get(i) else 0)
}

pub fn Batch.new(width: Size) -> Batch {
  claim result.planes.size == width

  Batch { size: 0, planes: List.filled(width, [u64(0); capacity]) }
}

// Calls `work` with the width as a constant if it's a common one, so that those get code of their
// own, with no loops over words.
pub inline fn with_width(width: Size, work: fn(Size)) {
  match width {
    1 => work(1)
    2 => work(2)
    else => work(width)
  }
}

// Fills the batch with these masks, which lie end to end.
pub simd fn Batch.load(edit self, masks: [u64]) {
  simd512.enable()
  with_width(@planes.size, width => {
    @size = masks.size / width
    for w in 0..width {
      edit plane = @planes[w][..@size]
      for i, edit word in plane { word = masks[i * width + w] }
    }
  })
}

// Loads these masks a batch at a time, and visits each batch with the place of its first mask.
pub fn Batch.load_each(edit self, masks: [u64], visit: fn(Size, Batch)) {
  width = @planes.size
  for first in 0..masks.size / width by capacity {
    @load(masks[first * width..].first_items(capacity * width))
    visit(first, self)
  }
}

// Fills the batch with the chosen ones of these masks, which lie end to end.
pub fn Batch.gather(edit self, masks: [u64], chosen: [u32]) {
  require chosen.size <= capacity

  @size = chosen.size
  with_width(@planes.size, width => {
    edit planes = @planes[..width]
    for i, number in chosen {
      for w, word in masks.chunk(Int(number), width)[..width] { planes[w][i] = word }
    }
  })
}

// Writes the batch's masks end to end.
pub fn Batch.copy_to(self, edit masks: [u64]) {
  with_width(@planes.size, width => {
    planes = @planes[..width]
    edit out = masks[..@size * width]
    for i in 0..@size {
      for w in 0..width { out[i * width + w] = planes[w][i] }
    }
  })
}

pub fn Batch.mask(self, i: Size) -> List<u64> { @planes.map(plane => plane[i]) }

// Whether the batch has the same masks as another of its size.
pub simd fn Batch.is_like(self, other: Batch) -> Bool {
  var difference: u64 = 0
  for w, plane in @planes {
    others = other.planes[w][..@size]
    for i, word in plane[..@size] { difference |= word ^ others[i] }
  }

  difference == 0
}

// Whether any of the batch's masks has one of these seams.
pub simd fn Batch.overlaps(self, seams: [u64]) -> Bool {
  var shared: u64 = 0
  for w, plane in @planes {
    var all: u64 = 0
    for word in plane[..@size] { all |= word }
    shared |= all & seams[w]
  }

  shared != 0
}

// Works out a hash of so many bits for each mask.
pub simd fn Batch.hash(self, bits: HashBits, edit hashes: Numbers) {
  simd512.enable()
  for block in 0..@size.ceil_div(lanes) {
    var mixed = [u64(0); lanes]
    for plane in @planes {
      for k in 0..lanes { mixed[k] = mix(mixed[k], plane[block * lanes + k]) }
    }

    for k in 0..lanes {
      hashes[block * lanes + k] = u32.wrap(mixed[k] >> (64 - bits))
    }
  }
}

// The hash that a batch gives this mask.
pub inline fn hash_of(mask: [u64], bits: HashBits) -> u32 {
  var mixed: u64 = 0
  for word in mask { mixed = mix(mixed, word) }
  u32(mixed >> (64 - bits))
}

// A product only carries bits upward, so the word's upper half is folded into its lower first.
inline fn mix(mixed: u64, word: u64) -> u64 {
  both = mixed ^ word
  (both ^ (both >> 32)) *% 0xd6e8_feb8_6659_fd93
}

// For each value of a byte, the places of the bits that are set.
const bit_places: List<[u8; 8]> = List.filled_by(256, byte => {
  var places = [u8(0); 8], count = 0
  for place in 0..8 {
    places[count] = u8(place)
    count += (byte >> place) & 1
  }

  places
})

// Writes `first + n` for each bit n that's set, from `out[count]` on, and returns the new count. So
// as to take no branch, it needs room for all 64, and spoils some of the places that it doesn't
// use.
pub inline fn list_bits(word: u64, first: u32, edit out: [u32], count: Size) -> Size {
  edit room = out[count..count + 64]
  places = bit_places[..256]
  var at: Size = 0
  for part in 0..8 {
    byte = u8.wrap(word >> (8 * part))
    var numbers = [u32(0); 8]
    for k in 0..8 { numbers[k] = first +% u32(8 * part) +% u32(places[byte][k]) }
    edit eight = room[at..at + 8]
    for k in 0..8 { eight[k] = numbers[k] }
    at += byte.count_ones()
  }

  count + at
}

// The places of one word of a choice that a batch of this size reaches.
pub inline fn places_in(block: Size, size: Count) -> u64 {
  claim every k in 0..64 { has_bit(result, k) == (64 * block + k < size) }

  u64.max_value() >> max(64 * (block + 1) - size, 0)
}

// Lists the places in a batch of this size that pass a test, and returns how many there are.
pub inline fn list_where(size: Count, is_wanted: fn(Size) -> Bool, edit out: Numbers) -> Count {
  var count: Size = 0
  for block in 0..size.ceil_div(64) {
    var wanted: u64 = 0
    for part in 0..4 {
      first = 64 * block + 16 * part
      wanted |= u64(bitmasks.bitmask_x16(k => is_wanted(first + k))) << (16 * part)
    }

    count = list_bits(wanted & places_in(block, size), u32(64 * block), edit out, count)
  }

  count
}

// Lists the places that are in a choice, with `first` added to each, and returns how many there
// are.
pub simd fn list_choice(choice: Choice, first: u32, edit out: Numbers) -> Count {
  var count: Size = 0
  for block, word in choice {
    if word != 0 {
      count = list_bits(word, first + u32(64 * block), edit out, count)
    }
  }

  count
}
