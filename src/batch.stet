// A few hundred masks, laid out for vector code: plane w has word w of each of them.
import masks as bitmasks
import cpu/simd512
import ./mask

pub const capacity = 256

// Vector loops take this many masks at a time, so they may run past a batch's end. What they find
// there is left over from earlier batches, and nothing uses what they make of it.
pub const lanes = 32

// A set of a batch's masks, such as those that permit a turn, has a word for each 64 of them.
pub type Choice = [u64; capacity / 64]

pub type Count = Int where 0 <= it <= capacity
pub type HashBits = Int where 1 <= it <= 32
pub type Plane = [u64; capacity]
pub type Numbers = [u32; capacity]

pub data Batch { size: Count, planes: List<Plane> }

// One of the masks, for claims.
pub spec fn Batch.at(self, i: Int) -> [u64] {
  opaque

  claim result.size == @planes.size
  claim if 0 <= i < capacity {
    every w, word in result { word == @planes[w][i] }
  }

  @planes.map(plane => plane.get(i) else 0)
}

pub fn Batch.new(width: Size) -> Batch {
  claim result.planes.size == width

  Batch { size: 0, planes: List.filled(width, [u64(0); capacity]) }
}

// Calls `work` with the width as a constant if it's a common one, so that those get code of their
// own, with no loops over words.
pub inline fn with_width(width: Size, work: fn(Size)) {
  match width {
    1 => work(1)
    2 => work(2)
    else => work(width)
  }
}

// Fills the batch with these masks, which lie end to end.
pub simd fn Batch.load(edit self, masks: [u64]) {
  claim @planes.size == old @planes.size and @size == masks.size / max(@planes.size, 1)
  claim every i in 0..@size { @at(i) == mask.nth(masks, @planes.size, i) }

  simd512.enable()
  with_width(@planes.size, width => {
    @size = masks.size / width
    for w in 0..width {
      invariant every v in 0..w {
        every i in 0..@size { @planes[v][i] == masks.get(i * width + v) }
      }

      edit plane = @planes[w][..@size]
      for i, edit word in plane { word = masks[i * width + w] }
    }
  })
}

// Loads these masks a batch at a time, and visits each batch with the place of its first mask.
pub fn Batch.load_each(edit self, masks: [u64], visit: fn(Size, Batch)) {
  width = @planes.size
  for first in 0..masks.size / width by capacity {
    @load(masks[first * width..].first_items(capacity * width))
    visit(first, self)
  }
}

// Fills the batch with the chosen ones of these masks, which lie end to end.
pub fn Batch.gather(edit self, masks: [u64], chosen: [u32]) {
  require chosen.size <= capacity
  claim @planes.size == old @planes.size and @size == chosen.size
  claim every i, number in chosen { @at(i) == mask.nth(masks, @planes.size, number) }
  claim every number in chosen { (number + 1) * @planes.size <= masks.size }

  @size = chosen.size
  with_width(@planes.size, width => {
    edit planes = @planes[..width]
    for i, number in chosen {
      for w, word in masks.chunk(Int(number), width)[..width] { planes[w][i] = word }
    }
  })
}

// Writes the batch's masks end to end.
pub fn Batch.copy_to(self, edit masks: [u64]) {
  claim every i in 0..@size { mask.nth(masks, @planes.size, i) == @at(i) }

  with_width(@planes.size, width => {
    planes = @planes[..width]
    edit out = masks[..@size * width]
    for i in 0..@size {
      for w in 0..width { out[i * width + w] = planes[w][i] }
    }
  })
}

pub fn Batch.mask(self, i: Size) -> List<u64> { @planes.map(plane => plane[i]) }

// Whether the batch has the same masks as another of its size.
pub simd fn Batch.is_like(self, other: Batch) -> Bool {
  claim if result and other.planes.size == @planes.size {
    every i in 0..@size { @at(i) == other.at(i) }
  }

  var difference: u64 = 0
  for w, plane in @planes {
    invariant if difference == 0 {
      every v in 0..w {
        every i in 0..@size {
          v < other.planes.size and @planes[v][i] == other.planes[v][i]
        }
      }
    }

    others = other.planes[w][..@size]
    for i, word in plane[..@size] { difference |= word ^ others[i] }
  }

  difference == 0
}

// Whether any of the batch's masks has one of these seams.
pub simd fn Batch.overlaps(self, seams: [u64]) -> Bool {
  claim result or every i in 0..@size {
    every seam in 0..64 * @planes.size {
      not (mask.holds(@at(i), seam) and mask.holds(seams, seam))
    }
  }

  var shared: u64 = 0
  for w, plane in @planes {
    invariant if shared == 0 {
      every v in 0..w {
        every i in 0..@size { v < seams.size and @planes[v][i] & seams[v] == 0 }
      }
    }

    var all: u64 = 0
    for word in plane[..@size] { all |= word }

    shared |= all & seams[w]
  }

  shared != 0
}

// Works out a hash of so many bits for each mask.
pub simd fn Batch.hash(self, bits: HashBits, edit hashes: Numbers) {
  claim every i in 0..@size { hashes[i] == hashed(@at(i), bits) }

  simd512.enable()
  for block in 0..@size.ceil_div(lanes) {
    var mixed = [u64(0); lanes]
    for w, plane in @planes {
      invariant every k in 0..lanes { mixed[k] == mixed_up(@at(block * lanes + k), w) }

      for k in 0..lanes { mixed[k] = mix(mixed[k], plane[block * lanes + k]) }
    }

    for k in 0..lanes {
      hashes[block * lanes + k] = u32.wrap(mixed[k] >> (64 - bits))
    }
  }
}

// The hash that a batch gives this mask.
pub inline fn hash_of(words: [u64], bits: HashBits) -> u32 {
  claim result == hashed(words, bits)

  var mixed: u64 = 0
  for w, word in words {
    invariant mixed == mixed_up(words, w)

    mixed = mix(mixed, word)
  }

  u32(mixed >> (64 - bits))
}

pub spec fn hashed(words: [u64], bits: HashBits) -> u32 {
  opaque
  u32.wrap(mixed_up(words, words.size) >> (64 - bits))
}

spec fn mixed_up(words: [u64], count: Int) -> u64 {
  if 0 < count <= words.size { mix(mixed_up(words, count - 1), words[count - 1]) } else { 0 }
}

// A product only carries bits upward, so the word's upper half is folded into its lower first.
inline fn mix(mixed: u64, word: u64) -> u64 {
  both = mixed ^ word
  (both ^ (both >> 32)) *% 0xd6e8_feb8_6659_fd93
}

// For each value of a byte, the places of the bits that are set.
type BitPlaces { by_byte: List<[u8; 8]> }
  claim @by_byte.size == 256 and every byte, places in @by_byte { are_places_of(u8(byte), places) }

const bit_places = BitPlaces { by_byte: List.filled_by(256, byte => places_of(u8(byte))) }

fn places_of(byte: u8) -> [u8; 8] {
  claim are_places_of(byte, result)

  var places = [u8(0); 8], count = 0
  for place in 0..8 {
    places[count] = u8(place)
    count += (byte >> place) & 1
  }

  places
}

spec fn are_places_of(byte: u8, places: [u8; 8]) -> Bool {
  count = byte.count_ones()
  (every j in 0..count {
    has_bit(byte, places[j]) and every i in 0..j { places[i] < places[j] }
  })
    and every k in 0..8 {
      not has_bit(byte, k) or any j in 0..count { places[j] == k }
    }
}

pub spec fn is_rising(numbers: [u32], from: Int, to: Int) -> Bool {
  0 <= from <= to <= numbers.size and every j in from..to {
    every i in from..j { numbers[i] < numbers[j] }
  }
}

pub spec fn is_listed(numbers: [u32], from: Int, to: Int, number: Int) -> Bool {
  0 <= from and to <= numbers.size and any i in from..to { numbers[i] == number }
}

// Writes `first + n` for each bit n that's set, from `out[count]` on, and returns the new count. So
// as to take no branch, it needs room for all 64, and spoils some of the places that it doesn't
// use.
pub inline fn list_bits(word: u64, first: u32, edit out: [u32], count: Size) -> Size {
  proved require first + 63 <= u32.max_value()
  claim is_rising(out, count, result) and every i in 0..count { out[i] == (old out)[i] }
  claim every i in count..result { has_bit(word, out[i] - first) }
  claim every k in 0..64 {
    not has_bit(word, k) or is_listed(out, count, result, first + k)
  }

  edit room = out[count..count + 64]
  places = bit_places.by_byte[..256]
  var at: Size = 0
  for part in 0..8 {
    invariant every i in 0..at {
      has_bit(word, room[i] - first) and room[i] < first + 8 * part
    }

    invariant every k in 0..8 * part { not has_bit(word, k) or is_listed(room, 0, at, first + k) }

    byte = u8.wrap(word >> (8 * part))
    prove are_places_of(byte, places[byte])
    prove every k in 0..8 { has_bit(byte, k) == has_bit(word, 8 * part + k) }
    var numbers = [u32(0); 8]
    for k in 0..8 { numbers[k] = first +% u32(8 * part) +% u32(places[byte][k]) }
    edit eight = room[at..at + 8]
    for k in 0..8 { eight[k] = numbers[k] }
    at += byte.count_ones()
  }

  count + at
}

// The places of one word of a choice that a batch of this size reaches.
pub inline fn places_in(block: Size, size: Count) -> u64 {
  claim every k in 0..64 { has_bit(result, k) == (64 * block + k < size) }

  u64.max_value() >> max(64 * (block + 1) - size, 0)
}

// Lists the places in a batch of this size that pass a test, and returns how many there are.
pub inline fn list_where(size: Count, is_wanted: fn(Size) -> Bool, edit out: Numbers) -> Count {
  claim result <= size and is_rising(out, 0, result)
  claim every i in 0..result { out[i] < size and is_wanted(out[i]) }
  claim every place in 0..size { not is_wanted(place) or is_listed(out, 0, result, place) }

  var count: Size = 0
  for block in 0..size.ceil_div(64) {
    invariant is_rising(out, 0, count)
    invariant every i in 0..count { out[i] < min(size, 64 * block) and is_wanted(out[i]) }
    invariant every place in 0..min(size, 64 * block) {
      not is_wanted(place) or is_listed(out, 0, count, place)
    }

    var wanted: u64 = 0
    for part in 0..4 {
      invariant every k in 0..64 {
        has_bit(wanted, k) == (k < 16 * part and is_wanted(64 * block + k))
      }

      first = 64 * block + 16 * part
      wanted |= u64(bitmasks.bitmask_x16(k => is_wanted(first + k))) << (16 * part)
    }

    count = list_bits(wanted & places_in(block, size), u32(64 * block), edit out, count)
  }

  prove every i in 0..count { i <= out[i] }
  count
}

// Lists the places that are in a choice, with `first` added to each, and returns how many there
// are.
pub simd fn list_choice(choice: Choice, first: u32, edit out: Numbers) -> Count {
  require first + capacity - 1 <= u32.max_value()
  claim is_rising(out, 0, result)
  claim every i in 0..result { mask.holds(choice, out[i] - first) }
  claim every place in 0..capacity {
    not mask.holds(choice, place) or is_listed(out, 0, result, first + place)
  }

  var count: Size = 0
  for block, word in choice {
    invariant every i in 0..count {
      mask.holds(choice, out[i] - first) and out[i] < first + 64 * block
    }

    invariant every place in 0..64 * block {
      not mask.holds(choice, place) or is_listed(out, 0, count, first + place)
    }

    if word != 0 {
      count = list_bits(word, first + u32(64 * block), edit out, count)
    }
  }

  count
}
