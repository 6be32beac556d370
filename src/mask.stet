// A set of seams as a bitmask. Seam number n is bit n % 64 of word n / 64. All of a puzzle's masks
// have the same number of words, which is its width, so many of them can lie end to end in a list.

pub type Mask = List<u64>

pub fn of(width: Size, seams: [Size]) -> Mask {
  claim result.size == width

  var mask = empty(width)
  for seam in seams { add(edit mask, seam) }
  mask
}

pub fn empty(width: Size) -> Mask {
  claim result.size == width
  claim every seam in 0..64 * width { not holds(result, seam) }

  List.filled(width, u64(0))
}

// What a mask means, for claims.
pub spec fn holds(mask: [u64], seam: Int) -> Bool {
  0 <= seam < 64 * mask.size and has_bit(mask[seam / 64], seam % 64)
}

// Whether a mask has every seam that a part has.
pub spec fn is_part_of(part: [u64], mask: [u64]) -> Bool {
  every seam in 0..64 * part.size { not holds(part, seam) or holds(mask, seam) }
}

pub spec fn is_union(mask: [u64], a: [u64], b: [u64]) -> Bool {
  mask.size == a.size
    and mask.size == b.size
    and every seam in 0..64 * mask.size { holds(mask, seam) == (holds(a, seam) or holds(b, seam)) }
}

// One of some masks that lie end to end.
pub spec fn nth(masks: [u64], width: Int, number: Int) -> [u64] {
  opaque

  claim result.size == max(width, 0)
  claim every w, word in result { word == (masks.get(number * width + w) else 0) }

  range_list(0, max(width, 0)).map(w => masks.get(number * width + w) else 0)
}

// Whether the shapes from `first` on lie end to end in a list, which has nothing else.
pub spec fn are_end_to_end(masks: [u64], width: Int, shapes: [List<u64>], first: Int) -> Bool {
  opaque
  0 <= first <= shapes.size
    and masks.size == (shapes.size - first) * width
    and every n in first..shapes.size { nth(masks, width, n - first) == shapes[n] }
}

// The number of seams in a mask.
pub spec fn count(mask: [u64]) -> Int { seams_below(mask, 64 * mask.size).size }

pub spec fn seams_below(mask: [u64], end: Int) -> [Int] {
  range_list(0, end).filter(seam => holds(mask, seam))
}

pub proof fn same_seams_are_equal(a: [u64], b: [u64]) {
  require a.size == b.size, every seam in 0..64 * a.size { holds(a, seam) == holds(b, seam) }
  claim a == b

  prove every k in 0..a.size { a[k] == b[k] } by { same_bits_are_equal(a[k], b[k]) }
}

proof fn same_bits_are_equal(a: u64, b: u64) {
  require every bit in 0..64 { has_bit(a, bit) == has_bit(b, bit) }
  claim a == b by bits
}

pub fn has(mask: [u64], seam: Size) -> Bool {
  claim result == holds(mask, seam)

  (mask[seam / 64] >> (seam % 64)) & 1 == 1
}

pub fn add(edit mask: [u64], seam: Size) {
  require seam < 64 * mask.size
  claim every other in 0..64 * mask.size {
    holds(mask, other) == (holds(old mask, other) or other == seam)
  }

  mask[seam / 64] |= u64(1) << (seam % 64)
}

pub fn remove(edit mask: [u64], seam: Size) { mask[seam / 64] &= ~(u64(1) << (seam % 64)) }

// Whether two masks have a seam in common.
pub inline fn overlap(a: [u64], b: [u64]) -> Bool {
  require a.size == b.size
  claim result == any seam in 0..64 * a.size { holds(a, seam) and holds(b, seam) }

  var shared: u64 = 0
  for k, word in a { shared |= word & b[k] }

  shared != 0
}

pub fn includes(mask: [u64], part: [u64]) -> Bool {
  require mask.size == part.size
  claim result == is_part_of(part, mask)

  var missing: u64 = 0
  for k, word in part { missing |= word & ~mask[k] }

  missing == 0
}

pub fn is_empty(mask: [u64]) -> Bool { mask.all(word => word == 0) }

pub fn without(mask: [u64], seams: [u64]) -> Mask {
  List.filled_by(mask.size, k => mask[k] & ~seams[k])
}

pub fn union(a: [u64], b: [u64]) -> Mask {
  require a.size == b.size
  claim is_union(result, a, b)

  List.filled_by(a.size, k => a[k] | b[k])
}

// Returns the mask's seams in order.
pub fn seams(mask: [u64]) -> List<Size> {
  var found = List<Size>()
  each_seam(mask, seam => found.push(seam))
  found
}

pub fn bond_count(mask: [u64]) -> Size {
  claim result == count(mask)

  var total: Size = 0
  for seam in 0..64 * mask.size { total += Int(has(mask, seam)) }

  total
}

pub inline fn each_seam(mask: [u64], visit: fn(Size)) {
  for index, word in mask {
    var rest = word
    while rest != 0 {
      visit(64 * index + rest.trailing_zeros())
      rest &= rest - 1
    }
  }
}

test "a mask holds the seams that it was given" (numbers: List<u8>) {
  given = numbers.map(number => Size(number))
  mask = of(4, given)
  expect seams(mask) == Set.of(given).keys().sorted()
  for seam in 0..256 { expect has(mask, seam) == given.has(seam) }
}
