// A set of seams as a bitmask. Seam number n is bit n % 64 of word n / 64. All of a puzzle's masks
// have the same number of words, which is its width, so many of them can lie end to end in a list.

pub type Mask = List<u64>

pub fn of(width: Size, seams: [Size]) -> Mask {
  var mask = List.filled(width, u64(0))
  for seam in seams { add(edit mask, seam) }
  mask
}

pub fn has(mask: [u64], seam: Size) -> Bool { (mask[seam / 64] >> (seam % 64)) & 1 == 1 }

pub fn add(edit mask: [u64], seam: Size) { mask[seam / 64] |= u64(1) << (seam % 64) }

// Returns the mask's seams in order.
pub fn seams(mask: [u64]) -> List<Size> {
  var found = List<Size>()
  for index, word in mask {
    var rest = word
    while rest != 0 {
      found.push(64 * index + rest.trailing_zeros())
      rest &= rest - 1
    }
  }

  found
}

test "a mask holds the seams that it was given" (numbers: List<u8>) {
  given = numbers.map(number => Size(number))
  mask = of(4, given)
  expect seams(mask) == Set.of(given).keys().sorted()
  for seam in 0..256 { expect has(mask, seam) == given.has(seam) }
}
