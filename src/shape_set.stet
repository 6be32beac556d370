// A hash set of masks, which numbers them in the order they're added. The masks lie end to end in
// one list, and the table has only their numbers, so it's small enough to stay in the cache longer.
//
// The hot functions are inline and take the width, so that a caller who passes a constant gets code
// with no loops over words.

const empty: u32 = 0xffff_ffff
const min_slots = 64
const slots_per_shape = 4

pub type ShapeSet {
  pub readonly width: Size,
  pub readonly size: Size,
  masks: List<u64>,
  slots: List<u32>,  // The number of slots is a power of two.
}

pub fn ShapeSet.new(width: Size) -> ShapeSet {
  ShapeSet { width, size: 0, masks: [], slots: List.filled(min_slots, empty) }
}

// Keeps a table that fits the shapes it had, as the next design probably has about as many.
pub fn ShapeSet.clear(edit self) {
  @reset_slots(@size)
  @masks.clear()
  @size = 0
}

pub fn ShapeSet.mask(self, number: Size) -> [u64] { @masks_in(@width, number, number + 1) }

pub inline fn ShapeSet.masks_in(self, width: Size, start: Size, end: Size) -> [u64] {
  @masks[start * width..end * width]
}

pub fn ShapeSet.find(self, mask: [u64]) -> Size? {
  number = @slots[find_slot(@slots, @masks, mask)]
  if number == empty { none } else { Size(number) }
}

// Puts the number of each of these masks in `numbers`, and adds those that are new.
pub inline fn ShapeSet.add_all(edit self, width: Size, masks: [u64], edit numbers: [u32]) {
  if (@size + numbers.size) * slots_per_shape > @slots.size { @grow(width, numbers.size) }

  // A large table isn't in the cache, so ask for all of the slots before waiting for any.
  for i in 0..numbers.size { @slots.prefetch(home_slot(@slots, masks.chunk(i, width))) }
  for i, edit number in numbers {
    mask = masks.chunk(i, width)
    slot = find_slot(@slots, @masks, mask)
    if @slots[slot] == empty {
      @slots[slot] = u32(@size)
      @size += 1
      for word in mask { @masks.push(word) }
    }

    number = @slots[slot]
  }
}

inline fn ShapeSet.grow(edit self, width: Size, extra: Size) {
  @reset_slots(@size + extra)
  for number in 0..@size {
    var slot = home_slot(@slots, @masks.chunk(number, width))
    while @slots[slot] != empty { slot = (slot + 1) & (@slots.size - 1) }
    @slots[slot] = u32(number)
  }
}

fn ShapeSet.reset_slots(edit self, shapes: Size) {
  var count = min_slots
  while count < shapes * slots_per_shape { count *= 2 }
  @slots.clear()
  @slots.grow_to(count, empty)
}

// Returns the slot that has the mask's number, or else the empty one where that belongs.
inline fn find_slot(slots: [u32], masks: [u64], mask: [u64]) -> Int {
  var slot = home_slot(slots, mask)
  while slots[slot] != empty and differ(masks.chunk(Int(slots[slot]), mask.size), mask) {
    slot = (slot + 1) & (slots.size - 1)
  }

  slot
}

inline fn differ(a: [u64], b: [u64]) -> Bool {
  var difference: u64 = 0
  for k, word in b { difference |= word ^ a[k] }
  difference != 0
}

inline fn home_slot(slots: [u32], mask: [u64]) -> Int {
  // Masks have few bits set, so both halves of each product are needed to spread them out.
  multiplier = u64(0xd6e8_feb8_6659_fd93)
  var hash = multiplier
  for word in mask {
    hash = ((hash ^ word) *% multiplier) ^ (hash ^ word).mul_high(multiplier)
  }

  Int(hash & u64(slots.size - 1))
}
