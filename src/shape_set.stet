// A hash set of masks, which numbers them in the order they're added, and can forget the oldest. A
// search only ever meets its latest shapes again, so the set stays small enough for the cache.
//
// Masks with the same hash form a chain, newest first. So a forgotten mask needn't be taken out,
// as a chain simply ends where it reaches one.
import cpu/simd512
import ./batch { Batch, HashBits, Numbers }

const min_hash_bits = 8

// A small table is kept very sparse, so that few lookups go past the head of a chain. In a large
// one, the misses in the cache would cost more than that saves.
const sparse_up_to = 1 << 16

pub type ShapeSet {
  pub readonly width: Size,
  // The masks that are remembered have the numbers `oldest..size`. A mask's *position* is its
  // number less `oldest`.
  pub readonly size: Size = 0,
  pub readonly oldest: Size = 0,
  // These two start at the mask numbered `first_stored`, and have spare room at the end.
  words: List<u64> = [],
  older: List<u32> = [],
  first_stored: Size = 0,
  // The newest mask of each chain. This and `older` hold a number plus one, or 0 for none.
  heads: List<u32> = List.filled(1 << min_hash_bits, 0),
  hash_bits: HashBits = min_hash_bits,
}

pub fn ShapeSet.new(width: Size) -> ShapeSet { ShapeSet { width } }

pub fn ShapeSet.of(mask: [u64]) -> ShapeSet {
  var set = ShapeSet.new(mask.size)
  set.restart(mask)
  set
}

// Empties the set, but for this mask. It keeps its memory.
pub fn ShapeSet.restart(edit self, mask: [u64]) {
  (@size, @oldest, @first_stored) = (0, 0, 0)
  @rehash(min_hash_bits)
  _ = @add(mask)
}

// The masks that are remembered, end to end.
pub inline fn ShapeSet.masks(self) -> [u64] {
  @words[(@oldest - @first_stored) * @width..(@size - @first_stored) * @width]
}

pub fn ShapeSet.mask(self, number: Size) -> [u64] { @masks().chunk(number - @oldest, @width) }

pub fn ShapeSet.find(self, mask: [u64]) -> Size? {
  @find_hashed(mask, batch.hash_of(mask, @hash_bits))
}

inline fn ShapeSet.find_hashed(self, mask: [u64], hash: u32) -> Size? {
  var link = @heads[hash]
  while link > @oldest {
    at = Int(link) - 1 - @first_stored
    var difference: u64 = 0
    for w, word in mask { difference |= word ^ @words[at * mask.size + w] }
    if difference == 0 { return Int(link) - 1 }
    link = @older[at]
  }

  none
}

// Returns a mask's number, and adds it if it's new.
pub fn ShapeSet.add(edit self, mask: [u64]) -> Size {
  @make_room(1)
  hash = batch.hash_of(mask, @hash_bits)
  if @find_hashed(mask, hash) is some(number) { return number }

  at = @size - @first_stored
  for w, word in mask { @words[at * @width + w] = word }
  @size += 1
  @older[at] = replace(edit @heads[hash], u32(@size))
  @size - 1
}

pub fn ShapeSet.forget_before(edit self, number: Size) {
  require @oldest <= number <= @size

  @oldest = number
  (forgotten, kept) = (@oldest - @first_stored, @size - @oldest)
  if 4 * forgotten < kept { return }
  @words.copy_items(forgotten * @width, 0, kept * @width)
  @older.copy_items(forgotten, 0, kept)
  @first_stored = @oldest
}

// Finds the position of each of a batch's masks, and adds those that are new. The masks must all be
// different, as they are after one turn of different shapes.
//
// Whether a mask is new is too hard to predict. So each loop here takes no branch, and makes a list
// of the masks that the next has to look at.
pub simd fn ShapeSet.add_all(edit self, masks: Batch, edit positions: Numbers) {
  simd512.enable()
  @make_room(masks.size)
  var hashes: Numbers = [0; batch.capacity], pending: Numbers = [0; batch.capacity]
  masks.hash(@hash_bits, edit hashes)
  batch.with_width(@width, width => {
    @look_up(width, masks, hashes, edit positions, edit pending)
    @add_missing(width, masks, hashes, edit positions, edit pending)
  })
}

// Starts to fetch what `add_all` will need for these batches. In a large set nearly every lookup
// misses the cache, and a small batch alone can't keep the memory busy.
pub fn ShapeSet.prefetch_all(self, batches: [Batch], edit hashes: [Numbers]) {
  if not @is_large() { return }
  for i, masks in batches {
    masks.hash(@hash_bits, edit hashes[i])
    for hash in hashes[i][..masks.size] { @heads.prefetch(hash) }
  }

  // A link to a forgotten mask is turned into the oldest one, which is soon in the cache.
  for i, masks in batches {
    for hash in hashes[i][..masks.size] {
      at = max(Int(@heads[hash]) - 1, @oldest) - @first_stored
      @words.prefetch(at * @width)
      @older.prefetch(at)
    }
  }
}

// Starts to fetch the masks at these positions.
pub fn ShapeSet.prefetch_masks(self, positions: [u32]) {
  if not @is_large() { return }
  words = @masks()
  for position in positions { words.prefetch(Int(position) * @width) }
}

// Shows each of these masks that's in the set, by its place among them and its number here.
pub simd fn ShapeSet.find_all(self, masks: Batch, show: fn(Size, Size)) {
  simd512.enable()
  var hashes: Numbers = [0; batch.capacity], positions: Numbers = [0; batch.capacity]
  var pending: Numbers = [0; batch.capacity]
  masks.hash(@hash_bits, edit hashes)
  batch.with_width(@width, width => @look_up(width, masks, hashes, edit positions, edit pending))
  count = batch.list_where(masks.size, i => positions[i] < u32(@size - @oldest), edit pending)
  for i in pending[..count] { show(i, @oldest + positions[i]) }
}

// A mask that isn't there gets a position past the end, as a link to a forgotten one wraps around.
inline fn ShapeSet.look_up(
  self,
  width: Size,
  masks: Batch,
  hashes: Numbers,
  edit positions: Numbers,
  edit pending: Numbers,
) {
  (first_link, end) = (u32(@oldest + 1), u32(@size - @oldest))
  start = @oldest - @first_stored
  (words, older, heads) = (@words[start * width..], @older[start..], @heads[..])
  planes = masks.planes[..width]
  is_large = @is_large()
  if is_large {
    for hash in hashes[..masks.size] { heads.prefetch(hash) }
  }

  for i, hash in hashes[..masks.size] { positions[i] = heads[hash] -% first_link }

  var count = batch.list_where(masks.size, i => positions[i] < end, edit pending)
  while count > 0 {
    if is_large {
      for i in pending[..count] {
        position = Int(positions[u8.wrap(i)])
        words.prefetch(position * width)
        older.prefetch(position)
      }
    }

    for at in 0..replace(edit count, 0) {
      i = u8.wrap(pending[at])
      var difference: u64 = 0
      for w, word in words.chunk(Int(positions[i]), width)[..width] {
        difference |= word ^ planes[w][i]
      }

      pending[u8.wrap(count)] = u32(i)
      count += Int(difference != 0)
    }

    for at in 0..replace(edit count, 0) {
      i = u8.wrap(pending[at])
      next = older[positions[i]] -% first_link
      positions[i] = next
      pending[u8.wrap(count)] = u32(i)
      count += Int(next < end)
    }
  }
}

inline fn ShapeSet.add_missing(
  edit self,
  width: Size,
  masks: Batch,
  hashes: Numbers,
  edit positions: Numbers,
  edit pending: Numbers,
) {
  end = u32(@size - @oldest)
  count = batch.list_where(masks.size, i => positions[i] >= end, edit pending)
  stored = @size - @first_stored
  edit words = @words[stored * width..][..count * width]
  edit older = @older[stored..][..count]
  edit heads = @heads[..]
  (planes, first_link) = (masks.planes[..width], u32(@size + 1))
  for at, index in pending[..count] {
    i = u8.wrap(index)
    for w in 0..width { words[at * width + w] = planes[w][i] }
    edit head = heads[hashes[i]]
    older[at] = head
    head = first_link +% u32(at)
    positions[i] = end +% u32(at)
  }

  @size += count
}

fn ShapeSet.make_room(edit self, extra: Size) {
  stored = @size - @first_stored + extra
  if stored > @older.size {
    @older.grow_to(stored + batch.capacity, 0)
    @words.grow_to(@older.size * @width, 0)
  }

  count = @size - @oldest + extra
  if max(min(16 * count, sparse_up_to), 2 * count) > @heads.size and @hash_bits < 32 {
    @rehash(@hash_bits + (if @is_large() { 1 } else { 2 }))
  }
}

// Whether it has outgrown the nearest caches.
fn ShapeSet.is_large(self) -> Bool { @heads.size > sparse_up_to }

fn ShapeSet.rehash(edit self, hash_bits: HashBits) {
  @hash_bits = hash_bits
  @heads.clear()
  @heads.grow_to(1 << hash_bits, 0)
  batch.with_width(@width, width => {
    for number in @oldest..@size {
      at = number - @first_stored
      edit head = @heads[batch.hash_of(@words.chunk(at, width)[..width], hash_bits)]
      @older[at] = head
      head = u32(number + 1)
    }
  })
}
