// A hash set of masks, which numbers them in the order they're added, and can forget the oldest. A
// search only ever meets its latest shapes again, so the set stays small enough for the cache.
//
// Masks with the same hash form a chain, newest first. So a forgotten mask needn't be taken out,
// as a chain simply ends where it reaches one.
part proofs/shape_set

import cpu/simd512
import ./batch { Batch, HashBits, Numbers }
import ./mask as bitmask

const min_hash_bits = 8

// A small table is kept very sparse, so that few lookups go past the head of a chain. In a large
// one, the misses in the cache would cost more than that saves.
const sparse_up_to = 1 << 16

pub type ShapeSet {
  pub readonly width: Size,
  // The masks that are remembered have the numbers `oldest..size`. A mask's *position* is its
  // number less `oldest`.
  pub readonly size: Size = 0,
  pub readonly oldest: Size = 0,
  // These two start at the mask numbered `first_stored`, and have spare room at the end.
  words: List<u64> = [],
  older: List<u32> = [],
  first_stored: Size = 0,
  // The newest mask of each chain. This and `older` hold a number plus one, or 0 for none.
  heads: List<u32> = List.filled(1 << min_hash_bits, 0),
  hash_bits: HashBits = min_hash_bits,
  // Every mask by its number, even if it's forgotten.
  pub readonly all: ProofOnly<List<List<u64>>> = proof_only([]),
}
  claim @first_stored <= @oldest <= @size <= u32.max_value() and @all.size == @size
  claim every mask in @all { mask.size == @width }
  claim are_stored(@all, @words, @width, @first_stored, @oldest)
  claim are_chained(@all, @heads, @older, @hash_bits, @first_stored, @oldest, @size)

pub fn ShapeSet.new(width: Size) -> ShapeSet {
  claim result.width == width and result.size == 0

  ShapeSet { width }
}

pub fn ShapeSet.of(mask: [u64]) -> ShapeSet {
  claim result.width == mask.size and result.oldest == 0 and result.all == [mask]

  var set = ShapeSet.new(mask.size)
  set.restart(mask)
  set
}

// Empties the set, but for this mask. It keeps its memory.
pub fn ShapeSet.restart(edit self, mask: [u64]) {
  claim @width == old @width and @oldest == 0 and @all == [mask]

  (@size, @oldest, @first_stored, @hash_bits) = (0, 0, 0, min_hash_bits)
  @all = proof_only([])
  @heads.clear()
  @heads.grow_to(1 << min_hash_bits, 0)
  _ = @add(mask)
}

// The masks that are remembered, end to end.
pub inline fn ShapeSet.masks(self) -> [u64] {
  claim result.size == (@size - @oldest) * @width
  claim every i in 0..@size - @oldest { bitmask.nth(result, @width, i) == @all[@oldest + i] }

  @words[(@oldest - @first_stored) * @width..(@size - @first_stored) * @width]
}

pub fn ShapeSet.mask(self, number: Size) -> [u64] {
  claim if @oldest <= number < @size { result == @all[number] }

  @masks().chunk(number - @oldest, @width)
}

// Fills a batch with the masks from this position on, or as many as it has room for.
pub inline fn ShapeSet.load(self, position: Size, edit masks: Batch) {
  proved require masks.planes.size == @width and @width > 0
  claim masks.planes.size == @width
    and masks.size == min(@size - @oldest - position, batch.capacity)
  claim every i in 0..masks.size { masks.at(i) == @all[@oldest + position + i] }

  words = @masks()[position * @width..].first_items(batch.capacity * @width)
  masks.load(words)
}

pub fn ShapeSet.find(self, mask: [u64]) -> Size? {
  require mask.size == @width

  @find_hashed(mask, batch.hash_of(mask, @hash_bits))
}

inline fn ShapeSet.find_hashed(self, mask: [u64], hash: u32) -> Size? {
  proved require mask.size == @width and hash == batch.hashed(mask, @hash_bits)
  claim (result is not none) == @remembers(mask)
  claim if result is some(number) { @oldest <= number < @size and @all[number] == mask }

  var link = @heads[hash]
  while link > @oldest {
    invariant link <= @size
      and (link <= @oldest or batch.hashed(@all[link - 1], @hash_bits) == hash)
    invariant every n in max(@oldest, link)..@size { @all[n] != mask }

    at = Int(link) - 1 - @first_stored
    spec stored = @all[link - 1]
    var difference: u64 = 0
    for w, word in mask {
      invariant (difference == 0) == every v in 0..w { mask[v] == stored[v] }

      other = @words[at * mask.size + w]
      prove other == stored[w]
      difference |= word ^ other
    }

    if difference == 0 { return Int(link) - 1 }
    link = @older[at]
  }

  none
}

// Returns a mask's number, and adds it if it's new.
pub fn ShapeSet.add(edit self, mask: [u64]) -> Size {
  require mask.size == @width
  claim @width == old @width and @oldest == old @oldest
  claim @all == if (old self).remembers(mask) { old @all } else { old @all + [mask] }
  claim @oldest <= result < @size and @all[result] == mask

  @make_room(1)
  hash = batch.hash_of(mask, @hash_bits)
  if @find_hashed(mask, hash) is some(number) { return number }

  at = @size - @first_stored
  store(edit @words, at, mask)
  @all = proof_only(@all + [mask])
  @size += 1
  @older[at] = replace(edit @heads[hash], u32(@size))
  @size - 1
}

inline fn store(edit words: [u64], at: Size, mask: [u64]) {
  claim bitmask.nth(words, mask.size, at) == mask
  claim every i in 0..at {
    bitmask.nth(words, mask.size, i) == bitmask.nth(old words, mask.size, i)
  }

  for w, word in mask { words[at * mask.size + w] = word }
}

pub fn ShapeSet.forget_before(edit self, number: Size) {
  require @oldest <= number <= @size
  claim @width == old @width and @all == old @all and @oldest == number

  @oldest = number
  (forgotten, kept) = (@oldest - @first_stored, @size - @oldest)
  if 4 * forgotten < kept { return }
  @words.copy_items(forgotten * @width, 0, kept * @width)
  @older.copy_items(forgotten, 0, kept)
  @first_stored = @oldest
}

// Finds the position of each of a batch's masks, and adds those that are new. The masks must all be
// different, as they are after one turn of different shapes.
//
// Whether a mask is new is too hard to predict. So each loop here takes no branch, and makes a list
// of the masks that the next has to look at.
pub simd fn ShapeSet.add_all(edit self, masks: Batch, edit positions: Numbers) {
  require masks.planes.size == @width, @size + masks.size <= u32.max_value()
  claim @has_added(old self, masks, positions)

  simd512.enable()
  @make_room(masks.size)
  var hashes: Numbers = [0; batch.capacity], pending: Numbers = [0; batch.capacity]
  masks.hash(@hash_bits, edit hashes)
  batch.with_width(@width, width => {
    @look_up(width, masks, hashes, edit positions, edit pending)
    @add_missing(width, masks, hashes, edit positions, edit pending)
  })
}

// Starts to fetch what `add_all` will need for these batches. In a large set nearly every lookup
// misses the cache, and a small batch alone can't keep the memory busy.
pub fn ShapeSet.prefetch_all(self, batches: [Batch], edit hashes: [Numbers]) {
  if not @is_large() { return }
  for i, masks in batches {
    masks.hash(@hash_bits, edit hashes[i])
    for hash in hashes[i][..masks.size] { @heads.prefetch(hash) }
  }

  // A link to a forgotten mask is turned into the oldest one, which is soon in the cache.
  for i, masks in batches {
    for hash in hashes[i][..masks.size] {
      at = max(Int(@heads[hash]) - 1, @oldest) - @first_stored
      @words.prefetch(at * @width)
      @older.prefetch(at)
    }
  }
}

// Starts to fetch the masks at these positions.
pub fn ShapeSet.prefetch_masks(self, positions: [u32]) {
  if not @is_large() { return }
  words = @masks()
  for position in positions { words.prefetch(Int(position) * @width) }
}

// Finds the position of each of these masks. One that isn't in the set gets a position past the
// end.
pub simd fn ShapeSet.locate_all(self, masks: Batch, edit positions: Numbers) {
  require masks.planes.size == @width
  claim every i in 0..masks.size { @is_position(masks.at(i), positions[i]) }

  simd512.enable()
  var hashes: Numbers = [0; batch.capacity], pending: Numbers = [0; batch.capacity]
  masks.hash(@hash_bits, edit hashes)
  batch.with_width(@width, width => @look_up(width, masks, hashes, edit positions, edit pending))
}

// Shows each of these masks that's in the set, by its place among them and its number here.
pub simd fn ShapeSet.find_all(self, masks: Batch, show: fn(Size, Size)) {
  simd512.enable()
  var positions: Numbers = [0; batch.capacity], found: Numbers = [0; batch.capacity]
  @locate_all(masks, edit positions)
  count = batch.list_where(masks.size, i => positions[i] < u32(@size - @oldest), edit found)
  for i in found[..count] { show(i, @oldest + positions[i]) }
}

// Returns the masks that both sets remember, each as its number here and its number in the other.
pub fn ShapeSet.shared_with(self, other: ShapeSet) -> Map<Size, Size> {
  require other.width == @width > 0
  claim every here, there in result {
    @oldest <= here < @size
      and other.oldest <= there < other.size
      and @all[here] == other.all[there]
  }

  claim every here in @oldest..@size { result.has(here) or not other.remembers(@all[here]) }

  var shared = Map<Size, Size>()
  var masks = Batch.new(@width)
  var positions: Numbers = [0; batch.capacity]
  var first = @oldest
  while first < @size {
    @load(first - @oldest, edit masks)
    other.locate_all(masks, edit positions)
    for i, position in positions[..masks.size] {
      invariant every here in @oldest..first + i {
        shared.has(here) or not other.remembers(@all[here])
      }

      if other.oldest + position < other.size { shared[first + i] = other.oldest + position }
    }

    first += masks.size
  }

  shared
}

// A mask that isn't there gets a position past the end, as a link to a forgotten one wraps around.
inline fn ShapeSet.look_up(
  self,
  width: Size,
  masks: Batch,
  hashes: Numbers,
  edit positions: Numbers,
  edit pending: Numbers,
) {
  proved require width == @width and masks.planes.size == width
  proved require every i in 0..masks.size { hashes[i] == batch.hashed(masks.at(i), @hash_bits) }
  claim every i in 0..masks.size { @is_position(masks.at(i), positions[i]) }

  (first_link, end) = (u32(@oldest + 1), u32(@size - @oldest))
  start = @oldest - @first_stored
  (words, older, heads) = (@words[start * width..], @older[start..], @heads[..])
  planes = masks.planes[..width]
  is_large = @is_large()
  if is_large {
    for hash in hashes[..masks.size] { heads.prefetch(hash) }
  }

  for i, hash in hashes[..masks.size] { positions[i] = heads[hash] -% first_link }

  var count = batch.list_where(masks.size, i => positions[i] < end, edit pending)
  while count > 0 {
    invariant count <= masks.size and batch.is_rising(pending, 0, count)
    invariant every at in 0..count { pending[at] < masks.size and positions[pending[at]] < end }
    invariant every i in 0..masks.size { @is_on_the_way(masks.at(i), positions[i]) }
    invariant every i in 0..masks.size {
      @is_position(masks.at(i), positions[i]) or batch.is_listed(pending, 0, count, i)
    }

    if is_large {
      for i in pending[..count] {
        position = Int(positions[u8.wrap(i)])
        words.prefetch(position * width)
        older.prefetch(position)
      }
    }

    spec compared = pending[..count]
    for at in 0..replace(edit count, 0) {
      invariant count <= at and batch.is_rising(pending, 0, count)
      invariant every k in at..compared.size {
        pending[k] == compared[k] and every j in 0..count { pending[j] < compared[k] }
      }

      invariant every j in 0..count {
        pending[j] < masks.size
          and positions[pending[j]] < end
          and not @is_position(masks.at(pending[j]), positions[pending[j]])
      }

      invariant every k in 0..at {
        @is_position(masks.at(compared[k]), positions[compared[k]])
          or batch.is_listed(pending, 0, count, compared[k])
      }

      i = u8.wrap(pending[at])
      spec stored = @all[@oldest + positions[i]]
      prove bitmask.nth(@words, width, start + positions[i]) == stored
      var difference: u64 = 0
      for w, word in words.chunk(Int(positions[i]), width)[..width] {
        invariant (difference == 0) == every v in 0..w { stored[v] == planes[v][i] }

        prove word == @words.get((start + positions[i]) * width + w)
        prove word == stored[w]
        difference |= word ^ planes[w][i]
      }

      pending[u8.wrap(count)] = u32(i)
      count += Int(difference != 0)
    }

    spec different = pending[..count]
    spec tried = positions
    for at in 0..replace(edit count, 0) {
      invariant count <= at and batch.is_rising(pending, 0, count)
      invariant every k in at..different.size {
        pending[k] == different[k]
          and positions[different[k]] == tried[different[k]]
          and every j in 0..count { pending[j] < different[k] }
      }

      invariant every j in 0..count { pending[j] < masks.size and positions[pending[j]] < end }
      invariant every i in 0..masks.size { @is_on_the_way(masks.at(i), positions[i]) }
      invariant every i in 0..masks.size {
        @is_position(masks.at(i), positions[i])
          or batch.is_listed(pending, 0, count, i)
          or batch.is_listed(different, at, different.size, i)
      }

      i = u8.wrap(pending[at])
      next = older[positions[i]] -% first_link
      positions[i] = next
      pending[u8.wrap(count)] = u32(i)
      count += Int(next < end)
    }
  }
}

inline fn ShapeSet.add_missing(
  edit self,
  width: Size,
  masks: Batch,
  hashes: Numbers,
  edit positions: Numbers,
  edit pending: Numbers,
) {
  proved require width == @width
    and masks.planes.size == width
    and @size + masks.size <= u32.max_value()
  proved require every i in 0..masks.size { hashes[i] == batch.hashed(masks.at(i), @hash_bits) }
  proved require every i in 0..masks.size { @is_position(masks.at(i), positions[i]) }
  claim @has_added(old self, masks, positions)

  end = u32(@size - @oldest)
  count = batch.list_where(masks.size, i => positions[i] >= end, edit pending)
  stored = @size - @first_stored
  spec grown = @all + pending[..count].map(i => masks.at(i))
  spec (hash_bits, first_stored, oldest, size) = (@hash_bits, @first_stored, @oldest, @size)
  edit words = @words[..(stored + count) * width]
  edit older = @older[..stored + count]
  edit heads = @heads[..]
  (planes, first_link) = (masks.planes[..width], u32(@size + 1))
  for at, index in pending[..count] {
    invariant every n in oldest..size + at {
      bitmask.nth(words, width, n - first_stored) == grown[n]
    }

    invariant are_chained(grown, heads, older, hash_bits, first_stored, oldest, size + at)
    invariant every j in 0..at { positions[pending[j]] == end + j }
    invariant every i in 0..masks.size {
      positions[i] == (old positions)[i] or batch.is_listed(pending, 0, at, i)
    }

    i = u8.wrap(index)
    for w in 0..width { words[(stored + at) * width + w] = planes[w][i] }
    edit head = heads[hashes[i]]
    older[stored + at] = head
    head = first_link +% u32(at)
    positions[i] = end +% u32(at)
  }

  @all = proof_only(grown)
  @size += count
}

fn ShapeSet.make_room(edit self, extra: Size) {
  claim @width == old @width and @all == old @all and @oldest == old @oldest

  stored = @size - @first_stored + extra
  if stored > @older.size {
    @older.grow_to(stored + batch.capacity, 0)
    @words.grow_to(@older.size * @width, 0)
  }

  count = @size - @oldest + extra
  if max(min(16 * count, sparse_up_to), 2 * count) > @heads.size and @hash_bits < 32 {
    @rehash(@hash_bits + (if @is_large() { 1 } else { 2 }))
  }
}

// Whether it has outgrown the nearest caches.
fn ShapeSet.is_large(self) -> Bool { @heads.size > sparse_up_to }

fn ShapeSet.rehash(edit self, hash_bits: HashBits) {
  claim @width == old @width and @all == old @all and @oldest == old @oldest

  @hash_bits = hash_bits
  @heads.clear()
  @heads.grow_to(1 << hash_bits, 0)
  batch.with_width(@width, width => {
    for number in @oldest..@size {
      invariant are_chained(@all, @heads, @older, hash_bits, @first_stored, @oldest, number)

      at = number - @first_stored
      prove bitmask.nth(@words, width, at) == @all[number]
      edit head = @heads[batch.hash_of(@words.chunk(at, width)[..width], hash_bits)]
      @older[at] = head
      head = u32(number + 1)
    }
  })
}

pub spec fn ShapeSet.remembers(self, mask: [u64]) -> Bool {
  any number in @oldest..@size { @all[number] == mask }
}

// A mask is at this position, or if that's past the end, it isn't remembered.
pub spec fn ShapeSet.is_position(self, mask: [u64], position: u32) -> Bool {
  if @oldest + position < @size { @all[@oldest + position] == mask } else { not @remembers(mask) }
}

// Each of a batch's masks is at its position. Those that weren't remembered have been added in
// order, and nothing else has.
pub spec fn ShapeSet.has_added(self, before: ShapeSet, masks: Batch, positions: Numbers) -> Bool {
  end = before.size - before.oldest
  @width == before.width
    and @oldest == before.oldest
    and before.size <= @size <= before.size + masks.size
    and (every n in 0..before.size { @all[n] == before.all[n] })
    and every i in 0..masks.size {
      @oldest + positions[i] < @size
        and @all[@oldest + positions[i]] == masks.at(i)
        and (positions[i] < end or not before.remembers(masks.at(i)))
        and (positions[i] < end or every j in 0..i { positions[j] < positions[i] })
    }
    and every n in before.size..@size { batch.is_listed(positions, 0, masks.size, n - @oldest) }
}
