// A hash set of masks, which numbers them in the order they're added, and can forget the oldest. A
// search only ever meets its latest shapes again, so the set stays small enough for the cache.
//
// Masks with the same hash form a chain, newest first. So a forgotten mask needn't be taken out,
// as a chain simply ends where it reaches one.
import ./batch { Batch, Hashes }

const min_chains = 256

// A small table is kept very sparse, so that few lookups go past the head of a chain. In a large
// one, the misses in the cache would cost more than that saves.
const sparse_up_to = 1 << 16

pub type ShapeSet {
  pub readonly width: Size,
  // The masks that are remembered have the numbers `oldest..size`. A mask's *position* is its
  // number less `oldest`.
  pub readonly size: Size = 0,
  pub readonly oldest: Size = 0,
  // These two start at the mask numbered `first_stored`, and have spare room at the end.
  words: List<u64> = [],
  older: List<u32> = [],
  first_stored: Size = 0,
  // The newest mask of each chain. This and `older` hold a number plus one, or 0 for none.
  heads: List<u32> = [],
  hashes: Hashes = [0; batch.capacity],
}

pub fn ShapeSet.new(width: Size) -> ShapeSet { ShapeSet { width } }

// Empties the set, but for this mask. It keeps its memory.
pub fn ShapeSet.restart(edit self, mask: [u64]) {
  (@size, @oldest, @first_stored) = (1, 0, 0)
  @words.grow_to(@width, 0)
  @older.grow_to(1, 0)
  @words[..@width].copy_from(mask)
  @rehash(min_chains)
}

// The masks that are remembered, end to end.
pub inline fn ShapeSet.masks(self) -> [u64] {
  @words[(@oldest - @first_stored) * @width..(@size - @first_stored) * @width]
}

pub fn ShapeSet.mask(self, number: Size) -> [u64] { @masks().chunk(number - @oldest, @width) }

pub fn ShapeSet.find(self, mask: [u64]) -> Size? {
  var link = @heads[Int(batch.hash_of(mask)) & (@heads.size - 1)]
  while link > @oldest {
    number = Int(link) - 1
    if @mask(number) == mask { return number }
    link = @older[number - @first_stored]
  }

  none
}

pub fn ShapeSet.forget_before(edit self, number: Size) {
  require @oldest <= number <= @size

  @oldest = number
  (forgotten, kept) = (@oldest - @first_stored, @size - @oldest)
  if 4 * forgotten < kept { return }
  @words.copy_items(forgotten * @width, 0, kept * @width)
  @older.copy_items(forgotten, 0, kept)
  @first_stored = @oldest
}

// Puts the position of each of a batch's masks in `positions`, and adds those that are new.
pub fn ShapeSet.add_all(edit self, masks: Batch, edit positions: [u32]) {
  require positions.size == masks.size

  @make_room(masks.size)
  masks.hash(edit @hashes)
  if @heads.size > sparse_up_to {
    for hash in @hashes[..masks.size] { @heads.prefetch(Int(hash) & (@heads.size - 1)) }
  }

  batch.with_width(@width, width => @add_hashed(width, masks, edit positions))
}

// Whether a mask is new is too hard to predict, so that takes no branch. Each mask is written in
// the next free place, and compared with the head of its chain, or with itself if there's none.
inline fn ShapeSet.add_hashed(edit self, width: Size, masks: Batch, edit positions: [u32]) {
  (start, room) = (@oldest - @first_stored, @size - @oldest + masks.size)
  edit words = @words[start * width..][..room * width]
  edit older = @older[start..][..room]
  edit heads = @heads[..]
  (planes, first_link) = (masks.planes[..width], u32(@oldest + 1))
  var free = u32(@size - @oldest)
  for i, hash in @hashes[..positions.size] {
    edit head = heads[Int(hash) & (heads.size - 1)]
    older[free] = head
    for w in 0..width { words[Int(free) * width + w] = planes[w][i] }

    // The link to a forgotten mask wraps around, to more than any position.
    var position = min(head -% first_link, free)
    loop {
      var difference: u64 = 0
      for w in 0..width {
        difference |= words[Int(position) * width + w] ^ planes[w][i]
      }

      if difference == 0 { break }
      position = min(older[position] -% first_link, free)
    }

    head = max(head, first_link + position)
    positions[i] = position
    free += u32(position == free)
  }

  @size = @oldest + Int(free)
}

fn ShapeSet.make_room(edit self, extra: Size) {
  stored = @size - @first_stored + extra
  if stored > @older.size {
    @older.grow_to(stored + batch.capacity, 0)
    @words.grow_to(@older.size * @width, 0)
  }

  count = @size - @oldest + extra
  wanted = max(min(16 * count, sparse_up_to), 2 * count)
  if wanted > @heads.size {
    var chains = 4 * @heads.size
    while chains < wanted { chains *= 2 }
    @rehash(chains)
  }
}

fn ShapeSet.rehash(edit self, chains: Size) {
  @heads.clear()
  @heads.grow_to(chains, 0)
  batch.with_width(@width, width => {
    for number in @oldest..@size {
      at = number - @first_stored
      edit head = @heads[Int(batch.hash_of(@words.chunk(at, width)[..width])) & (chains - 1)]
      @older[at] = head
      head = u32(number + 1)
    }
  })
}
