// What the set's words and chains mean.
part of shape_set

// A lookup has got this far along a mask's chain, and hasn't passed the mask.
spec fn ShapeSet.is_on_the_way(self, mask: [u64], position: u32) -> Bool {
  if @oldest + position >= @size { return not @remembers(mask) }
  batch.hashed(@all[@oldest + position], @hash_bits) == batch.hashed(mask, @hash_bits)
    and every n in @oldest + position + 1..@size { @all[n] != mask }
}

spec fn are_stored(all: [List<u64>], words: [u64], width: Int, first: Int, oldest: Size) -> Bool {
  every n in oldest..all.size { bitmask.nth(words, width, n - first) == all[n] }
}

// The masks `oldest..end` are chained by their hashes.
spec fn are_chained(
  all: [List<u64>],
  heads: [u32],
  older: [u32],
  bits: HashBits,
  first: Size,
  oldest: Size,
  end: Int,
) -> Bool {
  first <= oldest <= end <= all.size
    and end - first <= older.size
    and (every hash, link in heads { is_newest(all, bits, oldest, end, hash, link) })
    and every n in oldest..end {
      is_newest(all, bits, oldest, n, batch.hashed(all[n], bits), older[n - first])
    }
}

// A link leads to the newest of the masks `oldest..end` that has this hash, if any does.
spec fn is_newest(
  all: [List<u64>],
  bits: HashBits,
  oldest: Size,
  end: Int,
  hash: Int,
  link: u32,
) -> Bool {
  link <= end <= all.size
    and (link <= oldest or batch.hashed(all[link - 1], bits) == hash)
    and every n in max(oldest, link)..end { batch.hashed(all[n], bits) != hash }
}
