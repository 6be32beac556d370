// Shows that a design has more shapes than a limit, far more quickly than by finding that many.
//
// A crowd of walkers makes turns at random. They're stored sideways, as a row of bits for each
// seam, so one vector instruction moves a bond for all of them.
//
// A few turns that are apart from each other are picked as *dials*. A *cell* is the shapes that a
// walker could reach by the dials alone, so no two cells overlap, and a cell's size is a product.
// Each cell that's met is hashed to a bit, and counted if that bit was clear. Chance only decides
// how many cells are missed, so the total is never more than the number of shapes.
import masks
import random
import cpu/simd512
import ./spin { Spin }

pub const walker_count = 512

const most_dials = 4

// A bit for each walker.
type Row = [u32; 16]

// 32 bits for each walker, either as a row for each bit or, once transposed, as a number each.
type Square = [Row; 32]

// A crowd can be used for one design after another, and keeps its memory.
pub type Crowd {
  // The design has at least this many shapes.
  pub readonly total: Size = 0,
  dials: List<Size> = [],
  seen: List<u32> = [],
  walkers: List<Row> = [],
  // The least shape in each walker's cell, which stands for that cell.
  cells: List<Row> = [],
  spare: List<Row> = [],
}

pub fn Crowd.new() -> Crowd { Crowd {} }

pub fn Crowd.restart(edit self) { @total = 0 }

// Sets the walkers out from some of the design's shapes, which lie end to end, and counts until the
// total is over the goal or isn't likely to get there. A later call, with the same goal, goes on
// counting from other shapes.
pub simd fn Crowd.count(edit self, spins: [Spin], shapes: [u64], width: Size, goal: Size) {
  simd512.enable()
  var rng = random.new(@total)
  hash_bits = (2 * goal).bit_width().clamp(10, 32)
  @start_at(shapes, width)
  if @total == 0 {
    @wander(spins, 8, edit rng)
    @dials = @pick_dials(spins)
    @seen.clear()
    @seen.grow_to(1 << (hash_bits - 5), 0)
  }

  sizes = cell_sizes(spins, @dials)
  loop {
    var fresh: Size = 0
    for _ in 0..2 {
      @wander(spins, 2, edit rng)
      fresh += @mark(@fingerprints(spins), sizes, hash_bits)
      if @total > goal { return }
    }

    // The share of walkers that met a new cell is about the share of the design that's uncounted.
    if 2 * fresh * goal <= walker_count * (goal - @total) { return }
  }
}

inline fn Crowd.start_at(edit self, shapes: [u64], width: Size) {
  count = shapes.size / width
  @walkers.clear()
  for half in 0..2 * width {
    var square: Square = [[0; 16]; 32]
    for walker in 0..walker_count {
      word = shapes[walker * count / walker_count * width + half / 2]
      square[walker / 16][walker % 16] = u32.wrap(word >> (half % 2 * 32))
    }

    transpose(edit square)
    @walkers.extend(square)
  }

  @spare.grow_to(@walkers.size, [0; 16])
}

// In a round, each turn is repeated a random number of times, by every walker that it's permitted
// to. That never brings two walkers together.
inline fn Crowd.wander(edit self, spins: [Spin], rounds: Size, edit rng: random.Rng) {
  edit walkers = @walkers[..]
  for _ in 0..rounds {
    for spin in spins { repeat_turn(edit walkers, edit @spare, spin, edit rng) }
  }
}

inline fn repeat_turn(edit walkers: [Row], edit room: [Row], spin: Spin, edit rng: random.Rng) {
  // A walker that has a bond which the turn would cut stays as it is. Each of the others turns.
  claim every walker in 0..walker_count {
    if has_any(old walkers, spin.cut, walker) {
      every seam in 0..walkers.size { has(walkers, seam, walker) == has(old walkers, seam, walker) }
    } else {
      any places in spin.repeats { has_moved(old walkers, walkers, walker, spin.moved, places) }
    }
  }

  jammed = any_of(walkers, spin.cut)
  if masks.bitmask_x16(k => jammed[k] != u32.max_value()) == 0 { return }
  edit spare = room[..spin.moved.size]
  for i, seam in spin.moved {
    invariant every j in 0..i {
      spin.moved[j] < walkers.size and spare[j] == walkers[spin.moved[j]]
    }

    spare[i] = walkers[seam]
  }

  spec before = walkers
  places = spin.repeats[rng.below(spin.repeats.size)][..spare.size]
  for i, seam in places {
    invariant every j in 0..i {
      places[j] < walkers.size
        and is_chosen(jammed, before[places[j]], spare[j], walkers[places[j]])
    }

    invariant every other in 0..walkers.size {
      walkers[other] == before[other] or any j in 0..i { places[j] == other }
    }

    walkers[seam] = choose(jammed, walkers[seam], spare[i])
  }

  prove every walker in 0..walker_count {
    is_in(jammed, walker) or has_moved(before, walkers, walker, spin.moved, places)
  }
}

// Prefers the turns that would change the most walkers' shapes.
inline fn Crowd.pick_dials(self, spins: [Spin]) -> List<Size> {
  var scores = List<(Int, Size)>(), dials = List<Size>()
  for number, spin in spins {
    if not spin.comes_around { continue }
    jammed = any_of(@walkers, spin.cut)
    changed = count_bits(choose(jammed, [0; 16], changed_by(@walkers, spin, spin.repeats[0])))
    if changed > 0 { scores.push((-changed, number)) }
  }

  for (_, number) in scores.sorted() {
    if dials.size < most_dials and dials.all(dial => spins[dial].is_apart_from(spins[number])) {
      dials.push(number)
    }
  }

  dials
}

// For each set of dials, the size of a cell in which just those give a new shape at every repeat.
fn cell_sizes(spins: [Spin], dials: [Size]) -> [u32; 1 << most_dials] {
  var sizes = [u32(1); 1 << most_dials]
  for set, edit size in sizes {
    for i, dial in dials {
      if (set >> i) & 1 == 1 { size *= u32(spins[dial].repeats.size + 1) }
    }
  }

  sizes
}

// Returns a number for each walker that depends only on its cell. The lowest bits are the set of
// dials that count toward the cell's size, and the rest are a hash.
inline fn Crowd.fingerprints(edit self, spins: [Spin]) -> Square {
  var square: Square = [[0; 16]; 32]
  @cells.clear()
  @cells.extend(@walkers)
  for i in 0..@dials.size { square[i] = @turn_to_least(spins[@dials[i]]) }

  // Each seam goes into two bits, so that moving one bond seldom leaves the hash as it was.
  hash_rows = 32 - most_dials
  for first in 0..@cells.size by hash_rows {
    var other = (first / hash_rows * 5 + 1) % hash_rows
    for at, row in @cells[first..].first_items(hash_rows) {
      square[most_dials + at] = xor(square[most_dials + at], row)
      square[most_dials + other] = xor(square[most_dials + other], row)
      other = if other == hash_rows - 1 { 0 } else { other + 1 }
    }
  }

  transpose(edit square)
  square
}

// Turns a dial of each cell to where its bonds are least. Returns the walkers for which each repeat
// of it is permitted and gives another shape.
inline fn Crowd.turn_to_least(edit self, dial: Spin) -> Row {
  jammed = any_of(@walkers, dial.cut)
  var all_differ = choose(jammed, [0; 16], [u32.max_value(); 16])
  for places in dial.repeats {
    all_differ = choose(all_differ, changed_by(@walkers, dial, places), [0; 16])

    var is_less: Row = [0; 16]
    for i, seam in dial.moved {
      (turned, least) = (@walkers[places[i]], @cells[seam])
      is_less = choose(xor(turned, least), least, is_less)
    }

    is_less = choose(jammed, [0; 16], is_less)
    for i, seam in dial.moved {
      @cells[seam] = choose(is_less, @walkers[places[i]], @cells[seam])
    }
  }

  all_differ
}

// Marks the walkers' cells as seen. Returns how many were new, and adds their shapes to the total.
inline fn Crowd.mark(
  edit self,
  fingerprints: Square,
  sizes: [u32; 1 << most_dials],
  hash_bits: Int,
) -> Size {
  var hashes = [u32(0); walker_count], counts = [u32(0); walker_count]
  for r, row in fingerprints {
    for k in 0..16 {
      hashes[16 * r + k] = (row[k] *% 0x9e37_79b1) >> (32 - hash_bits)
    }
  }

  edit seen = @seen[..]
  for i, hash in hashes {
    counts[i] = seen[hash / 32]
    seen[hash / 32] = counts[i] | (u32(1) << (hash % 32))
  }

  var cell_count: u32 = 0, shape_count: u32 = 0
  for r, row in fingerprints {
    for k in 0..16 {
      is_new = ~(counts[16 * r + k] >> (hashes[16 * r + k] % 32)) & 1
      cell_count +%= is_new
      shape_count +%= is_new *% sizes[row[k] % (1 << most_dials)]
    }
  }

  @total += shape_count
  cell_count
}

// The walkers whose bonds would be different if the turn's seams went to these places.
inline fn changed_by(walkers: [Row], spin: Spin, places: [u32]) -> Row {
  var changed: Row = [0; 16]
  for i, seam in spin.moved {
    difference = xor(walkers[seam], walkers[places[i]])
    for k in 0..16 { changed[k] |= difference[k] }
  }

  changed
}

inline fn any_of(walkers: [Row], seams: [u32]) -> Row {
  claim every walker in 0..walker_count { is_in(result, walker) == has_any(walkers, seams, walker) }

  var bonded: Row = [0; 16]
  for done, seam in seams {
    invariant every walker in 0..walker_count {
      is_in(bonded, walker) == has_any(walkers, seams[..done], walker)
    }

    for k in 0..16 { bonded[k] |= walkers[seam][k] }
  }

  bonded
}

inline fn choose(condition: Row, if_set: Row, if_clear: Row) -> Row {
  claim is_chosen(condition, if_set, if_clear, result)

  var chosen: Row = [0; 16]
  for k in 0..16 {
    chosen[k] = (condition[k] & if_set[k]) | (~condition[k] & if_clear[k])
  }

  chosen
}

inline fn xor(a: Row, b: Row) -> Row {
  var either: Row = [0; 16]
  for k in 0..16 { either[k] = a[k] ^ b[k] }
  either
}

inline fn count_bits(row: Row) -> Int {
  var count: u32 = 0
  for k in 0..16 { count +%= u32(row[k].count_ones()) }
  count
}

// In each of the 16 lanes, bit b of row r changes places with bit r of row b.
inline fn transpose(edit square: Square) {
  swap_blocks(edit square, 16, 0x0000_ffff)
  swap_blocks(edit square, 8, 0x00ff_00ff)
  swap_blocks(edit square, 4, 0x0f0f_0f0f)
  swap_blocks(edit square, 2, 0x3333_3333)
  swap_blocks(edit square, 1, 0x5555_5555)
}

inline fn swap_blocks(edit square: Square, size: Int, low_bits: u32) {
  for r in 0..32 {
    if r & size != 0 { continue }
    for k in 0..16 {
      difference = ((square[r][k] >> size) ^ square[r + size][k]) & low_bits
      square[r][k] ^= difference <<% size
      square[r + size][k] ^= difference
    }
  }
}

// What rows mean, for claims.
spec fn is_in(row: Row, walker: Int) -> Bool {
  0 <= walker < walker_count and has_bit32(row[walker % 16], walker / 16)
}

spec fn is_chosen(condition: Row, if_set: Row, if_clear: Row, chosen: Row) -> Bool {
  every walker in 0..walker_count {
    is_in(chosen, walker)
      == if is_in(condition, walker) { is_in(if_set, walker) } else { is_in(if_clear, walker) }
  }
}

// Whether a walker has a bond on a seam.
spec fn has(walkers: [Row], seam: Int, walker: Int) -> Bool {
  0 <= seam < walkers.size and is_in(walkers[seam], walker)
}

spec fn has_any(walkers: [Row], seams: [u32], walker: Int) -> Bool {
  any seam in seams { has(walkers, seam, walker) }
}

// A walker's bonds have gone from some seams to others, and the rest are as they were.
spec fn has_moved(before: [Row], after: [Row], walker: Int, from: [u32], to: [u32]) -> Bool {
  from.size == to.size
    and every i, seam in to { has(after, seam, walker) == has(before, from[i], walker) }
    and every seam in 0..after.size {
      has(after, seam, walker) == has(before, seam, walker) or any place in to { place == seam }
    }
}
