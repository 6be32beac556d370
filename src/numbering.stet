// The numbers that `list` gives to shapes, which also break ties in `map`.
//
// Shapes are numbered as they're found. They're taken a batch at a time, and each turn is made on
// the whole batch. Only one of each turn and its reverse is tried, as repeating a turn always comes
// back around. Changing any of that, or the size of a batch, would change the numbers.
import parallel
import ./atlas { ShapeLimit, TooManyShapes }
import ./batch { Batch, Numbers }
import ./mask { Mask }
import ./shape_set { ShapeSet }
import ./turn_table { TurnTable }

// Goes through the shapes in order, from the one that's in `shapes`. It shows each batch, and then
// the links from it, as a turn with the positions of its sources and targets.
//
// If no turn needs more than `period` repeats to come back around, a link never leads back by more
// than that many generations, and older shapes are forgotten. With none, they're all kept.
pub fn explore(
  edit shapes: ShapeSet,
  tables: [TurnTable],
  limit: ShapeLimit,
  period: Size?,
  show_batch: fn(Batch),
  show_links: fn(Size, [u32], [u32]),
) {
  turns = List<Size>.filled_by(tables.size, turn => turn).filter(n => n <= tables[n].reverse)
  var current = Batch.new(shapes.width)
  var before = copy current
  var targets: Numbers = [0; batch.capacity]
  var after = List.filled(turns.size, current)
  var sources = List.filled(turns.size, targets), hashes = copy sources

  // Where each generation starts. Links from one lead no further than the end of the next.
  var generations: List<Size> = [0, 1], done: Size = 0
  while done < shapes.size {
    if done >= generations[generations.size - 1] {
      generations.push(shapes.size)
      if period is some(repeats) and generations.size > repeats {
        shapes.forget_before(generations[generations.size - 1 - repeats])
      }
    }

    first = done - shapes.oldest
    current.load(shapes.masks()[first * shapes.width..].first_items(batch.capacity * shapes.width))
    show_batch(current)
    for i, turn in turns {
      count = batch.list_choice(tables[turn].test_all(current).moving, u32(first), edit sources[i])
      before.gather(shapes.masks(), sources[i][..count])
      tables[turn].move_all(before, edit after[i])
    }

    shapes.prefetch_all(after, edit hashes)
    for i, moved in after {
      if moved.size == 0 { continue }
      shapes.add_all(moved, edit targets)
      if shapes.size > limit { fail TooManyShapes { limit } }
      show_links(turns[i], sources[i][..moved.size], targets[..moved.size])
    }

    done += current.size
  }
}

// A design's shapes in order, each cut down to a hash.
pub type Numbering { start: Mask, period: Size?, hash_bits: batch.HashBits, hashes: List<u32> }

pub fn Numbering.new(
  tables: [TurnTable],
  start: [u64],
  limit: ShapeLimit,
  period: Size?,
  hash_bits: batch.HashBits = 32,
) -> Numbering {
  var shapes = ShapeSet.of(start), hashes = List<u32>(), scratch: Numbers = [0; batch.capacity]
  explore(
    edit shapes,
    tables,
    limit,
    period,
    current => {
      current.hash(hash_bits, edit scratch)
      hashes.extend(scratch[..current.size])
    },
    (_, _, _) => {},
  )

  Numbering { start, period, hash_bits, hashes }
}

// Returns the numbers of some of the design's shapes. A shape's hash gives its number if no other
// shape has that hash. If one does, the numbering has to be done again.
pub fn Numbering.numbers_of(self, tables: [TurnTable], wanted: [Mask]) -> List<Size> {
  hashes = wanted.map(bonds => batch.hash_of(bonds, @hash_bits))
  var numbers = Map<u32, Size>()
  for number in @numbers_with(Set.of(hashes)) {
    if numbers.has(@hashes[number]) { return @numbers_by_exploring(tables, wanted) }
    numbers[@hashes[number]] = number
  }

  hashes.map(hash => numbers.get(hash) else panic("each wanted shape can be reached"))
}

fn Numbering.numbers_with(self, hashes: Set<u32>) -> List<Size> {
  part_size = 1 << 16
  var may_be_wanted = List.filled(1 << 16, false)
  for hash in hashes { may_be_wanted[u16.wrap(hash)] = true }
  parallel
    .filled_by(@hashes.size.ceil_div(part_size), part => {
      var found = List<Size>()
      for i, hash in @hashes.chunk_up_to(part, part_size) {
        if may_be_wanted[u16.wrap(hash)] and hashes.has(hash) { found.push(part * part_size + i) }
      }

      found
    })
    .flatten()
}

fn Numbering.numbers_by_exploring(self, tables: [TurnTable], wanted: [Mask]) -> List<Size> {
  var sought = ShapeSet.new(@start.size)
  places = wanted.map(bonds => sought.add(bonds))
  var shapes = ShapeSet.of(@start), numbers = List<Size>.filled(sought.size, 0), done: Size = 0
  explore(
    edit shapes,
    tables,
    atlas.most_shapes,
    @period,
    current => {
      sought.find_all(current, (i, place) => { numbers[place] = done + i })
      done += current.size
    },
    (_, _, _) => {},
  ) catch TooManyShapes(_) {
    panic("it was within the limit before")
  }

  places.map(place => numbers[place])
}
