// The numbers that `list` gives to shapes, which also break ties in `map`.
//
// Shapes are numbered as they're found. They're taken a batch at a time, and each turn is made on
// the whole batch. Only one of each turn and its reverse is tried, as repeating a turn always comes
// back around. Changing any of that, or the size of a batch, would change the numbers.
part proofs/numbering

import parallel
import ./batch { Batch, Numbers }
import ./graph { Graph }
import ./mask { Mask }
import ./reach
import ./shape_limit { ShapeLimit, TooManyShapes }
import ./shape_set { ShapeSet }
import ./turn_table { TurnTable, are_reversible }

// Goes through the shapes in order, from the one that's in `shapes`. It shows each batch, and if
// it's given a graph of that one shape, it fills in the rest.
//
// If no turn needs more than `period` repeats to come back around, a link never leads back by more
// than that many generations, and older shapes are forgotten. With none, they're all kept.
pub fn explore(
  edit shapes: ShapeSet,
  tables: [TurnTable],
  limit: ShapeLimit,
  period: Size?,
  edit links: Graph?,
  show_batch: fn(Batch),
) {
  proved require shapes.size == 1 and shapes.oldest == 0 and suits(tables, shapes.width, period)
  proved require if links is some(drawn) {
    period is none and drawn.shape_count == 1 and drawn.is_draft(tables, shapes.all)
  }

  claim if succeeds and old links is not none {
    links is some(drawn) and drawn.is_map_of(tables, shapes.all) and drawn.is_reversible()
  }

  claim shapes.width == old shapes.width and shapes.all.first() == (old shapes.all).first()
  claim if succeeds { reach.is_atlas(tables, shapes.all[0], shapes.all) }
  claim if succeeds and period is none { shapes.oldest == 0 }

  turns = List<Size>.filled_by(tables.size, turn => turn).filter(n => n <= tables[n].reverse)
  var current = Batch.new(shapes.width)
  var before = copy current
  var targets: Numbers = [0; batch.capacity]
  var after = List.filled(turns.size, current)
  var sources = List.filled(turns.size, targets), hashes = copy sources

  // Where each generation starts. Links from one lead no further than the end of the next.
  var generations: List<Size> = [0, 1], done: Size = 0
  spec (width, start) = (shapes.width, shapes.all[0])

  proof first_shape_is_found(tables, shapes.all)
  proof unfold is_drawn(links, tables, shapes.all, 0, 0, [])
  while done < shapes.size {
    invariant (links is none) == (old links is none)
      and is_drawn(links, tables, shapes.all, done, done, [])
    invariant shapes.width == width
      and shapes.all.first() == start
      and are_found(tables, shapes.all)
    invariant every moved in after { moved.planes.size == width }

    if done >= generations[generations.size - 1] {
      proof next_generation(tables, shapes.all, generations, done, period, shapes.oldest)
      generations.push(shapes.size)
      if period is some(repeats) and generations.size > repeats {
        shapes.forget_before(generations[generations.size - 1 - repeats])
      }
    }

    proof forgotten_shapes_stay_behind(tables, shapes.all, generations, done, period, shapes.oldest)
    first = done - shapes.oldest
    shapes.load(first, edit current)
    show_batch(current)
    spec round = Round { known: shapes.all, oldest: shapes.oldest, done, end: done + current.size }
    for i, turn in turns {
      invariant every j in 0..i { round.has_turned(tables, turns[j], sources[j], after[j]) }

      make_turn(tables, turn, shapes, first, current, edit before, edit sources[i], edit after[i])
    }

    shapes.prefetch_all(after, edit hashes)
    proof start_drawing(links, tables, shapes.all, done, round.end)
    for i, moved in after {
      invariant shapes.width == width
        and shapes.oldest == round.oldest
        and (links is none) == (old links is none)
      invariant round.has_added(tables, turns[..i], shapes.all, links)

      prove turns[..i + 1] == turns[..i] + [turns[i]]
      spec (made, turn) = (turns[..i], turns[i])
      proof if moved.size == 0 {
        round.adds_nothing(tables, made, turn, sources[i], moved, shapes.all, links)
      }

      if moved.size == 0 { continue }

      spec (earlier, undrawn) = (shapes, links)
      shapes.add_all(moved, edit targets)
      spec run = Run { turn, sources: sources[i], moved, targets }
      proof round.finds_shapes(tables, made, run, earlier, shapes, links)
      if shapes.size > limit.shapes() { fail TooManyShapes { limit } }
      if edit links is some(drawn) {
        (from, to) = (sources[i][..moved.size], targets[..moved.size])
        drawn.link_all(tables, shapes.all, shapes.size, turns[i], from, to)
      }

      proof round.draws_run(tables, made, run, earlier.all, shapes.all, undrawn, links)
    }

    proof round.is_done(tables, turns, shapes.all, links, generations)
    done += current.size
  }

  proof closed_shapes_are_atlas(tables, shapes.all, generations, done)
  proof if links is some(drawn) { drawing_is_map(drawn, tables, shapes.all, done) }
}

// Makes a turn at those of a batch's shapes that it moves, and lists their positions. The batch has
// the shapes from position `first` on.
inline fn make_turn(
  tables: [TurnTable],
  turn: Size,
  shapes: ShapeSet,
  first: Size,
  current: Batch,
  edit before: Batch,
  edit sources: Numbers,
  edit after: Batch,
) {
  spec from = shapes.oldest + first
  spec round = Round {
    known: shapes.all,
    oldest: shapes.oldest,
    done: from,
    end: from + current.size,
  }

  proved require are_reversible(tables, shapes.width) and from + current.size <= shapes.size
  proved require before.planes.size == shapes.width and after.planes.size == shapes.width
  proved require every i in 0..current.size { current.at(i) == shapes.all[from + i] }
  claim before.planes.size == shapes.width and after.planes.size == shapes.width
  claim round.has_turned(tables, turn, sources, after)

  tested = tables[turn].test_all(current)
  count = batch.list_choice(tested.moving, u32(first), edit sources)
  before.gather(shapes.masks(), sources[..count])
  tables[turn].move_all(before, edit after)
}

// The turns can be undone, and if there's a period, it's long enough.
pub spec fn suits(tables: [TurnTable], width: Int, period: Size?) -> Bool {
  are_reversible(tables, width)
    and if period is some(repeats) { reach.is_period(tables, width, repeats) } else { true }
}

// A design's shapes in order, each cut down to a hash.
pub type Numbering { start: Mask, period: Size?, hash_bits: batch.HashBits, hashes: List<u32> }

pub fn Numbering.new(
  tables: [TurnTable],
  start: [u64],
  limit: ShapeLimit,
  period: Size?,
  hash_bits: batch.HashBits = 32,
) -> Numbering {
  proved require suits(tables, start.size, period)
  claim if succeeds { result.is_for(tables) }

  var shapes = ShapeSet.of(start), hashes = List<u32>(), scratch: Numbers = [0; batch.capacity]
  var no_links: Graph? = none
  explore(edit shapes, tables, limit, period, edit no_links, current => {
    current.hash(hash_bits, edit scratch)
    hashes.extend(scratch[..current.size])
  })

  Numbering { start, period, hash_bits, hashes }
}

pub spec fn Numbering.is_for(self, tables: [TurnTable]) -> Bool {
  suits(tables, @start.size, @period)
}

// Returns the numbers of some of the design's shapes. A shape's hash gives its number if no other
// shape has that hash. If one does, the numbering has to be done again.
pub fn Numbering.numbers_of(self, tables: [TurnTable], wanted: [Mask]) -> List<Size> {
  proved require @is_for(tables)

  hashes = wanted.map(bonds => batch.hash_of(bonds, @hash_bits))
  var numbers = Map<u32, Size>()
  for number in @numbers_with(Set.of(hashes)) {
    if numbers.has(@hashes[number]) { return @numbers_by_exploring(tables, wanted) }
    numbers[@hashes[number]] = number
  }

  hashes.map(hash => numbers.get(hash) else panic("each wanted shape can be reached"))
}

fn Numbering.numbers_with(self, hashes: Set<u32>) -> List<Size> {
  part_size = 1 << 16
  var may_be_wanted = List.filled(1 << 16, false)
  for hash in hashes { may_be_wanted[u16.wrap(hash)] = true }
  parallel
    .filled_by(@hashes.size.ceil_div(part_size), part => {
      var found = List<Size>()
      for i, hash in @hashes.chunk_up_to(part, part_size) {
        if may_be_wanted[u16.wrap(hash)] and hashes.has(hash) { found.push(part * part_size + i) }
      }

      found
    })
    .flatten()
}

fn Numbering.numbers_by_exploring(self, tables: [TurnTable], wanted: [Mask]) -> List<Size> {
  proved require @is_for(tables)

  var sought = ShapeSet.new(@start.size)
  positions = wanted.map(bonds => sought.add(bonds))
  var shapes = ShapeSet.of(@start), numbers = List<Size>.filled(sought.size, 0), done: Size = 0
  var no_links: Graph? = none
  explore(edit shapes, tables, :unlimited, @period, edit no_links, current => {
    sought.find_all(current, (i, position) => { numbers[position] = done + i })
    done += current.size
  })

  positions.map(position => numbers[position])
}
