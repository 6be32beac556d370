// How a wavefront's lists stand for its search.
part of wavefront

spec fn Wavefront.keeps_up(self, tables: [TurnTable]) -> Bool {
  @search.is_sound(tables)
    and @search.shapes == @shapes.all
    and @search.first == @shapes.oldest
    and @search.end == @shapes.oldest + @level_size
    and @search.distance == @distance
    and are_marks_of(@crossed_off, tables, @search)
}

spec fn has_mark(marks: [u8], position: Int, bit: Int) -> Bool {
  0 <= position < marks.size and has_bit(marks[position], bit)
}

spec fn is_crossed_off(crossed_off: [List<u8>], position: Int, turn: Int) -> Bool {
  0 <= turn < 8 * crossed_off.size and has_mark(crossed_off[turn / 8], position, turn % 8)
}

// A turn is crossed off at just the shapes that have been come to by its reverse.
spec fn are_marks_of(crossed_off: [List<u8>], tables: [TurnTable], found: Search) -> Bool {
  opaque
  every shape in found.first..found.shapes.size {
    every turn in 0..tables.size {
      is_crossed_off(crossed_off, shape - found.first, turn)
        == found.has_come_by(tables, shape, turn)
    }
  }
    and every marks in crossed_off {
      every position in max(found.shapes.size - found.first, 0)..marks.size {
        every k in 0..8 { not has_mark(marks, position, k) }
      }
    }
}

// The batches say what a turn does at each of the first few shapes.
pub spec fn is_test_of(
  batches: [Permitting],
  table: TurnTable,
  shapes: [List<u64>],
  count: Int,
) -> Bool {
  0 <= count <= shapes.size
    and batches.size == (count + batch.capacity - 1) / batch.capacity
    and every position in 0..batches.size * batch.capacity {
      found = batches[position / batch.capacity]
      is_allowed = position < count and table.allows(shapes[position])
      mask.holds(found.moving, position % batch.capacity)
          == (is_allowed and not table.ignores(shapes[position]))
        and mask.holds(found.idle, position % batch.capacity)
          == (is_allowed and table.ignores(shapes[position]))
    }
}

pub spec fn are_tested(
  permitting: [List<Permitting>],
  tables: [TurnTable],
  shapes: [List<u64>],
  count: Int,
) -> Bool {
  (every turn, batches in permitting {
    if turn < tables.size and turn <= tables[turn].reverse {
      is_test_of(batches, tables[turn], shapes, count)
    } else {
      batches.size == 0
    }
  })
    and (count == 0
      or every turn, table in tables { turn < permitting.size or turn > table.reverse })
}

pub spec fn are_tests_of(
  permitting: [List<Permitting>],
  tables: [TurnTable],
  found: Search,
) -> Bool {
  opaque
  0 <= found.first < found.end <= found.shapes.size
    and are_tested(
      permitting,
      tables,
      found.shapes[found.first..found.end],
      found.end - found.first,
    )
}

spec fn is_open(permitting: [Permitting], marks: [u8], bit: u8, position: Int) -> Bool {
  0 <= position < permitting.size * batch.capacity
    and mask.holds(permitting[position / batch.capacity].moving, position % batch.capacity)
    and (marks.get(position) else 0) & bit == 0
}

// The first few sources are the open positions below `end`, in order.
spec fn are_open(
  sources: [u32],
  count: Int,
  permitting: [Permitting],
  marks: [u8],
  bit: u8,
  end: Int,
) -> Bool {
  batch.is_rising(sources, 0, count)
    and (every i in 0..count {
      sources[i] < end and is_open(permitting, marks, bit, sources[i])
    })
    and every position in 0..end {
      not is_open(permitting, marks, bit, position) or batch.is_listed(sources, 0, count, position)
    }
}

// The sources `from..to` are all that's left of a turn at this level.
spec fn is_to_do(
  found: Search,
  tables: [TurnTable],
  turn: Int,
  sources: [u32],
  from: Int,
  to: Int,
) -> Bool {
  opaque
  batch.is_rising(sources, from, to)
    and (every i in from..to { found.leads_on(tables, found.first + sources[i], turn) })
    and every shape in found.first..found.end {
      not found.moves(tables, shape, turn)
        or found.has_followed(tables, shape, turn)
        or batch.is_listed(sources, from, to, shape - found.first)
    }
}

proof fn sources_are_open(
  permitting: [List<Permitting>],
  crossed_off: [List<u8>],
  tables: [TurnTable],
  found: Search,
  turn: Int,
  sources: [u32],
  count: Int,
) {
  require found.is_sound(tables), 0 <= turn < tables.size, turn / 8 < crossed_off.size
  require are_tests_of(permitting, tables, found), are_marks_of(crossed_off, tables, found)

  spec tested = min(turn, tables[turn].reverse)
  spec bit = u8(1 << (turn % 8))

  require tested < permitting.size
  require are_open(
    sources,
    count,
    permitting[tested],
    crossed_off[turn / 8],
    bit,
    permitting[tested].size * batch.capacity,
  )

  claim is_to_do(found, tables, turn, sources, 0, count)

  unfold are_tests_of(permitting, tables, found)
  prove every shape in found.first..found.end {
    is_open(permitting[tested], crossed_off[turn / 8], bit, shape - found.first)
      == (found.moves(tables, shape, turn) and not found.has_come_by(tables, shape, turn))
  } by {
    turn_table.reverse_tests_alike(tables, turn, found.shapes[shape])
  }

  prove every i in 0..count { found.leads_on(tables, found.first + sources[i], turn) } by {
    found.open_turn_leads_on(tables, found.first + sources[i], turn)
  }
}

proof fn run_extends(
  found: Search,
  tables: [TurnTable],
  before: ShapeSet,
  after: ShapeSet,
  moved: Batch,
  turn: Int,
  sources: [u32],
  positions: batch.Numbers,
) {
  require found.is_sound(tables), found.shapes == before.all, found.first == before.oldest
  require after.has_added(before, moved, positions),
    moved.size == sources.size,
    batch.is_rising(sources, 0, sources.size)
  require every i, source in sources {
    found.leads_on(tables, found.first + source, turn)
      and moved.at(i) == tables[turn].after(found.shapes[found.first + source])
  }

  spec targets = positions[..sources.size]
  spec next = found.extended(after.all, turn, sources, targets)
  claim next.extends(found, turn, sources, targets) and next.is_sound(tables)

  found.stays_sound(tables, next, turn, sources, targets)
}

proof fn marks_follow_links(
  before: [List<u8>],
  after: [List<u8>],
  tables: [TurnTable],
  found: Search,
  next: Search,
  turn: Int,
  sources: [u32],
  targets: [u32],
) {
  require found.is_sound(tables),
    are_marks_of(before, tables, found),
    next.extends(found, turn, sources, targets)
  require 0 <= turn < tables.size, after.size == before.size

  spec back = tables[turn].reverse

  require back / 8 < after.size, every i, marks in after { i == back / 8 or marks == before[i] }
  require after[back / 8].size <= 1 << 48, next.shapes.size <= 1 << 48, next.is_sound(tables)
  require every position: Size {
    every k in 0..8 {
      has_mark(after[back / 8], position, k)
        == (has_mark(before[back / 8], position, k)
          or (k == back % 8 and any target in targets { target == position }))
    }
  }

  claim are_marks_of(after, tables, next)

  unfold are_marks_of(before, tables, found)
  found.links_are_real(tables)
  next.links_are_real(tables)
}

proof fn marks_move_on(before: [List<u8>], after: [List<u8>], tables: [TurnTable], found: Search) {
  require found.is_sound(tables), are_marks_of(before, tables, found), after.size == before.size
  require every i, marks in before {
    found.end - found.first <= marks.size and after[i] == marks[found.end - found.first..]
  }

  claim are_marks_of(after, tables, found.next_level())
}

proof fn work_goes_on(
  found: Search,
  next: Search,
  tables: [TurnTable],
  permitting: [List<Permitting>],
  back: Int,
  sources: [u32],
  from: Int,
  to: Int,
  count: Int,
  targets: [u32],
) {
  require found.is_sound(tables), 0 <= back < tables.size, 0 <= from <= to <= count <= sources.size

  spec turn = tables[back].reverse

  require next.extends(found, turn, sources[from..to], targets)
  require is_to_do(found, tables, turn, sources, from, count),
    found.has_made(tables, back),
    are_tests_of(permitting, tables, found)

  claim is_to_do(next, tables, turn, sources, to, count) and next.has_made(tables, back)
  claim are_tests_of(permitting, tables, next) and next.start() == found.start()

  unfold is_to_do(found, tables, turn, sources, from, count)
  unfold is_to_do(next, tables, turn, sources, to, count)
  unfold found.has_made(tables, back)
  unfold next.has_made(tables, back)
  unfold are_tests_of(permitting, tables, found)
  unfold are_tests_of(permitting, tables, next)
  next.keeps_what_was_followed(tables, found, turn, sources[from..to], targets)
}
