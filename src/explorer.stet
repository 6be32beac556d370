// Searches out from a shape, a level at a time. It pairs a wavefront with the tree of the links
// that it has followed, and keeps the two in step.
import ./reach
import ./shape_limit { ShapeLimit }
import ./tree { Tree }
import ./turn_table { TurnTable, are_reversible }
import ./wavefront { Wavefront }

// What goes into the tree. Counting shapes and levels needs nothing, routes and bottlenecks need
// the links, and effective glue also needs the turns that disturb no bond.
pub type Keeps = nothing | links | links_and_idle_turns

// An explorer can be used for one design after another, and keeps its memory.
pub type Explorer { pub readonly wave: Wavefront, pub readonly tree: Tree, keeps: Keeps = :nothing }

pub fn Explorer.new(width: Size, turn_count: Size) -> Explorer {
  wave = Wavefront.new(width, turn_count)
  Explorer { tree: Tree.new(wave), wave }
}

pub fn Explorer.at(tables: [TurnTable], start: [u64], keeps: Keeps) -> Explorer {
  proved require are_reversible(tables, start.size)
  claim result.is_from(tables, start, keeps) and result.wave.distance == 0

  var explorer = Explorer.new(start.size, tables.size)
  explorer.restart(tables, start, keeps)
  explorer
}

pub fn Explorer.restart(edit self, tables: [TurnTable], start: [u64], keeps: Keeps) {
  proved require are_reversible(tables, start.size)
  claim @is_from(tables, start, keeps) and @wave.distance == 0

  @keeps = keeps
  @wave.restart(tables, start)
  @tree.restart(@wave, has_idle_turns: keeps is :links_and_idle_turns)
}

// Moves on to the next level, or returns false and stays at this one if it's the last.
pub fn Explorer.advance(edit self, tables: [TurnTable], limit: ShapeLimit) -> Bool {
  proved require @is_in_step(tables)
  spec start = (old @wave.search).start()
  claim if succeeds {
    @is_from(tables, start, old @keeps) and @wave.distance == old @wave.distance + Int(result)
  }

  claim if succeeds and not result { @is_done(tables) }
  claim if fails { reach.has_more_shapes(tables, start, limit.shapes()) }

  (if @keeps is :nothing {
    @wave.advance(tables, limit)
  } else {
    @tree.grow(edit @wave, tables, limit)
  }) catch too_many {
    proof @wave.search.shows_more_shapes(tables, limit.shapes())
    fail too_many
  }
}

// Returns the whole tree of a design, with its idle turns.
pub fn whole_tree(tables: [TurnTable], start: [u64], limit: ShapeLimit) -> Tree {
  proved require are_reversible(tables, start.size)
  claim if succeeds { result.is_whole(tables, start) }
  claim if succeeds {
    reach.is_atlas(tables, start, result.search.shapes)
      and result.search.shapes.size == result.parents.size
  }

  watched_tree(tables, start, limit, _ => {})
}

// The same, and it shows each level as it comes to it.
pub fn watched_tree(
  tables: [TurnTable],
  start: [u64],
  limit: ShapeLimit,
  show_level: fn(Wavefront),
) -> Tree {
  proved require are_reversible(tables, start.size)
  claim if succeeds { result.is_whole(tables, start) }
  claim if succeeds {
    reach.is_atlas(tables, start, result.search.shapes)
      and result.search.shapes.size == result.parents.size
  }

  var explorer = Explorer.at(tables, start, :links_and_idle_turns)
  show_level(explorer.wave)
  while explorer.advance(tables, limit) { show_level(explorer.wave) }

  proof explorer.tree.search.whole_is_atlas(tables)
  explorer.tree
}

// It set out from this shape, and has kept what it was asked to.
pub spec fn Explorer.is_from(self, tables: [TurnTable], start: [u64], keeps: Keeps) -> Bool {
  @is_in_step(tables) and @wave.search.start() == start and @keeps == keeps
}

// It's between two advances, and if it keeps a tree, that has all that the wavefront has found.
pub spec fn Explorer.is_in_step(self, tables: [TurnTable]) -> Bool {
  @wave.is_ready(tables)
    and (@keeps is :nothing or @tree.is_up_to(@wave, tables))
    and @tree.has_idle_turns == (@keeps is :links_and_idle_turns)
}

// It has every shape, and the last level's idle turns too if it keeps those.
pub spec fn Explorer.is_done(self, tables: [TurnTable]) -> Bool {
  @wave.search.is_whole(tables) and @tree.has_idle_links(tables, @wave.search.end)
}
