// Every shape that a design can reach, with its number and the turns from it. A shape is a pattern
// of bonds.
import ./description { Design }
import ./graph { Graph }
import ./numbering
import ./puzzle { Puzzle }
import ./reach
import ./shape_limit { ShapeLimit }
import ./shape_set { ShapeSet }
import ./turn_table { TurnTable, are_reversible }

// An atlas can be used for one design after another.
pub type Atlas { pub readonly shapes: ShapeSet, pub readonly graph: Graph }

pub fn Atlas.new(puzzle: Puzzle) -> Atlas {
  Atlas {
    shapes: ShapeSet.new(puzzle.width()),
    graph: Graph { shape_count: 0, turn_count: puzzle.turns.size, links: [] },
  }
}

pub fn Atlas.of(design: Design, limit: ShapeLimit) -> Atlas {
  var atlas = Atlas.new(design.puzzle)
  atlas.explore(turn_table.tables_for(design.puzzle), design.bonds, limit)
  atlas
}

// Replaces the atlas with that of the design that starts with these bonds.
pub fn Atlas.explore(edit self, tables: [TurnTable], start: [u64], limit: ShapeLimit) {
  proved require are_reversible(tables, start.size)
  claim if succeeds {
    reach.is_atlas(tables, start, @shapes.all) and @shapes.oldest == 0
  }

  claim if succeeds {
    @graph.is_map_of(tables, @shapes.all) and @graph.is_reversible()
  }

  @shapes.restart(start)
  var links: Graph? = Graph.of_home(tables.size)
  numbering.explore(edit @shapes, tables, limit, none, edit links, _ => {})
  @graph = links else panic("the graph is handed back")
}
