// Finds a route home by spreading out from both ends until they meet, which is seldom more than a
// small part of the atlas.
import ./atlas { most_shapes }
import ./batch { Batch }
import ./mask
import ./tree { Tree }
import ./turn_table { TurnTable, are_reversible }
import ./wavefront { Wavefront }

type Side { tree: Tree, wave: Wavefront }

fn Side.new(tables: [TurnTable], start: [u64]) -> Side {
  proved require are_reversible(tables, start.size)
  claim result.is_from(tables, start) and result.wave.distance == 0

  var wave = Wavefront.new(start.size, tables.size)
  wave.restart(tables, start)
  tree = Tree.new(wave)
  proof tree.starts_sound(tables, start)
  Side { tree, wave }
}

fn Side.grow(edit self, tables: [TurnTable]) -> Bool {
  proved require @tree.is_up_to(@wave, tables)
  claim if succeeds { @is_from(tables, (old @wave.search).start()) }
  claim if succeeds {
    @wave.distance == old @wave.distance + Int(result) and (result or @wave.search.is_whole(tables))
  }

  @tree.grow(edit @wave, tables, most_shapes)
}

// Returns the turns of a shortest route from `bonds` to `home`, or none if there's no route. Where
// there's a choice, it takes the turn that was described first.
pub fn find(tables: [TurnTable], home: [u64], bonds: [u64]) -> List<Size>? {
  require bonds.size == home.size
  proved require are_reversible(tables, home.size)

  if mask.seams(bonds).size != mask.seams(home).size { return none }

  var near = Side.new(tables, home), far = Side.new(tables, bonds)
  var scratch = Batch.new(home.size)
  loop {
    invariant near.is_from(tables, home) and far.is_from(tables, bonds)

    // Each shape that's in both of the last levels, with its number on the far side and the near.
    var meetings = Map<Size, Size>()
    scratch.load_each(far.wave.shapes.masks(), (first, shapes) => {
      near.wave.shapes.find_all(shapes, (i, number) => {
        meetings[far.wave.shapes.oldest + first + i] = number
      })
    })

    if not meetings.is_empty() {
      (route, end) = far.tree.route_out(tables, meetings.keys())
      meeting = meetings.get(end) else panic("the route ends at a meeting")
      return route + near.tree.route_back(tables, meeting)
    }

    edit smaller = if near.wave.level_size <= far.wave.level_size { near } else { far }
    if not smaller.grow(tables) { return none }
  }
}

spec fn Side.is_from(self, tables: [TurnTable], start: [u64]) -> Bool {
  @tree.is_up_to(@wave, tables) and @wave.search.start() == start
}
