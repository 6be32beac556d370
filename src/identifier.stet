// Finds which puzzle each of many live designs is, and measures its full glue. The designs are
// known to be within the survey's limit, so the searches here have none.
import parallel
import ./explorer
import ./figures { Figures }
import ./full_glue
import ./kin { Kin, Sighting }
import ./likeness { most_likenesses }
import ./mask { Mask }
import ./mirror { Mirror }
import ./puzzle { Puzzle }
import ./scout { Scout }
import ./shape_set { ShapeSet }
import ./signature { Freest }
import ./spin { Spin }
import ./standards { Fresh }
import ./symmetry { Symmetry }
import ./tree { Tree }
import ./turn_table { TurnTable }

pub data Identity { signature: Mask, figures: Figures }

pub type Identifier {
  puzzle: Puzzle,
  tables: List<TurnTable>,
  spins: List<Spin>,
  symmetries: List<Symmetry>,
  // The judge's mirror won't do, as it may take a design to one that's a different puzzle.
  pub readonly mirror: Mirror,
}
  claim turn_table.are_reversible(@tables, @puzzle.width())

pub fn Identifier.new(puzzle: Puzzle) -> Identifier {
  (tables, spins) = (turn_table.tables_for(puzzle), spin.spins_for(puzzle))
  symmetries = symmetry.find(puzzle)
  mirror = Mirror.of(puzzle, symmetries.first_items(most_likenesses))
  Identifier { puzzle, tables, spins, symmetries, mirror }
}

pub fn Identifier.full_glue(self, bonds: [u64]) -> Mask {
  require bonds.size == @puzzle.width()

  full_glue.of(@puzzle, @tables, bonds, :unlimited)
}

pub fn Identifier.identify(self, fresh: Fresh) -> List<Identity> {
  var found = List<Identity?>.filled(fresh.families.size, none)
  (bounds, width) = (standards.part_bounds(found.size, fresh.families), @puzzle.width())
  parallel.parts(edit found, bounds, (k, edit part) => {
    (start, end) = (bounds[k], bounds[k + 1])
    @identify_part(fresh.designs[start * width..end * width], fresh.families[start..end], edit part)
  })

  found.map(identity => identity else panic("every design is in a part"))
}

// A design that turns up in another's atlas is the same puzzle, and its full glue is where the
// turns take the other's. So each atlas is explored once.
fn Identifier.identify_part(self, designs: [u64], families: [u32], edit found: [Identity?]) {
  width = @puzzle.width()
  var scout = Scout.new(width, @tables.size), kin = Kin.new(@mirror, designs, families, _ => true)
  for design in 0..found.size {
    if found[design] is not none { continue }
    bonds = designs.chunk(design, width)
    kin.sightings = [Sighting { design, shape: 0, distance: 0 }]
    tree = explorer.watched_tree(@tables, bonds, :unlimited, wave => kin.look_at(wave))
    full = full_glue.from_tree(@puzzle, @tables, tree, bonds)

    // Each of those designs, with the number of its full glue in `starts`.
    var starts = ShapeSet.new(width), relatives = Map<Size, Size>()
    for seen in kin.sightings {
      if found[seen.design] is none and not relatives.has(seen.design) {
        relatives[seen.design] = starts.add(@carried(tree, full, seen.shape))
      }
    }

    (identity, farthest) = @measure(edit scout, starts)
    for relative, start in relatives {
      figures = Figures { ..identity.figures, farthest: u32(farthest[start]) }
      found[relative] = Identity { ..identity, figures }
    }
  }
}

// Returns where the full glue of a tree's start is, at one of its shapes.
fn Identifier.carried(self, tree: Tree, start: [u64], shape: Size) -> Mask {
  proved require tree.is_sound(@tables)

  var full = start.list()
  for back in reverse tree.route_back(@tables, shape) {
    full = @tables[@tables[back].reverse].moved(full) else panic("full glue jams no more turns")
  }

  full
}

// Measures the first of some shapes of one atlas, and finds how far the farthest is from each.
fn Identifier.measure(self, edit scout: Scout, starts: ShapeSet) -> (Identity, List<Size>) {
  require starts.width == @puzzle.width(), starts.oldest == 0

  var freest = Freest.new(@tables, starts.width), shapes = List<Size>.filled(starts.size, 0)
  scout.explore(@tables, @spins, starts.mask(0), :unlimited, :links, wave => {
    freest.look_at(wave.shapes.masks())
    for shape, start in wave.shapes.shared_with(starts) { shapes[start] = shape }
  })

  identity = Identity { signature: freest.signature(@symmetries), figures: scout.all_figures() }
  var farthest: List<Size> = [scout.explorer.wave.distance]
  if scout.explorer.tree.is_quicker_for(starts.size - 1) {
    return (identity, farthest + scout.explorer.tree.farthest_from(shapes[1..]))
  }

  for start in 1..starts.size {
    scout.explore(@tables, @spins, starts.mask(start), :unlimited, :nothing, _ => {})
    farthest.push(scout.explorer.wave.distance)
  }

  (identity, farthest)
}
