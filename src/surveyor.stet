// Explores some of a survey's designs on one core, for the judge. What it learns from one design's
// atlas goes to each of the others that turns up there, which are its *relatives*.
import ./explorer { Keeps }
import ./figures { Estimate, Outcome }
import ./kin { Kin }
import ./scout { Scout }
import ./shape_limit { ShapeLimit, TooManyShapes }
import ./spin { Spin }
import ./turn_table { TurnTable }

// How closely to look at a design, from the cheapest up. The levels give its number of shapes and
// its farthest one, and the links can give its relatives' farthest too.
pub table Detail | keeps: Keeps {
  levels         | :nothing
  links          | :links
  bottlenecks    | :links
}

pub fn Detail.with_links(self) -> Detail {
  if self is :levels { :links } else { self }
}

// Its methods take a list of outcomes, with one for each design.
pub type Surveyor {
  tables: [TurnTable],
  spins: [Spin],
  width: Size,
  // The designs' masks lie end to end.
  designs: [u64],
  scout: Scout,
  // If it looks for relatives, this has those that were sighted in the latest atlas.
  kin: Kin?,
  // Whether each design has been sighted in any atlas.
  is_sighted: List<Bool>,
}
  claim turn_table.are_reversible(@tables, @width)

pub fn Surveyor.new(
  tables: [TurnTable],
  spins: [Spin],
  width: Size,
  designs: [u64],
  take kin: Kin?,
) -> Surveyor {
  proved require turn_table.are_reversible(tables, width)

  (scout, is_sighted) = (Scout.new(width, tables.size), List.filled(designs.size / width, false))
  Surveyor { tables, spins, width, designs, scout, kin, is_sighted }
}

// Whether a design's atlas is still to be looked through for relatives.
pub fn Surveyor.may_find_relatives(self, design: Size) -> Bool {
  @kin is not none and not @is_sighted[design]
}

// Explores a design's atlas, and adds what that shows to its outcome and to its relatives'.
pub fn Surveyor.measure(
  edit self,
  design: Size,
  detail: Detail,
  limit: ShapeLimit,
  edit outcomes: [Outcome],
) {
  found = @explore(design, detail, limit)
  outcomes[design].learn(found, 0)
  some(kin) = @kin else return
  for seen in kin.sightings {
    outcomes[seen.design].learn(found, seen.distance)
    @is_sighted[seen.design] = true
  }
}

fn Surveyor.explore(edit self, design: Size, detail: Detail, limit: ShapeLimit) -> Outcome {
  if edit @kin is some(kin) { kin.sightings.clear() }
  @scout.explore(@tables, @spins, @designs.chunk(design, @width), limit, detail.keeps, wave => {
    if edit @kin is some(kin) { kin.look_at(wave) }
  }) catch TooManyShapes(_) {
    return :too_large
  }

  has_bottlenecks = detail is :bottlenecks
  figures = if has_bottlenecks { @scout.all_figures() } else { @scout.level_figures() }
  :alive(Estimate { figures, has_farthest: true, has_bottlenecks })
}

// Finds the farthest shape for the wanted relatives in the latest atlas, if there are enough of
// them to be quicker than exploring each. That atlas has to have been measured with its links.
pub fn Surveyor.finish_relatives(self, is_wanted: fn(Outcome) -> Bool, edit outcomes: [Outcome]) {
  some(kin) = @kin else return
  var wanted = kin.sightings.filter(seen => is_wanted(outcomes[seen.design]))
  wanted.sort_by_int(seen => seen.design)
  wanted.dedup_by(seen => seen.design)
  tree = @scout.explorer.tree
  if not tree.is_quicker_for(wanted.size) { return }
  for i, farthest in tree.farthest_from(wanted.map(seen => seen.shape)) {
    if edit outcomes[wanted[i].design] is :alive(known) {
      (known.figures.farthest, known.has_farthest) = (u32(farthest), true)
    }
  }
}
