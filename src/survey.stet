// Tries many gluings of one puzzle, and ranks them.
import unicode
import ./census { Census }
import ./figures { Figures, Ranking }
import ./gluings { Gluings }
import ./judge { Judge }
import ./mask { Mask }
import ./notation
import ./puzzle { Puzzle }
import ./shape_limit { ShapeLimit }

// A number of gluings, and the first few of them.
type Group { count: Size = 0, examples: List<Mask> = [] }

// `top` is how many designs of each kind to show, and `climbs` how many steps follow a sample.
pub data Settings {
  ranking: Ranking,
  top: Int,
  limit: ShapeLimit,
  climbs: Size = 0,
  // Whether each row is one puzzle. It tries the same gluings either way.
  is_distinct: Bool = false,
  // These two bound its memory, and change no answer. Gluings are gathered in rounds, so a survey
  // needn't hold them all, and the judge and the census only remember so many outcomes from one
  // round to the next.
  round_size: Size = 1 << 18,
  most_remembered: Size = 1 << 21,
}

pub type Survey {
  puzzle: Puzzle,
  settings: Settings,
  judge: Judge,
  dead: Group = Group {},
  too_large: Group = Group {},
  alive_count: Size = 0,
  // The gluings that are good enough to be shown or climbed from. Those with the same figures are
  // mostly rotations or mirror images of each other, which would crowd out the rest, so they share
  // a row.
  alive: Map<Figures, Group> = Map(),
  // If rows are puzzles, they come from here, and `alive` is only climbed from.
  census: Census?,
}

pub fn Survey.new(puzzle: Puzzle, settings: Settings) -> Survey {
  most_leaders = max(settings.top, settings.climbs)
  judge =
    Judge.new(puzzle, settings.ranking, most_leaders, settings.limit, settings.most_remembered)
  census = if settings.is_distinct { Census.new(puzzle, settings.most_remembered) } else { none }
  Survey { puzzle, settings, judge, census }
}

pub fn Survey.try_every(edit self, gluings: Gluings) {
  if gluings.is_crowded(Int.max_value()) { @judge.expect_lookalikes(@puzzle) }
  var round = List<u64>()
  words = @settings.round_size * @puzzle.width()
  gluings.each(bonds => {
    round.extend(bonds)
    if round.size == words {
      @try_these(round)
      round.clear()
    }
  })

  @try_these(round)
}

// Tries gluings at random, or all of them if there are no more than `count`. Then it climbs: at
// each step it takes the best design that it hasn't yet taken, and tries moving each of its bonds.
pub fn Survey.try_sample(edit self, gluings: Gluings, count: Int, seed: Int) {
  if not gluings.outnumber(count) { return @try_every(gluings) }
  if gluings.is_crowded(count) { @judge.expect_lookalikes(@puzzle) }
  var tried = gluings.sample(count, seed)
  for round in tried.masks().chunks(@settings.round_size * tried.width) { @try_these(round) }

  var taken = Set<Figures>()
  for _ in 0..@settings.climbs {
    best = @ranked().first_where(figures => not taken.has(figures)) else return
    taken.add(best)
    first_fresh = tried.size
    for bonds in gluings.near(@group_with(best).examples[0]) { _ = tried.add(bonds) }
    @try_these(tried.masks()[first_fresh * tried.width..])
  }
}

// The outcomes are counted in the order of the gluings, so the cores' timing can't show.
fn Survey.try_these(edit self, gluings: [u64]) {
  width = @puzzle.width()
  var live = List<u64>()
  for i, number in @judge.measure(gluings) {
    bonds = gluings.chunk(i, width)
    match @judge.outcome(number) {
      :unknown => panic("the judge measures every design")
      :dead => @dead.add(bonds, @settings.top)
      :too_large => @too_large.add(bonds, @settings.top)
      :alive(known) => {
        @alive_count += 1
        if @census is not none { live.extend(bonds) }
        if @judge.is_contender(known.figures) {
          if not known.is_exact() { panic("a contender has all of its figures") }
          @alive.get_or_insert(known.figures, Group {}).add(bonds, 1)
        }
      }
    }
  }

  @alive.retain((figures, _) => @judge.is_contender(figures))
  if edit @census is some(census) { census.add(live) }
}

fn Group.add(edit self, bonds: [u64], most_examples: Int) {
  @count += 1
  if @examples.size < most_examples { @examples.push(bonds) }
}

fn Survey.ranked(self) -> List<Figures> {
  @alive.keys().sorted_by(figures => figures.rank(@settings.ranking))
}

pub fn Survey.summary(self) -> Text {
  alive = @alive_count
  total = (alive + @dead.count + @too_large.count).with_noun("gluing")
  var heading = "Surveyed {total}: {alive.with_commas()} alive, {@dead.count.with_commas()} dead"
  if @too_large.count > 0 {
    heading.add(", {@too_large.count.with_commas()} over the limit")
  }

  if @census is some(census) {
    heading.add("\n{census.puzzle_count().with_noun("different puzzle")}")
  }

  var sections: List<Text> = ["{heading}\n"]
  if alive > 0 { sections.push(@ranking_section()) }
  if @dead.count > 0 { sections.push(@group_section("Dead", @dead)) }
  if @too_large.count > 0 {
    sections.push(
      @group_section(
        "Over {@settings.limit.shapes().with_noun("shape")}, so not ranked",
        @too_large,
      )
    )
  }

  sections.join("\n")
}

fn Survey.ranking_section(self) -> Text {
  var rows: List<List<Text>> = [["Shapes", "Farthest", "Bottlenecks", "Cut off", "Alike", "Glue"]]
  if @census is some(census) {
    for row in census.best(@settings.ranking, @settings.top) {
      rows.push(@cells(row.figures, row.count, row.bonds))
    }
  } else {
    for figures in @ranked().first_items(@settings.top) {
      group = @group_with(figures)
      rows.push(@cells(figures, group.count, group.examples[0]))
    }
  }

  unicode.format_table(rows, [:right, :right, :right, :right, :right, :left])
}

fn Survey.cells(self, figures: Figures, alike: Size, bonds: [u64]) -> List<Text> {
  numbers: List<Int> = [
    figures.shapes,
    figures.farthest,
    figures.bottlenecks,
    figures.cut_off,
    alike,
  ]
  numbers.map(n => n.with_commas()) + [notation.glue_text(@puzzle, bonds)]
}

fn Survey.group_with(self, figures: Figures) -> read Group {
  @alive.get(figures) else panic("ranked figures come from the survey")
}

fn Survey.group_section(self, title: Str, group: Group) -> Text {
  var text = "{title}: {group.count.with_noun("gluing")}\n"
  for bonds in group.examples { text.add("  {notation.glue_text(@puzzle, bonds)}\n") }
  text
}
