// Finds all of a puzzle's symmetries, or says that it can't. A *symmetry* rearranges the places so
// that every seam becomes a seam, and every turn a turn. The quick search in likeness.stet won't do
// where an answer depends on them, as it may miss some, and only asks what the turns do to the
// seams.
//
// The search gives each place a *color*, which is a hash of what's around it, so a symmetry can
// only take a place to one of its own color. *Pinning* a place gives it a new color, which spreads,
// and tells more of the others apart. Hashes that clash only cost time, since what's found is
// checked.
import ./puzzle { Place, Puzzle }

// Where each seam goes.
pub type Symmetry = List<Size>

// A step is a look at one place, one seam or one piece of a turn.
pub data Limits { symmetries: Size, steps: Int }

// README.md gives these.
pub const limits = Limits { symmetries: 10_000, steps: 100_000_000 }

pub type OverLimit = too_many | too_hard

pub fn OverLimit.message(self) -> Text {
  match self {
    :too_many => "the puzzle has more than {limits.symmetries.with_commas()} symmetries"
    :too_hard => "the puzzle's symmetries are too hard to find"
  }
}

type Colors = List<u64>

// Each piece that a turn takes, in order, with where it goes.
type Moves = List<(Place, Place)>

type Finder {
  puzzle: read Puzzle,
  turns: Set<Moves>,
  has_seam: List<Bool>,
  limits: Limits,
  steps: Int = 0,
  // These are all the ways to combine the generators.
  found: Set<Symmetry>,
  generators: List<Symmetry> = [],
}

// Returns the symmetries, and first the one that moves nothing. Those that move the seams alike
// count as one.
pub fn find(puzzle: Puzzle, most: Limits = limits) -> List<Symmetry> {
  var finder = Finder.new(puzzle, most)
  finder.run()
  finder.found.keys()
}

fn Finder.new(puzzle: Puzzle, most: Limits) -> Finder {
  var has_seam = List.filled(puzzle.pieces.size, false), turns = Set<Moves>()
  for seam in puzzle.seams { (has_seam[seam.low], has_seam[seam.high]) = (true, true) }
  for turn in puzzle.turns {
    var moves = Moves()
    for place, destination in turn.destinations {
      if destination is some(there) { moves.push((place, there)) }
    }

    turns.add(moves)
  }

  found = Set.of([puzzle.all_seams()])
  Finder { puzzle, turns, has_seam, limits: most, found }
}

// Finds a symmetry for each place that the first place can go to. Any other is one of those, after
// one that leaves the first place be. So it pins that place and goes on, until no seam can move.
fn Finder.run(edit self) {
  var colors = @spread(Colors.filled(@has_seam.size, 0))
  while @place_to_pin(colors) is some(place) and @has_seam[place] {
    pinned = @pin(colors, place)
    var ways = List<List<Place>>(), reached = Set.of([place])
    for other, color in colors {
      if color != colors[place] or reached.has(other) { continue }
      places = @find_one(pinned, @pin(colors, other)) else continue
      @add(@seams_after(places) else panic("a symmetry takes seams to seams"))
      ways.push(places)
      reached = reached_by(ways, place)
    }

    colors = pinned
  }
}

// The places that these rearrangements can take one to, if they're made any number of times.
fn reached_by(ways: [List<Place>], start: Place) -> Set<Place> {
  var reached = Set.of([start]), waiting: List<Place> = [start]
  while waiting.pop() is some(place) {
    for places in ways {
      if reached.add(places[place]) { waiting.push(places[place]) }
    }
  }

  reached
}

// Returns where each place goes in a symmetry that turns one coloring into the other, if any does.
fn Finder.find_one(edit self, from: Colors, to: Colors) -> List<Place>? {
  if from.sorted() != to.sorted() { return none }

  // Places of one color can often be paired in any order, so the plainest is tried first.
  var places = List<Place>.filled(from.size, 0)
  targets = by_color(to)
  for i, place in by_color(from) { places[place] = targets[i] }
  if @seams_after(places) is not none and @keeps_turns(places) { return places }

  place = try @place_to_pin(from)
  pinned = @pin(from, place)
  for other, color in to {
    if color != from[place] { continue }
    if @find_one(pinned, @pin(to, other)) is some(found) { return found }
  }

  none
}

fn by_color(colors: Colors) -> List<Place> {
  List<Place>.filled_by(colors.size, place => place).sorted_by(place => colors[place])
}

fn Finder.seams_after(self, places: [Place]) -> Symmetry? {
  var symmetry = Symmetry()
  for seam in @puzzle.seams {
    symmetry.push(try @puzzle.seam_between(places[seam.low], places[seam.high]))
  }

  symmetry
}

fn Finder.keeps_turns(self, places: [Place]) -> Bool {
  @turns.all(moves => @turns.has(moves.map(((from, to)) => (places[from], places[to])).sorted()))
}

// Returns a place that shares its color, and if it can, one that has a seam and few look-alikes.
fn Finder.place_to_pin(self, colors: Colors) -> Place? {
  var counts = Map<u64, Int>(), shared = List<(Bool, Int, Place)>()
  for color in colors { counts.increment(color) }
  for place, color in colors {
    if counts.get(color) is some(count) and count > 1 {
      shared.push((not @has_seam[place], count, place))
    }
  }

  shared.min().map(best => best.2)
}

fn Finder.pin(edit self, colors: Colors, place: Place) -> Colors {
  var pinned = copy colors
  pinned[place] = blend(colors[place], 0)
  @spread(pinned)
}

// Blends each place's color with those of its neighbors, its turns and where those take it, until
// that tells no more places apart. It only adds them up, so how they're numbered can't show.
fn Finder.spread(edit self, take colors: Colors) -> Colors {
  var count = Set.of(colors).size
  loop {
    @spend(colors.size + @puzzle.seams.size)
    var around = Colors.filled(colors.size, 0)
    for seam in @puzzle.seams {
      around[seam.low] +%= blend(colors[seam.high], 1)
      around[seam.high] +%= blend(colors[seam.low], 1)
    }

    for moves in @turns {
      @steps += moves.size
      var turn: u64 = 0
      for (from, to) in moves { turn +%= blend(colors[from], colors[to]) }
      for (from, to) in moves { around[from] +%= blend(turn, colors[to]) }
    }

    for place, edit color in colors { color = blend(color, around[place]) }
    if replace(edit count, Set.of(colors).size) >= count { return colors }
  }
}

fn blend(a: u64, b: u64) -> u64 {
  var hash = (a +% 1) *% 0x9e37_79b9_7f4a_7c15
  hash = ((hash ^ (hash >> 32)) +% b) *% 0xbf58_476d_1ce4_e5b9
  hash ^ (hash >> 29)
}

// Adds a symmetry, and all that it makes together with the others.
fn Finder.add(edit self, symmetry: Symmetry) {
  if @found.has(symmetry) { return }
  @generators.push(symmetry)
  var waiting = @found.keys()
  while waiting.pop() is some(first) {
    @spend(@generators.size * first.size)
    for second in @generators {
      both = first.map(seam => second[seam])
      if @found.has(both) { continue }
      if @found.size >= @limits.symmetries { fail OverLimit.too_many }
      @found.add(both)
      waiting.push(both)
    }
  }
}

fn Finder.spend(edit self, steps: Int) {
  @steps += steps
  if @steps > @limits.steps { fail OverLimit.too_hard }
}
