// Picks one *standard* design from each set that the puzzle's likenesses take to each other.
//
// No turn takes a bond out of its *track*, which is the seams that it could ever get to. So designs
// can only share an atlas if they have as many bonds in each track. Such designs are a *family*,
// and the standard design is picked by its family first, which keeps the families few.
import random
import cpu/simd512
import ./likeness { Likeness }
import ./mask
import ./puzzle { Puzzle }

const lanes = 16

// A design's *key* is the sum of its seams' keys. It has a hash of the family in its top bits, and
// then one of the design, and the lowest 8 bits are kept for the number of a likeness. Hashes that
// clash only cost time.
const family_shift = 40

pub type Mirror {
  likenesses: List<Likeness>,
  // For each 16 likenesses and each seam, the key of the seam that it goes to.
  keys: List<List<[u64; lanes]>>,
}

pub fn Mirror.new(puzzle: Puzzle) -> Mirror { Mirror.of(puzzle, likeness.find(puzzle)) }

// The first of the likenesses has to be the one that moves nothing.
pub fn Mirror.of(puzzle: Puzzle, take likenesses: List<Likeness>) -> Mirror {
  require likenesses.size <= likeness.most_likenesses

  tracks = tracks_of(puzzle)
  var rng = random.new(1)
  track_keys = tracks.map(_ => u64(rng.below(1 << 24)) << family_shift)
  seam_keys = tracks.map(track => track_keys[track] | (u64(rng.below(1 << 24)) << 8))

  // Spare lanes repeat the first likeness, and so lose every tie to it.
  keys = likenesses.chunks(lanes).map(some_likenesses => {
    List.filled_by(puzzle.seams.size, seam => {
      var row = [seam_keys[seam]; lanes]
      for k, likeness in some_likenesses { row[k] = seam_keys[likeness[seam]] }
      row
    })
  })

  Mirror { likenesses, keys }
}

// Labels each seam with the first in its track.
fn tracks_of(puzzle: Puzzle) -> List<Size> {
  var tracks = List<Size?>.filled(puzzle.seams.size, none)
  for first in 0..tracks.size {
    var waiting: List<Size> = [first]
    while waiting.pop() is some(seam) {
      if tracks[seam] is not none { continue }
      tracks[seam] = first
      waiting.append(puzzle.turns.filter_map(turn => puzzle.seam_after(seam, turn)))
    }
  }

  tracks.map(track => track else panic("every seam is in a track"))
}

// Replaces each of these designs, which lie end to end, by its standard one. Returns their
// families.
pub simd fn Mirror.standardize(self, edit designs: [u64], width: Size) -> List<u32> {
  simd512.enable()
  var families = List.filled(designs.size / width, u32(0)), seams = List<Size>()
  for i, edit family in families {
    edit bonds = designs.chunk(i, width)
    seams.clear()
    mask.each_seam(bonds, seam => seams.push(seam))

    var least = [u64.max_value(); lanes]
    for group, rows in @keys {
      var keys = [u64(0); lanes]
      for k in 0..lanes { keys[k] = u64.wrap(group * lanes + k) }
      for seam in seams {
        for k in 0..lanes { keys[k] +%= rows[seam][k] }
      }

      for k in 0..lanes { least[k] = min(least[k], keys[k]) }
    }

    var key = u64.max_value()
    for k in 0..lanes { key = min(key, least[k]) }
    family = u32(key >> family_shift)
    for edit word in bonds { word = 0 }
    likeness = @likenesses[u8.wrap(key)]
    for seam in seams { mask.add(edit bonds, likeness[seam]) }
  }

  families
}

// The numbers of the likenesses that leave a design in its own family.
pub fn Mirror.likenesses_within_family(self, bonds: [u64]) -> List<Size> {
  seams = mask.seams(bonds)
  families = List.filled_by(@likenesses.size, number => {
    var key: u64 = 0
    for seam in seams { key +%= @keys[number / lanes][seam][number % lanes] }
    key >> family_shift
  })

  List<Size>.filled_by(families.size, number => number).filter(n => families[n] == families[0])
}

pub fn Mirror.reflect(self, number: Size, bonds: [u64], edit image: [u64]) {
  likeness = @likenesses[number]
  for edit word in image { word = 0 }
  mask.each_seam(bonds, seam => mask.add(edit image, likeness[seam]))
}
