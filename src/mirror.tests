import ./description
import ./samples

test "a design's images are all standardized to images of it, in one family" (numbers: List<u8>) {
  puzzle = description.parse(each(samples.cube3(), samples.ring(70))).puzzle
  (mirror, width) = (Mirror.new(puzzle), puzzle.width())
  seams = numbers.first_items(9).map(n => Size(n) % puzzle.seams.size)
  images = mirror.likenesses.map(likeness => puzzle.mask_of(seams.map(seam => likeness[seam])))
  var standard = images.flatten()
  families = mirror.standardize(edit standard, width)
  expect standard.chunks(width).all(bonds => images.has(bonds.list()))
  expect Set.of(families).size == 1
}
