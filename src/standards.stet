// Numbers designs by their standard ones, so that each of those only has to be measured once.
import parallel
import ./batch { Batch }
import ./mirror { Mirror }
import ./shape_set { ShapeSet }

// Designs are standardized this many at a time.
const part_size = 2048

// Standard designs that hadn't been met before. They lie end to end, in order of their families.
pub data Fresh { designs: List<u64>, families: List<u32>, numbers: List<u32> }

pub data Numbered { numbers: List<u32>, fresh: Fresh }

// Finds the number in `met` of each design's standard one, and adds those that are new.
pub fn number(edit met: ShapeSet, mirror: Mirror, designs: [u64]) -> Numbered {
  (width, met_before) = (met.width, met.size)
  var numbers = List<u32>(), fresh = List<(u32, u32)>()
  for some_designs in designs.chunks(16 * part_size * width) {
    parts = some_designs.chunks(part_size * width).list()
    for part in parallel.map(parts, masks => recognize(met, mirror, masks)) {
      for i, known in part.numbers {
        found = known else u32(met.add(part.standards.chunk(i, width)))
        if found == met_before + fresh.size { fresh.push((part.families[i], found)) }
        numbers.push(found)
      }
    }
  }

  fresh.sort_by_int(((family, _)) => Int(family))
  var sorted = List<u64>()
  for (_, found) in fresh { sorted.extend(met.mask(found)) }
  Numbered {
    numbers,
    fresh: Fresh {
      designs: sorted,
      families: fresh.map(one => one.0),
      numbers: fresh.map(one => one.1),
    },
  }
}

// Some designs' standard ones, with their families and the numbers of those that have been met.
type Recognized { standards: List<u64>, families: List<u32>, numbers: List<u32?> }

fn recognize(met: ShapeSet, mirror: Mirror, designs: [u64]) -> Recognized {
  var standards = designs.list(), scratch = Batch.new(met.width)
  families = mirror.standardize(edit standards, met.width)
  var numbers = List<u32?>.filled(families.size, none)
  scratch.load_each(standards, (first, masks) => {
    met.find_all(masks, (i, found) => { numbers[first + i] = u32(found) })
  })

  Recognized { standards, families, numbers }
}

// Divides designs among the cores, and keeps a family together unless it's a large share of them.
pub fn part_bounds(count: Size, families: [u32]) -> List<Int> {
  (least, most) = ((count / 512).clamp(1, 64), count.ceil_div(4))
  var bounds: List<Int> = [0], start = 0
  for end in 1..=count {
    is_in_family = end < families.size and families[end] == families[end - 1]
    if end == count or end - start >= (if is_in_family { most } else { least }) {
      bounds.push(end)
      start = end
    }
  }

  bounds
}
