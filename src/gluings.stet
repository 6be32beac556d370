// The ways to add some bonds to a design.
import random
import ./description { Design }
import ./mask { Mask }
import ./notation { Mistake }
import ./shape_set { ShapeSet }

pub type Gluings { base: Mask, free_seams: List<Size>, bond_count: Size }
  where bond_count <= free_seams.size

pub fn Gluings.new(design: Design, bond_count: Size) -> Gluings {
  var free_seams = List<Size>()
  for seam in 0..design.puzzle.seams.size {
    if not mask.has(design.bonds, seam) { free_seams.push(seam) }
  }

  if bond_count > free_seams.size {
    free = free_seams.size.with_noun("free seam")
    fail Mistake { message: "can't add {bond_count.with_noun("bond")} to a design with {free}" }
  }

  Gluings { base: design.bonds, free_seams, bond_count }
}

// Visits every gluing once.
pub fn Gluings.each<E>(self, visit: fn([u64]) fails E) {
  // These are positions in `free_seams`, in rising order, and they advance like an odometer.
  var chosen = List.filled_by(@bond_count, i => i)
  var bonds = @with_bonds(@free_seams[..@bond_count])
  loop {
    visit(bonds)
    var wheel = @bond_count - 1
    while wheel >= 0 and chosen[wheel] == @free_seams.size - @bond_count + wheel { wheel -= 1 }
    if wheel < 0 { return }

    for position in chosen[wheel..] { mask.remove(edit bonds, @free_seams[position]) }
    var next = chosen[wheel]
    for edit position in chosen[wheel..] {
      next += 1
      position = next
      mask.add(edit bonds, @free_seams[position])
    }
  }
}

pub fn Gluings.outnumber(self, count: Int) -> Bool {
  choices(@free_seams.size, @bond_count, count) > count
}

// Whether up to `count` of these gluings are enough that some are likely to be alike, by being
// images of each other or shapes of one atlas. That's when the puzzle has no more than about a
// million designs with as many bonds, for each that's tried. A handful aren't worth the search for
// likenesses.
pub fn Gluings.is_crowded(self, count: Int) -> Bool {
  tried = Int(min(choices(@free_seams.size, @bond_count, count), min(count, 1 << 40)))
  glued = mask.seams(@base).size
  designs = choices(glued + @free_seams.size, glued + @bond_count, tried << 20)
  tried >= 200 and designs <= tried << 20
}

// The number of ways to choose so many things, or some number over `most` if it's more than that.
fn choices(things: Size, chosen: Size, most: Int) -> i128 {
  // The binomial coefficient rises on the way to its value, so this can stop before it overflows.
  var ways = i128(1)
  for i in 0..min(chosen, things - chosen) {
    if ways > most { break }
    ways = ways * i128(things - i) / i128(i + 1)
  }

  ways
}

// Returns different gluings, each as likely as any other. A seed always gives the same ones.
pub fn Gluings.sample(self, count: Int, seed: Int) -> ShapeSet {
  require @outnumber(count)

  var rng = random.new(seed), chosen = ShapeSet.new(@base.size)
  var bonds = copy @base, seams = copy @free_seams
  while chosen.size < count {
    bonds.copy_from(@base)
    seams.copy_from(@free_seams)
    for i in 0..@bond_count {
      drawn = i + rng.below(seams.size - i)
      mask.add(edit bonds, seams[drawn])
      seams[drawn] = seams[i]
    }

    _ = chosen.add(bonds)
  }

  chosen
}

// Returns the gluings that differ from this one in where one of the added bonds is.
pub fn Gluings.near(self, bonds: Mask) -> List<Mask> {
  added = @free_seams.filter(seam => mask.has(bonds, seam))
  var near = List<Mask>()
  for moved in added {
    for seam in @free_seams {
      if mask.has(bonds, seam) { continue }
      var other = copy bonds
      mask.remove(edit other, moved)
      mask.add(edit other, seam)
      near.push(other)
    }
  }

  near
}

fn Gluings.with_bonds(self, seams: [Size]) -> Mask {
  var bonds = copy @base
  for seam in seams { mask.add(edit bonds, seam) }
  bonds
}
