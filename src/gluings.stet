// The ways to add some bonds to a design.
import random
import ./description { Design }
import ./mask { Mask }
import ./notation { Mistake }

pub type Gluings { base: Mask, free_seams: List<Size>, bond_count: Size }
  where bond_count <= free_seams.size

pub fn Gluings.new(design: Design, bond_count: Size) -> Gluings {
  var free_seams = List<Size>()
  for seam in 0..design.puzzle.seams.size {
    if not mask.has(design.bonds, seam) { free_seams.push(seam) }
  }

  if bond_count > free_seams.size {
    free = free_seams.size.with_noun("free seam")
    fail Mistake { message: "can't add {bond_count.with_noun("bond")} to a design with {free}" }
  }

  Gluings { base: design.bonds, free_seams, bond_count }
}

// Visits every gluing once.
pub fn Gluings.each(self, visit: fn(Mask)) {
  // These are positions in `free_seams`, in rising order, and they advance like an odometer.
  var chosen = List.filled_by(@bond_count, i => i)
  loop {
    visit(@with_bonds(chosen.map(position => @free_seams[position])))
    var wheel = @bond_count - 1
    while wheel >= 0 and chosen[wheel] == @free_seams.size - @bond_count + wheel { wheel -= 1 }
    if wheel < 0 { return }
    chosen[wheel] += 1
    for i in wheel + 1..@bond_count { chosen[i] = chosen[i - 1] + 1 }
  }
}

pub fn Gluings.outnumber(self, count: Int) -> Bool {
  // The binomial coefficient rises on the way to its value, so this can stop before it overflows.
  var ways = i128(1)
  for i in 0..min(@bond_count, @free_seams.size - @bond_count) {
    if ways > count { break }
    ways = ways * i128(@free_seams.size - i) / i128(i + 1)
  }

  ways > count
}

// Returns different gluings, each as likely as any other. A seed always gives the same ones.
pub fn Gluings.sample(self, count: Int, seed: Int) -> Set<Mask> {
  require @outnumber(count)

  var rng = random.new(seed), chosen = Set<Mask>()
  while chosen.size < count {
    chosen.add(@with_bonds(rng.sample(@free_seams, @bond_count)))
  }

  chosen
}

// Returns the gluings that differ from this one in where one of the added bonds is.
pub fn Gluings.near(self, bonds: Mask) -> List<Mask> {
  added = @free_seams.filter(seam => mask.has(bonds, seam))
  var near = List<Mask>()
  for moved in added {
    for seam in @free_seams {
      if mask.has(bonds, seam) { continue }
      near.push(@with_bonds(added.map(other => if other == moved { seam } else { other })))
    }
  }

  near
}

fn Gluings.with_bonds(self, seams: [Size]) -> Mask {
  var bonds = copy @base
  for seam in seams { mask.add(edit bonds, seam) }
  bonds
}
