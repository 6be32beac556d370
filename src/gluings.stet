// The ways to add some bonds to a design.
import ./description { Design }
import ./mask { Mask }
import ./notation { Mistake }

pub type Gluings { base: Mask, free_seams: List<Size>, bond_count: Size }
  where bond_count <= free_seams.size

pub fn Gluings.new(design: Design, bond_count: Size) -> Gluings {
  var free_seams = List<Size>()
  for seam in 0..design.puzzle.seams.size {
    if not mask.has(design.bonds, seam) { free_seams.push(seam) }
  }

  if bond_count > free_seams.size {
    free = free_seams.size.with_noun("free seam")
    fail Mistake { message: "can't add {bond_count.with_noun("bond")} to a design with {free}" }
  }

  Gluings { base: design.bonds, free_seams, bond_count }
}

// Visits every gluing once.
pub fn Gluings.each(self, visit: fn(Mask)) {
  // These are positions in `free_seams`, in rising order, and they advance like an odometer.
  var chosen = List.filled_by(@bond_count, i => i)
  loop {
    visit(@with_bonds(chosen.map(position => @free_seams[position])))
    var wheel = @bond_count - 1
    while wheel >= 0 and chosen[wheel] == @free_seams.size - @bond_count + wheel { wheel -= 1 }
    if wheel < 0 { return }
    chosen[wheel] += 1
    for i in wheel + 1..@bond_count { chosen[i] = chosen[i - 1] + 1 }
  }
}

fn Gluings.with_bonds(self, seams: [Size]) -> Mask {
  var bonds = copy @base
  for seam in seams { mask.add(edit bonds, seam) }
  bonds
}
