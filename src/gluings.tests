import ./description
import ./samples

// Of the two squares' seven seams, this glues number 3.
fn on_squares(bond_count: Size) -> Gluings {
  Gluings.new(description.parse(samples.squares + "glue b+e"), bond_count)
}

fn all_of(gluings: Gluings) -> List<Mask> {
  var all = List<Mask>()
  gluings.each(bonds => all.push(bonds))
  all
}

test "each gluing comes once, and keeps the design's own glue" {
  bond_count = each(0..=6)
  expected = List
    .filled_by(128, n => u64(n))
    .filter(word => word & 0b1000 != 0 and word.count_ones() == bond_count + 1)
  expect all_of(on_squares(bond_count)).flatten().sorted() == expected
}

test "there can't be more bonds than free seams" {
  expect on_squares(7) fails Mistake { message: "can't add 7 bonds to a design with 6 free seams" }
}

test "gluings are counted without listing them" {
  gluings = on_squares(each(0..=6))
  total = all_of(gluings).size
  expect gluings.outnumber(total - 1) and not gluings.outnumber(total)
  expect Gluings.new(description.parse(samples.megaminx()), 60).outnumber(1 << 56)
}

test "a sample has as many different gluings as were asked for" (seed: Int) {
  gluings = on_squares(3)
  sample = Set.of(gluings.sample(19, seed).masks().map(word => [word].list()))
  expect sample.size == 19 and Set.of(all_of(gluings)).has_all(sample)
}

test "the gluings near one are those that have one bond moved" {
  gluings = on_squares(each(0..=6))
  all = all_of(gluings)
  for bonds in all {
    expected = all.filter(other => (other[0] ^ bonds[0]).count_ones() == 2)
    expect gluings.near(bonds).sorted() == expected.sorted()
  }
}

test "a sample is the one that the library's own sampling draws" (seed: Int) {
  (text, bond_count) =
    each((samples.squares + "glue b+e", 3), (samples.cube3(), 7), (samples.cube4(), 70))
  gluings = Gluings.new(description.parse(text), bond_count)
  var rng = random.new(seed), expected = Set<Mask>()
  while expected.size < 15 {
    expected.add(gluings.with_bonds(rng.sample(gluings.free_seams, bond_count)))
  }

  expect gluings.sample(15, seed).masks() == expected.keys().flatten()
}

test "gluings are crowded when they're many, and a fair share of all that there are" {
  design = description.parse(samples.cube3())
  expect Gluings.new(design, 4).is_crowded(Int.max_value())
  expect Gluings.new(design, 7).is_crowded(50_000)
  expect not Gluings.new(design, 1).is_crowded(50_000)
  expect not Gluings.new(design, 20).is_crowded(50_000)
}
