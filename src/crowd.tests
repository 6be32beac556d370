import ./description { Design }
import ./model
import ./samples

// Returns what a crowd counts with this goal, after setting out twice from a design's first shapes.
fn counted(design: Design, shapes: [u64], goal: Size) -> Size {
  (spins, width) = (spin.spins_for(design.puzzle), design.puzzle.width())
  var crowd = Crowd.new()
  crowd.count(spins, design.puzzle.mask_of([0]), width, goal)  // This must leave nothing behind.
  crowd.restart()
  for _ in 0..2 {
    crowd.count(spins, shapes.first_items(walker_count * width), width, goal)
  }

  crowd.total
}

fn expect_no_more_than_there_are(design: Design) {
  shapes = model.explored(design).shapes

  // This goal leaves the hashes so sparse that a cell that's counted twice would show.
  expect 1 <= counted(design, shapes.masks(), 100 * shapes.size) <= shapes.size
}

test "a crowd never counts more shapes than there are, on any puzzle" (seed: u32) {
  expect_no_more_than_there_are(model.random_design(seed))
}

test "a crowd never counts more shapes than there are, where dials leave some shapes the same" {
  expect_no_more_than_there_are(
    description.parse(
      each(
        samples.cube3() + "glue UF+UFR UB+UBL",
        samples.cube3() + "glue U+UF U+UB D+DF FR+UFR",
        samples.cube4() + "glue Ufr+Ufl Ubr+Ubl",
        samples.megaminx() + "glue A+AB+AC+AD+AE+AF L+KL GH+GHL",
        samples.ring(150) + "glue p63+p64+p65+p66+p67+p68 p148+p149",
        "pieces a b c d e f x y\nturn T (a b c d e f)\nturn S (x y)\nneighbors a+b\nglue a+b d+e",
      )
    )
  )
}

test "a crowd counts most of a design's shapes" {
  design = description.parse(samples.cube3() + "glue UF+UFR DB+DBL UL+UBL")
  shapes = model.explored(design).shapes
  expect counted(design, shapes.masks(), shapes.size * 2 / 3) > shapes.size * 2 / 3
}
