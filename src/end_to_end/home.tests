// Tests `home` as a user runs it.
import random
import shlex
import server/scenarios { run_command }
import ../description
import ../notation
import ../program
import ../samples
import ./machine { printed, refusal, with_puzzles }

test "home finds a shortest route from a scramble or a shape" with scenarios {
  with_puzzles(() => {
    expect run_command(`home squares -g a+b --after "L L L"`)
      == printed("Shape: a+d\n1 turn home: L")
    expect run_command("home squares -g a+b --shape f+c")
      == printed("Shape: c+f\n3 turns home: R2 L'")
    expect run_command(`home squares -g a+b --after "L2 L2"`) == printed("Shape: a+b\nAlready home")
  })
}

test "home refuses a jammed turn, and a shape that can't be reached" with scenarios {
  with_puzzles(() => {
    expect run_command(`home squares -g a+b --after "L R L"`)
      == refusal(1, "turn 3, L, is jammed by the glue at b+c")
    expect run_command("home squares -g a+b --shape a+b+c")
      == refusal(1, "no turns lead home from a+b+c: it has 2 bonds, and the design has 1")
    expect run_command("home squares -g a+b --shape c+f --max-shapes 3")
      == refusal(1, "the design has more than 3 shapes")
    expect run_command("home squares -g a+b --after L --max-shapes 6").exit_code == 0
    expect run_command("home squares -g a+b --shape c+f --max-shapes 7").exit_code == 0
    expect run_command("home squares --after X") == refusal(2, "there's no turn named \"X\"")
    expect run_command("home squares").exit_code == 2
    expect run_command("home squares --after L --shape a+b").exit_code == 2
  })
}

test "home gives the numbers of bonds, where they differ" with scenarios {
  with_puzzles(() => {
    expect run_command("home cube3 --glue 'U+UF U+UR UF+UFR' --shape U+UF+UR+UFR")
      == refusal(1, "no turns lead home from U+UF+UR+UFR: it has 4 bonds, and the design has 3")
    expect run_command("home cube3 --glue U+UF+UR --shape U+UF --max-shapes 1")
      == refusal(1, "no turns lead home from U+UF: it has 1 bond, and the design has 2")
  })
}

test "--glue adds to the file's glue, and --shape doesn't" with scenarios {
  with_puzzles(() => {
    expect run_command("home glued --glue d+e --shape d+e")
      == refusal(1, "no turns lead home from d+e: it has 1 bond, and the design has 2")
  })
}

test "several --after are one scramble, and several --shape are one shape" with scenarios {
  home = `home cube3 --glue "UF+UFR D+DB"`
  with_puzzles(() => {
    expect run_command("{home} --after U --after L")
      == printed("Shape: D+DB FL+DFL\n2 turns home: L' U'")
    expect run_command("{home} --after U2 --after B")
      == refusal(1, "turn 3, B, is jammed by the glue at D+DB")
    expect run_command("{home} --shape D+DF --shape FL+DFL --shape DF+D")
      == printed("Shape: D+DF FL+DFL\n4 turns home: L' U' D2")

    // An option with an empty value has still been given.
    expect run_command("{home} --after ''") == printed("Shape: D+DB UF+UFR\nAlready home")
    expect run_command("{home} --after '' --shape D+DF --shape FL+DFL").exit_code == 2
    expect run_command("{home} --after U --after L --shape ''").exit_code == 2
  })
}

// Deals the words out, in order, among any number of uses of an option. Some may get none.
fn split_over(option: Str, words: [Text], edit rng: random.Rng) -> Text {
  var values: List<Text> = [""]
  for word in words {
    while rng.chance(0.4) { values.push("") }
    edit value = values[values.size - 1]
    value.add(if value.is_empty() { word } else { " {word}" })
  }

  if rng.chance(0.2) { values.push("") }
  values.map(value => "{option} {shlex.quote(value)}").join(" ")
}

// Some of these scrambles jam, and some have an unknown turn, before or after the jam.
test "splitting a scramble never changes the answer" (seed: u32) with scenarios {
  var rng = random.new(seed)
  turns = description.parse(samples.cube3()).puzzle.turns
  words = List.filled_by(rng.below(8), _ => {
    name = if rng.chance(0.05) { "X" } else { turns[rng.below(turns.size)].name }
    if rng.chance(0.7) { return "{name}" }
    if rng.chance(0.5) { "{name}2" } else { name.replace("'", "2'") }
  })

  home = "home cube3 -g 'UF+UFR DB+DBL'"
  with_puzzles(() => {
    whole = run_command("{home} --after \"{words.join(" ")}\"")
    expect run_command("{home} {split_over("--after", words, edit rng)}") == whole
  })
}

// Some of these shapes have a bond too many, or a block that's a mistake.
test "splitting a shape never changes the answer, and a bond counts once" (seed: u32)
    with scenarios {
  var rng = random.new(seed)
  design = description.parse(samples.winding_cube())
  (puzzle, shapes) = (design.puzzle, program.atlas_of(design).shapes)
  shape = notation.glue_text(puzzle, shapes.mask(rng.below(shapes.size)))
  var words = shape.words().map(word => "{word}")
  if rng.chance(0.3) {
    words.push(if rng.chance(0.5) { "B+DB" } else { "U+D" })
  }

  home = "home cube3 -g '{notation.glue_text(puzzle, design.bonds)}'"
  with_puzzles(() => {
    once = run_command("{home} --shape '{words.join(" ")}'")
    words.append(rng.sample(words, rng.below(4)))
    rng.shuffle(edit words)
    expect run_command("{home} {split_over("--shape", words, edit rng)}") == once
  })
}

test "T2' is the reverse of T made twice, unless there's a turn named T2" with scenarios {
  with_puzzles(() => {
    expect run_command(`home megaminx --glue "AB+ABC L+KL" --after "A2' L2"`)
      == printed("Shape: L+HL AD+ADE\n4 turns home: A2 L2'")
    expect run_command(`home cube3 --glue "UF+UFR D+DB" --after "U2'" --after B`)
      == refusal(1, "turn 3, B, is jammed by the glue at D+DB")
    expect run_command(`home ring --after "T2'"`) == printed("Shape: a+c\n1 turn home: T2")
  })
}

test "home writes a pair as one word, and counts it as two turns" with scenarios {
  with_puzzles(() => {
    expect run_command(`home cube3 --glue "UF+UFR D+DB" --after "U U"`)
      == printed("Shape: D+DB UB+UBL\n2 turns home: U2")
    expect run_command("home eleven --shape f+g") == printed("Shape: f+g\n5 turns home: T2' T2' T'")
    expect run_command(`home eleven --after "T2' T2'"`)
      == printed("Shape: h+i\n4 turns home: T2 T2")
    expect run_command(`home cube4 --glue "UFr+UFR Fur+FRu" --shape "Bur+UBr FRd+DFR"`)
      == printed("Shape: Bur+UBr FRd+DFR\n3 turns home: r2 F'")
  })
}

test "home takes wide turns, and counts each as one" with scenarios {
  corners = "-g Ufr+Fur+Ruf+UFr+URf+FRu+UFR -g Dbl+Bdl+Ldb+DBl+DLb+BLd+DBL"
  with_puzzles(() => {
    expect run_command("home cube4 {corners} --after \"Rw Uw2 Fw'\"") == printed("""
      Shape: Dfl+Fdl+Ldf+DFl+DLf+FLd+DFL Dbl+Bdl+Ldb+DBl+DLb+BLd+DBL
      2 turns home: Fw Uw'
      """)
    expect run_command("home cube4 {corners} --after \"Rw u\"")
      == refusal(1, "turn 2, u, is jammed by the glue at Bur+UBr Rub+URb BRu+UBR")
    expect run_command(`home cube4 -g UFr+UFR -g Fur+FRu --after "U u"`)
      == printed("Shape: Luf+FLu ULf+UFL\n1 turn home: Uw'")
  })
}

test "home refuses a mistyped shape at once, though the atlas is vast" with scenarios {
  rest = "BI+BFI CK+CJK DE+DEG FH+FHI GH+GHL KL+JKL"
  with_puzzles(() => {
    expect run_command("home megaminx -g \"AB+ABC {rest}\" --shape \"AC+ABC {rest}\"")
      == printed("Shape: AC+ABC {rest}\n4 turns home: C' B C B")

    // No turn can take a bond from an edge and a corner to a center and an edge.
    expect run_command("home megaminx -g \"AB+ABC {rest}\" --shape \"A+AB {rest}\"")
      == refusal(1, "no turns lead home from A+AB {rest}")
  })
}

const light_megaminx = "megaminx -g 'A+AD B+BF C+CK GH+GHL IJ+IJL DE+DEG EF+EFH JK+JKL'"

test "with a limit, home finds an easy route in a vast atlas" with scenarios {
  home = "home {light_megaminx} --max-shapes 1000000"
  with_puzzles(() => {
    expect run_command("{home} --after A").stdout.ends_with("\n1 turn home: A'\n")
    expect run_command("{home} --after \"B2' I' E' G\"") == printed("""
      Shape: A+AD B+BJ C+CK AE+AEF BI+BIJ GH+GHL GL+GKL JK+JKL
      5 turns home: G' E I B2
      """)
  })
}

test "home refuses a mistyped shape at once, whatever the limit" with scenarios {
  shape = "A+AB B+BC D+AD DE+DEG EF+EFH GH+GHL IJ+IJL JK+JKL"
  with_puzzles(() => {
    for limit in [1, 1_000_000, 1_000_000_000] {
      expect run_command("home {light_megaminx} --shape '{shape}' --max-shapes {limit}")
        == refusal(1, "no turns lead home from {shape}")
    }
  })
}

test "home gives up on a long search, but not if the design is within the limit" with scenarios {
  shape = "U+UB B+DB R+UR L+FL DR+DFR"
  with_puzzles(() => {
    expect run_command("home sixty --shape p30+p31 --max-shapes 10")
      == refusal(1, "the design has more than 10 shapes")
    expect run_command(
      "home cube3 -g 'U+UB B+BR R+UR L+DL UL+UFL' --shape '{shape}' --max-shapes 62"
    ) == refusal(1, "no turns lead home from {shape}")
  })
}
