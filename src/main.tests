// These tests run the real main on a simulated machine.
import random
import shlex
import server/scenarios { CommandResult, run_command }
import ./program
import ./samples

fn with_puzzles(scene: fn()) {
  eleven = samples.glued_ring("a b c d e f g h i j k")  // It has room for long runs of one turn.
  files: List<(Text, Text)> = [
    ("squares", samples.squares),
    ("glued", samples.squares + "glue a+b\n"),
    ("cube3", samples.cube3()),
    ("cube4", samples.cube4()),
    ("megaminx", samples.megaminx()),
    ("pasted", samples.squares.replace("L (", "L\u{a0}(")),
    ("ring", samples.glued_ring("a b c d e") + "turn T2 (a b c)\n"),
    ("eleven", eleven),
    ("sixty", samples.glued_ring(samples.numbered(60))),
    ("clashing", eleven + "turn T2 (a)\n"),
    ("dashed", samples.dashed),
    ("hub", samples.chained_hub(7)),
    ("star", samples.star(8)),
    ("bad", "pieces a a"),
    ("twice", "# Two overlapping squares\n" + samples.squares.replace("f e)", "f) (e b)")),
  ]
  scenarios.run(main, autostart: false, files: files.map(x => (x.0, x.1.bytes)), scene)
}

fn refusal(exit_code: u8, message: Str) -> CommandResult {
  CommandResult { exit_code, stderr: "atlas: {message}\n" }
}

fn printed(lines: Str) -> CommandResult { CommandResult { stdout: "{lines}\n" } }

test "map reports on a design" with scenarios {
  with_puzzles(() => {
    expect run_command("map squares -g a+b --top 1") == printed("""
      Start: a+b
      1 bond on 7 seams, 7 shapes

      Turn  At the start  Possible in
      L     free             5 shapes
      R     jammed           5 shapes

      Effectively glued: nothing more

      Farthest: 1 shape, 3 turns from home
        c+f
          home by R2 L'

      Bottlenecks: 1 shape
        b+e
          cuts off 3 shapes; home by L'
      """)
  })
}

test "map reports turns that never come free, and the pieces that they leave together"
    with scenarios {
  with_puzzles(() => {
    expect run_command("map squares -g a+b+d+e") == printed("""
      Start: a+b+d+e
      4 bonds on 7 seams, 1 shape

      Turn  At the start  Possible in
      L     free              1 shape
      R     jammed           no shape

      Effectively glued: c+f

      Farthest: no turn changes the shape

      Bottlenecks: none
      """)
  })
}

test "map says so when home is a bottleneck" with scenarios {
  with_puzzles(() => {
    expect run_command("map squares --glue b+e") == printed("""
      Start: b+e
      1 bond on 7 seams, 7 shapes

      Turn  At the start  Possible in
      L     free             5 shapes
      R     free             5 shapes

      Effectively glued: nothing more

      Farthest: 2 shapes, 2 turns from home
        a+d
          home by L2
        c+f
          home by R2

      Bottlenecks: 1 shape
        b+e
          cuts off 3 shapes; it's home
      """)
  })
}

test "map finds the way around a hub whose spokes are joined in a chain" with scenarios {
  with_puzzles(() => {
    expect run_command("map hub --top 1") == printed("""
      Start: a0+b0
      1 bond on 8 seams, 8 shapes

      Turn  At the start  Possible in
      T0    free             8 shapes
      T1    free             8 shapes
      T2    free             8 shapes
      T3    free             8 shapes
      T4    free             8 shapes
      T5    free             8 shapes
      T6    free             8 shapes
      T7    free             8 shapes
      T8    free             8 shapes
      T9    free             8 shapes
      T10   free             8 shapes
      T11   free             8 shapes
      T12   free             8 shapes

      Effectively glued: a1+b1 a2+b2 a3+b3 a4+b4 a5+b5 a6+b6 a7+b7

      Farthest: 7 shapes, 1 turn from home
        a1+b1
          home by T0

      Bottlenecks: none
      """)
  })
}

test "map reports a dead design, and says why it can't map one" with scenarios {
  with_puzzles(() => {
    expect run_command("map squares -g b+a -g c+b") == printed("""
      Start: a+b+c
      2 bonds on 7 seams

      Dead design: no turn is possible.
      """)
    expect run_command("map squares -g a+b --max-shapes 6")
      == refusal(1, "the design has more than 6 shapes")
    expect run_command("map x") == refusal(2, "\"x\": no such file or folder")
    expect run_command("map bad") == refusal(2, "line 1: there are two pieces named a")
    expect run_command("map twice") == refusal(2, "line 4: turn R moves b twice")
  })
}

test "home finds a shortest route from a scramble or a shape" with scenarios {
  with_puzzles(() => {
    expect run_command(`home squares -g a+b --after "L L L"`)
      == printed("Shape: a+d\n1 turn home: L")
    expect run_command("home squares -g a+b --shape f+c")
      == printed("Shape: c+f\n3 turns home: R2 L'")
    expect run_command(`home squares -g a+b --after "L2 L2"`) == printed("Shape: a+b\nAlready home")
  })
}

test "home refuses a jammed turn, and a shape that can't be reached" with scenarios {
  with_puzzles(() => {
    expect run_command(`home squares -g a+b --after "L R L"`)
      == refusal(1, "turn 3, L, is jammed by the glue at b+c")
    expect run_command("home squares -g a+b --shape a+b+c")
      == refusal(1, "no turns lead home from a+b+c: it has 2 bonds, and the design has 1")
    expect run_command("home squares -g a+b --shape c+f --max-shapes 3")
      == refusal(1, "the design has more than 3 shapes")
    expect run_command("home squares -g a+b --after L --max-shapes 6").exit_code == 0
    expect run_command("home squares -g a+b --shape c+f --max-shapes 7").exit_code == 0
    expect run_command("home squares --after X") == refusal(2, "there's no turn named \"X\"")
    expect run_command("home squares").exit_code == 2
    expect run_command("home squares --after L --shape a+b").exit_code == 2
  })
}

test "home gives the numbers of bonds, where they differ" with scenarios {
  with_puzzles(() => {
    expect run_command("home cube3 --glue 'U+UF U+UR UF+UFR' --shape U+UF+UR+UFR")
      == refusal(1, "no turns lead home from U+UF+UR+UFR: it has 4 bonds, and the design has 3")
    expect run_command("home cube3 --glue U+UF+UR --shape U+UF --max-shapes 1")
      == refusal(1, "no turns lead home from U+UF: it has 1 bond, and the design has 2")
  })
}

test "--glue adds to the file's glue, and --shape doesn't" with scenarios {
  with_puzzles(() => {
    expect run_command("home glued --glue d+e --shape d+e")
      == refusal(1, "no turns lead home from d+e: it has 1 bond, and the design has 2")
  })
}

test "several --after are one scramble, and several --shape are one shape" with scenarios {
  home = `home cube3 --glue "UF+UFR D+DB"`
  with_puzzles(() => {
    expect run_command("{home} --after U --after L")
      == printed("Shape: D+DB FL+DFL\n2 turns home: L' U'")
    expect run_command("{home} --after U2 --after B")
      == refusal(1, "turn 3, B, is jammed by the glue at D+DB")
    expect run_command("{home} --shape D+DF --shape FL+DFL --shape DF+D")
      == printed("Shape: D+DF FL+DFL\n4 turns home: L' U' D2")

    // An option with an empty value has still been given.
    expect run_command("{home} --after ''") == printed("Shape: D+DB UF+UFR\nAlready home")
    expect run_command("{home} --after '' --shape D+DF --shape FL+DFL").exit_code == 2
    expect run_command("{home} --after U --after L --shape ''").exit_code == 2
  })
}

// Deals the words out, in order, among any number of uses of an option. Some may get none.
fn split_over(option: Str, words: [Text], edit rng: random.Rng) -> Text {
  var values: List<Text> = [""]
  for word in words {
    while rng.chance(0.4) { values.push("") }
    edit value = values[values.size - 1]
    value.add(if value.is_empty() { word } else { " {word}" })
  }

  if rng.chance(0.2) { values.push("") }
  values.map(value => "{option} {shlex.quote(value)}").join(" ")
}

// Some of these scrambles jam, and some have an unknown turn, before or after the jam.
test "splitting a scramble never changes the answer" (seed: u32) with scenarios {
  var rng = random.new(seed)
  turns = description.parse(samples.cube3()).puzzle.turns
  words = List.filled_by(rng.below(8), _ => {
    name = if rng.chance(0.05) { "X" } else { turns[rng.below(turns.size)].name }
    if rng.chance(0.7) { return "{name}" }
    if rng.chance(0.5) { "{name}2" } else { name.replace("'", "2'") }
  })

  home = "home cube3 -g 'UF+UFR DB+DBL'"
  with_puzzles(() => {
    whole = run_command("{home} --after \"{words.join(" ")}\"")
    expect run_command("{home} {split_over("--after", words, edit rng)}") == whole
  })
}

// Some of these shapes have a bond too many, or a block that's a mistake.
test "splitting a shape never changes the answer, and a bond counts once" (seed: u32)
    with scenarios {
  var rng = random.new(seed)
  design = description.parse(samples.winding_cube())
  (puzzle, shapes) = (design.puzzle, program.atlas_of(design).shapes)
  shape = notation.glue_text(puzzle, shapes.mask(rng.below(shapes.size)))
  var words = shape.words().map(word => "{word}")
  if rng.chance(0.3) {
    words.push(if rng.chance(0.5) { "B+DB" } else { "U+D" })
  }

  home = "home cube3 -g '{notation.glue_text(puzzle, design.bonds)}'"
  with_puzzles(() => {
    once = run_command("{home} --shape '{words.join(" ")}'")
    words.append(rng.sample(words, rng.below(4)))
    rng.shuffle(edit words)
    expect run_command("{home} {split_over("--shape", words, edit rng)}") == once
  })
}

test "T2' is the reverse of T made twice, unless there's a turn named T2" with scenarios {
  with_puzzles(() => {
    expect run_command(`home megaminx --glue "AB+ABC L+KL" --after "A2' L2"`)
      == printed("Shape: L+HL AD+ADE\n4 turns home: A2 L2'")
    expect run_command(`home cube3 --glue "UF+UFR D+DB" --after "U2'" --after B`)
      == refusal(1, "turn 3, B, is jammed by the glue at D+DB")
    expect run_command(`home ring --after "T2'"`) == printed("Shape: a+c\n1 turn home: T2")
  })
}

test "home writes a pair as one word, and counts it as two turns" with scenarios {
  with_puzzles(() => {
    expect run_command(`home cube3 --glue "UF+UFR D+DB" --after "U U"`)
      == printed("Shape: D+DB UB+UBL\n2 turns home: U2")
    expect run_command("home eleven --shape f+g") == printed("Shape: f+g\n5 turns home: T2' T2' T'")
    expect run_command(`home eleven --after "T2' T2'"`)
      == printed("Shape: h+i\n4 turns home: T2 T2")
    expect run_command(`home cube4 --glue "UFr+UFR Fur+FRu" --shape "Bur+UBr FRd+DFR"`)
      == printed("Shape: Bur+UBr FRd+DFR\n3 turns home: r2 F'")
  })
}

test "map writes pairs in the routes from the farthest shapes and the bottlenecks" with scenarios {
  with_puzzles(() => {
    expect run_command(`map cube3 --top 1 --glue "U+UF+UR D+DB F+FL DF+DFR BR+DBR"`) == printed("""
      Start: U+UF+UR D+DB F+FL DF+DFR BR+DBR
      6 bonds on 48 seams, 4,480 shapes

      Turn  At the start   Possible in
      U     free          2,756 shapes
      R     jammed          887 shapes
      F     jammed        1,504 shapes
      D     jammed        2,208 shapes
      L     jammed          887 shapes
      B     jammed        1,068 shapes

      Effectively glued: U+UF+UR+UFR

      Farthest: 3 shapes, 17 turns from home
        U+UF+UL D+DR F+FR BR+DBR BL+UBL
          home by B U' D' L D B L B U2 D F' R2 F' U2

      Bottlenecks: 42 shapes
        U+UB+UR D+DB F+DF UL+UFL DR+DFR
          cuts off 4 shapes; home by L U L' U2 R F U2
      """)
  })
}

test "same writes a pair as one word, and counts it as two turns" with scenarios {
  with_puzzles(() => {
    expect run_command(`same cube3 --glue "U+UF U+UR FR+DFR" --other "U+UF+UL DB+DBL"`)
      == printed("""
        Design: U+UF+UR+UFR FR+DFR
        Other: U+UF+UL+UFL DB+DBL
        Same puzzle, after 3 turns: U2 R'
        """)
    expect run_command(
      `same megaminx --glue "A+AB+AD B+BF C+CK D+DK+CDK E+DE F+AF+AEF G+EG+GK+DGK I+BI+FI+FHI J+JK AC+ABC BC+CJ+BCJ EF+EFH GL+GKL IL+HIL" --other "A+AB B+BC+BCJ C+AC+CK D+DG E+EG F+BF+FI+FHI J+JK K+GK+DGK L+HL+JL+IJL AD+DE+ADE AF+AEF BJ+BIJ CD+ACD GH+EGH"`
    )
      == printed("""
        Design: A+B+C+D+E+F+H+J+K+AB+AC+AD+AE+AF+BC+BF+BJ+CD+CJ+CK+DE+DK+EF+EH+FH+JK+ABC+ABF+ACD+ADE+AEF+BCJ+CDK+CJK+EFH G+DG+EG+GK+DEG+DGK I+BI+FI+HI+BFI+FHI GL+GKL IL+HIL
        Other: A+B+C+D+E+G+I+J+K+AB+AC+AD+AE+BC+BI+BJ+CD+CJ+CK+DE+DG+DK+EG+GK+IJ+JK+ABC+ACD+ADE+BCJ+BIJ+CDK+CJK+DEG+DGK F+BF+FH+FI+BFI+FHI L+HL+IL+JL+HIL+IJL AF+AEF GH+EGH
        Same puzzle, after 8 turns: L' I L2' G2 I2'
        """)
  })
}

test "no command writes a pair as the name of another turn" with scenarios {
  with_puzzles(() => {
    expect run_command("home clashing --shape h+i") == printed("Shape: h+i\n4 turns home: T T T T")
    expect run_command("home clashing --shape d+e") == printed("Shape: d+e\n3 turns home: T' T' T'")
    expect run_command("home clashing --shape c+d") == printed("Shape: c+d\n2 turns home: T' T'")
    expect run_command("map clashing").stdout.contains("  f+g\n    home by T' T' T' T' T'\n")
    expect run_command("same clashing --other c+d")
      == printed("Design: a+b\nOther: c+d\nSame puzzle, after 2 turns: T T")
  })
}

test "the help says which options can be repeated" with scenarios {
  with_puzzles(() => {
    help = run_command("home --help").stdout
    for option in ["--after", "--shape", "--glue"] {
      expect help.lines().any(line => line.contains(option) and line.contains("can be repeated"))
    }
  })
}

test "each command's help gives the default limit" with scenarios {
  with_puzzles(() => {
    for command in ["", "map", "list", "same", "survey", "home"] {
      expect run_command("{command} --help").stdout
        .contains("{ShapeLimit.by_default.shapes()} by default")
    }
  })
}

test "home refuses a mistyped shape at once, though the atlas is vast" with scenarios {
  rest = "BI+BFI CK+CJK DE+DEG FH+FHI GH+GHL KL+JKL"
  with_puzzles(() => {
    expect run_command("home megaminx -g \"AB+ABC {rest}\" --shape \"AC+ABC {rest}\"")
      == printed("Shape: AC+ABC {rest}\n4 turns home: C' B C B")

    // No turn can take a bond from an edge and a corner to a center and an edge.
    expect run_command("home megaminx -g \"AB+ABC {rest}\" --shape \"A+AB {rest}\"")
      == refusal(1, "no turns lead home from A+AB {rest}")
  })
}

const light_megaminx = "megaminx -g 'A+AD B+BF C+CK GH+GHL IJ+IJL DE+DEG EF+EFH JK+JKL'"

test "with a limit, home finds an easy route in a vast atlas" with scenarios {
  home = "home {light_megaminx} --max-shapes 1000000"
  with_puzzles(() => {
    expect run_command("{home} --after A").stdout.ends_with("\n1 turn home: A'\n")
    expect run_command("{home} --after \"B2' I' E' G\"") == printed("""
      Shape: A+AD B+BJ C+CK AE+AEF BI+BIJ GH+GHL GL+GKL JK+JKL
      5 turns home: G' E I B2
      """)
  })
}

test "home refuses a mistyped shape at once, whatever the limit" with scenarios {
  shape = "A+AB B+BC D+AD DE+DEG EF+EFH GH+GHL IJ+IJL JK+JKL"
  with_puzzles(() => {
    for limit in [1, 1_000_000, 1_000_000_000] {
      expect run_command("home {light_megaminx} --shape '{shape}' --max-shapes {limit}")
        == refusal(1, "no turns lead home from {shape}")
    }
  })
}

test "home gives up on a long search, but not if the design is within the limit" with scenarios {
  shape = "U+UB B+DB R+UR L+FL DR+DFR"
  with_puzzles(() => {
    expect run_command("home sixty --shape p30+p31 --max-shapes 10")
      == refusal(1, "the design has more than 10 shapes")
    expect run_command(
      "home cube3 -g 'U+UB B+BR R+UR L+DL UL+UFL' --shape '{shape}' --max-shapes 62"
    ) == refusal(1, "no turns lead home from {shape}")
  })
}

test "a no-break space is a space, and no part of a name" with scenarios {
  with_puzzles(() => {
    expect run_command("home pasted -g a+b --shape b+e") == printed("Shape: b+e\n1 turn home: L'")
    expect run_command("home pasted -g \"a+b\u{a0}d+e\" --after \"L\u{a0}L\u{a0}L\"")
      == printed("Shape: a+d b+e\n1 turn home: L")
  })
}

test "(no glue) is no bonds, but only as an option's whole value" with scenarios {
  no_such_piece = refusal(2, "there's no piece named \"(no\"")
  with_puzzles(() => {
    expect run_command(`home cube3 --glue "(no glue)" --shape "(no glue)"`)
      == printed("Shape: (no glue)\nAlready home")
    expect run_command("home ring -g ' (no glue)\u{a0}' --shape '\t(no glue) ' --shape b+a")
      == printed("Shape: a+b\nAlready home")
    expect run_command("home ring --shape '(no glue)'")
      == refusal(1, "no turns lead home from (no glue): it has 0 bonds, and the design has 1")

    expect run_command(`home cube3 --glue "(no glue) D+DB" --after U`) == no_such_piece
    expect run_command("home cube3 --shape 'D+DB (no glue)'") == no_such_piece
    expect run_command("home cube3 --shape '(no glue) (no glue)'") == no_such_piece
    expect run_command("home cube3 --shape '(no' --shape 'glue)'") == no_such_piece
  })
}

// Returns the glue that each command prints for a design with these bonds.
fn glue_printed_for(file: Str, bonds: [Text]) -> List<Text> {
  design = "{file} --glue={shlex.quote(bonds.join(" "))}"
  (map, list) = (run_command("map {design}").stdout, run_command("list {design}").stdout)
  home = run_command("home {design} --after ''").stdout
  surveyed = run_command("survey {design} --bonds 0").stdout
  [
    map.lines()[0].trim_prefix("Start: "),
    list.lines()[1].split('\t').list()[2],
    home.lines()[0].trim_prefix("Shape: "),
    surveyed.lines()[3].split_text("  ").list().last() else panic("a row ends with its glue"),
  ]
}

test "the glue that any command prints can be given back, and means the same bonds" (seed: u32)
    with scenarios {
  var rng = random.new(seed)
  (file, text) = each(("squares", samples.squares), ("dashed", samples.dashed))
  puzzle = description.parse(text).puzzle
  seams = List.filled_by(puzzle.seams.size, seam => notation.seam_text(puzzle, seam))
  with_puzzles(() => {
    for count in 0..=seams.size {
      bonds = rng.sample(seams, count)
      given = shlex.quote(bonds.join(" "))
      for glue in glue_printed_for(file, bonds) {
        at_home = printed("Shape: {glue}\nAlready home")
        expect run_command("home {file} --glue {shlex.quote(glue)} --shape={given}") == at_home
        expect run_command("home {file} --glue={given} --shape {shlex.quote(glue)}") == at_home
      }
    }
  })
}

test "a name that starts with a dash can start an option's value" with scenarios {
  with_puzzles(() => {
    expect run_command("home dashed -g d+e --after -L") == printed("Shape: -a+d\n1 turn home: -L'")
    expect run_command("home dashed -g d+e --shape -a+d")
      == printed("Shape: -a+d\n1 turn home: -L'")
    expect run_command("home dashed -g -a+d --shape d+e") == printed("Shape: d+e\n1 turn home: -L")

    // A value that was forgotten is still a mistake.
    for options in ["--after", "--after --shape", "--shape --after -L", "-g --after -L"] {
      expect run_command("home dashed {options}").exit_code == 2
    }
  })
}

test "same tells whether two designs are one puzzle, scrambled, rotated or mirrored"
    with scenarios {
  with_puzzles(() => {
    expect run_command(
      `same cube3 --glue "U+UL D+DL+DFL B+UB+BL UR+UBR DF+DR+DFR FR+UFR FL+UFL" --other "U+UL D+DL+DFL B+UB+BL DF+DR+DFR DB+DBR FR+UFR FL+UFL"`
    )
      == printed("""
        Design: U+UL D+DF+DR+DL+DFR+DFL B+UB+BL+UBL UR+UBR FR+UFR FL+UFL
        Other: U+UL D+DF+DR+DL+DFR+DFL B+UB+BL+UBL DB+DBR FR+UFR FL+UFL
        Same puzzle, after 3 turns: D' R' D
        """)
    expect run_command(
      `same cube3 --glue "U+UF U+UR FR+DFR" --other "U+UF UF+UFL UL+UFL" --other FL+DFL`
    )
      == printed("""
        Design: U+UF+UR+UFR FR+DFR
        Other: U+UF+UL+UFL FL+DFL
        Same puzzle, with no turns
        """)
    expect run_command(`same cube3 --glue "U+UR D+DB+DL UB+UBR" --other "U+B+UB R+UR L+FL DR+DBR"`)
      == printed("""
        Design: U+UR D+DB+DL+DBL UB+UBR
        Other: U+B+UB R+UR L+FL DR+DBR
        Different puzzles
        """)
    expect run_command(
      `same megaminx --glue "B+AB B+BC AB+ABC C+CK+JK+CJK D+E+AE+DE+EG F+AF+FH+FHI I+BI+BIJ L+HL CD+CDK CJ+BCJ DG+DGK EF+EFH" --other "B+BJ+BCJ C+AC E+G+DE+EG+EH F+BF+FH+EFH I+HI I+IL HI+HIL L+JK+KL+JKL AF+ABF DG+DGK GL+GKL JL+IJL"`
    )
      == printed("""
        Design: A+B+C+D+E+G+J+K+AB+AC+AD+AE+BC+BJ+CD+CJ+CK+DE+DG+DK+EG+GK+JK+ABC+ACD+ADE+BCJ+CDK+CJK+DEG+DGK F+AF+FH+FI+FHI I+BI+IJ+BIJ L+HL EF+EFH
        Other: B+BC+BJ+BCJ C+AC D+E+G+H+I+J+K+L+DE+DG+DK+EG+EH+GH+GK+GL+HI+HL+IJ+IL+JK+JL+KL+DEG+DGK+EGH+GHL+GKL+HIL+IJL+JKL F+BF+EF+FH+EFH AF+ABF
        Same puzzle, after 9 turns: F I F2 I F2' I' F
        """)
  })
}

test "same counts one turn, and takes all dead designs for one puzzle" with scenarios {
  with_puzzles(() => {
    expect run_command("same squares -g a+d --other a+b")
      == printed("Design: a+d\nOther: a+b\nSame puzzle, after 1 turn: L")
    expect run_command("same squares -g a+b+c --other 'b+c d+e'")
      == printed("Design: a+b+c+d+e+f\nOther: a+b+c+d+e+f\nSame puzzle, with no turns")
  })
}

test "--other is required, is read as --shape is, and leaves out the file's glue" with scenarios {
  with_puzzles(() => {
    expect run_command("same ring --other '(no glue)' --other ''")
      == printed("Design: a+b\nOther: (no glue)\nDifferent puzzles")
    expect run_command("same dashed -g -a+d --other -a+d --other d+-a")
      == printed("Design: -a+d\nOther: -a+d\nSame puzzle, with no turns")
    expect run_command("same squares --other a+x") == refusal(2, "there's no piece named \"x\"")
    missing = run_command("same squares -g a+b")
    expect missing.exit_code == 2 and missing.stderr.contains("--other is required")
    help = run_command("same --help").stdout
    expect help.lines().any(line => line.contains("--other") and line.contains("can be repeated"))
  })
}

test "same applies the limit to each design as it's given" with scenarios {
  with_puzzles(() => {
    expect run_command("same cube3 --glue U+UF --other UF+UFR --max-shapes 23")
      == refusal(1, "the design has more than 23 shapes")
    expect run_command("same cube3 --glue U+UF --other UF+UFR --max-shapes 24").exit_code == 0

    // This block lacks a bond, which gives it four shapes, though its full glue has one.
    for designs in ["-g 'a+b b+e d+e' --other a+b+d+e", "-g a+b+d+e --other 'a+b b+e d+e'"] {
      expect run_command("same squares {designs} --max-shapes 3")
        == refusal(1, "the design has more than 3 shapes")
      expect run_command("same squares {designs} --max-shapes 4").exit_code == 0
    }
  })
}

test "same refuses a puzzle with too many symmetries, after any mistake" with scenarios {
  with_puzzles(() => {
    expect run_command("same star -g hub+p0 --other hub+p0")
      == refusal(1, "the puzzle has more than 10,000 symmetries")
    expect run_command("same star --glue hub+p0 --other hub+p1")
      == refusal(1, "the puzzle has more than 10,000 symmetries")
    expect run_command("same star --other p0+p1").exit_code == 2
  })
}

test "list prints every shape and its turns" with scenarios {
  with_puzzles(() => {
    expect run_command("list squares -g a+b+d") == printed("""
      shape\tdistance\tglue\tturns
      0\t0\ta+b+d\tL:1 L':3
      1\t1\ta+b+e\tL:2 L':0
      2\t2\tb+d+e\tL:3 L':1
      3\t1\ta+d+e\tL:0 L':2
      """)
  })
}

test "list numbers the shapes as it finds them, and not by their distance" with scenarios {
  with_puzzles(() => {
    expect run_command(`list squares --glue "a+b d+e"`) == printed("""
      shape\tdistance\tglue\tturns
      0\t0\ta+b d+e\tL:1 L':1
      1\t1\ta+d b+e\tL:0 L':0 R:2 R':5
      2\t2\ta+d b+c\tR:3 R':1
      3\t3\ta+d c+f\tL:4 L':7 R:5 R':2
      4\t4\ta+b c+f\tL:6 L':3
      5\t2\ta+d e+f\tR:1 R':3
      6\t5\tb+e c+f\tL:7 L':4 R:8 R':8
      7\t4\tc+f d+e\tL:3 L':6
      8\t6\tb+c e+f\tR:6 R':6
      """)
  })
}

test "survey ranks the gluings, and lists dead ones and those over the limit" with scenarios {
  with_puzzles(() => {
    expect run_command("survey squares --bonds 2 --top 2") == printed("""
      Surveyed 21 gluings: 17 alive, 4 dead

      Shapes  Farthest  Bottlenecks  Cut off  Alike  Glue
           9         6            3        4      2  a+b d+e
           9         5            3        4      2  a+d b+e

      Dead: 4 gluings
        a+b+c
        a+b e+f
      """)
    expect run_command("survey squares --bonds 1 -g a+b --top 1 --max-shapes 4") == printed("""
      Surveyed 6 gluings: 2 alive, 2 dead, 2 over the limit

      Shapes  Farthest  Bottlenecks  Cut off  Alike  Glue
           4         2            0        0      2  a+b+d

      Dead: 2 gluings
        a+b+c

      Over 4 shapes, so not ranked: 2 gluings
        a+b c+f
      """)
  })
}

test "a survey adds its bonds to the glue that it's given" with scenarios {
  with_puzzles(() => {
    expect run_command(
      `survey cube3 --glue "U+UF+UR+UFR D+DB+DL+DBL F+FL R+BR" --bonds 2 --rank shapes --top 3 --max-shapes 100`
    )
      == printed("""
        Surveyed 703 gluings: 427 alive, 64 dead, 212 over the limit

        Shapes  Farthest  Bottlenecks  Cut off  Alike  Glue
           100         9            0        0      4  U+UF+UR+UFR D+DB+DL+DBL F+DF+FL R+BR L+BL
            86         9            4        3      6  U+UF+UR+UFR D+DF D+DB D+DL DF+DFL DB+DBL DL+DBL F+FL R+BR
            86         8            4        3      6  U+UF U+UB U+UR UF+UFR UB+UBR UR+UFR D+DB+DL+DBL F+FL R+BR

        Dead: 64 gluings
          U+F+UF+UR+DF+FL+UFR D+DB+DL+DBL R+BR
          U+F+UF+UR+FL+UFR D+B+DB+DL+DBL R+BR
          U+F+UF+UR+FL+UFR D+DB+DL+DBL R+DR+BR

        Over 100 shapes, so not ranked: 212 gluings
          U+UF+UB+UR+UFR D+DB+DL+DBL F+FL B+BL R+BR
          U+UF+UB+UR+UFR D+DB+DL+DBL F+FL R+BR L+BL
          U+UF+UB+UR+UFR D+DB+DL+DBL F+FL R+BR UL+UFL
        """)
  })
}

test "with --distinct, each row of a survey is one puzzle" with scenarios {
  with_puzzles(() => {
    expect run_command(`survey squares --bonds 2 --distinct`) == printed("""
      Surveyed 21 gluings: 17 alive, 4 dead
      2 different puzzles

      Shapes  Farthest  Bottlenecks  Cut off  Alike  Glue
           3         2            1        1      9  a+b c+f d+e
           1         0            0        0      8  a+b+d+e c+f

      Dead: 4 gluings
        a+b+c
        a+b e+f
        b+c d+e
        d+e+f
      """)
    expect run_command(
      `survey cube3 --glue "UF+UFR+UFL DF+DFL DB+DBR BR+UBR" --bonds 2 --rank bottlenecks --top 4 --max-shapes 60 --distinct`
    )
      == printed("""
        Surveyed 903 gluings: 236 alive, 0 dead, 667 over the limit
        16 different puzzles

        Shapes  Farthest  Bottlenecks  Cut off  Alike  Glue
            27         7            9       13     25  U+F+R+L+UF+UR+UL+FR+FL+UFR+UFL DF+DFL DB+DBR BR+UBR
            32         5            8        4      1  F+DF+FL+DFL B+UB+BR+UBR UF+UFR+UFL DB+DBR+DBL FR+DFR BL+UBL
            44        12            4        6     22  U+UF+UR+UL+UFR+UFL B+UB DF+DFL DB+DBR+DBL BR+UBR
            44        11            4        6      4  D+DF+DL+DFL B+UB+DB+BR+UBR+DBR UF+UFR+UFL

        Over 60 shapes, so not ranked: 667 gluings
          U+UF U+UR UF+UFR UF+UFL DF+DFL DB+DBR BR+UBR
          U+UF U+UL UF+UFR UF+UFL DF+DFL DB+DBR BR+UBR
          U+UF+UFR+UFL D+DF+DFL DB+DBR BR+UBR
          U+UF+UFR+UFL D+DB+DBR DF+DFL BR+UBR
        """)
  })
}

test "--distinct counts one puzzle or none, and refuses too many symmetries" with scenarios {
  with_puzzles(() => {
    expect run_command("survey squares --bonds 1 --distinct").stdout.lines()[1]
      == "1 different puzzle"
    expect run_command("survey squares --bonds 7 --distinct") == printed("""
      Surveyed 1 gluing: 0 alive, 1 dead
      0 different puzzles

      Dead: 1 gluing
        a+b+c+d+e+f
      """)
    expect run_command("survey star --bonds 1 --distinct")
      == refusal(1, "the puzzle has more than 10,000 symmetries")
    expect run_command("survey star --bonds 1").exit_code == 0
    expect run_command("survey --help").stdout.contains("--distinct")
  })
}

test "a sample depends only on its seed, and a large one is the whole survey" with scenarios {
  with_puzzles(() => {
    sampled = run_command("survey squares --bonds 2 --sample 5 --seed 7")
    expect sampled.stdout.starts_with("Surveyed 5 gluings:")
    expect sampled == run_command("survey squares --bonds 2 --sample 5 --seed 7")
    expect sampled != run_command("survey squares --bonds 2 --sample 5 --seed 8")
    expect run_command("survey squares --bonds 2 --sample 9223372036854775807")
      == run_command("survey squares --bonds 2")
  })
}

test "a climb goes on from a sample" with scenarios {
  with_puzzles(() => {
    // The two bonds of the sample's gluing can each move to any of the five other seams.
    climbed = run_command("survey squares --bonds 2 --sample 1 --climb 1")
    expect climbed.stdout.starts_with("Surveyed 11 gluings:")
    expect run_command("survey squares --bonds 2 --climb 1").exit_code == 2
  })
}

test "a climb goes by the ranking" with scenarios {
  with_puzzles(() => {
    expect run_command(
      "survey cube3 --bonds 11 --sample 300 --seed 7 --climb 2 --rank cutoff --top 2"
    )
      == printed("""
        Surveyed 1,067 gluings: 803 alive, 264 dead

        Shapes  Farthest  Bottlenecks  Cut off  Alike  Glue
         1,130        58          263      545      1  U+UL D+DF+DB+DBL F+L+FL R+DR UF+UFL UB+UBL UR+UFR BR+UBR
         1,130        56          263      545      6  U+UL D+DF+DB+DBL F+L+FL R+DR UB+UBL UR+UFR FR+DFR BR+UBR

        Dead: 264 gluings
          U+UB U+UL F+UF F+FL UF+UFR UL+UFL FR+UFR FL+UFL B+BR DF+DFL BL+DBL
          D+DL B+DB B+BL L+BL DB+DBR DB+DBL BR+DBR R+UR+UFR UF+FL+UFL
        """)
  })
}

test "a 4x4x4 that's glued into eight corner blocks turns through its middle" with scenarios {
  glue = [
    "Ufr+Fur+Ruf+UFr+URf+FRu+UFR Ufl+Ful+Luf+UFl+ULf+FLu+UFL",
    "Ubr+Bur+Rub+UBr+URb+BRu+UBR Ubl+Bul+Lub+UBl+ULb+BLu+UBL",
    "Dfr+Fdr+Rdf+DFr+DRf+FRd+DFR Dfl+Fdl+Ldf+DFl+DLf+FLd+DFL",
    "Dbr+Bdr+Rdb+DBr+DRb+BRd+DBR Dbl+Bdl+Ldb+DBl+DLb+BLd+DBL",
  ].join(" ")

  with_puzzles(() => {
    expect run_command("map cube4 -g \"{glue}\"") == printed("""
      Start: {glue}
      72 bonds on 108 seams, 1 shape

      Turn  At the start  Possible in
      U     jammed           no shape
      R     jammed           no shape
      F     jammed           no shape
      D     jammed           no shape
      L     jammed           no shape
      B     jammed           no shape
      u     jammed           no shape
      r     jammed           no shape
      f     jammed           no shape
      d     jammed           no shape
      l     jammed           no shape
      b     jammed           no shape
      Uw    free              1 shape
      Rw    free              1 shape
      Fw    free              1 shape
      Dw    free              1 shape
      Lw    free              1 shape
      Bw    free              1 shape

      Effectively glued: nothing more

      Farthest: no turn changes the shape

      Bottlenecks: none
      """)
  })
}

test "pieces of a 4x4x4 that wide turns can part aren't effectively glued" with scenarios {
  glue = "Dbr+Dbl+Rdb+DRb Ful+Luf+FLu Lub+ULb Ldf+Ldb UFr+UFR UBr+UBl DFl+DFL DRf+DFR"
  with_puzzles(() => {
    expect run_command("map cube4 -g \"{glue}\"") == printed("""
      Start: {glue}
      11 bonds on 108 seams, 40 shapes

      Turn  At the start  Possible in
      U     jammed           no shape
      R     jammed           4 shapes
      F     jammed           4 shapes
      D     jammed           no shape
      L     jammed           4 shapes
      B     free             4 shapes
      u     jammed           no shape
      r     jammed           no shape
      f     jammed           no shape
      d     jammed           no shape
      l     jammed           no shape
      b     jammed           no shape
      Uw    free            32 shapes
      Rw    jammed           no shape
      Fw    jammed           no shape
      Dw    free            32 shapes
      Lw    jammed           no shape
      Bw    jammed           no shape

      Effectively glued: Ufr+Ufl+Ubr+Ubl+Fur+Ful+Ruf+Rub+Luf+Lub+UFr+UFl+URf+URb+ULf+ULb+FRu+FLu+UFR+UFL Dfr+Dfl+Dbr+Dbl+Fdr+Fdl+Rdf+Rdb+Ldf+Ldb+DFr+DFl+DRf+DRb+DLf+DLb+FRd+FLd+DFR+DFL Bur+Bul+UBr+UBl+BRu+BLu+UBR+UBL Bdr+Bdl+DBr+DBl+BRd+BLd+DBR+DBL

      Farthest: 1 shape, 6 turns from home
        Dfr+Dfl+Ldf+DLf Bur+Rub+BRu Ruf+URf Rdf+Rdb UBl+UBL DFr+DFl DBr+DBR DLb+DBL
          home by F2 Uw2 Dw2

      Bottlenecks: none
      """)
  })
}

test "a 4x4x4 is dead when there's glue between every two layers" with scenarios {
  with_puzzles(() => {
    expect run_command("map cube4 -g UFL+UFl+UFr+UFR+URf+URb+UBR -g UFR+FRu+FRd+DFR") == printed("""
      Start: UFr+UFl+URf+URb+FRu+FRd+UFR+UFL+UBR+DFR
      9 bonds on 108 seams

      Dead design: no turn is possible.
      """)
  })
}

test "home takes wide turns, and counts each as one" with scenarios {
  corners = "-g Ufr+Fur+Ruf+UFr+URf+FRu+UFR -g Dbl+Bdl+Ldb+DBl+DLb+BLd+DBL"
  with_puzzles(() => {
    expect run_command("home cube4 {corners} --after \"Rw Uw2 Fw'\"") == printed("""
      Shape: Dfl+Fdl+Ldf+DFl+DLf+FLd+DFL Dbl+Bdl+Ldb+DBl+DLb+BLd+DBL
      2 turns home: Fw Uw'
      """)
    expect run_command("home cube4 {corners} --after \"Rw u\"")
      == refusal(1, "turn 2, u, is jammed by the glue at Bur+UBr Rub+URb BRu+UBR")
    expect run_command(`home cube4 -g UFr+UFR -g Fur+FRu --after "U u"`)
      == printed("Shape: Luf+FLu ULf+UFL\n1 turn home: Uw'")
  })
}

test "a survey of the 4x4x4 counts gluings that only turn wide as alive" with scenarios {
  with_puzzles(() => {
    surveyed = run_command("survey cube4 --bonds 12 --sample 2000 --max-shapes 1")
    expect surveyed.stdout.contains(" alive, 68 dead, ")
  })
}
