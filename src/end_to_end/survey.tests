// Tests `survey` as a user runs it.
import server/scenarios { run_command }
import ./machine { printed, refusal, with_puzzles }

test "survey ranks the gluings, and lists dead ones and those over the limit" with scenarios {
  with_puzzles(() => {
    expect run_command("survey squares --bonds 2 --top 2") == printed("""
      Surveyed 21 gluings: 17 alive, 4 dead

      Shapes  Farthest  Bottlenecks  Cut off  Alike  Glue
           9         6            3        4      2  a+b d+e
           9         5            3        4      2  a+d b+e

      Dead: 4 gluings
        a+b+c
        a+b e+f
      """)
    expect run_command("survey squares --bonds 1 -g a+b --top 1 --max-shapes 4") == printed("""
      Surveyed 6 gluings: 2 alive, 2 dead, 2 over the limit

      Shapes  Farthest  Bottlenecks  Cut off  Alike  Glue
           4         2            0        0      2  a+b+d

      Dead: 2 gluings
        a+b+c

      Over 4 shapes, so not ranked: 2 gluings
        a+b c+f
      """)
  })
}

test "a survey adds its bonds to the glue that it's given" with scenarios {
  with_puzzles(() => {
    expect run_command(
      `survey cube3 --glue "U+UF+UR+UFR D+DB+DL+DBL F+FL R+BR" --bonds 2 --rank shapes --top 3 --max-shapes 100`
    )
      == printed("""
        Surveyed 703 gluings: 427 alive, 64 dead, 212 over the limit

        Shapes  Farthest  Bottlenecks  Cut off  Alike  Glue
           100         9            0        0      4  U+UF+UR+UFR D+DB+DL+DBL F+DF+FL R+BR L+BL
            86         9            4        3      6  U+UF+UR+UFR D+DF D+DB D+DL DF+DFL DB+DBL DL+DBL F+FL R+BR
            86         8            4        3      6  U+UF U+UB U+UR UF+UFR UB+UBR UR+UFR D+DB+DL+DBL F+FL R+BR

        Dead: 64 gluings
          U+F+UF+UR+DF+FL+UFR D+DB+DL+DBL R+BR
          U+F+UF+UR+FL+UFR D+B+DB+DL+DBL R+BR
          U+F+UF+UR+FL+UFR D+DB+DL+DBL R+DR+BR

        Over 100 shapes, so not ranked: 212 gluings
          U+UF+UB+UR+UFR D+DB+DL+DBL F+FL B+BL R+BR
          U+UF+UB+UR+UFR D+DB+DL+DBL F+FL R+BR L+BL
          U+UF+UB+UR+UFR D+DB+DL+DBL F+FL R+BR UL+UFL
        """)
  })
}

test "with --distinct, each row of a survey is one puzzle" with scenarios {
  with_puzzles(() => {
    expect run_command(`survey squares --bonds 2 --distinct`) == printed("""
      Surveyed 21 gluings: 17 alive, 4 dead
      2 different puzzles

      Shapes  Farthest  Bottlenecks  Cut off  Alike  Glue
           3         2            1        1      9  a+b c+f d+e
           1         0            0        0      8  a+b+d+e c+f

      Dead: 4 gluings
        a+b+c
        a+b e+f
        b+c d+e
        d+e+f
      """)
    expect run_command(
      `survey cube3 --glue "UF+UFR+UFL DF+DFL DB+DBR BR+UBR" --bonds 2 --rank bottlenecks --top 4 --max-shapes 60 --distinct`
    )
      == printed("""
        Surveyed 903 gluings: 236 alive, 0 dead, 667 over the limit
        16 different puzzles

        Shapes  Farthest  Bottlenecks  Cut off  Alike  Glue
            27         7            9       13     25  U+F+R+L+UF+UR+UL+FR+FL+UFR+UFL DF+DFL DB+DBR BR+UBR
            32         5            8        4      1  F+DF+FL+DFL B+UB+BR+UBR UF+UFR+UFL DB+DBR+DBL FR+DFR BL+UBL
            44        12            4        6     22  U+UF+UR+UL+UFR+UFL B+UB DF+DFL DB+DBR+DBL BR+UBR
            44        11            4        6      4  D+DF+DL+DFL B+UB+DB+BR+UBR+DBR UF+UFR+UFL

        Over 60 shapes, so not ranked: 667 gluings
          U+UF U+UR UF+UFR UF+UFL DF+DFL DB+DBR BR+UBR
          U+UF U+UL UF+UFR UF+UFL DF+DFL DB+DBR BR+UBR
          U+UF+UFR+UFL D+DF+DFL DB+DBR BR+UBR
          U+UF+UFR+UFL D+DB+DBR DF+DFL BR+UBR
        """)
  })
}

test "--distinct counts one puzzle or none, and refuses too many symmetries" with scenarios {
  with_puzzles(() => {
    expect run_command("survey squares --bonds 1 --distinct").stdout.lines()[1]
      == "1 different puzzle"
    expect run_command("survey squares --bonds 7 --distinct") == printed("""
      Surveyed 1 gluing: 0 alive, 1 dead
      0 different puzzles

      Dead: 1 gluing
        a+b+c+d+e+f
      """)
    expect run_command("survey star --bonds 1 --distinct")
      == refusal(1, "the puzzle has more than 10,000 symmetries")
    expect run_command("survey star --bonds 1").exit_code == 0
    expect run_command("survey --help").stdout.contains("--distinct")
  })
}

test "a sample depends only on its seed, and a large one is the whole survey" with scenarios {
  with_puzzles(() => {
    sampled = run_command("survey squares --bonds 2 --sample 5 --seed 7")
    expect sampled.stdout.starts_with("Surveyed 5 gluings:")
    expect sampled == run_command("survey squares --bonds 2 --sample 5 --seed 7")
    expect sampled != run_command("survey squares --bonds 2 --sample 5 --seed 8")
    expect run_command("survey squares --bonds 2 --sample 9223372036854775807")
      == run_command("survey squares --bonds 2")
  })
}

test "a climb goes on from a sample" with scenarios {
  with_puzzles(() => {
    // The two bonds of the sample's gluing can each move to any of the five other seams.
    climbed = run_command("survey squares --bonds 2 --sample 1 --climb 1")
    expect climbed.stdout.starts_with("Surveyed 11 gluings:")
    expect run_command("survey squares --bonds 2 --climb 1").exit_code == 2
  })
}

test "a climb goes by the ranking" with scenarios {
  with_puzzles(() => {
    expect run_command(
      "survey cube3 --bonds 11 --sample 300 --seed 7 --climb 2 --rank cutoff --top 2"
    )
      == printed("""
        Surveyed 1,067 gluings: 803 alive, 264 dead

        Shapes  Farthest  Bottlenecks  Cut off  Alike  Glue
         1,130        58          263      545      1  U+UL D+DF+DB+DBL F+L+FL R+DR UF+UFL UB+UBL UR+UFR BR+UBR
         1,130        56          263      545      6  U+UL D+DF+DB+DBL F+L+FL R+DR UB+UBL UR+UFR FR+DFR BR+UBR

        Dead: 264 gluings
          U+UB U+UL F+UF F+FL UF+UFR UL+UFL FR+UFR FL+UFL B+BR DF+DFL BL+DBL
          D+DL B+DB B+BL L+BL DB+DBR DB+DBL BR+DBR R+UR+UFR UF+FL+UFL
        """)
  })
}

test "a survey of the 4x4x4 counts gluings that only turn wide as alive" with scenarios {
  with_puzzles(() => {
    surveyed = run_command("survey cube4 --bonds 12 --sample 2000 --max-shapes 1")
    expect surveyed.stdout.contains(" alive, 68 dead, ")
  })
}
