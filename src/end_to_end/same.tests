// Tests `same` as a user runs it.
import server/scenarios { run_command }
import ./machine { printed, refusal, with_puzzles }

test "same tells whether two designs are one puzzle, scrambled, rotated or mirrored"
    with scenarios {
  with_puzzles(() => {
    expect run_command(
      `same cube3 --glue "U+UL D+DL+DFL B+UB+BL UR+UBR DF+DR+DFR FR+UFR FL+UFL" --other "U+UL D+DL+DFL B+UB+BL DF+DR+DFR DB+DBR FR+UFR FL+UFL"`
    )
      == printed("""
        Design: U+UL D+DF+DR+DL+DFR+DFL B+UB+BL+UBL UR+UBR FR+UFR FL+UFL
        Other: U+UL D+DF+DR+DL+DFR+DFL B+UB+BL+UBL DB+DBR FR+UFR FL+UFL
        Same puzzle, after 3 turns: D' R' D
        """)
    expect run_command(
      `same cube3 --glue "U+UF U+UR FR+DFR" --other "U+UF UF+UFL UL+UFL" --other FL+DFL`
    )
      == printed("""
        Design: U+UF+UR+UFR FR+DFR
        Other: U+UF+UL+UFL FL+DFL
        Same puzzle, with no turns
        """)
    expect run_command(`same cube3 --glue "U+UR D+DB+DL UB+UBR" --other "U+B+UB R+UR L+FL DR+DBR"`)
      == printed("""
        Design: U+UR D+DB+DL+DBL UB+UBR
        Other: U+B+UB R+UR L+FL DR+DBR
        Different puzzles
        """)
    expect run_command(
      `same megaminx --glue "B+AB B+BC AB+ABC C+CK+JK+CJK D+E+AE+DE+EG F+AF+FH+FHI I+BI+BIJ L+HL CD+CDK CJ+BCJ DG+DGK EF+EFH" --other "B+BJ+BCJ C+AC E+G+DE+EG+EH F+BF+FH+EFH I+HI I+IL HI+HIL L+JK+KL+JKL AF+ABF DG+DGK GL+GKL JL+IJL"`
    )
      == printed("""
        Design: A+B+C+D+E+G+J+K+AB+AC+AD+AE+BC+BJ+CD+CJ+CK+DE+DG+DK+EG+GK+JK+ABC+ACD+ADE+BCJ+CDK+CJK+DEG+DGK F+AF+FH+FI+FHI I+BI+IJ+BIJ L+HL EF+EFH
        Other: B+BC+BJ+BCJ C+AC D+E+G+H+I+J+K+L+DE+DG+DK+EG+EH+GH+GK+GL+HI+HL+IJ+IL+JK+JL+KL+DEG+DGK+EGH+GHL+GKL+HIL+IJL+JKL F+BF+EF+FH+EFH AF+ABF
        Same puzzle, after 9 turns: F I F2 I F2' I' F
        """)
  })
}

test "same counts one turn, and takes all dead designs for one puzzle" with scenarios {
  with_puzzles(() => {
    expect run_command("same squares -g a+d --other a+b")
      == printed("Design: a+d\nOther: a+b\nSame puzzle, after 1 turn: L")
    expect run_command("same squares -g a+b+c --other 'b+c d+e'")
      == printed("Design: a+b+c+d+e+f\nOther: a+b+c+d+e+f\nSame puzzle, with no turns")
  })
}

test "same writes a pair as one word, and counts it as two turns" with scenarios {
  with_puzzles(() => {
    expect run_command(`same cube3 --glue "U+UF U+UR FR+DFR" --other "U+UF+UL DB+DBL"`)
      == printed("""
        Design: U+UF+UR+UFR FR+DFR
        Other: U+UF+UL+UFL DB+DBL
        Same puzzle, after 3 turns: U2 R'
        """)
    expect run_command(
      `same megaminx --glue "A+AB+AD B+BF C+CK D+DK+CDK E+DE F+AF+AEF G+EG+GK+DGK I+BI+FI+FHI J+JK AC+ABC BC+CJ+BCJ EF+EFH GL+GKL IL+HIL" --other "A+AB B+BC+BCJ C+AC+CK D+DG E+EG F+BF+FI+FHI J+JK K+GK+DGK L+HL+JL+IJL AD+DE+ADE AF+AEF BJ+BIJ CD+ACD GH+EGH"`
    )
      == printed("""
        Design: A+B+C+D+E+F+H+J+K+AB+AC+AD+AE+AF+BC+BF+BJ+CD+CJ+CK+DE+DK+EF+EH+FH+JK+ABC+ABF+ACD+ADE+AEF+BCJ+CDK+CJK+EFH G+DG+EG+GK+DEG+DGK I+BI+FI+HI+BFI+FHI GL+GKL IL+HIL
        Other: A+B+C+D+E+G+I+J+K+AB+AC+AD+AE+BC+BI+BJ+CD+CJ+CK+DE+DG+DK+EG+GK+IJ+JK+ABC+ACD+ADE+BCJ+BIJ+CDK+CJK+DEG+DGK F+BF+FH+FI+BFI+FHI L+HL+IL+JL+HIL+IJL AF+AEF GH+EGH
        Same puzzle, after 8 turns: L' I L2' G2 I2'
        """)
  })
}

test "--other is required, is read as --shape is, and leaves out the file's glue" with scenarios {
  with_puzzles(() => {
    expect run_command("same ring --other '(no glue)' --other ''")
      == printed("Design: a+b\nOther: (no glue)\nDifferent puzzles")
    expect run_command("same dashed -g -a+d --other -a+d --other d+-a")
      == printed("Design: -a+d\nOther: -a+d\nSame puzzle, with no turns")
    expect run_command("same squares --other a+x") == refusal(2, "there's no piece named \"x\"")
    missing = run_command("same squares -g a+b")
    expect missing.exit_code == 2 and missing.stderr.contains("--other is required")
    help = run_command("same --help").stdout
    expect help.lines().any(line => line.contains("--other") and line.contains("can be repeated"))
  })
}

test "same applies the limit to each design as it's given" with scenarios {
  with_puzzles(() => {
    expect run_command("same cube3 --glue U+UF --other UF+UFR --max-shapes 23")
      == refusal(1, "the design has more than 23 shapes")
    expect run_command("same cube3 --glue U+UF --other UF+UFR --max-shapes 24").exit_code == 0

    // This block lacks a bond, which gives it four shapes, though its full glue has one.
    for designs in ["-g 'a+b b+e d+e' --other a+b+d+e", "-g a+b+d+e --other 'a+b b+e d+e'"] {
      expect run_command("same squares {designs} --max-shapes 3")
        == refusal(1, "the design has more than 3 shapes")
      expect run_command("same squares {designs} --max-shapes 4").exit_code == 0
    }
  })
}

test "same refuses a puzzle with too many symmetries, after any mistake" with scenarios {
  with_puzzles(() => {
    expect run_command("same star -g hub+p0 --other hub+p0")
      == refusal(1, "the puzzle has more than 10,000 symmetries")
    expect run_command("same star --glue hub+p0 --other hub+p1")
      == refusal(1, "the puzzle has more than 10,000 symmetries")
    expect run_command("same star --other p0+p1").exit_code == 2
  })
}
