// Tests `map` as a user runs it.
import server/scenarios { run_command }
import ./machine { printed, refusal, with_puzzles }

test "map reports on a design" with scenarios {
  with_puzzles(() => {
    expect run_command("map squares -g a+b --top 1") == printed("""
      Start: a+b
      1 bond on 7 seams, 7 shapes

      Turn  At the start  Possible in
      L     free             5 shapes
      R     jammed           5 shapes

      Effectively glued: nothing more

      Farthest: 1 shape, 3 turns from home
        c+f
          home by R2 L'

      Bottlenecks: 1 shape
        b+e
          cuts off 3 shapes; home by L'
      """)
  })
}

test "map reports turns that never come free, and the pieces that they leave together"
    with scenarios {
  with_puzzles(() => {
    expect run_command("map squares -g a+b+d+e") == printed("""
      Start: a+b+d+e
      4 bonds on 7 seams, 1 shape

      Turn  At the start  Possible in
      L     free              1 shape
      R     jammed           no shape

      Effectively glued: c+f

      Farthest: no turn changes the shape

      Bottlenecks: none
      """)
  })
}

test "map says so when home is a bottleneck" with scenarios {
  with_puzzles(() => {
    expect run_command("map squares --glue b+e") == printed("""
      Start: b+e
      1 bond on 7 seams, 7 shapes

      Turn  At the start  Possible in
      L     free             5 shapes
      R     free             5 shapes

      Effectively glued: nothing more

      Farthest: 2 shapes, 2 turns from home
        a+d
          home by L2
        c+f
          home by R2

      Bottlenecks: 1 shape
        b+e
          cuts off 3 shapes; it's home
      """)
  })
}

test "map finds the way around a hub whose spokes are joined in a chain" with scenarios {
  with_puzzles(() => {
    expect run_command("map hub --top 1") == printed("""
      Start: a0+b0
      1 bond on 8 seams, 8 shapes

      Turn  At the start  Possible in
      T0    free             8 shapes
      T1    free             8 shapes
      T2    free             8 shapes
      T3    free             8 shapes
      T4    free             8 shapes
      T5    free             8 shapes
      T6    free             8 shapes
      T7    free             8 shapes
      T8    free             8 shapes
      T9    free             8 shapes
      T10   free             8 shapes
      T11   free             8 shapes
      T12   free             8 shapes

      Effectively glued: a1+b1 a2+b2 a3+b3 a4+b4 a5+b5 a6+b6 a7+b7

      Farthest: 7 shapes, 1 turn from home
        a1+b1
          home by T0

      Bottlenecks: none
      """)
  })
}

test "map reports a dead design, and says why it can't map one" with scenarios {
  with_puzzles(() => {
    expect run_command("map squares -g b+a -g c+b") == printed("""
      Start: a+b+c
      2 bonds on 7 seams

      Dead design: no turn is possible.
      """)
    expect run_command("map squares -g a+b --max-shapes 6")
      == refusal(1, "the design has more than 6 shapes")
    expect run_command("map x") == refusal(2, "\"x\": no such file or folder")
    expect run_command("map bad") == refusal(2, "line 1: there are two pieces named a")
    expect run_command("map twice") == refusal(2, "line 4: turn R moves b twice")
  })
}

test "map writes pairs in the routes from the farthest shapes and the bottlenecks" with scenarios {
  with_puzzles(() => {
    expect run_command(`map cube3 --top 1 --glue "U+UF+UR D+DB F+FL DF+DFR BR+DBR"`) == printed("""
      Start: U+UF+UR D+DB F+FL DF+DFR BR+DBR
      6 bonds on 48 seams, 4,480 shapes

      Turn  At the start   Possible in
      U     free          2,756 shapes
      R     jammed          887 shapes
      F     jammed        1,504 shapes
      D     jammed        2,208 shapes
      L     jammed          887 shapes
      B     jammed        1,068 shapes

      Effectively glued: U+UF+UR+UFR

      Farthest: 3 shapes, 17 turns from home
        U+UF+UL D+DR F+FR BR+DBR BL+UBL
          home by B U' D' L D B L B U2 D F' R2 F' U2

      Bottlenecks: 42 shapes
        U+UB+UR D+DB F+DF UL+UFL DR+DFR
          cuts off 4 shapes; home by L U L' U2 R F U2
      """)
  })
}

test "a 4x4x4 that's glued into eight corner blocks turns through its middle" with scenarios {
  glue = [
    "Ufr+Fur+Ruf+UFr+URf+FRu+UFR Ufl+Ful+Luf+UFl+ULf+FLu+UFL",
    "Ubr+Bur+Rub+UBr+URb+BRu+UBR Ubl+Bul+Lub+UBl+ULb+BLu+UBL",
    "Dfr+Fdr+Rdf+DFr+DRf+FRd+DFR Dfl+Fdl+Ldf+DFl+DLf+FLd+DFL",
    "Dbr+Bdr+Rdb+DBr+DRb+BRd+DBR Dbl+Bdl+Ldb+DBl+DLb+BLd+DBL",
  ].join(" ")

  with_puzzles(() => {
    expect run_command("map cube4 -g \"{glue}\"") == printed("""
      Start: {glue}
      72 bonds on 108 seams, 1 shape

      Turn  At the start  Possible in
      U     jammed           no shape
      R     jammed           no shape
      F     jammed           no shape
      D     jammed           no shape
      L     jammed           no shape
      B     jammed           no shape
      u     jammed           no shape
      r     jammed           no shape
      f     jammed           no shape
      d     jammed           no shape
      l     jammed           no shape
      b     jammed           no shape
      Uw    free              1 shape
      Rw    free              1 shape
      Fw    free              1 shape
      Dw    free              1 shape
      Lw    free              1 shape
      Bw    free              1 shape

      Effectively glued: nothing more

      Farthest: no turn changes the shape

      Bottlenecks: none
      """)
  })
}

test "pieces of a 4x4x4 that wide turns can part aren't effectively glued" with scenarios {
  glue = "Dbr+Dbl+Rdb+DRb Ful+Luf+FLu Lub+ULb Ldf+Ldb UFr+UFR UBr+UBl DFl+DFL DRf+DFR"
  with_puzzles(() => {
    expect run_command("map cube4 -g \"{glue}\"") == printed("""
      Start: {glue}
      11 bonds on 108 seams, 40 shapes

      Turn  At the start  Possible in
      U     jammed           no shape
      R     jammed           4 shapes
      F     jammed           4 shapes
      D     jammed           no shape
      L     jammed           4 shapes
      B     free             4 shapes
      u     jammed           no shape
      r     jammed           no shape
      f     jammed           no shape
      d     jammed           no shape
      l     jammed           no shape
      b     jammed           no shape
      Uw    free            32 shapes
      Rw    jammed           no shape
      Fw    jammed           no shape
      Dw    free            32 shapes
      Lw    jammed           no shape
      Bw    jammed           no shape

      Effectively glued: Ufr+Ufl+Ubr+Ubl+Fur+Ful+Ruf+Rub+Luf+Lub+UFr+UFl+URf+URb+ULf+ULb+FRu+FLu+UFR+UFL Dfr+Dfl+Dbr+Dbl+Fdr+Fdl+Rdf+Rdb+Ldf+Ldb+DFr+DFl+DRf+DRb+DLf+DLb+FRd+FLd+DFR+DFL Bur+Bul+UBr+UBl+BRu+BLu+UBR+UBL Bdr+Bdl+DBr+DBl+BRd+BLd+DBR+DBL

      Farthest: 1 shape, 6 turns from home
        Dfr+Dfl+Ldf+DLf Bur+Rub+BRu Ruf+URf Rdf+Rdb UBl+UBL DFr+DFl DBr+DBR DLb+DBL
          home by F2 Uw2 Dw2

      Bottlenecks: none
      """)
  })
}

test "a 4x4x4 is dead when there's glue between every two layers" with scenarios {
  with_puzzles(() => {
    expect run_command("map cube4 -g UFL+UFl+UFr+UFR+URf+URb+UBR -g UFR+FRu+FRd+DFR") == printed("""
      Start: UFr+UFl+URf+URb+FRu+FRd+UFR+UFL+UBR+DFR
      9 bonds on 108 seams

      Dead design: no turn is possible.
      """)
  })
}
