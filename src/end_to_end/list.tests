// Tests `list` as a user runs it.
import server/scenarios { run_command }
import ./machine { printed, with_puzzles }

test "list prints every shape and its turns" with scenarios {
  with_puzzles(() => {
    expect run_command("list squares -g a+b+d") == printed("""
      shape\tdistance\tglue\tturns
      0\t0\ta+b+d\tL:1 L':3
      1\t1\ta+b+e\tL:2 L':0
      2\t2\tb+d+e\tL:3 L':1
      3\t1\ta+d+e\tL:0 L':2
      """)
  })
}

test "list numbers the shapes as it finds them, and not by their distance" with scenarios {
  with_puzzles(() => {
    expect run_command(`list squares --glue "a+b d+e"`) == printed("""
      shape\tdistance\tglue\tturns
      0\t0\ta+b d+e\tL:1 L':1
      1\t1\ta+d b+e\tL:0 L':0 R:2 R':5
      2\t2\ta+d b+c\tR:3 R':1
      3\t3\ta+d c+f\tL:4 L':7 R:5 R':2
      4\t4\ta+b c+f\tL:6 L':3
      5\t2\ta+d e+f\tR:1 R':3
      6\t5\tb+e c+f\tL:7 L':4 R:8 R':8
      7\t4\tc+f d+e\tL:3 L':6
      8\t6\tb+c e+f\tR:6 R':6
      """)
  })
}
