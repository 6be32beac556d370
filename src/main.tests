// These tests run the real main on a simulated machine.
import server/scenarios { CommandResult, run_command }
import ./samples

fn with_puzzles(scene: fn()) {
  files = [("squares", samples.squares), ("bad", "pieces a a")]
  scenarios.run(main, autostart: false, files: files.map(x => (x.0, x.1.bytes)), scene)
}

fn refusal(exit_code: u8, message: Str) -> CommandResult {
  CommandResult { exit_code, stderr: "atlas: {message}\n" }
}

fn printed(lines: Str) -> CommandResult { CommandResult { stdout: "{lines}\n" } }

test "map reports on a design" with scenarios {
  with_puzzles(() => {
    expect run_command("map squares -g a+b --top 1") == printed("""
      Start: a+b
      1 bond on 7 seams, 7 shapes

      Turn  At the start  Possible in
      L     free             5 shapes
      R     jammed           5 shapes

      Farthest: 1 shape, 3 turns from home
        c+f
          home by R R L'
      """)
  })
}

test "map reports a dead design, and says why it can't map one" with scenarios {
  with_puzzles(() => {
    expect run_command("map squares -g b+a -g c+b") == printed("""
      Start: a+b+c
      2 bonds on 7 seams

      Dead design: no turn is possible.
      """)
    expect run_command("map squares -g a+b --max-shapes 6")
      == refusal(1, "the design has more than 6 shapes")
    expect run_command("map x") == refusal(2, "\"x\": no such file or folder")
    expect run_command("map bad") == refusal(2, "line 1: there are two pieces named a")
  })
}
