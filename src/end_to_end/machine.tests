// Runs the real main on a simulated machine, which has these puzzles as its files.
import server/scenarios { CommandResult }
import ../main
import ../samples

pub fn with_puzzles(scene: fn()) {
  eleven = samples.glued_ring("a b c d e f g h i j k")  // It has room for long runs of one turn.
  files: List<(Text, Text)> = [
    ("squares", samples.squares),
    ("glued", samples.squares + "glue a+b\n"),
    ("cube3", samples.cube3()),
    ("cube4", samples.cube4()),
    ("megaminx", samples.megaminx()),
    ("pasted", samples.squares.replace("L (", "L\u{a0}(")),
    ("ring", samples.glued_ring("a b c d e") + "turn T2 (a b c)\n"),
    ("eleven", eleven),
    ("sixty", samples.glued_ring(samples.numbered(60))),
    ("clashing", eleven + "turn T2 (a)\n"),
    ("dashed", samples.dashed),
    ("hub", samples.chained_hub(7)),
    ("star", samples.star(8)),
    ("bad", "pieces a a"),
    ("twice", "# Two overlapping squares\n" + samples.squares.replace("f e)", "f) (e b)")),
  ]
  scenarios.run(main.main, autostart: false, files: files.map(x => (x.0, x.1.bytes)), scene)
}

pub fn refusal(exit_code: u8, message: Str) -> CommandResult {
  CommandResult { exit_code, stderr: "atlas: {message}\n" }
}

pub fn printed(lines: Str) -> CommandResult { CommandResult { stdout: "{lines}\n" } }
