// These tests run the real main on a simulated machine.
import server/scenarios { CommandResult, run_command }
import ./samples

fn with_puzzles(scene: fn()) {
  files = [("squares", samples.squares), ("bad", "pieces a a")]
  scenarios.run(main, autostart: false, files: files.map(x => (x.0, x.1.bytes)), scene)
}

fn refusal(exit_code: u8, message: Str) -> CommandResult {
  CommandResult { exit_code, stderr: "atlas: {message}\n" }
}

test "a puzzle is read from its file" with scenarios {
  with_puzzles(() => {
    expect run_command("squares -g b+a -g c+f")
      == CommandResult { stdout: "6 pieces, 4 turns, 7 seams\na+b c+f\n" }
    expect run_command("x") == refusal(2, "\"x\": no such file or folder")
    expect run_command("bad") == refusal(2, "line 1: there are two pieces named a")
  })
}
