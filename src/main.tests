// Tests what the commands have in common. Each has its own tests in end_to_end/.
import random
import shlex
import server/scenarios { run_command }
import ./end_to_end/machine { printed, refusal, with_puzzles }
import ./samples

test "no command writes a pair as the name of another turn" with scenarios {
  with_puzzles(() => {
    expect run_command("home clashing --shape h+i") == printed("Shape: h+i\n4 turns home: T T T T")
    expect run_command("home clashing --shape d+e") == printed("Shape: d+e\n3 turns home: T' T' T'")
    expect run_command("home clashing --shape c+d") == printed("Shape: c+d\n2 turns home: T' T'")
    expect run_command("map clashing").stdout.contains("  f+g\n    home by T' T' T' T' T'\n")
    expect run_command("same clashing --other c+d")
      == printed("Design: a+b\nOther: c+d\nSame puzzle, after 2 turns: T T")
  })
}

test "the help says which options can be repeated" with scenarios {
  with_puzzles(() => {
    help = run_command("home --help").stdout
    for option in ["--after", "--shape", "--glue"] {
      expect help.lines().any(line => line.contains(option) and line.contains("can be repeated"))
    }
  })
}

test "each command's help gives the default limit" with scenarios {
  with_puzzles(() => {
    for command in ["", "map", "list", "same", "survey", "home"] {
      expect run_command("{command} --help").stdout
        .contains("{ShapeLimit.by_default.shapes()} by default")
    }
  })
}

test "a no-break space is a space, and no part of a name" with scenarios {
  with_puzzles(() => {
    expect run_command("home pasted -g a+b --shape b+e") == printed("Shape: b+e\n1 turn home: L'")
    expect run_command("home pasted -g \"a+b\u{a0}d+e\" --after \"L\u{a0}L\u{a0}L\"")
      == printed("Shape: a+d b+e\n1 turn home: L")
  })
}

test "(no glue) is no bonds, but only as an option's whole value" with scenarios {
  no_such_piece = refusal(2, "there's no piece named \"(no\"")
  with_puzzles(() => {
    expect run_command(`home cube3 --glue "(no glue)" --shape "(no glue)"`)
      == printed("Shape: (no glue)\nAlready home")
    expect run_command("home ring -g ' (no glue)\u{a0}' --shape '\t(no glue) ' --shape b+a")
      == printed("Shape: a+b\nAlready home")
    expect run_command("home ring --shape '(no glue)'")
      == refusal(1, "no turns lead home from (no glue): it has 0 bonds, and the design has 1")

    expect run_command(`home cube3 --glue "(no glue) D+DB" --after U`) == no_such_piece
    expect run_command("home cube3 --shape 'D+DB (no glue)'") == no_such_piece
    expect run_command("home cube3 --shape '(no glue) (no glue)'") == no_such_piece
    expect run_command("home cube3 --shape '(no' --shape 'glue)'") == no_such_piece
  })
}

// Returns the glue that each command prints for a design with these bonds.
fn glue_printed_for(file: Str, bonds: [Text]) -> List<Text> {
  design = "{file} --glue={shlex.quote(bonds.join(" "))}"
  (map, list) = (run_command("map {design}").stdout, run_command("list {design}").stdout)
  home = run_command("home {design} --after ''").stdout
  surveyed = run_command("survey {design} --bonds 0").stdout
  [
    map.lines()[0].trim_prefix("Start: "),
    list.lines()[1].split('\t').list()[2],
    home.lines()[0].trim_prefix("Shape: "),
    surveyed.lines()[3].split_text("  ").list().last() else panic("a row ends with its glue"),
  ]
}

test "the glue that any command prints can be given back, and means the same bonds" (seed: u32)
    with scenarios {
  var rng = random.new(seed)
  (file, text) = each(("squares", samples.squares), ("dashed", samples.dashed))
  puzzle = description.parse(text).puzzle
  seams = List.filled_by(puzzle.seams.size, seam => notation.seam_text(puzzle, seam))
  with_puzzles(() => {
    for count in 0..=seams.size {
      bonds = rng.sample(seams, count)
      given = shlex.quote(bonds.join(" "))
      for glue in glue_printed_for(file, bonds) {
        at_home = printed("Shape: {glue}\nAlready home")
        expect run_command("home {file} --glue {shlex.quote(glue)} --shape={given}") == at_home
        expect run_command("home {file} --glue={given} --shape {shlex.quote(glue)}") == at_home
      }
    }
  })
}

test "a name that starts with a dash can start an option's value" with scenarios {
  with_puzzles(() => {
    expect run_command("home dashed -g d+e --after -L") == printed("Shape: -a+d\n1 turn home: -L'")
    expect run_command("home dashed -g d+e --shape -a+d")
      == printed("Shape: -a+d\n1 turn home: -L'")
    expect run_command("home dashed -g -a+d --shape d+e") == printed("Shape: d+e\n1 turn home: -L")

    // A value that was forgotten is still a mistake.
    for options in ["--after", "--after --shape", "--shape --after -L", "-g --after -L"] {
      expect run_command("home dashed {options}").exit_code == 2
    }
  })
}
