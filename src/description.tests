import ./model
import ./samples

test "a turn comes with its reverse, unless it's its own" {
  turns = parse("pieces a b c d\nturn T (a b c)\nturn S (a b)(d) # a swap").puzzle.turns
  expect turns.map(turn => (turn.name, turn.reverse)) == [("T", 1), ("T'", 0), ("S", 2)]
  expect turns[0].destinations == [1, 2, 0, none]
  expect turns[1].destinations == [2, 0, 1, none]
  expect turns[2].destinations == [1, 0, none, 3]
}

test "the turns carry one pair of neighbors to all the others" {
  seams = model.neighbors(parse(samples.squares).puzzle)
  expect seams == [(0, 1), (0, 3), (1, 2), (1, 4), (2, 5), (3, 4), (4, 5)]
}

fn counts(text: Str) -> (Int, Int, Int) {
  parsed = parse(text).puzzle
  (parsed.pieces.size, parsed.turns.size, parsed.seams.size)
}

test "the puzzles that come with the program have the real ones' pieces, turns and seams" {
  expect counts(samples.cube3()) == (26, 12, 48)
  expect counts(samples.cube4()) == (56, 36, 108)
  expect counts(samples.megaminx()) == (62, 24, 120)
}

test "glue may come before the neighbors that it joins" {
  expect parse("glue e+f a+b\n" + samples.squares).bonds == [0b100_0001]
}

test "a file from Windows is read" {
  expect counts("\u{feff}pieces a b\r\nturn T (a b)\r\n") == (2, 1, 0)
}

// Returns the message for a description that goes on with these lines.
fn mistake_in(lines: Str) -> Text {
  _ = parse("pieces a b c\n{lines}") catch mistake { return mistake.message }
  "no mistake"
}

test mistake_in {
  ""                       => "the puzzle has no turns"
  "twist T (a)"            => "line 2: expected pieces, turn, neighbors or glue, but found twist"
  "pieces a"               => "line 2: there are two pieces named a"
  "pieces x+y"             => "line 2: x+y can't be a name, which has no ( ) + ' or control characters"
  "turn T' (a)"            => "line 2: T' can't be a name, which has no ( ) + ' or control characters"
  "turn T (a)\npieces d"   => "line 3: list all the pieces before the turns"
  "turn T"                 => "line 2: a turn needs a name and cycles, as in T (a b c)"
  "turn T (a)\nturn T (b)" => "line 3: there are two turns named T"
  "turn T (a b) (b c)"     => "line 2: turn T moves b twice"
  "turn T (a x)"           => "line 2: there's no piece named \"x\""
  "turn T (a b"            => "line 2: a cycle is one or more pieces in parentheses, as in (a b c)"
  "turn T a b)"            => "line 2: a cycle is one or more pieces in parentheses, as in (a b c)"
  "turn T ()"              => "line 2: a cycle is one or more pieces in parentheses, as in (a b c)"
  "neighbors a+a"          => "line 2: expected two different pieces, as in a+b, but found a+a"
  "glue a+b\nturn T (a)"   => "line 2: a+b isn't a block of two or more neighboring pieces"
  "neighbors a b"          => "line 2: expected two different pieces, as in a+b, but found a"
}

test "(no glue) is a mistake in a file" {
  expect mistake_in("turn T (a)\nglue (no glue)") == "line 3: there's no piece named \"(\""
}
