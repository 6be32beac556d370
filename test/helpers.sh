# What the scripts here share. Each runs in an empty folder, with the built program in $PROGRAM.
# This file has no #! line, so it isn't run as a test.
set -eu
puzzles=$(dirname "$0")/../puzzles

# With this glue, a Megaminx has 3.8 million shapes.
large_megaminx="B+AF+BF+ABF C+AC+CD G+GK+DGK H+EH H+HL EH+EGH GH+EGH I+HI L+KL AD+ADE \
BI+IJ+BFI+BIJ BJ+BCJ EF+AEF JK+CJK"

fail() {
  echo "$1"
  exit 1
}

# expect_exit CODE ARGUMENTS...
# Runs the program, and saves what it prints in the files out and err. It may only complain if it
# fails. Each run takes a few seconds, and one that goes on is stopped.
expect_exit() {
  expected_code=$1
  shift
  code=0
  timeout 60 "$PROGRAM" "$@" > out 2> err || code=$?
  test "$code" = "$expected_code" ||
    fail "$*: expected exit code $expected_code, but got $code: $(head out err)"
  test "$code" != 0 || test ! -s err || fail "$*: succeeded, but complained: $(head err)"
}

# expect_line FILE LINE
expect_line() {
  grep -qxF -- "$2" "$1" || fail "expected the line '$2' in $1, but got: $(head -n 30 "$1")"
}

# expect_text FILE TEXT, where the text may be part of a line
expect_text() {
  grep -qF -- "$2" "$1" || fail "expected '$2' in $1, but got: $(head -n 30 "$1")"
}

# expect_answer LINE CHECKSUM ARGUMENTS...
# Runs the program, and saves its answer in the file out. An answer that's too long to spell out is
# kept as one of its lines, and a checksum of them all.
expect_answer() {
  line=$1 sum=$2
  shift 2
  "$PROGRAM" "$@" > out
  expect_line out "$line"
  test "$(cksum < out)" = "$sum" || fail "the answer to $* has changed: $(head -n 30 out)"
}

# expect_map_agrees PUZZLE ROW
# Maps the glue of a survey's row, saves the answer in the file out, and checks that it has the
# row's figures. It leaves the row in $shapes, $farthest, $bottlenecks and $glue.
expect_map_agrees() {
  read -r shapes farthest bottlenecks _ _ glue <<END
$2
END
  "$PROGRAM" map "$1" --glue "$glue" > out
  grep -q " seams, $shapes shapes$" out || fail "map doesn't find $shapes shapes for $glue"
  grep -q "^Farthest: .*, $farthest turns from home" out ||
    fail "map doesn't find a farthest shape at $farthest turns for $glue"
  expect_line out "Bottlenecks: $bottlenecks shapes"
}
