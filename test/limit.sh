#!/bin/sh
# Runs the built program, $PROGRAM, on designs that would fill the memory if it had no limit.
set -eu
puzzles=$(dirname "$0")/../puzzles

# Runs the program, saves all that it prints in the file out, and checks its exit code. Each run
# takes a second or two, and one that goes on is stopped while there's still memory.
expect_exit() {
  expected_code=$1
  shift
  code=0
  timeout 30 "$PROGRAM" "$@" > out 2>&1 || code=$?
  if [ "$code" != "$expected_code" ]; then
    echo "$*: expected exit code $expected_code, but got $code: $(head out)"
    exit 1
  fi
}

expect_line() {
  grep -qxF -- "$1" out || { echo "expected '$1', but got: $(head out)"; exit 1; }
}

too_many='atlas: the design has more than 10,000,000 shapes'
hint='; --max-shapes raises the limit'

light='A+AD B+BF C+CK GH+GHL IJ+IJL DE+DEG EF+EFH JK+JKL'
expect_exit 1 map "$puzzles/megaminx.txt" --glue "$light"
expect_line "$too_many$hint"
expect_exit 0 survey "$puzzles/megaminx.txt" --glue "$light" --bonds 0
diff - out <<'END'
Surveyed 1 gluing: 0 alive, 0 dead, 1 over the limit

Over 10,000,000 shapes, so not ranked: 1 gluing
  A+AD B+BF C+CK DE+DEG EF+EFH GH+GHL IJ+IJL JK+JKL
END
