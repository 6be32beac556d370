#!/bin/sh
# Tests the output and exit codes of the built program, $PROGRAM.
. "$(dirname "$0")/helpers.sh"

printf 'pieces a b c d e f\nturn L (a b e d)\nturn R (b c f e)\nneighbors a+b\n' > squares
expect_exit 0 map squares
expect_text out '7 seams'

expect_exit 2 map missing
expect_text err 'no such file or folder'

expect_exit 0 --help
expect_text out usage
