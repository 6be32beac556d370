#!/bin/sh
# Times surveys in the built program, $PROGRAM. No ranking may cost much more than printing every
# row does. It compares the processor's time on one core, which a busy machine changes little.
. "$(dirname "$0")/helpers.sh"
export STET_CORES=1

# Runs a survey, saves what it prints in the file out, and prints the milliseconds that it took.
time_survey() {
  ("$PROGRAM" survey "$@" > out; times > took)
  awk -F '[ms]' 'NR == 2 { printf "%d\n", 60000 * $1 + 1000 * $2 }' took
}

# The first argument is the time for every row.
expect_as_quick() {
  every_row=$1
  shift
  ranked=$(time_survey "$@")
  test "$ranked" -le $((3 * every_row + 100)) ||
    fail "survey $* took $ranked ms, and every row takes $every_row ms"
}

set -- "$puzzles/megaminx.txt" --glue A+AB --bonds 3
expect_as_quick "$(time_survey "$@" --top 1000)" "$@" --rank cutoff --top 3
diff - out <<'END'
Surveyed 273,819 gluings: 273,819 alive, 0 dead

 Shapes  Farthest  Bottlenecks  Cut off  Alike  Glue
131,220        16            0        0      4  A+AB AC+ACD BC+ABC DK+CDK
131,220        15            0        0     70  A+AB AC+ABC BC+BCJ JK+CJK
 35,028        14            0        0    112  A+AB B+BC AE+ADE CD+ACD
END

# Every ranking, for a few rows and for all, on each puzzle and each kind of survey.
while read -r puzzle options; do
  set -- "$puzzles/$puzzle.txt" $options
  every_row=$(time_survey "$@" --top 100000)
  for rank in farthest shapes bottlenecks cutoff; do
    for top in 3 100000; do expect_as_quick "$every_row" "$@" --rank "$rank" --top "$top"; done
  done
done <<'END'
cube3 --bonds 4
cube3 --bonds 6 --sample 20000 --max-shapes 5000
cube4 --bonds 3
megaminx --bonds 3
megaminx --bonds 3 --sample 3000 --distinct
END
