#!/bin/sh
# Plays the built program, $PROGRAM. It runs in an empty folder.
set -eu

expect_text() {
  grep -qF -- "$1" out || { echo "expected '$1', but got: $(tail -n 20 out)"; exit 1; }
}

# Offers every placement in turn, again and again. The game refuses those that it doesn't allow.
every_move() {
  for _ in $(seq 36); do
    for role in grain stone; do
      for pips in 6 5 4 3 2 1; do
        for vent in a b c d e f; do echo "$role $pips $vent"; done
      done
    done
  done
}

every_move > moves
"$PROGRAM" Ann Bo --seed 1 < moves > out
expect_text 'The pool at the end'
test "$(grep -c ' played ' out)" = 24

# The most work that the computer is ever given.
"$PROGRAM" --computers 3 --skill sharp --seed 2 < moves > out
expect_text 'The pool at the end'
test "$(grep -c ' played ' out)" = 32

# The longest forecast, and a line that's far longer than any round.
{ echo forecast; printf 'preview g3a'; yes ',g3a,g3a,s5a,g5b,g5b,s6b,s1b' | head -n 30000 | tr -d '\n'; echo; } > lines
"$PROGRAM" --computers 3 --skill sharp --seed 2 < lines > out
test "$(grep -c ' (a guess)$' out)" = 8
expect_text 'Move 9: The round is over by then.'

# A move can be made and taken back any number of times.
yes 'g5f
undo' | head -n 20000 > lines
"$PROGRAM" Ann Bo --seed 1 < lines > out
test "$(grep -c '^  Ann: grain 5 F$' out)" = 10000

# A folder can't be read as input.
status=0
"$PROGRAM" < . > out 2> errors || status=$?
test "$status" = 1
grep -q '^sand-dance: ' errors

"$PROGRAM" --help > out
expect_text usage

# Help that can't be printed is reported like any other output.
status=0
"$PROGRAM" --help >&- 2> errors || status=$?
test "$status" = 1 || { echo "expected exit code 1, but got $status"; exit 1; }
grep -q '^sand-dance: ' errors
