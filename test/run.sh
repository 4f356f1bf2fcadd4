#!/bin/sh
# Runs the built program, $PROGRAM, in an empty folder.
set -eu

example=$(dirname "$0")/../example
"$PROGRAM" "$example/willow.dat" "$example/survey.csv" --flood 110 --out new > report
grep -q '^2  *expanded' report
grep -q '^X1   1.0      13     204   300.0$' new
