#!/bin/sh
# Runs the built program, $PROGRAM, in an empty folder.
set -eu

example=$(dirname "$0")/../example
"$PROGRAM" "$example/willow.dat" "$example/survey.csv" --flood 110 --out new > report
grep -q '^2  *expanded' report
grep -q '^X1   1.0      13     204   300.0$' new

# An input isn't overwritten through a link to it, of either kind.
cp "$example/willow.dat" deck
ln deck hard
ln -s deck soft
for link in hard soft; do
  status=0
  "$PROGRAM" deck "$example/survey.csv" --flood 110 --out "$link" 2> error || status=$?
  test "$status" = 2
  grep -q 'names one of the input files' error
done
cmp deck "$example/willow.dat"
