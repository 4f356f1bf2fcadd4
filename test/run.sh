#!/bin/sh
# Runs the built program, $PROGRAM, in an empty folder.
set -eu

example=$(dirname "$0")/../example
"$PROGRAM" "$example/willow.dat" "$example/survey.csv" --flood 110 --out new > report
grep -q '^2  *expanded' report
grep -q '^X1   1.0      13     204   300.0$' new

# The crew's file from README.md.
status=0
"$PROGRAM" "$example/willow.dat" "$example/crew.csv" --lines "$example/lines.csv" \
  --split-gap 100 --datum-shift -2.6 --flood 112.2 --out new > report || status=$?
test "$status" = 1
grep -q '^1  *338  *410  *3  *0.05  *0$' report

# An input isn't overwritten through a link to it, of either kind.
cp "$example/willow.dat" deck
ln deck hard
ln -s deck soft
for link in hard soft; do
  status=0
  "$PROGRAM" deck "$example/survey.csv" --flood 110 --out "$link" 2> error || status=$?
  test "$status" = 2
  grep -q 'names one of the input files' error
done
cmp deck "$example/willow.dat"
