#!/bin/sh
# Runs the built program, $PROGRAM, in an empty folder.
set -eu

printf 'T1 A RIVER\nEJ\n' > deck
"$PROGRAM" deck --out new
cmp deck new
