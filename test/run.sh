#!/bin/sh
# Runs the built program, $PROGRAM, in an empty folder.
set -e

printf 'ring,father,mother\nC3,A1,B2\nD4,A1,B2\n' > loft.csv
"$PROGRAM" loft.csv C3 D4 > fan.svg
grep -qF '>exactly 1/4<' fan.svg
