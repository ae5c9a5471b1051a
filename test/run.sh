#!/bin/sh
# Runs the built game, $PROGRAM, in an empty folder.
set -e

"$PROGRAM" --seed 1 < /dev/null > first
"$PROGRAM" --seed 1 < /dev/null > second
cmp first second
