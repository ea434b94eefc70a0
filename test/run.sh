#!/bin/sh
# Plays the built program, $PROGRAM, in an empty folder.
set -e

echo club | "$PROGRAM" --seed 1 > out
grep -q 'Laia Roig' out
