#!/bin/sh
# Tries the built program, $PROGRAM, in an empty folder.
set -eu

echo 'wall 600 300' > plan
"$PROGRAM" plan out > printed
grep -q 'Wall: 600 x 300 mm' printed
test -s out/design.svg
"$PROGRAM" --help | grep -q usage
