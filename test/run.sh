#!/bin/sh
# Tries the built program, $PROGRAM, in an empty folder.
set -eu

"$PROGRAM" sample --out demo
test "$(ls demo/wheels | wc -l)" -eq 24
"$PROGRAM" --help | grep -q usage
