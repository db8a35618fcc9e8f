#!/bin/sh
# Runs the built program, $PROGRAM, through real files and pipes.
set -eu

"$PROGRAM" traffic --seconds 10 --download 0 > traffic
test "$(wc -l < traffic)" -eq 600
