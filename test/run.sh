#!/bin/sh
# Runs the built program, $PROGRAM, in an empty folder.
set -e

"$PROGRAM" init run --until 100
"$PROGRAM" status run | grep -q 'at time 0 of 100'
