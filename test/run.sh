#!/bin/sh
# Tries the built program, $PROGRAM, on real files. It runs in an empty folder.
set -eu

"$PROGRAM" film init
"$PROGRAM" film add a
"$PROGRAM" film adjust a --saturation 0.1
test "$("$PROGRAM" film show a)" = "a v2 slope 1,1,1 offset 0,0,0 power 1,1,1 saturation 1.1"
"$PROGRAM" --help | grep -q ripple
