#!/bin/sh
# Tries the built program, $PROGRAM, on a real disk. It runs in an empty folder.
set -eu

"$PROGRAM" init shop --gap 30m --lateness 2h
"$PROGRAM" stats shop | grep -qF '"gap_seconds":1800,"lateness_seconds":7200'
