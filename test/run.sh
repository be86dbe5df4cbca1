#!/bin/sh
# Tries the built program, $PROGRAM, on real files. It runs in an empty folder.
set -eu

"$PROGRAM" db create id:int due:date
"$PROGRAM" db describe | grep -q '^due  date$'
